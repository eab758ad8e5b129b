# Olive mill accounts

An HTTP service for an olive mill. It records the fruit that growers deliver, divides each batch's
oil by accepted weight, takes the mill's fee in oil up to a cap, and tracks what each grower
collects until the batch can be closed.

## Running it

    stet build
    OWNER_NAME=olga OWNER_PASSWORD='a long password' tmp/main

It listens on `HOST` and `PORT` (127.0.0.1:8080), and keeps its records in the folder `DATA` (data).
The two `OWNER_` settings make the first account, which can then appoint the staff.

This takes one delivery all the way through, with the owner doing the staff's part:

```sh
api() { curl -s -X "$2" "127.0.0.1:8080$3" -H "Authorization: Bearer $1" ${4:+--json "$4"}; echo; }
field() { python3 -c "import json, sys; print(json.load(sys.stdin)['$1'])"; }

olga=$(curl -s 127.0.0.1:8080/login --json '{"name":"olga","password":"a long password"}' | field token)
ann=$(curl -s 127.0.0.1:8080/join --json '{"name":"ann","password":"green olives"}' | field token)

delivery=$(api $ann POST /deliveries '{"pressing":"pooled"}' | field id)
grower=$(api $olga PUT /deliveries/$delivery/weight '{"accepted_kg":1000,"rejected_kg":40}' | field grower)
batch=$(api $olga POST /batches '{"deliveries":["'$delivery'"]}' | field id)
api $olga PUT /batches/$batch/yield '{"liters":100}'
api $olga PUT /tariff '{"liters_per_100_kg":2,"cap_percent":15}'
api $olga POST /batches/$batch/settle    # The fee would be 20 liters, and is capped at 15.
api $ann GET /balances                   # She's owed 85.
api $olga POST /batches/$batch/draws '{"slip":"2027-001","grower":"'$grower'","liters":85}'
api $olga POST /batches/$batch/close
```

## Routes

Whoever joins is a grower. An operator, a manager and the owner may each do all that the role before
may. Send the token from `/join` or `/login` as a bearer token. A `?` marks an optional field.

| Route | Who | Body or query |
|-|-|-|
| `POST /join`, `POST /login` | anyone | `name`, `password` |
| `POST /logout` | grower | |
| `POST /password` | grower | `old_password`, `password` |
| `GET /members` | operator | |
| `PUT /members/:id/role` | manager | `role`: grower, operator or manager |
| `GET /tariff` | grower | |
| `PUT /tariff` | manager | `liters_per_100_kg`, `cap_percent` |
| `POST /deliveries` | grower | `pressing`: own or pooled, `note?` |
| `GET /deliveries` | grower | `grower?`, `status?`: unweighed, rejected, accepted or batched |
| `GET /deliveries/:id` | grower | |
| `DELETE /deliveries/:id` | grower, until it's weighed | |
| `PUT /deliveries/:id/pressing` | its grower, until it's in a batch | `pressing` |
| `PUT /deliveries/:id/weight` | operator, until it's settled | `accepted_kg`, `rejected_kg?` |
| `POST /batches` | operator | `deliveries`: ids that are all pooled, or all one grower's own |
| `GET /batches` | operator | `status?`: loaded, pressed, settled or closed |
| `GET /batches/:id` | operator | |
| `DELETE /batches/:id` | operator, until it's settled | |
| `PUT /batches/:id/yield` | operator, until it's settled | `liters` |
| `POST /batches/:id/settle` | manager | |
| `GET /balances` | grower | `grower?` |
| `POST /batches/:id/draws` | operator | `slip`, `grower`, `liters` |
| `GET /batches/:id/draws` | operator | |
| `GET /draws` | grower | `grower?` |
| `POST /draws/:slip/void` | manager, until it's closed | `reason` |
| `POST /batches/:id/corrections` | manager, until it's closed | `reason`, and any of `yield_liters`, `tariff`, `deliveries` and `weights`, a list of `{delivery, accepted_kg, rejected_kg?}` |
| `GET /batches/:id/corrections` | operator | |
| `POST /batches/:id/close` | manager | |
| `GET /healthz` | anyone | |

Growers get only their own records, and staff can ask for anyone's with `?grower=ID`. A list is
`{items, next}`. It takes `limit` (up to 200), and `from` with the last page's `next`. A refusal is
`{error, message}`, where `error` is a code such as `overdraw`.

**Rounding.** Amounts are exact to the gram and the milliliter. The fee is the rate times the accepted
weight, or the cap if that's less, rounded down. The rest is divided by each grower's total accepted
weight. Each share is rounded down, and the milliliters that are left go one each to the shares that
lost the most. A tie goes to the grower whose delivery was entered first.

**Repeats.** Each draw has a `slip`, a reference that's unique in the whole mill. Sending the same
draw again gets 200 in place of 201 and changes nothing, however much later. Other writes to the
mill's records can be retried safely for a day under an `Idempotency-Key` header.

**Corrections.** Until a batch is settled, an operator just enters a weight or a yield again. After
that, a manager can void a draw or correct the batch, which settles it again in one step. A
correction is refused if anyone has drawn more than their new share. Voided draws and replaced
settlements stay on record.

## What's proved, and what isn't

Proved, given that the store does what its authors say:
- In every settlement, the shares plus the fee are exactly the yield, and the fee is within the cap.
- For the weights, yield and tariff that it's given, a settlement's fee is the lower of the rate and
  the cap, rounded down, and each share is less than a milliliter from its exact proportion.
- No route can leave a grower with more drawn than their share, or a closed batch with any grower's
  total different from their share. Those totals move by exactly the draws that are recorded or voided.
- A draw under a new slip succeeds exactly when the batch is settled, not closed, and owes that much.
  A draw under a used slip changes nothing, and no route can free a slip.
- Closing succeeds exactly when a settled batch's shares have all been drawn.
- The functions that fetch deliveries and draws give a grower only their own, and those that fetch
  batches refuse anyone but staff.

Checked at run time, before any change is saved:
- A settlement's weights are those of its deliveries, and fruit is pressed as its grower asked.
- Only staff weigh, batch and record draws. Only a manager sets the fee, settles, voids and closes.
- A closed batch never changes, and a replaced settlement stays on record.

Only tested:
- Who gets the spare milliliters, and that a batch is settled with its recorded yield and the tariff
  in force.
- That a grower's balances hold only their own figures, and that replies show what's stored.
- Sign-in, appointing staff, simultaneous requests, and crashes and disk faults during draws.
- The largest batch, of 1,000 growers, through the built server.
