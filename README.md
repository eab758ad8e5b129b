# Olive mill accounts

An HTTP service for an olive mill. It records the fruit that growers deliver, divides each batch's
oil by accepted weight, takes the mill's fee in oil up to a cap, and tracks what each grower
collects until the batch can be closed.

## Running it

    stet build
    OWNER_NAME=olga OWNER_PASSWORD='a long password' tmp/main

It listens on `HOST` and `PORT` (127.0.0.1:8080), and keeps its records in the folder `DATA` (data).
The two `OWNER_` settings make the first account, which can then appoint the staff. Behind a proxy,
set `STET_BEHIND_PROXY` and `HOSTS`, or the limits for one address apply to everyone together.

An ordinary restart with the same `OWNER_NAME` also logs the warning "no working admin has the admin's
name". It doesn't mean that the owner is gone, so check by signing in.

Anyone can join, and newcomers' writes are limited only for each address. So strangers at many
addresses can fill the memory, after which draws and other writes get 507. And one stranger can use up
an address's limit, which stops the other newcomers there. There's no limit for the whole mill, since
a stranger could use that up to shut out every new grower.

This takes one delivery all the way through, with the owner doing the staff's part:

```sh
api() { curl -s -X "$2" "127.0.0.1:8080$3" -H "Authorization: Bearer $1" ${4:+--json "$4"}; echo; }
field() { python3 -c "import json, sys; print(json.load(sys.stdin)['$1'])"; }

olga=$(curl -s 127.0.0.1:8080/login --json '{"name":"olga","password":"a long password"}' | field token)
ann=$(curl -s 127.0.0.1:8080/join --json '{"name":"ann","password":"green olives"}' | field token)

delivery=$(api $ann POST /deliveries '{"pressing":"pooled"}' | field id)
grower=$(api $olga PUT /deliveries/$delivery/weight '{"accepted_kg":1000,"rejected_kg":40}' | field grower)
batch=$(api $olga POST /batches '{"deliveries":["'$delivery'"]}' | field id)
api $olga PUT /batches/$batch/yield '{"liters":100}'
api $olga PUT /tariff '{"liters_per_100_kg":2,"cap_percent":15}'
api $olga POST /batches/$batch/settle    # The fee would be 20 liters, and is capped at 15.
api $ann GET /balances                   # She's owed 85.
api $olga POST /batches/$batch/draws '{"slip":"2027-001","grower":"'$grower'","liters":25}'

# A collection names no batch. It takes from each one that owes her, oldest first.
api $olga POST /collections '{"slip":"2027-002","grower":"'$grower'","liters":60}'
# {"slip":"2027-002", …, "liters":60.000, …, "parts":[{"batch":"…","liters":60.000,"voided":false}]}
api $ann GET /account                    # She has drawn 85, and is owed 0.
api $olga GET /stock                     # The yield of 100 is 15 in fees and 85 drawn.
api $olga POST /batches/$batch/close
```

Data from before collections is upgraded when it's opened, and data from before minimum fees has a
minimum of 0 throughout. An older program may then refuse that data, so take a backup first.

## If an owner's password is lost or stolen

A newer owner outranks every older one, so whoever can start the server can take the mill back.

1. Start it again with a new `OWNER_NAME` and `OWNER_PASSWORD`. Nobody can have had that name: one
   that was used before, or that a member has, changes nothing.
2. Log in with those, and find the old owner's id in `GET /members`.
3. Give the old owner a new password, with `PUT /members/:id/password`. That ends all of their
   tokens, a thief's too. They're still an owner, below the new one.
4. To dismiss them as well, use `PUT /members/:id/role`. That ends the passwords that they gave, and
   that account can't be an owner again.
5. After a theft, check the tariff, the recent records and everyone's role, and give a new password
   to anyone whose password the thief may have set. The server's log shows who sent each change.

## Routes

Whoever joins is a grower. An operator, a manager and an owner may each do all that the role before
may. Send the token from `/join` or `/login` as a bearer token. A `?` marks an optional field.

| Route | Who | Body or query |
|-|-|-|
| `POST /join`, `POST /login` | anyone | `name`, `password` |
| `POST /logout` | grower | |
| `POST /password` | grower | `old_password`, `password` |
| `GET /members` | operator | |
| `PUT /members/:id/role` | manager | `role`: grower, operator or manager |
| `PUT /members/:id/password` | manager | `password` |
| `GET /tariff` | grower | |
| `PUT /tariff` | manager | `liters_per_100_kg`, `cap_percent`, `minimum_liters?` |
| `POST /deliveries` | grower | `pressing`: own or pooled, `note?` |
| `GET /deliveries` | grower | `grower?`, `status?`: unweighed, rejected, accepted or batched |
| `GET /deliveries/:id` | grower | |
| `DELETE /deliveries/:id` | grower, until it's weighed | |
| `PUT /deliveries/:id/pressing` | its grower, until it's in a batch | `pressing` |
| `PUT /deliveries/:id/weight` | operator, until it's settled | `accepted_kg`, `rejected_kg?` |
| `POST /batches` | operator | `deliveries`: ids that are all pooled, or all one grower's own |
| `GET /batches` | operator | `status?`: loaded, pressed, settled or closed |
| `GET /batches/:id` | operator | |
| `DELETE /batches/:id` | operator, until it's settled | |
| `PUT /batches/:id/yield` | operator, until it's settled | `liters` |
| `POST /batches/:id/settle` | manager | nothing, or `{}` |
| `GET /balances` | grower | `grower?` |
| `POST /batches/:id/draws` | operator | `slip`, `grower`, `liters` |
| `GET /batches/:id/draws` | operator | |
| `GET /draws` | grower | `grower?` |
| `POST /draws/:slip/void` | manager, until it's closed | `reason` |
| `POST /collections` | operator | `slip`, `grower`, `liters`, `pressing?`: own or pooled |
| `GET /collections/:slip` | grower | |
| `POST /collections/:slip/void` | manager, until all of its batches are closed | `reason`, `keep_closed?` |
| `GET /account` | grower | `grower?` |
| `GET /stock` | operator | |
| `GET /stock/owed` | operator | |
| `POST /batches/:id/corrections` | manager, until it's closed | `reason`, and any of `yield_liters`, `tariff`, `deliveries` and `weights`, a list of `{delivery, accepted_kg, rejected_kg?}` |
| `GET /batches/:id/corrections` | operator | |
| `POST /batches/:id/close` | manager | |
| `GET /healthz` | anyone | |

Growers get only their own records, and staff can ask for anyone's with `?grower=ID`. A list is
`{items, next}`. It takes `limit` (up to 200), and `from` with the last page's `next`. A refusal is
`{error, message}`, where `error` is a code such as `overdraw`.

On `/account`, `/balances`, `/draws` and `/deliveries`, staff get 404 for a `grower` that's nobody's
id, and a query name that the route doesn't take gets 400. A settling whose body is neither
empty nor `{}` gets 400 too, and settles nothing.

**Names.** Joining gets 400 `bad_name` if the name has letters from more than one of the Latin, Greek
and Cyrillic alphabets. Members who already have such a name still sign in. Names can still look
alike, as an all-Cyrillic `сора` and the Latin `copa` do, so staff should confirm the id.

**Accounts.** To change someone's role or password you have to outrank them, or you get 403. A new
password ends their old one and all of their tokens, and they keep their id, role and records.
Whoever gave it can sign in as them, so they should then choose their own with `POST /password`. No
password can be set to its member's name.

Lowering someone's role also ends each password that they gave and that's still in use, with those
members' tokens. Every role change's reply lists their ids in `ended_passwords`. They keep their roles
and records, and need to be given a new password. Two kinds of password aren't touched, so replace
them by hand if you don't trust whoever was dismissed:
- One that was given before the version that added `ended_passwords`, since its giver wasn't recorded.
- One that has since been replaced, even if the giver did that while signed in as the member.

**The fee.** A batch's fee by weight is the rate times its accepted weight. If that's less than
`minimum_liters`, the minimum is charged in its place, once for the whole batch, own or pooled. Either
way, the fee is never more than the cap, so a poor yield can pay less than the minimum. At 2 liters
for each 100 kg, with a minimum of 5 and a cap of 15%:

| Accepted kg | Yield | By weight | Cap | Fee |
|-|-|-|-|-|
| 1,000 | 180 | 20 | 27 | 20 |
| 200 | 40 | 4 | 6 | 5 |
| 100 | 20 | 2 | 3 | 3 |

The minimum is 0 to 1,000 liters, and a tariff that's given without it has 0. A batch keeps the tariff
that it was settled under, with its minimum, unless a correction gives it another.

**Rounding.** Amounts are exact to the gram and the milliliter. The fee is rounded down, and the rest
is divided by each grower's total accepted weight. Each share is rounded down, and the milliliters
that are left go one each to the shares that lost the most. A tie goes to the grower whose delivery
was entered first.

**Yields.** A batch never gives more liters than it has accepted kilograms. A yield, a settling or a
correction that would leave it with more gets 409 `impossible_yield`, and changes nothing.

**Collections.** A draw is from one batch. A collection takes from a grower's settled batches in the
order that they were made, and empties each before the next. With `pressing`, it uses only batches of
that kind. If they owe less, it gets 409 `overdraw`. Each of its `parts` is listed and counted as a
draw under the collection's slip, and shows whether it's `voided`.

The parts are voided together, so a void gets 409 `closed` if any of their batches is closed. The one
exception is a void with `keep_closed` true, which voids all the parts in open batches and leaves the
others drawn. That gets 409 `closed` only if every batch is closed. After either kind of void, the
collection shows its `voided`, and its slip gets 409 `voided`.

**Totals.** These cover all settled and closed batches. `/account` has the `grower`'s id, and their
`accepted_kg`, `entitled_liters`, `drawn_liters` and `owed_liters`. It divides the last into
`owed_own_liters` and `owed_pooled_liters`. `/stock` has the mill's `yield_liters`, `fee_liters`,
`drawn_liters` and `owed_liters`, and apart from those, the `unsettled_liters` of batches that are only
pressed. `/stock/owed` lists `{grower, name, owed_liters}` for all who are owed, in the order that they
joined.

**Repeats.** Each draw or collection has a `slip`, a reference that's unique in the whole mill.
Sending the same one again gets 200 in place of 201 and changes nothing, however much later. Anything
else under that slip gets 409 `slip_reused`, or `voided` once it's been voided. Other writes to the
mill's records can be retried safely for a day under an `Idempotency-Key` header.

**Corrections.** Until a batch is settled, an operator just enters a weight or a yield again. After
that, a manager can void a draw or a collection, or correct the batch, which settles it again in one
step. A correction is refused if anyone has drawn more than their new share. Voided draws and
replaced settlements stay on record. A delivery keeps only its latest weights.

## What's proved, and what isn't

The proofs take it that the store does what its authors say, and are about calls that don't panic.
Where a rule says who may do or see something, it means whoever is signed in as them. Sign-in is only
tested, and a manager who gives someone a password can sign in as them.

Proved of every route, including any that's added later:
- In every settlement, the shares plus the fee are exactly the yield, and the fee is within that
  batch's cap, whatever its minimum. A manager's correction can give the batch any other cap.
- A batch is first settled with its recorded yield, and with the rate, the cap and the minimum that
  the mill has set. Settling or correcting a batch never changes the mill's tariff.
- Nobody is left having drawn more than their share of a batch, and in a closed batch each grower
  has drawn exactly their share. What they've drawn changes by just the draws that are recorded or
  voided, and a slip that has been used stays used.
- A collection's parts add up to exactly its liters. The draws under its slip are just those parts,
  recorded together. None is voided unless the collection is, and then the only ones that can stay
  drawn are in closed batches. It never takes a draw's slip, and a void is the only change that's ever
  made to it.
- A closed batch never changes, and nor do its deliveries, draws or corrections.
- Fruit goes in the kind of pressing that its grower chose, and only they can change that choice.
  Fruit that's in one batch isn't taken for another, though staff can free it first, by removing or
  correcting that batch.
- A delivery belongs to the grower who brought it. Only they or staff can withdraw it, and only until
  it's weighed.
- A change that replaces a settlement adds a correction, and no correction is edited or removed.
- No settling or correction leaves a settlement with more liters than the kilograms that it records.
  One from before that limit may have more, until it's corrected.
- No request gives anyone a role above manager.

Proved of the functions that today's routes call:
- Settling and correcting count for each grower just the weight that was accepted from them in that
  batch. The fee is the higher of the fee by weight and the minimum, or the cap if that's less,
  rounded down. Each share is less than a milliliter from its exact proportion.
- A batch whose fee by weight reaches the minimum has just the fee and the shares that it would have
  with a minimum of 0.
- A correction that succeeds uses the yield, the tariff, the deliveries and the weights that it's
  given, and keeps whichever it isn't given. It records the settlement that it replaces, and leaves
  alone the draws and other batches' settlements.
- A choice of pressing, a weighing, a yield and a draw are saved as they're given.
- A yield is accepted exactly when the batch isn't settled, and would have no more liters than
  accepted kilograms. A correction that succeeds leaves the batch within that limit too.
- Settling succeeds exactly when the batch isn't settled, it has a yield within that limit, and the
  mill has a tariff. Closing succeeds exactly when a settled batch's shares have all been drawn, and
  leaves its settlement as it is.
- A draw under a new slip succeeds exactly when the batch is settled, not closed, and owes that much.
  Under a used slip it changes nothing, and succeeds, as a repeat, exactly when it's the same draw and
  hasn't been voided.
- A collection under a new slip succeeds exactly when the grower's settled batches owe that much,
  counting only own or only pooled ones if it gives a `pressing`. It takes from just those, in the
  order of their ids, and empties each before the next. Under a used slip it changes nothing, and
  succeeds, as a repeat, exactly when it's the same collection and hasn't been voided.
- Voiding a draw succeeds exactly when it exists, isn't voided or part of a collection, and its batch
  is settled and not closed. Voiding a collection succeeds exactly when it exists, isn't voided, and
  all of its batches are settled and not closed. With `keep_closed`, all but one of them may be closed.
- An account and the stock add up every settled and closed batch, and no other, and the stock's
  unsettled liters are those of the pressed ones. The stock's yield is exactly its fees, plus what's
  drawn, plus what's owed, and what it owes is the sum of all the growers' accounts.
- A grower is given only their own deliveries, draws, collections, balances and account. A balance
  has the share and the drawn total that are stored for that grower, and a yield and a fee only if
  the pressing was their own. Only staff are given batches and the stock, and a batch's lists have
  only its own draws and corrections.
- A grower learns nothing of someone else's delivery by asking to see, withdraw or change one, or of
  someone else's collection by asking to see one. When a list or an account is refused for being
  someone else's, the refusal gives away nothing that's stored. The routes first check that the id is
  a member's, and that this is done only for staff is only tested.

All of these proofs stop short of HTTP. They don't show that a request's figures, such as a new
tariff's, are passed on as they were sent, or that a reply shows the figures that were worked out.
"Succeeds" means that the function doesn't refuse: the request can still fail on one of the checks
below, a limit of the server's or a full disk. The proofs say what may be in a list, but not that
nothing is left out, or that its filters, its order and its pages are right.

Checked at run time, before any change is saved:
- Only staff weigh, batch and record draws and collections. Only a manager sets the fee, settles,
  corrects, voids and closes.
- A settlement's weights are those of its batch's deliveries, and only a correction changes those
  deliveries once the batch is settled.
- Whoever changes someone else's role or password outranks them. Stet's library for accounts checks
  that, and package.stet keeps any route from opting out.
- A role isn't lowered while a password is on record as given by them, and only its own member can
  take a working password off that record. Putting each one on record is only tested.

Only tested:
- Who gets the spare milliliters, that a valid batch or correction is accepted, that lists are
  complete, and that requests and replies carry the right figures. For these, generated seasons of
  three growers, with several batches, tariffs, collections and corrections, are compared with a
  plain ledger.
- That batches' ids are in the order that they were made, and who is in `/stock/owed`, in what order.
- That no reply to another grower changes when someone delivers, withdraws, is weighed, collects or
  has a draw or a collection voided, when a batch that they aren't in is made, settled or corrected,
  or when a correction of their pool leaves their own figures as they were. How long a reply takes
  isn't tested.
- Sign-in, appointing staff, that a newer owner outranks the older ones, and that a new password
  follows the rules for joining and ends the old tokens. Which passwords and tokens a lowered role
  ends is compared with a plain model, over generated steps.
- The refusals of a mixed name, an unknown `grower` or query name, and a settling's body.
- The limit on newcomers, which refusal comes first, simultaneous requests, and crashes and disk
  faults during draws, collections and their voids, corrections, the giving of a password and the
  lowering of a role.
- The largest batch, of 1,000 growers, a collection from 1,000 batches, ending 1,000 given passwords,
  and stores from before yields were limited, before collections, before minimum fees and before
  `keep_closed`, all through the built server.
