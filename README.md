# Olive mill accounts

This is an HTTP service that keeps an olive mill's books. Growers deliver fruit, and ask for a
pressing of their own or a share in a pool. Operators weigh it, press it in batches and record each
batch's yield. A manager then settles the batch, which takes the mill's fee in oil, up to a cap, and
divides the rest by accepted weight. Once every grower has taken their share, the batch can be closed.

## Running it

Build the server, and start it with a name and a password for the mill's owner:

    stet build
    OWNER_NAME=olga OWNER_PASSWORD='a long password' tmp/main

It listens on 127.0.0.1:8080, and keeps its records in the folder `data`. In another terminal, this
takes one delivery all the way through, with the owner doing the staff's part. It needs curl and
Python.

```sh
api() { curl -s -X "$2" "127.0.0.1:8080$3" -H "Authorization: Bearer $1" ${4:+--json "$4"}; echo; }
field() { python3 -c "import json, sys; print(json.load(sys.stdin)['$1'])"; }

olga=$(curl -s 127.0.0.1:8080/login --json '{"name":"olga","password":"a long password"}' | field token)
ann=$(curl -s 127.0.0.1:8080/join --json '{"name":"ann","password":"green olives"}' | field token)

delivery=$(api $ann POST /deliveries '{"pressing":"pooled"}' | field id)
grower=$(api $olga PUT /deliveries/$delivery/weight '{"accepted_kg":1000,"rejected_kg":40}' | field grower)
batch=$(api $olga POST /batches '{"deliveries":["'$delivery'"]}' | field id)
api $olga PUT /batches/$batch/yield '{"liters":100}'
api $olga PUT /tariff '{"liters_per_100_kg":2,"cap_percent":15}'
api $olga POST /batches/$batch/settle    # The fee would be 20 liters, and is capped at 15.
api $ann GET /balances                   # She's owed 85.
api $olga POST /batches/$batch/draws '{"slip":"2027-001","grower":"'$grower'","liters":25}'

# A collection names no batch. It takes from each one that owes her, oldest first.
api $olga POST /collections '{"slip":"2027-002","grower":"'$grower'","liters":60}'
# {"slip":"2027-002", …, "liters":60.000, …, "parts":[{"batch":"…","liters":60.000,"voided":false}]}
api $ann GET /account                    # She has drawn 85, and is owed 0.
api $olga GET /stock                     # The yield of 100 is 15 in fees and 85 drawn.
api $olga POST /batches/$batch/close
```

Read [Looking after a server](#looking-after-a-server) before you run it for a real mill.

## Routes

Whoever joins is a grower. An operator, a manager and an owner may each do all that the role before
may. Send the token from `/join` or `/login` as a bearer token. A `?` marks an optional field.

| Route | Who | Body or query |
|-|-|-|
| `POST /join`, `POST /login` | anyone | `name`, `password` |
| `POST /logout` | grower | |
| `POST /password` | grower | `old_password`, `password` |
| `GET /members` | operator | |
| `PUT /members/:id/role` | manager | `role`: grower, operator or manager |
| `PUT /members/:id/password` | manager | `password` |
| `GET /tariff` | grower | |
| `PUT /tariff` | manager | `liters_per_100_kg`, `cap_percent`, `minimum_liters?` |
| `POST /deliveries` | grower | `pressing`: own or pooled, `note?` |
| `GET /deliveries` | grower | `grower?`, `status?`: unweighed, rejected, accepted or batched |
| `GET /deliveries/:id` | grower | |
| `DELETE /deliveries/:id` | grower, until it's weighed | |
| `PUT /deliveries/:id/pressing` | its grower, until it's in a batch | `pressing` |
| `PUT /deliveries/:id/weight` | operator, until it's settled | `accepted_kg`, `rejected_kg?` |
| `POST /batches` | operator | `deliveries`: ids that are all pooled, or all one grower's own |
| `GET /batches` | operator | `status?`: loaded, pressed, settled or closed |
| `GET /batches/:id` | operator | |
| `DELETE /batches/:id` | operator, until it's settled | |
| `PUT /batches/:id/yield` | operator, until it's settled | `liters` |
| `POST /batches/:id/settle` | manager | nothing, or `{}` |
| `GET /balances` | grower | `grower?` |
| `POST /batches/:id/draws` | operator | `slip`, `grower`, `liters` |
| `GET /batches/:id/draws` | operator | |
| `GET /draws` | grower | `grower?` |
| `POST /draws/:slip/void` | manager, until it's closed | `reason` |
| `POST /collections` | operator | `slip`, `grower`, `liters`, `pressing?`: own or pooled |
| `GET /collections/:slip` | grower | |
| `POST /collections/:slip/void` | manager, until all of its batches are closed | `reason`, `keep_closed?` |
| `GET /account` | grower | `grower?` |
| `GET /stock` | operator | |
| `GET /stock/owed` | operator | |
| `POST /batches/:id/corrections` | manager, until it's closed | `reason`, and any of `yield_liters`, `tariff`, `deliveries` and `weights`, a list of `{delivery, accepted_kg, rejected_kg?}` |
| `GET /batches/:id/corrections` | operator | |
| `POST /batches/:id/close` | manager | |
| `GET /healthz` | anyone | |

Growers get only their own records, and staff can ask for anyone's with `?grower=ID`. A list is
`{items, next}`. It takes a `limit` from 1 to 200, which is 50 if it's left out, and `from` with the
last page's `next`. A refusal is `{error, message}`, where `error` is a code such as `overdraw`.

On `/account`, `/balances`, `/draws` and `/deliveries`, staff get 404 for a `grower` that's nobody's
id, and a query name that the route doesn't take gets 400 `unknown_name`. Other routes skip such names.
A settling whose body is neither empty nor `{}` gets 400, and settles nothing.

## How the oil is counted

**The fee.** A batch's fee by weight is the rate times its accepted weight. If that's less than
`minimum_liters`, the minimum is charged in its place, once for the whole batch, own or pooled. Either
way, the fee is never more than the cap, so a poor yield can pay less than the minimum. Nothing else
limits the minimum. These are the fees at 2 liters for each 100 kg, with a minimum of 5 and a cap of
15%:

| Accepted kg | Yield | By weight | Cap | Fee |
|-|-|-|-|-|
| 1,000 | 180 | 20 | 27 | 20 |
| 200 | 40 | 4 | 6 | 5 |
| 100 | 20 | 2 | 3 | 3 |

The minimum is 0 to 1,000 liters, and a tariff that's given without it has 0. The mill has one tariff
at a time. A batch keeps the one that it was settled under, with its minimum, unless a correction gives
it another.

**Rounding.** Amounts are exact to the gram and the milliliter. The fee is rounded down, and the rest
is divided by each grower's total accepted weight. Each share is rounded down, and the milliliters
that are left go one each to the shares that lost the most. A tie goes to the grower whose delivery
was entered first.

**Yields.** A batch can give at most as many liters as it has accepted kilograms. A yield, a settling
or a correction that would leave it with more gets 409 `impossible_yield`, and changes nothing.

**Draws and collections.** A draw is from one batch. A collection takes from a grower's settled batches
in the order that they were made, and empties each before the next. With `pressing`, it uses only
batches of that kind. Asking for more than is owed gets 409 `overdraw`. Each of a collection's `parts`
is listed and counted as a draw under the collection's slip, and shows whether it's `voided`.

**Slips and repeats.** Each draw or collection has a `slip`, a reference that's unique in the whole
mill. Sending the same one again gets 200 in place of 201 and changes nothing, however much later.
Anything else under that slip gets 409 `slip_reused`. Other writes to the mill's records can be retried
safely for a day under an `Idempotency-Key` header.

**Voids.** A manager can void a draw or a collection, so that its oil is owed again. It stays on record
and shows its `voided`, and anything that's then sent under its slip gets 409 `voided`. A collection's
parts are voided together, so its void gets 409 `closed` if any of their batches is closed. The one
exception is a void with `keep_closed` true, which voids all the parts in open batches and leaves the
others drawn. That gets 409 `closed` only if every batch is closed.

**Corrections.** Until a batch is settled, an operator just enters a weight or a yield again. After
that, a manager can correct the batch, which settles it again in one step. A correction is refused if
anyone has drawn more than their new share. The settlement that it replaces stays on record, but a
delivery keeps only its latest weights.

**Totals.** These cover all settled and closed batches. `/account` has the `grower`'s id, and their
`accepted_kg`, `entitled_liters`, `drawn_liters` and `owed_liters`. It divides the last into
`owed_own_liters` and `owed_pooled_liters`. `/stock` has the mill's `yield_liters`, `fee_liters`,
`drawn_liters` and `owed_liters`, and apart from those, the `unsettled_liters` of batches that are only
pressed. `/stock/owed` lists `{grower, name, owed_liters}` for all who are owed, in the order that they
joined.

## Members

**Names.** Joining gets 400 `bad_name` if the name has letters from more than one of the Latin, Greek
and Cyrillic alphabets. Members who already have such a name still sign in. Names can still look
alike, as an all-Cyrillic `сора` and the Latin `copa` do, so staff should confirm the id.

**Roles and passwords.** To change someone's role or password you have to outrank them, or you get 403.
A new password ends their old one and all of their tokens, and they keep their id, role and records.
No password can be set to its member's name. Whoever gives a password can sign in as that member, and
what they then do counts as the member's own act. So the member should choose their own password at
once, with `POST /password`.

**Dismissals.** Lowering someone's role also ends each password that they gave and that's still in use,
with those members' tokens. Every role change's reply lists their ids in `ended_passwords`. They keep
their roles and records, and need to be given a new password. Three kinds of password aren't touched,
so replace them by hand if you don't trust whoever was dismissed:
- One that was given before the version that added `ended_passwords`, since its giver wasn't recorded.
- One that has since been replaced, even if the giver did that while signed in as the member.
- One that they gave while signed in as someone else, since that member counts as its giver.

## Looking after a server

**Settings.** `HOST` and `PORT` say where it listens, and `DATA` where it keeps its records. The two
`OWNER_` settings add an owner, who can then appoint the staff. Behind a proxy, set `STET_BEHIND_PROXY`
and `HOSTS`, or the limits for one address apply to everyone together.

**Restarts.** An ordinary restart with the same `OWNER_NAME` logs the warning "no working admin has the
admin's name". It doesn't mean that the owner is gone, so check by signing in.

**Strangers.** Anyone can join, and newcomers' writes are limited only for each address. So strangers
at many addresses can fill the memory, after which draws and other writes get 507. And one stranger can
use up an address's limit, which stops the other newcomers there. There's no limit for the whole mill,
since a stranger could use that up to shut out every new grower.

**Upgrades.** Data from before collections is upgraded when it's opened, and data from before minimum
fees has a minimum of 0 throughout. An older program may then refuse that data, so take a backup first.

**If an owner's password is lost or stolen,** whoever can start the server can take the mill back,
since a newer owner outranks every older one.

1. Start it again with a new `OWNER_NAME` and `OWNER_PASSWORD`. Nobody can have had that name: one
   that was used before, or that a member has, changes nothing.
2. Log in with those, and find the old owner's id in `GET /members`.
3. Give the old owner a new password, with `PUT /members/:id/password`. That ends all of their
   tokens, a thief's too. They're still an owner, below the new one.
4. To dismiss them as well, use `PUT /members/:id/role`. That ends the passwords that they gave, and
   that member can't be an owner again.
5. After a theft, check the tariff, the recent records and everyone's role, and give a new password
   to anyone whose password the thief may have set. The server's log shows who sent each change.

## What's proved, and what's only tested

"Proved" means that the compiler has shown it for every input. "Checked" means that the server makes
sure of it before it saves each change. The numbers are those of the rules in [NOTES.md](NOTES.md). A
proof covers today's routes, and where it says "every route", also any that's added later.

1. **No oil is lost: proved.** On every route, a settlement's shares plus its fee are exactly its yield.
   An account and the stock add up every settled and closed batch. The stock's yield is its fees, plus
   what's drawn, plus what's owed, and what it owes is the sum of the accounts.
2. **Shares follow weight: proved, but for the rounding.** Each share is less than a milliliter from its
   exact proportion of the accepted weight. Who gets the spare milliliters is only tested.
3. **The fee is capped: proved.** On every route, it's within its batch's cap, and a batch is first
   settled under the mill's tariff, though a correction can give it any other. The fee is just what
   "The fee" above says, and a minimum that's reached changes no fee and no share.
4. **Nobody overdraws, and no slip counts twice: proved,** on every route. A new draw or collection
   succeeds exactly when the batches that it may use owe that much, and a used slip changes nothing.
   Simultaneous requests and repeats under an `Idempotency-Key` are only tested.
5. **A batch closes only when it's all drawn, and then never changes: proved,** on every route.
6. **Fruit is pressed once, as its grower asked: proved,** on every route. Staff can still free it for
   another batch, by removing or correcting the one that it's in.
7. **Growers see only their own records: proved of what the handlers are given.** A grower gets only
   their own rows, without a pool's totals, and being refused someone else's gives nothing away. That
   no whole reply does is only tested, as is that only staff learn which ids are members'. How long a
   reply takes isn't tested.
8. **No impossible yield is settled: proved,** on every route, of the kilograms that the settlement
   records. A batch that was settled before that limit may have more, until it's corrected.
9. **A collection is whole: proved,** on every route. Its parts add up to its liters and are recorded
   together, and only those in closed batches stay drawn after a void.
10. **Only a higher rank changes a role or a password: checked,** by Stet's library for members, which
    package.stet keeps any route from opting out of. That no request makes an owner is proved, and that
    a newer owner outranks the older ones is only tested.
11. **A new password follows joining's rules: only tested.**
12. **A given password ends with its giver's role: checked,** for the passwords that are on record as
    given. Putting each on record, and ending its tokens, is only tested, against a plain model.

The proofs also say exactly when a yield, a settling, a void or a closing succeeds. They show that a
collection empties batches in the order of their ids, that a correction uses what it's given and keeps
the rest, that a replaced settlement stays on record, and that only its grower or staff can withdraw a
delivery. Which role may weigh, batch, draw, set the fee, settle, correct, void and close is checked.

The proofs assume that the store does what its authors say, and are about calls that don't panic. They
take a member to be whoever is signed in as them. They stop short of HTTP, so a request that they say
succeeds can still fail on a check, a limit of the server's or a full disk. `stet prove --list-claims`
prints their exact words.

The rest is only tested:
- Generated seasons are compared with a plain ledger. That tests that requests and replies carry the
  right figures, that a valid batch or correction is accepted, that batches' ids are in the order that
  they were made, and that lists are complete, filtered, ordered and paged as they should be.
- Scenes on a simulated server test sign-in, names, queries, the limit on newcomers, which refusal
  comes first, simultaneous requests, crashes and disk faults.
- Scripts take the built server through a batch of 1,000 growers, a collection from 1,000 batches, the
  ending of 1,000 given passwords, and four stores that earlier versions wrote.

To run it all, use `stet prove --thorough` and then `stet test --thorough --scripts`.
