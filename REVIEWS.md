# Reviews

The owner has answered every case in the two reviews of 2027-01-06 and 2027-01-07, and their one bug is
fixed. README.md and NOTES.md say what holds now.

## 2027-01-06, at e3e446a (minimum fees)

**No bug found.** All of this was tried through the built server:
- 12,000 random steps against a model written for the review: tariffs with minimums, ties, yields of
  0 and of 1 ml, each kind of correction, draws, collections, voids, repeats and closing. Balances,
  draws and totals were compared after each of 48 restarts, in pages of 1 to 3.
- 16 callers at once, drawing, collecting, voiding, correcting and closing, with each request sent
  twice and the server killed in the middle, 12 times. No draw, collection or void that was answered
  was lost, and no draw or collection was saved in part or counted twice.
- The edges of the minimum, exponents, misspelled and doubled fields, ids that are empty, huge or have
  a NUL, cursors that are cut short or someone else's, and a repeat by a dismissed manager.
- 100 pools of 1,000 growers with 100 tonnes each, and a collection from 5,000 batches. The slowest
  request that was timed, voiding that collection, took 0.18 s.
- Data written by the version before minimum fees, two servers on one folder, and each of the store's
  files cut short or removed. It either opened with the same total drawn, or refused to start.

### For the owner to decide
Each was seen, and each could hurt someone, though none is counted as a bug.

1. **Only the cap protects a small batch from the minimum.** With a minimum of 5 and a cap of 100%,
   25 kg that yields 4 liters pays all 4. The grower gets nothing, and the batch can be closed at
   once. Under a cap of 15%, it's the mill that goes short: 100 kg that yields 20 pays 3. That's the
   open question in NOTES.md.
2. **A stranger can join under a name that looks like a member's.** With `ann` and `olga` taken,
   `аnn` (a Cyrillic а) and `οlga` (a Greek ο) each got 201. Staff see only a name, an id and a role,
   so they could weigh Ann's fruit onto the stranger's delivery, or appoint the wrong person. Should
   such names be refused?
3. **One stranger can stop the newcomers at their address.** After one account sent 5,000 requests to
   withdraw a delivery that doesn't exist, a new grower's first delivery got 429. A grower whose fruit
   had been weighed wasn't affected. This matters if growers share the mill's network.
4. **A mistyped yield that's still possible can get stuck.** Ann's 600 kg and Bob's 400 kg were
   settled with 810 liters in place of 180, and Ann drew 150. The correction to 180 got 409
   `overdraw`, and Bob is shown as owed 316 liters that don't exist. This follows from your rule that
   a correction can't record a debt.
5. **A repeat from before the upgrade has no `minimum_liters`.** A `PUT /tariff` or a settling that the
   old program answered, sent again within a day under its `Idempotency-Key`, gets its first reply.
   The ticket has that field in every reply that shows a tariff. The records are right, so only a
   client that requires the field would notice.

## 2027-01-07, at e0e8e7e (accounts, growth and running out of room)

**One small bug, in passwords, and none in the oil.** This looked where the review above didn't, all
through the built server:
- Owners, managers, an operator and a grower giving each other passwords, odd names, 17 odd passwords
  through each of the three routes that set one, and starts with bad `OWNER_` settings.
- 150 races of a given password against a thief's logins and change of password, 60 against a change
  of role, and a request held half sent while its sender lost access. No thief kept a way in.
- An `Idempotency-Key` across callers, tokens, a dismissal and a kill. Odd notes, slips and queries.
  Paging while the rows were weighed, withdrawn or collected. No row was skipped or given twice.
- 20,000 members, 20,000 batches of one grower's, and 210 corrections of a pool of 1,000. The slowest
  request that was timed, a collection from all of those batches, took 0.34 s.
- A store whose files can't grow. Collections got 507, their retries counted once, and none was lost.

A change of the machine's clock, and running behind a proxy, weren't tried.

### Bugs
1. **`POST /password` accepts the member's own name as their password.**
   - Input: join as `giuseppina` with the password `a long password`. With that token, send
     `POST /password` with `{"old_password":"a long password","password":"giuseppina"}`.
   - The right answer is 400 `bad_password`. README.md says that "a new password follows the rules for
     joining", and `/join` and `PUT /members/:id/password` both refuse that password for that name.
     This is also the route that README.md tells people to use after they've been given one.
   - It got 200, and `POST /login` with `giuseppina` as both name and password then got a token. It's
     the same for a manager and an owner, whose role a stranger could then take at the first guess.

### For the owner to decide
Each was seen, and none is counted as a bug. The five cases above are still open.

1. **Strangers can fill the memory, which stops draws.** The limit on newcomers is for one address
   and one day, and there's none on their total. With `STET_MEMORY=256M`, strangers at 9 addresses
   entered 44,550 deliveries in 44 s, each with the longest note and an `Idempotency-Key`. An
   operator's draw and a known grower's delivery then got 507, and joining got 503. Nothing was lost.
   After a restart, a draw and a delivery worked, but joining didn't. More memory would take more
   addresses. Should there be a limit for the whole mill?
2. **Dismissing a manager doesn't end the passwords that they gave.** Mia gave the operator Opal a
   password, and signed in as her. The owner later made Opal a manager, dismissed Mia and gave Mia a
   new password. With Opal's token, Mia made herself a manager again, and the log named Opal. NOTES.md
   has this gap, but README.md says to replace such passwords only after an owner's is stolen.
3. **Closing one batch locks a mistaken collection in the others.** Cy was owed 18 and 160 liters, and
   a collection of 15 was entered as 150. That emptied the first batch, which was then closed. The
   void got 409 `closed`, so 132 liters stay drawn from the batch that's still open, and Cy is shown
   as owed 28 in place of 163. Should a manager be able to void the parts in open batches?
4. **An ordinary restart warns that the owner is gone.** A second start with README.md's own command
   logs "no working admin has the admin's name … To add an admin, give a new name", though Olga is
   still a working owner. The words are the same when a grower has the name and no owner was added, so
   during a recovery they don't tell the two apart.
5. **Some slips in a request get a plausible answer.** Ann was owed 160 liters. Staff who asked for
   `/account?grower=ann`, or misspelled `grower`, got 200 and all zeros, and the reply doesn't say whose
   account it is. A `tariff` sent with `POST /batches/:id/settle` was ignored, and the mill's was used.
