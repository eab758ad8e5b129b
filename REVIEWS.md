# Reviews

## 2027-01-06, at e3e446a (minimum fees)

**No bug found.** All of this was tried through the built server:
- 12,000 random steps against a model written for the review: tariffs with minimums, ties, yields of
  0 and of 1 ml, each kind of correction, draws, collections, voids, repeats and closing. Balances,
  draws and totals were compared after each of 48 restarts, in pages of 1 to 3.
- 16 callers at once, drawing, collecting, voiding, correcting and closing, with each request sent
  twice and the server killed in the middle, 12 times. No draw, collection or void that was answered
  was lost, and no draw or collection was saved in part or counted twice.
- The edges of the minimum, exponents, misspelled and doubled fields, ids that are empty, huge or have
  a NUL, cursors that are cut short or someone else's, and a repeat by a dismissed manager.
- 100 pools of 1,000 growers with 100 tonnes each, and a collection from 5,000 batches. The slowest
  request that was timed, voiding that collection, took 0.18 s.
- Data written by the version before minimum fees, two servers on one folder, and each of the store's
  files cut short or removed. It either opened with the same total drawn, or refused to start.

### For the owner to decide
Each was seen, and each could hurt someone, though none is counted as a bug.

1. **Only the cap protects a small batch from the minimum.** With a minimum of 5 and a cap of 100%,
   25 kg that yields 4 liters pays all 4. The grower gets nothing, and the batch can be closed at
   once. Under a cap of 15%, it's the mill that goes short: 100 kg that yields 20 pays 3. That's the
   open question in NOTES.md.
2. **A stranger can join under a name that looks like a member's.** With `ann` and `olga` taken,
   `аnn` (a Cyrillic а) and `οlga` (a Greek ο) each got 201. Staff see only a name, an id and a role,
   so they could weigh Ann's fruit onto the stranger's delivery, or appoint the wrong person. Should
   such names be refused?
3. **One stranger can stop the newcomers at their address.** After one account sent 5,000 requests to
   withdraw a delivery that doesn't exist, a new grower's first delivery got 429. A grower whose fruit
   had been weighed wasn't affected. This matters if growers share the mill's network.
4. **A mistyped yield that's still possible can get stuck.** Ann's 600 kg and Bob's 400 kg were
   settled with 810 liters in place of 180, and Ann drew 150. The correction to 180 got 409
   `overdraw`, and Bob is shown as owed 316 liters that don't exist. This follows from your rule that
   a correction can't record a debt.
5. **A repeat from before the upgrade has no `minimum_liters`.** A `PUT /tariff` or a settling that the
   old program answered, sent again within a day under its `Idempotency-Key`, gets its first reply.
   The ticket has that field in every reply that shows a tariff. The records are right, so only a
   client that requires the field would notice.
