# Notes

## Open questions
- **Is the mill's fee an entitlement that has to be drawn before a batch closes?** Taken as no. The
  fee stays at the mill, and a batch closes once every grower has collected their share.
- **What if a grower never collects?** The batch stays settled and the oil stays owed. SPEC.md allows
  no other way to close it, so there's no write-off.
- **Is the fee one for the mill, or one for each batch?** Taken as one for the mill. A batch keeps
  the fee and the cap that were in force when it was settled.
- **May a grower see a pool's yield and fee?** Taken as no, since in a small pool those give away what
  the others brought. They see their own weight and share, and the tariff. So they can't check a
  pool's arithmetic without asking the mill.
- **May a grower see that their pool has closed?** Taken as yes, though it tells them that the others
  have collected everything. Likewise, a change in their own share shows that the pool was corrected.
- **May staff handle their own fruit?** Taken as yes, as at a small mill. Each weighing and draw shows
  who recorded it.
- **What if someone forgets their password?** There's no reset, since the service sends no mail. Staff
  can still look up a grower's balances and record their draws, but can't enter a delivery for them.
- **May anyone join?** Taken as yes. A stranger at one address can still add 600 accounts an hour and
  5,000 deliveries a day, and more from several. Staff can only delete the deliveries, one at a time.
  The alternative is that staff approve or invite each grower.
- **Can a settled batch be canceled?** Taken as no, so its last delivery can't be rejected or moved to
  another batch. A manager can correct its yield to 0 and close it, and the grower can enter the fruit
  again, but its weight then shows twice.
- **What if a grower has collected more than a correction would give them?** The correction is
  refused, so the others' shares stay wrong too, until the oil comes back and the draw is voided. One
  spare milliliter is enough, even if that grower's weight and the pool's don't change. The
  alternative is to record a debt.
- **May a correction raise a batch's fee or cap?** Taken as yes, even above the mill's own tariff and
  up to the whole yield. The alternative is to let it only lower them.
- **How far are operators trusted with a yield?** Taken as fully. Until a batch is settled, one can
  replace its yield or remove it, and the records keep no trace of the old figure or of who entered
  it. Nor is a yield checked against the weight, so 5,000 liters from 1 kg is accepted.
- **What if the owner's password is lost or stolen?** Starting with a new `OWNER_NAME` adds another
  owner, but nobody can dismiss the first. The alternative is that the newer one may.

## Rules that must always hold
1. No oil is lost or made up: the growers' shares plus the fee are exactly what was pressed.
2. My share of a pool follows my accepted weight, and is rounded the same way every time.
3. The mill never takes more than the cap that its manager set, however poor the yield.
4. Nobody draws more than they're owed, and a repeated request never counts twice.
5. A batch closes only when every grower has drawn exactly their share, and then it never changes.
6. My fruit is pressed once, and in the kind of pressing that I asked for.
7. Other growers can't see my deliveries or my balances.

## Other rules
- A delivery's accepted and rejected weights are each at most 100,000 kg. A batch has 1 to 1,000
  deliveries, and yields from 0 to 100,000,000 liters.
- The rate is 0 to 100 liters for each 100 kg, and the cap is 0 to 100%, to two places.
- An amount with too many decimal places is refused, and never rounded.
- A grower can have at most 1,000 deliveries waiting to be weighed. Staff can delete those too.
- A grower is a newcomer until some of their fruit has been weighed. The newcomers at one network
  address can enter, change or withdraw deliveries 5,000 times a day between them, and then get 429.
  A restart begins that count again.
- A note or a reason has at most 500 characters.
- New weights replace both of the old ones, so a `rejected_kg` that's left out becomes 0.
- A delivery with nothing accepted can't be in a batch. To reject one that's in a batch, first remove
  the batch, or if it's settled, correct its `deliveries`, which can't be left empty.
- A correction keeps the batch's own tariff unless it gives another, and doesn't change the mill's.
- A correction that gives `deliveries` also gives the batch their kind of pressing. It can't take
  fruit from another batch, so moving a delivery between two settled batches takes two corrections.
- A draw is from one batch, so collecting from two takes two slips.
- A slip is 1 to 64 ASCII letters, digits, hyphens or underscores, and its case matters. A refused
  draw doesn't use up its slip. A voided one does, and sending it again gets 409.
- The reason for a void is shown to that draw's grower, so it shouldn't name another's figures.
- Staff who give no `grower` get everyone's deliveries, but only their own balances and draws. An id
  that's nobody's gets an empty list.
- A manager can change the role of a grower or an operator. Only the owner can dismiss a manager.
- Accounts can't be deleted.
