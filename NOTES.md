# Notes

## Rules that must always hold
1. No oil is lost or made up: the growers' shares plus the fee are exactly what was pressed.
2. My share of a pool follows my accepted weight, and is rounded the same way every time.
3. The mill never takes more than the cap that its manager set, however poor the yield, and whatever
   the minimum fee.
4. Nobody draws more than they're owed, and a repeated request never counts twice.
5. A batch closes only when every grower has drawn exactly their share, and then it never changes.
6. My fruit is pressed once, and in the kind of pressing that I asked for.
7. Other growers can't see my deliveries, my balances, my collections or my account.
8. No settling or correction leaves a batch with more liters than accepted kilograms.
9. Nobody can change the role or the password of someone else whom they don't outrank.
10. A collection's parts add up to exactly its liters, and are recorded together and voided together,
    or not at all. The one exception is that `keep_closed` leaves those in closed batches drawn. A
    void leaves none of it drawn in an open batch.
11. The mill's yield is exactly its fees, plus what's been drawn, plus what's owed, and what it owes
    is the sum of the growers' accounts.
12. A batch whose fee by weight reaches the minimum pays nothing more for it. So a minimum of 0
    changes no fee and no share.
13. No route sets a password that joining would refuse for that name.
14. Once someone's role is lowered, no password that they gave opens an account, unless it was given
    before givers were recorded, or has since been replaced and then set again.

## Other rules
- The mill's fee isn't drawn, so a batch closes once every grower has collected their share. There's
  no write-off: oil that's never collected stays owed.
- The mill has one tariff. A batch keeps the one that was in force when it was settled, with its
  minimum. Tariffs from before there was a minimum have one of 0.
- A batch pays the minimum in place of a lower fee by weight, as far as the cap allows, and
  nothing else limits it. A pool pays it once.
- A tariff is always given whole. One without `minimum_liters` has a minimum of 0, and doesn't keep
  the mill's or the batch's. A null there gets 400.
- Growers don't see a pool's totals. They may see that it has closed, or that their share has changed.
- Staff may handle their own fruit. Anyone may join, under the limit on newcomers.
- A settled batch can't be canceled. A correction can't record a debt, and may raise that batch's fee
  or cap.
- A yield that's replaced before settling isn't kept.
- Recording a yield, settling and correcting get 409 `impossible_yield` if the batch would have more
  liters than accepted kilograms. Equal is allowed, and rejected weight doesn't count. Any other
  refusal comes first, such as `overdraw`.
- A correction is judged with all of its changes made. Weighing again before settling isn't refused
  for the yield, since settling checks again.
- A batch that was settled over that limit before there was one can be drawn from and closed. Any
  correction has to bring it within the limit, even one that doesn't change its figures.
- A delivery's accepted and rejected weights are each at most 100,000 kg. A batch has 1 to 1,000
  deliveries, and yields from 0 to 100,000,000 liters.
- The rate is 0 to 100 liters for each 100 kg, and the cap is 0 to 100%, to two places. The minimum
  is 0 to 1,000 liters.
- An amount with too many decimal places is refused, and never rounded.
- A grower can have at most 1,000 deliveries waiting to be weighed. Staff can delete those too.
- A grower is a newcomer until some of their fruit has been weighed. The newcomers at one network
  address can enter, change or withdraw deliveries 5,000 times a day between them, and then get 429.
  A restart begins that count again.
- A note or a reason has at most 500 characters.
- New weights replace both of the old ones, so a `rejected_kg` that's left out becomes 0.
- A delivery with nothing accepted can't be in a batch. To reject one that's in a batch, first remove
  the batch, or if it's settled, correct its `deliveries`, which can't be left empty.
- A correction keeps the batch's own tariff unless it gives another, and doesn't change the mill's.
- A correction that gives `deliveries` also gives the batch their kind of pressing. It can't take
  fruit from another batch, so moving a delivery between two settled batches takes two corrections.
- One collection may be for more than a draw's 100,000,000 liters. Too large an amount gets 409
  `overdraw`, where a draw gets 400.
- No part of a collection is zero, and none ever moves to another batch.
- A collection goes by a batch's kind of pressing at the time. A later correction of that kind leaves
  its parts where they are, but changes which of the account's two totals the rest is owed under.
- Voiding a collection's slip as a draw gets 409 `part_of_collection`, even once it's voided. Showing
  or voiding a draw's slip as a collection gets 404.
- A `keep_closed` that's null gets 400, and so does one that's sent with a draw's void. A collection
  keeps its `liters` and all of its parts when it's voided.
- Draws and collections share one series of slips. A collection that has one part still isn't the same
  request as a draw, and one that names a `pressing` isn't the same as one that doesn't.
- A different draw or collection under a used `Idempotency-Key` gets 409 `key_reused`, before its slip
  is looked at.
- A repeat under an `Idempotency-Key` from before an upgrade gets its first reply, without any newer
  fields. A draw or a collection is instead shown as it now is.
- Totals leave out voided draws and replaced settlements. `/stock/owed` includes staff who are owed.
- A slip is 1 to 64 ASCII letters, digits, hyphens or underscores, and its case matters. A refused
  draw or collection doesn't use up its slip. A voided one does, and anything that's then sent under
  it gets 409 `voided`.
- The reason for a void is shown to that draw's grower, so it shouldn't name another's figures.
- Staff who give no `grower` get everyone's deliveries, but only their own balances, draws and
  account. An empty `grower` is an id that's nobody's, so a grower gets 403 for it. An unknown query
  name's 400 `unknown_name` comes before that 403, and before staff's 404. Other routes skip such
  names.
- In a draw or a collection, an id that's nobody's is owed nothing.
- A settling's `{}` may have whitespace in or around it. Any other body gets 400 before the batch is
  looked at.
- A manager can change the role or the password of a grower or an operator, and an owner those of a
  manager too. Nobody outranks themselves, so your own password takes `POST /password`.
- A new password that's the member's name, in any case, gets 400 `bad_password`. One that was set
  before that rule still works.
- A password that's given can't have a NUL character. It ends their old password and all of their
  tokens at once. Sending it again under the same `Idempotency-Key` gets 409 `already_done`.
- A password that a manager gives needn't be changed at the next sign-in. Until it is, or their role
  is lowered, that manager can sign in as the member, so rule 6 trusts managers.
- Any lowering of a role ends the passwords that they gave, an owner's to manager too. Raising it
  again doesn't bring them back. `ended_passwords` is in the order that those members joined.
- A `POST /password` whose new password is the old one doesn't replace it, so a given one still ends
  with its giver's role. Once it has been replaced, it's the password of whoever next chooses or
  gives it, even if it's the same text.
- What someone does while signed in as a member counts as that member's own act. So a password that
  they choose or give in that member's name doesn't end with their own role.
- An owner outranks every owner who was added earlier, though all show as `owner`. Those who were
  added before that rule are each other's equals. No request can make anyone an owner.
- Starting with an `OWNER_NAME` that was used before, or that a member has, changes nothing.
- Only letters count toward a name's mix of alphabets, and only on joining. That `bad_name` comes
  before `taken` and `bad_password`. An `OWNER_NAME` isn't checked for it.
- Accounts can't be deleted.
