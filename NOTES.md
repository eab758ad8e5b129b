# Notes

## Rules that must always hold
1. No oil is lost or made up. A batch's shares plus its fee are exactly what was pressed. The mill's
   yield is exactly its fees, plus what's been drawn, plus what's owed, and what it owes is the sum of
   the growers' accounts.
2. My share of a pool follows my accepted weight, and is rounded the same way every time.
3. The mill never takes more than the cap that its manager set, however poor the yield, and whatever
   the minimum fee. A batch whose fee by weight reaches the minimum pays nothing more for it, so a
   minimum of 0 changes no fee and no share.
4. Nobody draws more than they're owed, and a repeated request never counts twice.
5. A batch closes only when every grower has drawn exactly their share, and then it never changes.
6. My fruit is pressed once, and in the kind of pressing that I asked for.
7. Other growers can't see my deliveries, my balances, my collections or my account.
8. No settling or correction leaves a batch with more liters than accepted kilograms.
9. A collection's parts add up to exactly its liters, and are recorded together and voided together,
   or not at all. The one exception is that `keep_closed` leaves those in closed batches drawn. A
   void leaves none of it drawn in an open batch.
10. Nobody can change the role or the password of someone else whom they don't outrank.
11. No route sets a password that joining would refuse for that name.
12. Once someone's role is lowered, no password that they gave signs anyone in, unless it was given
    before givers were recorded, or has since been replaced and then set again.

## Other rules

### Limits
- An amount with too many decimal places is refused, and never rounded.
- A delivery's accepted and rejected weights are each at most 100,000 kg. A batch has 1 to 1,000
  deliveries, and yields from 0 to 100,000,000 liters.
- A draw of more than 100,000,000 liters gets 400. A collection has no such limit, so one that's too
  large gets 409 `overdraw`.
- The rate is 0 to 100 liters for each 100 kg, and the cap is 0 to 100%, to two places. A null
  `minimum_liters` gets 400.
- A slip is 1 to 64 ASCII letters, digits, hyphens or underscores, and its case matters. A note or a
  reason has at most 500 characters.
- A grower can have at most 1,000 deliveries waiting to be weighed. Staff can delete those too.
- A grower is a newcomer until some of their fruit has been weighed. The newcomers at one network
  address can enter, change or withdraw deliveries 5,000 times a day between them, and then get 429.
  A restart begins that count again.

### Deliveries and batches
- Staff may handle their own fruit.
- New weights replace both of the old ones, so a `rejected_kg` that's left out becomes 0. A yield
  that's replaced before settling isn't kept.
- A delivery with nothing accepted can't be in a batch. To reject one that's in a batch, first remove
  the batch, or if it's settled, correct its `deliveries`, which can't be left empty.
- Weighing again before settling isn't refused for the yield, since settling checks again. Any other
  refusal, such as `overdraw`, comes before `impossible_yield`.
- A settling's `{}` may have whitespace in or around it. Any other body gets its 400 before the batch
  is looked at.
- The mill's fee isn't drawn, so closing doesn't wait for it. There's no write-off: oil that's never
  taken stays owed.

### Corrections
- A correction is judged with all of its changes made. It may raise that batch's fee or cap, and
  doesn't change the mill's tariff.
- A correction that gives `deliveries` also gives the batch their kind of pressing. It can't take
  fruit from another batch, so moving a delivery between two settled batches takes two corrections.
- A batch that was settled with an impossible yield, before that was refused, can be drawn from and
  closed. Any correction has to bring it within the limit, even one that doesn't change its figures.

### Draws, collections and voids
- In a draw or a collection, an id that's nobody's is owed nothing. A refused one doesn't use up its
  slip.
- No part of a collection is zero, and none ever moves to another batch. A collection keeps its
  `liters` and all of its parts when it's voided.
- A collection goes by a batch's kind of pressing at the time. A later correction of that kind only
  changes which of the account's two totals the rest is owed under.
- A collection that has one part still isn't the same request as a draw, and one that names a
  `pressing` isn't the same as one that doesn't.
- Voiding a collection's slip as a draw gets 409 `part_of_collection`, even once it's voided. Showing
  or voiding a draw's slip as a collection gets 404.
- A `keep_closed` that's null gets 400, and so does one that's sent with a draw's void.
- The reason for a void is shown to that draw's grower, so it shouldn't name another's figures.

### Idempotency keys
- A different draw or collection under a used key gets 409 `key_reused`, before its slip is looked at.
- A repeat from before an upgrade gets its first reply, without any newer fields. A draw or a
  collection is instead shown as it now is.
- Giving a password again under the same key gets 409 `already_done`.

### Lists and totals
- Growers don't see a pool's totals. They may see that it has closed, or that their share has changed.
- Staff who give no `grower` get everyone's deliveries, but only their own balances, draws and account.
- An empty `grower` is an id that's nobody's, so a grower gets 403 for it. `unknown_name` comes before
  that 403, and before staff's 404.
- Totals leave out voided draws and replaced settlements. `/stock/owed` includes staff who are owed.

### Members
- Only letters count toward a name's mix of alphabets. That `bad_name` comes before `taken` and
  `bad_password`. An `OWNER_NAME` isn't checked for it.
- Members can't be deleted.
- Nobody outranks themselves, so your own password takes `POST /password`.
- Every owner shows as `owner`, whatever their rank. Those who were added before owners were ranked
  are each other's equals.

### Passwords
- A new password that's the member's name, in any case, gets 400 `bad_password`. One that was set
  before that rule still works.
- A password that's given can't have a NUL character, and needn't be changed at the next sign-in. Its
  giver can sign in with it until it's replaced or ended, so rule 6 trusts managers.
- A `POST /password` whose new password is the old one doesn't replace it, so a given one still ends
  with its giver's role. Once it has been replaced, it's the password of whoever next chooses or
  gives it, even if it's the same text.
- Any lowering of a role ends the passwords that they gave, an owner's to manager too. Raising it
  again doesn't bring them back. `ended_passwords` is in the order that those members joined.
