// What draws and collections have in common. They share one series of slips, each counts once under
// its slip, and a manager can void either.
part of state

const slip_characters = ascii_set_where(c => c is 'a'..='z' | 'A'..='Z' | '0'..='9' | '-' | '_')

// The reference that an operator gives a draw or a collection, such as the number on its paper
// slip. It's in each draw's key, so a request that's sent again can't count twice, however much
// later it comes.
pub type Slip = Text
  where 1 <= it.size <= 64 and it.skip(0, slip_characters) == it.size,
    "must be 1 to 64 letters, digits, - or _"

// A slip, and the draw's place among those under that slip, from 0. Only a collection has several.
pub type DrawKey = (Text, Int)

// The key of a plain draw, or of a collection's first part.
fn first_key(slip: Str) -> DrawKey { (slip, 0) }

// These two are for claims, and don't call `first_key`, so that a mistake there would show.
spec fn State.first_draw(self, slip: Str) -> Draw? { @draws.row((slip, 0)) }

// A collection has at least one part, so every slip that has been used has a first draw.
spec fn State.is_used(self, slip: Str) -> Bool { @first_draw(slip) is not none }

pub type SlipOutcome = recorded | repeated

// This and `check_not_voided` have the same words for a draw as for a collection.
fn State.check_unused(self, slip: Str) {
  if not @draws.has(first_key(slip)) { return }
  check_not_voided(@voiding_under(slip))
  fail error.conflict("That slip was for another collection.", code: "slip_reused")
}

// ## Voids

pub data Voiding { reason: Reason, recorded: Stamp }

// A collection's own void comes first, since its first part stays drawn if that batch is closed.
fn State.voiding_under(self, slip: Str) -> Voiding? {
  (@collections.read(slip, collection => collection.voided) else none)
    else @draws.get(first_key(slip))?.voided
}

pub fn check_not_voided(voided: Voiding?) {
  if voided is not none { fail error.conflict("That draw was voided.", code: "voided") }
}
