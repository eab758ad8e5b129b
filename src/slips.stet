// What draws and collections have in common. They share one series of slips, each counts once under
// its slip, and a manager can void either.
part of state

const slip_characters = ascii_set_where(c => c is 'a'..='z' | 'A'..='Z' | '0'..='9' | '-' | '_')

// The reference that an operator gives a draw or a collection, such as the number on its paper
// slip. It's in each draw's key, so a request that's sent again can't count twice, however much
// later it comes.
pub type Slip = Text
  where 1 <= it.size <= 64 and it.skip(0, slip_characters) == it.size,
    "must be 1 to 64 letters, digits, - or _"

// A slip, and the draw's place among those under that slip, from 0. Only a collection has several.
pub type DrawKey = (Text, Int)

pub type DrawOutcome = recorded | repeated

pub data Voiding { reason: Reason, recorded: Stamp }

pub fn check_not_voided(voided: Voiding?) {
  if voided is not none { fail error.conflict("That draw was voided.", code: "voided") }
}

// A collection has at least one part, so every slip that has been used has a first draw. That one
// isn't voided with its collection if its batch is closed.
fn State.check_unused(self, slip: Str) {
  first = @draws.get((slip, 0)) else return
  check_not_voided(@collections.get(slip)?.voided else first.voided)
  fail error.conflict("That slip was for another collection.", code: "slip_reused")
}
