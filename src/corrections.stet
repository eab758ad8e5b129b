// How a manager puts a mistake right after a batch is settled. What was wrong stays on record.
part of state

pub type Reason = Text
  where not it.is_blank() and it.char_count() <= 500, "must be 1 to 500 characters"

pub data Voiding { reason: Reason, recorded: Stamp }

// Cancels a draw, so that its oil is owed again. Its slip stays used.
pub fn State.void_draw(edit self, tx: Tx, slip: Str, reason: Reason) {
  draw = error.found(@draws.get(slip))
  if draw.voided is not none { fail error.conflict("That draw was voided.", code: "voided") }
  Collection { batch, grower, oil } = draw.collection
  _ = @open_settlement(batch)
  @draws.put(slip, Draw { ..draw, voided: Voiding { reason, recorded: stamp(tx) } })
  @drawn.put((batch, grower), @drawn_by(batch, grower) - oil)
}
