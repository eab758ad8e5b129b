// The oil that growers collect.
part of state

const slip_characters = ascii_set_where(c => c is 'a'..='z' | 'A'..='Z' | '0'..='9' | '-' | '_')

// The reference that an operator gives a draw or a collection, such as the number on its paper
// slip. It's in each draw's key, so a request that's sent again can't count twice, however much
// later it comes.
pub type Slip = Text
  where 1 <= it.size <= 64 and it.skip(0, slip_characters) == it.size,
    "must be 1 to 64 letters, digits, - or _"

// A slip, and the draw's place among those under that slip, from 0. Only a collection has several.
pub type DrawKey = (Text, Int)

// Some of a grower's share of one batch.
pub data Portion { batch: Text, grower: Text, oil: Oil } where oil > 0
pub data Draw { portion: Portion, recorded: Stamp, voided: Voiding? = none }
pub Draw is store.Row { portion as "collection" }

pub fn check_not_voided(voided: Voiding?) {
  if voided is not none { fail error.conflict("That draw was voided.", code: "voided") }
}

data DrawIndexes { grower: store.Index<(Text, Moment)>, batch: store.Index<(Text, Moment)> }

DrawIndexes is store.Indexes<DrawKey, Draw> {
  fn add_keys(edit self, _key: DrawKey, draw: Draw) {
    @grower.add((draw.portion.grower, draw.recorded.at))
    @batch.add((draw.portion.batch, draw.recorded.at))
  }
}

fn State.drawn_by(self, batch: Str, grower: Str) -> Oil {
  claim result == (@drawn.row((batch, grower)) else 0)

  @drawn.get((batch, grower)) else 0
}

pub type DrawOutcome = recorded | repeated

pub fn State.draw(edit self, tx: Tx, slip: Slip, portion: Portion) -> DrawOutcome {
  // A slip that has been used changes nothing.
  claim if (old @draws).has((slip, 0)) { identical(self, old self) }

  // Sending the same draw again succeeds unless it's been voided, and is never called a new one. A
  // collection's part isn't the same draw.
  claim if (old @draws).row((slip, 0)) is some(was) {
    succeeds == (was.portion == portion and was.voided is none and not @collections.has(slip))
  }

  claim if succeeds { (result == :repeated) == (old @draws).has((slip, 0)) }

  // Under a new slip, a grower can collect anything up to what they're owed, and no more.
  claim if not (old @draws).has((slip, 0)) {
    succeeds
      == ((old @batches).row(portion.batch)?.stage is some(:settled(settled))
        and (old self).drawn_by(portion.batch, portion.grower) + portion.oil
          <= settled.oil_for(portion.grower))
  }

  // What's saved is what was asked for.
  claim if succeeds {
    @draws.row((slip, 0)) is some(saved) and saved.portion == portion and saved.voided is none
  }

  if @draws.get((slip, 0)) is some(earlier) and not @collections.has(slip) {
    check_not_voided(earlier.voided)
    if earlier.portion == portion { return :repeated }
  }

  @check_unused(slip)
  @record_draw((slip, 0), Draw { portion, recorded: stamp(tx) })
  :recorded
}

// A collection has at least one part, so every slip that has been used has a first draw. That one
// isn't voided with its collection if its batch is closed.
fn State.check_unused(self, slip: Str) {
  first = @draws.get((slip, 0)) else return
  check_not_voided(@collections.get(slip)?.voided else first.voided)
  fail error.conflict("That slip was for another collection.", code: "slip_reused")
}

fn State.record_draw(edit self, key: DrawKey, draw: Draw) {
  Portion { batch, grower, oil } = draw.portion
  settled = @open_settlement(batch)
  drawn = @drawn_by(batch, grower)
  owed = settled.oil_for(grower) - drawn
  if oil > owed {
    fail error.conflict("They're owed {owed} liters of that batch.", code: "overdraw")
  }

  @draws.insert(key, draw)
  @drawn.put((batch, grower), drawn + oil)
}
