// Oil that a grower draws from one batch. collections.stet takes from several at once.
part of state

// Some of a grower's share of one batch.
pub data Portion { batch: Text, grower: Text, oil: Oil } where oil > 0
pub data Draw { portion: Portion, recorded: Stamp, voided: Voiding? = none }

// `portion` was saved as "collection" before that word meant several draws, and the stored rows
// still have that name.
pub Draw is store.Row { portion as "collection" }

data DrawIndexes { grower: store.Index<(Text, Moment)>, batch: store.Index<(Text, Moment)> }

DrawIndexes is store.Indexes<DrawKey, Draw> {
  fn add_keys(edit self, _key: DrawKey, draw: Draw) {
    @grower.add((draw.portion.grower, draw.recorded.at))
    @batch.add((draw.portion.batch, draw.recorded.at))
  }
}

fn State.drawn_by(self, batch: Str, grower: Str) -> Oil {
  claim result == (@drawn.row((batch, grower)) else 0)

  @drawn.get((batch, grower)) else 0
}

pub fn State.draw(edit self, tx: Tx, slip: Slip, portion: Portion) -> SlipOutcome {
  // A slip that has been used changes nothing.
  claim if (old self).is_used(slip) { identical(self, old self) }

  // Sending the same draw again succeeds unless it's been voided, and is never called a new one. A
  // collection's part isn't the same draw.
  claim if (old self).first_draw(slip) is some(was) {
    succeeds == (was.portion == portion and was.voided is none and not @collections.has(slip))
  }

  claim if succeeds { (result == :repeated) == (old self).is_used(slip) }

  // Under a new slip, a grower can draw anything up to what they're owed, and no more.
  claim if not (old self).is_used(slip) {
    succeeds
      == ((old @batches).row(portion.batch)?.stage is some(:settled(settled))
        and (old self).drawn_by(portion.batch, portion.grower) + portion.oil
          <= settled.oil_for(portion.grower))
  }

  // What's saved is what was asked for.
  claim if succeeds {
    @first_draw(slip) is some(saved) and saved.portion == portion and saved.voided is none
  }

  if @draws.get(first_key(slip)) is some(earlier) and not @collections.has(slip) {
    check_not_voided(earlier.voided)
    if earlier.portion == portion { return :repeated }
  }

  @check_unused(slip)
  @record_draw(first_key(slip), Draw { portion, recorded: stamp(tx) })
  :recorded
}

fn State.record_draw(edit self, key: DrawKey, draw: Draw) {
  Portion { batch, grower, oil } = draw.portion
  settled = @open_settlement(batch)
  drawn = @drawn_by(batch, grower)
  owed = settled.oil_for(grower) - drawn
  if oil > owed {
    fail error.conflict("They're owed {owed} liters of that batch.", code: "overdraw")
  }

  @draws.insert(key, draw)
  @drawn.put((batch, grower), drawn + oil)
}

// Cancels a draw, so that its oil is owed again. Its slip stays used.
pub fn State.void_draw(edit self, tx: Tx, slip: Str, reason: Reason) {
  claim succeeds
    == ((old self).first_draw(slip) is some(was)
      and not @collections.has(slip)
      and was.voided is none
      and @batches.row(was.portion.batch)?.stage is some(:settled(_)))
  claim if succeeds { @first_draw(slip)?.voided?.reason == reason }
  claim @draws.differs_only_at(old @draws, first_key(slip))

  if @collections.has(slip) {
    fail error.conflict("Void the whole collection.", code: "part_of_collection")
  }

  @record_void(first_key(slip), Voiding { reason, recorded: stamp(tx) })
}

fn State.record_void(edit self, key: DrawKey, voiding: Voiding) {
  draw = error.found(@draws.get(key))
  check_not_voided(draw.voided)
  Portion { batch, grower, oil } = draw.portion
  _ = @open_settlement(batch)
  @draws.put(key, Draw { ..draw, voided: voiding })
  @drawn.put((batch, grower), @drawn_by(batch, grower) - oil)
}
