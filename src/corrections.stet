// How a manager puts a mistake right after a batch is settled. What was wrong stays on record.
part of state

pub type Reason = Text
  where not it.is_blank() and it.char_count() <= 500, "must be 1 to 500 characters"

pub data Voiding { reason: Reason, recorded: Stamp }

// Cancels a draw, so that its oil is owed again. Its slip stays used.
pub fn State.void_draw(edit self, tx: Tx, slip: Str, reason: Reason) {
  claim succeeds
    == ((old @draws).row((slip, 0)) is some(was)
      and not @collections.has(slip)
      and was.voided is none
      and @batches.row(was.portion.batch)?.stage is some(:settled(_)))
  claim if succeeds { @draws.row((slip, 0))?.voided?.reason == reason }
  claim @draws.differs_only_at(old @draws, (slip, 0))

  if @collections.has(slip) {
    fail error.conflict("Void the whole collection.", code: "part_of_collection")
  }

  @record_void((slip, 0), Voiding { reason, recorded: stamp(tx) })
}

// Cancels all of a collection's parts that are in open batches. It's refused if there are none, and
// without `keep_closed`, if any is in a closed batch.
pub fn State.void_collection(edit self, tx: Tx, slip: Str, reason: Reason, keep_closed: Bool) {
  claim if (old self).has_whole_collections() {
    succeeds
      == ((old @collections).row(slip) is some(was)
        and was.voided is none
        and (any part in was.parts { @batches.row(part.batch)?.stage is some(:settled(_)) })
        and every part in was.parts {
          stage = @batches.row(part.batch)?.stage
          stage is some(:settled(_)) or (keep_closed and stage is some(:closed(_)))
        })
  }

  // Whatever stays drawn under its slip is in a closed batch.
  claim if succeeds and (old self).has_whole_collections() {
    every at: Int {
      if @draws.row((slip, at)) is some(draw) and draw.voided is none {
        @batches.row(draw.portion.batch)?.stage is some(:closed(_))
      }
    }
  }

  claim if succeeds { @collections.row(slip)?.voided?.reason == reason }
  claim @collections.differs_only_at(old @collections, slip)

  collection = error.found(@collections.get(slip))
  check_not_voided(collection.voided)
  if collection.parts.all(part => @is_closed(part.batch)) {
    fail error.conflict("All of its batches are closed.", code: "closed")
  }

  voiding = Voiding { reason, recorded: stamp(tx) }
  for at, part in collection.parts {
    invariant every key: DrawKey {
      if key.0 == slip
          and 0 <= key.1 < at
          and not (keep_closed
            and @batches.row(collection.parts[key.1].batch)?.stage is some(:closed(_))) {
        (old @draws).row(key) is some(was)
          and was.voided is none
          and @batches.row(was.portion.batch)?.stage is some(:settled(_))
          and @draws.row(key) == Draw { ..was, voided: voiding }
      } else {
        @draws.row(key) == (old @draws).row(key)
      }
    }

    if keep_closed and @is_closed(part.batch) { continue }
    @record_void((slip, at), voiding)
  }

  @collections.put(slip, Collection { ..collection, voided: voiding })
}

fn State.record_void(edit self, key: DrawKey, voiding: Voiding) {
  draw = error.found(@draws.get(key))
  check_not_voided(draw.voided)
  Portion { batch, grower, oil } = draw.portion
  _ = @open_settlement(batch)
  @draws.put(key, Draw { ..draw, voided: voiding })
  @drawn.put((batch, grower), @drawn_by(batch, grower) - oil)
}

// What to change in a settled batch. Whatever is left out stays as it was.
pub data Changes {
  deliveries: DeliveryIds? = none,
  weights: List<(Text, Weights)> = [],  // by delivery
  pressed: Oil? = none,
  tariff: Tariff? = none,
}

pub data Correction { reason: Reason, recorded: Stamp, replaced: Settlement }

// Settles a batch again with these changes. It's one step, so that draws can stay where they are,
// and it's refused if anyone has already drawn more than their new share, or the yield is
// impossible.
pub fn State.correct(edit self, edit tx: Tx, id: Str, changes: Changes, reason: Reason) {
  // The yield and the tariff are the manager's new ones, or else the batch's own. The oil is
  // divided as it would be at first, by the weights as they now are.
  claim if succeeds {
    (old @batches).row(id)?.stage is some(:settled(was))
      and @batches.row(id)?.stage is some(:settled(now))
      and now.pressed == (changes.pressed else was.pressed)
      and now.tariff == (changes.tariff else was.tariff)
      and identical(now, settlement.divide(@loads(id), now.pressed, now.tariff))
  }

  // It leaves no more liters than accepted kilograms, even if the batch had more before.
  claim if succeeds {
    @batches.row(id)?.stage is some(:settled(now)) and now.pressed.units <= @accepted_for(id)
  }

  claim if succeeds { @has_accepted_weights(id) and @has_weights(changes.weights) }
  claim if succeeds { @has_other_weighings_of(old self, changes.weights) }

  // The batch has just the deliveries that are listed, and the pressing that they asked for.
  claim if succeeds and changes.deliveries is some(listed) {
    every one: Text { (@deliveries.row(one)?.batch == id) == listed.has(one) }
  }

  claim if succeeds and changes.deliveries is some(listed) {
    every one in listed { @deliveries.row(one)?.kind() == @batches.row(id)?.kind }
  }

  claim if succeeds and changes.deliveries is none {
    @batches.row(id)?.kind == (old @batches).row(id)?.kind and @has_same_fruit_as(old self)
  }

  // The settlement that it replaces is put on record, with the reason.
  claim if succeeds and (old @batches).row(id)?.stage is some(:settled(was)) {
    any key: Text {
      not (old @corrections).has((id, key))
        and @corrections.row((id, key)) is some(record)
        and record.reason == reason
        and identical(record.replaced, was)
    }
  }

  // It leaves alone the mill's tariff, the draws and every other batch.
  claim @tariff == old @tariff and identical(@draws, old @draws) and identical(@drawn, old @drawn)
  claim @batches.differs_only_at(old @batches, id)

  replaced = @open_settlement(id)
  var batch = error.found(@batches.get(id))
  if changes.deliveries is some(deliveries) {
    @unload(id)
    batch.kind = @load(id, deliveries)
  }

  @correct_weights(tx, id, changes.weights)
  pressed = changes.pressed else replaced.pressed
  corrected = settlement.divide(@loads(id), pressed, changes.tariff else replaced.tariff)
  for grower, _ in replaced.shares {
    if @drawn_by(id, grower) > corrected.oil_for(grower) {
      fail error.conflict(
        "A grower has already drawn more than that would give them.",
        code: "overdraw",
      )
    }
  }

  check_yield(pressed, corrected.weight)
  @batches.put(id, Batch { ..batch, stage: :settled(corrected) })
  @corrections.insert((id, tx.new_id()), Correction { reason, recorded: stamp(tx), replaced })
}

fn State.correct_weights(edit self, tx: Tx, batch: Str, corrected: [(Text, Weights)]) {
  claim if succeeds { @has_weights(corrected) }
  claim @has_same_fruit_as(old self)
  claim @has_other_weighings_of(old self, corrected)

  for (id, weights) in corrected {
    delivery = error.found(@deliveries.get(id))
    if delivery.batch != batch {
      fail error.conflict(
        "A weight is for a delivery that isn't in the batch.",
        code: "not_in_batch",
      )
    }

    @save_weights(tx, id, delivery, weights)
  }
}

// Each of these deliveries has both of the weights that it was last listed with.
spec fn State.has_weights(self, listed: [(Text, Weights)]) -> Bool {
  every at in 0..listed.size {
    (id, weights) = listed[at]
    @deliveries.row(id)?.weighing?.weights == weights
      or any later in at + 1..listed.size { listed[later].0 == id }
  }
}

// Every delivery that isn't listed has the weighing that it had.
spec fn State.has_other_weighings_of(self, was: State, listed: [(Text, Weights)]) -> Bool {
  every id: Text {
    @deliveries.row(id)?.weighing == was.deliveries.row(id)?.weighing
      or any one in listed { one.0 == id }
  }
}

// No delivery has changed its batch or its kind of pressing.
spec fn State.has_same_fruit_as(self, was: State) -> Bool {
  every id: Text {
    @deliveries.row(id)?.batch == was.deliveries.row(id)?.batch
      and @deliveries.row(id)?.kind() == was.deliveries.row(id)?.kind()
  }
}
