// How a manager corrects a batch after it's settled. The settlement that was wrong stays on record.
part of state

// What to change in a settled batch. Whatever is left out stays as it was.
pub data Changes {
  deliveries: DeliveryIds? = none,
  weights: List<(Text, Weights)> = [],  // by delivery
  pressed: Oil? = none,
  tariff: Tariff? = none,
}

pub data Correction { reason: Reason, recorded: Stamp, replaced: Settlement }

// Settles a batch again with these changes. It's one step, so that draws can stay where they are,
// and it's refused if anyone has already drawn more than their new share, or the yield is
// impossible.
pub fn State.correct(edit self, edit tx: Tx, id: Str, changes: Changes, reason: Reason) {
  // The yield and the tariff are the manager's new ones, or else the batch's own. The oil is
  // divided as it would be at first, by the weights as they now are.
  claim if succeeds {
    (old @batches).row(id)?.stage is some(:settled(was))
      and @batches.row(id)?.stage is some(:settled(now))
      and now.pressed == (changes.pressed else was.pressed)
      and now.tariff == (changes.tariff else was.tariff)
      and identical(now, settlement.divide(@loads(id), now.pressed, now.tariff))
  }

  // It leaves no more liters than accepted kilograms, even if the batch had more before.
  claim if succeeds {
    @batches.row(id)?.stage is some(:settled(now)) and now.pressed.units <= @accepted_for(id)
  }

  claim if succeeds { @has_accepted_weights(id) and @has_weights(changes.weights) }
  claim if succeeds { @has_other_weighings_of(old self, changes.weights) }

  // The batch has just the deliveries that are listed, and the pressing that they asked for.
  claim if succeeds and changes.deliveries is some(listed) {
    every one: Text { (@deliveries.row(one)?.batch == id) == listed.has(one) }
  }

  claim if succeeds and changes.deliveries is some(listed) {
    every one in listed { @deliveries.row(one)?.kind() == @batches.row(id)?.kind }
  }

  claim if succeeds and changes.deliveries is none {
    @batches.row(id)?.kind == (old @batches).row(id)?.kind and @has_same_fruit_as(old self)
  }

  // The settlement that it replaces is put on record, with the reason.
  claim if succeeds and (old @batches).row(id)?.stage is some(:settled(was)) {
    any key: Text {
      not (old @corrections).has((id, key))
        and @corrections.row((id, key)) is some(record)
        and record.reason == reason
        and identical(record.replaced, was)
    }
  }

  // It leaves alone the mill's tariff, the draws and every other batch.
  claim @tariff == old @tariff and identical(@draws, old @draws) and identical(@drawn, old @drawn)
  claim @batches.differs_only_at(old @batches, id)

  replaced = @open_settlement(id)
  var batch = error.found(@batches.get(id))
  if changes.deliveries is some(deliveries) {
    @unload(id)
    batch.kind = @load(id, deliveries)
  }

  @correct_weights(tx, id, changes.weights)
  pressed = changes.pressed else replaced.pressed
  corrected = settlement.divide(@loads(id), pressed, changes.tariff else replaced.tariff)
  for grower, _ in replaced.shares {
    if @drawn_by(id, grower) > corrected.oil_for(grower) {
      fail error.conflict(
        "A grower has already drawn more than that would give them.",
        code: "overdraw",
      )
    }
  }

  check_yield(pressed, corrected.weight)
  @batches.put(id, Batch { ..batch, stage: :settled(corrected) })
  @corrections.insert((id, tx.new_id()), Correction { reason, recorded: stamp(tx), replaced })
}

fn State.correct_weights(edit self, tx: Tx, batch: Str, corrected: [(Text, Weights)]) {
  claim if succeeds { @has_weights(corrected) }
  claim @has_same_fruit_as(old self)
  claim @has_other_weighings_of(old self, corrected)

  for (id, weights) in corrected {
    delivery = error.found(@deliveries.get(id))
    if delivery.batch != batch {
      fail error.conflict(
        "A weight is for a delivery that isn't in the batch.",
        code: "not_in_batch",
      )
    }

    @save_weights(tx, id, delivery, weights)
  }
}

// Each of these deliveries has both of the weights that it was last listed with.
spec fn State.has_weights(self, listed: [(Text, Weights)]) -> Bool {
  every at in 0..listed.size {
    (id, weights) = listed[at]
    @deliveries.row(id)?.weighing?.weights == weights
      or any later in at + 1..listed.size { listed[later].0 == id }
  }
}

// Every delivery that isn't listed has the weighing that it had.
spec fn State.has_other_weighings_of(self, was: State, listed: [(Text, Weights)]) -> Bool {
  every id: Text {
    @deliveries.row(id)?.weighing == was.deliveries.row(id)?.weighing
      or any one in listed { one.0 == id }
  }
}

// No delivery has changed its batch or its kind of pressing.
spec fn State.has_same_fruit_as(self, was: State) -> Bool {
  every id: Text {
    @deliveries.row(id)?.batch == was.deliveries.row(id)?.batch
      and @deliveries.row(id)?.kind() == was.deliveries.row(id)?.kind()
  }
}
