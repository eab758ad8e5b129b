// Deliveries that are pressed together. A delivery names its batch, so it can't be in two.
part of state

// A pool, or the pressing of one grower's own.
pub type Kind = pooled | own(Text)

pub fn Delivery.kind(self) -> Kind {
  match @pressing {
    :pooled => :pooled
    :own => :own(@grower)
  }
}

pub fn Kind.pressing(self) -> Pressing {
  if self is :pooled { :pooled } else { :own }
}

pub type Stage = loaded | pressed(Oil) | settled(Settlement) | closed(Settlement)
pub data Batch { kind: Kind, created: Stamp, stage: Stage = :loaded }

pub type BatchStatus = loaded | pressed | settled | closed

pub fn Batch.status(self) -> BatchStatus {
  match @stage {
    :loaded => :loaded
    :pressed(_) => :pressed
    :settled(_) => :settled
    :closed(_) => :closed
  }
}

pub fn Batch.pressed(self) -> Oil? {
  match @stage {
    :loaded => none
    :pressed(oil) => oil
    :settled(settled) | :closed(settled) => settled.pressed
  }
}

pub fn Batch.settlement(self) -> read Settlement? {
  match @stage {
    :loaded | :pressed(_) => none
    :settled(settled) | :closed(settled) => settled
  }
}

spec fn Batch.share_of(self, grower: Str) -> Share? { @settlement()?.shares.get(grower) }

spec fn State.batch_ids(self) -> [Text] { @batches.entries().map(row => row.0) }

// `status` has the name of one, and "" stands for any. `grower` has each grower with a share.
data BatchIndexes { status: store.Index<Text>, grower: store.Index<Text> }

BatchIndexes is store.Indexes<Text, Batch> {
  fn add_keys(edit self, _id: Text, batch: Batch) {
    claim every grower: Text {
      @grower.has(grower) == ((old @grower).has(grower) or batch.share_of(grower) is not none)
    }

    @status.add(batch.status().name)
    @status.add("")
    if batch.settlement() is some(settled) {
      for grower, _ in settled.shares {
        invariant every one: Text {
          @grower.has(one)
            == ((old @grower).has(one) or (settled.shares.has(one) and not _rest.has(one)))
        }

        @grower.add(grower)
      }
    }
  }
}

pub type DeliveryIds = List<Text> where 1 <= it.size <= max_loads

// Returns the new batch's id.
pub fn State.create_batch(edit self, edit tx: Tx, deliveries: DeliveryIds) -> Text {
  // Fruit that's in one batch isn't taken for another.
  claim if succeeds {
    every one in deliveries {
      (old @deliveries).row(one)?.batch is none and @deliveries.row(one)?.batch == result
    }
  }

  id = tx.new_id()
  kind = @load(id, deliveries)
  @batches.insert(id, Batch { kind, created: stamp(tx) })
  id
}

// Puts these deliveries in a batch, and returns the kind of pressing that they all asked for.
fn State.load(edit self, batch: Str, deliveries: DeliveryIds) -> Kind {
  // It takes only fruit that was in no batch, and that asked for this kind of pressing.
  claim if succeeds {
    every id in deliveries {
      (old @deliveries).row(id) is some(was)
        and was.batch is none
        and was.kind() == result
        and @deliveries.row(id) == Delivery { ..was, batch }
    }
  }

  claim every id: Text {
    deliveries.has(id) or @deliveries.row(id) == (old @deliveries).row(id)
  }

  error.check(Set.of(deliveries).size == deliveries.size, "A delivery is listed twice.")
  kind = error.found(@deliveries.get(deliveries[0])).kind()
  for at, id in deliveries {
    delivery = error.found(@deliveries.get(id))
    match delivery.status() {
      :unweighed => fail error.conflict("deliveries[{at}] hasn't been weighed.", code: "unweighed")
      :rejected => fail error.conflict("deliveries[{at}] was all rejected.", code: "rejected")
      :batched => fail error.conflict("deliveries[{at}] is in a batch.", code: "already_batched")
      :accepted => {}
    }

    if delivery.kind() != kind {
      fail error.conflict(
        "deliveries[{at}] can't be pressed with deliveries[0].",
        code: "mixed_pressing",
      )
    }

    @deliveries.put(id, Delivery { ..delivery, batch })
  }

  kind
}

fn State.unload(edit self, batch: Str) {
  claim every id: Text {
    if (old @deliveries).row(id) is some(was) and was.batch == batch {
      @deliveries.row(id) == Delivery { ..was, batch: none }
    } else {
      @deliveries.row(id) == (old @deliveries).row(id)
    }
  }

  ids = @deliveries.all_with_key(it => it.batch, batch).keys()
  prove every id: Text { ids.has(id) == (@deliveries.row(id)?.batch == batch) }
  for done, id in ids {
    invariant every one: Text {
      if (old @deliveries).row(one) is some(was) and ids[..done].has(one) {
        @deliveries.row(one) == Delivery { ..was, batch: none }
      } else {
        @deliveries.row(one) == (old @deliveries).row(one)
      }
    }

    _ = @deliveries.update(id, delivery => { delivery.batch = none })
  }
}

fn State.unsettled_batch(self, id: Str) -> Batch {
  batch = error.found(@batches.get(id))
  if batch.settlement() is not none {
    fail error.conflict("That batch has been settled.", code: "already_settled")
  }

  batch
}

// The settlement of a batch that's settled, and not yet closed.
fn State.open_settlement(self, id: Str) -> Settlement {
  match error.found(@batches.get(id)).stage {
    :loaded | :pressed(_) =>
      fail error.conflict("That batch hasn't been settled.", code: "not_settled")
    :settled(settled) => settled
    :closed(_) => fail error.conflict("That batch is closed.", code: "closed")
  }
}

// Removes a batch that was entered by mistake, which frees its deliveries.
pub fn State.remove_batch(edit self, id: Str) {
  _ = @unsettled_batch(id)
  @unload(id)
  @batches.remove(id)
}

// Records a batch's yield, in place of any that it had.
pub fn State.record_yield(edit self, id: Str, pressed: Oil) {
  claim succeeds
    == ((old @batches).row(id)?.stage is some(:loaded | :pressed(_))
      and pressed.units <= (old self).accepted_for(id))
  claim if succeeds {
    @batches.row(id)?.stage is some(:pressed(saved)) and saved == pressed
  }

  claim @batches.differs_only_at(old @batches, id)

  batch = @unsettled_batch(id)
  check_yield(pressed, @loads(id).sum(load => Kg(load.weight)))
  @batches.put(id, Batch { ..batch, stage: :pressed(pressed) })
}

// A batch never gives more liters than it has accepted kilograms.
fn check_yield(pressed: Oil, accepted: Kg) {
  if pressed.units > accepted.units {  // milliliters and grams
    fail error.conflict(
      "{pressed} liters can't come from {accepted} kg of accepted fruit.",
      code: "impossible_yield",
    )
  }
}

// Divides a batch's oil under the tariff that's in force.
pub fn State.settle(edit self, id: Str) {
  claim succeeds
    == ((old @batches).row(id)?.stage is some(:pressed(recorded))
      and recorded.units <= (old self).accepted_for(id)
      and old @tariff is not none)

  // It divides the yield that was recorded, under the manager's fee and cap.
  claim if succeeds {
    (old @batches).row(id)?.stage is some(:pressed(recorded))
      and @batches.row(id)?.stage is some(:settled(settled))
      and settled.pressed == recorded
      and settled.tariff == old @tariff
  }

  // The division is `settlement.divide`'s, by the weights that were accepted.
  claim if succeeds {
    @batches.row(id)?.stage is some(:settled(settled))
      and identical(settled, settlement.divide(@loads(id), settled.pressed, settled.tariff))
  }

  claim if succeeds { @has_accepted_weights(id) }
  claim @batches.differs_only_at(old @batches, id)
  claim identical(self, State { ..old self, batches: @batches })

  batch = @unsettled_batch(id)
  pressed = batch.pressed() else fail error.conflict("Record the yield first.", code: "no_yield")
  tariff = @tariff else fail error.conflict("Set the fee first.", code: "no_tariff")
  divided = settlement.divide(@loads(id), pressed, tariff)
  check_yield(pressed, divided.weight)  // The fruit may have been weighed again since.
  @batches.put(id, Batch { ..batch, stage: :settled(divided) })
}

// These are in the order of their delivery, which is what breaks a tie in the rounding.
fn State.loads(self, batch: Str) -> List<Load> {
  claim every grower: Text {
    settlement.weight_of(result, grower) == @accepted_from(batch, grower)
  }

  claim result.sum(load => load.weight.units) == @accepted_for(batch)

  rows = @deliveries.all_with_key(it => it.batch, batch).to_list()
  spec in_batch = @deliveries.entries().filter(row => row.1.batch == batch)
  prove rows.strictly_sorted((a, b) => a.0 < b.0)
  prove in_batch.strictly_sorted((a, b) => a.0 < b.0)
  prove every row in rows {
    identical(@deliveries.row(row.0), some(row.1)) and row.1.batch == batch
  }

  prove every row in rows { @deliveries.entries().has(row) }
  prove every row in rows { in_batch.has(row) }
  prove every row in in_batch { rows.has(row) }
  proof same_members_sorted(rows, in_batch, (a, b) => a.0 < b.0)
  rows.map(((_, delivery)) => {
    weighing = delivery.weighing else panic("a delivery in a batch has been weighed")
    Load { grower: delivery.grower, weight: weighing.weights.accepted }
  })
}

// The grams that were accepted from a grower for a batch, found by looking at every delivery.
spec fn State.accepted_from(self, batch: Str, grower: Str) -> Int {
  @deliveries.entries().filter(row => row.1.batch == batch).sum(row => {
    if row.1.grower == grower { row.1.weighing?.weights.accepted.units else 0 } else { 0 }
  })
}

// The same, from all of its growers together.
spec fn State.accepted_for(self, batch: Str) -> Int {
  @deliveries.entries()
    .filter(row => row.1.batch == batch)
    .sum(row => { row.1.weighing?.weights.accepted.units else 0 })
}

// The batch is settled, and counts for each grower just the fruit of theirs that's in it.
spec fn State.has_accepted_weights(self, id: Str) -> Bool {
  @batches.row(id)?.stage is some(:settled(settled)) and every grower: Text {
    (settled.shares.get(grower)?.weight.units else 0) == @accepted_from(id, grower)
  }
}

pub fn State.close(edit self, id: Str) {
  claim succeeds
    == ((old @batches).row(id)?.stage is some(:settled(settled))
      and every grower, share in settled.shares { (old self).drawn_by(id, grower) == share.oil })
  claim if succeeds {
    (old @batches).row(id)?.stage is some(:settled(was))
      and @batches.row(id)?.stage is some(:closed(now))
      and identical(now, was)
  }

  settled = @open_settlement(id)
  for grower, share in settled.shares {
    if @drawn_by(id, grower) != share.oil {
      fail error.conflict("Some of that batch's oil hasn't been collected.", code: "oil_owed")
    }
  }

  _ = @batches.update(id, batch => { batch.stage = :closed(settled) })
}
