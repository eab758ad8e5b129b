// Deliveries that are pressed together. A delivery names its batch, so it can't be in two.
part of state

// A pool, or the pressing of one grower's own.
pub type Kind = pooled | own(Text)

pub fn Delivery.kind(self) -> Kind {
  match @pressing {
    :pooled => :pooled
    :own => :own(@grower)
  }
}

pub fn Kind.pressing(self) -> Pressing {
  if self is :pooled { :pooled } else { :own }
}

pub type Stage = loaded | pressed(Oil)
pub data Batch { kind: Kind, created: Stamp, stage: Stage = :loaded }

pub type BatchStatus = loaded | pressed

pub fn Batch.status(self) -> BatchStatus {
  match @stage {
    :loaded => :loaded
    :pressed(_) => :pressed
  }
}

pub fn Batch.pressed(self) -> Oil? {
  match @stage {
    :loaded => none
    :pressed(oil) => oil
  }
}

// `status` has the name of one, and "" stands for any.
data BatchIndexes { status: store.Index<Text> }

BatchIndexes is store.Indexes<Text, Batch> {
  fn add_keys(edit self, _id: Text, batch: Batch) {
    @status.add(batch.status().name)
    @status.add("")
  }
}

pub type DeliveryIds = List<Text> where 1 <= it.size <= max_loads

// Returns the new batch's id.
pub fn State.create_batch(edit self, edit tx: Tx, deliveries: DeliveryIds) -> Text {
  id = tx.new_id()
  kind = @load(id, deliveries)
  @batches.insert(id, Batch { kind, created: stamp(tx) })
  id
}

// Puts these deliveries in a batch, and returns the kind of pressing that they all asked for.
fn State.load(edit self, batch: Str, deliveries: DeliveryIds) -> Kind {
  error.check(Set.of(deliveries).size == deliveries.size, "A delivery is listed twice.")
  kind = error.found(@deliveries.get(deliveries[0])).kind()
  for at, id in deliveries {
    delivery = error.found(@deliveries.get(id))
    match delivery.status() {
      :unweighed => fail error.conflict("deliveries[{at}] hasn't been weighed.", code: "unweighed")
      :rejected => fail error.conflict("deliveries[{at}] was all rejected.", code: "rejected")
      :batched => fail error.conflict("deliveries[{at}] is in a batch.", code: "already_batched")
      :accepted => {}
    }

    if delivery.kind() != kind {
      fail error.conflict(
        "deliveries[{at}] can't be pressed with deliveries[0].",
        code: "mixed_pressing",
      )
    }

    @deliveries.put(id, Delivery { ..delivery, batch })
  }

  kind
}

fn State.unload(edit self, batch: Str) {
  for id in @deliveries.all_with_key(it => it.batch, batch).keys() {
    _ = @deliveries.update(id, delivery => { delivery.batch = none })
  }
}

// Removes a batch that was entered by mistake, which frees its deliveries.
pub fn State.remove_batch(edit self, id: Str) {
  _ = error.found(@batches.get(id))
  @unload(id)
  @batches.remove(id)
}

// Records a batch's yield, in place of any that it had.
pub fn State.record_yield(edit self, id: Str, pressed: Oil) {
  batch = error.found(@batches.get(id))
  @batches.put(id, Batch { ..batch, stage: :pressed(pressed) })
}
