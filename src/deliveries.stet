// The fruit that growers bring to the mill.
part of state

pub type Pressing = own | pooled
pub type Note = Text where it.char_count() <= 500

// What was accepted for pressing, and what was turned away.
pub data Weights { accepted: LoadKg, rejected: LoadKg }

pub data Weighing { weights: Weights, recorded: Stamp }

pub data Delivery {
  grower: Text,
  pressing: Pressing,
  note: Note,
  delivered_at: Moment,
  weighing: Weighing? = none,
  batch: Text? = none,
} where batch is none or (weighing is some(weighed) and weighed.weights.accepted > 0)

pub type DeliveryStatus = unweighed | rejected | accepted | batched

pub fn Delivery.status(self) -> DeliveryStatus {
  if @batch is not none { return :batched }
  weighing = @weighing else return :unweighed
  if weighing.weights.accepted == 0 { :rejected } else { :accepted }
}

// `filter` has a grower's id and the name of a status. In either place, "" stands for any.
data DeliveryIndexes { filter: store.Index<(Text, Text)>, batch: store.Index<Text> }

DeliveryIndexes is store.Indexes<Text, Delivery> {
  fn add_keys(edit self, _id: Text, delivery: Delivery) {
    status = delivery.status().name
    @filter.add((delivery.grower, status))
    @filter.add((delivery.grower, ""))
    @filter.add(("", status))
    @filter.add(("", ""))
    if delivery.batch is some(batch) { @batch.add(batch) }
  }
}

// A grower none of whose fruit has been weighed, so the mill may never have met them.
pub fn State.is_newcomer(self, viewer: Viewer) -> Bool {
  delivered = @deliveries.count_by(it => it.filter, (viewer.id, ""))
  not viewer.is_staff and delivered == @unweighed_count(viewer.id)
}

fn State.unweighed_count(self, grower: Text) -> Int {
  @deliveries.count_by(it => it.filter, (grower, DeliveryStatus.unweighed.name))
}

// This limits what one member can store without staff seeing any fruit for it.
const max_unweighed = 1_000

// Records a delivery by whoever the change is for, and returns its id.
pub fn State.deliver(edit self, edit tx: Tx, pressing: Pressing, note: Note) -> Text {
  claim if succeeds { @deliveries.row(result)?.pressing == pressing }

  if @unweighed_count(tx.user_id) >= max_unweighed {
    fail error.conflict(
      "{max_unweighed} of your deliveries are waiting to be weighed.",
      code: "too_many_unweighed",
    )
  }

  id = tx.new_id()
  @deliveries.insert(id, Delivery { grower: tx.user_id, pressing, note, delivered_at: tx.now })
  id
}

// Takes back a delivery that was entered by mistake.
pub fn State.withdraw(edit self, tx: Tx, id: Str) {
  if @delivery(writer_for(tx), id).weighing is not none {
    fail error.conflict("That delivery has been weighed.", code: "already_weighed")
  }

  @deliveries.remove(id)
}

// Only its grower chooses how a delivery is pressed.
pub fn State.choose_pressing(edit self, tx: Tx, id: Str, pressing: Pressing) {
  claim if succeeds { @deliveries.row(id)?.pressing == pressing }
  claim @deliveries.differs_only_at(old @deliveries, id)

  delivery = @delivery(writer_for(tx), id)
  if delivery.grower != tx.user_id { fail error.forbidden("Only its grower can choose that.") }
  if delivery.batch is not none {
    fail error.conflict("That delivery is in a batch.", code: "already_batched")
  }

  @deliveries.put(id, Delivery { ..delivery, pressing })
}

// Records a delivery's weights, in place of any that it had.
pub fn State.weigh(edit self, tx: Tx, id: Str, weights: Weights) {
  claim if (old @deliveries).row(id) is some(was) and was.batch is none { succeeds }
  claim if succeeds { @deliveries.row(id)?.weighing?.weights == weights }
  claim @deliveries.differs_only_at(old @deliveries, id)

  delivery = error.found(@deliveries.get(id))
  if delivery.batch is some(batch) { _ = @unsettled_batch(batch) }
  @save_weights(tx, id, delivery, weights)
}

fn State.save_weights(edit self, tx: Tx, id: Str, delivery: Delivery, weights: Weights) {
  if delivery.batch is not none and weights.accepted == 0 {
    fail error.conflict("A delivery in a batch can't be all rejected.", code: "already_batched")
  }

  @deliveries.put(id, Delivery { ..delivery, weighing: Weighing { weights, recorded: stamp(tx) } })
}
