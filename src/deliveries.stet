// The fruit that growers bring to the mill.
part of state

pub type Pressing = own | pooled
pub type Note = Text where it.char_count() <= 500

pub data Delivery { grower: Text, pressing: Pressing, note: Note, delivered_at: Moment }

data DeliveryIndexes { grower: store.Index<Text> }

DeliveryIndexes is store.Indexes<Text, Delivery> {
  fn add_keys(edit self, _id: Text, delivery: Delivery) {
    @grower.add(delivery.grower)
    @grower.add("")  // This stands for any grower.
  }
}

// Records a delivery by whoever the change is for, and returns its id.
pub fn State.deliver(edit self, edit tx: Tx, pressing: Pressing, note: Note) -> Text {
  id = tx.new_id()
  @deliveries.insert(id, Delivery { grower: tx.user_id, pressing, note, delivered_at: tx.now })
  id
}
