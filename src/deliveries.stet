// The fruit that growers bring to the mill.
part of state

pub type Pressing = own | pooled
pub type Note = Text where it.char_count() <= 500

pub data Delivery { grower: Text, pressing: Pressing, note: Note, delivered_at: Moment }

// Records a delivery by whoever the change is for, and returns it with its id.
pub fn State.deliver(edit self, edit tx: Tx, pressing: Pressing, note: Note) -> (Text, Delivery) {
  id = tx.new_id()
  delivery = Delivery { grower: tx.user_id, pressing, note, delivered_at: tx.now }
  @deliveries.insert(id, delivery)
  (id, delivery)
}
