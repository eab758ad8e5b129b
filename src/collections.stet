// Oil that's collected from several batches under one slip. Each part is also saved as a draw, so
// balances, corrections and closing needn't know about collections.
part of state

// What a grower asks to collect. With a `pressing`, only batches of that kind are used.
pub data Order { grower: Text, oil: Liters, pressing: Pressing? } where oil > 0

pub data Part { batch: Text, oil: Oil } where oil > 0

pub type Collection {
  pub readonly order: Order,
  pub readonly parts: List<Part>,
  pub readonly recorded: Stamp,
  pub readonly voided: Voiding? = none,
}
  claim @parts.sum(part => part.oil.units) == @order.oil.units

pub Collection is store.Row
pub Collection is Equal

fn Collection.draw_for(self, part: Part) -> Draw {
  portion = Portion { batch: part.batch, grower: @order.grower, oil: part.oil }
  Draw { portion, recorded: @recorded, voided: @voided }
}

pub fn State.collect(edit self, tx: Tx, slip: Slip, order: Order) -> DrawOutcome {
  if @collections.get(slip) is some(earlier) {
    check_not_voided(earlier.voided)
    if earlier.order == order { return :repeated }
  }

  @check_unused(slip)
  owing = @owing(order.grower, order.pressing)
  owed = owing.sum(part => Liters(part.oil))
  if order.oil > owed {
    fail error.conflict("They're owed {owed} liters of those batches.", code: "overdraw")
  }

  collection = Collection { order, parts: take_in_order(owing, order.oil), recorded: stamp(tx) }
  for at, part in collection.parts { @record_draw((slip, at), collection.draw_for(part)) }
  @collections.insert(slip, collection)
  :recorded
}

// All that each settled batch still owes a grower, in the order that they were made.
fn State.owing(self, grower: Str, pressing: Pressing?) -> List<Part> {
  @balances(grower)
    .filter(one => one.status == :settled and one.owed() > 0)
    .filter(one => pressing is none or pressing == one.pressing)
    .map(one => Part { batch: one.batch, oil: one.owed() })
}

// Takes all of each part before going on to the next, until it has that much oil.
fn take_in_order(owing: [Part], oil: Liters) -> List<Part> {
  var parts = List<Part>(), left = oil
  for part in owing {
    if left == 0 { break }
    taken = min(left, Liters(part.oil))
    parts.push(Part { batch: part.batch, oil: taken })
    left -= taken
  }

  parts
}
