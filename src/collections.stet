// Oil that's collected from several batches under one slip. Each part is also saved as a draw, so
// balances, corrections and closing needn't know about collections.
part of state

// What a grower asks to collect. With a `pressing`, only batches of that kind are used.
pub data Order { grower: Text, oil: Liters, pressing: Pressing? } where oil > 0

pub data Part { batch: Text, oil: Oil } where oil > 0

pub type Collection {
  pub readonly order: Order,
  pub readonly parts: List<Part>,
  pub readonly recorded: Stamp,
  pub readonly voided: Voiding? = none,  // Each part's draw says whether that part was.
}
  claim @parts.sum(part => part.oil.units) == @order.oil.units

pub Collection is store.Row
pub Collection is Equal

fn Collection.draw_for(self, part: Part) -> Draw {
  portion = Portion { batch: part.batch, grower: @order.grower, oil: part.oil }
  Draw { portion, recorded: @recorded, voided: @voided }
}

pub fn State.collect(edit self, tx: Tx, slip: Slip, order: Order) -> SlipOutcome {
  // A slip that has been used changes nothing, and succeeds only as a repeat of its collection.
  claim if (old self).is_used(slip) {
    identical(self, old self)
      and succeeds
        == ((old @collections).row(slip) is some(was) and was.order == order and was.voided is none)
  }

  claim if succeeds { (result == :repeated) == (old @collections).has(slip) }

  // Under a new slip, a grower can collect anything up to what those batches owe, and no more.
  claim if not (old self).is_used(slip) and not (old @collections).has(slip) {
    succeeds == (order.oil.units <= (old self).all_on_offer(order))
  }

  claim if succeeds {
    @collections.row(slip) is some(saved) and saved.order == order and saved.voided is none
  }

  claim if succeeds and (old self).has_whole_collections() { @has_whole_collections() }
  claim if succeeds and result == :recorded {
    @collections.row(slip) is some(saved) and (old self).is_in_turn(order, saved.parts)
  }

  if @collections.get(slip) is some(earlier) {
    check_not_voided(earlier.voided)
    if earlier.order == order { return :repeated }
  }

  @check_unused(slip)
  owing = @owing(order)
  owed = owing.sum(part => Liters(part.oil))
  if order.oil > owed {
    fail error.conflict("They're owed {owed} liters of those batches.", code: "overdraw")
  }

  collection = Collection { order, parts: take_in_order(owing, order.oil), recorded: stamp(tx) }
  for at, part in collection.parts {
    invariant every later in at..collection.parts.size {
      key = (collection.parts[later].batch, order.grower)
      @drawn.row(key) == (old @drawn).row(key)
    }

    invariant every key: DrawKey {
      if key.0 == slip and 0 <= key.1 < at {
        @draws.row(key) is some(saved)
          and collection.has_as_part(key.1, saved)
          and saved.voided is none
      } else {
        @draws.row(key) == (old @draws).row(key)
      }
    }

    @record_draw((slip, at), collection.draw_for(part))
  }

  @collections.insert(slip, collection)
  :recorded
}

// The milliliters that a batch could give toward an order.
spec fn State.on_offer(self, id: Str, order: Order) -> Int {
  batch = @batches.row(id) else return 0
  :settled(settled) = batch.stage else return 0
  share = settled.shares.get(order.grower) else return 0
  is_wanted = match order.pressing {
    none => true
    some(:own) => batch.kind is :own(_)
    some(:pooled) => batch.kind is :pooled
  }

  if is_wanted {
    max(share.oil.units - (@drawn.row((id, order.grower))?.units else 0), 0)
  } else {
    0
  }
}

spec fn State.all_on_offer(self, order: Order) -> Int {
  @batch_ids().sum(id => @on_offer(id, order))
}

// The parts go by their batches' ids, and none is taken while an earlier batch has anything left.
spec fn State.is_in_turn(self, order: Order, parts: [Part]) -> Bool {
  parts.strictly_sorted((a, b) => a.batch < b.batch) and every part in parts {
    part.oil.units <= @on_offer(part.batch, order) and every id: Text {
      if id < part.batch and @on_offer(id, order) > 0 {
        any earlier in parts {
          earlier.batch == id and earlier.oil.units == @on_offer(id, order)
        }
      }
    }
  }
}

// All that each settled batch could give toward an order, oldest batch first.
fn State.owing(self, order: Order) -> List<Part> {
  claim result.strictly_sorted((a, b) => a.batch < b.batch)
  claim every part in result { part.oil.units == @on_offer(part.batch, order) }
  claim every id: Text {
    if @on_offer(id, order) > 0 {
      any part in result { part.batch == id }
    }
  }

  claim result.sum(part => part.oil.units) == @all_on_offer(order)

  balances = @balances(order.grower)
  proof sum_of_balances(
    self,
    order.grower,
    balances,
    one => @on_offer(one.batch, order),
    id => @on_offer(id, order),
  )
  prove balances.strictly_sorted((a, b) => a.batch < b.batch)
  var owing = List<Part>()
  for done, one in balances {
    invariant owing.strictly_sorted((a, b) => a.batch < b.batch)
    invariant every part in owing { part.oil.units == @on_offer(part.batch, order) }
    invariant every part in owing { done > 0 and part.batch <= balances[done - 1].batch }
    invariant every earlier in balances[..done] {
      @on_offer(earlier.batch, order) == 0 or any part in owing { part.batch == earlier.batch }
    }

    invariant owing.sum(part => part.oil.units)
      == balances[..done].sum(earlier => @on_offer(earlier.batch, order))

    is_wanted = order.pressing is none or order.pressing == one.pressing
    if is_wanted and one.status == :settled and one.owed() > 0 {
      owing.push(Part { batch: one.batch, oil: one.owed() })
    }
  }

  prove every id: Text {
    if @on_offer(id, order) > 0 {
      any one in balances { one.batch == id }
    }
  }

  owing
}

// Takes all of each part before going on to the next, until it has that much oil.
fn take_in_order(owing: [Part], oil: Liters) -> List<Part> {
  require 0 < oil.units <= owing.sum(part => part.oil.units)
  claim result.sum(part => part.oil.units) == oil.units
  claim 1 <= result.size <= owing.size
  claim every at, part in result {
    part.batch == owing[at].batch
      and part.oil <= owing[at].oil
      and (part.oil == owing[at].oil or at == result.size - 1)
  }

  var parts = List<Part>(), left = oil
  for part in owing {
    if left == 0 { break }
    taken = min(left, Liters(part.oil))
    parts.push(Part { batch: part.batch, oil: taken })
    left -= taken
  }

  parts
}

// Cancels all of a collection's parts that are in open batches. It's refused if there are none, and
// without `keep_closed`, if any is in a closed batch.
pub fn State.void_collection(edit self, tx: Tx, slip: Str, reason: Reason, keep_closed: Bool) {
  claim if (old self).has_whole_collections() {
    succeeds
      == ((old @collections).row(slip) is some(was)
        and was.voided is none
        and (any part in was.parts { @batches.row(part.batch)?.stage is some(:settled(_)) })
        and every part in was.parts {
          stage = @batches.row(part.batch)?.stage
          stage is some(:settled(_)) or (keep_closed and stage is some(:closed(_)))
        })
  }

  // Whatever stays drawn under its slip is in a closed batch.
  claim if succeeds and (old self).has_whole_collections() {
    every at: Int {
      if @draws.row((slip, at)) is some(draw) and draw.voided is none {
        @batches.row(draw.portion.batch)?.stage is some(:closed(_))
      }
    }
  }

  claim if succeeds { @collections.row(slip)?.voided?.reason == reason }
  claim @collections.differs_only_at(old @collections, slip)

  collection = error.found(@collections.get(slip))
  check_not_voided(collection.voided)
  if collection.parts.all(part => @is_closed(part.batch)) {
    fail error.conflict("All of its batches are closed.", code: "closed")
  }

  voiding = Voiding { reason, recorded: stamp(tx) }
  for at, part in collection.parts {
    invariant every key: DrawKey {
      if key.0 == slip
          and 0 <= key.1 < at
          and not (keep_closed
            and @batches.row(collection.parts[key.1].batch)?.stage is some(:closed(_))) {
        (old @draws).row(key) is some(was)
          and was.voided is none
          and @batches.row(was.portion.batch)?.stage is some(:settled(_))
          and @draws.row(key) == Draw { ..was, voided: voiding }
      } else {
        @draws.row(key) == (old @draws).row(key)
      }
    }

    if keep_closed and @is_closed(part.batch) { continue }
    @record_void((slip, at), voiding)
  }

  @collections.put(slip, Collection { ..collection, voided: voiding })
}
