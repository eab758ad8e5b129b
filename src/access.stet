// Who may see what. Staff see everything, and a grower sees only their own records. These are the
// only methods that give a row to a handler.
part of state

// Who is asking. Only this module can make one, so a handler can't ask as someone else.
pub check Viewer { id: Text, is_staff: Bool }

pub fn viewer_for(caller: http.SignedIn<Text>) -> Viewer {
  claim result.id == caller.id and result.is_staff == (caller.role >= 1)

  Viewer { id: caller.id, is_staff: caller.role >= Role.operator.rank }
}

// Whoever a change is for.
pub fn writer_for(tx: Tx) -> Viewer {
  claim result.id == tx.user_id and result.is_staff == (tx.role >= 1)

  Viewer { id: tx.user_id, is_staff: tx.role >= Role.operator.rank }
}

fn Viewer.sees(self, grower: Str) -> Bool { @is_staff or @id == grower }

// Whose records a list is of: the grower who was asked for, or else the viewer.
fn Viewer.grower_to_list(self, asked_for: Text?) -> Text {
  grower = asked_for else @id
  if not @sees(grower) { fail error.forbidden("You can only see your own records.") }
  grower
}

spec fn Viewer.may_ask_for(self, grower: Text?) -> Bool {
  @is_staff or grower is none or grower == @id
}

// ## Deliveries

// Another grower's delivery gets 404, as if it didn't exist.
pub fn State.delivery(self, viewer: Viewer, id: Str) -> Delivery {
  claim succeeds
    == (@deliveries.row(id) is some(stored) and (viewer.is_staff or stored.grower == viewer.id))
  claim if succeeds { result == @deliveries.row(id) }

  delivery = error.found(@deliveries.get(id))
  if not viewer.sees(delivery.grower) { fail error.not_found() }
  delivery
}

// Lists deliveries, oldest first. Staff who name no grower get everyone's.
pub fn State.list_deliveries(
  self,
  viewer: Viewer,
  grower: Text?,
  status: DeliveryStatus?,
  paging: Paging,
) -> store.Page<(Text, Delivery)> {
  claim succeeds == viewer.may_ask_for(grower)
  claim if succeeds {
    every (id, delivery) in result.items {
      delivery == @deliveries.row(id) and (viewer.is_staff or delivery.grower == viewer.id)
    }
  }

  whose = if viewer.is_staff and grower is none { "" } else { viewer.grower_to_list(grower) }
  @deliveries
    .all_with_key(it => it.filter, (whose, status?.name else ""))
    .page(paging.from, paging.limit, (id, delivery) => {
      if viewer.sees(delivery.grower) { some((id, delivery)) } else { none }
    })
}

// ## Batches
// A batch is about several growers, so only staff see it.

fn Viewer.check_staff(self) {
  if not @is_staff { fail error.forbidden("Only the mill's staff can see that.") }
}

pub fn State.batch(self, viewer: Viewer, id: Str) -> Batch {
  claim if succeeds { viewer.is_staff }

  viewer.check_staff()
  error.found(@batches.get(id))
}

// The ids of a batch's deliveries, oldest first.
pub fn State.deliveries_in(self, viewer: Viewer, batch: Str) -> List<Text> {
  claim if succeeds { viewer.is_staff }

  viewer.check_staff()
  @deliveries.all_with_key(it => it.batch, batch).keys()
}

pub fn State.list_batches(
  self,
  viewer: Viewer,
  status: BatchStatus?,
  paging: Paging,
) -> store.Page<(Text, Batch)> {
  claim if succeeds { viewer.is_staff }

  viewer.check_staff()
  rows = @batches.all_with_key(it => it.status, status?.name else "")
  rows.page(paging.from, paging.limit, (id, batch) => some((id, batch)))
}

pub fn State.list_corrections(
  self,
  viewer: Viewer,
  batch: Str,
  paging: Paging,
) -> store.Page<Correction> {
  claim succeeds == (viewer.is_staff and @batches.has(batch))
  claim if succeeds {
    every correction in result.items {
      any key: (Text, Text) {
        key.0 == batch and identical(@corrections.row(key), some(correction))
      }
    }
  }

  _ = @batch(viewer, batch)
  @corrections.all()
    .under(batch)
    .page(paging.from, paging.limit, (_, correction) => some(correction))
}

// ## Balances

pub fn State.list_balances(
  self,
  viewer: Viewer,
  grower: Text?,
  paging: Paging,
) -> store.Page<Balance> {
  claim succeeds == viewer.may_ask_for(grower)
  claim if succeeds {
    every balance in result.items {
      @is_balance_of(balance, if viewer.is_staff { grower else viewer.id } else { viewer.id })
    }
  }

  // A grower gets only their own, with a batch's yield and fee only if that pressing was theirs.
  claim if succeeds and not viewer.is_staff {
    every balance in result.items {
      balance.grower == viewer.id
        and balance.share == @batches.row(balance.batch)?.share_of(viewer.id)
        and (balance.totals is none or @batches.row(balance.batch)?.kind == :own(viewer.id))
    }
  }

  whose = viewer.grower_to_list(grower)
  rows = @batches.all_with_key(it => it.grower, whose)
  rows.page(paging.from, paging.limit, (id, batch) => @balance(id, batch, whose))
}

// ## Draws

// How much of a batch a grower has drawn.
pub fn State.drawn_from(self, viewer: Viewer, batch: Str, grower: Str) -> Oil {
  claim if succeeds { viewer.is_staff }

  viewer.check_staff()
  @drawn_by(batch, grower)
}

pub fn State.find_draw(self, viewer: Viewer, slip: Str) -> Draw {
  claim if succeeds { viewer.is_staff }

  viewer.check_staff()
  error.found(@draws.get(first_key(slip)))
}

// The void of the draw or the collection that has this slip, if it's been voided.
pub fn State.find_voiding(self, viewer: Viewer, slip: Str) -> Voiding? {
  claim if succeeds { viewer.is_staff }

  viewer.check_staff()
  @voiding_under(slip)
}

pub fn State.list_batch_draws(
  self,
  viewer: Viewer,
  batch: Str,
  paging: Paging,
) -> store.Page<(DrawKey, Draw)> {
  claim succeeds == (viewer.is_staff and @batches.has(batch))
  claim if succeeds {
    every (key, draw) in result.items { draw == @draws.row(key) and draw.portion.batch == batch }
  }

  _ = @batch(viewer, batch)
  rows = @draws.all_by(it => it.batch).under(batch)
  rows.page(paging.from, paging.limit, (key, draw) => {
    if draw.portion.batch == batch { some((key, draw)) } else { none }
  })
}

pub fn State.list_draws(
  self,
  viewer: Viewer,
  grower: Text?,
  paging: Paging,
) -> store.Page<(DrawKey, Draw)> {
  claim succeeds == viewer.may_ask_for(grower)
  claim if succeeds {
    every (key, draw) in result.items {
      draw == @draws.row(key) and (viewer.is_staff or draw.portion.grower == viewer.id)
    }
  }

  whose = viewer.grower_to_list(grower)
  rows = @draws.all_by(it => it.grower).under(whose)
  rows.page(paging.from, paging.limit, (key, draw) => {
    if viewer.sees(draw.portion.grower) { some((key, draw)) } else { none }
  })
}

// ## Collections

// Another grower's collection gets 404, as if its slip were unused.
pub fn State.collection(self, viewer: Viewer, slip: Str) -> Collection {
  claim succeeds
    == (@collections.row(slip) is some(stored)
      and (viewer.is_staff or stored.order.grower == viewer.id))
  claim if succeeds { result == @collections.row(slip) }

  collection = error.found(@collections.get(slip))
  if not viewer.sees(collection.order.grower) { fail error.not_found() }
  collection
}

// Whether a collection's part is voided, by its place among the parts.
pub fn State.is_part_voided(self, viewer: Viewer, slip: Str, at: Int) -> Bool {
  claim if succeeds {
    @draws.row((slip, at)) is some(draw)
      and (viewer.is_staff or draw.portion.grower == viewer.id)
      and result == (draw.voided is not none)
  }

  draw = error.found(@draws.get((slip, at)))
  if not viewer.sees(draw.portion.grower) { fail error.not_found() }
  draw.voided is not none
}

// ## Totals

pub fn State.account(self, viewer: Viewer, grower: Text?) -> Account {
  claim succeeds == viewer.may_ask_for(grower)
  claim if succeeds {
    @is_account_of(result, if viewer.is_staff { grower else viewer.id } else { viewer.id })
  }

  claim if succeeds { viewer.is_staff or result.grower == viewer.id }

  @account_of(viewer.grower_to_list(grower))
}

pub fn State.stock(self, viewer: Viewer) -> Stock {
  claim succeeds == viewer.is_staff
  claim if succeeds { @is_stock(result, @batch_ids()) }

  viewer.check_staff()
  @whole_stock()
}
