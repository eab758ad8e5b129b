// The rules that every change has to follow, whichever route made it. A change that breaks one
// isn't saved. Routes refuse bad requests themselves, so these are for the day that one has a bug.
part of state

fn tariff_rules(before: State, after: State, edit tx: Tx) {
  is_manager = tx.role >= Role.manager.rank
  tx.guard_rule("only a manager sets the fee", after.tariff == before.tariff or is_manager)
}

fn delivery_rules(before: State, after: State, edit tx: Tx) {
  is_own_fruit = after.deliveries.all_changes(before.deliveries, (_, was, now) => {
    now is none or now?.grower == (was?.grower else tx.user_id)
  })

  tx.guard_rule("a delivery belongs to the grower who brought it", is_own_fruit)

  is_growers_choice = after.deliveries.all_changes(before.deliveries, (_, was, now) => {
    now is none or now?.pressing == was?.pressing or now?.grower == tx.user_id
  })

  tx.guard_rule("only its grower chooses how a delivery is pressed", is_growers_choice)

  keeps_weights = after.deliveries.all_changes(before.deliveries, (_, was, now) => {
    now?.weighing == was?.weighing
  })

  tx.guard_rule("only staff record a weight", keeps_weights or tx.role >= Role.operator.rank)
}

fn batch_rules(before: State, after: State, edit tx: Tx) {
  keeps_batches = after.batches.all_changes(before.batches, (_, _, _) => false)
  tx.guard_rule("only staff change a batch", keeps_batches or tx.role >= Role.operator.rank)

  // This can be broken from either side.
  fits = after.deliveries.all_changes(before.deliveries, (_, _, now) => {
    if now is some(delivery) { after.fits_its_batch(delivery) } else { true }
  })
    and after.batches.all_changes(before.batches, (id, _, _) => {
      after.deliveries
        .all_with_key(it => it.batch, id)
        .values()
        .all(delivery => after.fits_its_batch(delivery))
    })

  tx.guard_rule("fruit is pressed as its grower asked", fits)
}

fn State.fits_its_batch(self, delivery: Delivery) -> Bool {
  id = delivery.batch else return true
  match @batches.read(id, batch => batch.kind) {
    some(:pooled) => delivery.pressing == :pooled
    some(:own(grower)) => delivery.pressing == :own and delivery.grower == grower
    none => false
  }
}
