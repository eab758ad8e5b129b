// The rules that every change has to follow, whichever route made it. A change that breaks one
// isn't saved. Routes refuse bad requests themselves, so these are for the day that one has a bug.
part of state

fn tariff_rules(before: State, after: State, edit tx: Tx) {
  is_manager = tx.role >= Role.manager.rank
  tx.guard_rule("only a manager sets the fee", after.tariff == before.tariff or is_manager)
}

fn delivery_rules(before: State, after: State, edit tx: Tx) {
  is_own_fruit = after.deliveries.all_changes(before.deliveries, (_, was, now) => {
    now is none or now?.grower == (was?.grower else tx.user_id)
  })

  tx.guard_rule("a delivery belongs to the grower who brought it", is_own_fruit)

  is_growers_choice = after.deliveries.all_changes(before.deliveries, (_, was, now) => {
    now is none or now?.pressing == was?.pressing or now?.grower == tx.user_id
  })

  tx.guard_rule("only its grower chooses how a delivery is pressed", is_growers_choice)

  keeps_weights = after.deliveries.all_changes(before.deliveries, (_, was, now) => {
    now?.weighing == was?.weighing
  })

  tx.guard_rule("only staff record a weight", keeps_weights or tx.role >= Role.operator.rank)
}
