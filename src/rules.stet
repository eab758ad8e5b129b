// The rules that every change has to follow, whichever route made it. A change that breaks one
// isn't saved. Routes refuse bad requests themselves, so these are for the day that one has a bug.
part of state

fn delivery_rules(before: State, after: State, edit tx: Tx) {
  is_own_fruit = after.deliveries.all_changes(before.deliveries, (_, was, now) => {
    now is none or now?.grower == (was?.grower else tx.user_id)
  })

  tx.guard_rule("a delivery belongs to the grower who brought it", is_own_fruit)
}
