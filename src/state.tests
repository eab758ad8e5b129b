// These tests break each rule in rules.stet on purpose. The routes never do, so nothing else would
// notice if a rule were weakened or removed.

// Returns the name of the first rule that this edit by `user_id` breaks.
fn broken_rule(before: State, user_id: Str, make_edit: fn(edit State)) -> Text? {
  var after = copy before, tx = saved_state.fake_tx(user_id, Moment.epoch())
  make_edit(edit after)
  saved_state.run_rules(before, after, edit tx)
  tx.broken_rule.map(broken => "{broken.text()}")
}

fn fruit_of(grower: Str) -> Delivery {
  Delivery { grower, pressing: :pooled, note: "", delivered_at: Moment.epoch() }
}

test "a delivery belongs to the grower who brought it" {
  rule = "a delivery belongs to the grower who brought it"
  var before = State {}
  before.deliveries.put("d1", fruit_of("ann"))
  expect broken_rule(before, "bo", state => state.deliveries.put("d2", fruit_of("bo"))) is none
  expect broken_rule(before, "bo", state => state.deliveries.put("d2", fruit_of("ann"))) == rule
  expect broken_rule(before, "bo", state => state.deliveries.put("d1", fruit_of("bo"))) == rule
}
