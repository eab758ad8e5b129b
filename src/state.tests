// These tests break each rule in rules.stet on purpose. The routes never do, so nothing else would
// notice if a rule were weakened or removed.
import server/members

// Returns the name of the first rule that this edit by `user_id` breaks.
fn broken_rule(
  before: State,
  user_id: Str,
  role: Role = :grower,
  make_edit: fn(edit State),
) -> Text? {
  var after = copy before, tx = saved_state.fake_tx(user_id, Moment.epoch(), role.rank)
  make_edit(edit after)
  saved_state.run_rules(before, after, edit tx)
  tx.broken_rule.map(broken => "{broken.text()}")
}

fn fruit_of(grower: Str) -> Delivery {
  Delivery { grower, pressing: :pooled, note: "", delivered_at: Moment.epoch() }
}

test "a delivery belongs to the grower who brought it" {
  rule = "a delivery belongs to the grower who brought it"
  var before = State {}
  before.deliveries.put("d1", fruit_of("ann"))
  expect broken_rule(before, "bo", state => state.deliveries.put("d2", fruit_of("bo"))) is none
  expect broken_rule(before, "bo", state => state.deliveries.put("d2", fruit_of("ann"))) == rule
  expect broken_rule(before, "bo", state => state.deliveries.put("d1", fruit_of("bo"))) == rule
}

const stamped = Stamp { by: "otto", at: Moment.epoch() }

fn weighed_fruit_of(grower: Str, accepted: LoadKg) -> Delivery {
  weighing = Weighing { weights: Weights { accepted, rejected: 0 }, recorded: stamped }
  Delivery { ..fruit_of(grower), weighing }
}

test "the grower chooses the pressing, and staff record the weight" {
  var before = State {}
  before.deliveries.put("d1", fruit_of("ann"))
  (own, weighed) = (Delivery { ..fruit_of("ann"), pressing: :own }, weighed_fruit_of("ann", 5))
  expect broken_rule(before, "ann", state => state.deliveries.put("d1", own)) is none
  expect broken_rule(before, "otto", :operator, state => state.deliveries.put("d1", own))
    == "only its grower chooses how a delivery is pressed"
  expect broken_rule(before, "otto", :operator, state => state.deliveries.put("d1", weighed))
    is none
  expect broken_rule(before, "ann", state => state.deliveries.put("d1", weighed))
    == "only staff record a weight"
}

test "its grower or staff withdraw a delivery, until it's weighed" {
  rule = "its grower or staff withdraw a delivery, until it's weighed"
  var before = State {}
  before.deliveries.put("d1", fruit_of("ann"))
  before.deliveries.put("d2", weighed_fruit_of("ann", 5))
  expect broken_rule(before, "ann", state => state.deliveries.remove("d1")) is none
  expect broken_rule(before, "otto", :operator, state => state.deliveries.remove("d1")) is none
  expect broken_rule(before, "bo", state => state.deliveries.remove("d1")) == rule
  expect broken_rule(before, "marta", :manager, state => state.deliveries.remove("d2")) == rule
}

test "a grower has at most 1,000 deliveries waiting to be weighed" {
  var state = State {}, tx = saved_state.fake_tx("ann", Moment.epoch())
  ids = List.filled_by(1_000, _ => state.deliver(edit tx, :own, ""))
  expect state.deliver(edit tx, :own, "") fails error.Error { status: 409, .. }
  state.weigh(tx, ids[0], Weights { accepted: 1, rejected: 0 })
  _ = state.deliver(edit tx, :own, "")
}

const usual = Tariff { liters_per_100_kg: 2, cap_percent: 15 }

test "only a manager sets the fee" {
  expect broken_rule(State {}, "marta", :manager, state => state.tariff = usual) is none
  expect broken_rule(State {}, "otto", :operator, state => state.tariff = usual)
    == "only a manager sets the fee"
}

// A batch "b" with 600 kg of Ann's, as "d1", and 400 kg of Bo's.
fn pool_at(stage: Stage) -> State {
  var state = State { tariff: usual }
  state.batches.put("b", Batch { kind: :pooled, created: stamped, stage })
  state.deliveries.put("d1", Delivery { ..weighed_fruit_of("ann", 600), batch: "b" })
  state.deliveries.put("d2", Delivery { ..weighed_fruit_of("bo", 400), batch: "b" })
  state
}

fn State.set_stage(edit self, stage: Stage) {
  _ = @batches.update("b", batch => { batch.stage = stage })
}

test "only staff change a batch" {
  before = pool_at(:loaded)
  expect broken_rule(before, "otto", :operator, state => state.set_stage(:pressed(1))) is none
  expect broken_rule(before, "ann", state => state.set_stage(:pressed(1)))
    == "only staff change a batch"
  expect broken_rule(before, "ann", state => state.unload("b")) == "only staff change a batch"
}

test "fruit is pressed as its grower asked" {
  (before, rule) = (pool_at(:loaded), "fruit is pressed as its grower asked")
  own = Delivery { ..weighed_fruit_of("ann", 600), pressing: :own, batch: "b" }
  anns = Batch { kind: :own("ann"), created: stamped }
  expect broken_rule(before, "ann", state => state.deliveries.put("d1", own)) == rule
  expect broken_rule(before, "otto", :operator, state => state.batches.put("b", anns)) == rule
  expect broken_rule(before, "otto", :operator, state => state.batches.remove("b")) == rule
}

test "fruit that's in one batch isn't taken for another" {
  var before = pool_at(:loaded)
  before.batches.put("c", Batch { kind: :pooled, created: stamped })
  before.deliveries.put("d3", weighed_fruit_of("ann", 600))
  moved = Delivery { ..weighed_fruit_of("ann", 600), batch: "c" }
  expect broken_rule(before, "otto", :operator, state => state.deliveries.put("d3", moved)) is none
  expect broken_rule(before, "otto", :operator, state => state.deliveries.put("d1", moved))
    == "fruit that's in one batch isn't taken for another"
}

// Of 180 liters, this gives Ann 96 and Bo 64.
fn divided(pressed: Oil, tariff: Tariff = usual) -> Settlement {
  settlement.divide(
    [Load { grower: "ann", weight: 600 }, Load { grower: "bo", weight: 400 }],
    pressed,
    tariff,
  )
}

test "only a manager settles a batch" {
  before = pool_at(:pressed(180))
  expect broken_rule(before, "marta", :manager, state => state.settle("b")) is none
  expect broken_rule(before, "otto", :operator, state => state.settle("b"))
    == "only a manager settles a batch"
}

const uncapped = Tariff { liters_per_100_kg: 2, cap_percent: 100 }

test "a batch is settled with its yield and the mill's fee" {
  rule = "a batch is settled with its yield and the mill's fee"
  for (stage, settled) in [
    (Stage.pressed(180), divided(179)),
    (Stage.pressed(180), divided(180, uncapped)),
    (Stage.loaded, divided(180)),
  ] {
    expect broken_rule(
      pool_at(stage),
      "marta",
      :manager,
      state => state.set_stage(:settled(settled)),
    ) == rule
  }
}

// Corrects "b", as a manager.
fn State.correct_pool(edit self, changes: Changes) {
  var tx = saved_state.fake_tx("marta", Moment.epoch())
  @correct(edit tx, "b", changes, "why")
}

test "settling a batch leaves the mill's fee alone" {
  // The usual tariff leaves the settlement as it was.
  (before, changes) = (pool_at(:settled(divided(180))), Changes { tariff: each(usual, uncapped) })
  expect broken_rule(before, "marta", :manager, state => state.correct_pool(changes)) is none
  expect broken_rule(before, "marta", :manager, state => {
    state.correct_pool(changes)
    state.tariff = uncapped
  }) == "settling a batch leaves the mill's fee alone"
}

test "shares go by the weights that were accepted" {
  (before, rule) = (pool_at(:settled(divided(180))), "shares go by the weights that were accepted")
  lighter = Delivery { ..weighed_fruit_of("ann", 599), batch: "b" }
  only_anns = settlement.divide([Load { grower: "ann", weight: 600 }], 180, usual)
  expect broken_rule(before, "marta", :manager, state => state.deliveries.put("d1", lighter))
    == rule
  expect broken_rule(before, "marta", :manager, state => state.unload("b")) == rule
  expect broken_rule(before, "marta", :manager, state => state.set_stage(:settled(only_anns)))
    == rule
}

fn draw_of(oil: Oil) -> Draw {
  Draw { portion: Portion { batch: "b", grower: "ann", oil }, recorded: stamped }
}

// Saves one draw for Ann, and her total, with none of the checks in `State.draw`.
fn State.force_draw(edit self, oil: Oil, total: Oil) {
  @draws.put(("s1", 0), draw_of(oil))
  @drawn.put(("b", "ann"), total)
}

fn pool_with_draw(oil: Oil) -> State {
  var state = pool_at(:settled(divided(180)))
  state.force_draw(oil, oil)
  state
}

test "only staff record a draw" {
  before = pool_at(:settled(divided(180)))
  expect broken_rule(before, "otto", :operator, state => state.force_draw(5, 5)) is none
  expect broken_rule(before, "ann", state => state.force_draw(5, 5))
    == "staff record a draw, and only a manager voids one"
}

test "a draw stays on record" {
  (before, rule) = (pool_with_draw(5), "a draw stays on record")
  expect broken_rule(before, "marta", :manager, state => state.force_draw(4, 4)) == rule
  expect broken_rule(before, "marta", :manager, state => state.draws.remove(("s1", 0))) == rule
}

test "what a grower has drawn is the sum of their draws" {
  expect broken_rule(
    pool_at(:settled(divided(180))),
    "otto",
    :operator,
    state => state.force_draw(5, 4),
  ) == "what a grower has drawn is the sum of their draws"
}

test "nobody draws more than their share" {
  (before, rule) = (pool_at(:settled(divided(180))), "nobody draws more than their share")
  expect broken_rule(before, "otto", :operator, state => state.force_draw(96, 96)) is none
  expect broken_rule(before, "otto", :operator, state => state.force_draw(96.001, 96.001)) == rule
  expect broken_rule(
    pool_with_draw(96),
    "marta",
    :manager,
    state => state.set_stage(:settled(divided(179))),
  ) == rule
}

fn fully_drawn_pool(stage: Stage) -> State {
  var state = pool_at(stage)
  state.drawn.put(("b", "ann"), 96)
  state.drawn.put(("b", "bo"), 64)
  state
}

test "a manager closes a batch, once every share has been drawn" {
  rule = "a manager closes a batch, once every share has been drawn"
  (before, closed) = (fully_drawn_pool(:settled(divided(180))), Stage.closed(divided(180)))
  expect broken_rule(before, "marta", :manager, state => state.set_stage(closed)) is none
  expect broken_rule(before, "otto", :operator, state => state.set_stage(closed)) == rule
  expect broken_rule(pool_with_draw(96), "marta", :manager, state => state.set_stage(closed))
    == rule
}

test "a closed batch never changes" {
  (before, rule) = (fully_drawn_pool(:closed(divided(180))), "a closed batch never changes")
  annotated = Delivery { ..weighed_fruit_of("ann", 600), batch: "b", note: "late" }
  expect broken_rule(before, "marta", :manager, state => state.set_stage(:settled(divided(180))))
    == rule
  expect broken_rule(before, "marta", :manager, state => state.deliveries.put("d1", annotated))
    == rule

  record = Correction { reason: "why", recorded: stamped, replaced: divided(180) }
  expect broken_rule(before, "marta", :manager, state => state.corrections.put(("b", "c1"), record))
    == rule

  // This draw changes no total.
  voided = Draw { ..draw_of(5), voided: Voiding { reason: "why", recorded: stamped } }
  expect broken_rule(before, "marta", :manager, state => state.draws.put(("s1", 0), voided)) == rule
}

test "only a manager voids a draw, and that can't be undone" {
  (before, tx) = (pool_with_draw(5), saved_state.fake_tx("marta", Moment.epoch()))
  rule = "staff record a draw, and only a manager voids one"
  expect broken_rule(before, "marta", :manager, state => state.void_draw(tx, "s1", "why")) is none
  expect broken_rule(before, "otto", :operator, state => state.void_draw(tx, "s1", "why")) == rule

  var voided = copy before
  voided.void_draw(tx, "s1", "why")
  expect broken_rule(voided, "marta", :manager, state => state.force_draw(5, 5))
    == "a draw stays on record"
}

test "a settlement that's replaced stays on record" {
  (before, rule) = (pool_at(:settled(divided(180))), "a settlement that's replaced stays on record")
  expect broken_rule(before, "marta", :manager, state => state.set_stage(:settled(divided(170))))
    == rule

  var corrected = copy before, tx = saved_state.fake_tx("marta", Moment.epoch())
  corrected.correct(edit tx, "b", Changes { pressed: 170 }, "why")
  expect broken_rule(corrected, "marta", :manager, state => state.corrections.clear()) == rule
}

test "only a manager's correction changes a settled batch's fruit" {
  var before = pool_at(:settled(divided(180)))
  before.deliveries.put("d3", weighed_fruit_of("ann", 600))
  (weights, tx) =
    (Weights { accepted: 600, rejected: 9 }, saved_state.fake_tx("otto", Moment.epoch()))
  changes = Changes { weights: [("d1", weights)] }
  expect broken_rule(before, "marta", :manager, state => state.correct_pool(changes)) is none
  expect broken_rule(before, "otto", :operator, state => state.correct_pool(changes))
    == "only a manager corrects a batch"

  // Neither of these changes a share.
  rule = "only a correction changes a settled batch's fruit"
  expect broken_rule(before, "marta", :manager, state => {
    state.save_weights(tx, "d1", Delivery { ..weighed_fruit_of("ann", 600), batch: "b" }, weights)
  }) == rule

  expect broken_rule(before, "marta", :manager, state => {
    state.unload("b")
    _ = state.load("b", ["d2", "d3"])
  }) == rule
}

test "no settling or correction leaves more liters than kilograms" {
  rule = "no settling or correction leaves more liters than kilograms"
  for pressed in [Oil(1_000), Oil(1_000.001)] {
    broken = if pressed > 1_000 { some(rule) } else { none }
    expect broken_rule(pool_at(:pressed(pressed)), "marta", :manager, state => {
      state.set_stage(:settled(divided(pressed)))
    }) == broken

    // One of these corrections leaves the settlement as it was.
    for replaced in [divided(180), divided(pressed)] {
      expect broken_rule(pool_at(:settled(replaced)), "marta", :manager, state => {
        state.set_stage(:settled(divided(pressed)))
        state.corrections.put(("b", "c1"), Correction {
          reason: "why",
          recorded: stamped,
          replaced,
        })
      }) == broken
    }
  }
}

// Ann is owed 96 liters from each of the batches "b" and "c".
fn two_pools() -> State {
  var state = pool_at(:settled(divided(180)))
  state.batches.put("c", Batch { kind: :pooled, created: stamped, stage: :settled(divided(180)) })
  state
}

fn anns_collection(from_b: Oil, from_c: Oil) -> Collection {
  Collection {
    order: Order { grower: "ann", oil: Liters(from_b) + from_c, pressing: none },
    parts: [Part { batch: "b", oil: from_b }, Part { batch: "c", oil: from_c }],
    recorded: stamped,
  }
}

// Saves these parts of a collection as draws under "s1", or voids them if it's voided.
fn State.force_parts(edit self, collection: Collection, places: [Int]) {
  for at in places {
    match collection.voided {
      none => @record_draw(("s1", at), collection.draw_for(collection.parts[at]))
      some(voiding) => @record_void(("s1", at), voiding)
    }
  }
}

const together = "a collection's parts are recorded and voided together"

test "a collection's parts are recorded together" {
  (before, collection) = (two_pools(), anns_collection(96, 4))
  expect broken_rule(before, "otto", :operator, state => state.force_parts(collection, [0, 1]))
    == together

  cases: List<(Collection, List<Int>, Text?)> = [
    (collection, [0, 1], none),
    (collection, [0], together),
    (collection, [1], together),
    (collection, [], together),
    (anns_collection(95, 5), [0, 1], together),
  ]
  for (drawn, places, broken) in cases {
    expect broken_rule(before, "otto", :operator, state => {
      state.collections.put("s1", collection)
      state.force_parts(drawn, places)
    }) == broken
  }
}

fn pools_with_collection() -> State {
  var state = two_pools()
  state.collections.put("s1", anns_collection(90, 4))
  state.force_parts(anns_collection(90, 4), [0, 1])
  state
}

test "a collection's parts are voided together, and it gains no more" {
  before = pools_with_collection()
  voided = Collection {
    ..anns_collection(90, 4),
    voided: Voiding { reason: "why", recorded: stamped },
  }

  expect broken_rule(before, "marta", :manager, state => state.force_parts(voided, [0])) == together
  expect broken_rule(before, "marta", :manager, state => state.record_draw(("s1", 2), draw_of(1)))
    == together

  for count in 0..=2 {
    expect broken_rule(before, "marta", :manager, state => {
      state.collections.put("s1", voided)
      state.force_parts(voided, [0, 1][..count])
    }) == if count == 2 { none } else { some(together) }
  }
}

test "a void leaves a part drawn only if its batch is closed" {
  var before = pools_with_collection()
  before.drawn.put(("b", "ann"), 96)
  before.drawn.put(("b", "bo"), 64)
  before.set_stage(:closed(divided(180)))
  voided = Collection {
    ..anns_collection(90, 4),
    voided: Voiding { reason: "why", recorded: stamped },
  }

  expect broken_rule(before, "marta", :manager, state => state.collections.put("s1", voided))
    == together
  expect broken_rule(before, "marta", :manager, state => state.force_parts(voided, [1])) == together
  expect broken_rule(before, "marta", :manager, state => {
    state.collections.put("s1", voided)
    state.force_parts(voided, [1])
  }) is none
}

test "a collection takes an unused slip, and stays on record" {
  (before, rule) =
    (pools_with_collection(), "a collection takes an unused slip, and stays on record")
  pooled = Order { grower: "ann", oil: 94, pressing: :pooled }
  expect broken_rule(before, "marta", :manager, state => state.collections.remove("s1")) == rule
  expect broken_rule(before, "marta", :manager, state => {
    state.collections.put("s1", Collection { ..anns_collection(90, 4), order: pooled })
  }) == rule

  // This would make a draw into a collection.
  parts: List<Part> = [Part { batch: "b", oil: 94 }]
  expect broken_rule(pool_with_draw(94), "marta", :manager, state => {
    state.collections.put("s1", Collection { order: pooled, parts, recorded: stamped })
  }) == rule
}

test "a password doesn't outlast its giver's role" {
  var state = State {}, tx = saved_state.fake_tx("olga", Moment.epoch(), Role.owner.rank)
  mia = members.add_account(edit tx, "mia", members.no_password(), database).id
  state.given_passwords.put("opal", GivenPassword { giver: mia, rank: Role.manager.rank })
  role = each(Role.manager, Role.operator)
  members.set_role(edit tx, mia, role.rank, members.allowed_by_app(), database)
  saved_state.run_rules(state, state, edit tx)
  expect tx.broken_rule.map(broken => "{broken.text()}")
    == if role == :manager { none } else { some("a password doesn't outlast its giver's role") }
}

test "who gave a password is on record until it's replaced or ended" {
  rule = "who gave a password is on record until it's replaced or ended"
  var before = State {}
  before.record_given_password(saved_state.fake_tx("mia", Moment.epoch(), 2), "opal")
  expect broken_rule(before, "opal", state => state.forget_given_password("opal")) is none
  expect broken_rule(before, "mia", :manager, state => state.forget_given_password("opal")) == rule

  olgas = saved_state.fake_tx("olga", Moment.epoch(), 3)
  expect broken_rule(before, "olga", :owner, state => state.record_given_password(olgas, "opal"))
    is none
  expect broken_rule(before, "mia", :manager, state => state.record_given_password(olgas, "opal"))
    == rule
}
