// The rules that every change has to follow, whichever route made it. A change that breaks one
// isn't saved. Routes refuse bad requests themselves, so these are for the day that one has a bug.
part of state

fn tariff_rules(before: State, after: State, edit tx: Tx) {
  is_manager = tx.role >= Role.manager.rank
  tx.guard_rule("only a manager sets the fee", after.tariff == before.tariff or is_manager)

  // A correction's tariff is for its own batch, so no change does both.
  is_set_apart = after.tariff == before.tariff
    or (keeps_settlements(before, after) and keeps_corrections(before, after))
  kept_apart = tx.keeps_rule("settling a batch leaves the mill's fee alone", is_set_apart)
  proved require kept_apart
}

fn delivery_rules(before: State, after: State, edit tx: Tx) {
  is_own_fruit = after.deliveries.all_changes(before.deliveries, (_, was, now) => {
    now is none or now?.grower == (was?.grower else tx.user_id)
  })

  kept_own_fruit = tx.keeps_rule("a delivery belongs to the grower who brought it", is_own_fruit)
  proved require kept_own_fruit

  is_growers_choice = after.deliveries.all_changes(before.deliveries, (_, was, now) => {
    now is none or now?.pressing == was?.pressing or now?.grower == tx.user_id
  })

  kept_choice =
    tx.keeps_rule("only its grower chooses how a delivery is pressed", is_growers_choice)
  proved require kept_choice

  keeps_weights = after.deliveries.all_changes(before.deliveries, (_, was, now) => {
    now?.weighing == was?.weighing
  })

  tx.guard_rule("only staff record a weight", keeps_weights or tx.role >= Role.operator.rank)

  is_fair_withdrawal = after.deliveries.all_changes(before.deliveries, (_, was, now) => {
    now is not none
      or (was?.weighing is none and (was?.grower == tx.user_id or tx.role >= Role.operator.rank))
  })

  kept_withdrawal =
    tx.keeps_rule("its grower or staff withdraw a delivery, until it's weighed", is_fair_withdrawal)
  proved require kept_withdrawal
}

fn batch_rules(before: State, after: State, edit tx: Tx) {
  keeps_batches = after.batches.all_changes(before.batches, (_, _, _) => false)
    and after.deliveries.all_changes(before.deliveries, (_, was, now) => was?.batch == now?.batch)
  tx.guard_rule("only staff change a batch", keeps_batches or tx.role >= Role.operator.rank)

  // This can be broken from either side.
  fits = after.deliveries.all_changes(before.deliveries, (_, _, now) => {
    if now is some(delivery) { after.fits_its_batch(delivery) } else { true }
  })
    and after.batches.all_changes(before.batches, (id, _, _) => {
      after.deliveries
        .all_with_key(it => it.batch, id)
        .values()
        .all(delivery => after.fits_its_batch(delivery))
    })

  tx.guard_rule("fruit is pressed as its grower asked", fits)

  stays_put = after.deliveries.all_changes(before.deliveries, (_, was, now) => {
    was?.batch is none or now?.batch is none or was?.batch == now?.batch
  })

  kept_put = tx.keeps_rule("fruit that's in one batch isn't taken for another", stays_put)
  proved require kept_put
}

fn State.fits_its_batch(self, delivery: Delivery) -> Bool {
  id = delivery.batch else return true
  match @batches.read(id, batch => batch.kind) {
    some(:pooled) => delivery.pressing == :pooled
    some(:own(grower)) => delivery.pressing == :own and delivery.grower == grower
    none => false
  }
}

fn settlement_rules(before: State, after: State, edit tx: Tx) {
  is_manager = tx.role >= Role.manager.rank
  tx.guard_rule("only a manager settles a batch", keeps_settlements(before, after) or is_manager)

  is_as_recorded = after.batches.all_changes(before.batches, (_, was, now) => {
    if was?.settlement() is not none { return true }
    settled = now?.settlement() else return true
    was?.stage == :pressed(settled.pressed) and settled.tariff == before.tariff
  })

  kept_as_recorded =
    tx.keeps_rule("a batch is settled with its yield and the mill's fee", is_as_recorded)
  proved require kept_as_recorded

  follows_weights = touched_batches(before, after).all(id => after.shares_follow_weights(id))
  tx.guard_rule("shares go by the weights that were accepted", follows_weights)
}

// This is a rule on changes, and not on `Settlement`, since older batches may be over the limit.
fn yield_rules(before: State, after: State, edit tx: Tx) {
  is_possible = after.batches.all_changes(before.batches, (_, was, now) => {
    was?.settlement() == now?.settlement() or (now is some(batch) and batch.is_possible())
  })
    and after.corrections.all_changes(before.corrections, ((id, _), _, _) => {
      after.batches.get(id) is some(batch) and batch.is_possible()
    })

  kept_possible =
    tx.keeps_rule("no settling or correction leaves more liters than kilograms", is_possible)
  proved require kept_possible
}

fn Batch.is_possible(self) -> Bool {
  settled = @settlement() else return true
  settled.pressed.units <= settled.weight.units
}

fn keeps_settlements(before: State, after: State) -> Bool {
  after.batches.all_changes(before.batches, (_, was, now) => was?.settlement() == now?.settlement())
}

// The batches that a change edits, or any of whose deliveries it edits.
fn touched_batches(before: State, after: State) -> Set<Text> {
  var ids = Set<Text>()
  _ = after.batches.all_changes(before.batches, (id, _, _) => {
    ids.add(id)
    true
  })

  _ = after.deliveries.all_changes(before.deliveries, (_, was, now) => {
    if was?.batch is some(id) { ids.add(id) }
    if now?.batch is some(id) { ids.add(id) }
    true
  })

  ids
}

// This adds up the weights again by itself, so that a slip in `State.loads` would show.
fn State.shares_follow_weights(self, id: Str) -> Bool {
  batch = @batches.get(id) else return true
  settled = batch.settlement() else return true
  var grams = Map<Text, Int>()
  for delivery in @deliveries.all_with_key(it => it.batch, id).values() {
    weighing = delivery.weighing else return false
    grams.get_or_insert(delivery.grower, 0) += weighing.weights.accepted.units
  }

  grams.size == settled.shares.size
    and settled.shares.all((grower, share) => grams.get(grower) == share.weight.units)
}

fn draw_rules(before: State, after: State, edit tx: Tx) {
  is_by_staff = after.draws.all_changes(before.draws, (_, was, _) => {
    tx.role >= if was is none { Role.operator.rank } else { Role.manager.rank }
  })

  tx.guard_rule("staff record a draw, and only a manager voids one", is_by_staff)

  // Voiding is the one edit that's allowed, so a slip that has been used stays used.
  stays_on_record = after.draws.all_changes(before.draws, (_, was, now) => {
    was is none or (now is some(draw) and Draw { ..draw, voided: none } == was)
  })

  kept_on_record = tx.keeps_rule("a draw stays on record", stays_on_record)
  proved require kept_on_record

  adds_up = after.draws.totals_match(
    before.draws,
    key: draw => (draw.portion.batch, draw.portion.grower),
    amount: draw => if draw.voided is none { draw.portion.oil.units } else { 0 },
    totals: after.drawn,
    totals_before: before.drawn,
    total: oil => oil.units,
  )
  kept_adds_up = tx.keeps_rule("what a grower has drawn is the sum of their draws", adds_up)
  proved require kept_adds_up

  // This can be broken by drawing more, or by lowering a share.
  is_covered = after.drawn.all_changes(before.drawn, ((batch, grower), _, now) => {
    (now else 0) <= after.entitled(batch, grower)
  })
    and after.batches.all_changes(before.batches, (id, _, now) => {
      after.drawn.all()
        .under(id)
        .to_list()
        .all((((_, grower), oil)) => oil <= (now?.settlement()?.oil_for(grower) else 0))
    })

  tx.guard_rule("nobody draws more than their share", is_covered)
}

// A grower's share of a batch, which is nothing until it's settled.
fn State.entitled(self, batch: Str, grower: Str) -> Oil {
  found = @batches.get(batch) else return 0
  found.settlement()?.oil_for(grower) else 0
}

// A collection's type says that its parts add up, and these tie each part to its draw.
fn collection_rules(before: State, after: State, edit tx: Tx) {
  stays_on_record = after.collections.all_changes(before.collections, (slip, was, now) => {
    earlier = was else return not before.has_used(slip)
    now is some(collection) and Collection { ..collection, voided: none } == earlier
  })

  kept_on_record =
    tx.keeps_rule("a collection takes an unused slip, and stays on record", stays_on_record)
  proved require kept_on_record

  // This can be broken from either side. A void keeps only the parts in closed batches.
  is_whole = after.draws.all_changes(before.draws, ((slip, at), _, now) => {
    after.collections.read(slip, collection => collection.draw_at(at) == now) else (at == 0)
  })
    and after.collections.all_changes(before.collections, (slip, _, now) => {
      collection = now else return false
      for at, part in collection.parts {
        (saved, draw) = (after.draws.get((slip, at)), collection.draw_for(part))
        is_kept = before.is_closed(part.batch) and saved == Draw { ..draw, voided: none }
        if saved != draw and not is_kept { return false }
      }

      true
    })

  tx.guard_rule("a collection's parts are recorded and voided together", is_whole)
}

// This doesn't call slips.stet, or a mistake there would change the rule along with the code.
fn State.has_used(self, slip: Text) -> Bool { @draws.has((slip, 0)) }

fn Collection.draw_at(self, at: Int) -> Draw? { @draw_for(try @parts.get(at)) }

fn closing_rules(before: State, after: State, edit tx: Tx) {
  closes_when_drawn = after.batches.all_changes(before.batches, (id, _, now) => {
    some(:closed(settled)) = now?.stage else return true
    tx.role >= Role.manager.rank
      and settled.shares.all((grower, share) => after.drawn_by(id, grower) == share.oil)
  })

  tx.guard_rule("a manager closes a batch, once every share has been drawn", closes_when_drawn)

  is_final = after.batches.all_changes(before.batches, (id, _, _) => not before.is_closed(id))
    and after.deliveries.all_changes(before.deliveries, (_, was, now) => {
      not (was?.batch is some(left) and before.is_closed(left))
        and not (now?.batch is some(joined) and before.is_closed(joined))
    })
    and after.drawn.all_changes(before.drawn, ((id, _), _, _) => not before.is_closed(id))
    and after.draws.all_changes(before.draws, (_, _, now) => {
      not (now is some(draw) and before.is_closed(draw.portion.batch))
    })
    and after.corrections.all_changes(before.corrections, ((id, _), _, _) => {
      not before.is_closed(id)
    })

  kept_final = tx.keeps_rule("a closed batch never changes", is_final)
  proved require kept_final
}

fn State.is_closed(self, id: Str) -> Bool { @batches.read(id, batch => batch.status()) == :closed }

fn correction_rules(before: State, after: State, edit tx: Tx) {
  is_recorded = after.batches.all_changes(before.batches, (id, was, now) => {
    was?.settlement() is none
      or was?.settlement() == now?.settlement()
      or after.corrections.count_under(id) > before.corrections.count_under(id)
  }) and after.corrections.all_old_rows(before.corrections, _ => false)

  kept_recorded = tx.keeps_rule("a settlement that's replaced stays on record", is_recorded)
  proved require kept_recorded

  // The settlement may come out the same, as when only a rejected weight changes.
  is_by_correction = after.deliveries.all_changes(before.deliveries, (_, was, now) => {
    may_change_fruit(before, after, was?.batch) and may_change_fruit(before, after, now?.batch)
  })

  tx.guard_rule("only a correction changes a settled batch's fruit", is_by_correction)

  tx.guard_rule(
    "only a manager corrects a batch",
    keeps_corrections(before, after) or tx.role >= Role.manager.rank,
  )
}

fn keeps_corrections(before: State, after: State) -> Bool {
  after.corrections.all_changes(before.corrections, (_, _, _) => false)
}

fn may_change_fruit(before: State, after: State, batch: Text?) -> Bool {
  id = batch else return true
  before.batches.read(id, found => found.status()) != :settled
    or after.corrections.count_under(id) > before.corrections.count_under(id)
}

fn password_rules(before: State, after: State, edit tx: Tx) {
  ends_with_role = tx.members.new_roles().all(new => {
    after.given_passwords
      .all_with_key(it => it.giver, new.id)
      .values()
      .all(given => given.rank <= new.role)
  })

  tx.guard_rule("a password doesn't outlast its giver's role", ends_with_role)

  // Only its own member can take a working password off the record, by choosing another.
  is_on_record = after.given_passwords.all_changes(before.given_passwords, (member, _, now) => {
    if now is some(given) {
      return given == GivenPassword { giver: tx.user_id, rank: tx.role }
    }

    member == tx.user_id or tx.members.sign_in_methods(member)?.has_password == false
  })

  tx.guard_rule("who gave a password is on record until it's replaced or ended", is_on_record)
}

// Nobody has drawn more than their share of any batch, or less than their share of a closed one.
spec fn State.is_reconciled(self) -> Bool {
  every batch: Text, grower: Text {
    drawn = @drawn.row((batch, grower)) else 0
    match @batches.row(batch)?.stage {
      some(:settled(settled)) => drawn <= settled.oil_for(grower)
      some(:closed(settled)) => drawn == settled.oil_for(grower)
      none | some(:loaded | :pressed(_)) => drawn == 0
    }
  }
}

pub proof fn new_state_is_reconciled() { claim State {}.is_reconciled() }

// The draws under a collection's slip are just its parts, each recorded and voided as it is, except
// that one in a closed batch may stay drawn. Any other slip has at most one draw.
spec fn State.has_whole_collections(self) -> Bool {
  every slip: Text, at: Int {
    draw = @draws.row((slip, at))
    match @collections.row(slip) {
      none => at == 0 or draw is none
      some(collection) => if draw is some(saved) {
        is_closed = @batches.row(saved.portion.batch)?.stage is some(:closed(_))
        collection.has_as_part(at, saved)
          and (saved.voided == collection.voided or (saved.voided is none and is_closed))
      } else {
        not (0 <= at < collection.parts.size)
      }
    }
  }
}

spec fn Collection.has_as_part(self, at: Int, draw: Draw) -> Bool {
  0 <= at < @parts.size
    and draw.portion.batch == @parts[at].batch
    and draw.portion.oil == @parts[at].oil
    and draw.portion.grower == @order.grower
    and draw.recorded == @recorded
}

pub proof fn new_state_has_whole_collections() { claim State {}.has_whole_collections() }

// Each delivery that's in a batch asked for that batch's kind of pressing.
spec fn State.presses_as_asked(self) -> Bool {
  every id: Text {
    if @deliveries.row(id) is some(delivery) and delivery.batch is some(batch) {
      match @batches.row(batch)?.kind {
        some(:pooled) => delivery.pressing == :pooled
        some(:own(grower)) => delivery.pressing == :own and delivery.grower == grower
        none => false
      }
    }
  }
}

pub proof fn new_state_presses_as_asked() { claim State {}.presses_as_asked() }
