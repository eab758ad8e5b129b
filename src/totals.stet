// Totals over all the settled and closed batches. They're added up when they're asked for, so they
// can't drift from the records.
part of state

pub data Account {
  grower: Text,
  accepted: Kg,
  entitled: Liters,
  drawn: Liters,
  owed_own: Liters,
  owed_pooled: Liters,
}

pub fn Account.owed(self) -> Liters { @owed_own + @owed_pooled }

fn State.account_of(self, grower: Str) -> Account {
  claim @is_account_of(result, grower)

  balances = @balances(grower)
  proof sums_of_account(self, grower, balances)
  Account {
    grower,
    accepted: balances.sum(one => Kg(one.share.weight)),
    entitled: balances.sum(one => Liters(one.share.oil)),
    drawn: balances.sum(one => Liters(one.drawn)),
    owed_own: balances.sum(one => if one.pressing == :own { one.owed() } else { 0 }),
    owed_pooled: balances.sum(one => if one.pressing == :pooled { one.owed() } else { 0 }),
  }
}

// Each total is found by looking at every batch.
spec fn State.is_account_of(self, account: Account, grower: Str) -> Bool {
  ids = @batch_ids()
  account.grower == grower
    and account.accepted.units
      == ids.sum(id => @batches.row(id)?.share_of(grower)?.weight.units else 0)
    and account.entitled.units
      == ids.sum(id => @batches.row(id)?.share_of(grower)?.oil.units else 0)
    and account.drawn.units == account.entitled.units - @owed_to(grower)
    and account.owed_own.units + account.owed_pooled.units == @owed_to(grower)
    and account.owed_pooled.units
      == ids.sum(id => if @batches.row(id)?.kind == :pooled { @owed_from(id, grower) } else { 0 })
}

proof fn sums_of_account(state: State, grower: Str, balances: [Balance]) {
  require balances.map(one => one.batch) == state.batches_of(grower)
  require every one in balances { state.is_balance_of(one, grower) }
  claim balances.sum(one => one.share.weight.units)
    == state.batch_ids().sum(id => state.batches.row(id)?.share_of(grower)?.weight.units else 0)
  claim balances.sum(one => one.share.oil.units)
    == state.batch_ids().sum(id => state.batches.row(id)?.share_of(grower)?.oil.units else 0)
  claim balances.sum(one => one.share.oil.units - one.drawn.units) == state.owed_to(grower)
  claim balances.sum(one => if one.pressing == :pooled {
    one.share.oil.units - one.drawn.units
  } else {
    0
  })
    == state.batch_ids().sum(id => if state.batches.row(id)?.kind == :pooled {
      state.owed_from(id, grower)
    } else {
      0
    })

  sum_of_balances(
    state,
    grower,
    balances,
    one => one.share.weight.units,
    id => state.batches.row(id)?.share_of(grower)?.weight.units else 0,
  )
  sum_of_balances(
    state,
    grower,
    balances,
    one => one.share.oil.units,
    id => state.batches.row(id)?.share_of(grower)?.oil.units else 0,
  )
  sum_of_balances(
    state,
    grower,
    balances,
    one => one.share.oil.units - one.drawn.units,
    id => state.owed_from(id, grower),
  )
  sum_of_balances(
    state,
    grower,
    balances,
    one => if one.pressing == :pooled { one.share.oil.units - one.drawn.units } else { 0 },
    id => if state.batches.row(id)?.kind == :pooled { state.owed_from(id, grower) } else { 0 },
  )
}

// The milliliters that one batch owes a grower.
spec fn State.owed_from(self, id: Str, grower: Str) -> Int {
  share = @batches.row(id)?.share_of(grower) else return 0
  share.oil.units - (@drawn.row((id, grower))?.units else 0)
}

spec fn State.owed_to(self, grower: Str) -> Int { @batch_ids().sum(id => @owed_from(id, grower)) }

// `unsettled` is the yield of the batches that are only pressed, and is in none of the others.
pub data Stock {
  pressed: Liters = 0,
  fees: Liters = 0,
  drawn: Liters = 0,
  owed: Liters = 0,
  unsettled: Liters = 0,
}

fn State.whole_stock(self) -> Stock {
  claim @is_stock(result, @batch_ids())

  ids = @batches.all().keys()
  proof same_members_sorted(ids, @batch_ids(), (a, b) => a < b)
  var stock = Stock {}
  for done, id in ids {
    invariant @is_stock(stock, ids[..done])

    batch = @batches.get(id) else panic("it was just listed")
    match batch.stage {
      :loaded => {}
      :pressed(oil) => stock.unsettled += oil
      :settled(settled) | :closed(settled) => {
        (drawn, owed) = @drawn_and_owed(id, settled)
        stock.pressed += settled.pressed
        stock.fees += settled.fee
        stock.drawn += drawn
        stock.owed += owed
      }
    }
  }

  stock
}

fn State.drawn_and_owed(self, id: Str, settled: Settlement) -> (Liters, Liters) {
  claim settled.fee.units + result.0.units + result.1.units == settled.pressed.units
  claim if identical(@batches.row(id)?.settlement(), some(settled)) {
    result.1.units == @owed_by(id)
  }

  drawn = settled.shares.keys().sum(grower => Liters(@drawn_by(id, grower)))
  (drawn, settled.shares.values().sum(share => Liters(share.oil)) - drawn)
}

// These are the totals of those batches, and no oil is lost or made up.
spec fn State.is_stock(self, stock: Stock, ids: [Text]) -> Bool {
  stock.pressed.units == stock.fees.units + stock.drawn.units + stock.owed.units
    and stock.pressed.units == ids.sum(id => @batches.row(id)?.settlement()?.pressed.units else 0)
    and stock.fees.units == ids.sum(id => @batches.row(id)?.settlement()?.fee.units else 0)
    and stock.owed.units == ids.sum(id => @owed_by(id))
    and stock.unsettled.units
      == ids.sum(id => if @batches.row(id)?.stage is some(:pressed(oil)) { oil.units } else { 0 })
}

// The milliliters that a batch owes all of its growers.
spec fn State.owed_by(self, id: Str) -> Int {
  settled = @batches.row(id)?.settlement() else return 0
  settled.shares.keys().sum(grower => @owed_from(id, grower))
}

// What the mill owes is the sum of the accounts, over any list that has each grower once.
pub proof fn stock_owes_the_sum_of_accounts(state: State, growers: [Text]) {
  require growers.all_distinct(one => one)
  require every id: Text, grower: Text {
    state.batches.row(id)?.share_of(grower) is none or growers.has(grower)
  }

  claim state.batch_ids().sum(id => state.owed_by(id)) == growers.sum(one => state.owed_to(one))

  prove every id in state.batch_ids() {
    state.owed_by(id) == growers.sum(one => state.owed_from(id, one))
  } by {
    batch_owes_its_growers(state, id, growers)
  }

  sum_by_rows_or_columns(
    state.batch_ids(),
    growers,
    (id, one) => state.owed_from(id, one),
    id => state.owed_by(id),
    one => state.owed_to(one),
  )
}

proof fn batch_owes_its_growers(state: State, id: Str, growers: [Text]) {
  require growers.all_distinct(one => one)
  require every grower: Text {
    state.batches.row(id)?.share_of(grower) is none or growers.has(grower)
  }

  claim state.owed_by(id) == growers.sum(one => state.owed_from(id, one))

  if state.batches.row(id)?.settlement() is some(settled) {
    sum_ignores_zeros(settled.shares.keys(), growers, one => state.owed_from(id, one))
  }
}

proof fn sum_ignores_zeros(few: [Text], many: [Text], amount: fn(Text) -> Int) {
  require few.all_distinct(one => one), many.all_distinct(one => one)
  require every one in few { many.has(one) }
  require every one in many { few.has(one) or amount(one) == 0 }
  claim few.sum(amount) == many.sum(amount)

  if few.last() is some(last) and many.find(last) is some(at) {
    sum_ignores_zeros(few[..few.size - 1], many.without(at), amount)
  }
}
