// What each batch gives a grower, and still owes them. Collections and accounts are worked out from
// these. Nothing here checks who is asking, which is access.stet's job.
part of state

pub data Totals { pressed: Oil, fee: Oil }

// One grower's part of a settled batch. It leaves out a pool's totals, from which they could work
// out what the others brought.
pub data Balance {
  grower: Text,
  batch: Text,
  pressing: Pressing,
  status: BatchStatus,
  tariff: Tariff,
  share: Share,
  drawn: Oil,
  totals: Totals?,
}

pub fn Balance.owed(self) -> Liters { Liters(@share.oil) - @drawn }

fn State.balance(self, id: Str, batch: Batch, grower: Str) -> Balance? {
  settled = try batch.settlement()
  totals = Totals { pressed: settled.pressed, fee: settled.fee }
  Balance {
    grower,
    batch: id,
    pressing: batch.kind.pressing(),
    status: batch.status(),
    tariff: settled.tariff,
    share: try settled.shares.get(grower),
    drawn: @drawn_by(id, grower),
    totals: if batch.kind == :own(grower) { totals } else { none },
  }
}

// Each figure is the one that's stored for this grower. The totals are there only if the pressing
// was their own.
spec fn State.is_balance_of(self, balance: Balance, whose: Str) -> Bool {
  Balance { grower, batch: id, pressing, status, tariff, share, drawn, totals } = balance
  @batches.row(id) is some(batch)
    and batch.stage is :settled(settled) | :closed(settled)
    and grower == whose
    and (pressing == :pooled) == (batch.kind == :pooled)
    and status == (if batch.stage is :closed(_) { :closed } else { :settled })
    and tariff == settled.tariff
    and share == settled.shares.get(whose)
    and drawn == (@drawn.row((id, whose)) else 0)
    and if batch.kind is :own(owner) and owner == whose {
      totals?.pressed == settled.pressed and totals?.fee == settled.fee
    } else {
      totals is none
    }
}

// All of a grower's balances, in the order that the batches were made. This uses `read`, since a
// walk would copy each batch with everyone's shares.
fn State.balances(self, grower: Str) -> List<Balance> {
  claim result.map(one => one.batch) == @batches_of(grower)
  claim every one in result { @is_balance_of(one, grower) }

  ids = @batches.all_with_key(it => it.grower, grower).keys()
  proof same_members_sorted(ids, @batches_of(grower), (a, b) => a < b)
  ids.map(id => {
    found = @batches.read(id, batch => @balance(id, batch, grower))
    some(some(balance)) = found else panic("the index has only batches that they have a share of")
    balance
  })
}

// The batches that a grower has a share of, found by looking at every batch.
spec fn State.batches_of(self, grower: Str) -> [Text] {
  claim result.strictly_sorted((a, b) => a < b)
  claim every id: Text {
    result.has(id) == (@batches.row(id)?.share_of(grower) is not none)
  }

  @batch_ids().filter(id => @batches.row(id)?.share_of(grower) is not none)
}

// Adding up a grower's balances is the same as looking at every batch.
proof fn sum_of_balances(
  state: State,
  grower: Str,
  balances: [Balance],
  of_balance: fn(Balance) -> Int,
  of_batch: fn(Text) -> Int,
) {
  require balances.map(one => one.batch) == state.batches_of(grower)
  require every one in balances { of_balance(one) == of_batch(one.batch) }
  require every id: Text {
    state.batches.row(id)?.share_of(grower) is not none or of_batch(id) == 0
  }

  claim balances.sum(of_balance) == state.batch_ids().sum(of_batch)

  sum_same(balances, of_balance, one => of_batch(one.batch))
  prove balances.map(one => one.batch).sum(of_batch) == balances.sum(one => of_batch(one.batch))
  filter_sum(state.batch_ids(), id => state.batches.row(id)?.share_of(grower) is not none, of_batch)
}
