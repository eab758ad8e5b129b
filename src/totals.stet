// Totals over all the settled and closed batches. They're added up when they're asked for, so they
// can't drift from the records.
part of state

pub data Account {
  accepted: Kg = 0,
  entitled: Liters = 0,
  drawn: Liters = 0,
  owed_own: Liters = 0,
  owed_pooled: Liters = 0,
}

pub fn Account.owed(self) -> Liters { @owed_own + @owed_pooled }

fn State.account_of(self, grower: Str) -> Account {
  var account = Account {}
  for row in @batches.all_with_key(it => it.grower, grower) {
    (id, batch) = (row.key(), row.value())
    share = batch.settlement()?.shares.get(grower) else panic("the index has only their batches")
    drawn = @drawn_by(id, grower)
    account.accepted += share.weight
    account.entitled += share.oil
    account.drawn += drawn
    match batch.kind {
      :own(_) => account.owed_own += share.oil - drawn
      :pooled => account.owed_pooled += share.oil - drawn
    }
  }

  account
}

// `unsettled` is the yield of the batches that are only pressed, and is in none of the others.
pub data Stock {
  pressed: Liters = 0,
  fees: Liters = 0,
  drawn: Liters = 0,
  owed: Liters = 0,
  unsettled: Liters = 0,
}

fn State.whole_stock(self) -> Stock {
  var stock = Stock {}
  for row in @batches.all() {
    (id, batch) = (row.key(), row.value())
    match batch.stage {
      :loaded => {}
      :pressed(oil) => stock.unsettled += oil
      :settled(settled) | :closed(settled) => {
        stock.pressed += settled.pressed
        stock.fees += settled.fee
        for grower, share in settled.shares {
          drawn = @drawn_by(id, grower)
          stock.drawn += drawn
          stock.owed += share.oil - drawn
        }
      }
    }
  }

  stock
}
