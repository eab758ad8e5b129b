// Totals over all the settled and closed batches. They're added up when they're asked for, so they
// can't drift from the records.
part of state

pub data Account {
  accepted: Kg,
  entitled: Liters,
  drawn: Liters,
  owed_own: Liters,
  owed_pooled: Liters,
}

pub fn Account.owed(self) -> Liters { @owed_own + @owed_pooled }

fn State.account_of(self, grower: Str) -> Account {
  balances = @balances(grower)
  Account {
    accepted: balances.sum(one => Kg(one.share.weight)),
    entitled: balances.sum(one => Liters(one.share.oil)),
    drawn: balances.sum(one => Liters(one.drawn)),
    owed_own: balances.sum(one => if one.pressing == :own { one.owed() } else { 0 }),
    owed_pooled: balances.sum(one => if one.pressing == :pooled { one.owed() } else { 0 }),
  }
}

// `unsettled` is the yield of the batches that are only pressed, and is in none of the others.
pub data Stock {
  pressed: Liters = 0,
  fees: Liters = 0,
  drawn: Liters = 0,
  owed: Liters = 0,
  unsettled: Liters = 0,
}

fn State.whole_stock(self) -> Stock {
  var stock = Stock {}
  for row in @batches.all() {
    (id, batch) = (row.key(), row.value())
    match batch.stage {
      :loaded => {}
      :pressed(oil) => stock.unsettled += oil
      :settled(settled) | :closed(settled) => {
        stock.pressed += settled.pressed
        stock.fees += settled.fee
        for grower, share in settled.shares {
          drawn = @drawn_by(id, grower)
          stock.drawn += drawn
          stock.owed += share.oil - drawn
        }
      }
    }
  }

  stock
}
