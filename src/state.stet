// The stored data. Its tables are private, so handlers can only reach them through the methods in
// this module's parts.
part access, deliveries, rules

import error
import server/http
import server/saved_state { Tx }
import server/store
import ./roles { Role }
import ./settlement { Tariff }
import ./units { LoadKg }

// Who recorded something, and when.
pub data Stamp { by: Text, at: Moment }

fn stamp(tx: Tx) -> Stamp { Stamp { by: tx.user_id, at: tx.now } }

pub type State {
  pub tariff: Tariff? = none,  // for the batches that are settled from now on
  deliveries: store.Table<Text, Delivery, store.InMemory, DeliveryIndexes> = store.Table(),
}

pub State is store.Tables

pub const database = saved_state.Database<State>.new()

pub State is saved_state.Stored {
  keeps_members = true

  fn rules(before: State, after: State, edit tx: Tx) {
    State { tariff: _, deliveries: _ } = after  // A new table won't compile until it's listed here.
    tariff_rules(before, after, edit tx)
    delivery_rules(before, after, edit tx)
  }
}
