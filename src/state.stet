// The stored data. Its tables are private, so handlers can only reach them through the methods in
// this module's parts.
part access
part balances
part batches
part collections
part corrections
part deliveries
part draws
part passwords
part privacy
part rules
part slips
part totals

import error
import server/http
import server/saved_state { Tx }
import server/store
import ./paging { Paging }
import ./roles { Role }
import ./settlement { Load, Settlement, Share, Tariff }
import ./units { Kg, Liters, LoadKg, Oil, max_loads }

// Who recorded something, and when.
pub data Stamp { by: Text, at: Moment }

fn stamp(tx: Tx) -> Stamp { Stamp { by: tx.user_id, at: tx.now } }

// Why a manager voided or corrected something.
pub type Reason = Text
  where not it.is_blank() and it.char_count() <= 500, "must be 1 to 500 characters"

pub type State {
  pub tariff: Tariff? = none,  // for the batches that are settled from now on
  deliveries: store.Table<Text, Delivery, store.InMemory, DeliveryIndexes> = store.Table(),
  batches: store.Table<Text, Batch, store.InMemory, BatchIndexes> = store.Table(),
  draws: store.Table<DrawKey, Draw, store.InMemory, DrawIndexes> = store.Table(),
  drawn: store.Table<(Text, Text), Oil> = store.Table(),  // the draws' totals, by batch and grower
  collections: store.Table<Text, Collection> = store.Table(),  // by slip
  corrections: store.Table<(Text, Text), Correction> = store.Table(),  // by batch and id

  // By member. It leaves out the passwords that were given before there was this table.
  given_passwords: store.Table<Text, GivenPassword, store.InMemory, GivenPasswordIndexes> =
    store.Table(),
}

pub State is store.Tables { draws as store.key_version(2, by: first_under) }

// A draw's key used to be just its slip. This says how old stores are read, so it has to stay as it
// is even if `first_key` changes.
fn first_under(slip: Text) -> DrawKey? { (slip, 0) }

pub const database = saved_state.Database<State>.new()

pub State is saved_state.Stored {
  keeps_members = true

  fn rules(before: State, after: State, edit tx: Tx) {
    // A new table won't compile until it's listed here.
    State {
      tariff: _,
      deliveries: _,
      batches: _,
      draws: _,
      drawn: _,
      collections: _,
      corrections: _,
      given_passwords: _,
    } = after

    tariff_rules(before, after, edit tx)
    delivery_rules(before, after, edit tx)
    batch_rules(before, after, edit tx)
    settlement_rules(before, after, edit tx)
    draw_rules(before, after, edit tx)
    collection_rules(before, after, edit tx)
    closing_rules(before, after, edit tx)
    correction_rules(before, after, edit tx)
    yield_rules(before, after, edit tx)
    password_rules(before, after, edit tx)

    // A new store is reconciled, and this proves that no route can change that. Only the tests that
    // break a rule on purpose skip it.
    if not tx.skips_proof {
      proved require if before.is_reconciled() { after.is_reconciled() }
      proved require if before.presses_as_asked() { after.presses_as_asked() }
      proved require if before.has_whole_collections() { after.has_whole_collections() }
    }
  }
}
