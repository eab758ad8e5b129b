// Proves that a refusal gives away nothing about another grower. access.stet's claims say which
// rows a grower is shown, but not what they're told when they're refused. Nothing calls this code.
part of state

type Outcome<T> = replied(T) | refused(error.Error)

fn outcome<T>(ask: fn() -> T fails error.Error) -> Outcome<T> {
  :replied(ask() catch refusal { return :refused(refusal) })
}

// What a grower can ask for by a delivery's id.
pub type DeliveryRequest = show | withdraw | choose(Pressing)

// Returns what the reply shows, which is nothing for a withdrawal.
fn answer(take state: State, tx: Tx, id: Str, request: DeliveryRequest) -> Delivery? {
  match request {
    :show => {}
    :withdraw => {
      // allow(lost-edit): only the reply is compared.
      state.withdraw(tx, id)
      return none
    }
    :choose(pressing) => state.choose_pressing(tx, id, pressing)
  }

  state.delivery(writer_for(tx), id)
}

// Adding, changing or removing someone else's delivery makes no difference to what a grower is
// told, whichever id they ask about.
pub fn others_delivery_changes_no_reply(
  edit state: State,
  tx: Tx,
  asked_id: Str,
  request: DeliveryRequest,
  hidden_id: Str,
  hidden: Delivery?,
) -> ProofOnly<Bool> fails nothing {
  claim result

  // This doesn't call `Viewer.sees`, or a mistake there would change the rule along with the code.
  is_theirs = state.deliveries.get(hidden_id)?.grower == tx.user_id or hidden?.grower == tx.user_id
  if tx.role >= 1 or is_theirs { return proof_only(true) }

  before = outcome(() => answer(copy state, tx, asked_id, request))
  match hidden {
    some(delivery) => state.deliveries.put(hidden_id, delivery)
    none => state.deliveries.remove(hidden_id)
  }

  after = outcome(() => answer(copy state, tx, asked_id, request))
  proof_only(identical(before, after))
}

// The same holds for someone else's collection, whichever slip they ask about.
pub fn others_collection_changes_no_reply(
  edit state: State,
  tx: Tx,
  asked_slip: Str,
  hidden_slip: Str,
  hidden: Collection?,
) -> ProofOnly<Bool> fails nothing {
  claim result

  is_theirs = state.collections.get(hidden_slip)?.order.grower == tx.user_id
    or hidden?.order.grower == tx.user_id
  if tx.role >= 1 or is_theirs { return proof_only(true) }

  before = outcome(() => state.collection(writer_for(tx), asked_slip))
  match hidden {
    some(collection) => state.collections.put(hidden_slip, collection)
    none => state.collections.remove(hidden_slip)
  }

  after = outcome(() => state.collection(writer_for(tx), asked_slip))
  proof_only(identical(before, after))
}

pub type Listing = deliveries(DeliveryStatus?) | balances | draws | account

fn list(state: State, viewer: Viewer, listing: Listing, grower: Text?, paging: Paging) -> Bool {
  match listing {
    :deliveries(status) => _ = state.list_deliveries(viewer, grower, status, paging)
    :balances => _ = state.list_balances(viewer, grower, paging)
    :draws => _ = state.list_draws(viewer, grower, paging)
    :account => _ = state.account(viewer, grower)
  }

  true
}

// Whether a list or an account is refused, and in what words, doesn't depend on anything that's
// stored.
pub fn records_change_no_refusal_of_a_list(
  one: State,
  another: State,
  viewer: Viewer,
  listing: Listing,
  grower: Text?,
  paging: Paging,
) -> ProofOnly<Bool> fails nothing {
  claim result

  first = outcome(() => list(one, viewer, listing, grower, paging))
  second = outcome(() => list(another, viewer, listing, grower, paging))
  proof_only(identical(first, second))
}
