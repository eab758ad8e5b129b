// The routes for totals over all batches.
import json { Json }
import server/http { Request }
import server/verbs { Verbs }
import /src/paging { Page, Paging }
import /src/roles { Operator }
import /src/state { database, viewer_for }
import /src/units { Kg, Liters }
import ./grower { Grower }
import ./queries { GrowerQuery }

pub fn add_routes(edit router: http.Router<Text>) {
  router.read("GET /account", show_account)
  router.read("GET /stock", show_stock)
  router.read("GET /stock/owed", list_owed)
}

data AccountReply is Json {
  grower: Text,
  accepted_kg: Kg,
  entitled_liters: Liters,
  drawn_liters: Liters,
  owed_liters: Liters,
  owed_own_liters: Liters,
  owed_pooled_liters: Liters,
}

data NothingMore is http.Query {}

fn show_account(by: Grower, request: Request, query: GrowerQuery<NothingMore>) -> AccountReply {
  (grower, _) = query.checked(by, request)
  account = database.read(request, state => state.account(viewer_for(by.caller), grower))
  AccountReply {
    grower: account.grower,
    accepted_kg: account.accepted,
    entitled_liters: account.entitled,
    drawn_liters: account.drawn,
    owed_liters: account.owed(),
    owed_own_liters: account.owed_own,
    owed_pooled_liters: account.owed_pooled,
  }
}

data StockReply is Json {
  yield_liters: Liters,
  fee_liters: Liters,
  drawn_liters: Liters,
  owed_liters: Liters,
  unsettled_liters: Liters,
}

fn show_stock(operator: Operator, request: Request) -> StockReply {
  stock = database.read(request, state => state.stock(viewer_for(operator.caller)))
  StockReply {
    yield_liters: stock.pressed,
    fee_liters: stock.fees,
    drawn_liters: stock.drawn,
    owed_liters: stock.owed,
    unsettled_liters: stock.unsettled,
  }
}

data OwedReply is Json { grower: Text, name: Text, owed_liters: Liters }

// The members' list has no filter, so this takes them one at a time, to have a cursor for each.
fn list_owed(operator: Operator, request: Request, paging: Paging) -> Page<OwedReply> {
  (viewer, members) = (viewer_for(operator.caller), database.members())
  database.read(request, state => {
    var items = List<OwedReply>(), from = paging.from
    loop {
      page = members.list(from, 1)
      for member in page.items {
        owed = state.account(viewer, member.id).owed()
        if owed == 0 { continue }
        if items.size == paging.limit { return Page { items, next: from } }
        items.push(OwedReply { grower: member.id, name: member.name, owed_liters: owed })
      }

      from = page.next else return Page { items, next: none }
    }
  })
}
