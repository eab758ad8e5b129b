// The route for what a grower gets from each batch.
import json { Json }
import server/http { Request }
import server/verbs { Verbs }
import /src/settlement { Tariff }
import /src/state { Balance, BatchStatus, database, Paging, Pressing, viewer_for }
import /src/units { BatchKg, Oil }
import ./grower { Grower }
import ./paging { Page, PageSize }
import ./queries

pub fn add_routes(edit router: http.Router<Text>) { router.read("GET /balances", list) }

data BalanceReply is Json {
  batch: Text,
  pressing: Pressing,
  status: BatchStatus,
  tariff: Tariff,
  accepted_kg: BatchKg,
  entitled_liters: Oil,
  drawn_liters: Oil,
  owed_liters: Oil,
  yield_liters: Oil?,
  fee_liters: Oil?,
}

fn reply_for(balance: Balance) -> BalanceReply {
  Balance { batch, pressing, status, tariff, share, drawn, totals, .. } = balance
  BalanceReply {
    batch,
    pressing,
    status,
    tariff,
    accepted_kg: share.weight,
    entitled_liters: share.oil,
    drawn_liters: drawn,
    owed_liters: balance.owed(),
    yield_liters: totals?.pressed,
    fee_liters: totals?.fee,
  }
}

data Wanted is http.Query { grower: Text??, from: Text = "", limit: PageSize = 50 }

fn list(by: Grower, request: Request, wanted: Wanted) -> Page<BalanceReply> {
  queries.check_names<Wanted>(request)
  grower = queries.grower_in(wanted.grower, by)
  database.read(request, state => {
    paging = Paging { from: wanted.from, limit: wanted.limit }
    page = state.list_balances(viewer_for(by.caller), grower, paging)
    Page { items: page.items.map(reply_for), next: page.next }
  })
}
