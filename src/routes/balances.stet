// The route for what a grower gets from each batch.
import json { Json }
import server/http { Request }
import server/verbs { Verbs }
import /src/paging { Page, Paging, page_of }
import /src/settlement { Tariff }
import /src/state { Balance, BatchStatus, Pressing, database, viewer_for }
import /src/units { BatchKg, Oil }
import ./grower { Grower }
import ./queries { GrowerQuery }

pub fn add_routes(edit router: http.Router<Text>) { router.read("GET /balances", list) }

data BalanceReply is Json {
  batch: Text,
  pressing: Pressing,
  status: BatchStatus,
  tariff: Tariff,
  accepted_kg: BatchKg,
  entitled_liters: Oil,
  drawn_liters: Oil,
  owed_liters: Oil,
  yield_liters: Oil?,
  fee_liters: Oil?,
}

fn reply_for(balance: Balance) -> BalanceReply {
  Balance { batch, pressing, status, tariff, share, drawn, totals, .. } = balance
  BalanceReply {
    batch,
    pressing,
    status,
    tariff,
    accepted_kg: share.weight,
    entitled_liters: share.oil,
    drawn_liters: drawn,
    owed_liters: balance.owed(),
    yield_liters: totals?.pressed,
    fee_liters: totals?.fee,
  }
}

fn list(by: Grower, request: Request, query: GrowerQuery<Paging>) -> Page<BalanceReply> {
  (grower, paging) = query.checked(by, request)
  database.read(request, state => {
    page_of(state.list_balances(viewer_for(by.caller), grower, paging), reply_for)
  })
}
