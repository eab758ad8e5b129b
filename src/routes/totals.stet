// The routes for totals over all batches.
import json { Json }
import server/http { Request }
import server/verbs { Verbs }
import /src/state { database, viewer_for }
import /src/units { Kg, Liters }
import ./grower { Grower }

pub fn add_routes(edit router: http.Router<Text>) { router.read("GET /account", show_account) }

data AccountReply is Json {
  accepted_kg: Kg,
  entitled_liters: Liters,
  drawn_liters: Liters,
  owed_liters: Liters,
  owed_own_liters: Liters,
  owed_pooled_liters: Liters,
}

data WantedAccount is http.Query { grower: Text? }

fn show_account(by: Grower, request: Request, wanted: WantedAccount) -> AccountReply {
  account = database.read(request, state => state.account(viewer_for(by.caller), wanted.grower))
  AccountReply {
    accepted_kg: account.accepted,
    entitled_liters: account.entitled,
    drawn_liters: account.drawn,
    owed_liters: account.owed(),
    owed_own_liters: account.owed_own,
    owed_pooled_liters: account.owed_pooled,
  }
}
