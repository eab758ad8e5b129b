// The routes for the mill's fee, its cap and its minimum.
import error
import server/http { Request, Response }
import server/verbs { Verbs }
import /src/roles { Manager }
import /src/settlement { Tariff }
import /src/state { database }
import ./grower { Grower }

pub fn add_routes(edit router: http.Router<Text>) {
  router.read("GET /tariff", show)

  // allow(mass-assignment): a manager sets all of a tariff's fields.
  router.write("PUT /tariff", set)
}

fn show(_: Grower) -> Tariff {
  database.state().tariff else fail error.not_found("The fee hasn't been set yet.")
}

fn set(manager: Manager, request: Request, tariff: Tariff) -> Response {
  database.write(request, manager, (state, _) => {
    state.tariff = tariff
    http.json_of(200, tariff)
  })
}
