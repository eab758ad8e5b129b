// The books of an olive mill, as an HTTP service. routes/ has the handlers, and state.stet and
// its parts have the stored data. NOTES.md lists the rules that must always hold.

import cores
import settings
import system
import server/auth
import server/config
import server/http
import server/members
import server/saved_state
import ./roles { Role }
import ./routes/balances
import ./routes/batches
import ./routes/collections
import ./routes/corrections
import ./routes/deliveries
import ./routes/draws
import ./routes/membership
import ./routes/tariff
import ./routes/totals
import ./state { database }

// No request makes anyone an owner.
claim before members.set_role(_, _, rank, _, _) { rank <= 2 }

fn add_routes(edit router: http.Router<Text>) {
  membership.add_routes(edit router)
  deliveries.add_routes(edit router)
  tariff.add_routes(edit router)
  batches.add_routes(edit router)
  balances.add_routes(edit router)
  draws.add_routes(edit router)
  collections.add_routes(edit router)
  corrections.add_routes(edit router)
  totals.add_routes(edit router)
  router.health("/healthz", () => true)
}

fn sign_in(request: http.SignInRequest) -> auth.SignIn<Text> {
  members.identify_caller(request, database.members())
}

pub fn main() {
  system.private_file_modes()  // so that this machine's other users can't read what it saves
  host = settings.host("HOST") else "127.0.0.1"
  port = settings.port("PORT") else 8080
  http_config = http.Config {
    max_body: 65_536,
    logged_params: ["id", "slip"],
    staff_role: Role.manager.rank,
  }

  // Check the settings first, since opening the data may upgrade it, and that can't be undone.
  http_config.validate(host)
  with saved_state.Store = database.open() {
    owner_rank = roles.new_owner_rank(database.members())
    members.add_admin_from_env("OWNER_NAME", "OWNER_PASSWORD", database, role: owner_rank)
    cores.each(config.core_count(port), _ => {
      http.serve(
        host,
        port,
        http_config,
        sign_in,
        http.coded_errors,
        add_routes,
        store: database.upkeep(),
      )
    })
  }
}
