// Tests of the whole server. Those for one group of routes are beside it, in routes/.
import server/access_test { Customer }
import server/request_search
import server/scenarios
import ./scenes { join, log_in, with_server }

with scenarios

// The next two tests find each route by themselves, and start from the requests that this sends.
fn set_up_grower(name: Str) -> Customer {
  (grower, spare) = (join(name), log_in(name).client)
  Customer { people: [grower.client], leavers: [(spare, spare.new_request("POST", "/logout", ""))] }
}

test "each route keeps growers apart" {
  set_time_limit(5m)
  access_test.run(with_server, set_up_grower)
}

test "no sequence of requests breaks a rule" (seed: request_search.Seed) {
  request_search.run(with_server, seed, set_up_grower)
}
