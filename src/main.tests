// Tests of the whole server. Those for one group of routes are beside it, in routes/.
import json
import server/access_test { Customer }
import server/request_search
import server/scenarios
import ./scenes { Mill, joined, logged_in, open_mill, weights_json, with_server }

with scenarios

fn with_mill(scene: fn()) {
  with_server(() => {
    _ = open_mill()
    scene()
  })
}

// The next two tests find each route by themselves, and start from the requests that this sends.
fn set_up_grower(name: Str) -> Customer {
  passwords =
    json.object().put("old_password", "{name} password").put("password", "{name} password")
  (newcomer, manager, operator) = (joined(name), logged_in("marta"), logged_in("otto"))
  expect newcomer.client.post("/password", passwords.finish()).status() == 200
  expect manager.give_password(newcomer, "{name} password").status() == 200
  (grower, spare) = (logged_in(name), logged_in(name).client)
  mill = Mill { owner: logged_in("olga"), manager, operator }
  expect manager.appoint(grower, "grower").status() == 200
  waiting = grower.deliver("pooled")
  expect grower.client.put("/deliveries/{waiting}/pressing", `{"pressing":"own"}`).status() == 200

  // The operator's part comes first, since the access test can only try a request that works once
  // as someone whom the set-up is done with.
  fruit = [mill.accept(grower, "3"), mill.accept(grower, "2")]
  mistake = operator.batch(fruit).text_at("id")
  expect operator.client.delete("/batches/{mistake}").status() == 204
  batch = operator.batch(fruit).text_at("id")
  dry = operator.batch([mill.accept(grower, "1")]).text_at("id")
  expect operator.record_yield(batch, "2").status() == 200
  expect operator.record_yield(dry, "0").status() == 200

  expect manager.set_tariff("2", "15").status() == 200
  expect manager.settle(batch).status() == 200
  expect manager.draw(batch, "{name}-1", grower, "1").status() == 201
  expect manager.draw(batch, "{name}-2", grower, "0.5").status() == 201
  expect manager.void("{name}-2").status() == 200
  expect manager.collect("{name}-3", grower, "0.1", "pooled").status() == 201
  expect manager.collect("{name}-4", grower, "0.1").status() == 201
  expect manager.void_collection("{name}-4").status() == 200
  expect manager.correct(batch, `"yield_liters":3`).status() == 201
  expect manager.correct(batch, weights_json([(fruit[0], 2), (fruit[1], 4)])).status() == 201
  expect manager.settle(dry).status() == 200 and manager.close(dry).status() == 200
  Customer {
    people: [grower.client],
    staff: [manager.client, operator.client],
    staff_only: [
      "/members/*", "/deliveries/:id/weight", "/batches/*", "/draws/:slip/void", "/collections",
      "/collections/:slip/void", "/stock", "/stock/owed",
    ],
    refused: [
      (operator.client, "PUT /members/:id/role"),
      (operator.client, "PUT /members/:id/password"),
      (operator.client, "PUT /tariff"),
      (grower.client, "PUT /tariff"),
      (grower.client, "POST /collections"),
      (operator.client, "POST /batches/:id/settle"),
      (operator.client, "POST /batches/:id/close"),
      (operator.client, "POST /batches/:id/corrections"),
      (operator.client, "POST /draws/:slip/void"),
      (operator.client, "POST /collections/:slip/void"),
    ],
    leavers: [(spare, spare.new_request("POST", "/logout", ""))],
  }
}

test "each route keeps growers apart" {
  set_time_limit(5m)
  access_test.run(with_mill, set_up_grower)
}

test "no sequence of requests breaks a rule" (seed: request_search.Seed) {
  set_time_limit(5m)
  request_search.run(with_mill, seed, set_up_grower)
}
