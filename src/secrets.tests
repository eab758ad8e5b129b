// Each test plays a scene with and without something that concerns Ann, and fails if Bo or a
// stranger is then sent anything different, by any route.
import server/scenarios { Reply, anonymous }
import server/two_worlds
import ./scenes { Mill, Person, joined, mill_with_tariff, weights_json, with_server }

with scenarios

// Ann and Bo share a settled pool, and each has drawn on it. Ann also has a settled batch with Cy,
// one of her own that's only pressed, and fruit that's in neither. Bo has fruit waiting too.
data Scene {
  mill: Mill,
  ann: Person,
  bo: Person,
  shared_pool: Text,
  anns_in_pool: Text,
  cys_in_pool: Text,
  other_pool: Text,
  unsettled: Text,
  weighed: Text,
  unweighed: Text,
}

fn set_scene() -> Scene {
  (mill, ann, bo, cy) = (mill_with_tariff(), joined("ann"), joined("bo"), joined("cy"))
  (anns_in_pool, cys_in_pool) = (mill.accept(ann, "500"), mill.accept(cy, "100"))
  shared_pool = mill.settled([anns_in_pool, mill.accept(bo, "400"), cys_in_pool], "180")
  other_pool = mill.settled([mill.accept(ann, "70"), mill.accept(cy, "30")], "22")
  unsettled = mill.operator.batch([mill.accept(ann, "90", "own")]).text_at("id")
  expect mill.operator.record_yield(unsettled, "17").status() == 200
  expect mill.operator.draw(shared_pool, "anns-1", ann, "5").status() == 201
  expect mill.operator.draw(shared_pool, "bos-1", bo, "3").status() == 201
  expect mill.operator.collect("anns-3", ann, "2").status() == 201
  expect mill.operator.collect("bos-2", bo, "2").status() == 201
  (weighed, unweighed) = (mill.accept(ann, "45"), ann.deliver("pooled"))
  Scene {
    mill,
    ann,
    bo,
    shared_pool,
    anns_in_pool,
    cys_in_pool,
    other_pool,
    unsettled,
    weighed,
    unweighed,
  }
}

// Bo sends the writes whose arguments two_worlds can't make up.
fn Scene.pry(self) {
  for id in [@bo.deliver("own"), @unweighed, @weighed, @anns_in_pool] {
    _ = @bo.client.put("/deliveries/{id}/pressing", `{"pressing":"pooled"}`)
    _ = @bo.client.delete("/deliveries/{id}")
  }

  for slip in ["anns-1", "anns-2", "anns-3"] { _ = @bo.client.get("/collections/{slip}") }
  _ = @bo.client.get("/account?grower={@ann.id}")
  _ = @bo.deliver("own")
  for client in [@bo.client, anonymous()] {
    _ = client.post("/password", `{"old_password":"a wrong guess","password":"green olives"}`)
  }
}

fn expect_hidden(secret: concurrent fn(Scene) -> Reply) {
  two_worlds.run(with_server, worlds => {
    scene = set_scene()
    reply = worlds.secretly(
      owner: scene.ann.client,
      outsiders: [scene.bo.client, anonymous()],
      () => secret(scene),
    )
    expect reply.status() < 300
    scene.pry()
    worlds.also_get(["/deliveries?limit=1", "/balances?limit=1", "/draws?limit=1"])
  })
}

test "no other grower can tell that Ann has delivered" {
  set_time_limit(5m)
  expect_hidden(scene => scene.ann.client.post("/deliveries", `{"pressing":"pooled"}`))
}

test "no other grower can tell that Ann has withdrawn a delivery" {
  set_time_limit(5m)
  expect_hidden(scene => scene.ann.client.delete("/deliveries/{scene.unweighed}"))
}

test "no other grower can tell that Ann's fruit was weighed" {
  set_time_limit(5m)
  expect_hidden(scene => scene.mill.operator.weigh(scene.unweighed, "321"))
}

test "no other grower can tell that Ann's fruit was put in a batch" {
  set_time_limit(5m)
  expect_hidden(scene => scene.mill.operator.batch([scene.weighed]))
}

test "nobody can tell that a batch which they aren't in was settled" {
  set_time_limit(5m)
  expect_hidden(scene => scene.mill.manager.settle(scene.unsettled))
}

test "nobody can tell that a batch which they aren't in was corrected" {
  set_time_limit(5m)
  expect_hidden(
    scene => scene.mill.manager.correct(
      scene.other_pool,
      `"yield_liters":30,"tariff":{"liters_per_100_kg":1,"cap_percent":5}`,
    )
  )
}

test "nobody else in a pool can tell that Ann has drawn" {
  set_time_limit(5m)
  expect_hidden(scene => scene.mill.operator.draw(scene.shared_pool, "anns-2", scene.ann, "10"))
}

test "nobody else in a pool can tell that Ann's draw was voided" {
  set_time_limit(5m)
  expect_hidden(scene => scene.mill.manager.void("anns-1"))
}

test "no other grower can tell that Ann has collected from several batches" {
  set_time_limit(5m)
  expect_hidden(scene => scene.mill.operator.collect("anns-2", scene.ann, "80"))
}

test "no other grower can tell that Ann's collection was voided" {
  set_time_limit(5m)
  expect_hidden(scene => scene.mill.manager.void_collection("anns-3"))
}

// The pool weighs what it did, so Bo's share stays the same.
test "nobody else in a pool can tell that a correction moved weight from Ann to Cy" {
  set_time_limit(5m)
  expect_hidden(scene => {
    weights = [(scene.anns_in_pool, 350), (scene.cys_in_pool, 250)]
    scene.mill.manager.correct(scene.shared_pool, weights_json(weights))
  })
}

// The pool's weight and its yield both double, so Bo still gets 64 liters.
test "a pool's yield and weight don't show, when a grower's share is the same" {
  set_time_limit(5m)
  expect_hidden(scene => {
    weights = weights_json([(scene.anns_in_pool, 1_500)])
    scene.mill.manager.correct(scene.shared_pool, "\"yield_liters\":360,{weights}")
  })
}
