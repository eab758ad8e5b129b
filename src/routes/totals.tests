import server/scenarios { Reply }
import /src/scenes { Harvest, Person, harvest, joined, with_server }
import /src/units { Liters }

with scenarios

fn amounts(reply: Reply, fields: [Str]) -> List<Liters> {
  fields.map(field => Liters.read(reply.json_at(field)) else panic("{field} is an amount"))
}

// The kilograms, and then the liters that are entitled, drawn, owed, owed as own and owed as
// pooled.
fn Person.account(self, query: Str = "") -> List<Liters> {
  amounts(@client.get("/account{query}"), [
    "accepted_kg", "entitled_liters", "drawn_liters", "owed_liters", "owed_own_liters",
    "owed_pooled_liters",
  ])
}

test "an account adds up a grower's settled and closed batches" {
  with_server(() => {
    Harvest { mill, ann, bob, b, .. } = harvest()
    expect ann.account() == [1400, 221.45, 0, 221.45, 80, 141.45]
    expect bob.account() == [1100, 170.05, 0, 170.05, 0, 170.05]
    expect mill.operator.collect("s1", ann, "200").status() == 201
    expect mill.manager.close(b).status() == 200
    expect ann.account() == [1400, 221.45, 200, 21.45, 0, 21.45]
    expect bob.account() == [1100, 170.05, 0, 170.05, 0, 170.05]
  })
}

test "an account leaves out voided draws and replaced settlements" {
  with_server(() => {
    Harvest { mill, ann, c, .. } = harvest()
    expect mill.operator.collect("s1", ann, "200").status() == 201
    expect mill.manager.void_collection("s1").status() == 200
    expect mill.manager.correct(c, `"yield_liters":90`).status() == 201
    expect ann.account() == [1400, 198.95, 0, 198.95, 80, 118.95]
  })
}

test "growers see only their own account, and someone with no batches gets zeros" {
  with_server(() => {
    Harvest { mill, ann, bob, .. } = harvest()
    anns = "?grower={ann.id}"
    expect bob.client.get("/account{anns}").status() == 403
    expect ann.account(anns) == ann.account() and mill.operator.account(anns) == ann.account()

    zeros = List.filled(6, Liters(0))
    expect joined("cy").account() == zeros
    expect mill.operator.account() == zeros and mill.operator.account("?grower=nobody") == zeros
  })
}
