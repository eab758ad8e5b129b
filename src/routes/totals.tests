import server/scenarios { Reply }
import /src/scenes { Harvest, Mill, Person, harvest, joined, open_mill, with_server }

with scenarios

// The kilograms, and then the liters that are entitled, drawn, owed, owed as own and owed as
// pooled.
fn Person.account(self, query: Str = "") -> List<Text> {
  @figures("/account{query}", [
    "accepted_kg", "entitled_liters", "drawn_liters", "owed_liters", "owed_own_liters",
    "owed_pooled_liters",
  ])
}

// The liters of yield and of fees, and those that are drawn, owed and unsettled.
fn Mill.stock(self) -> List<Text> {
  @operator.figures("/stock", [
    "yield_liters", "fee_liters", "drawn_liters", "owed_liters", "unsettled_liters",
  ])
}

fn names_and_debts(page: Reply) -> List<Text> {
  List.filled_by(page.int_at("items.size"), at => {
    "{page.text_at("items.{at}.name")} {page.json_at("items.{at}.owed_liters")}"
  })
}

fn Mill.owed(self) -> List<Text> { names_and_debts(@operator.client.get("/stock/owed")) }

test "an account adds up a grower's settled and closed batches" {
  with_server(() => {
    Harvest { mill, ann, bob, b, .. } = harvest()
    expect ann.account() == ["1400.000", "221.450", "0.000", "221.450", "80.000", "141.450"]
    expect bob.account() == ["1100.000", "170.050", "0.000", "170.050", "0.000", "170.050"]
    expect mill.operator.collect("s1", ann, "200").status() == 201
    expect mill.manager.close(b).status() == 200
    expect ann.account() == ["1400.000", "221.450", "200.000", "21.450", "0.000", "21.450"]
    expect bob.account() == ["1100.000", "170.050", "0.000", "170.050", "0.000", "170.050"]
  })
}

test "accounts and the stock leave out voided draws and replaced settlements" {
  with_server(() => {
    Harvest { mill, ann, c, .. } = harvest()
    expect mill.operator.collect("s1", ann, "200").status() == 201
    expect mill.manager.void_collection("s1").status() == 200
    expect mill.manager.correct(c, `"yield_liters":90`).status() == 201
    expect ann.account() == ["1400.000", "198.950", "0.000", "198.950", "80.000", "118.950"]
    expect mill.stock() == ["360.000", "43.500", "0.000", "316.500", "30.000"]
  })
}

test "growers see only their own account, and someone with no batches gets zeros" {
  with_server(() => {
    Harvest { mill, ann, bob, .. } = harvest()
    anns = "?grower={ann.id}"
    expect bob.client.get("/account{anns}").status() == 403
    expect ann.account(anns) == ann.account() and mill.operator.account(anns) == ann.account()

    zeros = List<Text>.filled(6, "0.000")
    expect joined("cy").account() == zeros
    expect mill.operator.account() == zeros
    expect mill.operator.client.get("/account?grower=nobody").status() == 404
  })
}

test "the stock says where the mill's oil has gone, and only to staff" {
  with_server(() => {
    Harvest { mill, ann, bob, b, d, .. } = harvest()
    expect mill.stock() == ["441.500", "50.000", "0.000", "391.500", "30.000"]
    expect mill.owed() == ["ann 221.450", "bob 170.050"]
    expect mill.operator.client.get("/stock/owed").text_at("items.1.grower") == bob.id
    for path in ["/stock", "/stock/owed"] { expect ann.client.get(path).status() == 403 }

    expect mill.operator.collect("s1", ann, "200").status() == 201
    expect mill.manager.close(b).status() == 200
    expect mill.stock() == ["441.500", "50.000", "200.000", "191.500", "30.000"]
    expect mill.manager.settle(d).status() == 200
    expect mill.stock() == ["471.500", "54.000", "200.000", "217.500", "0.000"]
  })
}

test "a grower who has taken all of their oil isn't listed as owed" {
  with_server(() => {
    Harvest { mill, ann, bob, a, .. } = harvest()
    expect mill.operator.draw(a, "d1", ann, "90").status() == 201
    expect mill.operator.collect("s1", ann, "10", "pooled").status() == 201
    expect mill.operator.collect("s2", bob, "170.05").status() == 201
    expect mill.owed() == ["ann 121.450"]
  })
}

test "those who are owed are paged in the order that they joined" {
  with_server(() => {
    mill = open_mill()
    expect mill.owed() == [] and mill.stock() == ["0.000", "0.000", "0.000", "0.000", "0.000"]
    expect mill.manager.set_tariff("2", "15").status() == 200
    [zoe, _, max, amy, _] =
      ["zoe", "idle", "max", "amy", "late"].map(name => joined(name)) else panic("there are five")
    _ = mill.settled([amy, max, zoe, mill.operator].map(one => mill.accept(one, "100")), "48")
    first = mill.operator.client.get("/stock/owed?limit=2")
    expect names_and_debts(first) == ["otto 10.200", "zoe 10.200"]

    // Nobody is skipped when an earlier page shrinks, and a full last page has no `next`.
    expect mill.operator.collect("s1", zoe, "10.2").status() == 201
    last = mill.operator.client.get("/stock/owed?limit=2&from={first.text_at("next")}")
    expect names_and_debts(last) == ["max 10.200", "amy 10.200"] and last.json_at("next") == "null"
    expect mill.operator.client.get("/stock/owed?limit={each(0, 201)}").status() == 400
  })
}
