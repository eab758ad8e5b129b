import json
import server/scenarios
import /src/scenes { crash, is_conflict, joined, mill_with_tariff, with_server }

with scenarios

test "an idempotency key takes one collection, whose repeat goes by the books as they now are" {
  with_server(() => {
    (mill, cy) = (mill_with_tariff(), joined("cy"))
    ((first, _), otto) = (mill.two_batches_for(cy), mill.operator.with_key("k"))
    expect otto.collect("c1", cy, "150").status() == 201
    expect is_conflict(otto.collect("c2", cy, "150"), "key_reused")
    expect is_conflict(otto.collect("c1", cy, "15"), "key_reused")
    expect mill.operator.client.get("/collections/c2").status() == 404

    expect mill.manager.close(first).status() == 200
    expect otto.collect("c1", cy, "150").status() == 200
    expect mill.manager.void_collection("c1", "true").status() == 200
    crash()
    expect is_conflict(otto.collect("c1", cy, "150"), "voided")
    expect cy.figures("/account", ["drawn_liters", "owed_liters"]) == ["18.000", "160.000"]
  })
}

test "a slip's case matters, and slips, amounts and reasons have their limits" {
  with_server(() => {
    (mill, cy) = (mill_with_tariff(), joined("cy"))
    ((_, second), otto, marta) = (mill.two_batches_for(cy), mill.operator, mill.manager.client)
    for slip in ["A1", "a1"] { expect otto.draw(second, slip, cy, "1").status() == 201 }
    expect otto.collect("s".repeat(64), cy, "1").status() == 201
    expect otto.collect("s".repeat(65), cy, "1").status() == 400
    expect otto.draw(second, "s".repeat(65), cy, "1").status() == 400

    expect otto.draw(second, "b1", cy, "100000000.001").status() == 400
    expect is_conflict(otto.collect("b1", cy, "100000000.001"), "overdraw")

    expect marta.post("/draws/A1/void", `{"reason":"a typo","keep_closed":true}`).status() == 400
    for (letters, status) in [(501, 400), (500, 200)] {
      body = json.object().put("reason", "é".repeat(letters)).finish()
      expect marta.post("/draws/A1/void", body).status() == status
    }

    expect cy.figures("/account", ["drawn_liters", "owed_liters"]) == ["2.000", "176.000"]
  })
}
