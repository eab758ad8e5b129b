import tasks
import server/scenarios
import /src/scenes { is_conflict, joined, open_mill, settled_pool, with_server }

with scenarios

test "a voided draw is owed again, stays on record, and can't come back" {
  with_server(() => {
    (mill, ann, _, id) = settled_pool()
    expect mill.operator.draw(id, "s1", ann, "90").status() == 201
    expect mill.operator.void("s1").status() == 403
    expect mill.manager.client.post("/draws/s1/void", `{"reason":" "}`).status() == 400
    expect mill.manager.void("s2").status() == 404
    expect mill.manager.void("s1").text_at("voided.recorded.by") == mill.manager.id
    expect is_conflict(mill.manager.void("s1"), "voided")
    expect is_conflict(mill.operator.draw(id, "s1", ann, "90"), "voided")
    expect ann.owed() == "96.000"
    expect ann.client.get("/draws").text_at("items.0.voided.reason") == "a typing mistake"
  })
}

test "a draw can't be voided while its batch is being closed" {
  with_server(() => {
    (mill, ann, bo, id) = settled_pool()
    expect mill.operator.draw(id, "s1", ann, "96").status() == 201
    expect mill.operator.draw(id, "s2", bo, "64").status() == 201
    replies = simulate(only: [], () => tasks.map_index(2, i => {
      if i == 0 { mill.manager.close(id) } else { mill.owner.void("s1") }
    }))

    if replies[0].status() == 200 {
      expect is_conflict(replies[1], "closed") and ann.owed() == "0.000"
    } else {
      expect is_conflict(replies[0], "oil_owed") and ann.owed() == "96.000"
    }
  })
}

test "a corrected yield keeps the draws and the fee's terms, and the old figures stay on record" {
  with_server(() => {
    (mill, ann, bo, id) = settled_pool()
    expect mill.operator.draw(id, "s1", ann, "90").status() == 201
    expect mill.manager.set_tariff("9", "90").status() == 200
    expect mill.operator.correct(id, `"yield_liters":170`).status() == 403
    expect is_conflict(mill.manager.correct(id, `"yield_liters":169.99`), "overdraw")
    expect mill.manager.correct(id, `"weights":[]`).status() == 400
    expect mill.manager.correct(id, `"yield_liters":170`).status() == 201
    expect ann.owed() == "0.000" and bo.owed() == "60.000"

    history = mill.operator.client.get("/batches/{id}/corrections")
    expect history.int_at("items.size") == 1 and history.text_at("items.0.reason") == "a misreading"
    expect history.json_at("items.0.replaced.yield_liters") == "180.000"
  })
}

test "a corrected fee is still capped" {
  with_server(() => {
    (mill, ann, _, id) = settled_pool()
    corrected = mill.manager.correct(id, `"tariff":{"liters_per_100_kg":5,"cap_percent":10}`)
    expect corrected.json_at("settlement.fee_liters") == "18.000" and ann.owed() == "97.200"
  })
}

fn weights_json(weights: [(Text, Int)]) -> Text {
  items = weights.map(((id, kg)) => "\{\"delivery\":\"{id}\",\"accepted_kg\":{kg}}")
  "\"weights\":[{items.join(",")}]"
}

test "weights that were swapped are put right together" {
  with_server(() => {
    (mill, ann, bo) = (open_mill(), joined("ann"), joined("bo"))
    (anns, bos, loose) = (mill.accept(ann, "600"), mill.accept(bo, "400"), mill.accept(bo, "1"))
    (marta, id) = (mill.manager, mill.settled([anns, bos], "180"))
    expect is_conflict(marta.correct(id, weights_json([(anns, 1), (loose, 2)])), "not_in_batch")
    expect is_conflict(marta.correct(id, weights_json([(anns, 0)])), "already_batched")
    expect marta.correct(id, weights_json([(anns, 1), (anns, 2)])).status() == 400
    expect ann.client.get("/deliveries/{anns}").json_at("accepted_kg") == "600.000"

    expect marta.correct(id, weights_json([(anns, 400), (bos, 600)])).status() == 201
    expect ann.owed() == "64.000" and bo.owed() == "96.000"
    expect ann.client.get("/deliveries/{anns}").json_at("accepted_kg") == "400.000"
  })
}

test "the wrong delivery can be replaced, unless its grower has drawn on it" {
  with_server(() => {
    (mill, ann, bo, cy) = (open_mill(), joined("ann"), joined("bo"), joined("cy"))
    (anns, bos, cys) = (mill.accept(ann, "600"), mill.accept(bo, "400"), mill.accept(cy, "400"))
    id = mill.settled([anns, bos], "180")
    replacement = "\"deliveries\":{json.encode([anns, cys])}"
    expect mill.operator.draw(id, "s1", bo, "1").status() == 201
    expect is_conflict(mill.manager.correct(id, replacement), "overdraw")
    expect mill.manager.void("s1").status() == 200
    expect mill.manager.correct(id, replacement).status() == 201
    expect cy.owed() == "64.000" and bo.client.get("/balances").int_at("items.size") == 0
    expect bo.client.get("/deliveries/{bos}").text_at("status") == "accepted"
  })
}

test "of a draw and a correction that would leave it uncovered, only one goes through" {
  with_server(() => {
    (mill, ann, _, id) = settled_pool()
    statuses = simulate(only: [], () => tasks.map_index(2, i => {
      if i == 0 { return mill.operator.draw(id, "s1", ann, "96").status() }
      mill.manager.correct(id, `"yield_liters":170`).status()
    }))

    expect statuses.sorted() == [201, 409]
  })
}
