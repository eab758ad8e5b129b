import tasks
import server/scenarios
import /src/scenes {
  column, is_conflict, joined, mill_with_tariff, settled_pool, weights_json, with_server,
}

with scenarios

test "a corrected yield keeps the draws and the fee's terms, and the old figures stay on record" {
  with_server(() => {
    (mill, ann, bo, id) = settled_pool()
    expect mill.operator.draw(id, "s1", ann, "90").status() == 201
    expect mill.manager.set_tariff("9", "90").status() == 200
    expect mill.operator.correct(id, `"yield_liters":170`).status() == 403
    expect is_conflict(mill.manager.correct(id, `"yield_liters":169.99`), "overdraw")
    expect mill.manager.correct(id, `"weights":[]`).status() == 400
    expect mill.manager.correct(id, `"yield_liters":170`).status() == 201
    expect ann.owed() == "0.000" and bo.owed() == "60.000"

    history = mill.operator.client.get("/batches/{id}/corrections")
    expect history.int_at("items.size") == 1 and history.text_at("items.0.reason") == "a misreading"
    expect history.json_at("items.0.replaced.yield_liters") == "180.000"
  })
}

test "a corrected fee is still capped" {
  with_server(() => {
    (mill, ann, _, id) = settled_pool()
    corrected = mill.manager.correct(id, `"tariff":{"liters_per_100_kg":5,"cap_percent":10}`)
    expect corrected.json_at("settlement.fee_liters") == "18.000" and ann.owed() == "97.200"
  })
}

test "a corrected tariff is for that batch alone" {
  with_server(() => {
    (mill, ann, _, id) = settled_pool()
    in_force = ann.client.get("/tariff").body
    waived = `"tariff":{"liters_per_100_kg":0,"cap_percent":0}`
    expect mill.manager.correct(id, waived).json_at("settlement.fee_liters") == "0.000"
    expect ann.client.get("/tariff").body == in_force

    next = mill.operator.batch([mill.accept(ann, "100")]).text_at("id")
    expect mill.operator.record_yield(next, "20").status() == 200
    expect mill.manager.settle(next).json_at("settlement.fee_liters") == "2.000"
  })
}

test "a correction replaces both of a delivery's weights" {
  with_server(() => {
    (mill, ann) = (mill_with_tariff(), joined("ann"))
    fruit = mill.accept(ann, "600")
    (id, path) = (mill.settled([fruit], "100"), "/deliveries/{fruit}")
    both = "\"weights\":[\{\"delivery\":\"{fruit}\",\"accepted_kg\":550,\"rejected_kg\":50}]"
    expect mill.manager.correct(id, both).status() == 201
    corrected = ann.client.get(path)
    expect corrected.json_at("accepted_kg") == "550.000"
    expect corrected.json_at("rejected_kg") == "50.000"
    expect corrected.text_at("weighed.by") == mill.manager.id

    expect mill.manager.correct(id, weights_json([(fruit, 560)])).status() == 201
    expect ann.client.get(path).json_at("rejected_kg") == "0.000"
  })
}

test "weights that were swapped are put right together" {
  with_server(() => {
    (mill, ann, bo) = (mill_with_tariff(), joined("ann"), joined("bo"))
    (anns, bos, loose) = (mill.accept(ann, "600"), mill.accept(bo, "400"), mill.accept(bo, "1"))
    (marta, id) = (mill.manager, mill.settled([anns, bos], "180"))
    expect is_conflict(marta.correct(id, weights_json([(anns, 1), (loose, 2)])), "not_in_batch")
    expect is_conflict(marta.correct(id, weights_json([(anns, 0)])), "already_batched")
    expect marta.correct(id, weights_json([(anns, 1), (anns, 2)])).status() == 400
    expect ann.client.get("/deliveries/{anns}").json_at("accepted_kg") == "600.000"

    expect marta.correct(id, weights_json([(anns, 400), (bos, 600)])).status() == 201
    expect ann.owed() == "64.000" and bo.owed() == "96.000"
    expect ann.client.get("/deliveries/{anns}").json_at("accepted_kg") == "400.000"
  })
}

fn deliveries_json(ids: [Text]) -> Text { "\"deliveries\":{json.encode(copy ids)}" }

test "the wrong delivery can be replaced, unless its grower has drawn on it" {
  with_server(() => {
    (mill, ann, bo, cy) = (mill_with_tariff(), joined("ann"), joined("bo"), joined("cy"))
    (anns, bos, cys) = (mill.accept(ann, "600"), mill.accept(bo, "400"), mill.accept(cy, "400"))
    id = mill.settled([anns, bos], "180")
    replacement = deliveries_json([anns, cys])
    expect mill.operator.draw(id, "s1", bo, "1").status() == 201
    expect is_conflict(mill.manager.correct(id, replacement), "overdraw")
    expect mill.manager.void("s1").status() == 200
    expect mill.manager.correct(id, replacement).status() == 201
    expect cy.owed() == "64.000" and bo.client.get("/balances").int_at("items.size") == 0
    expect bo.client.get("/deliveries/{bos}").text_at("status") == "accepted"
  })
}

test "a batch takes the kind of pressing that its new deliveries asked for" {
  with_server(() => {
    (mill, ann, bo) = (mill_with_tariff(), joined("ann"), joined("bo"))
    pool = [mill.accept(ann, "600"), mill.accept(bo, "400")]
    (anns, bos) = (mill.accept(ann, "500", "own"), mill.accept(bo, "250", "own"))
    (marta, id) = (mill.manager, mill.settled(pool, "180"))
    expect is_conflict(marta.correct(id, deliveries_json([anns, pool[0]])), "mixed_pressing")
    expect marta.correct(id, deliveries_json([anns])).text_at("pressing") == "own"
    expect ann.client.get("/balances").json_at("items.0.fee_liters") == "10.000"
    expect marta.correct(id, deliveries_json([bos])).text_at("pressing") == "own"
    expect bo.client.get("/balances").json_at("items.0.fee_liters") == "5.000"

    // As a pool again, it stops showing its totals.
    expect marta.correct(id, deliveries_json(pool)).text_at("pressing") == "pooled"
    expect bo.owed() == "64.000" and not bo.client.get("/balances").body.contains("180.000")
  })
}

test "a correction can't leave more liters than accepted kilograms, once all of it is made" {
  with_server(() => {
    (mill, ann, bo) = (mill_with_tariff(), joined("ann"), joined("bo"))
    (anns, bos, little) = (mill.accept(ann, "600"), mill.accept(bo, "400"), mill.accept(bo, "179"))
    (marta, id) = (mill.manager, mill.settled([anns, bos], "180"))
    (lighter, before) = (weights_json([(anns, 60), (bos, 40)]), marta.client.get("/batches/{id}"))
    for changes in [`"yield_liters":1800`, lighter, deliveries_json([little])] {
      expect is_conflict(marta.correct(id, changes), "impossible_yield")
    }

    expect marta.client.get("/batches/{id}/corrections").int_at("items.size") == 0
    expect marta.client.get("/batches/{id}").body == before.body
    expect ann.client.get("/deliveries/{anns}").json_at("accepted_kg") == "600.000"

    corrected = marta.correct(id, "\"yield_liters\":18,{lighter}")
    expect corrected.status() == 201 and corrected.json_at("settlement.fee_liters") == "2.000"
    expect ann.owed() == "9.600" and bo.owed() == "6.400"

    // This yield is only possible with the weights that come with it.
    heavier = weights_json([(anns, 600), (bos, 400)])
    expect marta.correct(id, "\"yield_liters\":1000,{heavier}").status() == 201
  })
}

test "a correction that's both an overdraw and impossible is refused as an overdraw" {
  with_server(() => {
    (mill, ann, bo) = (mill_with_tariff(), joined("ann"), joined("bo"))
    (anns, bos) = (mill.accept(ann, "600"), mill.accept(bo, "400"))
    id = mill.settled([anns, bos], "180")
    expect mill.operator.draw(id, "s1", ann, "96").status() == 201
    expect is_conflict(mill.manager.correct(id, weights_json([(anns, 1), (bos, 99)])), "overdraw")
  })
}

test "a batch lists only its own corrections, oldest first" {
  with_server(() => {
    (mill, ann, _, id) = settled_pool()
    other = mill.settled([mill.accept(ann, "50")], "9")
    for (batch, liters) in [(id, 170), (other, 8), (id, 160)] {
      expect mill.manager.correct(batch, "\"yield_liters\":{liters}").status() == 201
    }

    for (batch, replaced) in [(id, "180.000 170.000"), (other, "9.000")] {
      history = mill.operator.client.get("/batches/{batch}/corrections")
      expect column(history, "items", "replaced.yield_liters").join(" ") == replaced
    }

    expect mill.operator.client.get("/batches/nothing/corrections").status() == 404
  })
}

test "of a draw and a correction that would leave it uncovered, only one goes through" {
  with_server(() => {
    (mill, ann, _, id) = settled_pool()
    statuses = simulate(only: [], () => tasks.map_index(2, i => {
      if i == 0 { return mill.operator.draw(id, "s1", ann, "96").status() }
      mill.manager.correct(id, `"yield_liters":170`).status()
    }))

    expect statuses.sorted() == [201, 409]
  })
}

test "whatever fails, a correction is saved whole or not at all" {
  set_time_limit(5m)
  with_server(() => {
    (mill, ann, bo) = (mill_with_tariff(), joined("ann"), joined("bo"))
    (anns, bos) = (mill.accept(ann, "600"), mill.accept(bo, "400"))
    id = mill.settled([anns, bos], "180")
    reply = simulate(() => mill.manager.correct(id, weights_json([(anns, 400), (bos, 600)])))

    weight = ann.client.get("/deliveries/{anns}").json_at("accepted_kg")
    records = mill.operator.client.get("/batches/{id}/corrections").int_at("items.size")
    if reply.end is :status(201) or records > 0 {
      expect records == 1 and weight == "400.000" and bo.owed() == "96.000"
    } else {
      expect weight == "600.000" and bo.owed() == "64.000"
    }
  })
}
