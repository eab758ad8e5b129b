import json
import tasks
import server/scenarios { Reply, day, wait }
import /src/scenes {
  Harvest, Person, column, crash, harvest, is_conflict, joined, mill_with_tariff, with_server,
}

with scenarios

fn parts_of(reply: Reply) -> List<(Text, Text)> {
  List.filled_by(reply.int_at("parts.size"), at => {
    (reply.text_at("parts.{at}.batch"), reply.json_at("parts.{at}.liters"))
  })
}

test "a collection empties the batches in the order that they were made" {
  with_server(() => {
    Harvest { mill, ann, a, b, c, .. } = harvest()
    reply = mill.operator.collect("s1", ann, "200")
    expect reply.status() == 201
    expect parts_of(reply) == [(a, "96.000"), (b, "80.000"), (c, "24.000")]
    expect reply.text_at("slip") == "s1" and reply.text_at("grower") == ann.id
    expect reply.json_at("liters") == "200.000" and reply.text_at("recorded.by") == mill.operator.id
    expect reply.json_at("pressing") == "null" and reply.json_at("voided") == "null"
    expect ann.debts() == ["0.000", "0.000", "21.450"]

    var from = ""
    for (batch, liters) in parts_of(reply) {
      page = ann.client.get("/draws?limit=1&from={from}")
      expect page.int_at("items.size") == 1 and page.text_at("items.0.slip") == "s1"
      expect page.text_at("items.0.batch") == batch and page.json_at("items.0.liters") == liters
      if batch == c { expect page.json_at("next") == "null" } else { from = page.text_at("next") }
    }

    from_c = mill.operator.client.get("/batches/{c}/draws")
    expect from_c.int_at("items.size") == 1 and from_c.json_at("items.0.liters") == "24.000"
  })
}

test "a collection is refused if those batches owe less, and its slip stays free" {
  with_server(() => {
    Harvest { mill, ann, bob, a, c, .. } = harvest()
    for (grower, liters, pressing, owed) in [
      (ann, "221.451", "", "221.450"),
      (ann, "141.451", "pooled", "141.450"),
      (ann, "80.001", "own", "80.000"),
      (bob, "1", "own", "0.000"),
      (Person { ..bob, id: "nobody" }, "1", "", "0.000"),
    ] {
      refusal = mill.operator.collect("s1", grower, liters, pressing)
      expect is_conflict(refusal, "overdraw") and refusal.contains(" {owed} liters")
    }

    expect mill.operator.draw(a, "d1", ann, "90").status() == 201
    reply = mill.operator.collect("s1", ann, "10", "pooled")
    expect reply.status() == 201 and reply.text_at("pressing") == "pooled"
    expect parts_of(reply) == [(a, "6.000"), (c, "4.000")]

    // A batch that has been emptied gives no part.
    expect parts_of(mill.operator.collect("s2", ann, "1", "pooled")) == [(c, "1.000")]
  })
}

test "a collection needs an amount, a slip and a kind of pressing that exists" {
  with_server(() => {
    Harvest { mill, ann, .. } = harvest()
    otto = mill.operator
    for liters in ["0", "-1", "0.0001"] { expect otto.collect("s1", ann, liters).status() == 400 }
    for slip in ["", "s1 ", "a/b"] { expect otto.collect(slip, ann, "1").status() == 400 }
    expect otto.collect("s1", ann, "1", "cold").status() == 400
  })
}

test "a collection that's sent again keeps its parts, whatever has happened since" {
  with_server(() => {
    Harvest { mill, ann, bob, a, c, .. } = harvest()
    otto = mill.operator
    first = otto.collect("s1", ann, "200")
    expect parts_of(otto.collect("s2", bob, "64")) == [(a, "64.000")]
    expect mill.manager.close(a).status() == 200
    expect otto.collect("s1", ann, "200").body == first.body
    expect mill.manager.correct(c, `"yield_liters":271.5`).status() == 201
    crash()
    wait(day * 3)
    again = mill.manager.collect("s1", ann, "200")
    expect again.status() == 200 and again.body == first.body
    expect ann.debts() == ["0.000", "0.000", "51.450"]
  })
}

test "a collection stays as it was when a correction changes its batch's kind of pressing" {
  with_server(() => {
    (mill, ann) = (mill_with_tariff(), joined("ann"))
    (otto, pool) = (mill.operator, mill.settled([mill.accept(ann, "1000")], "180"))
    recorded = otto.collect("s1", ann, "60", "pooled")
    expect recorded.status() == 201
    own = mill.accept(ann, "1000", "own")
    expect mill.manager.correct(pool, "\"deliveries\":[\"{own}\"]").status() == 201
    expect ann.figures("/account", ["owed_own_liters", "owed_pooled_liters"])
      == ["100.000", "0.000"]
    expect ann.client.get("/collections/s1").body == recorded.body
    again = otto.collect("s1", ann, "60", "pooled")
    expect again.status() == 200 and again.body == recorded.body
    expect is_conflict(otto.collect("s2", ann, "1", "pooled"), "overdraw")
  })
}

test "draws and collections share one series of slips" {
  with_server(() => {
    Harvest { mill, ann, bob, a, .. } = harvest()
    otto = mill.operator
    expect otto.collect("s1", ann, "200").status() == 201
    expect is_conflict(otto.collect("s1", ann, "199"), "slip_reused")
    expect is_conflict(otto.collect("s1", ann, "200", "pooled"), "slip_reused")
    expect is_conflict(otto.collect("s1", bob, "200"), "slip_reused")
    expect is_conflict(otto.draw(a, "s1", ann, "96"), "slip_reused")
    expect is_conflict(mill.manager.void("s1"), "part_of_collection")

    // Each of these would take just what the other did.
    expect otto.collect("s2", bob, "5").status() == 201
    expect is_conflict(otto.draw(a, "s2", bob, "5"), "slip_reused")
    expect otto.draw(a, "d1", bob, "5").status() == 201
    expect is_conflict(otto.collect("d1", bob, "5"), "slip_reused")
    expect otto.client.get("/collections/d1").status() == 404

    expect mill.manager.void("d1").status() == 200
    expect is_conflict(otto.collect("d1", bob, "5"), "voided")
  })
}

test "a collection is shown only to staff and to its grower" {
  with_server(() => {
    Harvest { mill, ann, bob, .. } = harvest()
    expect ann.collect("s1", ann, "200").status() == 403
    recorded = mill.operator.collect("s1", ann, "200")
    for viewer in [ann, mill.operator] {
      shown = viewer.client.get("/collections/s1")
      expect shown.status() == 200 and shown.body == recorded.body
    }

    (hidden, unused) = (bob.client.get("/collections/s1"), bob.client.get("/collections/s2"))
    expect hidden.status() == 404 and hidden.body == unused.body
  })
}

test "simultaneous collections never add up to more than is owed, or count twice" {
  with_server(() => {
    Harvest { mill, ann, bob, .. } = harvest()
    anns = tasks.map_index(20, i => mill.operator.collect("a{i}", ann, "50").status())
    expect anns.count(status => status == 201) == 4 and anns.count(status => status == 409) == 16
    expect ann.debts() == ["0.000", "0.000", "21.450"]

    bobs = tasks.map_index(20, _ => mill.operator.collect("b", bob, "100").status())
    expect bobs.count(status => status == 201) == 1 and bobs.count(status => status == 200) == 19
    expect bob.debts() == ["0.000", "70.050"]
  })
}

// ## Voiding

test "a manager voids a whole collection, which lets its batches be corrected" {
  with_server(() => {
    Harvest { mill, ann, a, c, .. } = harvest()
    (otto, marta) = (mill.operator, mill.manager)
    first = otto.collect("s1", ann, "200")
    expect is_conflict(marta.correct(c, `"yield_liters":90`), "overdraw")
    expect otto.void_collection("s1").status() == 403
    expect marta.client.post("/collections/s1/void", `{"reason":" "}`).status() == 400
    voided = marta.void_collection("s1")
    expect voided.status() == 200 and parts_of(voided) == parts_of(first)
    expect voided.text_at("voided.reason") == "a typing mistake"
    expect ann.client.get("/collections/s1").body == voided.body
    draws = ann.client.get("/draws")
    expect draws.int_at("items.size") == 3
    for at in 0..3 {
      expect draws.json_at("items.{at}.voided") == voided.json_at("voided")
    }

    expect marta.correct(c, `"yield_liters":90`).status() == 201
    expect is_conflict(otto.collect("s1", ann, each("200", "1")), "voided")
    expect is_conflict(otto.draw(a, "s1", ann, "96"), "voided")
    expect is_conflict(marta.void_collection("s1"), "voided")
    expect is_conflict(marta.void("s1"), "part_of_collection")
    expect ann.debts() == ["96.000", "80.000", "22.950"]
  })
}

test "no part of a collection is voided once any of its batches is closed" {
  with_server(() => {
    Harvest { mill, ann, bob, a, b, .. } = harvest()
    first = mill.operator.collect("s1", ann, "200")
    expect mill.operator.collect("s2", bob, "64").status() == 201
    expect mill.manager.close(each(copy a, copy b)).status() == 200
    expect is_conflict(mill.manager.void_collection("s1"), "closed")
    expect ann.client.get("/collections/s1").body == first.body
    expect ann.debts() == ["0.000", "0.000", "21.450"]
  })
}

test "a draw can't be voided as a collection" {
  with_server(() => {
    Harvest { mill, ann, a, .. } = harvest()
    expect mill.operator.draw(a, "d1", ann, "90").status() == 201
    for slip in ["d1", "unused"] { expect mill.manager.void_collection(slip).status() == 404 }
    expect ann.owed() == "6.000"
  })
}

test "a collection that's sent again under its idempotency key doesn't pass for a new one" {
  with_server(() => {
    Harvest { mill, ann, .. } = harvest()
    otto = mill.operator.with_key("k")
    (first, again) = (otto.collect("s1", ann, "200"), otto.collect("s1", ann, "200"))
    expect (first.status(), again.status()) == (201, 200) and again.body == first.body
    expect mill.manager.void_collection("s1").status() == 200
    expect is_conflict(otto.collect("s1", ann, "200"), "voided")
  })
}

// ## Voiding what's in open batches

fn voided_parts(reply: Reply) -> List<Bool> {
  column(reply, "parts", "voided").map(voided => json.decode<Bool>(voided))
}

test "a void with keep_closed puts an open batch right, and leaves a closed one as it was" {
  with_server(() => {
    (mill, cy) = (mill_with_tariff(), joined("cy"))
    ((first, second), otto, marta) = (mill.two_batches_for(cy), mill.operator, mill.manager)
    recorded = otto.collect("s1", cy, "150")
    expect parts_of(recorded) == [(first, "18.000"), (second, "132.000")]
    expect marta.close(first).status() == 200
    closed_paths = ["/batches/{first}", "/batches/{first}/draws"]
    closed = closed_paths.map(path => otto.client.get(path).body)
    expect is_conflict(marta.void_collection("s1"), "closed")
    expect otto.void_collection("s1", "true").status() == 403

    voided = marta.void_collection("s1", "true")
    expect voided.status() == 200 and voided.text_at("voided.reason") == "a typing mistake"
    expect parts_of(voided) == parts_of(recorded) and voided_parts(voided) == [false, true]
    expect voided_parts(recorded) == [false, false]
    expect cy.client.get("/collections/s1").body == voided.body
    expect cy.figures("/account", ["drawn_liters", "owed_liters"]) == ["18.000", "160.000"]
    draws = cy.client.get("/draws")
    expect draws.json_at("items.0.voided") == "null"
    expect draws.json_at("items.1.liters") == "132.000"
    expect draws.json_at("items.1.voided") == voided.json_at("voided")
    expect otto.figures("/stock", ["yield_liters", "fee_liters", "drawn_liters", "owed_liters"])
      == ["200.000", "22.000", "18.000", "160.000"]
    expect closed_paths.map(path => otto.client.get(path).body) == closed

    for keep in ["", "true"] {
      expect is_conflict(marta.void_collection("s1", keep), "voided")
    }

    for liters in ["150", "15"] { expect is_conflict(otto.collect("s1", cy, liters), "voided") }
    expect is_conflict(otto.draw(second, "s1", cy, "15"), "voided")
    expect otto.collect("s2", cy, "160").status() == 201 and marta.close(second).status() == 200
  })
}

test "keep_closed voids the parts on both sides of a closed batch, or all if none is closed" {
  with_server(() => {
    (mill, cy, bob) = (mill_with_tariff(), joined("cy"), joined("bob"))
    pool = mill.settled([mill.accept(cy, "100"), mill.accept(bob, "100")], "40")
    (small, large) = mill.two_batches_for(cy)
    expect parts_of(mill.operator.collect("s1", cy, "50"))
      == [(pool, "18.000"), (small, "18.000"), (large, "14.000")]
    is_closed = each(true, false)
    if is_closed { expect mill.manager.close(small).status() == 200 }
    expect voided_parts(mill.manager.void_collection("s1", "true")) == [true, not is_closed, true]
    for _ in 0..2 {
      expect cy.figures("/account", ["drawn_liters", "owed_liters"])
        == if is_closed { ["18.000", "178.000"] } else { ["0.000", "196.000"] }
      expect mill.operator.figures("/stock", ["owed_liters"])
        == [if is_closed { "196.000" } else { "214.000" }]
      crash()
    }

    // A part that was voided stays so when its batch closes.
    expect mill.operator.draw(large, "d1", cy, "160").status() == 201
    expect mill.manager.close(large).status() == 200
    expect voided_parts(cy.client.get("/collections/s1")) == [true, not is_closed, true]
  })
}

test "a collection isn't voided if a batch is closed and keep_closed is false, or if all are" {
  with_server(() => {
    (mill, cy) = (mill_with_tariff(), joined("cy"))
    ((first, second), marta) = (mill.two_batches_for(cy), mill.manager)
    recorded = mill.operator.collect("s1", cy, "178")
    expect marta.close(first).status() == 200
    expect is_conflict(marta.void_collection("s1", "false"), "closed")
    for keep in ["null", "1", `"true"`] { expect marta.void_collection("s1", keep).status() == 400 }
    expect marta.close(second).status() == 200
    expect is_conflict(marta.void_collection("s1", "true"), "closed")
    again = mill.operator.collect("s1", cy, "178")
    expect again.status() == 200 and again.body == recorded.body
  })
}

// ## Races and faults

test "a void, a close and a draw at once leave a collection whole" {
  with_server(() => {
    Harvest { mill, ann, a, b, .. } = harvest()
    expect mill.operator.collect("s1", ann, "200").status() == 201
    replies = simulate(only: [], () => tasks.map_index(3, i => match i {
      0 => mill.manager.void_collection("s1")
      1 => mill.owner.close(b)
      else => mill.operator.draw(a, "d1", ann, "96")
    }))

    outcome = (replies.map(reply => reply.status()), ann.debts())
    expect outcome == ([409, 200, 409], ["0.000", "0.000", "21.450"])
      or outcome == ([200, 409, 409], ["96.000", "80.000", "45.450"])
      or outcome == ([200, 409, 201], ["0.000", "80.000", "45.450"])
  })
}

test "whatever fails, a collection is recorded whole or not at all" {
  set_time_limit(5m)
  with_server(() => {
    Harvest { mill, ann, .. } = harvest()
    replies = simulate(() => tasks.map_index(2, _ => mill.operator.collect("s1", ann, "200")))
    is_saved = ann.client.get("/collections/s1").status() == 200
    expect is_saved or not replies.any(reply => reply.end is :status(200 | 201))
    expect ann.client.get("/draws").int_at("items.size") == if is_saved { 3 } else { 0 }
    expect mill.operator.collect("s1", ann, "200").status() == if is_saved { 200 } else { 201 }
    expect ann.debts() == ["0.000", "0.000", "21.450"]
  })
}

test "whatever fails, a collection is voided whole or not at all" {
  set_time_limit(5m)
  with_server(() => {
    Harvest { mill, ann, .. } = harvest()
    expect mill.operator.collect("s1", ann, "200").status() == 201
    reply = simulate(() => mill.manager.void_collection("s1"))
    is_voided = ann.client.get("/collections/s1").json_at("voided") != "null"
    expect is_voided or reply.end is not :status(200)
    expect mill.manager.void_collection("s1").status() == if is_voided { 409 } else { 200 }
    expect ann.debts() == ["96.000", "80.000", "45.450"]
  })
}

test "a void with keep_closed and a close at once leave nothing drawn in an open batch" {
  with_server(() => {
    Harvest { mill, ann, b, .. } = harvest()
    expect mill.operator.collect("s1", ann, "200").status() == 201
    replies = simulate(only: [], () => tasks.map_index(3, i => match i {
      0 => mill.owner.close(b)
      else => mill.manager.void_collection("s1", "true")
    }))

    is_closed = replies[0].status() == 200
    expect replies[1..].map(reply => reply.status()).sorted() == [200, 409]
    expect voided_parts(ann.client.get("/collections/s1")) == [true, not is_closed, true]
    expect ann.debts() == ["96.000", if is_closed { "0.000" } else { "80.000" }, "45.450"]
  })
}

test "whatever fails, the parts in open batches are voided together or not at all" {
  set_time_limit(5m)
  with_server(() => {
    Harvest { mill, ann, b, .. } = harvest()
    expect mill.operator.collect("s1", ann, "200").status() == 201
    expect mill.manager.close(b).status() == 200
    reply = simulate(() => mill.manager.void_collection("s1", "true"))
    shown = ann.client.get("/collections/s1")
    is_voided = shown.json_at("voided") != "null"
    expect is_voided or reply.end is not :status(200)
    expect voided_parts(shown) == [is_voided, false, is_voided]
    expect mill.manager.void_collection("s1", "true").status() == if is_voided { 409 } else { 200 }
    expect ann.debts() == ["96.000", "0.000", "45.450"]
  })
}
