import tasks
import server/scenarios { BodyType }
import /src/scenes { is_conflict, joined, mill_with_tariff, open_mill, settled_pool, with_server }

with scenarios

test "an operator batches weighed deliveries and records the yield" {
  with_server(() => {
    (mill, ann, bo) = (open_mill(), joined("ann"), joined("bo"))
    (otto, fruit) = (mill.operator, [mill.accept(ann, "600"), mill.accept(bo, "400")])
    expect ann.batch(fruit).status() == 403
    created = otto.batch(fruit)
    expect created.status() == 201 and created.text_at("status") == "loaded"
    expect created.text_at("pressing") == "pooled" and created.int_at("deliveries.size") == 2

    id = created.text_at("id")
    expect ann.client.get("/deliveries/{fruit[0]}").text_at("batch") == id
    expect ann.client.get("/batches/{id}").status() == 403
    expect otto.record_yield(id, "-1").status() == 400
    expect otto.record_yield(id, "800").text_at("status") == "pressed"
    expect otto.record_yield(id, "180").json_at("yield_liters") == "180.000"
    expect otto.client.get("/batches?status=pressed").text_at("items.0.id") == id
    expect otto.client.get("/batches?status=loaded").int_at("items.size") == 0
  })
}

test "fruit for a pressing of one's own is never mixed" {
  with_server(() => {
    (mill, ann, bo) = (open_mill(), joined("ann"), joined("bo"))
    (own, more) = (mill.accept(ann, "1", "own"), mill.accept(ann, "2", "own"))
    for other in [mill.accept(ann, "1"), mill.accept(bo, "1"), mill.accept(bo, "1", "own")] {
      expect is_conflict(mill.operator.batch([own, other]), "mixed_pressing")
      expect is_conflict(mill.operator.batch([other, own]), "mixed_pressing")
    }

    expect mill.operator.batch([own, more]).text_at("pressing") == "own"
    changed = ann.client.put("/deliveries/{own}/pressing", `{"pressing":"pooled"}`)
    expect is_conflict(changed, "already_batched")
  })
}

test "a batch takes only accepted fruit that's in no other batch" {
  with_server(() => {
    (mill, ann) = (open_mill(), joined("ann"))
    (otto, good) = (mill.operator, mill.accept(ann, "5"))
    expect is_conflict(otto.batch([good, ann.deliver("pooled")]), "unweighed")
    expect is_conflict(otto.batch([good, mill.accept(ann, "0")]), "rejected")
    expect otto.batch([good, good]).status() == 400 and otto.batch([]).status() == 400
    expect otto.batch([good, "nothing"]).status() == 404

    id = otto.batch([good]).text_at("id")
    expect is_conflict(otto.batch([good]), "already_batched")
    expect is_conflict(otto.weigh(good, "0"), "already_batched")
    expect otto.weigh(good, "6").text_at("status") == "batched"
    expect otto.client.delete("/batches/{id}").status() == 204
    expect otto.batch([good]).status() == 201
  })
}

test "when two operators batch the same fruit at once, only one succeeds" {
  with_server(() => {
    mill = open_mill()
    (staff, fruit) = ([mill.operator, mill.manager], mill.accept(joined("ann"), "5"))
    statuses = simulate(only: [], () => tasks.map_index(2, i => staff[i].batch([fruit]).status()))
    expect statuses.sorted() == [201, 409]
  })
}

test "a manager settles a batch once it has a yield and the fee is set" {
  with_server(() => {
    (mill, ann, bo) = (open_mill(), joined("ann"), joined("bo"))
    fruit = [mill.accept(ann, "250"), mill.accept(bo, "400"), mill.accept(ann, "350")]
    id = mill.operator.batch(fruit).text_at("id")
    expect is_conflict(mill.manager.settle(id), "no_yield")
    expect mill.operator.record_yield(id, "180").status() == 200
    expect is_conflict(mill.manager.settle(id), "no_tariff")
    expect mill.manager.set_tariff("2", "15").status() == 200
    expect mill.operator.settle(id).status() == 403

    settled = mill.manager.settle(id)
    expect settled.text_at("status") == "settled"
    expect settled.json_at("settlement.fee_liters") == "20.000"
    expect settled.text_at("settlement.shares.0.grower") == ann.id
    expect settled.json_at("settlement.shares.0.entitled_liters") == "96.000"
    expect settled.json_at("settlement.shares.1.entitled_liters") == "64.000"
  })
}

test "a settling that's sent with a tariff is refused, and settles nothing" {
  with_server(() => {
    (mill, ann) = (open_mill(), joined("ann"))
    id = mill.pressed([mill.accept(ann, "1000", "own")], "180")
    expect mill.manager.set_tariff("2", "15").status() == 200
    for body in [`{"tariff": {"liters_per_100_kg": 1, "cap_percent": 15}}`, "junk"] {
      expect mill.manager.client.post("/batches/{id}/settle", body).status() == 400
      expect mill.operator.client.get("/batches/{id}").text_at("status") == "pressed"
    }

    settled = mill.manager.client.post("/batches/{id}/settle", `{}`)
    expect settled.status() == 200 and settled.json_at("settlement.fee_liters") == "20.000"
  })
}

test "a settling is refused for its sender's role, then for its body, and then for its batch" {
  with_server(() => {
    (marta, path) = (mill_with_tariff().manager.client, "/batches/nothing/settle")
    expect joined("ann").client.post(path, "junk").status() == 403
    expect marta.post(path, "junk").status() == 400
    expect marta.post(path, `{}`).status() == 404
  })
}

// What a generated JSON value is put between.
table BodyForm | before: Str  | after: Str {
  alone        | ""           | ""
  as_tariff    | `{"tariff":` | `}`
  as_unnamed   | `{"":`       | `}`
  after_empty  | `{}`         | ""
  in_form      | "tariff="    | ""
}

test "a batch is settled only by a request that says nothing more" (
  sample: json.Sample,
  form: BodyForm,
  is_json: Bool,
) {
  value = json.encode_deep(sample.tree())
  body = form.before + value + form.after
  with_server(() => {
    mill = open_mill()
    id = mill.pressed([mill.accept(mill.operator, "1000", "own")], "180")
    expect mill.manager.set_tariff("2", "15").status() == 200
    (path, kind) = ("/batches/{id}/settle", if is_json { BodyType.json } else { BodyType.form })
    is_empty = form == :alone and value == `{}`
    expect mill.manager.client.post(path, body, kind).status() == if is_empty { 200 } else { 400 }
    if not is_empty {
      expect mill.manager.client.post(path, each("", `{}`, "\{ }\n"), kind).status() == 200
    }
  })
}

test "a settled batch keeps its weights, its yield and its fee" {
  with_server(() => {
    mill = mill_with_tariff()
    (otto, fruit) = (mill.operator, mill.accept(joined("ann"), "1000", "own"))
    id = mill.settled([fruit], "100")
    expect is_conflict(otto.weigh(fruit, "900"), "already_settled")
    expect is_conflict(otto.record_yield(id, "90"), "already_settled")
    expect is_conflict(otto.client.delete("/batches/{id}"), "already_settled")
    expect mill.manager.set_tariff("9", "90").status() == 200
    expect is_conflict(mill.manager.settle(id), "already_settled")
    expect otto.client.get("/batches/{id}").json_at("settlement.fee_liters") == "15.000"
  })
}

test "a tie goes to whoever delivered first, in whatever order the batch lists them" {
  with_server(() => {
    (mill, ann, bo) = (mill_with_tariff(), joined("ann"), joined("bo"))
    (first, second) = (mill.accept(bo, "1"), mill.accept(ann, "1"))
    _ = mill.settled(each([first, second], [second, first]), "0.001")
    expect bo.client.get("/balances").json_at("items.0.entitled_liters") == "0.001"
    expect ann.client.get("/balances").json_at("items.0.entitled_liters") == "0.000"
  })
}

test "a batch closes only when every grower has drawn all of their share" {
  with_server(() => {
    (mill, ann, bo, id) = settled_pool()
    (otto, marta) = (mill.operator, mill.manager)
    expect otto.draw(id, "s1", ann, "96").status() == 201
    expect is_conflict(marta.close(id), "oil_owed")
    expect otto.draw(id, "s2", bo, "63.999").status() == 201
    expect is_conflict(marta.close(id), "oil_owed")
    expect otto.draw(id, "s3", bo, "0.001").status() == 201
    expect otto.close(id).status() == 403
    expect marta.close(id).text_at("status") == "closed"

    expect is_conflict(marta.close(id), "closed")
    expect is_conflict(otto.draw(id, "s4", bo, "1"), "closed")
    expect is_conflict(otto.record_yield(id, "200"), "already_settled")
    expect otto.draw(id, "s3", bo, "0.001").status() == 200  // A late repeat is still recognized.
    expect bo.client.get("/balances").text_at("items.0.status") == "closed"
  })
}

test "a batch that gave no oil closes with no draws, but only once it's settled" {
  with_server(() => {
    (mill, ann) = (mill_with_tariff(), joined("ann"))
    unsettled = mill.operator.batch([mill.accept(ann, "5")]).text_at("id")
    expect is_conflict(mill.manager.close(unsettled), "not_settled")
    expect mill.manager.close(mill.settled([mill.accept(ann, "5")], "0")).status() == 200
  })
}

test "a batch that's settled while its figures change has just those that were accepted" {
  with_server(() => {
    (mill, ann) = (open_mill(), joined("ann"))
    fruit = mill.accept(ann, "1000")
    id = mill.operator.batch([fruit]).text_at("id")
    expect mill.operator.record_yield(id, "200").status() == 200
    expect mill.manager.set_tariff("2", "15").status() == 200
    replies = simulate(only: [], () => tasks.map_index(3, i => match i {
      0 => mill.manager.settle(id)
      1 => mill.operator.weigh(fruit, "500")
      else => mill.owner.record_yield(id, "300")
    }))

    expect replies[0].status() == 200
    expect replies[1..].all(reply => reply.status() == 200 or is_conflict(reply, "already_settled"))
    fee = if replies[1].status() == 200 { 10 } else { 20 }
    pressed = if replies[2].status() == 200 { 300 } else { 200 }
    expect ann.owed() == "{pressed - fee}.000"
  })
}

test "a yield can't have more liters than the batch has accepted kilograms" {
  with_server(() => {
    (mill, ann, bo) = (open_mill(), joined("ann"), joined("bo"))
    otto = mill.operator
    id = otto.batch([mill.accept(ann, "600"), mill.accept(bo, "400")]).text_at("id")
    refused = otto.record_yield(id, "1800")
    expect is_conflict(refused, "impossible_yield")
    expect refused.text_at("message")
      == "1800.000 liters can't come from 1000.000 kg of accepted fruit."
    expect is_conflict(otto.record_yield(id, "1000.001"), "impossible_yield")
    expect otto.client.get("/batches/{id}").text_at("status") == "loaded"
    expect otto.record_yield(id, "1000").status() == 200
    expect otto.record_yield(id, "180").status() == 200

    expect mill.manager.set_tariff("2", "15").status() == 200
    expect mill.manager.settle(id).json_at("settlement.fee_liters") == "20.000"
    expect ann.owed() == "96.000" and bo.owed() == "64.000"
    expect is_conflict(otto.record_yield(id, "1800"), "already_settled")
  })
}

test "settling checks the yield again, against the weights as they now are" {
  with_server(() => {
    (mill, ann, bo) = (open_mill(), joined("ann"), joined("bo"))
    (otto, anns, bos) = (mill.operator, mill.accept(ann, "600"), mill.accept(bo, "400"))
    id = otto.batch([anns, bos]).text_at("id")
    expect otto.record_yield(id, "180").status() == 200
    mostly_rejected = `{"accepted_kg":60,"rejected_kg":540}`
    expect otto.client.put("/deliveries/{anns}/weight", mostly_rejected).status() == 200
    expect otto.weigh(bos, "40").status() == 200
    expect is_conflict(otto.record_yield(id, "101"), "impossible_yield")
    expect is_conflict(mill.manager.settle(id), "no_tariff")
    expect mill.manager.set_tariff("2", "15").status() == 200
    expect is_conflict(mill.manager.settle(id), "impossible_yield")
    expect otto.client.get("/batches/{id}").text_at("status") == "pressed"

    expect otto.weigh(anns, "600").status() == 200 and otto.weigh(bos, "400").status() == 200
    expect mill.manager.settle(id).json_at("settlement.fee_liters") == "20.000"
    expect ann.owed() == "96.000" and bo.owed() == "64.000"
  })
}

test "of settling and a weighing that makes the yield impossible, only one goes through" {
  with_server(() => {
    mill = open_mill()
    fruit = mill.accept(joined("ann"), "1000")
    id = mill.operator.batch([fruit]).text_at("id")
    expect mill.operator.record_yield(id, "180").status() == 200
    expect mill.manager.set_tariff("2", "15").status() == 200
    statuses = simulate(only: [], () => tasks.map_index(2, i => {
      if i == 0 {
        mill.manager.settle(id).status()
      } else {
        mill.operator.weigh(fruit, "100").status()
      }
    }))

    expect statuses.sorted() == [200, 409]
  })
}
