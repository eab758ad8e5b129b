import tasks
import server/scenarios { day, wait }
import /src/scenes { crash, is_conflict, joined, settled_pool, with_server }

with scenarios

test "a grower draws a little at a time, up to their share and not a milliliter more" {
  with_server(() => {
    (mill, ann, bo, id) = settled_pool()
    otto = mill.operator
    expect ann.draw(id, "s1", ann, "50").status() == 403
    expect otto.draw(id, "s1", ann, "50").status() == 201
    expect is_conflict(otto.draw(id, "s2", ann, "46.001"), "overdraw")
    expect ann.owed() == "46.000" and bo.owed() == "64.000"
    expect otto.draw(id, "s2", ann, "46").status() == 201
    expect is_conflict(otto.draw(id, "s3", ann, "0.001"), "overdraw")
    expect ann.client.get("/balances").json_at("items.0.drawn_liters") == "96.000"
    expect otto.client.get("/batches/{id}").json_at("settlement.shares.0.drawn_liters") == "96.000"
  })
}

test "a draw needs a settled batch, a share in it, an amount and a slip" {
  with_server(() => {
    (mill, ann, _, id) = settled_pool()
    otto = mill.operator
    unsettled = otto.batch([mill.accept(ann, "5")]).text_at("id")
    expect is_conflict(otto.draw(unsettled, "s1", ann, "1"), "not_settled")
    expect is_conflict(otto.draw(id, "s1", joined("cy"), "1"), "overdraw")
    expect otto.draw("nothing", "s1", ann, "1").status() == 404
    for liters in ["0", "-1", "0.0001"] { expect otto.draw(id, "s1", ann, liters).status() == 400 }
    for slip in ["", "s1 ", "a/b"] { expect otto.draw(id, slip, ann, "1").status() == 400 }
  })
}

test "a slip counts once, whoever sends it again and however much later" {
  with_server(() => {
    (mill, ann, bo, id) = settled_pool()
    first = mill.operator.draw(id, "s1", ann, "10")
    crash()
    wait(day * 3)
    again = mill.manager.draw(id, "s1", ann, "10")
    expect again.status() == 200 and again.body == first.body
    expect is_conflict(mill.operator.draw(id, "s1", ann, "11"), "slip_reused")
    expect is_conflict(mill.operator.draw(id, "s1", bo, "10"), "slip_reused")
    expect ann.owed() == "86.000"
  })
}

test "simultaneous draws never add up to more than is owed" {
  with_server(() => {
    (mill, ann, _, id) = settled_pool()
    staff = [mill.operator, mill.manager, mill.owner]
    statuses = simulate(
      only: [],
      () => tasks.map_index(3, i => staff[i].draw(id, "s{i}", ann, "40").status()),
    )
    expect statuses.sorted() == [201, 201, 409] and ann.owed() == "16.000"
  })
}

test "whatever fails, an acknowledged draw is kept and a retry doesn't count twice" {
  set_time_limit(5m)
  with_server(() => {
    (mill, ann, _, id) = settled_pool()
    slips = ["first", "first", "second"]
    replies = simulate(() => tasks.map_index(3, i => mill.operator.draw(id, slips[i], ann, "10")))
    saved = ann.client.get("/draws")
    for i, reply in replies {
      if reply.end is :status(200 | 201) { expect saved.contains(slips[i]) }
    }

    for slip in slips {
      expect mill.operator.draw(id, slip, ann, "10").status() is 200 | 201
    }

    expect ann.owed() == "76.000"
  })
}

test "growers see only their own draws" {
  with_server(() => {
    (mill, ann, bo, id) = settled_pool()
    staff = mill.operator.client
    expect mill.operator.draw(id, "z", ann, "1").status() == 201
    wait(1s)
    expect mill.operator.draw(id, "a", bo, "2").status() == 201
    anns = ann.client.get("/draws")
    expect anns.int_at("items.size") == 1 and anns.text_at("items.0.slip") == "z"
    expect ann.client.get("/draws?grower={bo.id}").status() == 403
    expect ann.client.get("/batches/{id}/draws").status() == 403
    expect staff.get("/draws?grower={bo.id}").text_at("items.0.slip") == "a"
    expect staff.get("/batches/{id}/draws").text_at("items.1.slip") == "a"
  })
}

test "a batch lists only its own draws, and each batch has its own balance" {
  with_server(() => {
    (mill, ann, _, id) = settled_pool()
    other = mill.settled([mill.accept(ann, "50")], "9")
    expect mill.operator.draw(id, "s1", ann, "90").status() == 201
    expect is_conflict(mill.operator.draw(other, "s2", ann, "8.001"), "overdraw")
    expect is_conflict(mill.operator.draw(other, "s1", ann, "8"), "slip_reused")
    expect mill.operator.draw(other, "s2", ann, "8").status() == 201
    for (batch, slip) in [(id, "s1"), (other, "s2")] {
      listed = mill.operator.client.get("/batches/{batch}/draws")
      expect listed.int_at("items.size") == 1 and listed.text_at("items.0.slip") == slip
    }

    expect mill.operator.client.get("/batches/nothing/draws").status() == 404
    expect ann.client.get("/draws").int_at("items.size") == 2
    expect ann.owed() == "6.000"
  })
}

test "a draw that's sent again under its idempotency key doesn't pass for a new one" {
  with_server(() => {
    (mill, ann, _, id) = settled_pool()
    otto = mill.operator.with_key("k")
    first = otto.draw(id, "s1", ann, "10")
    again = otto.draw(id, "s1", ann, "10")
    expect (first.status(), again.status()) == (201, 200) and again.body == first.body

    // The key still stops a client that makes up a new slip for its retry.
    expect is_conflict(otto.draw(id, "s2", ann, "10"), "key_reused")
    expect ann.owed() == "86.000"

    expect mill.manager.void("s1").status() == 200
    expect is_conflict(otto.draw(id, "s1", ann, "10"), "voided")
    expect ann.owed() == "96.000"
  })
}

// ## Voiding

test "a voided draw is owed again, stays on record, and can't come back" {
  with_server(() => {
    (mill, ann, _, id) = settled_pool()
    expect mill.operator.draw(id, "s1", ann, "90").status() == 201
    expect mill.operator.void("s1").status() == 403
    expect mill.manager.client.post("/draws/s1/void", `{"reason":" "}`).status() == 400
    expect mill.manager.void("s2").status() == 404
    expect mill.manager.void("s1").text_at("voided.recorded.by") == mill.manager.id
    expect is_conflict(mill.manager.void("s1"), "voided")
    expect is_conflict(mill.operator.draw(id, "s1", ann, "90"), "voided")
    expect ann.owed() == "96.000"
    expect ann.client.get("/draws").text_at("items.0.voided.reason") == "a typing mistake"
  })
}

test "a draw can't be voided while its batch is being closed" {
  with_server(() => {
    (mill, ann, bo, id) = settled_pool()
    expect mill.operator.draw(id, "s1", ann, "96").status() == 201
    expect mill.operator.draw(id, "s2", bo, "64").status() == 201
    replies = simulate(only: [], () => tasks.map_index(2, i => {
      if i == 0 { mill.manager.close(id) } else { mill.owner.void("s1") }
    }))

    if replies[0].status() == 200 {
      expect is_conflict(replies[1], "closed") and ann.owed() == "0.000"
    } else {
      expect is_conflict(replies[0], "oil_owed") and ann.owed() == "96.000"
    }
  })
}
