import tasks
import server/scenarios
import /src/scenes { is_conflict, settled_pool, with_server }

with scenarios

test "a voided draw is owed again, stays on record, and can't come back" {
  with_server(() => {
    (mill, ann, _, id) = settled_pool()
    expect mill.operator.draw(id, "s1", ann, "90").status() == 201
    expect mill.operator.void("s1").status() == 403
    expect mill.manager.client.post("/draws/s1/void", `{"reason":" "}`).status() == 400
    expect mill.manager.void("s2").status() == 404
    expect mill.manager.void("s1").text_at("voided.recorded.by") == mill.manager.id
    expect is_conflict(mill.manager.void("s1"), "voided")
    expect is_conflict(mill.operator.draw(id, "s1", ann, "90"), "voided")
    expect ann.owed() == "96.000"
    expect ann.client.get("/draws").text_at("items.0.voided.reason") == "a typing mistake"
  })
}

test "a draw can't be voided while its batch is being closed" {
  with_server(() => {
    (mill, ann, bo, id) = settled_pool()
    expect mill.operator.draw(id, "s1", ann, "96").status() == 201
    expect mill.operator.draw(id, "s2", bo, "64").status() == 201
    replies = simulate(only: [], () => tasks.map_index(2, i => {
      if i == 0 { mill.manager.close(id) } else { mill.owner.void("s1") }
    }))

    if replies[0].status() == 200 {
      expect is_conflict(replies[1], "closed") and ann.owed() == "0.000"
    } else {
      expect is_conflict(replies[0], "oil_owed") and ann.owed() == "96.000"
    }
  })
}
