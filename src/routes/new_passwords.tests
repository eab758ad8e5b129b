// Tests of who may replace a password, and of the sessions that end with it.
import json
import tasks
import server/scenarios { anonymous }
import /src/scenes {
  Person, crash, is_signed_in, joined, logged_in, open_mill, settled_pool, try_logging_in,
  with_server,
}

with scenarios

test "a new password ends the old sessions" {
  with_server(() => {
    ann = joined("ann").client
    expect ann.post("/password", `{"old_password":"a wrong guess","password":"green olives"}`)
        .status()
      == 403
    changed = ann.post("/password", `{"old_password":"ann password","password":"green olives"}`)
    expect ann.post("/logout", "").status() == 401
    expect ann.with_login(changed).post("/logout", "").status() == 204
    expect try_logging_in("ann", "green olives").status() == 200
  })
}

test "a manager gives a grower a new password, which ends the old one and all of their tokens" {
  with_server(() => {
    (mill, ann, bo, _) = settled_pool()
    (other_phone, balances) = (logged_in("ann"), ann.client.get("/balances").body)
    given = mill.manager.give_password(ann, "ripe black olives")
    expect given.status() == 200
    expect given.body
      == json.object().put("id", ann.id).put("name", "ann").put("role", "grower").finish()

    for _ in 0..2 {
      expect not is_signed_in(ann) and not is_signed_in(other_phone)
      expect is_signed_in(bo) and is_signed_in(mill.manager)
      expect try_logging_in("ann", "ann password").status() == 401
      session = try_logging_in("ann", "ripe black olives")
      expect session.text_at("id") == ann.id
      expect ann.client.with_login(session).get("/balances").body == balances
      crash()
    }
  })
}

test "only a manager or an owner gives a password, to someone whom they outrank" {
  with_server(() => {
    (mill, ann, mia) = (open_mill(), joined("ann"), joined("mia"))
    (marta, password) = (mill.manager, "ripe black olives")
    expect mill.owner.appoint(mia, "manager").status() == 200
    expect mill.operator.give_password(ann, password).status() == 403
    expect ann.give_password(ann, password).status() == 403
    for member in [mia, mill.owner, marta] {
      expect marta.give_password(member, password).status() == 403
    }

    expect mill.owner.give_password(mill.owner, password).status() == 403
    expect marta.give_password(Person { ..ann, id: "nobody" }, password).status() == 404
    expect marta.give_password(ann, "abc").status() == 400
    expect [ann, mia, marta, mill.operator, mill.owner].all(person => is_signed_in(person))

    expect mill.owner.give_password(mia, password).text_at("role") == "manager"
    expect marta.give_password(mill.operator, password).text_at("role") == "operator"
  })
}

test "a thief who logs in or changes the password at the same time keeps no way in" {
  with_server(() => {
    (mill, ann) = (open_mill(), joined("ann"))
    replies = simulate(only: [], () => tasks.map_index(3, i => match i {
      0 => mill.manager.give_password(ann, "ripe black olives")
      1 => try_logging_in("ann", "ann password")
      else =>
        ann.client.post("/password", `{"old_password":"ann password","password":"stolen olives"}`)
    }))

    expect replies[0].status() == 200
    for session in replies[1..].filter(reply => reply.status() == 200) {
      expect anonymous().with_login(session).get("/balances").status() == 401
    }

    expect try_logging_in("ann", "ripe black olives").status() == 200
  })
}

test "whatever fails, a password is replaced along with its tokens or not at all" {
  set_time_limit(5m)
  with_server(() => {
    (mill, ann) = (open_mill(), joined("ann"))
    reply = simulate(() => mill.manager.give_password(ann, "ripe black olives"))
    is_replaced = try_logging_in("ann", "ripe black olives").status() == 200
    expect is_replaced or reply.end is not :status(200)
    expect is_signed_in(ann) == not is_replaced
    expect try_logging_in("ann", "ann password").status() == if is_replaced { 401 } else { 200 }
  })
}
