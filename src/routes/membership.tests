// Tests of joining, roles and owners.
import tasks
import server/scenarios { anonymous }
import /src/scenes {
  is_signed_in, joined, logged_in, open_mill, started_by, try_logging_in, with_server,
}

with scenarios

test "whoever joins is a grower, whatever they ask for" {
  with_server(() => {
    reply = anonymous().post("/join", `{"name":"ann","password":"ann password","role":"owner"}`)
    expect reply.status() == 201 and reply.text_at("role") == "grower"
    expect logged_in("ann").client.get("/members").status() == 403
  })
}

test "joining and signing in take JSON as well as a form" {
  with_server(() => {
    login = `{"name":"José","password":"green\u0000olives"}`
    id = anonymous().post("/join", login).text_at("id")
    expect anonymous().post("/login", login).text_at("id") == id
    expect logged_in("José", "green\u{0}olives").id == id
    for (body, code) in [
      (`{"name":"\u0430nn","password":"green olives"}`, "bad_name"),
      (`{"name":"Éléonore","password":"ÉLÉONORE"}`, "bad_password"),
    ] {
      expect anonymous().post("/join", body).text_at("error") == code
    }
  })
}

test "a manager appoints and dismisses operators, and only the owner dismisses a manager" {
  with_server(() => {
    (mill, ann) = (open_mill(), joined("ann"))
    expect ann.appoint(ann, "operator").status() == 403
    expect mill.operator.appoint(ann, "operator").status() == 403
    expect mill.manager.appoint(ann, "operator").text_at("role") == "operator"
    expect ann.client.get("/members").text_at("items.3.name") == "ann"
    expect mill.manager.appoint(ann, "grower").status() == 200
    expect ann.client.get("/members").status() == 403

    expect mill.manager.appoint(ann, "manager").status() == 200
    expect mill.manager.appoint(ann, "grower").status() == 403
    expect mill.owner.appoint(ann, "grower").status() == 200
    expect mill.owner.appoint(ann, "owner").status() == 400
    expect mill.manager.appoint(mill.owner, "grower").status() == 403
  })
}

test "each member can change the role and the password of just those below them" {
  with_server(() => {
    mill = open_mill()
    ladder = [
      joined("ann"),
      mill.operator,
      mill.manager,
      mill.owner,
      started_by("oscar"),
      started_by("otilia"),
    ]
    (caller, member, is_role) = (each(0..6), each(0..6), each(true, false))
    reply = if is_role {
      ladder[caller].appoint(ladder[member], "grower")
    } else {
      ladder[caller].give_password(ladder[member], "ripe black olives")
    }

    expect reply.status() == if caller >= 2 and caller > member { 200 } else { 403 }
  })
}

// ## Owners

test "a newer owner can dismiss an older one, who can do nothing to them and doesn't come back" {
  with_server(() => {
    olga = logged_in("olga")
    oscar = started_by("oscar")
    listed = olga.client.get("/members")
    expect listed.text_at("items.0.role") == "owner" and listed.text_at("items.1.role") == "owner"
    expect olga.appoint(oscar, "grower").status() == 403
    expect olga.give_password(oscar, "ripe black olives").status() == 403
    expect oscar.appoint(oscar, "grower").status() == 403
    expect oscar.appoint(olga, "grower").text_at("role") == "grower"
    expect olga.set_tariff("2", "100").status() == 403
    expect oscar.appoint(olga, "owner").status() == 400

    expect started_by("olga").set_tariff("2", "100").status() == 403
    expect try_logging_in("olga", "olga password").text_at("role") == "grower"

    otilia = started_by("otilia")
    expect oscar.give_password(otilia, "ripe black olives").status() == 403
    expect otilia.give_password(oscar, "ripe black olives").status() == 200
    expect not is_signed_in(oscar)
    expect try_logging_in("oscar", "ripe black olives").text_at("role") == "owner"
  })
}

test "an older owner's name doesn't make them the newest, and a member's doesn't make an owner" {
  with_server(() => {
    (ann, oscar) = (joined("ann"), started_by("oscar"))
    olga = started_by("olga")
    expect olga.appoint(oscar, "grower").status() == 403
    expect started_by("ann").client.get("/members").status() == 403
    expect oscar.appoint(olga, "manager").status() == 200
    expect olga.appoint(ann, "operator").status() == 200
  })
}

test "an owner who acts while being dismissed can't stop it" {
  with_server(() => {
    (olga, oscar) = (logged_in("olga"), started_by("oscar"))
    statuses = simulate(only: [], () => tasks.map_index(3, i => match i {
      0 => oscar.appoint(olga, "grower").status()
      1 => olga.appoint(oscar, "grower").status()
      else => olga.give_password(oscar, "stolen olives").status()
    }))

    expect statuses == [200, 403, 403]
    expect is_signed_in(oscar) and olga.client.get("/members").status() == 403
  })
}
