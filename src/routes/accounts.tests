import server/scenarios { anonymous }
import /src/scenes { joined, logged_in, open_mill, with_server }

with scenarios

test "whoever joins is a grower, whatever they ask for" {
  with_server(() => {
    reply = anonymous().post("/join", `{"name":"ann","password":"ann password","role":"owner"}`)
    expect reply.status() == 201 and reply.text_at("role") == "grower"
    expect logged_in("ann").client.get("/members").status() == 403
  })
}

test "a manager appoints and dismisses operators, and only the owner dismisses a manager" {
  with_server(() => {
    (mill, ann) = (open_mill(), joined("ann"))
    expect ann.appoint(ann, "operator").status() == 403
    expect mill.operator.appoint(ann, "operator").status() == 403
    expect mill.manager.appoint(ann, "operator").text_at("role") == "operator"
    expect ann.client.get("/members").text_at("items.3.name") == "ann"
    expect mill.manager.appoint(ann, "grower").status() == 200
    expect ann.client.get("/members").status() == 403

    expect mill.manager.appoint(ann, "manager").status() == 200
    expect mill.manager.appoint(ann, "grower").status() == 403
    expect mill.owner.appoint(ann, "grower").status() == 200
    expect mill.owner.appoint(ann, "owner").status() == 400
    expect mill.manager.appoint(mill.owner, "grower").status() == 403
  })
}

test "a new password ends the old sessions" {
  with_server(() => {
    ann = joined("ann").client
    expect ann.post("/password", `{"old_password":"a wrong guess","password":"green olives"}`)
        .status()
      == 403
    changed = ann.post("/password", `{"old_password":"ann password","password":"green olives"}`)
    expect ann.post("/logout", "").status() == 401
    expect ann.with_login(changed).post("/logout", "").status() == 204
    expect anonymous().post("/login", `{"name":"ann","password":"green olives"}`).status() == 200
  })
}
