import server/scenarios { anonymous }
import /src/scenes { crash, is_conflict, joined, open_mill, with_server }

with scenarios

test "a grower asks for a pressing of their own or a share in a pool" {
  with_server(() => {
    ann = joined("ann")
    reply = ann.client.post("/deliveries", `{"pressing":"pooled","note":"Picual, 12 crates"}`)
    expect reply.status() == 201
    expect reply.text_at("grower") == ann.id and reply.text_at("pressing") == "pooled"
    expect reply.text_at("note") == "Picual, 12 crates"
    expect ann.client.post("/deliveries", `{"pressing":"own"}`).text_at("pressing") == "own"
    expect ann.client.post("/deliveries", `{"pressing":"cold"}`).status() == 400
    expect anonymous().post("/deliveries", `{"pressing":"own"}`).status() == 401
  })
}

test "a delivery is saved once for each idempotency key, even across a crash" {
  with_server(() => {
    ann = joined("ann").with_key("k").client
    id = ann.post("/deliveries", `{"pressing":"own"}`).text_at("id")
    crash()
    expect ann.post("/deliveries", `{"pressing":"own"}`).text_at("id") == id
  })
}

test "growers see only their own deliveries, and staff see everyone's" {
  with_server(() => {
    (staff, ann, bo) = (open_mill().operator.client, joined("ann"), joined("bo"))
    (anns, bos) = (ann.deliver("own"), bo.deliver("pooled"))
    expect ann.client.get("/deliveries/{anns}").text_at("pressing") == "own"
    expect ann.client.get("/deliveries/{bos}").status() == 404
    expect ann.client.get("/deliveries?grower={bo.id}").status() == 403

    listed = ann.client.get("/deliveries")
    expect listed.int_at("items.size") == 1 and listed.text_at("items.0.id") == anns

    expect staff.get("/deliveries/{bos}").text_at("grower") == bo.id
    expect staff.get("/deliveries").int_at("items.size") == 2
    expect staff.get("/deliveries?grower={bo.id}").text_at("items.0.id") == bos
  })
}

test "a long list comes in pages, oldest first" {
  with_server(() => {
    ann = joined("ann")
    ids = List.filled_by(3, _ => ann.deliver("pooled"))
    first = ann.client.get("/deliveries?limit=2")
    expect first.int_at("items.size") == 2 and first.text_at("items.0.id") == ids[0]
    last = ann.client.get("/deliveries?limit=2&from={first.text_at("next")}")
    expect last.text_at("items.0.id") == ids[2] and last.json_at("next") == "null"
  })
}

test "an operator records the weight that's left after rejects, and can correct it" {
  with_server(() => {
    (otto, ann) = (open_mill().operator, joined("ann"))
    (id, waiting) = (ann.deliver("pooled"), ann.deliver("pooled"))
    expect ann.weigh(id, "900").status() == 403
    weighed = otto.client.put("/deliveries/{id}/weight", `{"accepted_kg":480.5,"rejected_kg":19.5}`)
    expect weighed.json_at("accepted_kg") == "480.500"
      and weighed.json_at("rejected_kg") == "19.500"
    expect weighed.text_at("status") == "accepted" and weighed.text_at("weighed.by") == otto.id
    expect otto.client.get("/deliveries?status=unweighed").text_at("items.0.id") == waiting
    expect ann.client.get("/deliveries?status=accepted").int_at("items.size") == 1

    expect otto.weigh(id, "0").text_at("status") == "rejected"
    for bad in ["-1", "0.0001", "100000.001", "1e30", "null"] {
      expect otto.weigh(id, bad).status() == 400
    }

    expect otto.weigh("nothing", "1").status() == 404
  })
}

test "a grower can withdraw a delivery until it's weighed" {
  with_server(() => {
    (otto, ann, bo) = (open_mill().operator, joined("ann"), joined("bo"))
    (mistake, weighed) = (ann.deliver("own"), ann.deliver("own"))
    expect otto.weigh(weighed, "10").status() == 200
    expect bo.client.delete("/deliveries/{mistake}").status() == 404
    expect ann.client.delete("/deliveries/{mistake}").status() == 204
    expect is_conflict(ann.client.delete("/deliveries/{weighed}"), "already_weighed")
    expect ann.client.get("/deliveries").int_at("items.size") == 1
  })
}

test "only its grower can change how a delivery is pressed" {
  with_server(() => {
    (manager, ann, bo) = (open_mill().manager, joined("ann"), joined("bo"))
    (path, body) = ("/deliveries/{ann.deliver("own")}/pressing", `{"pressing":"pooled"}`)
    expect bo.client.put(path, body).status() == 404
    expect manager.client.put(path, body).status() == 403
    expect ann.client.put(path, body).text_at("pressing") == "pooled"
  })
}
