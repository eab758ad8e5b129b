import server/scenarios { anonymous, kill, start }
import /src/scenes { joined, with_server }

with scenarios

test "a grower asks for a pressing of their own or a share in a pool" {
  with_server(() => {
    ann = joined("ann")
    reply = ann.client.post("/deliveries", `{"pressing":"pooled","note":"Picual, 12 crates"}`)
    expect reply.status() == 201
    expect reply.text_at("grower") == ann.id and reply.text_at("pressing") == "pooled"
    expect reply.text_at("note") == "Picual, 12 crates"
    expect ann.client.post("/deliveries", `{"pressing":"own"}`).text_at("pressing") == "own"
    expect ann.client.post("/deliveries", `{"pressing":"cold"}`).status() == 400
    expect anonymous().post("/deliveries", `{"pressing":"own"}`).status() == 401
  })
}

test "a delivery is saved once for each idempotency key, even across a crash" {
  with_server(() => {
    ann = joined("ann").client.with_header("idempotency-key", "k")
    id = ann.post("/deliveries", `{"pressing":"own"}`).text_at("id")
    kill()
    start([])
    expect ann.post("/deliveries", `{"pressing":"own"}`).text_at("id") == id
  })
}
