import server/scenarios { day, wait }
import /src/main
import /src/scenes { Person, joined, logged_in, open_mill }

with scenarios

// The server takes each client's address from x-forwarded-for.
fn with_proxied_server(scene: fn()) {
  settings = [
    "OWNER_NAME=olga",
    "OWNER_PASSWORD=olga password",
    "STET_BEHIND_PROXY=http",
    "HOSTS=127.0.0.1",
  ]
  scenarios.run(main.main, settings: settings, scene)
}

fn Person.at(self, address: Str) -> Person {
  Person { ..self, client: @client.with_header("x-forwarded-for", address) }
}

const own = `{"pressing":"own"}`

// Makes 5,000 writes, which all have to succeed. Those with a key store a reply, even though they
// leave no delivery behind.
fn use_up_allowance(hoarder: Person, churners: [Person; 2]) {
  for _ in 0..1_000 {
    expect hoarder.client.post("/deliveries", own).status() == 201
  }

  for round in 0..1_000 {
    churner = churners[round % 2]
    path = "/deliveries/{churner.with_key("a{round}").deliver("pooled")}"
    for key in ["b{round}", "c{round}"] {
      expect churner.with_key(key).client.put("{path}/pressing", own).status() == 200
    }

    expect churner.with_key("d{round}").client.delete(path).status() == 204
  }
}

test "newcomers at one address share 5,000 writes a day, and that holds up nobody else" {
  set_time_limit(5m)
  with_proxied_server(() => {
    (mill, ann, bo, here) = (open_mill(), joined("ann"), joined("bo"), "203.0.113.1")
    (_, bos) = (mill.accept(ann, "5"), bo.deliver("own"))
    strangers = [joined("x").at(here), joined("y").at(here), joined("z").at(here)]
    use_up_allowance(strangers[0], [strangers[1], strangers[2]])

    newcomer = bo.at(here).client
    expect newcomer.post("/deliveries", own).status() == 429
    expect newcomer.put("/deliveries/{bos}/pressing", own).status() == 429
    expect newcomer.delete("/deliveries/{bos}").status() == 429
    expect newcomer.get("/deliveries").int_at("items.size") == 1
    expect strangers[0].client.post("/logout", "").status() == 204

    // It doesn't apply at another address, to staff, or once some of one's fruit has been weighed.
    for person in [bo.at("203.0.113.2"), mill.operator.at(here), ann.at(here)] {
      expect person.client.post("/deliveries", own).status() == 201
    }

    expect mill.operator.at(here).weigh(bos, "0").status() == 200
    expect newcomer.post("/deliveries", own).status() == 201

    expect strangers[1].client.post("/deliveries", own).status() == 429
    wait(day)
    expect strangers[1].client.post("/deliveries", own).status() == 201
  })
}

// These aren't limited, so that nobody can be kept from ending a session.
test "signing out and changing a password store no idempotency key" {
  with_proxied_server(() => {
    ann = joined("ann")
    passwords = `{"old_password":"ann password","password":"ann password"}`
    expect ann.with_key("k").client.post("/password", passwords).status() == 200
    expect logged_in("ann").with_key("k").client.post("/logout", "").status() == 204
    expect logged_in("ann").with_key("k").client.post("/deliveries", own).status() == 201
  })
}
