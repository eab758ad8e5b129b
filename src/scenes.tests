// Steps for the tests that run the real server on a simulated network, disk and clock.
import json
import server/scenarios { Reply, TestClient, anonymous, as_user, kill, start }
import ./main

pub fn with_server(scene: fn()) {
  scenarios.run(main.main, settings: ["OWNER_NAME=olga", "OWNER_PASSWORD=olga password"], scene)
}

// Kills the server, and starts it again on the same data.
pub fn crash() {
  kill()
  start([])
}

pub data Person { id: Text, client: TestClient }

// The same person, sending each request under this idempotency key.
pub fn Person.with_key(self, key: Str) -> Person {
  Person { ..self, client: @client.with_header("idempotency-key", key) }
}

// This sends a form. If main.tests' set-up signs in by JSON, the access test's own requests give
// its grower a new password, which ends the spare session before that can be tried.
fn enter(path: Str, name: Str, password: Str) -> Reply {
  anonymous().post(path, "name={name.percent_encode()}&password={password.percent_encode()}", :form)
}

pub fn try_joining(name: Str, password: Str) -> Reply { enter("/join", name, password) }
pub fn try_logging_in(name: Str, password: Str) -> Reply { enter("/login", name, password) }

fn person_in(session: Reply) -> Person {
  Person { id: session.text_at("id"), client: as_user(session.text_at("name")).with_login(session) }
}

// Unless a test gives another, Ann's password is "ann password".
pub fn joined(name: Str, password: Text? = none) -> Person {
  person_in(try_joining(name, password else "{name} password"))
}

pub fn logged_in(name: Str, password: Text? = none) -> Person {
  person_in(try_logging_in(name, password else "{name} password"))
}

// Starts the server again with this `OWNER_NAME`, and signs them in.
pub fn started_by(name: Str) -> Person {
  start(["OWNER_NAME={name}", "OWNER_PASSWORD={name} password"])
  logged_in(name)
}

pub fn Person.appoint(self, member: Person, role: Str) -> Reply {
  @client.put("/members/{member.id}/role", json.object().put("role", role).finish())
}

// The ids of the members whose passwords a change of role ended.
pub fn ended_by(reply: Reply) -> List<Text> {
  json.decode<List<Text>>(reply.json_at("ended_passwords"))
}

pub fn Person.give_password(self, member: Person, password: Str) -> Reply {
  @client.put("/members/{member.id}/password", json.object().put("password", password).finish())
}

pub fn is_signed_in(person: Person) -> Bool { person.client.get("/balances").status() != 401 }

pub fn Person.choose_password(self, current: Str, password: Str) -> Reply {
  body = json.object().put("old_password", current).put("password", password).finish()
  @client.post("/password", body)
}

pub data Mill { owner: Person, manager: Person, operator: Person }

pub fn open_mill() -> Mill {
  (owner, manager, operator) = (logged_in("olga"), joined("marta"), joined("otto"))
  expect owner.appoint(manager, "manager").status() == 200
  expect manager.appoint(operator, "operator").status() == 200
  Mill { owner, manager, operator }
}

// Returns the delivery's id.
pub fn Person.deliver(self, pressing: Str) -> Text {
  @client.post("/deliveries", json.object().put("pressing", pressing).finish()).text_at("id")
}

pub fn Person.weigh(self, delivery: Str, accepted_kg: Str) -> Reply {
  @client.put("/deliveries/{delivery}/weight", "\{\"accepted_kg\":{accepted_kg}}")
}

// A `minimum` of "" is left out.
pub fn tariff_json(rate: Str, cap: Str, minimum: Str = "") -> Text {
  least = if minimum == "" { "" } else { ",\"minimum_liters\":{minimum}" }
  "\{\"liters_per_100_kg\":{rate},\"cap_percent\":{cap}{least}}"
}

pub fn Person.set_tariff(self, rate: Str, cap: Str, minimum: Str = "") -> Reply {
  @client.put("/tariff", tariff_json(rate, cap, minimum))
}

// Its fee is 2 liters for each 100 kg, with a cap of 15%. `open_mill` sets none.
pub fn mill_with_tariff(minimum: Str = "") -> Mill {
  mill = open_mill()
  expect mill.manager.set_tariff("2", "15", minimum).status() == 200
  mill
}

// Has the grower deliver fruit and the operator weigh it, and returns the delivery's id.
pub fn Mill.accept(self, grower: Person, kg: Str, pressing: Str = "pooled") -> Text {
  id = grower.deliver(pressing)
  expect @operator.weigh(id, kg).status() == 200
  id
}

pub fn Person.batch(self, deliveries: [Text]) -> Reply {
  @client.post("/batches", json.object().put("deliveries", copy deliveries).finish())
}

pub fn Person.record_yield(self, batch: Str, liters: Str) -> Reply {
  @client.put("/batches/{batch}/yield", "\{\"liters\":{liters}}")
}

pub fn Person.settle(self, batch: Str) -> Reply { @client.post("/batches/{batch}/settle", "") }

// Returns the batch's id.
pub fn Mill.pressed(self, deliveries: [Text], liters: Str) -> Text {
  id = @operator.batch(deliveries).text_at("id")
  expect @operator.record_yield(id, liters).status() == 200
  id
}

// Presses these deliveries and settles them under the tariff in force. Returns the batch's id.
pub fn Mill.settled(self, deliveries: [Text], liters: Str) -> Text {
  id = @pressed(deliveries, liters)
  expect @manager.settle(id).status() == 200
  id
}

// Returns the mill, Ann, Bo and a settled batch, in which Ann is owed 96 liters and Bo 64.
pub fn settled_pool() -> (Mill, Person, Person, Text) {
  (mill, ann, bo) = (mill_with_tariff(), joined("ann"), joined("bo"))
  id = mill.settled([mill.accept(ann, "600"), mill.accept(bo, "400")], "180")
  (mill, ann, bo, id)
}

// Settles two batches of Cy's own, which owe him 18 and 160 liters.
pub fn Mill.two_batches_for(self, cy: Person) -> (Text, Text) {
  (@settled([@accept(cy, "100", "own")], "20"), @settled([@accept(cy, "1000", "own")], "180"))
}

// Four batches, made in this order. Ann is owed 96 liters from A, 80 from B and 45.45 from C, and
// Bob 64 from A and 106.05 from C. B is Ann's own pressing. D is Bob's, and isn't settled.
pub data Harvest { mill: Mill, ann: Person, bob: Person, a: Text, b: Text, c: Text, d: Text }

pub fn harvest() -> Harvest {
  (mill, ann, bob) = (mill_with_tariff(), joined("ann"), joined("bob"))
  a = mill.pressed([mill.accept(ann, "600"), mill.accept(bob, "400")], "180")
  b = mill.pressed([mill.accept(ann, "500", "own")], "90")
  c = mill.pressed([mill.accept(ann, "300"), mill.accept(bob, "700")], "171.5")
  d = mill.pressed([mill.accept(bob, "200", "own")], "30")
  for id in [c, b, a] { expect mill.manager.settle(id).status() == 200 }
  Harvest { mill, ann, bob, a, b, c, d }
}

pub fn Person.draw(self, batch: Str, slip: Str, grower: Person, liters: Str) -> Reply {
  body = "\{\"slip\":\"{slip}\",\"grower\":\"{grower.id}\",\"liters\":{liters}}"
  @client.post("/batches/{batch}/draws", body)
}

// A `pressing` of "" is left out.
pub fn Person.collect(self, slip: Str, grower: Person, liters: Str, pressing: Str = "") -> Reply {
  kind = if pressing == "" { "" } else { ",\"pressing\":\"{pressing}\"" }
  body = "\{\"slip\":\"{slip}\",\"grower\":\"{grower.id}\",\"liters\":{liters}{kind}}"
  @client.post("/collections", body)
}

pub fn Person.void(self, slip: Str) -> Reply {
  @client.post("/draws/{slip}/void", `{"reason":"a typing mistake"}`)
}

// A `keep_closed` of "" is left out.
pub fn Person.void_collection(self, slip: Str, keep_closed: Str = "") -> Reply {
  keep = if keep_closed == "" { "" } else { ",\"keep_closed\":{keep_closed}" }
  @client.post("/collections/{slip}/void", "\{\"reason\":\"a typing mistake\"{keep}}")
}

// `changes` is JSON for the members that follow the reason.
pub fn Person.correct(self, batch: Str, changes: Str) -> Reply {
  @client.post("/batches/{batch}/corrections", "\{\"reason\":\"a misreading\",{changes}}")
}

// A correction's `weights`, from the kilograms that are accepted of each delivery.
pub fn weights_json(weights: [(Text, Int)]) -> Text {
  items = weights.map(((id, kg)) => "\{\"delivery\":\"{id}\",\"accepted_kg\":{kg}}")
  "\"weights\":[{items.join(",")}]"
}

pub fn Person.close(self, batch: Str) -> Reply { @client.post("/batches/{batch}/close", "") }

// The figures at these places in the reply to a GET, as they're written there.
pub fn Person.figures(self, path: Str, places: [Text]) -> List<Text> {
  reply = @client.get(path)
  places.map(place => reply.json_at(place))
}

// The same figure from each item of one of a reply's lists.
pub fn column(reply: Reply, list: Str, place: Str) -> List<Text> {
  List.filled_by(reply.int_at("{list}.size"), at => reply.json_at("{list}.{at}.{place}"))
}

// What they're owed from each of their batches.
pub fn Person.debts(self) -> List<Text> { column(@client.get("/balances"), "items", "owed_liters") }

// What they're owed from their first batch.
pub fn Person.owed(self) -> Text { @debts()[0] }

// Whether the request was refused with 409 and this code.
pub fn is_conflict(reply: Reply, code: Str) -> Bool {
  reply.status() == 409 and reply.text_at("error") == code
}
