// Tests of the four routes that take ?grower=.
import server/scenarios
import /src/scenes { joined, open_mill, with_server }

with scenarios

const paths: List<Text> = ["/account", "/balances", "/draws", "/deliveries"]

test "a mistyped grower is refused, and doesn't pass for someone who has nothing" {
  with_server(() => {
    (mill, ann, bob) = (open_mill(), joined("ann"), joined("bob"))
    _ = mill.settled([mill.accept(ann, "1000", "own")], "180")
    otto = mill.operator.client
    for path in paths {
      for id in ["ann", ""] { expect otto.get("{path}?grower={id}").status() == 404 }
      expect otto.get("{path}?growr={ann.id}").status() == 400

      bobs = otto.get("{path}?grower={bob.id}")
      expect bobs.status() == 200
      if path == "/account" {
        expect bobs.text_at("grower") == bob.id and bobs.json_at("owed_liters") == "0.000"
      } else {
        expect bobs.int_at("items.size") == 0
      }

      (mistyped, real) =
        (bob.client.get("{path}?grower=ann"), bob.client.get("{path}?grower={ann.id}"))
      expect (mistyped.status(), real.status()) == (403, 403) and mistyped.body == real.body
    }

    anns = otto.get("/account?grower={ann.id}")
    expect anns.text_at("grower") == ann.id and anns.json_at("owed_liters") == "160.000"
    expect otto.get("/account").text_at("grower") == mill.operator.id
  })
}
