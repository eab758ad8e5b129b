import server/scenarios
import ./scenes { joined, mill_with_tariff, with_server }

with scenarios

test "a page has 50 items unless it's given a limit" {
  with_server(() => {
    ann = joined("ann")
    ids = List.filled_by(51, _ => ann.deliver("pooled"))
    first = ann.client.get("/deliveries")
    expect first.int_at("items.size") == 50
    for at in 0..50 { expect first.text_at("items.{at}.id") == ids[at] }
    last = ann.client.get("/deliveries?from={first.text_at("next")}")
    expect last.int_at("items.size") == 1 and last.text_at("items.0.id") == ids[50]
    expect last.json_at("next") == "null"
  })
}

test "every list takes a limit from 1 to 200, and only a grower's lists refuse an unknown name" {
  with_server(() => {
    (mill, ann) = (mill_with_tariff(), joined("ann"))
    (olga, batch) = (mill.owner.client, mill.settled([mill.accept(ann, "1000")], "180"))
    for (path, is_strict) in [
      ("/deliveries", true),
      ("/balances", true),
      ("/draws", true),
      ("/members", false),
      ("/batches", false),
      ("/batches/:id/draws", false),
      ("/batches/:id/corrections", false),
      ("/stock/owed", false),
    ] {
      list = path.replace(":id", batch)
      statuses = [0, 1, 200, 201].map(limit => olga.get("{list}?limit={limit}").status())
      expect (path, statuses) == (path, [400, 200, 200, 400])

      colored = olga.get("{list}?color=green")
      if is_strict {
        expect colored.status() == 400 and colored.text_at("error") == "unknown_name"
      } else {
        expect colored.status() == 200 and colored.body == olga.get(list).body
      }
    }
  })
}
