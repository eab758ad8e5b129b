// Tests of the four routes that take ?grower=.
import server/scenarios
import /src/scenes { joined, mill_with_tariff, with_server }

with scenarios

const paths: List<Text> = ["/account", "/balances", "/draws", "/deliveries"]

test "a mistyped grower is refused, and doesn't pass for someone who has nothing" {
  with_server(() => {
    (mill, ann, bob) = (mill_with_tariff(), joined("ann"), joined("bob"))
    _ = mill.settled([mill.accept(ann, "1000", "own")], "180")
    otto = mill.operator.client
    for path in paths {
      for id in ["ann", ""] { expect otto.get("{path}?grower={id}").status() == 404 }
      expect otto.get("{path}?growr={ann.id}").status() == 400

      bobs = otto.get("{path}?grower={bob.id}")
      expect bobs.status() == 200
      if path == "/account" {
        expect bobs.text_at("grower") == bob.id and bobs.json_at("owed_liters") == "0.000"
      } else {
        expect bobs.int_at("items.size") == 0
      }

      (mistyped, real) =
        (bob.client.get("{path}?grower=ann"), bob.client.get("{path}?grower={ann.id}"))
      expect (mistyped.status(), real.status()) == (403, 403) and mistyped.body == real.body
    }

    anns = otto.get("/account?grower={ann.id}")
    expect anns.text_at("grower") == ann.id and anns.json_at("owed_liters") == "160.000"
    expect otto.get("/account").text_at("grower") == mill.operator.id
  })
}

table Whom            | is_member: Bool {
  ann                 | true
  bob                 | true
  anns_name           | false
  anns_id_cut_short   | false
  anns_id_in_capitals | false
  anns_batch          | false
  empty               | false
}

// More for a query to have, and the paths that take it.
table Extra    | text: Str    | paths: Str {
  nothing      | ""           | "/account /balances /draws /deliveries"
  limit        | "limit=5"    | "/balances /draws /deliveries"
  encoded_from | "%66rom="    | "/balances /draws /deliveries"
  empty_status | "status="    | "/deliveries"
  misspelled   | "growr=ann"  | ""
  capital      | "Grower=ann" | ""
  no_value     | "all"        | ""
  no_name      | "=ann"       | ""
}

test "a query is answered only if every name in it is known, and its grower is a member" {
  with_server(() => {
    (mill, ann, bob) = (mill_with_tariff(), joined("ann"), joined("bob"))
    batch = mill.settled([mill.accept(ann, "1000", "own")], "180")
    expect mill.operator.draw(batch, "d1", ann, "1").status() == 201
    (at, is_staff) = (each(0..paths.size), each(true, false))
    caller = if is_staff { mill.operator } else { ann }
    for whom in Whom.all {
      id: Text = match whom {
        :ann => ann.id
        :bob => bob.id
        :anns_name => "ann"
        :anns_id_cut_short => ann.id.first_bytes(ann.id.size - 1)
        :anns_id_in_capitals => ann.id.upper_ascii()
        :anns_batch => batch
        :empty => ""
      }

      for extra in Extra.all {
        target = "{paths[at]}?grower={id}&{extra.text}"
        reply = caller.client.get(target)
        status = if not extra.paths.contains(paths[at]) {
          400
        } else if is_staff {
          if whom.is_member { 200 } else { 404 }
        } else {
          if whom == :ann { 200 } else { 403 }
        }

        expect (target, reply.status()) == (target, status)
        if status == 200 {
          expect reply.body == (if whom == :ann { ann } else { bob }).client.get(paths[at]).body
        }
      }
    }
  })
}
