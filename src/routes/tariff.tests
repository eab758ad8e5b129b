import server/scenarios { Reply }
import /src/scenes {
  Person, crash, is_conflict, joined, mill_with_tariff, open_mill, tariff_json, weights_json,
  with_server,
}

with scenarios

test "a manager sets the fee and its cap, and growers can read them" {
  with_server(() => {
    (mill, ann) = (open_mill(), joined("ann"))
    expect ann.client.get("/tariff").status() == 404
    expect mill.operator.set_tariff("2", "15").status() == 403
    expect mill.manager.set_tariff("2.5", "12.5").status() == 200
    for (rate, cap) in [("-1", "15"), ("100.001", "15"), ("2", "100.01"), ("2", "null")] {
      expect mill.manager.set_tariff(rate, cap).status() == 400
    }

    expect ann.client.get("/tariff").body
      == `{"liters_per_100_kg":2.500,"cap_percent":12.50,"minimum_liters":0.000}`
  })
}

test "a manager sets a minimum from 0 to 1,000 liters, which outlasts a restart" {
  with_server(() => {
    (mill, ann) = (open_mill(), joined("ann"))
    for minimum in ["0.000", "0.001", "1000.000", "5.000"] {
      expect mill.manager.set_tariff("2", "15", minimum).json_at("minimum_liters") == minimum
    }

    in_force = ann.client.get("/tariff").body
    for minimum in ["-1", "1000.001", "5.0001", "null"] {
      expect mill.manager.set_tariff("3", "20", minimum).status() == 400
    }

    expect mill.operator.set_tariff("2", "15", "5.5").status() == 403
    expect ann.client.get("/tariff").body == in_force

    expect mill.manager.set_tariff("2", "15", "5.5").status() == 200
    expect ann.client.get("/tariff").json_at("minimum_liters") == "5.500"
    crash()
    expect ann.client.get("/tariff").json_at("minimum_liters") == "5.500"
  })
}

// ## Settling and correcting under a minimum

// The minimum, the fee and the grower's share, in one of their own batches.
fn Person.charged(self, at: Int = 0) -> List<Text> {
  fields = ["tariff.minimum_liters", "fee_liters", "entitled_liters"]
  @figures("/balances", fields.map(field => "items.{at}.{field}"))
}

fn Person.correct_tariff(self, batch: Str, minimum: Str) -> Reply {
  @correct(batch, "\"tariff\":{tariff_json("2", "15", minimum)}")
}

test "a small batch pays the minimum, which the stock and a collection go by" {
  with_server(() => {
    (mill, ann) = (mill_with_tariff(minimum: "5"), joined("ann"))
    ids = [("200", "40"), ("250", "45"), ("251", "45"), ("1000", "180")].map(((kg, liters)) => {
      mill.settled([mill.accept(ann, kg, "own")], liters)
    })

    expect ann.charged(0) == ["5.000", "5.000", "35.000"]
    expect ann.charged(1) == ["5.000", "5.000", "40.000"]
    expect ann.charged(2) == ["5.000", "5.020", "39.980"]
    expect ann.charged(3) == ["5.000", "20.000", "160.000"]

    stock = mill.operator.client.get("/stock")
    expect stock.json_at("yield_liters") == "310.000" and stock.json_at("fee_liters") == "35.020"
    expect stock.json_at("owed_liters") == "274.980"

    taken = mill.operator.collect("s1", ann, "40")
    expect taken.int_at("parts.size") == 2
    expect taken.text_at("parts.0.batch") == ids[0] and taken.json_at("parts.0.liters") == "35.000"
    expect taken.text_at("parts.1.batch") == ids[1] and taken.json_at("parts.1.liters") == "5.000"
    expect mill.manager.close(ids[0]).status() == 200
  })
}

test "a pool pays the minimum once" {
  with_server(() => {
    (mill, ann, bob, cy) =
      (mill_with_tariff(minimum: "5"), joined("ann"), joined("bob"), joined("cy"))
    brought = [(ann, "30"), (bob, "70"), (cy, "70"), (ann, "40")]
    id = mill.settled(brought.map(((grower, kg)) => mill.accept(grower, kg)), "42")
    shown = mill.operator.client.get("/batches/{id}")
    expect shown.json_at("settlement.fee_liters") == "5.000"
    expect shown.json_at("settlement.tariff.minimum_liters") == "5.000"
    expect ann.owed() == "12.334" and bob.owed() == "12.333" and cy.owed() == "12.333"
  })
}

test "a correction keeps the batch's minimum, unless it gives another tariff" {
  with_server(() => {
    (mill, ann) = (mill_with_tariff(minimum: "5"), joined("ann"))
    (marta, fruit) = (mill.manager, mill.accept(ann, "200", "own"))
    id = mill.settled([fruit], "40")
    expect marta.set_tariff("2", "15").status() == 200
    expect ann.client.get("/tariff").json_at("minimum_liters") == "0.000"

    expect marta.correct(id, `"yield_liters":44`).status() == 201
    expect ann.charged() == ["5.000", "5.000", "39.000"]
    expect marta.correct(id, weights_json([(fruit, 300)])).status() == 201
    expect ann.charged() == ["5.000", "6.000", "38.000"]
    changes = "{weights_json([(fruit, 200)])},\"tariff\":{tariff_json("2", "15")}"
    expect marta.correct(id, changes).json_at("settlement.tariff.minimum_liters") == "0.000"
    expect ann.charged() == ["0.000", "4.000", "40.000"]

    history = mill.operator.client.get("/batches/{id}/corrections")
    expect history.int_at("items.size") == 3
    for at in 0..3 {
      expect history.json_at("items.{at}.replaced.tariff.minimum_liters") == "5.000"
    }
  })
}

test "a correction's minimum has the same limits, and is for that batch alone" {
  with_server(() => {
    (mill, ann) = (mill_with_tariff(minimum: "5"), joined("ann"))
    id = mill.settled([mill.accept(ann, "200", "own")], "40")
    for minimum in ["-1", "1000.001", "5.0001", "null"] {
      expect mill.manager.correct_tariff(id, minimum).status() == 400
    }

    expect mill.operator.correct_tariff(id, "5.5").status() == 403
    expect ann.charged() == ["5.000", "5.000", "35.000"]
    expect mill.operator.client.get("/batches/{id}/corrections").int_at("items.size") == 0

    expect mill.manager.correct_tariff(id, "5.5").status() == 201
    expect ann.charged() == ["5.500", "5.500", "34.500"]
    expect ann.client.get("/tariff").json_at("minimum_liters") == "5.000"

    expect mill.operator.draw(id, "s1", ann, "34.5").status() == 201
    expect is_conflict(mill.manager.correct_tariff(id, "5.501"), "overdraw")
  })
}

test "a poor yield pays only the cap, when it's settled and when it's corrected" {
  with_server(() => {
    (mill, ann) = (mill_with_tariff(minimum: "5"), joined("ann"))
    id = mill.settled([mill.accept(ann, "100", "own")], "20")
    expect ann.charged() == ["5.000", "3.000", "17.000"]
    expect mill.manager.correct_tariff(id, "1000").status() == 201
    expect ann.charged() == ["1000.000", "3.000", "17.000"]
    expect mill.manager.correct(id, `"yield_liters":0`).status() == 201
    expect ann.charged() == ["1000.000", "0.000", "0.000"]
  })
}
