import server/scenarios { kill, start }
import /src/scenes { joined, open_mill, with_server }

with scenarios

test "a manager sets the fee and its cap, and growers can read them" {
  with_server(() => {
    (mill, ann) = (open_mill(), joined("ann"))
    expect ann.client.get("/tariff").status() == 404
    expect mill.operator.set_tariff("2", "15").status() == 403
    expect mill.manager.set_tariff("2.5", "12.5").status() == 200
    for (rate, cap) in [("-1", "15"), ("100.001", "15"), ("2", "100.01"), ("2", "null")] {
      expect mill.manager.set_tariff(rate, cap).status() == 400
    }

    expect ann.client.get("/tariff").body
      == `{"liters_per_100_kg":2.500,"cap_percent":12.50,"minimum_liters":0.000}`
  })
}

test "a manager sets a minimum from 0 to 1,000 liters, which outlasts a restart" {
  with_server(() => {
    (mill, ann) = (open_mill(), joined("ann"))
    for minimum in ["0.000", "0.001", "1000.000", "5.000"] {
      expect mill.manager.set_tariff("2", "15", minimum).json_at("minimum_liters") == minimum
    }

    in_force = ann.client.get("/tariff").body
    for minimum in ["-1", "1000.001", "5.0001", "null"] {
      expect mill.manager.set_tariff("3", "20", minimum).status() == 400
    }

    expect mill.operator.set_tariff("2", "15", "5.5").status() == 403
    expect ann.client.get("/tariff").body == in_force

    expect mill.manager.set_tariff("2", "15", "5.5").status() == 200
    expect ann.client.get("/tariff").json_at("minimum_liters") == "5.500"
    kill()
    start([])
    expect ann.client.get("/tariff").json_at("minimum_liters") == "5.500"
  })
}
