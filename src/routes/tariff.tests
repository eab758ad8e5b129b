import server/scenarios
import /src/scenes { joined, open_mill, with_server }

with scenarios

test "a manager sets the fee and its cap, and growers can read them" {
  with_server(() => {
    (mill, ann) = (open_mill(), joined("ann"))
    expect ann.client.get("/tariff").status() == 404
    expect mill.operator.set_tariff("2", "15").status() == 403
    expect mill.manager.set_tariff("2.5", "12.5").status() == 200
    for (rate, cap) in [("-1", "15"), ("100.001", "15"), ("2", "100.01"), ("2", "null")] {
      expect mill.manager.set_tariff(rate, cap).status() == 400
    }

    expect ann.client.get("/tariff").body == `{"liters_per_100_kg":2.500,"cap_percent":12.50}`
  })
}
