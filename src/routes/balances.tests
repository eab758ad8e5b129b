import server/scenarios
import /src/scenes { joined, mill_with_tariff, with_server }

with scenarios

test "growers see only their own share of a pool" {
  with_server(() => {
    (mill, ann, bo, cy) = (mill_with_tariff(), joined("ann"), joined("bo"), joined("cy"))
    id = mill.settled([mill.accept(ann, "600"), mill.accept(bo, "400")], "180")
    anns = ann.client.get("/balances")
    expect anns.int_at("items.size") == 1 and anns.text_at("items.0.batch") == id
    expect anns.json_at("items.0.accepted_kg") == "600.000"
    expect anns.json_at("items.0.entitled_liters") == "96.000"
    expect not anns.contains(bo.id) and not anns.body.contains("180.000")
    expect cy.client.get("/balances").int_at("items.size") == 0

    bos = "/balances?grower={bo.id}"
    expect ann.client.get(bos).status() == 403
    expect mill.operator.client.get(bos).json_at("items.0.entitled_liters") == "64.000"
  })
}

test "a pressing of one's own also shows its yield and its fee" {
  with_server(() => {
    (mill, ann) = (mill_with_tariff(), joined("ann"))
    _ = mill.settled([mill.accept(ann, "1000", "own")], "100")
    balances = ann.client.get("/balances")
    expect balances.json_at("items.0.yield_liters") == "100.000"
    expect balances.json_at("items.0.fee_liters") == "15.000" and ann.owed() == "85.000"
  })
}
