#!/usr/bin/env python3
"""Takes the largest batch through the built server: 1,000 growers with 100 tonnes each.

They're settled, corrected, drawn with every request sent twice at once, and closed. The server is
killed along the way, and gets new owners. Then one grower collects from 1,000 batches under one slip,
which is voided with half of them closed, and a manager who gave 1,000 passwords is dismissed.
"""
from collections import Counter
from concurrent.futures import ThreadPoolExecutor
from decimal import Decimal

from mill import running, send, slowest

GROWERS = 1000
BATCHES = 1000
OWNER = {"name": "olga", "password": "a long password"}


def owned_by(name):
    return running(OWNER_NAME=name, OWNER_PASSWORD=OWNER["password"])


def call(*args, **options):
    status, reply = send(*args, **options)
    assert status in (200, 201), (args[:2], status, reply)
    return reply


def bring_fruit(number, owner):
    # One address may only make 600 accounts in an hour.
    login = {"name": f"grower{number}", "password": "a long password"}
    grower = call("POST", "/join", body=login, source=f"127.0.0.{1 + number % 2}")
    new = {"pressing": "pooled", "note": "\N{OLIVE}" * 500}
    delivery = call("POST", "/deliveries", grower["token"], new)["id"]
    call("PUT", f"/deliveries/{delivery}/weight", owner, {"accepted_kg": 100000})
    return grower, delivery


def check_total(settlement):
    assert len(settlement["shares"]) == GROWERS
    shared = sum(share["entitled_liters"] for share in settlement["shares"])
    assert shared + settlement["fee_liters"] == settlement["yield_liters"]


def settle(owner, deliveries):
    too_many = {"deliveries": deliveries + ["one more"]}
    assert send("POST", "/batches", owner, too_many)[0] == 400
    batch = "/batches/" + call("POST", "/batches", owner, {"deliveries": deliveries})["id"]
    call("PUT", f"{batch}/yield", owner, {"liters": 100000000})
    tariff = {"liters_per_100_kg": 100, "cap_percent": 33.33, "minimum_liters": 1000}
    call("PUT", "/tariff", owner, tariff)
    check_total(call("POST", f"{batch}/settle", owner)["settlement"])

    weights = [
        {"delivery": delivery, "accepted_kg": 100000 - at, "rejected_kg": 99999.999}
        for at, delivery in enumerate(deliveries)
    ]
    correction = {"reason": "x" * 500, "deliveries": deliveries, "weights": weights}
    assert send("POST", f"{batch}/corrections", owner, correction)[1]["error"] == "impossible_yield"
    correction["yield_liters"] = sum(weight["accepted_kg"] for weight in weights)
    settlement = call("POST", f"{batch}/corrections", owner, correction)["settlement"]
    check_total(settlement)
    assert len(call("GET", f"{batch}/corrections", owner)["items"]) == 1

    correction["tariff"] = dict(tariff, liters_per_100_kg=0)
    settlement = call("POST", f"{batch}/corrections", owner, correction)["settlement"]
    check_total(settlement)
    assert settlement["fee_liters"] == 1000
    return batch, settlement["shares"]


def draw_everything(pool, owner, batch, shares):
    # Each share is asked for under two slips, and each slip is sent twice.
    draws = [
        {"slip": f"{slip}{at}", "grower": share["grower"], "liters": float(share["entitled_liters"])}
        for at, share in enumerate(shares)
        for slip in "abab"
    ]
    statuses = pool.map(lambda draw: send("POST", f"{batch}/draws", owner, draw)[0], draws)
    assert Counter(statuses) == {201: GROWERS, 200: GROWERS, 409: 2 * GROWERS}


def check_owed(owner, growers):
    owed, page = [], {"next": ""}
    while page["next"] is not None:
        page = call("GET", f"/stock/owed?limit=200&from={page['next']}", owner)
        owed += page["items"]
    assert sorted(one["grower"] for one in owed) == sorted(grower["id"] for grower in growers)
    stock = call("GET", "/stock", owner)
    assert stock["owed_liters"] == sum(one["owed_liters"] for one in owed)
    assert stock["yield_liters"] == stock["fee_liters"] + stock["drawn_liters"] + stock["owed_liters"]


def settle_own(owner, grower):
    new = {"pressing": "own"}
    deliveries = [call("POST", "/deliveries", grower["token"], new)["id"] for _ in range(2)]
    for delivery in deliveries:
        call("PUT", f"/deliveries/{delivery}/weight", owner, {"accepted_kg": 100000})
    batch = call("POST", "/batches", owner, {"deliveries": deliveries})["id"]
    call("PUT", f"/batches/{batch}/yield", owner, {"liters": 199999.999})
    call("POST", f"/batches/{batch}/settle", owner)
    return batch


def collect_from_many(owner):
    grower = call("POST", "/join", body=dict(OWNER, name="cy"))
    call("PUT", "/tariff", owner, {"liters_per_100_kg": 0, "cap_percent": 0})
    batches = [settle_own(owner, grower) for _ in range(BATCHES)]
    parts = [{"batch": batch, "liters": Decimal("199999.999"), "voided": False} for batch in batches]

    # This is twice what one batch can hold.
    order = {"slip": "first", "grower": grower["id"], "liters": 199999999}
    assert call("GET", "/account", grower["token"])["owed_own_liters"] == order["liters"]
    check_owed(owner, [grower])
    too_much = dict(order, liters=199999999.001)
    assert send("POST", "/collections", owner, too_much)[1]["error"] == "overdraw"
    status, collection = send("POST", "/collections", owner, order, key="k")
    assert status == 201 and collection["parts"] == parts
    assert send("POST", "/collections", owner, order, key="k") == (200, collection)
    assert call("GET", "/collections/first", grower["token"]) == collection
    check_owed(owner, [])

    call("POST", "/collections/first/void", owner, {"reason": "\N{OLIVE}" * 500})
    check_owed(owner, [grower])
    assert call("POST", "/collections", owner, dict(order, slip="second"))["parts"] == parts
    assert call("GET", "/account", grower["token"])["drawn_liters"] == order["liters"]

    for batch in batches[::2]:
        call("POST", f"/batches/{batch}/close", owner)
    void = {"reason": "\N{OLIVE}" * 500, "keep_closed": True}
    voided = call("POST", "/collections/second/void", owner, void)["parts"]
    assert voided == [dict(part, voided=at % 2 == 1) for at, part in enumerate(parts)]
    assert call("GET", "/account", grower["token"])["owed_liters"] == Decimal("99999999.5")


def dismiss_giver(owner, growers):
    mia = call("POST", "/join", body=dict(OWNER, name="mia"))
    call("PUT", f"/members/{mia['id']}/role", owner, {"role": "manager"})
    ids, given = [grower["id"] for grower in growers], {"password": "given by mia"}
    with ThreadPoolExecutor(4) as pool:
        list(pool.map(lambda id: call("PUT", f"/members/{id}/password", mia["token"], given), ids))
    login = dict(given, name=growers[-1]["name"])
    token = call("POST", "/login", body=login)["token"]
    dismissed = call("PUT", f"/members/{mia['id']}/role", owner, {"role": "grower"})
    assert dismissed["ended_passwords"] == sorted(ids)
    assert send("GET", "/account", token)[0] == 401 and send("POST", "/login", body=login)[0] == 401


def main():
    with owned_by(OWNER["name"]), ThreadPoolExecutor(4) as pool:
        owner = call("POST", "/login", body=OWNER)["token"]
        brought = list(pool.map(lambda number: bring_fruit(number, owner), range(GROWERS)))
        batch, shares = settle(owner, [delivery for _, delivery in brought])
        check_owed(owner, [grower for grower, _ in brought])
        draw_everything(pool, owner, batch, shares)

    with owned_by("oscar"):
        for path in ["/deliveries", "/members", f"{batch}/draws"]:
            assert len(call("GET", f"{path}?limit=200", owner)["items"]) == 200
        assert call("POST", f"{batch}/close", owner)["status"] == "closed"
        [balance] = call("GET", "/balances", brought[0][0]["token"])["items"]
        assert balance["drawn_liters"] > 0 and balance["owed_liters"] == 0

    # Oscar joined after all the growers, so his rank isn't on the first page of members.
    with owned_by("otilia"):
        oscar, otilia = (call("POST", "/login", body=dict(OWNER, name=n)) for n in ["oscar", "otilia"])
        longest = {"password": "olives, " * 512}
        call("PUT", f"/members/{oscar['id']}/password", otilia["token"], longest)
        call("POST", "/login", body=dict(longest, name="oscar"))
        collect_from_many(owner)
        dismiss_giver(owner, [grower for grower, _ in brought])

    for route, seconds in slowest.most_common(14):
        print(f"{seconds * 1000:5.0f} ms at most for {route}")


main()
