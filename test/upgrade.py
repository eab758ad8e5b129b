#!/usr/bin/env python3
"""Starts the built server on stores that earlier versions wrote. These aren't scenes, since the
stores have real password hashes. In each, Marta is a manager and Otto an operator.

store_with_impossible_yields/ is from before yields were limited or owners ranked. Olga and then Oona
were added as owners. A pool of 600 kg from Ann and 400 kg from Bo was settled with 1,800 liters. Cy's
100 kg has a yield of 180, and isn't settled.

store_with_a_draw/ is from before collections. Ann has 96 liters from a pool, 80 from her own
pressing and 45.45 from another pool, and has drawn 90 from the first under the slip d1. Bob has 64
and 106.05 from the pools, and his own pressing of 30 liters isn't settled.

store_without_a_minimum/ is from before minimum fees. Ann has two batches of her own, each of 200 kg
with a yield of 40. The first was settled with 41 liters and corrected, and she has drawn all 36 of
her share. The second isn't settled.

store_with_a_locked_collection/ is from before keep_closed, and has the manager Mia in place of Marta
and Otto. Cy's two batches owed him 18 and 160 liters. His collection s0, of 20, was voided. Then s1
took 150, and the first batch was closed. Mia gave Bob his password, Giuseppina's is her name, and
one member is ann with a Cyrillic a.
"""
import shutil
from decimal import Decimal
from pathlib import Path

import mill

IMPOSSIBLE = (409, "impossible_yield")
NEW_OWNER = {"OWNER_NAME": "oscar", "OWNER_PASSWORD": "oscar password"}


def old_mill(folder, store, **settings):
    shutil.copytree(Path(__file__).parent / store, folder)
    return mill.running(DATA=folder, **settings)


class Person:
    def __init__(self, name, password=None):
        login = {"name": name, "password": password or f"{name} password"}
        session = mill.send("POST", "/login", body=login)[1]
        self.id, self.token = session["id"], session["token"]

    def send(self, method, path, **body):
        return mill.send(method, path, self.token, body or None)

    def outcome(self, method, path, **body):
        """Returns the status, along with the code if it's a refusal."""
        status, reply = self.send(method, path, **body)
        return status if status < 400 else (status, reply["error"])

    def items(self, path):
        return self.send("GET", path)[1]["items"]

    def owed(self):
        return self.items("/balances")[0]["owed_liters"]

    def batch(self, status):
        return "/batches/" + self.items(f"/batches?status={status}")[0]["id"]

    def draw(self, batch, slip, grower, liters):
        return self.outcome("POST", f"{batch}/draws", slip=slip, grower=grower.id, liters=liters)

    def correct(self, batch, liters):
        return self.outcome("POST", f"{batch}/corrections", reason="a typo", yield_liters=liters)


def a_correction_has_to_bring_a_batch_within_the_limit():
    marta, ann, bo = map(Person, ["marta", "ann", "bo"])
    pool = marta.batch("settled")
    assert (ann.owed(), bo.owed()) == (1068, 712)
    assert marta.draw(pool, "s1", ann, 50) == 201
    assert marta.correct(pool, 1700) == IMPOSSIBLE
    assert marta.correct(pool, 1800) == IMPOSSIBLE
    assert marta.correct(pool, 180) == 201
    assert (ann.owed(), bo.owed()) == (46, 64)


def a_batch_over_the_limit_can_be_drawn_from_and_closed():
    marta, ann, bo = map(Person, ["marta", "ann", "bo"])
    pool = marta.batch("settled")
    assert marta.draw(pool, "s1", ann, 1068) == 201
    assert marta.draw(pool, "s2", bo, 700) == 201
    assert marta.outcome("POST", "/draws/s2/void", reason="a typo") == 200
    assert marta.draw(pool, "s3", bo, 712) == 201
    assert marta.outcome("POST", f"{pool}/close") == 200


def a_yield_over_the_limit_has_to_be_entered_again():
    marta = Person("marta")
    batch = marta.batch("pressed")
    assert marta.outcome("POST", f"{batch}/settle") == IMPOSSIBLE
    assert marta.outcome("PUT", f"{batch}/yield", liters=18) == 200
    assert marta.outcome("POST", f"{batch}/settle") == 200


def a_new_owner_outranks_the_old_ones():
    olga, oona, oscar = map(Person, ["olga", "oona", "oscar"])
    for caller, member in [(olga, oona), (oona, olga), (olga, oscar), (oona, oscar)]:
        assert caller.send("PUT", f"/members/{member.id}/role", role="grower")[0] == 403
    for member in [olga, oona]:
        assert oscar.outcome("PUT", f"/members/{member.id}/password", password="ripe olives") == 200
        assert oscar.outcome("PUT", f"/members/{member.id}/role", role="grower") == 200
        assert member.send("GET", "/balances")[0] == 401


def an_old_draw_keeps_its_slip_and_counts_in_the_totals():
    marta, ann = map(Person, ["marta", "ann"])
    pool = marta.batch("settled")
    assert [(draw["slip"], draw["liters"]) for draw in ann.items("/draws")] == [("d1", 90)]
    assert marta.items(f"{pool}/draws") == ann.items("/draws")
    assert marta.draw(pool, "d1", ann, 90) == 200
    assert marta.draw(pool, "d1", ann, 6) == (409, "slip_reused")
    collection = {"slip": "d1", "grower": ann.id, "liters": 90}
    assert marta.outcome("POST", "/collections", **collection) == (409, "slip_reused")
    assert marta.send("GET", "/collections/d1")[0] == 404
    assert ann.owed() == 6
    assert ann.send("GET", "/account")[1]["owed_liters"] == Decimal("131.45")
    stock = marta.send("GET", "/stock")[1]
    assert (stock["drawn_liters"], stock["owed_liters"]) == (90, Decimal("301.5"))
    owed = [(one["name"], one["owed_liters"]) for one in marta.items("/stock/owed")]
    assert owed == [("ann", Decimal("131.45")), ("bob", Decimal("170.05"))]
    assert marta.outcome("POST", "/draws/d1/void", reason="a typo") == 200
    assert ann.owed() == 96
    assert ann.send("GET", "/account")[1]["owed_liters"] == Decimal("221.45")


def an_old_settlement_keeps_its_fee_when_a_minimum_is_set():
    marta, ann = map(Person, ["marta", "ann"])
    first, second = marta.batch("settled"), marta.batch("pressed")
    old = {"liters_per_100_kg": 2, "cap_percent": 15, "minimum_liters": 0}
    new = dict(old, minimum_liters=5)
    assert ann.send("GET", "/tariff") == (200, old)
    assert marta.send("GET", first)[1]["settlement"]["tariff"] == old
    [replaced] = [one["replaced"] for one in marta.items(f"{first}/corrections")]
    assert (replaced["tariff"], replaced["yield_liters"], replaced["fee_liters"]) == (old, 41, 4)

    assert marta.send("PUT", "/tariff", **new) == (200, new)
    assert marta.outcome("POST", f"{second}/settle") == 200
    balances = ann.items("/balances")
    charged = [(one["tariff"], one["fee_liters"], one["owed_liters"]) for one in balances]
    assert charged == [(old, 4, 0), (new, 5, 35)]
    stock = marta.send("GET", "/stock")[1]
    assert (stock["fee_liters"], stock["owed_liters"]) == (9, 35)
    refusal = marta.outcome("POST", f"{first}/corrections", reason="a new fee", tariff=new)
    assert refusal == (409, "overdraw") and ann.items("/balances") == balances


def an_old_collection_can_be_voided_in_its_open_batch():
    mia, cy = map(Person, ["mia", "cy"])

    def parts(slip):
        shown = cy.send("GET", f"/collections/{slip}")[1]
        return [(part["liters"], part["voided"]) for part in shown["parts"]]

    assert parts("s0") == [(18, True), (2, True)]
    assert parts("s1") == [(18, False), (132, False)]
    assert cy.send("GET", "/account")[1]["owed_liters"] == 28
    assert mia.outcome("POST", "/collections/s1/void", reason="a typo") == (409, "closed")
    assert mia.outcome("POST", "/collections/s1/void", reason="a typo", keep_closed=True) == 200
    assert parts("s1") == [(18, False), (132, True)]
    assert cy.send("GET", "/account")[1]["owed_liters"] == 160


def old_names_and_passwords_still_work():
    olga, mia = map(Person, ["olga", "mia"])
    assert olga.send("PUT", f"/members/{mia.id}/role", role="grower")[1]["ended_passwords"] == []
    for login in [("bob", "given by mia"), ("giuseppina", "giuseppina"), ("\u0430nn", None)]:
        assert Person(*login).outcome("GET", "/account") == 200


with old_mill("corrected", "store_with_impossible_yields"):
    a_correction_has_to_bring_a_batch_within_the_limit()
with old_mill("closed", "store_with_impossible_yields"):
    a_batch_over_the_limit_can_be_drawn_from_and_closed()
    a_yield_over_the_limit_has_to_be_entered_again()
with old_mill("recovered", "store_with_impossible_yields", **NEW_OWNER):
    a_new_owner_outranks_the_old_ones()
with old_mill("drawn", "store_with_a_draw"):
    an_old_draw_keeps_its_slip_and_counts_in_the_totals()
with old_mill("minimum", "store_without_a_minimum"):
    an_old_settlement_keeps_its_fee_when_a_minimum_is_set()
with old_mill("locked", "store_with_a_locked_collection"):
    an_old_collection_can_be_voided_in_its_open_batch()
    old_names_and_passwords_still_work()
