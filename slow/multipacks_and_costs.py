#!/usr/bin/env python3
"""Tries the longest ladders of multipacks, and the most waiting costs, through the built server.

Run it as test/full_catalog.py is: in an empty folder, with PROGRAM and PORT set.
"""
import pathlib
import sys

sys.path.insert(0, str(pathlib.Path(__file__).resolve().parent.parent / "test"))
from full_catalog import (
    Shop, cut_against_a_floor, in_parallel, ladder, long_name, loosest, new_item, reprice, timed,
)


def multipacks(family):
    """A pack, and bundles of 2 to 100 of it, at the prices of a ladder."""
    single, *larger = ladder(family, 100, 8_999_999)
    return [single] + [new_item(item["sku"], item["price"], bundle={single["sku"]: item["pack"]["size"]}) for item in larger]


def pile_up_costs(name, family_count, repricing_count, are_rejected=False):
    """Each repricing sends a cost for every item, and then a sale meets them all."""
    print(name)
    shop = Shop(name)
    try:
        shop.start()
        catalog = {long_name(n): {"category": "all", "items": ladder(n, 100, 99_999)} for n in range(family_count)}
        in_parallel(lambda id: shop.call("PUT", f"/families/{id}", catalog[id], 201), catalog)
        items = [item for family in catalog.values() for item in family["items"]]

        def submit(**asked):
            return shop.call("POST", "/repricings", {"title": name, **asked}, 201)["id"]

        def accept(repricing, status):
            return shop.call("POST", f"/repricings/{repricing}/families/{long_name(0)}/accept", status=status)

        costs = {item["sku"]: item["price"] * 58 // 100 for item in items}
        with timed("  send the costs"):
            senders = [submit(costs=costs) for _ in range(repricing_count)]
        if are_rejected:
            in_parallel(lambda id: shop.call("POST", f"/repricings/{id}/families/{long_name(0)}/reject"), senders)
        sale, rise = submit(changes=[{"percent": -10}]), submit(changes=[{"percent": 1}])

        shop.kill()
        with timed("  restart"):
            shop.start()
        with timed("  refuse the sale"):
            assert accept(sale, 409)["repricing"] == senders[-1]
        with timed("  delete the newest"):
            shop.call("DELETE", f"/repricings/{senders[-1]}", status=204)
        assert accept(sale, 409)["repricing"] == senders[-2]
        with timed("  accept a rise"):
            accept(rise, 200)
        with timed("  undo it"):
            shop.call("POST", f"/repricings/{rise}/families/{long_name(0)}/undo")

        revision = shop.call("GET", f"/families/{long_name(0)}")["revision"]
        with timed("  enter the family again"):
            shop.call("PUT", f"/families/{long_name(0)}", dict(catalog[long_name(0)], revision=revision))
        sale = submit(changes=[{"percent": -10}])
        assert accept(sale, 409)["repricing"] == senders[-2]
        shop.call("DELETE", f"/repricings/{sale}", status=204)

        revision = shop.call("GET", f"/families/{long_name(0)}")["revision"]
        cheaper = [dict(item, cost=item["cost"] - 1) for item in catalog[long_name(0)]["items"]]
        shop.call("PUT", f"/families/{long_name(0)}", {"category": "all", "items": cheaper, "revision": revision})
        sale = submit(changes=[{"percent": -10}])
        with timed("  accept a sale"):
            accept(sale, 200)
    finally:
        shop.kill()


reprice("multipacks", 1_000, multipacks, loosest, cut_against_a_floor)
pile_up_costs("one_family", 1, 9_998)
pile_up_costs("all_rejected", 1, 9_998, are_rejected=True)
pile_up_costs("every_family", 1_000, 18)
