#!/usr/bin/env python3
"""Settles the families that are slowest to repair, by a suggestion and a rework, through the built server.

Run it as test/full_catalog.py is: in an empty folder, with PROGRAM and PORT set.
"""
from full_catalog import Shop, ladder, long_name, loosest, new_item, timed


def grades(family):
    """Each pack is compared with all of the others, and the best is listed first."""
    return [new_item(long_name(family, n), 400_000_000 + n, pack={"size": 1, "grade": n}) for n in reversed(range(100))]


def graded_bundle(family):
    """Any of 99 grades could be the one that rises to hold up their bundle."""
    packs = [new_item(long_name(family, n), 5_000_000 + n, pack={"size": 1, "grade": n}) for n in reversed(range(99))]
    return packs + [new_item(long_name(family, "set"), 495_000_000, bundle={pack["sku"]: 1 for pack in packs})]


def graded_bundles(family):
    """Fifty grades, and fifty bundles of them all."""
    packs = [new_item(long_name(family, n), 9_000_000 + n, pack={"size": 1, "grade": n}) for n in reversed(range(50))]
    parts = {pack["sku"]: 1 for pack in packs}
    return packs + [new_item(long_name(family, "set", n), 450_000_000, bundle=parts) for n in range(50)]


def settle(shop, id, items):
    """A sale is blocked by the last item's new cost, which the others have to make room for."""
    print(id)
    shop.call("PUT", f"/families/{id}", {"category": "all", "items": items}, 201)
    costs = {items[-1]["sku"]: items[-1]["price"] * 66 // 100}
    asked = {"title": id, "changes": [{"family": id, "percent": -15}], "costs": costs}
    path = "/repricings/" + shop.call("POST", "/repricings", asked, 201)["id"] + f"/families/{id}"
    assert shop.call("GET", path)["status"] == "blocked"

    with timed("  suggest"):
        suggestion = shop.call("GET", f"{path}/suggestion")
    prices = [change["price"] for change in suggestion["changes"]]

    def rework(max_nudge, changes):
        shop.call("PUT", "/policy", dict(loosest, max_nudge=max_nudge))
        with timed("  rework"):
            proposal = shop.call("POST", f"{path}/rework", {"changes": changes})
        return [item["new_price"] for item in proposal.get("items", [])]

    assert rework(round(suggestion["max_nudge"] - 0.01, 2), []) == []
    assert rework(suggestion["max_nudge"], []) == prices
    assert rework(100, []) != []
    assert rework(0, suggestion["changes"]) == prices
    shop.call("POST", f"{path}/accept?version=5")
    assert [item["price"] for item in shop.call("GET", f"/families/{id}")["items"]] == prices

    # The old prices have their margins at the new cost only once that has come down again.
    assert shop.call("POST", f"{path}/undo?version=5", status=422)["error"] == "margin_floor"
    family = shop.call("GET", f"/families/{id}")
    family["items"][-1]["cost"] = items[-1]["cost"]
    shop.call("PUT", f"/families/{family.pop('id')}", family)
    with timed("  undo"):
        shop.call("POST", f"{path}/undo?version=5")
    assert [item["price"] for item in shop.call("GET", f"/families/{id}")["items"]] == [item["price"] for item in items]


if __name__ == "__main__":
    shop = Shop("data")
    try:
        shop.start()
        shop.call("PUT", "/policy", dict(loosest, max_nudge=0))
        settle(shop, "ladder", ladder(0, 100, 5_999_999))
        for make_items in grades, graded_bundle, graded_bundles:
            settle(shop, make_items.__name__, make_items(make_items.__name__))
    finally:
        shop.kill()
