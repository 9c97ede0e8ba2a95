#!/usr/bin/env python3
"""Tries full catalogs on the check of bundles' costs and the tracing of causes, through the built server.

Run it as test/full_catalog.py is: in an empty folder, with PROGRAM and PORT set.
"""
from contextlib import contextmanager

from full_catalog import Shop, bundles, in_parallel, long_name, new_item, timed


@contextmanager
def full_shop(name, make_items):
    """Yields the shop and all of its items."""
    print(name)
    shop = Shop(name)
    try:
        shop.start()
        catalog = {long_name(n): {"category": "all", "items": make_items(n)} for n in range(1_000)}
        in_parallel(lambda id: shop.call("PUT", f"/families/{id}", catalog[id], 201), catalog)
        yield shop, [item for family in catalog.values() for item in family["items"]]
    finally:
        shop.kill()


def raise_costs():
    with full_shop("costs", bundles) as (shop, items):
        packs = {item["sku"]: item["cost"] + 1 for item in items if "pack" in item}
        sets = {item["sku"]: item["cost"] for item in items if "bundle" in item}
        with timed("  refuse"):
            refusal = shop.call("POST", "/repricings", {"title": "Costs", "costs": packs}, 422)
        assert refusal["error"] == "bundle_cost" and refusal["skus"] == sorted(sets)
        with timed("  submit"):
            summary = shop.call("POST", "/repricings", {"title": "Costs", "costs": packs | sets}, 201)
        assert summary["families"]["pending"] == 1_000


def close_sizes(family):
    """None of 99 packs can move without the others, and their bundle needs just one to rise."""
    packs = [new_item(long_name(family, n), 1949, pack={"size": 100_000 + n}) for n in range(99)]
    return packs + [new_item(long_name(family, "set"), 99 * 1899 + 48, bundle={pack["sku"]: 1 for pack in packs})]


def trace_causes():
    with full_shop("causes", close_sizes) as (shop, items):
        held = [{"sku": item["sku"], "price": item["price"]} for item in items if "bundle" in item]
        with timed("  submit"):
            id = shop.call("POST", "/repricings", {"title": "Sale", "changes": [{"percent": -3}] + held}, 201)["id"]
        for proposal in shop.families(f"/repricings/{id}/families"):
            *packs, bundle = proposal["items"]
            related = {pack["sku"]: pack["adjustments"][-1]["related"] for pack in packs}
            for sku in related:
                for _ in packs:
                    [sku] = related.get(sku, [sku])
                assert sku == bundle["sku"], proposal["family"]


raise_costs()
trace_causes()
