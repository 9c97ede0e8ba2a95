#!/usr/bin/env python3
"""Reprices the largest catalogs that the limits allow, through the built server.

It's run in an empty folder, with the program's path in PROGRAM and a free port in PORT.
"""
import http.client
import json
import os
import subprocess
import threading
import time
from concurrent.futures import ThreadPoolExecutor
from contextlib import contextmanager
from fractions import Fraction

ADMIN = {"name": "root", "password": "a long password"}


class Shop:
    """The server, and a client that's logged in as its admin."""

    def __init__(self, data):
        self.data = data
        self.headers = {"content-type": "application/json"}

    def start(self):
        env = dict(os.environ, DATA=self.data, ADMIN_NAME=ADMIN["name"], ADMIN_PASSWORD=ADMIN["password"])
        with open("server.log", "a") as log:
            self.server = subprocess.Popen([os.environ["PROGRAM"]], env=env, stdout=subprocess.PIPE, stderr=log)
        assert self.server.stdout.readline(), "the server didn't start"
        self.thread = threading.local()
        self.headers["authorization"] = "Bearer " + self.call("POST", "/login", ADMIN)["token"]

    def kill(self):
        self.server.kill()
        self.server.wait()

    def call(self, method, path, body=None, status=200):
        if not hasattr(self.thread, "connection"):
            self.thread.connection = http.client.HTTPConnection("127.0.0.1", int(os.environ["PORT"]), timeout=200)
        self.thread.connection.request(method, path, body and json.dumps(body), self.headers)
        response = self.thread.connection.getresponse()
        text = response.read()
        assert response.status == status, (method, path, response.status, text[:300])
        return text and json.loads(text)

    def families(self, path):
        cursor = ""
        while cursor is not None:
            page = self.call("GET", f"{path}?limit=200&from={cursor}")
            yield from page["families"]
            cursor = page.get("next")


@contextmanager
def timed(what):
    began = time.monotonic()
    yield
    print(f"{what}: {time.monotonic() - began:.1f} s", flush=True)


def in_parallel(action, values):
    with ThreadPoolExecutor(16) as pool:
        list(pool.map(action, values))


def long_name(*parts):
    return "-".join(map(str, parts)).rjust(64, "x")


def new_item(sku, price, **kind):
    return {"sku": sku, "price": price, "cost": price // 2, "min_margin": 40, **kind}


def ladder(family, length, first_price):
    """Each larger pack is only a little cheaper per unit, so rounding often upsets the order."""
    step = first_price - 99 + family % 50 * 100
    return [new_item(long_name(family, size), step * size + 99, pack={"size": size}) for size in range(1, length + 1)]


def bundles(family):
    """Fifty products, and fifty bundles of them all, which save a buyer about a dollar."""
    packs = [new_item(long_name(family, n), 999, pack={"size": 1, "product": str(n)}) for n in range(50)]
    parts = {pack["sku"]: 1 for pack in packs}
    return packs + [new_item(long_name(family, "set", n), 49_849, bundle=parts) for n in range(50)]


def check_family(items, endings):
    prices = {item["sku"]: item["price"] for item in items}
    for item in items:
        assert item["price"] % 100 in endings, item
        assert Fraction(item["price"] - item["cost"], item["price"]) >= Fraction(40, 100), item
        if "bundle" in item:
            assert item["price"] <= sum(prices[sku] * count for sku, count in item["bundle"].items()), item
    packs = [(item["price"], item["pack"]["size"]) for item in items if "pack" in item]
    multipacks = [(item["price"], *item["bundle"].values()) for item in items if len(item.get("bundle", ())) == 1]
    for rungs in packs, multipacks:
        unit_prices = [Fraction(price, size) for price, size in rungs]
        assert unit_prices == sorted(unit_prices, reverse=True), items


def reprice(name, family_count, make_items, policy, make_repricing):
    print(name)
    shop = Shop(name)
    try:
        shop.start()
        shop.call("PUT", "/policy", policy)
        catalog = {long_name(n): {"category": "all", "items": make_items(n)} for n in range(family_count)}
        with timed("  enter the catalog"):
            in_parallel(lambda id: shop.call("PUT", f"/families/{id}", catalog[id], 201), catalog)
        shop.call("PUT", "/families/extra", {"category": "all", "items": ladder(-1, 1, 499)}, 409)

        with timed("  submit"):
            summary = shop.call("POST", "/repricings", make_repricing(catalog), 201)
        print("  ", summary["families"])
        path = "/repricings/" + summary["id"]
        with timed("  read the proposals"):
            proposals = {each["family"]: each for each in shop.families(f"{path}/families")}
        pending = [id for id, each in proposals.items() if each["status"] == "pending"]
        assert len(proposals) == family_count and len(pending) > family_count // 2
        with timed("  accept"):
            in_parallel(lambda id: shop.call("POST", f"{path}/families/{id}/accept"), pending)

        shop.kill()
        with timed("  restart"):
            shop.start()
        assert shop.call("GET", path)["families"]["accepted"] == len(pending)
        for family in shop.families("/families"):
            proposal, old = proposals.pop(family["id"]), catalog[family["id"]]
            if proposal["status"] == "pending":
                expected = [item["new_price"] for item in proposal["items"]]
            else:
                expected = [item["price"] for item in old["items"]]
            assert [item["price"] for item in family["items"]] == expected, family["id"]
            check_family(family["items"], policy["endings"])
        assert not proposals

        shop.call("PUT", "/policy", dict(policy, max_nudge=1))
        shop.call("DELETE", path, status=204)
    finally:
        shop.kill()


def every_sku(catalog):
    """The largest request: a change and a cost for each item."""
    items = [item for family in catalog.values() for item in family["items"]]
    return {
        "title": "Six percent",
        "changes": [{"sku": item["sku"], "percent": 6} for item in items],
        "costs": {item["sku"]: item["cost"] + 1 for item in items},
    }


def cut_against_a_floor(catalog):
    """A slow repair: the largest pack's floor holds up all of the others."""
    largest = [family["items"][-1] for family in catalog.values()]
    return {
        "title": "Sale",
        "changes": [{"percent": -15}],
        "costs": {item["sku"]: item["price"] * 59 // 100 for item in largest},
    }


def dearer_bundles(catalog):
    """The most to explain: every bundle is held down by fifty parts."""
    items = [item for family in catalog.values() for item in family["items"]]
    return {"title": "Sets", "changes": [{"sku": item["sku"], "percent": 3} for item in items if "bundle" in item]}


usual = {"endings": [49, 99], "max_nudge": 5}
loosest = {"endings": list(range(100)), "max_nudge": 100}

if __name__ == "__main__":
    reprice("wide", 10_000, lambda n: ladder(n, 10, 999), usual, every_sku)
    reprice("deep", 1_000, lambda n: ladder(n, 100, 8_999_999), loosest, cut_against_a_floor)
    reprice("bundles", 1_000, bundles, usual, dearer_bundles)
