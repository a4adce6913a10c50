#!/usr/bin/env python3
"""Gives the built server far more plans than would fit in its memory."""
from collections import Counter

from harness import Server


def nightly(server):
    """A site of 3 MB is promoted whole each night."""
    pages = server.stage(1_000, body="x" * 3_000, price=0)
    first, second = (page["live_id"] for page in pages[:2])
    plans = [server.promote(pages)]
    for night in range(1, 61):
        server.patch("staging", {pages[0]["id"]: {"price": night}})
        plans.append(server.promote(pages))
    assert server.live_fields(first)["price"] == 60

    server.kill()
    server.start()
    earliest, seventh = (server.call("GET", plans[night]) for night in [0, 7])
    assert earliest["status"] == "applied"
    assert Counter(record["action"] for record in earliest["records"]) == {"create": 1_000}
    assert Counter(record["action"] for record in seventh["records"]) == {"unchanged": 999, "update": 1}
    assert [record["fields"] for record in seventh["records"] if record["action"] == "update"] == [
        [{"name": "price", "change": "staging_only", "baseline": 6, "staging": 7, "production": 6}]
    ]

    waiting = [server.prepare(pages) for _ in range(40)]
    server.patch("production", {second: {"price": 5}})
    server.call("POST", "/production/records", {"kind": "page", "fields": {}}, 201)

    refusal = server.call("POST", f"{waiting[0]}/apply", status=409)
    assert (refusal["error"], refusal["records"]) == ("stale", [second])
    server.call("DELETE", waiting[0], status=204)
    server.call("GET", waiting[0], status=404)

    assert server.call("POST", f"{plans[59]}/reverse", status=409)["error"] == "superseded"
    for path in reversed(plans[1:]):
        server.call("POST", f"{path}/reverse")
    assert [server.live_fields(id)["price"] for id in [first, second]] == [0, 5]


with Server("nightly", STET_MEMORY="256M") as running:
    nightly(running)
