#!/usr/bin/env python3
"""Gives the built server far more plans than would fit in its memory."""
import random
from collections import Counter

from harness import run_cases

SMALL_MEMORY = 96 << 20


def nightly(server):
    """A site of 3 MB is promoted whole each night."""
    pages = server.stage(1_000, body="x" * 3_000, price=0)
    first, second = (page["live_id"] for page in pages[:2])
    plans = [server.promote(pages)]
    for night in range(1, 61):
        server.patch("staging", {pages[0]["id"]: {"price": night}})
        plans.append(server.promote(pages))
    assert server.live_fields(first)["price"] == 60

    server.restart()
    earliest, seventh = (server.call("GET", plans[night]) for night in [0, 7])
    assert earliest["status"] == "applied"
    assert Counter(record["action"] for record in earliest["records"]) == {"create": 1_000}
    assert Counter(record["action"] for record in seventh["records"]) == {"unchanged": 999, "update": 1}
    assert [record["fields"] for record in seventh["records"] if record["action"] == "update"] == [
        [{"name": "price", "change": "staging_only", "baseline": 6, "staging": 7, "production": 6}]
    ]

    waiting = [server.prepare(pages) for _ in range(40)]
    server.patch("production", {second: {"price": 5}})
    server.call("POST", "/production/records", {"kind": "page", "fields": {}}, 201)

    refusal = server.call("POST", f"{waiting[0]}/apply", status=409)
    assert (refusal["error"], refusal["records"]) == ("stale", [second])
    server.call("DELETE", waiting[0], status=204)
    server.call("GET", waiting[0], status=404)

    assert server.call("POST", f"{plans[59]}/reverse", status=409)["error"] == "superseded"
    for path in reversed(plans[1:]):
        server.call("POST", f"{path}/reverse")
    assert [server.live_fields(id)["price"] for id in [first, second]] == [0, 5]


def any_fate(server):
    """Plans that are left in any one state hold more than all of memory, and none is lost."""
    rng = random.Random(1)
    pages = server.promoted(40)

    def rewrite(environment, key, chosen):
        """Gives each page a body like no other, so that plans can't share it."""
        bodies = [rng.randbytes(rng.randint(1, 200_000)).hex() for _ in chosen]
        server.patch(environment, {page[key]: {"body": body} for page, body in zip(chosen, bodies)})
        return sum(map(len, bodies))

    shown = {}
    for fate in ["prepared", "resolved", "applied", "reversed"]:
        held = 0
        while held < SMALL_MEMORY:
            chosen = rng.sample(pages, rng.randint(1, 6))
            held += rewrite("staging", "id", chosen)
            if fate != "prepared":
                held += rewrite("production", "live_id", chosen)
            path = server.prepare(chosen)
            if fate != "prepared":
                choices = [{"record": page["live_id"], "field": "body", "choice": "staging"} for page in chosen]
                server.call("POST", f"{path}/resolve", {"resolutions": choices})
            if fate in ["applied", "reversed"]:
                server.call("POST", f"{path}/apply")
            if fate == "reversed":
                server.call("POST", f"{path}/reverse")
            shown[path] = hash_of_records(server, path)

    server.restart()
    assert {path: hash_of_records(server, path) for path in shown} == shown


def hash_of_records(server, plan_path):
    return hash(str(server.call("GET", plan_path)["records"]))


run_cases(nightly, STET_MEMORY="256M")
run_cases(any_fate, STET_MEMORY=f"{SMALL_MEMORY >> 20}M")
