#!/usr/bin/env python3
"""Lists and copies back the most that the limits allow, while emergency edits go on."""
import time
from concurrent.futures import ThreadPoolExecutor

from harness import MAX_PLAN_SIZE, MAX_RECORD_SIZE, MAX_RECORDS, OVERHEAD, run_cases


def beside_edits(server, name, work):
    """Returns what `work` does, and checks that it doesn't hold up edits to a new form."""
    urgent = server.call("POST", "/production/records", {"kind": "form", "fields": {}}, 201)["id"]
    started, longest = time.monotonic(), 0
    with ThreadPoolExecutor(1) as pool:
        running = pool.submit(work)
        while not running.done():
            for value in [1, None]:
                began = time.monotonic()
                server.patch("production", {urgent: {"a": value}})
                longest = max(longest, time.monotonic() - began)

    print(f"  {name}: {time.monotonic() - started:.2f} s, and an edit up to {longest:.2f} s", flush=True)
    assert longest < 5
    return running.result()


def differing_pages(server, query=""):
    """Leaves out the form that's being edited meanwhile."""
    found = beside_edits(server, "listing", lambda: server.listed("/differences", query))
    return [record for record in found if record["kind"] == "page"]


def naming(differences):
    keys = ["live_id", "live_version", "staging_version"]
    return {"records": [{key: record[key] for key in keys} for record in differences]}


def copy_all_back(server, pages, settled, resolutions=()):
    """Copies back the pages, which are all that differ, and are so near a limit that no more fit."""
    found = differing_pages(server, "&side=production")
    assert [record["staging_id"] for record in found] == sorted(page["id"] for page in pages)

    large = {"kind": "page", "fields": {"a": "x" * 499_000}}
    extra = server.call("POST", "/production/records", large, 201)["id"]
    too_much = naming(found + [{"live_id": extra, "live_version": 1, "staging_version": 1}])
    assert server.call("POST", "/copy-back", too_much, 413)["error"] == "too_large"

    before = server.production()
    body = dict(naming(found), resolutions=resolutions)
    reply = beside_edits(server, "copying back", lambda: server.call("POST", "/copy-back", body))
    assert (len(reply["settled"]), reply["conflicts"]) == (settled, [])

    server.restart()
    assert differing_pages(server) == []
    after = server.production()
    assert all(after[id] == before[id] for id in before)


def most_records(server):
    pages = server.stage(MAX_RECORDS, phone="111")
    path = server.promote(pages)
    plan = server.call("GET", path)
    server.patch("production", {page["live_id"]: {"phone": "999"} for page in pages})
    copy_all_back(server, pages, MAX_RECORDS)
    assert server.call("GET", path) == plan


def largest_records(server):
    """Each is then saved three times over, which is the most that a copy-back can write."""
    pages = server.promoted(40)
    server.patch("production", {page["live_id"]: {"a": "x" * 499_899} for page in pages})
    copy_all_back(server, pages, 40)


def most_fields(server):
    for length in [4, 100]:
        names = [f"{n:0{length}}" for n in range(MAX_RECORD_SIZE // (OVERHEAD + length))]
        pages = server.promoted(40)
        server.patch("production", {page["live_id"]: dict.fromkeys(names, 1) for page in pages})
        copy_all_back(server, pages, 40 * len(names))


def most_links(server):
    targets, menus = server.promoted(4_998), server.promoted(40)
    items = [{"link": target["live_id"]} for target in targets]
    server.patch("production", {menu["live_id"]: {"items": items} for menu in menus})
    copy_all_back(server, menus, 40)
    copied = server.call("GET", f"/staging/records/{menus[0]['id']}")["fields"]
    assert copied == {"items": [{"link": target["id"]} for target in targets]}


def most_choices(server):
    """The same choices come again and again, for long lists that differ only at their ends."""
    ending = lambda last: {"items": ["x"] * 4_900 + [last]}
    menus = server.promoted(MAX_PLAN_SIZE // 1_500_000, **ending("a"))
    server.patch("staging", {menu["id"]: ending("b") for menu in menus})
    server.patch("production", {menu["live_id"]: ending("c") for menu in menus})
    choices = [{"record": menu["live_id"], "field": "items", "choice": "production"} for menu in menus]
    copy_all_back(server, menus, len(menus), choices * 800)


run_cases(most_records, largest_records, most_fields, most_links, most_choices)
