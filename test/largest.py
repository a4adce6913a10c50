#!/usr/bin/env python3
"""Runs the largest plans that the limits allow through the built server, and kills it midway."""
from harness import MAX_PLAN_SIZE, MAX_RECORDS, OVERHEAD, run_cases


def circle(server, count, fields_for):
    """Promotes and reverses `count` pages in a circle, the whole of which one page needs."""
    pages = server.stage(count)

    def site(key):
        ids = [page[key] for page in pages]
        return {ids[at]: fields_for(lambda n: {"link": ids[(at + n) % count]}) for at in range(count)}

    server.patch("staging", site("id"))
    plan = server.timed("POST", "/plans", {"records": [pages[0]["id"]]}, 201)
    assert len(plan["records"]) == count
    server.timed("DELETE", server.prepare(pages[:1]), status=204)

    extra = server.call("POST", "/staging/records", {"kind": "page", "fields": {"a": "x" * 499_000}}, 201)
    server.call("POST", "/plans", {"records": [pages[0]["id"], extra["id"]]}, 413)

    path = f"/plans/{plan['id']}"
    assert server.timed("POST", f"{path}/refresh", status=201)["records"] == plan["records"]
    server.timed("GET", path)
    server.timed("POST", f"{path}/apply")
    server.restart()
    assert server.production() == site("live_id")
    server.timed("POST", f"{path}/reverse")
    assert server.production() == {}


def most_records(server):
    circle(server, MAX_RECORDS, lambda link: {"body": "x" * 3_700, "next": link(1)})


def most_links(server):
    per_page = (MAX_PLAN_SIZE // MAX_RECORDS - 105) // OVERHEAD
    circle(server, MAX_RECORDS, lambda link: {"items": [link(n + 1) for n in range(per_page)]})


def largest_menus(server):
    """Each page links to every menu, and each menu to every page."""
    menus, pages = server.stage(18), server.stage(MAX_RECORDS - 18)
    for sources, targets in [(menus, pages), (pages, menus)]:
        fields = {"items": [{"link": target["id"]} for target in targets]}
        server.patch("staging", {source["id"]: fields for source in sources})

    began = server.cpu_seconds()
    plan = server.timed("POST", "/plans", {"records": [pages[0]["id"]]}, 201)
    assert server.cpu_seconds() - began < 3, "emergency edits would wait too long for this plan"
    server.timed("POST", f"/plans/{plan['id']}/apply")
    assert len(server.production()) == MAX_RECORDS


def largest_records(server):
    circle(server, 40, lambda link: {"body": "x" * 499_000, "next": link(1)})


def most_conflicts(server):
    names = [f"{n:04}" for n in range(4_800)]
    pages = server.promoted(MAX_PLAN_SIZE // (2 * len(names) * (OVERHEAD + 4)))
    selection = {"records": [page["id"] for page in pages]}
    server.patch("staging", {page["id"]: dict.fromkeys(names, 1) for page in pages})
    server.patch("production", {page["live_id"]: dict.fromkeys(names, 2) for page in pages})
    before = server.production()

    plan = server.timed("POST", "/plans", selection, 201)
    path, conflicts = f"/plans/{plan['id']}", plan["conflicts"]
    assert len(conflicts) == len(pages) * len(names)
    for at in range(0, len(conflicts), 10_000):
        batch = [dict(conflict, choice="staging") for conflict in conflicts[at : at + 10_000]]
        server.timed("POST", f"{path}/resolve", {"resolutions": batch})

    refreshed = server.timed("POST", f"{path}/refresh", status=201)
    assert (refreshed["conflicts"], refreshed["records"]) == ([], server.call("GET", path)["records"])
    server.timed("POST", f"{path}/apply")
    assert server.production() == {page["live_id"]: dict.fromkeys(names, 1) for page in pages}
    server.timed("POST", f"{path}/reverse")
    assert server.production() == before


def most_resolved_records(server):
    """A plan with a choice for each record goes stale, and is refreshed after a restart."""
    pages = server.promoted(MAX_RECORDS, phone="111")
    server.patch("staging", {page["id"]: {"phone": "222"} for page in pages})
    server.patch("production", {page["live_id"]: {"phone": "999"} for page in pages})
    path = server.prepare(pages)
    choices = [{"record": page["live_id"], "field": "phone", "choice": "staging"} for page in pages]
    server.call("POST", f"{path}/resolve", {"resolutions": choices})
    server.patch("staging", {pages[0]["id"]: {"title": "New"}})

    server.restart()
    plan = server.timed("POST", f"{path}/refresh", status=201)
    assert (len(plan["records"]), plan["conflicts"]) == (MAX_RECORDS, [])
    server.timed("POST", f"/plans/{plan['id']}/apply")
    assert [fields["phone"] for fields in server.production().values()] == ["222"] * MAX_RECORDS

    server.patch("staging", {pages[0]["id"]: {"form": {"link": server.stage(1)[0]["id"]}}})
    assert server.call("POST", f"{path}/refresh", status=413)["error"] == "too_large"


def link_costs(server, target_fields):
    """Returns the CPU time of each route that follows links, if they all lead to one such record."""
    costs = {}

    def measured(name, work):
        began = server.cpu_seconds()
        result = work()
        costs[name] = server.cpu_seconds() - began
        return result

    def add(environment, fields):
        return server.call("POST", f"/{environment}/records", {"kind": "page", "fields": fields}, 201)

    def add_menus(environment, target_id):
        fields = {"items": [{"link": target_id}] * 4_900}
        ids = measured(f"add in {environment}", lambda: [add(environment, fields)["id"] for _ in range(10)])
        measured(f"edit in {environment}", lambda: server.patch(environment, {id: {"a": 1} for id in ids}))
        return ids

    target = add("staging", target_fields)
    selection = {"records": add_menus("staging", target["id"])}
    plan = measured("prepare", lambda: server.call("POST", "/plans", selection, 201))
    for action in ["apply", "reverse"]:
        measured(action, lambda: server.call("POST", f"/plans/{plan['id']}/{action}"))
    add_menus("production", add("production", target_fields)["id"])
    return costs


def largest_targets(server):
    """A link costs about the same, however large the record that it leads to."""
    small, large = (link_costs(server, {f"{n:04}": 1 for n in range(count)}) for count in [0, 4_800])
    slower = {name: (small[name], large[name]) for name in small if large[name] > 3 * small[name] + 0.5}
    assert not slower, slower


run_cases(
    most_records, most_links, largest_menus, largest_records, most_conflicts, most_resolved_records,
    largest_targets,
)
