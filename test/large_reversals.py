#!/usr/bin/env python3
"""Reverses plans whose records have grown since, far past the limit on a plan's size."""
import random

from harness import Server


def mispriced(server, count):
    """Returns pages that were promoted at 100 and then at 1, and the second plan's path."""
    pages = server.stage(count, price=100)
    server.promote(pages)
    server.patch("staging", {page["id"]: {"price": 1} for page in pages})
    return pages, server.promote(pages)


def grow(server, pages, fields):
    server.patch("production", {page["live_id"]: fields for page in pages})


def copy_back(server, pages, at_once):
    """Each page has had just one emergency edit since `mispriced`."""
    seen = [{"live_id": page["live_id"], "live_version": 3, "staging_version": 2} for page in pages]
    for at in range(0, len(seen), at_once):
        server.call("POST", "/copy-back", {"records": seen[at : at + at_once]})


def expect_live(server, pages, fields):
    for page in pages:
        assert server.live_fields(page["live_id"]) == fields


def reverse_grown(server, count, fields, copied_at_once=None):
    pages, plan = mispriced(server, count)
    grow(server, pages, fields)
    if copied_at_once:
        copy_back(server, pages, copied_at_once)
    server.timed("POST", f"{plan}/reverse")
    expect_live(server, pages, dict(fields, price=100))
    server.restart()
    expect_live(server, pages, dict(fields, price=100))


def copied_back(server):
    reverse_grown(server, 1_000, {"terms": "x" * 35_000}, copied_at_once=500)


def largest_records(server):
    reverse_grown(server, 150, {"terms": "x" * 490_000})


def most_fields(server, count=300):
    reverse_grown(server, count, {f"{n:0100}": 1 for n in range(2_450)})


def any_memory(server):
    """However little memory there is, a reversal is done whole, or gets 507 and changes nothing."""
    rng = random.Random(1)
    fields = {"terms": "x" * rng.randint(400_000, 490_000)}
    pages, plan = mispriced(server, rng.randint(170, 200))
    grow(server, pages, fields)

    megabytes, refusals = 144, 0
    while True:
        server.restart(STET_MEMORY=f"{megabytes}M")
        status, text = server.send("POST", f"{plan}/reverse")
        if status == 200:
            break
        assert status == 507 and megabytes < 512, (megabytes, status, text)
        assert server.call("GET", plan)["status"] == "applied"
        expect_live(server, pages, dict(fields, price=1))
        megabytes, refusals = megabytes + rng.randint(8, 32), refusals + 1

    print(f"  {refusals} refusals, and then done with {megabytes} MB", flush=True)
    assert refusals > 0
    server.restart()
    expect_live(server, pages, dict(fields, price=100))


if __name__ == "__main__":
    for case in [copied_back, largest_records, most_fields, any_memory]:
        print(case.__name__, flush=True)
        with Server(case.__name__) as running:
            case(running)
