#!/usr/bin/env python3
"""Reverses plans whose records have grown since, far past the limit on a plan's size."""
from harness import Server


def mispriced(server, count):
    """Returns pages that were promoted at 100 and then at 1, and the second plan's path."""
    pages = server.stage(count, price=100)
    server.promote(pages)
    server.patch("staging", {page["id"]: {"price": 1} for page in pages})
    return pages, server.promote(pages)


def grow(server, pages, fields):
    server.patch("production", {page["live_id"]: fields for page in pages})


def copy_back(server, pages, at_once):
    """Each page has had just one emergency edit since `mispriced`."""
    seen = [{"live_id": page["live_id"], "live_version": 3, "staging_version": 2} for page in pages]
    for at in range(0, len(seen), at_once):
        server.call("POST", "/copy-back", {"records": seen[at : at + at_once]})


def expect_live(server, pages, fields):
    """Checks the pages before and after a restart."""
    for is_restarted in [False, True]:
        if is_restarted:
            server.kill()
            server.start()
        for page in pages:
            assert server.live_fields(page["live_id"]) == fields


def reverse_grown(server, count, fields, copied_at_once=None):
    pages, plan = mispriced(server, count)
    grow(server, pages, fields)
    if copied_at_once:
        copy_back(server, pages, copied_at_once)
    server.timed("POST", f"{plan}/reverse")
    expect_live(server, pages, dict(fields, price=100))


def copied_back(server):
    reverse_grown(server, 1_000, {"terms": "x" * 35_000}, copied_at_once=500)


def largest_records(server):
    reverse_grown(server, 150, {"terms": "x" * 490_000})


for case in [copied_back, largest_records]:
    print(case.__name__, flush=True)
    with Server(case.__name__) as running:
        case(running)
