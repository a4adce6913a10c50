#!/usr/bin/env python3
"""Reverses plans whose records have grown since, far past the limit on a plan's size."""
import random

from growth import MOST_FIELDS, expect_live, grown, reverse_grown
from harness import run_cases


def copied_back(server):
    reverse_grown(server, 1_000, {"terms": "x" * 35_000}, copied_at_once=500)


def largest_records(server):
    reverse_grown(server, 150, {"terms": "x" * 490_000})


def most_fields(server):
    reverse_grown(server, 300, MOST_FIELDS)


def any_memory(server):
    """However little memory there is, a reversal is done whole, or gets 507 and changes nothing."""
    rng = random.Random(1)
    fields = {"terms": "x" * rng.randint(400_000, 490_000)}
    pages, plan = grown(server, rng.randint(170, 200), fields)

    megabytes, refusals = 144, 0
    while True:
        server.restart(STET_MEMORY=f"{megabytes}M")
        status, text = server.send("POST", f"{plan}/reverse")
        if status == 200:
            break
        assert status == 507 and megabytes < 512, (megabytes, status, text)
        assert server.call("GET", plan)["status"] == "applied"
        expect_live(server, pages, dict(fields, price=1))
        megabytes, refusals = megabytes + rng.randint(8, 32), refusals + 1

    print(f"  {refusals} refusals, and then done with {megabytes} MB", flush=True)
    assert refusals > 0
    server.restart()
    expect_live(server, pages, dict(fields, price=100))


run_cases(copied_back, largest_records, most_fields, any_memory)
