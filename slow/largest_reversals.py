#!/usr/bin/env python3
"""Reverses the most records that a plan can have, once each has grown as large as an edit allows.

It takes about ten minutes, on a machine with 24 GB. Run it in an empty folder, with PROGRAM and PORT set.
"""
import shutil
import sys
from pathlib import Path

sys.path.insert(0, str(Path(__file__).resolve().parent.parent / "test"))
from harness import Server
from large_reversals import most_fields, reverse_grown


def longest_texts(server, count):
    reverse_grown(server, count, {"terms": "x" * 499_000})


def most_links(server, count):
    targets = server.stage(4_900)
    server.promote(targets)
    reverse_grown(server, count, {"items": [{"link": target["live_id"]} for target in targets]})


Server.patience = 600
for case in [longest_texts, most_fields, most_links]:
    print(case.__name__, flush=True)
    with Server(case.__name__) as running:
        case(running, 5_000)
    shutil.rmtree(case.__name__)
