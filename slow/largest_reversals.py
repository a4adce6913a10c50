#!/usr/bin/env python3
"""Reverses the most records that a plan can have, once each has grown as large as an edit allows.

It takes about ten minutes, on a machine with 24 GB. Run it in an empty folder, with PROGRAM and PORT set.
"""
import sys
from pathlib import Path

sys.path.insert(0, str(Path(__file__).resolve().parent.parent / "test"))
from growth import MOST_FIELDS, reverse_grown
from harness import MAX_RECORDS, Server, run_cases


def longest_texts(server):
    reverse_grown(server, MAX_RECORDS, {"terms": "x" * 499_000})


def most_fields(server):
    reverse_grown(server, MAX_RECORDS, MOST_FIELDS)


def most_links(server):
    links = [{"link": target["live_id"]} for target in server.promoted(4_900)]
    reverse_grown(server, MAX_RECORDS, {"items": links})


Server.patience = 600
run_cases(longest_texts, most_fields, most_links)
