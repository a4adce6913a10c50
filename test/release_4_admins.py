#!/usr/bin/env python3
"""Shuts out the admins that release 4 saved. A scene can't check their real passwords."""
import shutil
from pathlib import Path

from harness import Server

# Release 4 was started with ADMIN_NAME=al, who added the admin bo.
shutil.copytree(Path(__file__).parent / "release_4" / "data", "data")


def log_in(server, name, status=200):
    reply = server.call("POST", "/login", {"name": name, "password": f"{name} password"}, status)
    return reply.get("token")


def call_as(server, token, *request, **expected):
    server.headers["authorization"] = f"Bearer {token}"
    return server.call(*request, **expected)


def expect_outranked(server, token, path):
    for request in [("DELETE", path), ("PATCH", path, {"role": "editor"})]:
        assert call_as(server, token, *request, status=403)["error"] == "outranked"


def paths_of_members(server):
    return {member["name"]: f"/members/{member['id']}" for member in server.call("GET", "/members")["members"]}


with Server("data", ADMIN_NAME="cy", ADMIN_PASSWORD="cy password") as server:
    al, bo, cy = (log_in(server, name) for name in ["al", "bo", "cy"])
    assert [member["role"] for member in server.call("GET", "/members")["members"]] == ["admin"] * 3
    paths = paths_of_members(server)
    for token, name in [(al, "bo"), (bo, "cy"), (cy, "cy")]:
        expect_outranked(server, token, paths[name])

    page = next(iter(server.production()))
    assert call_as(server, cy, "PATCH", paths["bo"], {"role": "editor"})["role"] == "editor"
    call_as(server, bo, "PATCH", f"/production/records/{page}", {"fields": {"price": 2}}, status=403)

    call_as(server, cy, "DELETE", paths["al"], status=204)
    call_as(server, al, "GET", "/production/records", status=401)
    log_in(server, "al", status=401)

with Server("data", ADMIN_NAME="di", ADMIN_PASSWORD="di password") as server:
    paths = paths_of_members(server)
    expect_outranked(server, cy, paths["di"])
    call_as(server, log_in(server, "di"), "DELETE", paths["cy"], status=204)
