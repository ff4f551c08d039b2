#!/usr/bin/env python3
"""Whatever the quotas allow can be saved, read back after a crash, and removed again.

This makes each route's largest change, with names as long as they can be, while the app is in use.
Run `stet build` first.
"""
import http.client
import multiprocessing
import os
import pathlib
import sys

sys.path.append(str(pathlib.Path(__file__).resolve().parents[1] / "test"))
from harness import (
    ACCOUNTS, FRIENDSHIPS, HEADERS, app_in_use, call, circles, load, longest, own_setting, put_all,
    running_server,
)

MAKERS = 500
THINGS_EACH = 1_000
GRAPH = f"/graphs/{longest('city')}"
POLLS = f"{GRAPH}/releases/{longest('polls')}"
CONTROL = f"{GRAPH}/releases/{longest('control')}"


def make_things(account):
    connection = http.client.HTTPConnection("127.0.0.1", int(os.environ["PORT"]), timeout=150)
    for n in range(THINGS_EACH):
        connection.request("PUT", f"{POLLS}/accounts/{account}/things/{longest(n)}", None, HEADERS)
        reply = connection.getresponse()
        assert (reply.status, reply.read()) == (204, b"")


def fill():
    load("city", ACCOUNTS, circles())  # Its last batch touches every account's list of friends.
    updated = [{"id": longest(n), "app_version": "3.0"} for n in range(ACCOUNTS)]
    call("PATCH", GRAPH, {"accounts": updated})

    new = {"feature": longest("control"), "target": 0, "comparison_size": ACCOUNTS}
    assert call("POST", f"{GRAPH}/releases", new, 201)["comparison"] == ACCOUNTS
    call("POST", f"{GRAPH}/releases", {"feature": longest("polls"), "target": 0}, 201)
    put_all([f"{POLLS}/volunteers/{longest(n)}" for n in range(ACCOUNTS)], 204)
    assert call("POST", f"{POLLS}/widen", {"target": ACCOUNTS})["release"]["audience"] == 90_000

    makers = call("GET", f"{POLLS}/audience?limit={MAKERS}")["items"]
    with multiprocessing.Pool(32) as pool:
        pool.map(make_things, [maker["account"] for maker in makers])


def empty():
    assert call("GET", GRAPH)["friendships"] == FRIENDSHIPS
    shrunk = call("POST", f"{POLLS}/shrink", {"target": 0})
    assert sum(maker["things"] for maker in shrunk["left_read_only"]) == MAKERS * THINGS_EACH
    call("DELETE", f"{POLLS}?forget_things=true", status=204)
    put_all([f"{GRAPH}/accounts/{longest(n)}/opt-out" for n in range(ACCOUNTS)], 200)
    call("DELETE", CONTROL, status=204)
    assert call("DELETE", GRAPH, status=409)["error"] == "has_opt_outs"
    call("DELETE", f"{GRAPH}?forget_opt_outs=true", status=204)


def check_that_it_is_gone():
    assert [graph["name"] for graph in call("GET", "/graphs")["graphs"]] == ["live"]


if __name__ == "__main__":
    with own_setting():
        for step in [fill, empty, check_that_it_is_gone]:
            with running_server(), app_in_use():
                step()
