#!/usr/bin/env python3
"""Removes a release that's full of things, with names as long as they can be. Build first."""
import http.client
import multiprocessing
import os
import pathlib
import sys

sys.path.append(str(pathlib.Path(__file__).resolve().parents[1] / "test"))
from harness import HEADERS, call, own_setting, start

MAKERS = 500
THINGS_EACH = 1_000


def longest(name):
    return str(name).rjust(64, "x")


GRAPH = f"/graphs/{longest('city')}"
POLLS = f"{GRAPH}/releases/{longest('polls')}"


def make_things(account):
    connection = http.client.HTTPConnection("127.0.0.1", int(os.environ["PORT"]), timeout=150)
    for n in range(THINGS_EACH):
        connection.request("PUT", f"{POLLS}/accounts/{account}/things/{longest(n)}", None, HEADERS)
        reply = connection.getresponse()
        assert (reply.status, reply.read()) == (204, b"")


def load_and_release():
    accounts = [{"id": longest(n), "app_version": "2.0"} for n in range(MAKERS)]
    pairs = [[longest(n), longest(n + 1)] for n in range(0, MAKERS, 2)]
    new = {"name": longest("city"), "accounts": accounts, "friendships": pairs}
    call("POST", "/graphs", new, 201)
    new = {"feature": longest("polls"), "target": MAKERS, "comparison_size": 0}
    call("POST", f"{GRAPH}/releases", new, 201)
    with multiprocessing.Pool(32) as pool:
        pool.map(make_things, [account["id"] for account in accounts])


def shrink_and_remove():
    shrunk = call("POST", f"{POLLS}/shrink", {"target": 0})
    assert sum(maker["things"] for maker in shrunk["left_read_only"]) == MAKERS * THINGS_EACH
    call("DELETE", f"{POLLS}?forget_things=true", status=204)
    call("DELETE", GRAPH, status=204)


if __name__ == "__main__":
    with own_setting():
        server = start()
        try:
            load_and_release()
            shrink_and_remove()
        finally:
            server.kill()
            server.wait()
