#!/usr/bin/env python3
"""Whatever the quotas allow can be saved, read back after a crash, and removed again.

This makes each route's largest change, with names as long as they can be, while the app is in use.
Run `stet build` first.
"""
import pathlib
import sys

sys.path.append(str(pathlib.Path(__file__).resolve().parents[1] / "test"))
from harness import (
    ACCOUNTS, FRIENDSHIPS, accounts_of, app_in_use, call, circles, longest,
    make_graph_with_longest_names, own_setting, put_all, running_server,
)

MAKERS = 500
THINGS_EACH = 1_000
GRAPH = f"/graphs/{longest('city')}"
POLLS = f"{GRAPH}/releases/{longest('polls')}"
CONTROL = f"{GRAPH}/releases/{longest('control')}"


def fill():
    # The last batch of these touches every account's list of friends.
    make_graph_with_longest_names("city", ACCOUNTS, circles())
    call("PATCH", GRAPH, {"accounts": accounts_of(map(longest, range(ACCOUNTS)), "3.0")})

    new = {"feature": longest("control"), "target": 0, "comparison_size": ACCOUNTS}
    assert call("POST", f"{GRAPH}/releases", new, 201)["comparison"] == ACCOUNTS
    call("POST", f"{GRAPH}/releases", {"feature": longest("polls"), "target": 0}, 201)
    put_all([f"{POLLS}/volunteers/{longest(n)}" for n in range(ACCOUNTS)])
    assert call("POST", f"{POLLS}/widen", {"target": ACCOUNTS})["release"]["audience"] == 90_000

    makers = call("GET", f"{POLLS}/audience?limit={MAKERS}")["items"]
    put_all([
        f"{POLLS}/accounts/{maker['account']}/things/{longest(n)}"
        for maker in makers
        for n in range(THINGS_EACH)
    ])


def empty():
    assert call("GET", GRAPH)["friendships"] == FRIENDSHIPS
    shrunk = call("POST", f"{POLLS}/shrink", {"target": 0})
    assert sum(maker["things"] for maker in shrunk["left_read_only"]) == MAKERS * THINGS_EACH
    call("DELETE", f"{POLLS}?forget_things=true", status=204)
    put_all([f"{GRAPH}/accounts/{longest(n)}/opt-out" for n in range(ACCOUNTS)], status=200)
    call("DELETE", CONTROL, status=204)
    assert call("DELETE", GRAPH, status=409)["error"] == "has_opt_outs"
    call("DELETE", f"{GRAPH}?forget_opt_outs=true", status=204)


def check_that_it_is_gone():
    assert [graph["name"] for graph in call("GET", "/graphs")["graphs"]] == ["live"]


if __name__ == "__main__":
    with own_setting():
        for step in [fill, empty, check_that_it_is_gone]:
            with running_server(), app_in_use():
                step()
