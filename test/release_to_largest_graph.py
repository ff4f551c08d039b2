#!/usr/bin/env python3
"""Runs the built server on the largest graph that it allows, and kills it along the way."""
import collections
import itertools

from harness import (
    ACCOUNTS, FRIENDSHIPS, accounts_of, call, listed, longest, make_city,
    make_graph_with_longest_names, running_server,
)

POLLS = "/graphs/city/releases/polls"


def load_and_release():
    make_city()
    assert call("GET", "/graphs/city")["friendships"] == FRIENDSHIPS
    for more in [{"accounts": accounts_of(["x"])}, {"friendships": [["u0", "u20"]]}]:
        assert call("PATCH", "/graphs/city", more, 409)["error"] == "over_quota"

    for n in range(20):
        call("PUT", f"/graphs/city/incompatible/polls/other-{n}", status=204)
    new = {"feature": "polls", "target": 10_000, "seed": 1}
    first = call("POST", "/graphs/city/releases", new, 201)
    assert (first["audience"], first["comparison"], first["clusters"]) == (10_000, 10_000, 500)

    preview = call("GET", f"{POLLS}/widen/preview?target={ACCOUNTS}")
    assert call("POST", f"{POLLS}/widen", {"target": ACCOUNTS}) == preview
    assert preview["release"]["audience"] == 90_000
    return first


def shrink_and_remove(first):
    assert call("GET", POLLS)["audience"] == 90_000
    assert len(call("GET", f"{POLLS}/audience?limit=1000")["items"]) == 1000
    assert call("GET", f"{POLLS}/read-only")["items"] == []
    call("DELETE", "/graphs/city/incompatible/polls/other-0", status=204)
    call("PUT", "/graphs/city/incompatible/polls/other-0", status=204)

    preview = call("GET", f"{POLLS}/shrink/preview?target=10000")
    assert call("POST", f"{POLLS}/shrink", {"target": 10_000}) == preview
    assert preview["release"] == first

    call("POST", f"{POLLS}/shrink", {"target": 0})
    call("DELETE", POLLS, status=204)
    call("DELETE", "/graphs/city", status=204)


def mark_late():
    """The whole graph is one release's comparison group, and 20 others have testers in it."""
    call("POST", "/graphs", {"name": "made-up", "made_up": {"accounts": ACCOUNTS, "seed": 1}}, 201)
    graph = "/graphs/made-up"
    polls = f"{graph}/releases/polls"
    new = {"feature": "polls", "target": 0, "comparison_size": ACCOUNTS}
    group_size = call("POST", f"{graph}/releases", new, 201)["comparison"]

    held = collections.defaultdict(list)
    for n in range(20):
        other = f"other-{n}"
        new = {"feature": other, "target": 5_000, "comparison_size": 0, "seed": n}
        assert call("POST", f"{graph}/releases", new, 201, quiet=True)["audience"] >= 4_999
        call("PUT", f"{graph}/incompatible/polls/{other}", status=204, quiet=True)
        for tester in listed(f"{graph}/releases/{other}/audience"):
            held[tester["account"]].append(other)

    assert call("GET", polls)["comparison_with_incompatible"] == len(held)
    preview = call("GET", f"{polls}/shrink/preview?target=0")
    assert call("POST", f"{polls}/shrink", {"target": 0}) == preview
    assert preview["release"]["comparison_with_incompatible"] == len(held)

    group = listed(f"{polls}/comparison")
    assert len(group) == group_size == ACCOUNTS
    assert all(item["holds_incompatible"] == sorted(held[item["account"]]) for item in group)


def edit_long_lists():
    """A small batch that rewrites 80 MB of friend lists. slow/ has every route's largest change."""
    size = 1_100
    pairs = list(itertools.combinations(range(size), 2))
    graph = make_graph_with_longest_names("club", size, pairs)
    ended = [[longest(n), longest(n + 1)] for n in range(0, size, 2)]
    left = call("PATCH", graph, {"ended_friendships": ended})["friendships"]
    assert left == size * (size - 1) // 2 - len(ended)


if __name__ == "__main__":
    with running_server():
        first = load_and_release()
    with running_server() as server:
        shrink_and_remove(first)
        mark_late()
        edit_long_lists()
        server.terminate()
        assert server.wait(30) == 0, "the server didn't stop cleanly"
