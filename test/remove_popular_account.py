#!/usr/bin/env python3
"""Removes the costliest account, whose friends' lists have every friendship in the graph."""
import itertools

from harness import (
    ACCOUNTS, FRIENDSHIPS, accounts_of, app_in_use, befriend, call, listed, longest,
    make_graph_with_longest_names, running_server,
)

FRIENDS = 5_000
STAR = longest(FRIENDS)


def star_and_ring():
    """5,000 accounts know the star, and the 199 on each side of them in a ring."""
    ring = itertools.product(range(FRIENDS), range(1, 200))
    return [(n, FRIENDS) for n in range(FRIENDS)] + [(n, (n + step) % FRIENDS) for n, step in ring]


def load_and_remove():
    # The releases are quicker to make while the graph is small.
    graph = make_graph_with_longest_names("city", FRIENDS + 1, [])
    for n in range(100):
        new = {"feature": longest(n), "target": 0, "comparison_size": 0}
        new["volunteers"] = [longest(1), STAR, longest(0)]
        call("POST", f"{graph}/releases", new, 201, quiet=True)

    call("PATCH", graph, {"accounts": accounts_of(map(longest, range(FRIENDS + 1, ACCOUNTS)))})
    befriend(graph, star_and_ring())
    shown = call("GET", graph)
    assert (shown["accounts"], shown["friendships"]) == (ACCOUNTS, FRIENDSHIPS)

    with app_in_use():
        call("DELETE", f"{graph}/accounts/{STAR}", status=204)
    return graph


def check_that_it_is_gone(graph):
    call("DELETE", f"{graph}/accounts/{STAR}", status=404)
    shown = call("GET", graph)
    assert (shown["accounts"], shown["friendships"]) == (ACCOUNTS - 1, FRIENDSHIPS - FRIENDS)

    accounts = listed(f"{graph}/accounts")
    assert sum(len(item["friends"]) for item in accounts) == 2 * shown["friendships"]
    assert not any(STAR == item["id"] or STAR in item["friends"] for item in accounts)
    for n in range(100):
        queue = call("GET", f"{graph}/releases/{longest(n)}/volunteers", quiet=True)["items"]
        assert [item["account"] for item in queue] == [longest(1), longest(0)]

    # The graph was full, and has room again.
    batch = {
        "accounts": accounts_of([STAR]),
        "friendships": [[STAR, longest(n)] for n in range(ACCOUNTS - FRIENDS, ACCOUNTS)],
    }
    assert call("PATCH", graph, batch)["friendships"] == FRIENDSHIPS


def keep_by_every_release():
    graph = make_graph_with_longest_names("couple", 2, [(0, 1)])
    features = [longest(n) for n in range(100)]
    for feature in features:
        new = {"feature": feature, "target": 2, "comparison_size": 0}
        call("POST", f"{graph}/releases", new, 201, quiet=True)
    refusal = call("DELETE", f"{graph}/accounts/{longest(0)}", status=409)
    assert refusal["releases"] == sorted(features)


if __name__ == "__main__":
    with running_server():
        keep_by_every_release()
        graph = load_and_remove()
    with running_server():
        check_that_it_is_gone(graph)
