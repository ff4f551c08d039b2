#!/usr/bin/env python3
"""Releases to dense graphs don't keep the app waiting."""
import itertools
import random
import time

from harness import app_in_use, call, start

SECONDS = 5  # README.md promises seven. These take about one, on a machine that isn't busy.
STARS = [f"star{n}" for n in range(1_700)]


def make_graph(name, ids, friendships):
    accounts = [{"id": account, "app_version": "5.10"} for account in ids]
    call("POST", "/graphs", {"name": name, "accounts": accounts, "friendships": friendships}, 201)
    return f"/graphs/{name}"


def post_in_time(path, body, status):
    with app_in_use():
        began = time.monotonic()
        reply = call("POST", path, body, status)
        took = time.monotonic() - began
    assert took < SECONDS, f"it took {took:.1f} s"
    return reply


def counts(release):
    sizes = [release[field] for field in ["audience", "comparison", "clusters"]]
    return sizes + [release["friendships"][field] for field in ["inside", "crossing"]]


def popular_volunteers(among_stars):
    fans = [(star, f"fan{n}-{k}") for n, star in enumerate(STARS) for k in range(20)]
    graph = make_graph("g", STARS + [fan for _, fan in fans], among_stars + fans)
    call("POST", f"{graph}/releases", {"feature": "p", "target": 0, "seed": 1}, 201)
    for star in STARS:
        call("PUT", f"{graph}/releases/p/volunteers/{star}", status=204, quiet=True)

    widened = post_in_time(f"{graph}/releases/p/widen", {"target": 35_700}, 200)
    assert counts(widened["release"]) == [31_941, 3_570, 3_042, 803_237, 182_465]


def stars_in_pairs(among_stars):
    graph = make_graph("stars", STARS, among_stars)
    new = {"feature": "p", "target": 1_700, "cluster_size": 2, "seed": 1}
    made = post_in_time(f"{graph}/releases", new, 201)
    assert counts(made) == [1_530, 170, 765, 782_519, 173_851]


server = start()
try:
    among_stars = random.Random(1).sample(list(itertools.combinations(STARS, 2)), 966_000)
    popular_volunteers(among_stars)
    stars_in_pairs(among_stars)
finally:
    server.kill()
