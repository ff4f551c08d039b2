#!/usr/bin/env python3
"""Releases to dense graphs don't keep the app waiting. slow/dense_graphs.py draws many more."""
import itertools
import random
import time

from harness import (
    ACCOUNTS, FRIENDSHIPS, app_in_use, call, longest, make_graph, make_graph_with_longest_names,
    put_all, running_server,
)

SECONDS = 5  # Most of these take one or two, on a machine that isn't busy.
SECONDS_FOR_LARGEST = 7  # as README.md promises. Just saving that many testers takes a few.
STARS = [f"star{n}" for n in range(1_700)]


def post_in_time(path, body, status, seconds=SECONDS):
    with app_in_use():
        began = time.monotonic()
        reply = call("POST", path, body, status)
        took = time.monotonic() - began
    assert took < seconds, f"it took {took:.1f} s"
    return reply


def counts(release):
    sizes = [release[field] for field in ["audience", "comparison", "clusters"]]
    return sizes + [release["friendships"][field] for field in ["inside", "crossing"]]


def popular_volunteers(among_stars):
    fans = [(star, f"fan{n}-{k}") for n, star in enumerate(STARS) for k in range(20)]
    graph = make_graph("g", STARS + [fan for _, fan in fans], among_stars + fans)
    call("POST", f"{graph}/releases", {"feature": "p", "target": 0, "seed": 1}, 201)
    for star in STARS:
        call("PUT", f"{graph}/releases/p/volunteers/{star}", status=204, quiet=True)

    widened = post_in_time(f"{graph}/releases/p/widen", {"target": 35_700}, 200)
    assert counts(widened["release"]) == [31_941, 3_570, 3_042, 803_237, 182_465]


def stars_in_pairs(among_stars):
    graph = make_graph("stars", STARS, among_stars)
    new = {"feature": "p", "target": 1_700, "cluster_size": 2, "seed": 1}
    made = post_in_time(f"{graph}/releases", new, 201)
    assert counts(made) == [1_530, 170, 765, 782_519, 173_851]


def draw_graph(rng):
    """Stars know many of each other, and the rest of the friendships are with their fans."""
    size = rng.choice([6_000, 30_000, ACCOUNTS])
    ids = rng.sample(range(size), size)  # so that the stars aren't next to each other
    count = rng.choice([200, 700, 1_000, 1_400, 1_700, 2_500])
    stars, fans = ids[:count], ids[count:]
    possible = list(itertools.combinations(stars, 2))
    pairs = rng.sample(possible, min(len(possible), rng.choice([500_000, 900_000, 990_000])))
    fans_each = min((FRIENDSHIPS - len(pairs)) // count, 5_000 - count)
    pairs += [(star, fan) for star in stars for fan in rng.sample(fans, fans_each)]
    return stars, fans, pairs


def widen_drawn_graph(seed):
    rng = random.Random(seed)
    stars, fans, pairs = draw_graph(rng)
    size = len(stars) + len(fans)
    seconds = SECONDS_FOR_LARGEST if size == ACCOUNTS else SECONDS
    graph = make_graph_with_longest_names(f"drawn-{seed}", size, pairs)
    for kind, volunteers in [("stars", stars), ("fans", fans[:5_000]), ("nobody", [])]:
        cluster_size = rng.choice([2, 2, 3, 20, 1_000])
        print(f"{len(stars)} stars of {size}, {kind} volunteering, clusters of {cluster_size}")
        new = {"feature": longest(kind), "target": 0, "cluster_size": cluster_size, "seed": seed}
        call("POST", f"{graph}/releases", {**new, "comparison_size": 100}, 201)
        release = f"{graph}/releases/{longest(kind)}"
        put_all([f"{release}/volunteers/{longest(n)}" for n in volunteers])
        assert post_in_time(f"{release}/widen", {"target": size}, 200, seconds)["granted"]


if __name__ == "__main__":
    with running_server():
        among_stars = random.Random(1).sample(list(itertools.combinations(STARS, 2)), 966_000)
        popular_volunteers(among_stars)
        stars_in_pairs(among_stars)
        widen_drawn_graph(seed=1)
