#!/usr/bin/env python3
"""A manager can release to a large graph while the app is in use. Run `stet build` first.

The store drops a change that keeps other writers waiting for 10 s.
"""
import pathlib
import random
import sys

sys.path.append(str(pathlib.Path(__file__).resolve().parents[1] / "test"))
from harness import ACCOUNTS, app_in_use, call, load, longest, own_setting, start

RIVALS = 20


def celebrities():
    """190 accounts have 5,000 friends each, and the rest come in couples."""
    rng = random.Random(1)
    fans = range(190, ACCOUNTS)
    pairs = [(fan, star) for star in range(190) for fan in rng.sample(fans, 5_000)]
    return sorted(pairs + [(fan, fan + 1) for fan in fans[::2]])


def release_to_all():
    graph = load("city", ACCOUNTS, celebrities())
    for n in range(RIVALS):
        new = {"feature": longest(n), "target": 5_000, "comparison_size": 1_000, "seed": 2}
        call("POST", f"{graph}/releases", new, 201, quiet=True)
        call("PUT", f"{graph}/incompatible/{longest('polls')}/{longest(n)}", status=204, quiet=True)

    new = {"feature": longest("polls"), "target": ACCOUNTS, "cluster_size": 2, "seed": 1}
    made = call("POST", f"{graph}/releases", new, 201)
    assert made["audience"] + made["comparison"] == ACCOUNTS - 6_000


with own_setting():
    server = start()
    try:
        with app_in_use():
            release_to_all()
    finally:
        server.kill()
        server.wait()
