#!/usr/bin/env python3
"""A manager can run a release on any graph while the app is in use. Run `stet build` first.

The store drops a change that keeps other writers waiting for 10 s. So this tries the shapes of
graph that cost the most, with the longest names and as many incompatible releases as there can be.
"""
import pathlib
import sys

sys.path.append(str(pathlib.Path(__file__).resolve().parents[1] / "test"))
from harness import (
    app_in_use, call, celebrities, circles, fan_club, longest, make_graph_with_longest_names,
    own_setting, running_server, strangers, village,
)

INCOMPATIBLE_RELEASES = 20


def run_releases(shape, share_taken):
    print(f"{shape.__name__}, with {share_taken:.0%} of it in each incompatible release")
    pairs = shape()
    size = 1 + max(map(max, pairs))
    graph = make_graph_with_longest_names("city", size, pairs)
    polls = f"{graph}/releases/{longest('polls')}"
    for n in range(INCOMPATIBLE_RELEASES):
        taken = int(size * share_taken / 2)
        new = {"feature": longest(n), "target": taken, "comparison_size": taken, "seed": 2}
        other = call("POST", f"{graph}/releases", new, 201, quiet=True)
        call("PUT", f"{graph}/incompatible/{longest('polls')}/{longest(n)}", status=204, quiet=True)

    # Those have one seed, and so the same accounts. A few of the rest may have no friend left.
    free = size - other["audience"] - other["comparison"]
    for cluster_size in [2, 1_000]:
        new = {"feature": longest("polls"), "target": size, "cluster_size": cluster_size, "seed": 1}
        made = call("POST", f"{graph}/releases", new, 201)
        assert 0.98 * free <= made["audience"] + made["comparison"] <= free

        call("POST", f"{polls}/shrink", {"target": 0})
        widened = call("POST", f"{polls}/widen", {"target": size})
        assert widened["release"] == made

        call("POST", f"{polls}/shrink", {"target": 0}, quiet=True)
        call("DELETE", polls, status=204, quiet=True)

    # A report looks up each account of the comparison group in every incompatible release.
    new = {"feature": longest("polls"), "target": size, "comparison_size": size, "seed": 1}
    made = call("POST", f"{graph}/releases", new, 201)
    assert made["comparison"] >= 0.98 * free and made["comparison_with_incompatible"] == 0
    assert call("POST", f"{polls}/widen", {"target": size})["release"] == made
    page = call("GET", f"{polls}/comparison?limit=1000")["items"]
    assert page and all(item["holds_incompatible"] == [] for item in page)


if __name__ == "__main__":
    for shape, share in [
        (circles, 0.05),
        (circles, 0.5),
        (celebrities, 0.05),
        (fan_club, 0.05),
        (village, 0.05),
        (strangers, 0.05),
    ]:
        with own_setting(), running_server(), app_in_use():
            run_releases(shape, share)
