#!/usr/bin/env python3
"""Everyone in the largest graph volunteers while the app is in use. Run `stet build` first.

Volunteers choose where clusters start, so this has those with the most friends go first. Their
statuses cost the most when every friend is in the last of 20 incompatible trials.
"""
import collections
import pathlib
import sys

sys.path.append(str(pathlib.Path(__file__).resolve().parents[1] / "test"))
from harness import (
    app_in_use, call, celebrities, circles, fan_club, listed, longest,
    make_graph_with_longest_names, own_setting, put_all, running_server, strangers, village,
)

INCOMPATIBLE_RELEASES = 20


def run_release(shape):
    print(shape.__name__)
    pairs = shape()
    size = 1 + max(map(max, pairs))
    graph = make_graph_with_longest_names("city", size, pairs)
    polls = f"{graph}/releases/{longest('polls')}"
    friend_counts = collections.Counter(account for pair in pairs for account in pair)
    queue = [longest(n) for n in sorted(range(size), key=lambda n: -friend_counts[n])]

    for cluster_size in [2, 1_000]:
        new = {"feature": longest("polls"), "target": 0, "cluster_size": cluster_size, "seed": 1}
        made = call("POST", f"{graph}/releases", {**new, "volunteers": queue[:500]}, 201)
        put_all([f"{polls}/volunteers/{account}" for account in queue[500:]])
        widened = call("POST", f"{polls}/widen", {"target": size})
        assert queue[0] in widened["granted"][0]["accounts"]
        assert widened["release"]["audience"] + made["comparison"] >= 0.98 * size

        call("POST", f"{polls}/shrink", {"target": 0})
        if cluster_size == 2:
            call("DELETE", polls, status=204)

    for n in range(INCOMPATIBLE_RELEASES):
        target = size if n == INCOMPATIBLE_RELEASES - 1 else size // 20
        new = {"feature": f"other-{n:02}", "target": target, "comparison_size": 0, "seed": 2}
        call("POST", f"{graph}/releases", new, 201, quiet=True)
        call("PUT", f"{graph}/incompatible/{longest('polls')}/other-{n:02}", status=204, quiet=True)

    # Opting out and back in frees the first 200, but not the rest of their friends.
    for account in queue[:200]:
        call("PUT", f"{graph}/accounts/{account}/opt-out", quiet=account != queue[0])
        call("DELETE", f"{graph}/accounts/{account}/opt-out", status=204, quiet=True)
        call("PUT", f"{polls}/volunteers/{account}", status=204, quiet=True)

    items = listed(f"{polls}/volunteers")
    assert [item["account"] for item in items[-200:]] == queue[:200] and len(items) == size
    assert {item["status"] for item in items[-200:]} <= {"waiting", "no_friend"}


if __name__ == "__main__":
    for shape in [circles, celebrities, fan_club, village, strangers]:
        with own_setting(), running_server(), app_in_use():
            run_release(shape)
