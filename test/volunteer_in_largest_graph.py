#!/usr/bin/env python3
"""Everyone in the largest graph volunteers, and then some opt out. slow/ has costlier cases."""
import random

from harness import ACCOUNTS, call, listed, make_city, put_all, running_server

CITY = "/graphs/city"
POLLS = f"{CITY}/releases/polls"


def volunteer_and_widen():
    ids = make_city()
    random.Random(1).shuffle(ids)
    new = {"feature": "polls", "target": 10_000, "seed": 1}
    call("POST", f"{CITY}/releases", {**new, "volunteers": ids}, 400)
    made = call("POST", f"{CITY}/releases", {**new, "volunteers": ids[:500]}, 201)
    assert (made["audience"], made["comparison"]) == (10_000, 10_000)

    put_all([f"{POLLS}/volunteers/{account}" for account in ids[500:]])
    queue = listed(f"{POLLS}/volunteers")
    assert len(queue) == ACCOUNTS

    # The first 500 are in, unless the comparison group has taken all of their friends.
    aside = {item["account"] for item in listed(f"{POLLS}/comparison")}
    friends = {item["id"]: set(item["friends"]) for item in listed(f"{CITY}/accounts")}
    assert queue[:500] == [
        {"account": account, "status": "no_friend" if friends[account] <= aside else "in"}
        for account in ids[:500]
    ]

    preview = call("GET", f"{POLLS}/widen/preview?target={ACCOUNTS}")
    assert call("POST", f"{POLLS}/widen", {"target": ACCOUNTS}) == preview
    waiting = (item["account"] for item in queue if item["status"] == "waiting")
    granted = set()
    for cluster in preview["granted"]:
        assert next(account for account in waiting if account not in granted) in cluster["accounts"]
        granted.update(cluster["accounts"])
    assert len(granted) == sum(item["status"] == "waiting" for item in queue)
    testers = [item["account"] for item in queue[:500] if item["status"] == "in"]
    return testers, preview["release"]["audience"]


def opt_out_and_remove(leavers, audience):
    assert call("PUT", f"{CITY}/accounts/{leavers[0]}/opt-out") == {"left": ["polls"]}
    put_all([f"{CITY}/accounts/{account}/opt-out" for account in leavers], status=200)
    assert call("POST", f"{POLLS}/widen", {"target": ACCOUNTS})["granted"] == []
    assert call("GET", POLLS)["audience"] == audience - len(leavers)
    assert len(listed(f"{POLLS}/volunteers")) == ACCOUNTS - len(leavers)
    assert {item["id"] for item in listed(f"{CITY}/accounts") if item["opted_out"]} == set(leavers)

    call("POST", f"{POLLS}/shrink", {"target": 0})
    call("DELETE", POLLS, status=204)
    assert call("DELETE", CITY, status=409)["error"] == "has_opt_outs"
    call("DELETE", f"{CITY}?forget_opt_outs=true", status=204)


if __name__ == "__main__":
    with running_server():
        leavers, audience = volunteer_and_widen()
    with running_server():
        opt_out_and_remove(leavers, audience)
