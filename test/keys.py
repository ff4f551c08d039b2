#!/usr/bin/env python3
"""Someone can opt out however many idempotency keys the token has used."""
import json

from harness import APP_TOKEN, call, make_graph, put_all, running_server

TOWN = "/graphs/town"
THING = f"{TOWN}/releases/polls/accounts/ann/things/lunch"


def record_things(keys):
    return put_all([THING] * len(keys), status=None, token=APP_TOKEN, keys=keys)


def release_to_ann_and_bo():
    make_graph("town", ["ann", "bo", "cy"], [("ann", "bo")])
    call("POST", f"{TOWN}/releases", {"feature": "polls", "target": 2, "comparison_size": 0}, 201)


def opted_out():
    return [item["id"] for item in call("GET", f"{TOWN}/accounts")["items"] if item["opted_out"]]


def expect_opt_out_to_run_once(token, account, left):
    path = f"{TOWN}/accounts/{account}/opt-out"
    first = put_all([path], status=200, token=token, keys=[account])
    assert first == {(200, json.dumps({"left": left}, separators=(",", ":"))): 1}, first
    assert opted_out() == [account]

    call("DELETE", path, status=204)
    assert put_all([path], status=200, token=token, keys=[account]) == first
    assert opted_out() == []


def busy_day():
    things = record_things(range(100_100))
    expect_opt_out_to_run_once(APP_TOKEN, "bo", ["polls"])
    assert things == {(204, ""): 100_100}, things


if __name__ == "__main__":
    with running_server():
        release_to_ann_and_bo()
        busy_day()
