#!/usr/bin/env python3
"""Someone can opt out however many idempotency keys the token has used."""
import collections
import contextlib
import http.client
import json
import multiprocessing
import os

from harness import APP_TOKEN, call, running_server

TOWN = "/graphs/town"
THING = f"{TOWN}/releases/polls/accounts/ann/things/lunch"


def put_in_turn(token, path, keys):
    """Sends one write for each key, and counts the replies by status and body."""
    replies = collections.Counter()
    connection = http.client.HTTPConnection("127.0.0.1", int(os.environ["PORT"]), timeout=150)
    with contextlib.closing(connection):
        for key in keys:
            headers = {"authorization": f"Bearer {token}", "idempotency-key": f"key-{key}"}
            connection.request("PUT", path, None, headers)
            reply = connection.getresponse()
            replies[reply.status, reply.read().decode()] += 1
    return replies


def record_things(keys):
    with multiprocessing.Pool(32) as pool:
        shares = pool.starmap(put_in_turn, [(APP_TOKEN, THING, keys[n::32]) for n in range(32)])
    return sum(shares, collections.Counter())


def release_to_ann_and_bo():
    accounts = [{"id": account, "app_version": "2.0"} for account in ["ann", "bo", "cy"]]
    town = {"name": "town", "accounts": accounts, "friendships": [["ann", "bo"]]}
    call("POST", "/graphs", town, 201)
    call("POST", f"{TOWN}/releases", {"feature": "polls", "target": 2, "comparison_size": 0}, 201)


def opted_out():
    return [item["id"] for item in call("GET", f"{TOWN}/accounts")["items"] if item["opted_out"]]


def expect_opt_out_to_run_once(token, account, left):
    path = f"{TOWN}/accounts/{account}/opt-out"
    first = put_in_turn(token, path, [account])
    assert first == {(200, json.dumps({"left": left}, separators=(",", ":"))): 1}, first
    assert opted_out() == [account]

    call("DELETE", path, status=204)
    assert put_in_turn(token, path, [account]) == first
    assert opted_out() == []


def busy_day():
    things = record_things(range(100_100))
    expect_opt_out_to_run_once(APP_TOKEN, "bo", ["polls"])
    assert things == {(204, ""): 100_100}, things


if __name__ == "__main__":
    with running_server():
        release_to_ann_and_bo()
        busy_day()
