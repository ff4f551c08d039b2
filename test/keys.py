#!/usr/bin/env python3
"""Someone can opt out however many idempotency keys the token has used."""
import collections
import concurrent.futures
import contextlib
import http.client
import itertools
import json
import os

from harness import APP_TOKEN, TOKEN, call, start

TOWN = "/graphs/town"
THING = f"{TOWN}/releases/polls/accounts/ann/things/lunch"


def put_with_keys(token, path, keys):
    """Sends one write for each key, and counts the replies by status and body."""

    def put_each(some):
        replies = collections.Counter()
        connection = http.client.HTTPConnection("127.0.0.1", int(os.environ["PORT"]), timeout=150)
        with contextlib.closing(connection):
            for key in some:
                headers = {"authorization": f"Bearer {token}", "idempotency-key": f"key-{key}"}
                connection.request("PUT", path, None, headers)
                reply = connection.getresponse()
                replies[reply.status, reply.read().decode()] += 1
        return replies

    with concurrent.futures.ThreadPoolExecutor(32) as pool:
        return sum(pool.map(put_each, [keys[n::32] for n in range(32)]), collections.Counter())


def release_to_ann_and_bo():
    accounts = [{"id": account, "app_version": "2.0"} for account in ["ann", "bo", "cy"]]
    town = {"name": "town", "accounts": accounts, "friendships": [["ann", "bo"]]}
    call("POST", "/graphs", town, 201)
    call("POST", f"{TOWN}/releases", {"feature": "polls", "target": 2, "comparison_size": 0}, 201)


def opted_out():
    return [item["id"] for item in call("GET", f"{TOWN}/accounts")["items"] if item["opted_out"]]


def expect_opt_out_to_run_once(token, account, left):
    path = f"{TOWN}/accounts/{account}/opt-out"
    first = put_with_keys(token, path, [account])
    assert first == {(200, json.dumps({"left": left}, separators=(",", ":"))): 1}, first
    assert opted_out() == [account]

    call("DELETE", path, status=204)
    assert put_with_keys(token, path, [account]) == first
    assert opted_out() == []


def busy_day():
    things = put_with_keys(APP_TOKEN, THING, range(100_100))
    expect_opt_out_to_run_once(APP_TOKEN, "bo", ["polls"])
    assert things == {(204, ""): 100_100}, things


def keys_until_refused():
    """Goes on until the server takes no more keys for other writes, whatever the reason is."""
    for first in itertools.count(0, 1_000):
        things = put_with_keys(APP_TOKEN, THING, range(first, first + 1_000))
        if things[204, ""] < 500:
            break

    # A full store is kinder to a write that removes rows, and cy's removes none.
    print(f"after {first} keys: {things}")
    expect_opt_out_to_run_once(APP_TOKEN, "cy", [])
    expect_opt_out_to_run_once(APP_TOKEN, "bo", ["polls"])
    expect_opt_out_to_run_once(TOKEN, "ann", ["polls"])


for scene, settings in [(keys_until_refused, {"STET_MEMORY": "32M"}), (busy_day, {})]:
    server = start(DATA=f"{os.environ.get('DATA', 'data')}-{scene.__name__}", **settings)
    try:
        release_to_ann_and_bo()
        scene()
    finally:
        server.kill()
        server.wait()
