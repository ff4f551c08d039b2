#!/usr/bin/env python3
"""Someone can opt out however many idempotency keys the token has used."""
import collections
import concurrent.futures
import contextlib
import http.client
import os

from harness import APP_TOKEN, call, start

TOWN = "/graphs/town"
THING = f"{TOWN}/releases/polls/accounts/ann/things/lunch"
OPT_OUT = f"{TOWN}/accounts/bo/opt-out"


def put_with_keys(token, path, keys):
    """Sends one write for each key, and counts the replies by status and body."""

    def put_each(some):
        replies = collections.Counter()
        connection = http.client.HTTPConnection("127.0.0.1", int(os.environ["PORT"]), timeout=150)
        with contextlib.closing(connection):
            for key in some:
                headers = {"authorization": f"Bearer {token}", "idempotency-key": f"key-{key}"}
                connection.request("PUT", path, None, headers)
                reply = connection.getresponse()
                replies[reply.status, reply.read().decode()] += 1
        return replies

    with concurrent.futures.ThreadPoolExecutor(32) as pool:
        return sum(pool.map(put_each, [keys[n::32] for n in range(32)]), collections.Counter())


def release_to_ann_and_bo():
    accounts = [{"id": account, "app_version": "2.0"} for account in ["ann", "bo"]]
    town = {"name": "town", "accounts": accounts, "friendships": [["ann", "bo"]]}
    call("POST", "/graphs", town, 201)
    call("POST", f"{TOWN}/releases", {"feature": "polls", "target": 2, "comparison_size": 0}, 201)


def expect_bo_to_leave(token):
    replies = put_with_keys(token, OPT_OUT, ["bo"])
    assert replies == {(200, '{"left":["polls"]}'): 1}, replies


def bo_has_opted_out():
    return call("GET", f"{TOWN}/accounts")["items"][1]["opted_out"]


def busy_day():
    release_to_ann_and_bo()
    things = put_with_keys(APP_TOKEN, THING, range(100_100))
    expect_bo_to_leave(APP_TOKEN)
    assert things == {(204, ""): 100_100}, things

    call("DELETE", OPT_OUT, status=204)
    expect_bo_to_leave(APP_TOKEN)  # It's a repeat, so it only gets the first reply.
    assert not bo_has_opted_out()


server = start()
try:
    busy_day()
finally:
    server.kill()
