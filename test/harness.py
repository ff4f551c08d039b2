"""Starts and calls the built server, for the scripts here and in slow/."""
import collections
import concurrent.futures
import contextlib
import http.client
import itertools
import json
import multiprocessing
import os
import pathlib
import random
import socket
import subprocess
import tempfile
import threading
import time
import urllib.error
import urllib.request

ACCOUNTS = 100_000
FRIENDSHIPS = 1_000_000
TOKEN = "a-token-for-this-test-only"
APP_TOKEN = "an-app-token-for-this-test-only"


@contextlib.contextmanager
def running_server(**settings):
    """Kills the server when the block ends, so a second block finds the data as after a crash."""
    env = dict(os.environ, MANAGER_TOKENS=f"mia:{TOKEN}", APP_TOKENS=f"app:{APP_TOKEN}", **settings)
    with subprocess.Popen([os.environ["PROGRAM"]], env=env, stdout=subprocess.PIPE) as server:
        try:
            assert server.stdout.readline(), "the server didn't start"
            yield server
        finally:
            server.kill()


@contextlib.contextmanager
def own_setting():
    """Gives a script in slow/ what `stet test` gives one here: a program, a port and a folder."""
    with socket.create_server(("127.0.0.1", 0)) as probe:
        port = probe.getsockname()[1]
    os.environ.setdefault("PROGRAM", str(pathlib.Path(__file__).parents[1] / "tmp/main"))
    with tempfile.TemporaryDirectory() as folder:
        os.environ.update(PORT=str(port), URL=f"http://127.0.0.1:{port}", DATA=f"{folder}/data")
        yield


def call(method, path, body=None, status=200, quiet=False):
    data = None if body is None else json.dumps(body, separators=(",", ":")).encode()
    headers = {"authorization": f"Bearer {TOKEN}", "content-type": "application/json"}
    request = urllib.request.Request(os.environ["URL"] + path, data, headers, method=method)
    began = time.monotonic()
    try:
        reply = urllib.request.urlopen(request, timeout=150)
    except urllib.error.HTTPError as refusal:
        reply = refusal
    text = reply.read()
    if not quiet:
        print(f"{time.monotonic() - began:6.2f} s  {reply.status} {method} {path.replace('@', '')}")
    assert reply.status == status, text[:500]
    return json.loads(text) if text else None


def listed(path):
    items, start_at, slowest = [], "", 0
    while start_at is not None:
        began = time.monotonic()
        page = call("GET", f"{path}?limit=1000&from={start_at}", quiet=True)
        slowest = max(slowest, time.monotonic() - began)
        items += page["items"]
        start_at = page["next"]
    print(f"{slowest:6.2f} s  for the slowest page of {path.replace('@', '')}")
    return items


def put_all(paths, status=204, token=TOKEN, keys=None):
    """Sends a PUT to each path, and counts the replies by status and body.

    They go over up to 32 connections at once, so they arrive only roughly in order. Each reply has
    to have `status`, unless that's None. `keys` has an idempotency key for each path.
    """
    requests = list(zip(paths, keys or itertools.repeat(None)))
    shares = [(token, requests[n::32]) for n in range(min(32, len(requests)))]
    began = time.monotonic()
    with multiprocessing.Pool(len(shares) or 1) as pool:
        replies = sum(pool.starmap(_put_share, shares), collections.Counter())
    print(f"{time.monotonic() - began:6.2f} s  for {len(requests)} PUTs")
    assert status is None or all(got == status for got, _ in replies), replies.most_common(5)
    return replies


def _put_share(token, requests):
    replies = collections.Counter()
    connection = http.client.HTTPConnection("127.0.0.1", int(os.environ["PORT"]), timeout=150)
    with contextlib.closing(connection):
        for path, key in requests:
            headers = {"authorization": f"Bearer {token}"}
            if key is not None:
                headers["idempotency-key"] = f"key-{key}"
            connection.request("PUT", path, None, headers)
            reply = connection.getresponse()
            replies[reply.status, reply.read().decode()] += 1
    return replies


def accounts_of(ids, app_version="2.0"):
    return [{"id": account, "app_version": app_version} for account in ids]


def make_graph(name, ids, friendships=()):
    """Makes a graph in one request, and returns its path."""
    new = {"name": name, "accounts": accounts_of(ids), "friendships": friendships}
    made = call("POST", "/graphs", new, 201)
    assert (made["accounts"], made["friendships"]) == (len(new["accounts"]), len(friendships))
    return f"/graphs/{name}"


@contextlib.contextmanager
def app_in_use():
    """Keeps making a thing in another graph, as a live app would, and checks each reply."""
    call("POST", "/graphs", {"name": "live", "made_up": {"accounts": 2}}, 201, quiet=True)
    new = {"feature": "chat", "target": 2, "comparison_size": 0}
    call("POST", "/graphs/live/releases", new, 201, quiet=True)
    chat = "/graphs/live/releases/chat"
    done = threading.Event()

    def keep_writing():
        while not done.wait(0.1):
            call("PUT", f"{chat}/accounts/user-1/things/note", status=204, quiet=True)

    with concurrent.futures.ThreadPoolExecutor() as pool:
        writer = pool.submit(keep_writing)
        try:
            yield
        finally:
            done.set()
        writer.result()

    call("POST", f"{chat}/shrink", {"target": 0}, quiet=True)
    call("DELETE", f"{chat}?forget_things=true", status=204, quiet=True)
    call("DELETE", "/graphs/live", status=204, quiet=True)


def circles():
    """Circles of 20 in which everyone knows everyone, and each has one friend far away."""
    near = [
        pair
        for first in range(0, ACCOUNTS, 20)
        for pair in itertools.combinations(range(first, first + 20), 2)
    ]
    half = ACCOUNTS // 2
    return near + [(n, half + n * 7919 % half) for n in range(half)]


def celebrities():
    """190 accounts have 5,000 friends each, and the rest come in couples."""
    rng = random.Random(1)
    fans = range(190, ACCOUNTS)
    pairs = [(fan, star) for star in range(190) for fan in rng.sample(fans, 5_000)]
    return sorted(pairs + [(fan, fan + 1) for fan in fans[::2]])


def fan_club():
    """5,000 accounts come in couples, and they all know the same 199 others."""
    fans = range(199, 5_199)
    return list(itertools.product(fans, range(199))) + [(fan, fan + 1) for fan in fans[::2]]


def village():
    """Everyone knows everyone."""
    return list(itertools.combinations(range(1_414), 2))


def strangers():
    """Friendships are drawn at random, so there are no circles to follow."""
    rng = random.Random(1)
    return [rng.sample(range(ACCOUNTS), 2) for _ in range(1_000_000)]


def make_city():
    """Makes the largest graph, "city", of `circles` with short ids, and returns those ids."""
    ids = [f"u{n}" for n in range(ACCOUNTS)]
    make_graph("city", ids, [(ids[one], ids[other]) for one, other in circles()])
    return ids


def longest(name):
    return str(name).rjust(64, "@")


def make_graph_with_longest_names(name, size, pairs):
    """The accounts are numbered from 0, and the `pairs` go in batches that fit in a body."""
    graph = make_graph(longest(name), map(longest, range(size)))
    befriend(graph, pairs)
    return graph


def befriend(graph, pairs):
    for first in range(0, len(pairs), 200_000):
        batch = [[longest(one), longest(other)] for one, other in pairs[first : first + 200_000]]
        call("PATCH", graph, {"friendships": batch})
