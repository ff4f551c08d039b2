"""Starts and calls the built server, for the scripts here and in slow/."""
import contextlib
import json
import os
import pathlib
import socket
import subprocess
import tempfile
import time
import urllib.error
import urllib.request

TOKEN = "a-token-for-this-test-only"
HEADERS = {"authorization": f"Bearer {TOKEN}", "content-type": "application/json"}


def start():
    env = dict(os.environ, MANAGER_TOKENS=f"mia:{TOKEN}")
    server = subprocess.Popen([os.environ["PROGRAM"]], env=env, stdout=subprocess.PIPE)
    assert server.stdout.readline(), "the server didn't start"
    return server


@contextlib.contextmanager
def own_setting():
    """Gives a script in slow/ what `stet test` gives one here: a program, a port and a folder."""
    with socket.create_server(("127.0.0.1", 0)) as probe:
        port = probe.getsockname()[1]
    os.environ.setdefault("PROGRAM", str(pathlib.Path(__file__).parents[1] / "tmp/main"))
    with tempfile.TemporaryDirectory() as folder:
        os.environ.update(PORT=str(port), URL=f"http://127.0.0.1:{port}", DATA=f"{folder}/data")
        yield


def call(method, path, body=None, status=200):
    data = None if body is None else json.dumps(body, separators=(",", ":")).encode()
    request = urllib.request.Request(os.environ["URL"] + path, data, HEADERS, method=method)
    began = time.monotonic()
    try:
        reply = urllib.request.urlopen(request, timeout=150)
    except urllib.error.HTTPError as refusal:
        reply = refusal
    text = reply.read()
    print(f"{time.monotonic() - began:6.2f} s  {reply.status} {method} {path}")
    assert reply.status == status, text[:500]
    return json.loads(text) if text else None
