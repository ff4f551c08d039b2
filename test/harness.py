"""Starts and calls the built server, for the scripts here and in slow/."""
import json
import os
import subprocess
import time
import urllib.error
import urllib.request

TOKEN = "a-token-for-this-test-only"


def start():
    env = dict(os.environ, MANAGER_TOKENS=f"mia:{TOKEN}")
    server = subprocess.Popen([os.environ["PROGRAM"]], env=env, stdout=subprocess.PIPE)
    assert server.stdout.readline(), "the server didn't start"
    return server


def call(method, path, body=None, status=200):
    data = None if body is None else json.dumps(body, separators=(",", ":")).encode()
    headers = {"authorization": f"Bearer {TOKEN}", "content-type": "application/json"}
    request = urllib.request.Request(os.environ["URL"] + path, data, headers, method=method)
    began = time.monotonic()
    try:
        reply = urllib.request.urlopen(request, timeout=150)
    except urllib.error.HTTPError as refusal:
        reply = refusal
    text = reply.read()
    print(f"{time.monotonic() - began:6.2f} s  {reply.status} {method} {path}")
    assert reply.status == status, text[:500]
    return json.loads(text) if text else None
