"""Starts the built server for a script, and calls it."""
import contextlib
import json
import os
import secrets
import subprocess
import time
import urllib.error
import urllib.request

ADMIN_TOKEN = secrets.token_hex(16)


def send(token, method, path, body=None):
    """Returns the reply's status and its JSON, which a 204 doesn't have."""
    request = urllib.request.Request(
        os.environ["URL"] + path,
        method=method,
        data=None if body is None else json.dumps(body).encode(),
        headers={"authorization": f"Bearer {token}", "content-type": "application/json"},
    )
    try:
        with urllib.request.urlopen(request, timeout=60) as reply:
            return reply.status, None if reply.status == 204 else json.load(reply)
    except urllib.error.HTTPError as refusal:
        return refusal.code, json.load(refusal)


def call(token, method, path, body=None):
    """Returns the reply's JSON, and raises an error unless its status is 2xx."""
    status, reply = send(token, method, path, body)
    assert 200 <= status < 300, f"{method} {path}: {status} {reply}"
    return reply


def with_seen(path):
    """Adds the `seen` of someone who has just read the part or the coefficients that the path is for."""
    status, latest = send(ADMIN_TOKEN, "GET", path.split("/revisions")[0])
    return f"{path}?seen={0 if status == 404 else latest['revision']}"


def revise(token, path, body):
    return call(token, "POST", with_seen(path), body)


def hire(role):
    return call(ADMIN_TOKEN, "POST", "/accounts", {"name": role, "role": role})["token"]


@contextlib.contextmanager
def running_server():
    server = subprocess.Popen([os.environ["PROGRAM"]], env={**os.environ, "ADMIN_TOKEN": ADMIN_TOKEN})
    try:
        deadline = time.monotonic() + 60
        while True:
            try:
                urllib.request.urlopen(os.environ["URL"] + "/healthz", timeout=5).close()
                break
            except OSError:
                if server.poll() is not None or time.monotonic() > deadline:
                    raise
                time.sleep(0.1)
        yield server
    finally:
        server.terminate()
        server.wait()
