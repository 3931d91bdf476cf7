"""Starts the built server for a script, and calls it and its database."""
import contextlib
import json
import os
import secrets
import subprocess
import time
import urllib.error
import urllib.request

from samples import DUTY

ADMIN_TOKEN = secrets.token_hex(16)
PSQL = ["psql", "--quiet", "--tuples-only", "--no-align", "--set=ON_ERROR_STOP=1", os.environ["DATABASE_URL"]]


def send(token, method, path, body=None):
    """Returns the reply's status and its JSON, which a 204 doesn't have."""
    request = urllib.request.Request(
        os.environ["URL"] + path,
        method=method,
        data=None if body is None else json.dumps(body).encode(),
        headers={"authorization": f"Bearer {token}", "content-type": "application/json"},
    )
    try:
        with urllib.request.urlopen(request, timeout=60) as reply:
            return reply.status, None if reply.status == 204 else json.load(reply)
    except urllib.error.HTTPError as refusal:
        return refusal.code, json.load(refusal)


def call(token, method, path, body=None):
    """Returns the reply's JSON, and raises an error unless its status is 2xx."""
    status, reply = send(token, method, path, body)
    assert 200 <= status < 300, f"{method} {path}: {status} {reply}"
    return reply


def with_seen(path):
    """Adds the `seen` of someone who has just read the part or the coefficients that the path is for."""
    status, latest = send(ADMIN_TOKEN, "GET", path.split("/revisions")[0])
    return f"{path}?seen={0 if status == 404 else latest['revision']}"


def revise(token, path, body):
    return call(token, "POST", with_seen(path), body)


def hire(role):
    return call(ADMIN_TOKEN, "POST", "/accounts", {"name": role, "role": role})["token"]


def add_order(token, reference, **changes):
    """Enters the sample escalator with those changes, and returns the order's id."""
    return call(token, "POST", "/orders", {"reference": reference, "duty": {**DUTY, **changes}})["id"]


def timed(token, method, path, body=None):
    """Like `call`, and prints how long it took."""
    started = time.monotonic()
    reply = call(token, method, path, body)
    print(f"{time.monotonic() - started:6.2f} s  {method} {path}", flush=True)
    return reply


def page(token, path, revision=None, after=0):
    """Returns one page of a report, or of a revision's preview."""
    method, target = ("GET", path) if revision is None else ("POST", with_seen(path))
    return timed(token, method, f"{target}{'&' if '?' in target else '?'}after={after}", revision)


def all_pages(token, path, revision=None, after=0):
    items = []
    while after is not None:
        reply = page(token, path, revision, after)
        items += reply["items"]
        after = reply["next"]
    return items


def sql(statements):
    """Runs them on the server's database, and returns what they print."""
    return subprocess.check_output([*PSQL, "--command", statements], text=True)


@contextlib.contextmanager
def holding(lock):
    """Runs a statement that takes a lock, and keeps that until the block ends."""
    with subprocess.Popen(PSQL, stdin=subprocess.PIPE, stdout=subprocess.PIPE, text=True) as psql:
        print(f"begin; {lock}; select 'held';", file=psql.stdin, flush=True)
        assert any(line.strip() == "held" for line in psql.stdout), lock
        yield


@contextlib.contextmanager
def running_server():
    server = subprocess.Popen([os.environ["PROGRAM"]], env={**os.environ, "ADMIN_TOKEN": ADMIN_TOKEN})
    try:
        deadline = time.monotonic() + 60
        while True:
            try:
                urllib.request.urlopen(os.environ["URL"] + "/healthz", timeout=5).close()
                break
            except OSError:
                if server.poll() is not None or time.monotonic() > deadline:
                    raise
                time.sleep(0.1)
        yield server
    finally:
        server.terminate()
        server.wait()
