"""Starts the built server, and calls and times it for the scripts."""
import contextlib
import json
import os
import subprocess
import time
import urllib.error
import urllib.request
from decimal import Decimal

ADMIN_TOKEN = "the-administrators-token-for-this-test"

# Each request since the last check_speed, with the seconds that it took.
timings = []


class Caller:
    """Someone who is signed in. A request that's refused fails the script."""

    def __init__(self, token):
        self.token = token

    def call(self, method, path, body=None):
        request = urllib.request.Request(
            os.environ["URL"] + path,
            data=None if body is None else json.dumps(body).encode(),
            method=method,
            headers={"authorization": f"Bearer {self.token}", "content-type": "application/json"},
        )
        started = time.monotonic()
        try:
            with urllib.request.urlopen(request, timeout=150) as reply:
                text = reply.read()
        except urllib.error.HTTPError as failure:
            raise AssertionError(f"{method} {path}: {failure.code} {failure.read()}") from None
        seconds = time.monotonic() - started
        timings.append((f"{method} {path}", seconds))
        if seconds > 0.2:
            print(f"{method} {path}: {seconds:.1f} s, {len(text)} bytes", flush=True)
        return json.loads(text, parse_float=Decimal) if text else None

    def get(self, path):
        return self.call("GET", path)

    def add(self, path, **fields):
        """Returns the id of what it added, if that has one."""
        return self.call("POST", path, fields).get("id")


@contextlib.contextmanager
def server():
    process = subprocess.Popen([os.environ["PROGRAM"]], env={**os.environ, "ADMIN_TOKEN": ADMIN_TOKEN})
    try:
        for _ in range(600):
            with contextlib.suppress(OSError):
                urllib.request.urlopen(os.environ["URL"] + "/healthz", timeout=5).close()
                break
            time.sleep(0.1)
        yield
    finally:
        process.terminate()
        process.wait(60)


def new_user(role):
    admin = Caller(ADMIN_TOKEN)
    account = admin.add("/accounts", name=role, role=role)
    return Caller(admin.call("POST", f"/accounts/{account}/token")["token"])


def seconds_for(prefix):
    return [seconds for request, seconds in timings if request.startswith(prefix)]


def check_speed(most):
    """Fails if any request since the last check took more than that many seconds."""
    slow = [(request, seconds) for request, seconds in timings if seconds > most]
    assert not slow, slow
    timings.clear()
