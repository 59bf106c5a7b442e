"""Helpers for the scripts that call the built server."""
import contextlib
import json
import os
import subprocess
import time
import urllib.error
import urllib.request
from decimal import Decimal

ADMIN = "the-administrators-token-for-this-test"
MAX_LOTS = 500
MAX_PIPE_ENDS = 2000

# Each request so far, with the seconds that it took.
timings = []


def call(token, method, path, body=None):
    request = urllib.request.Request(
        os.environ["URL"] + path,
        data=None if body is None else json.dumps(body).encode(),
        method=method,
        headers={"authorization": f"Bearer {token}", "content-type": "application/json"},
    )
    started = time.monotonic()
    try:
        with urllib.request.urlopen(request, timeout=150) as reply:
            text = reply.read()
    except urllib.error.HTTPError as failure:
        raise AssertionError(f"{method} {path}: {failure.code} {failure.read()}") from None
    seconds = time.monotonic() - started
    timings.append((f"{method} {path}", seconds))
    if seconds > 0.2:
        print(f"{method} {path}: {seconds:.1f} s, {len(text)} bytes", flush=True)
    return json.loads(text, parse_float=Decimal) if text else None


@contextlib.contextmanager
def server():
    process = subprocess.Popen([os.environ["PROGRAM"]], env={**os.environ, "ADMIN_TOKEN": ADMIN})
    try:
        for _ in range(600):
            with contextlib.suppress(OSError):
                urllib.request.urlopen(os.environ["URL"] + "/healthz", timeout=5).close()
                break
            time.sleep(0.1)
        yield
    finally:
        process.terminate()
        process.wait(60)


def token_for(role):
    account = call(ADMIN, "POST", "/accounts", {"name": role, "role": role})
    return call(ADMIN, "POST", f"/accounts/{account['id']}/token")["token"]


def carry_out(developer, officer, plan):
    path = f"/changes/{call(developer, 'POST', '/changes', plan)['id']}"
    previewed = call(officer, "POST", f"{path}/preview", {})
    assert call(officer, "POST", f"{path}/approve", {})["outcome"] == previewed


def new_lots(names):
    return [{"lot": lot, "address": "x" * 200, "entitlement": i + 1} for i, lot in enumerate(names)]
