#!/usr/bin/env python3
"""Runs the largest plans that the limits allow through the built server, and restarts it."""
import contextlib
import json
import os
import subprocess
import time
import urllib.error
import urllib.request
from decimal import Decimal

ADMIN = "the-administrators-token-for-this-test"
MAX_LOTS = 500
MAX_PIPE_ENDS = 2000


def call(token, method, path, body=None):
    request = urllib.request.Request(
        os.environ["URL"] + path,
        data=None if body is None else json.dumps(body).encode(),
        method=method,
        headers={"authorization": f"Bearer {token}", "content-type": "application/json"},
    )
    started = time.monotonic()
    try:
        with urllib.request.urlopen(request, timeout=150) as reply:
            text = reply.read()
    except urllib.error.HTTPError as failure:
        raise AssertionError(f"{method} {path}: {failure.code} {failure.read()}") from None
    seconds = time.monotonic() - started
    if seconds > 0.2:
        print(f"{method} {path}: {seconds:.1f} s, {len(text)} bytes", flush=True)
    return json.loads(text, parse_float=Decimal) if text else None


@contextlib.contextmanager
def server():
    process = subprocess.Popen([os.environ["PROGRAM"]], env={**os.environ, "ADMIN_TOKEN": ADMIN})
    try:
        for _ in range(600):
            with contextlib.suppress(OSError):
                urllib.request.urlopen(os.environ["URL"] + "/healthz", timeout=5).close()
                break
            time.sleep(0.1)
        yield
    finally:
        process.terminate()
        process.wait(60)


def token_for(role):
    account = call(ADMIN, "POST", "/accounts", {"name": role, "role": role})
    return call(ADMIN, "POST", f"/accounts/{account['id']}/token")["token"]


def carry_out(developer, officer, plan):
    path = f"/changes/{call(developer, 'POST', '/changes', plan)['id']}"
    previewed = call(officer, "POST", f"{path}/preview", {})
    assert call(officer, "POST", f"{path}/approve", {})["outcome"] == previewed


def check_common_meter(officer, lots, occupants, notes):
    shares = call(officer, "GET", "/connections/1/shares")["shares"]
    assert sum(share["percent"] for share in shares) == 100
    impact = call(officer, "GET", "/connections/1/impact")
    assert impact["is_protected"]
    assert sorted(each["lot"] for each in impact["properties"]) == sorted(lots)
    assert sum(len(each["occupants"]) for each in impact["properties"]) == occupants
    assert [sorted(note["lots"]) for note in impact["access_notes"]] == [sorted(lots)] * notes


def new_lots(names):
    return [{"lot": lot, "address": "x" * 200, "entitlement": i + 1} for i, lot in enumerate(names)]


with server():
    officer, developer = token_for("officer"), token_for("developer")
    call(officer, "POST", "/customers", {"name": "Ann", "phone": "1"})
    call(officer, "POST", "/properties", {"lot": "OLD", "address": "5 Gum St", "customer_id": 1})
    whole = [{"lot": "OLD", "percent": 100}]
    call(officer, "POST", "/connections", {"location": "Fence", "shares": whole})
    call(officer, "POST", "/connections/1/meters", {"serial": "M1", "customer_id": 1})
    call(officer, "POST", "/occupants", {"lot": "OLD", "name": "Tom", "phone": "2"})
    call(officer, "PUT", "/occupants/1/protections/life_support")

    # The house becomes a tower, with as many branches as a plan can have.
    units = [f"{i}SP1" for i in range(MAX_LOTS)]
    branches = range(MAX_PIPE_ENDS)
    carry_out(developer, officer, {
        "replaces": [{"lot": "OLD", "occupants_to": units[0]}],
        "lots": new_lots(units),
        "pipes": [{"connection_id": 1, "ends_at": []}],
        "new_pipes": [
            {"location": "x" * 200, "fed_by": 1, "ends_at": [units[i % MAX_LOTS]]} for i in branches
        ],
    })
    check_common_meter(officer, units, occupants=1, notes=0)

    # Each unit gets an occupant and a note, and then all are replaced at once.
    for lot in units:
        call(officer, "POST", "/occupants", {"lot": lot, "name": "Una", "phone": "3"})
        call(officer, "POST", f"/properties/{lot}/notes", {"text": f"Key {lot}".ljust(1000, "x")})
    renumbered = [f"{i}SP2" for i in range(MAX_LOTS)]
    carry_out(developer, officer, {
        "replaces": [{"lot": old, "occupants_to": new} for old, new in zip(units, renumbered)],
        "lots": new_lots(renumbered),
        "pipes": [{"connection_id": 1, "ends_at": []}]
        + [{"connection_id": 2 + i, "ends_at": [renumbered[i % MAX_LOTS]]} for i in branches],
    })
    check_common_meter(officer, renumbered, occupants=MAX_LOTS + 1, notes=MAX_LOTS)

    # They're all merged again.
    carry_out(developer, officer, {
        "replaces": [{"lot": lot} for lot in renumbered],
        "lots": new_lots(["1SP3"]),
        "pipes": [{"connection_id": 1, "ends_at": ["1SP3"]}]
        + [{"connection_id": 2 + i, "ends_at": []} for i in branches],
    })

with server():
    check_common_meter(officer, ["1SP3"], occupants=MAX_LOTS + 1, notes=MAX_LOTS)
