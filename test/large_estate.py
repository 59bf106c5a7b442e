#!/usr/bin/env python3
"""Splits one lot of an estate that has 15,000, with four occupants in each."""
import os
import subprocess

from client import call, new_lots, server, timings, token_for

LOTS = [f"{i}SP1" for i in range(15_000)]
OCCUPANTS_A_LOT = 4

# A preview or an approval takes about a second. The rest is room for a slow or busy machine.
MAX_SECONDS = 10


def add(path, **fields):
    return call(officer, "POST", path, fields).get("id")


def load(statement):
    """Adds rows that would take minutes to send one at a time."""
    subprocess.run(["psql", "-Xqv", "ON_ERROR_STOP=1", "-c", statement, os.environ["DATABASE_URL"]], check=True)


with server():
    officer, developer = token_for("officer"), token_for("developer")
    add("/customers", name="Ann", phone="1")
    load(f"""insert into property (lot, address, customer_id)
        select i || 'SP1', '5 Gum St', 1 from generate_series(0, {len(LOTS) - 1}) i""")
    shares = [{"lot": lot, "percent": 0.01 if i < 10_000 else 0} for i, lot in enumerate(LOTS)]
    add("/connections", location="Gate", shares=shares)
    add("/connections/1/meters", serial="ESTATE", customer_id=1)
    load(f"""insert into occupant (lot, name, phone)
        select lot, 'Una', '3' from property, generate_series(1, {OCCUPANTS_A_LOT})""")

    halves = ["1SP2", "2SP2"]
    change = call(developer, "POST", "/changes", {
        "replaces": [{"lot": LOTS[0], "occupants_to": halves[0]}],
        "lots": new_lots(halves),
        "pipes": [{"connection_id": 1, "ends_at": halves}],
    })["id"]
    for _ in range(10):
        previewed = call(officer, "POST", f"/changes/{change}/preview", {})
    assert call(officer, "POST", f"/changes/{change}/approve", {})["outcome"] == previewed
    assert len(call(officer, "GET", f"/properties/{halves[0]}/occupants")["items"]) == OCCUPANTS_A_LOT

    slow = [(request, seconds) for request, seconds in timings if "/changes/" in request and seconds > MAX_SECONDS]
    assert not slow, slow
