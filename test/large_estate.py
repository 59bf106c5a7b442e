#!/usr/bin/env python3
"""Takes an estate of 15,000 lots, with four occupants in each, through every size of plan.

Work that grows with the estate times its occupants, or times a plan's pipes, runs out of CPU time here.
"""
import os
import subprocess

from client import MAX_LOTS, MAX_PIPE_ENDS, call, carry_out, new_lots, server, timings, token_for

LOTS = [f"{i}SP1" for i in range(15_000)]
OCCUPANTS_A_LOT = 4
COMMON = 1

# A small plan takes under a second, and the slowest request about five. The rest is room for a slow or
# busy machine.
MAX_SMALL_PLAN_SECONDS = 10
MAX_SECONDS = 60


def add(path, **fields):
    return call(officer, "POST", path, fields).get("id")


def load(statement):
    """Adds rows that would take minutes to send one at a time."""
    subprocess.run(["psql", "-Xqv", "ON_ERROR_STOP=1", "-c", statement, os.environ["DATABASE_URL"]], check=True)


def check_speed(most):
    slow = [(request, seconds) for request, seconds in timings if seconds > most]
    assert not slow, slow
    timings.clear()


def build_estate():
    add("/customers", name="Ann", phone="1")
    load(f"""insert into property (lot, address, customer_id)
        select i || 'SP1', '5 Gum St', 1 from generate_series(0, {len(LOTS) - 1}) i""")
    shares = [{"lot": lot, "percent": 0.01 if i < 10_000 else 0} for i, lot in enumerate(LOTS)]
    add("/connections?on=2026-01-01", location="Gate", shares=shares)
    add(f"/connections/{COMMON}/meters", serial="ESTATE", customer_id=1)
    load(f"""insert into occupant (lot, name, phone)
        select lot, 'Una', '3' from property, generate_series(1, {OCCUPANTS_A_LOT})""")


def split_in_two(lot):
    halves = ["1SP2", "2SP2"]
    change = call(developer, "POST", "/changes", {
        "replaces": [{"lot": lot, "occupants_to": halves[0]}],
        "lots": new_lots(halves),
        "pipes": [{"connection_id": COMMON, "ends_at": halves}],
    })["id"]
    for _ in range(10):
        previewed = call(officer, "POST", f"/changes/{change}/preview", {})
    assert call(officer, "POST", f"/changes/{change}/approve", {})["outcome"] == previewed
    assert len(call(officer, "GET", f"/properties/{halves[0]}/occupants")["items"]) == OCCUPANTS_A_LOT


def renumber(old, survey, pipes, new_pipes=()):
    """Replaces each lot with one of another survey. A pipe's ends are positions in `old`."""
    new = [f"{i}SP{survey}" for i in range(len(old))]
    carry_out(developer, officer, {
        "replaces": [{"lot": lot, "occupants_to": to} for lot, to in zip(old, new)],
        "lots": new_lots(new),
        "pipes": [{"connection_id": pipe, "ends_at": [new[i] for i in ends]} for pipe, ends in pipes],
        "new_pipes": [{"location": "Lane", "fed_by": pipe, "ends_at": [new[i]]} for pipe, i in new_pipes],
    })
    return new


with server():
    officer, developer = token_for("officer"), token_for("developer")
    build_estate()
    check_speed(MAX_SECONDS)
    split_in_two(LOTS[0])
    check_speed(MAX_SMALL_PLAN_SECONDS)

    # A lot leaves for a pipe of its own, so its neighbours take over its share.
    renumber(LOTS[1:2], 3, [(COMMON, [])], new_pipes=[(None, 0)])

    # The largest plan lays its pipes. They get meters and notices, and another replaces its lots.
    ends = [i % MAX_LOTS for i in range(MAX_PIPE_ENDS)]
    units = renumber(LOTS[-MAX_LOTS:], 4, [(COMMON, [])], new_pipes=[(COMMON, i) for i in ends])
    load(f"""insert into meter (connection_id, serial, customer_id)
        select id, id, 1 from connection where fed_by = {COMMON}""")
    load("""insert into notice (connection_id, kind, reason, shutoff_on)
        select id, 'works', 'Leak', '2026-01-01' from connection""")
    renumber(units, 5, [(COMMON, [])] + [(3 + branch, [i]) for branch, i in enumerate(ends)])

    # The other routes that read a whole connection cope too.
    affected = call(officer, "GET", f"/connections/{COMMON}/impact")["properties"]
    assert sum(len(each["occupants"]) for each in affected) == (len(LOTS) - 1) * OCCUPANTS_A_LOT
    add(f"/connections/{COMMON}/notices", kind="disconnection", reason="Unpaid", shutoff_on="2026-01-01")
    sold = {"address": "Sold", "customer_id": add("/customers", name="Bob", phone="2")}
    for day in ["2026-02-03", "2026-03-02"]:
        call(officer, "PUT", f"/properties/{LOTS[2]}?on={day}", sold)
    add("/meters/1/readings", read_on="2026-01-01", litres=0, price=4)
    reading = call(officer, "POST", "/meters/1/readings", {"read_on": "2026-04-01", "litres": 9 * 10**8, "price": 4})
    assert [line["litres"] for line in reading["charges"] if line["lot"] == LOTS[2]] == [60_000, 30_000]
    check_speed(MAX_SECONDS)
