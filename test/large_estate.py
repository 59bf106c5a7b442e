#!/usr/bin/env python3
"""Guards against work that grows with an estate times its occupants, or times a plan's pipes.

That runs out of CPU time here, where 15,000 lots with four occupants each go through every size of plan.
"""
import os
import subprocess

from client import check_speed, new_user, server
from plans import MAX_LOTS, branches, carry_out, laid_branches, lots, most_ends, plan

LOTS = lots(15_000)
OCCUPANTS_A_LOT = 4
COMMON = 1

# A small plan takes under a second, and the slowest request about five. The rest is room for a slow or
# busy machine.
MAX_SMALL_PLAN_SECONDS = 10
MAX_SECONDS = 60


def load(statement):
    """Adds rows that would take minutes to send one at a time."""
    command = ["psql", "-Xqv", "ON_ERROR_STOP=1", os.environ["DATABASE_URL"]]
    subprocess.run(command, input=statement, text=True, check=True)


def build_estate():
    officer.add("/customers", name="Ann", phone="1")
    load(f"""insert into property (lot, address, customer_id)
        select lot, '5 Gum St', 1 from unnest(string_to_array('{" ".join(LOTS)}', ' ')) lot""")
    shares = [{"lot": lot, "percent": 0.01 if i < 10_000 else 0} for i, lot in enumerate(LOTS)]
    officer.add("/connections?on=2026-01-01", location="Gate", shares=shares)
    officer.add(f"/connections/{COMMON}/meters", serial="ESTATE", customer_id=1)
    load(f"""insert into occupant (lot, name, phone)
        select lot, 'Una', '3' from property, generate_series(1, {OCCUPANTS_A_LOT})""")


def split_in_two(lot):
    halves = lots(2)
    carry_out(developer, officer, plan([lot], halves, {COMMON: halves}, occupants_to=halves[:1]), previews=10)
    assert len(officer.get(f"/properties/{halves[0]}/occupants")["items"]) == OCCUPANTS_A_LOT


def renumber(old, new, pipes, new_pipes=()):
    carry_out(developer, officer, plan(old, new, pipes, new_pipes, occupants_to=new))


with server():
    officer, developer = new_user("officer"), new_user("developer")
    build_estate()
    check_speed(MAX_SECONDS)
    split_in_two(LOTS[0])
    check_speed(MAX_SMALL_PLAN_SECONDS)

    # A lot leaves for a pipe of its own, so its neighbours take over its share.
    apart = lots(1)
    renumber(LOTS[1:2], apart, {COMMON: []}, branches(None, [apart]))

    # The largest plan lays its pipes. They get meters and notices, and another replaces its lots.
    units, renumbered = lots(MAX_LOTS), lots(MAX_LOTS)
    renumber(LOTS[-MAX_LOTS:], units, {COMMON: []}, branches(COMMON, most_ends(units)))
    load(f"""insert into meter (connection_id, serial, customer_id)
        select id, id, 1 from connection where fed_by = {COMMON}""")
    load("""insert into notice (connection_id, kind, reason, shutoff_on)
        select id, 'works', 'Leak', '2026-01-01' from connection""")
    renumber(units, renumbered, {COMMON: [], **laid_branches(3, most_ends(renumbered))})

    # The other routes that read a whole connection cope too.
    affected = officer.get(f"/connections/{COMMON}/impact")["properties"]
    assert sum(len(each["occupants"]) for each in affected) == (len(LOTS) - 1) * OCCUPANTS_A_LOT
    officer.add(f"/connections/{COMMON}/notices", kind="disconnection", reason="Unpaid", shutoff_on="2026-01-01")
    sold = {"address": "Sold", "customer_id": officer.add("/customers", name="Bob", phone="2")}
    for day in ["2026-02-03", "2026-03-02"]:
        officer.call("PUT", f"/properties/{LOTS[2]}?on={day}", sold)
    officer.add("/meters/1/readings", read_on="2026-01-01", litres=0, price=4)
    reading = officer.call("POST", "/meters/1/readings", {"read_on": "2026-04-01", "litres": 9 * 10**8, "price": 4})
    assert [line["litres"] for line in reading["charges"] if line["lot"] == LOTS[2]] == [60_000, 30_000]
    check_speed(MAX_SECONDS)
