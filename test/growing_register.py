#!/usr/bin/env python3
"""Guards against the database's rules becoming slow to check as a new register grows.

Postgres chooses how to check each rule while the tables are small, and keeps to that as they grow.
A large plan on an empty database doesn't show what that costs, so this approves ever larger ones.
"""
from concurrent.futures import ThreadPoolExecutor

from client import check_speed, new_user, server
from plans import MAX_LOTS, MAX_PIPE_ENDS, add_house, branches, carry_out, laid_branches, lots, most_ends, plan

# The slowest request takes about five seconds. The rest is room for a slow or busy machine.
MAX_SECONDS = 15


def build_tower(units, ends):
    """Splits a new house into the units, and returns the connection that feeds their branches."""
    house, common = add_house(officer)
    officer.add(f"/connections/{common}/meters", serial=house, customer_id=1)
    carry_out(developer, officer, plan([house], units, {common: []}, branches(common, ends)))
    shares = [{"lot": lot, "percent": 100 if lot == units[0] else 0} for lot in units]
    officer.call("PUT", f"/connections/{common}/shares", {"shares": shares})
    return common


def renumber_under_notice(common, units):
    """Moves everyone in a tower while a disconnection stands, so each move is checked against it."""
    for lot in units:
        officer.add("/occupants", lot=lot, name="Una", phone="3")
    path = f"/connections/{common}"
    officer.add(f"{path}/notices", kind="disconnection", reason="Unpaid", shutoff_on="2027-04-01")
    renumbered = lots(len(units))
    pipes = {common: [], **laid_branches(common + 1, [[lot] for lot in renumbered])}
    carry_out(developer, officer, plan(units, renumbered, pipes, occupants_to=renumbered))
    impact = officer.get(f"{path}/impact")
    assert [len(each["occupants"]) for each in impact["properties"]] == [1] * len(units)
    assert len(impact["notices"]) == 1


def build_estate(stages):
    """Splits a farm in stages, so that its common meter has far more lots than a plan does."""
    balance, common = add_house(officer)
    for _ in range(stages):
        units = [lot.rjust(40, "0") for lot in lots(MAX_LOTS)]
        carry_out(developer, officer, plan([balance], units, {common: units}))
        balance = units[0]
    return common


def check_manageable(common):
    """Whatever plans have built, each route that lists a connection's lots has to cope with it."""
    path = f"/connections/{common}/shares"
    supplied = sorted(share["lot"] for share in officer.get(path)["shares"])
    shares = [
        {"lot": lot, "percent": 100 if lot == supplied[-1] else 0, "ends_here": True}
        for lot in supplied
    ]
    officer.call("PUT", path, {"shares": shares})
    ring = officer.add("/connections", location="Ring main", fed_by=common, shares=shares)
    for pipe in [common, ring]:
        saved = officer.get(f"/connections/{pipe}/shares")["shares"]
        expected = [{**share, "ends_here": pipe == ring} for share in shares]
        assert sorted(saved, key=lambda share: share["lot"]) == expected
        affected = officer.get(f"/connections/{pipe}/impact")["properties"]
        assert sorted(each["lot"] for each in affected) == supplied

    # Half of the lots leave the ring main, and so the common pipe, where none of them ends.
    half = len(shares) // 2
    officer.call("PUT", f"/connections/{ring}/shares", {"shares": shares[half:]})
    assert sorted(share["lot"] for share in officer.get(path)["shares"]) == supplied[half:]

    # Several officers record sales at once, for the customer who has the common meter.
    officer.add(f"/connections/{common}/meters", serial="ESTATE", customer_id=1)
    sold = {"address": "Sold", "customer_id": officer.add("/customers", name="Bo", phone="2")}
    with ThreadPoolExecutor(8) as pool:
        list(pool.map(lambda lot: officer.call("PUT", f"/properties/{lot}", sold), supplied[-80:]))


with server():
    officer, developer = new_user("officer"), new_user("developer")
    officer.add("/customers", name="Ann", phone="1")

    # With nobody protected anywhere, a disconnection would have nothing to be checked against.
    build_tower(["HOSPICE"], [["HOSPICE"]])
    for _ in range(20):
        patient = officer.add("/occupants", lot="HOSPICE", name="Tom", phone="2")
        officer.call("PUT", f"/occupants/{patient}/protections/life_support")

    for size in [3, 50, 200, MAX_LOTS]:
        units = lots(size)
        renumber_under_notice(build_tower(units, [[lot] for lot in units]), units)
        check_speed(MAX_SECONDS)

    # A plan's pipe ends may be spread over the lots, on a few wide branches, or all at one lot.
    units = lots(MAX_LOTS)
    build_tower(units, most_ends(units))
    units = lots(MAX_LOTS)
    build_tower(units, [units] * (MAX_PIPE_ENDS // MAX_LOTS))
    build_tower(["DEPOT"], most_ends(["DEPOT"]))
    check_speed(MAX_SECONDS)

    check_manageable(build_estate(stages=10))
    check_speed(MAX_SECONDS)
