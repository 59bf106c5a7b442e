#!/usr/bin/env python3
"""Approves ever larger plans on one database, and fails if any request is slow.

Postgres chooses how to check each rule while the tables are small, and keeps to that as they grow.
A large plan on an empty database doesn't show what that costs.
"""
from concurrent.futures import ThreadPoolExecutor

from client import MAX_LOTS, MAX_PIPE_ENDS, call, carry_out, new_lots, server, timings, token_for

# The slowest request takes about five seconds. The rest is room for a slow or busy machine.
MAX_SECONDS = 15


def add(path, **fields):
    return call(officer, "POST", path, fields).get("id")


def lots(count, survey):
    return [f"{i}SP{survey}" for i in range(count)]


def build_tower(units, branches):
    """Splits a new house into the units, and returns the connection that feeds their branches."""
    house = f"{units[0]}-HOUSE"
    add("/properties", lot=house, address="5 Gum St", customer_id=1)
    common = add("/connections", location="Fence", shares=[{"lot": house, "percent": 100}])
    add(f"/connections/{common}/meters", serial=house, customer_id=1)
    carry_out(developer, officer, {
        "replaces": [{"lot": house}],
        "lots": new_lots(units),
        "pipes": [{"connection_id": common, "ends_at": []}],
        "new_pipes": [{"location": "Riser", "fed_by": common, "ends_at": to} for to in branches],
    })
    shares = [{"lot": lot, "percent": 100 if lot == units[0] else 0} for lot in units]
    call(officer, "PUT", f"/connections/{common}/shares", {"shares": shares})
    return common


def renumber_under_notice(common, units):
    """Moves everyone in a tower while a disconnection stands, so each move is checked against it."""
    for lot in units:
        add("/occupants", lot=lot, name="Una", phone="3")
    path = f"/connections/{common}"
    add(f"{path}/notices", kind="disconnection", reason="Unpaid", shutoff_on="2027-04-01")
    renumbered = [f"{lot}-NEW" for lot in units]
    carry_out(developer, officer, {
        "replaces": [{"lot": old, "occupants_to": new} for old, new in zip(units, renumbered)],
        "lots": new_lots(renumbered),
        "pipes": [{"connection_id": common, "ends_at": []}]
        + [{"connection_id": common + 1 + i, "ends_at": [lot]} for i, lot in enumerate(renumbered)],
    })
    impact = call(officer, "GET", f"{path}/impact")
    assert [len(each["occupants"]) for each in impact["properties"]] == [1] * len(units)
    assert len(impact["notices"]) == 1


def build_estate(stages):
    """Splits a farm in stages, so that its common meter has far more lots than a plan does."""
    balance = "FARM"
    add("/properties", lot=balance, address="5 Gum St", customer_id=1)
    common = add("/connections", location="Gate", shares=[{"lot": balance, "percent": 100}])
    for stage in range(stages):
        units = [lot.rjust(40, "0") for lot in lots(MAX_LOTS, survey=stage)]
        carry_out(developer, officer, {
            "replaces": [{"lot": balance}],
            "lots": new_lots(units),
            "pipes": [{"connection_id": common, "ends_at": units}],
        })
        balance = units[0]
    return common


def check_manageable(common):
    """Whatever plans have built, each route that lists a connection's lots has to cope with it."""
    path = f"/connections/{common}/shares"
    supplied = sorted(share["lot"] for share in call(officer, "GET", path)["shares"])
    shares = [
        {"lot": lot, "percent": 100 if lot == supplied[-1] else 0, "ends_here": True}
        for lot in supplied
    ]
    call(officer, "PUT", path, {"shares": shares})
    ring = add("/connections", location="Ring main", fed_by=common, shares=shares)
    for pipe in [common, ring]:
        saved = call(officer, "GET", f"/connections/{pipe}/shares")["shares"]
        expected = [{**share, "ends_here": pipe == ring} for share in shares]
        assert sorted(saved, key=lambda share: share["lot"]) == expected
        affected = call(officer, "GET", f"/connections/{pipe}/impact")["properties"]
        assert sorted(each["lot"] for each in affected) == supplied

    # Half of the lots leave the ring main, and so the common pipe, where none of them ends.
    half = len(shares) // 2
    call(officer, "PUT", f"/connections/{ring}/shares", {"shares": shares[half:]})
    assert sorted(share["lot"] for share in call(officer, "GET", path)["shares"]) == supplied[half:]

    # Several officers record sales at once, for the customer who has the common meter.
    add(f"/connections/{common}/meters", serial="ESTATE", customer_id=1)
    sold = {"address": "Sold", "customer_id": add("/customers", name="Bo", phone="2")}
    with ThreadPoolExecutor(8) as pool:
        list(pool.map(lambda lot: call(officer, "PUT", f"/properties/{lot}", sold), supplied[-80:]))


def check_speed():
    slow = [(request, seconds) for request, seconds in timings if seconds > MAX_SECONDS]
    assert not slow, slow


with server():
    officer, developer = token_for("officer"), token_for("developer")
    add("/customers", name="Ann", phone="1")

    # With nobody protected anywhere, a disconnection would have nothing to be checked against.
    build_tower(["HOSPICE"], [["HOSPICE"]])
    for _ in range(20):
        patient = add("/occupants", lot="HOSPICE", name="Tom", phone="2")
        call(officer, "PUT", f"/occupants/{patient}/protections/life_support")

    for size in [3, 50, 200, MAX_LOTS]:
        units = lots(size, survey=size)
        renumber_under_notice(build_tower(units, [[lot] for lot in units]), units)
        check_speed()

    # A plan's pipe ends may be spread over the lots, on a few wide branches, or all at one lot.
    units = lots(MAX_LOTS, survey=1)
    build_tower(units, [[units[i % MAX_LOTS]] for i in range(MAX_PIPE_ENDS)])
    units = lots(MAX_LOTS, survey=2)
    build_tower(units, [units] * (MAX_PIPE_ENDS // MAX_LOTS))
    build_tower(["DEPOT"], [["DEPOT"]] * MAX_PIPE_ENDS)
    check_speed()

    check_manageable(build_estate(stages=10))
    check_speed()
