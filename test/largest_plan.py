#!/usr/bin/env python3
"""Runs the largest plans that the limits allow through the built server, and restarts it."""
from client import MAX_LOTS, MAX_PIPE_ENDS, call, carry_out, new_lots, server, token_for


def check_common_meter(officer, lots, occupants, notes):
    shares = call(officer, "GET", "/connections/1/shares")["shares"]
    assert sum(share["percent"] for share in shares) == 100
    impact = call(officer, "GET", "/connections/1/impact")
    assert impact["is_protected"]
    assert sorted(each["lot"] for each in impact["properties"]) == sorted(lots)
    assert sum(len(each["occupants"]) for each in impact["properties"]) == occupants
    assert [sorted(note["lots"]) for note in impact["access_notes"]] == [sorted(lots)] * notes


with server():
    officer, developer = token_for("officer"), token_for("developer")
    call(officer, "POST", "/customers", {"name": "Ann", "phone": "1"})
    call(officer, "POST", "/properties", {"lot": "OLD", "address": "5 Gum St", "customer_id": 1})
    whole = [{"lot": "OLD", "percent": 100}]
    call(officer, "POST", "/connections", {"location": "Fence", "shares": whole})
    call(officer, "POST", "/connections/1/meters", {"serial": "M1", "customer_id": 1})
    call(officer, "POST", "/occupants", {"lot": "OLD", "name": "Tom", "phone": "2"})
    call(officer, "PUT", "/occupants/1/protections/life_support")

    # The house becomes a tower, with as many branches as a plan can have.
    units = [f"{i}SP1" for i in range(MAX_LOTS)]
    branches = range(MAX_PIPE_ENDS)
    carry_out(developer, officer, {
        "replaces": [{"lot": "OLD", "occupants_to": units[0]}],
        "lots": new_lots(units),
        "pipes": [{"connection_id": 1, "ends_at": []}],
        "new_pipes": [
            {"location": "x" * 200, "fed_by": 1, "ends_at": [units[i % MAX_LOTS]]} for i in branches
        ],
    })
    check_common_meter(officer, units, occupants=1, notes=0)

    # Each unit gets an occupant and a note, and then all are replaced at once.
    for lot in units:
        call(officer, "POST", "/occupants", {"lot": lot, "name": "Una", "phone": "3"})
        call(officer, "POST", f"/properties/{lot}/notes", {"text": f"Key {lot}".ljust(1000, "x")})
    renumbered = [f"{i}SP2" for i in range(MAX_LOTS)]
    carry_out(developer, officer, {
        "replaces": [{"lot": old, "occupants_to": new} for old, new in zip(units, renumbered)],
        "lots": new_lots(renumbered),
        "pipes": [{"connection_id": 1, "ends_at": []}]
        + [{"connection_id": 2 + i, "ends_at": [renumbered[i % MAX_LOTS]]} for i in branches],
    })
    check_common_meter(officer, renumbered, occupants=MAX_LOTS + 1, notes=MAX_LOTS)

    # They're all merged again.
    carry_out(developer, officer, {
        "replaces": [{"lot": lot} for lot in renumbered],
        "lots": new_lots(["1SP3"]),
        "pipes": [{"connection_id": 1, "ends_at": ["1SP3"]}]
        + [{"connection_id": 2 + i, "ends_at": []} for i in branches],
    })

with server():
    check_common_meter(officer, ["1SP3"], occupants=MAX_LOTS + 1, notes=MAX_LOTS)
