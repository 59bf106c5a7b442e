#!/usr/bin/env python3
"""Guards against a plan within the limits being too large to carry out, or not outlasting a restart.

It takes one house through the largest split, renumbering and merger.
"""
from client import new_user, server
from plans import MAX_LOTS, MAX_PIPE_ENDS, add_house, branches, carry_out, laid_branches, lots, most_ends, plan


def check_common_meter(units, occupants, notes):
    shares = officer.get(f"/connections/{common}/shares")["shares"]
    assert sum(share["percent"] for share in shares) == 100
    impact = officer.get(f"/connections/{common}/impact")
    assert impact["is_protected"]
    assert sorted(each["lot"] for each in impact["properties"]) == sorted(units)
    assert sum(len(each["occupants"]) for each in impact["properties"]) == occupants
    assert [sorted(note["lots"]) for note in impact["access_notes"]] == [sorted(units)] * notes


with server():
    officer, developer = new_user("officer"), new_user("developer")
    officer.add("/customers", name="Ann", phone="1")
    house, common = add_house(officer)
    officer.add(f"/connections/{common}/meters", serial="M1", customer_id=1)
    tom = officer.add("/occupants", lot=house, name="Tom", phone="2")
    officer.call("PUT", f"/occupants/{tom}/protections/life_support")

    # The house becomes a tower, with as many branches as a plan can have.
    units = lots(MAX_LOTS)
    risers = branches(common, most_ends(units))
    carry_out(developer, officer, plan([house], units, {common: []}, risers, occupants_to=units[:1]))
    check_common_meter(units, occupants=1, notes=0)

    # Each unit gets an occupant and a note, and then all are replaced at once.
    for lot in units:
        officer.add("/occupants", lot=lot, name="Una", phone="3")
        officer.add(f"/properties/{lot}/notes", text=f"Key {lot}".ljust(1000, "x"))
    renumbered = lots(MAX_LOTS)
    pipes = {common: [], **laid_branches(common + 1, most_ends(renumbered))}
    carry_out(developer, officer, plan(units, renumbered, pipes, occupants_to=renumbered))
    check_common_meter(renumbered, occupants=MAX_LOTS + 1, notes=MAX_LOTS)

    # They're all merged again, and every branch is capped.
    merged = lots(1)
    pipes = {common: merged, **laid_branches(common + 1, [[]] * MAX_PIPE_ENDS)}
    carry_out(developer, officer, plan(renumbered, merged, pipes))

with server():
    check_common_meter(merged, occupants=MAX_LOTS + 1, notes=MAX_LOTS)
