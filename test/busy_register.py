#!/usr/bin/env python3
"""Guards against a plan that takes seconds being refused, or getting others refused, on a busy register.

It approves each while other people go on changing unrelated houses.
"""
import contextlib
import threading
from concurrent.futures import ThreadPoolExecutor

from client import new_user, server
from plans import MAX_LOTS, add_house, approve, branches, lots, most_ends, plan, submit

DAY = "2027-04-01"


def keep_working(stop):
    """Takes one house after another from its registration to a plan of its own."""
    builder = new_user("developer")
    while not stop.wait(0.5):
        lot, pipe = add_house(officer)
        officer.add(f"/connections/{pipe}/meters", serial=lot, customer_id=1)
        officer.add(f"/properties/{lot}/notes", text="Dog")
        officer.add(f"/connections/{pipe}/notices", kind="disconnection", reason="Unpaid", shutoff_on=DAY)
        occupant = officer.add("/occupants", lot=lot, name="Una", phone="3")
        officer.call("PUT", f"/occupants/{occupant}/protections/medical")
        buyer = officer.add("/customers", name="Bo", phone="2")
        officer.call("PUT", f"/properties/{lot}", {"address": "Sold", "customer_id": buyer})
        new = lots(1)
        approve(officer, submit(builder, plan([lot], new, {pipe: new})))


@contextlib.contextmanager
def others_at_work():
    """Fails if any of the others' requests does."""
    stop = threading.Event()
    with ThreadPoolExecutor() as pool:
        workers = [pool.submit(keep_working, stop) for _ in range(2)]
        try:
            yield
        finally:
            stop.set()
        for worker in workers:
            worker.result()


def replace(old, new, common, new_pipes=(), notes_to=()):
    change = submit(developer, plan(old, new, {common: new}, new_pipes, notes_to=notes_to))
    with others_at_work():
        approve(officer, change)
    shares = officer.get(f"/connections/{common}/shares")["shares"]
    assert sorted(share["lot"] for share in shares) == sorted(new)


with server():
    officer, developer = new_user("officer"), new_user("developer")
    officer.add("/customers", name="Ann", phone="1")

    # A building is renumbered, so each new lot gets every note. Then it's merged.
    house, common = add_house(officer)
    units, renumbered = lots(250), lots(250)
    replace([house], units, common)
    for lot in units:
        for text in ["Key", "Alarm"]:
            officer.add(f"/properties/{lot}/notes", text=f"{text} for {lot}")
    replace(units, renumbered, common)
    replace(renumbered, lots(1), common)

    # The largest building is renumbered, and each unit's notes follow it.
    house, common = add_house(officer)
    units, renumbered = lots(MAX_LOTS), lots(MAX_LOTS)
    replace([house], units, common)
    texts = {lot: [f"{text} for {lot}" for text in ["Key", "Alarm", "Dog", "Gate"]] for lot in units}
    for lot in units:
        for text in texts[lot]:
            officer.add(f"/properties/{lot}/notes", text=text)
    replace(units, renumbered, common, notes_to=renumbered)
    for old, new in zip(units, renumbered):
        notes = officer.get(f"/properties/{new}/notes")["items"]
        assert [note["text"] for note in notes] == texts[old]

    # A tower has as many lots and pipe ends as a plan can.
    house, common = add_house(officer)
    units = lots(MAX_LOTS)
    replace([house], units, common, branches(common, most_ends(units, less=len(units))))
