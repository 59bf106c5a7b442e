#!/usr/bin/env python3
"""Approves plans that take seconds, while other people go on changing unrelated houses."""
import contextlib
import itertools
import threading
from concurrent.futures import ThreadPoolExecutor

from client import MAX_LOTS, MAX_PIPE_ENDS, call, new_lots, server, token_for

DAY = "2027-04-01"
serials = itertools.count()


def add(path, **fields):
    return call(officer, "POST", path, fields).get("id")


def add_house():
    lot = f"HOUSE-{next(serials)}"
    add("/properties", lot=lot, address="5 Gum St", customer_id=1)
    return lot, add("/connections", location="Fence", shares=[{"lot": lot, "percent": 100}])


def keep_working(stop):
    """Takes one house after another from its registration to a plan of its own."""
    builder = token_for("developer")
    while not stop.wait(0.5):
        lot, pipe = add_house()
        add(f"/connections/{pipe}/meters", serial=lot, customer_id=1)
        add(f"/properties/{lot}/notes", text="Dog")
        add(f"/connections/{pipe}/notices", kind="disconnection", reason="Unpaid", shutoff_on=DAY)
        occupant = add("/occupants", lot=lot, name="Una", phone="3")
        call(officer, "PUT", f"/occupants/{occupant}/protections/medical")
        buyer = add("/customers", name="Bo", phone="2")
        call(officer, "PUT", f"/properties/{lot}", {"address": "Sold", "customer_id": buyer})
        approve(submit(builder, [lot], lots(1), pipe))


@contextlib.contextmanager
def others_at_work():
    """Fails if any of the others' requests does."""
    stop = threading.Event()
    with ThreadPoolExecutor() as pool:
        workers = [pool.submit(keep_working, stop) for _ in range(2)]
        try:
            yield
        finally:
            stop.set()
        for worker in workers:
            worker.result()


def submit(by, old, new, common, new_pipes=(), notes_to=()):
    return call(by, "POST", "/changes", {
        "replaces": [{"lot": lot, "notes_to": to} for lot, to in itertools.zip_longest(old, notes_to)],
        "lots": new_lots(new),
        "pipes": [{"connection_id": common, "ends_at": new}],
        "new_pipes": new_pipes,
    })["id"]


def approve(change):
    call(officer, "POST", f"/changes/{change}/approve", {})


def replace(old, new, common, new_pipes=(), notes_to=()):
    change = submit(developer, old, new, common, new_pipes, notes_to)
    with others_at_work():
        approve(change)
    shares = call(officer, "GET", f"/connections/{common}/shares")["shares"]
    assert sorted(share["lot"] for share in shares) == sorted(new)


def lots(count):
    survey = next(serials)
    return [f"{i}SP{survey}" for i in range(count)]


with server():
    officer, developer = token_for("officer"), token_for("developer")
    add("/customers", name="Ann", phone="1")

    # A building is renumbered, so each new lot gets every note. Then it's merged.
    house, common = add_house()
    units, renumbered = lots(250), lots(250)
    replace([house], units, common)
    for lot in units:
        for text in ["Key", "Alarm"]:
            add(f"/properties/{lot}/notes", text=f"{text} for {lot}")
    replace(units, renumbered, common)
    replace(renumbered, lots(1), common)

    # The largest building is renumbered, and each unit's notes follow it.
    house, common = add_house()
    units, renumbered = lots(MAX_LOTS), lots(MAX_LOTS)
    replace([house], units, common)
    texts = {lot: [f"{text} for {lot}" for text in ["Key", "Alarm", "Dog", "Gate"]] for lot in units}
    for lot in units:
        for text in texts[lot]:
            add(f"/properties/{lot}/notes", text=text)
    replace(units, renumbered, common, notes_to=renumbered)
    for old, new in zip(units, renumbered):
        notes = call(officer, "GET", f"/properties/{new}/notes")["items"]
        assert [note["text"] for note in notes] == texts[old]

    # A tower has as many lots and pipe ends as a plan can.
    house, common = add_house()
    units = lots(MAX_LOTS)
    ends = units * (MAX_PIPE_ENDS // MAX_LOTS - 1)
    risers = [{"location": "Riser", "fed_by": common, "ends_at": [lot]} for lot in ends]
    replace([house], units, common, risers)
