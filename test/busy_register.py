#!/usr/bin/env python3
"""Approves plans that take seconds, while other people go on changing an unrelated house."""
import contextlib
import itertools
import threading
from concurrent.futures import ThreadPoolExecutor

from client import call, new_lots, server, token_for

serials = itertools.count()


def add(path, **fields):
    return call(officer, "POST", path, fields).get("id")


def add_house():
    lot = f"HOUSE-{next(serials)}"
    add("/properties", lot=lot, address="5 Gum St", customer_id=1)
    return lot, add("/connections", location="Fence", shares=[{"lot": lot, "percent": 100}])


def keep_working(stop):
    while not stop.wait(0.2):
        lot, _ = add_house()
        add("/occupants", lot=lot, name="Una", phone="3")
        add(f"/properties/{lot}/notes", text="Dog")


@contextlib.contextmanager
def others_at_work():
    """Fails if any of the others' requests does."""
    stop = threading.Event()
    with ThreadPoolExecutor() as pool:
        workers = [pool.submit(keep_working, stop) for _ in range(2)]
        try:
            yield
        finally:
            stop.set()
        for worker in workers:
            worker.result()


def replace(old, new, common):
    change = call(developer, "POST", "/changes", {
        "replaces": [{"lot": lot} for lot in old],
        "lots": new_lots(new),
        "pipes": [{"connection_id": common, "ends_at": new}],
    })
    with others_at_work():
        call(officer, "POST", f"/changes/{change['id']}/approve", {})
    shares = call(officer, "GET", f"/connections/{common}/shares")["shares"]
    assert sorted(share["lot"] for share in shares) == sorted(new)


def lots(count):
    survey = next(serials)
    return [f"{i}SP{survey}" for i in range(count)]


with server():
    officer, developer = token_for("officer"), token_for("developer")
    add("/customers", name="Ann", phone="1")

    house, common = add_house()
    units = lots(250)
    replace([house], units, common)
    for lot in units:
        for text in ["Key", "Alarm"]:
            add(f"/properties/{lot}/notes", text=f"{text} for {lot}")
    replace(units, lots(250), common)
