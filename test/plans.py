"""Builds the land and the plans that the scripts try."""
import itertools

MAX_LOTS = 500
MAX_PIPE_ENDS = 2000
LONGEST_LINE = "x" * 200

surveys = itertools.count(1)


def lots(count):
    """Returns lot numbers that haven't been used yet."""
    survey = next(surveys)
    return [f"{i}SP{survey}" for i in range(count)]


def add_house(officer):
    """Registers a lot for customer 1, alone on a new connection. Returns the lot and the connection."""
    [lot] = lots(1)
    officer.add("/properties", lot=lot, address="5 Gum St", customer_id=1)
    return lot, officer.add("/connections", location="Fence", shares=[{"lot": lot, "percent": 100}])


def plan(old, new, pipes, new_pipes=(), occupants_to=(), notes_to=()):
    """`pipes` maps each connection to its ends. The last two lists go with `old`, lot by lot."""
    return {
        "replaces": [
            {"lot": lot, "occupants_to": home, "notes_to": noted}
            for lot, home, noted in itertools.zip_longest(old, occupants_to, notes_to)
        ],
        "lots": [{"lot": lot, "address": LONGEST_LINE, "entitlement": i + 1} for i, lot in enumerate(new)],
        "pipes": [{"connection_id": pipe, "ends_at": ends} for pipe, ends in pipes.items()],
        "new_pipes": new_pipes,
    }


def most_ends(units, less=0):
    """Returns the ends of as many pipes as a plan can have, each at one of the units in turn.

    `less` is how many ends the plan has elsewhere.
    """
    return [[units[i % len(units)]] for i in range(MAX_PIPE_ENDS - less)]


def branches(feeder, ends):
    """Returns a new pipe for each list of ends. A feeder of None is the main."""
    return [{"location": LONGEST_LINE, "fed_by": feeder, "ends_at": each} for each in ends]


def laid_branches(first, ends):
    """Gives each list of ends to one of the pipes that a plan has laid, whose ids run on from `first`."""
    return dict(enumerate(ends, first))


def submit(developer, proposed):
    return developer.add("/changes", **proposed)


def approve(officer, change):
    return officer.call("POST", f"/changes/{change}/approve", {})["outcome"]


def carry_out(developer, officer, proposed, previews=1):
    """Submits, previews and approves a plan. Fails unless the outcome is the one that was previewed."""
    change = submit(developer, proposed)
    for _ in range(previews):
        previewed = officer.call("POST", f"/changes/{change}/preview", {})
    assert approve(officer, change) == previewed
