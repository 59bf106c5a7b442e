#!/usr/bin/env python3
"""Guards against wrong or slow readings, withdrawals and sales on an estate of 5,000 lots.

It sells a fifth of the lots over a quarter, checks every line of the readings, and withdraws them.
"""
import statistics
from concurrent.futures import ThreadPoolExecutor
from datetime import date, timedelta

from client import new_user, seconds_for, server
from plans import lots

LOTS = lots(5000)
ANN, BOB, CY = 1, 2, 3
START = date(2026, 1, 1)

# A reading or a withdrawal takes under a second, and a sale a few milliseconds. The rest is room for
# a slow machine.
MAX_READING_SECONDS = 10
MAX_WITHDRAWAL_SECONDS = 5
MAX_USUAL_SALE_SECONDS = 0.1


def day(number):
    return (START + timedelta(number)).isoformat()


def sell(lot, buyer, on):
    officer.call("PUT", f"/properties/{lot}?on={day(on)}", {"address": "Sold", "customer_id": buyer})


def read(on, litres):
    return officer.call("POST", "/meters/1/readings", {"read_on": day(on), "litres": litres, "price": 4})


def withdraw(reading):
    officer.call("POST", f"/readings/{reading['id']}/withdraw")


def divide(total, weights):
    whole = sum(weights)
    parts = [total * weight // whole for weight in weights]
    by_loss = sorted(range(len(weights)), key=lambda i: -(total * weights[i] % whole))
    for i in by_loss[:total - sum(parts)]:
        parts[i] += 1
    return parts


def check_lines(reading, days_held):
    payers = sorted(days_held)
    weights = [days_held[payer] for payer in payers]
    amounts = zip(divide(reading["charged"], weights), divide(reading["cents"], weights))
    assert reading["charges"] == [
        {"lot": lot, "customer_id": customer, "litres": litres, "cents": cents}
        for (lot, customer), (litres, cents) in zip(payers, amounts)
    ]


def every_item(path):
    page = officer.get(path)
    items = page["items"]
    while page.get("next"):
        page = officer.get(f"{path}?after={page['next']}")
        items += page["items"]
    return items


with server():
    officer = new_user("officer")
    for name in ["Ann", "Bob", "Cy"]:
        officer.add("/customers", name=name, phone="1")
    for lot in LOTS:
        officer.add("/properties", lot=lot, address="5 Gum St", customer_id=ANN)
    shares = [{"lot": lot, "percent": 0.02} for lot in LOTS]
    officer.add(f"/connections?on={day(0)}", location="Gate", shares=shares)
    officer.add("/connections/1/meters", serial="ESTATE", customer_id=ANN)
    readings = [read(0, 0)]

    days_held = {(lot, ANN): 90 for lot in LOTS}
    for i, lot in enumerate(LOTS[::5]):
        sold_on = 1 + i % 89
        sell(lot, BOB, sold_on)
        days_held[lot, ANN], days_held[lot, BOB] = sold_on, 90 - sold_on
    assert statistics.median(seconds_for("PUT /properties")) < MAX_USUAL_SALE_SECONDS

    readings.append(read(90, 123_456_789))
    assert (len(days_held), readings[1]["charged"], readings[1]["cents"]) == (6000, 123_456_789, 49_382_716)
    check_lines(readings[1], days_held)
    assert max(seconds_for("POST /meters")) < MAX_READING_SECONDS
    bobs = {"reading_id": readings[1]["id"], "meter_id": 1, "from": day(0), "to": day(90), "is_credit": False}
    assert every_item(f"/customers/{BOB}/charges") == [
        {**line, **bobs} for line in readings[1]["charges"] if line["customer_id"] == BOB
    ]

    # The next reading gets through while several officers record sales from its own day.
    with ThreadPoolExecutor(4) as pool:
        sales = pool.map(lambda lot: sell(lot, CY, 120), LOTS[1::5])
        readings.append(read(120, 10**12))
        list(sales)
    check_lines(readings[2], {(lot, BOB if i % 5 == 0 else ANN): 30 for i, lot in enumerate(LOTS)})
    assert every_item("/meters/1/readings") == readings

    # The first withdrawal is sent eight times at once, and the second during more sales.
    with ThreadPoolExecutor(8) as pool:
        list(pool.map(withdraw, [readings[2]] * 8))
    with ThreadPoolExecutor(4) as pool:
        sales = pool.map(lambda lot: sell(lot, CY, 120), LOTS[2::25])
        withdraw(readings[1])
        list(sales)
    assert max(seconds_for("POST /readings")) < MAX_WITHDRAWAL_SECONDS
    assert every_item("/meters/1/readings") == readings[:1] + [
        {**reading, "is_withdrawn": True} for reading in readings[1:]
    ]
    for customer in [ANN, BOB]:
        lines = every_item(f"/customers/{customer}/charges")
        charges = [line for line in lines if not line["is_credit"]]
        assert lines == charges + [
            {**line, "litres": -line["litres"], "cents": -line["cents"], "is_credit": True}
            for line in sorted(charges, key=lambda line: -line["reading_id"])
        ]
        assert sum(line["litres"] for line in lines) == sum(line["cents"] for line in lines) == 0
