import keys
import tasks
import server/scenarios { TestClient }
import ./scenes {
  added, connect, every_item, house, lines, new_customer, new_meter, new_street, new_user,
  read_meter, refusal, share_out, start_meters, townhouses, with_server,
}

with scenarios
with Keys, keys.KeyChecks = scenes.test_keys()

test "a common meter's water is divided by shares" {
  with_server(() => {
    officer = townhouses(on: "01-01")
    expect read_meter(officer, 1, "01-01", 1_000_000).body
      == `{"id":1,"read_on":"2026-01-01","litres":1000000,"price":4.0000,`
        + `"used":0,"charged":0,"cents":0,"charges":[],"is_withdrawn":false}`

    reply =
      officer.post("/meters/1/readings", `{"read_on":"2026-04-01","litres":1090001,"price":4.5}`)
    expect totals(reply) == [90_001, 90_001, 40_500]
    expect lines(reply) == ["1SP678 1 22500 10125", "2SP678 1 22500 10125", "3SP678 1 45001 20250"]
  })
}

fn totals(reply: scenarios.Reply) -> List<Int> {
  ["used", "charged", "cents"].map(field => reply.int_at(field))
}

test "a reading has to be well formed, later than the last and no lower" {
  with_server(() => {
    officer = townhouses(on: "01-01")
    _ = added(read_meter(officer, 1, "01-01", 500))
    for litres in [500, 499] {
      expect refusal(read_meter(officer, 1, "01-01", litres)) == "out_of_order"
    }

    expect refusal(read_meter(officer, 1, "01-02", 499)) == "reading_too_low"
    expect read_meter(officer, 9, "01-02", 500).status() == 404

    most = `{"read_on":"2027-03-01","litres":1000000000000,"price":100}`
    for (good, bad) in [
      ("03-01", "03-02"),
      ("1000000000000", "1000000000001"),
      ("1000000000000", "-1"),
      ("1000000000000", "600.5"),
      (":100}", ":100.0001}"),
      (":100}", ":-1}"),
      (":100}", ":4.00001}"),
    ] {
      expect officer.post("/meters/1/readings", most.replace(good, bad)).status() == 400
    }

    expect officer.post("/meters/1/readings", most).int_at("cents") == 9_999_999_995_000
  })
}

test "a reading is refused if its connection supplied no lot on any one of its days" {
  with_server(() => {
    officer = new_street(["A"])
    pipe = connect(officer, "A=100", on: "01-01")
    for (day, shares) in [("02-01", ""), ("02-02", "A=100")] {
      expect share_out(officer, pipe, shares, day).status() == 204
    }

    _ = new_meter(officer, pipe, 1)
    expect refusal(read_meter(officer, 1, "02-01", 500)) == "out_of_order"
    _ = added(read_meter(officer, 1, "01-01", 500))
    for (day, litres) in [("02-02", 1500), ("03-01", 1500), ("03-01", 0)] {
      expect refusal(read_meter(officer, 1, day, litres)) == "out_of_order"
    }

    expect lines(read_meter(officer, 1, "02-01", 1500)) == ["A 1 1000 400"]
  })
}

test "a meter can't be first read before its connection supplied a lot" {
  with_server(() => {
    officer = new_street(["A"])
    _ = new_meter(officer, connect(officer, "A=100", on: "03-31"), 1)
    for day in ["01-01", "03-30"] {
      expect refusal(read_meter(officer, 1, day, 0)) == "out_of_order"
    }

    _ = added(read_meter(officer, 1, "03-31", 0))
  })
}

test "shares count for the days on which they stood" {
  with_server(() => {
    officer = new_street(["A", "B", "C"])
    corporation = new_customer(officer, "Owners corporation")
    _ = new_meter(officer, connect(officer, "A=50 B=50", on: "01-01"), corporation)
    start_meters(officer, [1])
    for (day, shares) in [("01-11", "C=100"), ("01-11", "A=100 B=0"), ("01-21", "C=100")] {
      expect share_out(officer, 1, shares, day).status() == 204
    }

    expect lines(read_meter(officer, 1, "01-21", 2000)) == ["A 1 1500 600", "B 2 500 200"]
    expect lines(read_meter(officer, 1, "01-22", 3000)) == ["C 3 1000 400"]
  })
}

// ## Submeters

// Meter 2 is on the driveway pipe, and is read on 1 April. Returns the reply to meter 1's reading.
fn read_with_driveway(ends_at: [Str], driveway_litres: Int) -> scenarios.Reply {
  officer = townhouses(ends_at, on: "01-01")
  start_meters(officer, [new_meter(officer, 2, 1), 1])
  early = read_meter(officer, 1, "04-01", 90_000)
  expect refusal(early) == "submeter_unread" and early.contains("meter 2 ")
  expect lines(read_meter(officer, 2, "04-01", driveway_litres))
    == ["3SP678 1 {driveway_litres} {driveway_litres * 4 / 10}"]
  read_meter(officer, 1, "04-01", 90_000)
}

test "a home with its own meter doesn't pay twice" {
  with_server(() => {
    reply = read_with_driveway(["1SP678", "2SP678"], 30_000)
    expect totals(reply) == [90_000, 60_000, 24_000]
    expect lines(reply) == ["1SP678 1 30000 12000", "2SP678 1 30000 12000"]
  })
}

test "it still bears its share if the common pipe ends there too" {
  with_server(() => {
    expect lines(read_with_driveway(["1SP678", "2SP678", "3SP678"], 30_000))
      == ["1SP678 1 15000 6000", "2SP678 1 15000 6000", "3SP678 1 30000 12000"]
  })
}

test "a common meter charges nothing if the meters below have charged more than it used" {
  with_server(() => {
    reply = read_with_driveway(["1SP678", "2SP678"], 95_000)
    expect totals(reply) == [90_000, 0, 0] and lines(reply) == ["1SP678 1 0 0", "2SP678 1 0 0"]
  })
}

test "a home bears the common meter's water until its own is first read" {
  with_server(() => {
    officer = townhouses(on: "01-01")
    _ = new_meter(officer, 2, 1)
    start_meters(officer, [1])
    _ = added(read_meter(officer, 2, "02-15", 0))
    _ = added(read_meter(officer, 2, "04-01", 20_000))
    reply = read_meter(officer, 1, "04-01", 100_000)
    expect reply.int_at("charged") == 80_000
    expect lines(reply) == ["1SP678 1 26667 10667", "2SP678 1 26667 10667", "3SP678 1 26666 10666"]
  })
}

test "if every lot has its own meter, they all bear what's left, and the meter's customer doesn't" {
  with_server(() => {
    officer = new_street(["A", "B"])
    corporation = new_customer(officer, "Owners corporation")
    common = new_meter(officer, connect(officer, "A=60 B=40", on: "01-01"), corporation)
    a = new_meter(officer, connect(officer, "A=100", 1, "01-01"), 1)
    b = new_meter(officer, connect(officer, "B=100", 1, "01-01"), 2)
    start_meters(officer, [a, b, common])
    for (id, litres) in [(a, 10_000), (b, 20_000)] {
      _ = added(read_meter(officer, id, "04-01", litres))
    }

    expect lines(read_meter(officer, common, "04-01", 35_000)) == ["A 1 3000 1200", "B 2 2000 800"]
    expect officer.get("/customers/{corporation}/charges").int_at("items.size") == 0
  })
}

test "meters are read from the bottom up, and each takes off what all those below it charged" {
  with_server(() => {
    officer = new_street(["A"])
    for fed_by in [none, 1, 2] {
      _ = new_meter(officer, connect(officer, "A=100", fed_by, "01-01"), 1)
    }

    _ = added(read_meter(officer, 3, "01-01", 0))
    expect refusal(read_meter(officer, 1, "01-02", 0)) == "submeter_unread"
    _ = added(read_meter(officer, 3, "01-02", 7))
    _ = added(read_meter(officer, 1, "01-02", 0))
    expect refusal(read_meter(officer, 2, "01-01", 0)) == "out_of_order"
    _ = added(read_meter(officer, 2, "01-02", 0))

    charged = [
      (3, "02-01", 27),
      (3, "03-01", 57),
      (2, "03-01", 30),
      (3, "05-01", 99),
      (1, "03-01", 100),
    ].map(((id, day, litres)) => read_meter(officer, id, day, litres).int_at("charged"))
    expect charged == [20, 30, 0, 42, 50]
    expect refusal(read_meter(officer, 1, "04-01", 99)) == "reading_too_low"
    expect refusal(read_meter(officer, 2, "04-01", 99)) == "submeter_unread"
  })
}

// ## Shortfalls

// A and B have half of meter 1 each, and B's only pipe has meter 2. Both read 0 on 1 January.
fn pair() -> TestClient {
  officer = new_street(["A", "B"])
  common = new_meter(officer, connect(officer, "A=50 B=50", on: "01-01"), 1)
  start_meters(officer, [new_meter(officer, connect(officer, "B=100", 1, "01-01"), 2), common])
  officer
}

// Returns the reply to the common meter's reading.
fn read_pair(officer: TestClient, day: Str, below: Int, common: Int) -> scenarios.Reply {
  _ = added(read_meter(officer, 2, day, below))
  read_meter(officer, 1, day, common)
}

test "water that a submeter charged isn't charged again when a low reading above catches up" {
  with_server(() => {
    officer = pair()
    expect totals(read_pair(officer, "04-01", 30_000, 9000)) == [9000, 0, 0]
    july = read_pair(officer, "07-01", 60_000, 180_000)
    expect scenes.withdraw(officer, added(july)).status() == 204
    for reply in [july, read_meter(officer, 1, "07-01", 180_000)] {
      expect totals(reply) == [171_000, 120_000, 48_000] and lines(reply) == ["A 1 120000 48000"]
    }

    expect read_pair(officer, "10-01", 90_000, 270_000).int_at("charged") == 60_000
  })
}

test "water that a low reading left out is charged to whoever holds the lot during the next" {
  with_server(() => {
    officer = pair()
    cy = new_customer(officer, "Cy")
    scenes.give_meter(officer, 1, new_customer(officer, "Owners corporation"))
    _ = added(read_pair(officer, "04-01", 30_000, 9000))
    expect scenes.sell(officer, "A", cy, "04-01").status() == 204
    expect lines(read_pair(officer, "07-01", 60_000, 180_000)) == ["A {cy} 120000 48000"]
    sellers = officer.get("/customers/1/charges")
    expect lines(sellers, "items") == ["A 1 0 0"] and sellers.text_at("items.0.to") == "2026-04-01"
  })
}

test "a shortfall is carried for as many readings as it takes" {
  with_server(() => {
    officer = pair()
    charged = [("04-01", 30_000, 9000), ("07-01", 60_000, 50_000), ("10-01", 90_000, 150_000)].map(
      ((day, below, common)) => read_pair(officer, day, below, common).int_at("charged")
    )
    expect charged == [0, 0, 60_000]
  })
}

test "a shortfall outlasts the submeter, but ends when its own meter is retired" {
  with_server(() => {
    (officer, replaced) = (pair(), each(1, 2))
    _ = added(read_pair(officer, "04-01", 30_000, 9000))
    expect scenes.retire_meter(officer, replaced, "04-01").status() == 204
    new = new_meter(officer, replaced, 1)
    (common, below) = if replaced == 1 { (new, 2) } else { (1, new) }
    _ = added(read_meter(officer, new, "04-01", if replaced == 1 { 9000 } else { 30_000 }))
    _ = added(read_meter(officer, below, "07-01", 60_000))
    expect read_meter(officer, common, "07-01", 180_000).int_at("charged")
      == if replaced == 1 { 141_000 } else { 120_000 }
  })
}

// ## Races and failures

test "two readings of a meter that are taken at once charge its water once" {
  with_server(() => {
    officer = townhouses(on: "01-01")
    start_meters(officer, [1])
    readings = each([("02-01", 400), ("03-01", 1000)], [("03-01", 1000), ("02-01", 400)])
    _ = simulate(
      only: [],
      () => tasks.map_index(2, i => read_meter(officer, 1, readings[i].0, readings[i].1)),
    )
    charged = scenes.column(officer.get("/meters/1/readings"), "items", "charged")
    expect charged == ["0", "400", "600"] or charged == ["0", "1000"]
  })
}

test "a reading is all or nothing whatever fails, and a retry gets the same charges" {
  set_time_limit(5m)
  with_server(() => {
    officer = house(is_read: true)
    retrying = officer.with_header("idempotency-key", "k")
    _ = simulate(() => read_meter(retrying, 1, "02-01", 1000))
    expect lines(read_meter(retrying, 1, "02-01", 1000)) == ["A 1 1000 400"]
    expect lines(officer.get("/customers/1/charges"), "items") == ["A 1 1000 400"]
  })
}

// ## Lists

test "readings and charges are paged in the order that they were entered" {
  with_server(() => {
    officer = new_street(["A", "B"])
    for shares in ["A=50 B=50", "A=100"] {
      _ = new_meter(officer, connect(officer, shares, on: "01-01"), 1)
    }

    replies = [
      (1, "05-01", 0),
      (1, "06-01", 20),
      (2, "01-01", 0),
      (2, "02-01", 5),
      (1, "07-01", 60),
    ].map(((id, day, litres)) => read_meter(officer, id, day, litres).body)
    expect every_item(officer, "/meters/1/readings") == [0, 1, 4].map(i => replies[i])
    charges = every_item(officer, "/customers/1/charges")
    expect charges.map(item => json.parse(item).at("litres").int()) == [10, 5, 20]
    for path in ["/meters/9/readings", "/customers/9/charges"] {
      expect officer.get(path).status() == 404
    }
  })
}

test "only an officer can read a meter, or see its charges" {
  with_server(() => {
    _ = townhouses()
    for user in [new_user("cam", "crew"), new_user("dee", "developer")] {
      expect read_meter(user, 1, "01-01", 0).status() == 403
      for path in ["/meters/1/readings", "/customers/1/charges"] {
        expect user.get(path).status() == 403
      }
    }
  })
}
