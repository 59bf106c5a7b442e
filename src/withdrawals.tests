import json
import keys
import tasks
import server/scenarios { TestClient }
import ./scenes {
  added, bob, column, every_item, house, lines, new_user, read_meter, refusal, retire_meter, sell,
  start_meters, townhouses, with_server, withdraw,
}

with scenarios
with Keys, keys.KeyChecks = scenes.test_keys()

fn take_back(officer: TestClient, ids: [Int]) {
  for id in ids { expect withdraw(officer, id).status() == 204 }
}

// Returns one field of each of a customer's lines.
fn charged(officer: TestClient, customer_id: Int, field: Str) -> Text {
  column(officer.get("/customers/{customer_id}/charges"), "items", field).join(" ")
}

test "a mistyped reading is credited and stays listed, and the true one takes its place" {
  with_server(() => {
    officer = house(is_read: true)
    mistyped = read_meter(officer, 1, "04-01", 900_000)
    take_back(officer, [2])
    line = `{"lot":"A","customer_id":1,"litres":900000,"cents":360000,`
      + `"reading_id":2,"meter_id":1,"from":"2026-01-01","to":"2026-04-01","is_credit":false}`
    credit = line.replace("900000", "-900000").replace("360000", "-360000").replace("false", "true")
    expect every_item(officer, "/customers/1/charges") == [line, credit]

    expect lines(read_meter(officer, 1, "04-01", 90_000)) == ["A 1 90000 36000"]
    take_back(officer, [2])
    expect charged(officer, 1, "litres") == "900000 -900000 90000"
    expect charged(officer, 1, "cents") == "360000 -360000 36000"
    listed = officer.get("/meters/1/readings")
    expect column(listed, "items", "is_withdrawn") == ["false", "true", "false"]
    expect lines(listed, "items.1.charges") == ["A 1 900000 360000"]
    expect listed.json_at("items.1") == mistyped.body.replace("false", "true")
  })
}

test "a sale that a reading had made too late can be recorded once that's withdrawn" {
  with_server(() => {
    officer = townhouses(on: "01-01")
    start_meters(officer, [1])
    _ = added(read_meter(officer, 1, "04-01", 90_000))
    expect refusal(sell(officer, "3SP678", bob, "03-02")) == "out_of_order"
    take_back(officer, [2])
    expect sell(officer, "3SP678", bob, "03-02").status() == 204
    _ = added(read_meter(officer, 1, "04-01", 90_000))

    expect charged(officer, 1, "is_credit") == "false false false true true true false false false"
    expect charged(officer, 1, "litres")
      == "22500 22500 45000 -22500 -22500 -45000 22500 22500 30000"
    expect charged(officer, 1, "cents") == "9000 9000 18000 -9000 -9000 -18000 9000 9000 12000"
    expect lines(officer.get("/customers/{bob}/charges"), "items") == ["3SP678 2 15000 6000"]
  })
}

test "the next reading may be earlier than a withdrawn one, and the meter retires on its day" {
  with_server(() => {
    officer = house(is_read: true)
    take_back(officer, [added(read_meter(officer, 1, "10-01", 30_000))])
    april = added(read_meter(officer, 1, "04-01", 30_000))
    for limit in [1, 100] {
      listed = every_item(officer, "/meters/1/readings", limit)
      expect listed.map(item => json.parse(item).at("read_on").text())
        == ["2026-01-01", "2026-10-01", "2026-04-01"]
    }

    expect refusal(retire_meter(officer, 1, "10-01")) == "meter_needs_reading"
    expect retire_meter(officer, 1, "04-01").status() == 204
    for id in [april, 1] { expect refusal(withdraw(officer, id)) == "meter_retired" }
    take_back(officer, [2])
    expect charged(officer, 1, "litres") == "30000 -30000 30000"
  })
}

test "readings are withdrawn latest first, and a meter with none left was never read" {
  with_server(() => {
    officer = house(is_read: true)
    april = added(read_meter(officer, 1, "04-01", 10_000))
    july = added(read_meter(officer, 1, "07-01", 25_000))
    expect refusal(withdraw(officer, april)) == "not_latest_reading"
    take_back(officer, [july, april, 1])

    first = read_meter(officer, 1, "02-01", 500)
    expect first.int_at("used") == 0 and lines(first) == []
    expect charged(officer, 1, "litres") == "10000 15000 -15000 -10000"
    take_back(officer, [added(first)])
    expect retire_meter(officer, 1, "03-01").status() == 204
  })
}

test "only an officer can withdraw a reading, and eight at once credit it once" {
  with_server(() => {
    officer = townhouses(on: "01-01")
    start_meters(officer, [1])
    id = added(read_meter(officer, 1, "04-01", 90_000))
    for user in [new_user("cam", "crew"), new_user("dee", "developer")] {
      expect withdraw(user, id).status() == 403
    }

    expect withdraw(officer, 9).status() == 404
    expect charged(officer, 1, "is_credit") == "false false false"
    expect tasks.map_index(8, _ => withdraw(officer, id).status()) == List.filled(8, 204)
    expect charged(officer, 1, "is_credit") == "false false false true true true"
  })
}

// ## Submeters

// Meter 1 feeds 2, which feeds 3, and they all supply customer 1. Those in `in_service` read 0 on 1
// January, in that order.
fn chain(in_service: [Int]) -> TestClient {
  officer = scenes.new_street(["A"])
  for fed_by in [none, 1, 2] {
    _ = scenes.new_meter(officer, scenes.connect(officer, "A=100", fed_by, "01-01"), 1)
  }

  start_meters(officer, in_service)
  officer
}

test "a submeter's reading stands until the one that it was taken off is withdrawn" {
  with_server(() => {
    (above, mistyped) = (each(1, 2), each(0, 3000, 300_000))
    officer = chain([3, above])
    below = added(read_meter(officer, 3, "04-01", mistyped))
    common = added(read_meter(officer, above, "04-01", 90_000))
    before = every_item(officer, "/customers/1/charges")
    reply = withdraw(officer, below)
    expect refusal(reply) == "out_of_order" and reply.contains("reading {common},")
    expect every_item(officer, "/customers/1/charges") == before

    take_back(officer, [common, below])
    expect refusal(read_meter(officer, above, "04-01", 90_000)) == "submeter_unread"
    _ = added(read_meter(officer, 3, "04-01", 30_000))
    expect read_meter(officer, above, "04-01", 90_000).int_at("charged") == 60_000
  })
}

test "it stands for good if the meter above has been retired" {
  with_server(() => {
    officer = chain([3, 2])
    (below, common) = (read_meter(officer, 3, "04-01", 30), read_meter(officer, 2, "04-01", 90))
    expect retire_meter(officer, 2, "04-01").status() == 204
    expect refusal(withdraw(officer, added(common))) == "meter_retired"
    expect refusal(withdraw(officer, added(below))) == "out_of_order"
  })
}

test "a submeter's reading can be withdrawn if none above covers its days" {
  with_server(() => {
    officer = chain([3, 1])
    for (id, litres) in [(3, 30), (1, 90)] { _ = added(read_meter(officer, id, "04-01", litres)) }
    take_back(officer, [added(read_meter(officer, 3, "05-01", 500))])

    // Meter 2 is out of service again, so meter 1 doesn't wait for it.
    take_back(officer, [added(read_meter(officer, 2, "04-01", 0))])
    _ = added(read_meter(officer, 3, "07-01", 50))
    expect read_meter(officer, 1, "07-01", 190).int_at("charged") == 80

    // A first reading covers no days, even if one above ends on its day.
    take_back(officer, [added(read_meter(officer, 2, "07-01", 0))])
  })
}

test "a first reading above doesn't bar a withdrawal, but the next reading can't skip its day" {
  with_server(() => {
    (officer, above) = (chain([3]), each(1, 2))
    below = added(read_meter(officer, 3, "04-01", 300))
    _ = added(read_meter(officer, above, "04-01", 0))
    take_back(officer, [below])
    for day in ["03-01", "07-01"] {
      expect refusal(read_meter(officer, 3, day, 50)) == "out_of_order"
    }

    for (day, litres) in [("04-01", 30), ("07-01", 50)] {
      _ = added(read_meter(officer, 3, day, litres))
    }

    expect read_meter(officer, above, "07-01", 100).int_at("charged") == 80
  })
}

test "it may skip the only reading of a meter that has been retired" {
  with_server(() => {
    officer = chain([3])
    below = added(read_meter(officer, 3, "04-01", 300))
    _ = added(read_meter(officer, 2, "04-01", 0))
    expect retire_meter(officer, 2, "04-01").status() == 204
    take_back(officer, [below])
    expect read_meter(officer, 3, "07-01", 50).int_at("charged") == 50
  })
}

// ## Races and failures

test "a submeter's reading isn't both withdrawn and taken off one above, if both are sent at once" {
  with_server(() => {
    officer = chain([2, 1])
    id = added(read_meter(officer, 2, "04-01", 30))
    first = each(0, 1)
    _ = simulate(only: [], () => tasks.map_index(2, i => {
      if i == first { withdraw(officer, id) } else { read_meter(officer, 1, "04-01", 90) }
    }))

    expect charged(officer, 1, "litres") is "30 60" | "30 -30"
  })
}

test "a reading isn't withdrawn from under the next one, if both are sent at once" {
  with_server(() => {
    officer = house(is_read: true)
    id = added(read_meter(officer, 1, "04-01", 10_000))
    first = each(0, 1)
    _ = simulate(only: [], () => tasks.map_index(2, i => {
      if i == first { withdraw(officer, id) } else { read_meter(officer, 1, "07-01", 25_000) }
    }))

    expect charged(officer, 1, "litres") is "10000 15000" | "10000 -10000 25000"
  })
}

test "a withdrawal is all or nothing whatever fails, and can be retried" {
  set_time_limit(5m)
  with_server(() => {
    officer = house(is_read: true)
    id = added(read_meter(officer, 1, "04-01", 1000))
    _ = simulate(() => withdraw(officer, id))
    take_back(officer, [id])
    expect charged(officer, 1, "litres") == "1000 -1000"
  })
}
