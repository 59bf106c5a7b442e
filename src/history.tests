import json
import keys
import tasks
import server/scenarios { TestClient, move_clock }
import ./scenes {
  added, approve, bob, connect, house, house_with_plan, lines, new_customer, new_meter, new_street,
  read_meter, refusal, sell, share_out, townhouses, try_connect, with_server,
}

with scenarios
with Keys, keys.KeyChecks = scenes.test_keys()

test "a lot's sales go in order, whatever happens to its neighbours" {
  with_server(() => {
    officer = townhouses(on: "01-01")
    expect sell(officer, "1SP678", bob, "03-10").status() == 204
    expect sell(officer, "2SP678", bob, "03-01").status() == 204
    expect refusal(sell(officer, "1SP678", 1, "03-05")) == "out_of_order"

    // A new address isn't a sale, so it isn't remembered.
    expect sell(officer, "1SP678", bob).status() == 204
    expect sell(officer, "1SP678", 1, "03-10").status() == 204
  })
}

test "a plan comes after its old lots' sales, and before its new lots'" {
  with_server(() => {
    officer = house_with_plan()
    expect sell(officer, "12RP345", bob, "02-01").status() == 204
    for verb in ["preview", "approve"] {
      expect refusal(officer.post("/changes/1/{verb}?on=2026-01-31", `{}`)) == "out_of_order"
    }

    expect approve(officer, 1, "03-01").status() == 200
    expect refusal(sell(officer, "1SP678", 1, "02-28")) == "out_of_order"
    expect sell(officer, "1SP678", 1, "03-01").status() == 204
  })
}

test "a date may be today in Brisbane, which it is by default, but no later" {
  with_server(() => {
    officer = new_street(["A", "B"])
    (to_1, to_2) = (`{"address":"A","customer_id":1}`, `{"address":"A","customer_id":2}`)
    for day in ["2027-03-02", "2026-02-30", "soon", ""] {
      expect officer.put("/properties/A?on={day}", to_2).status() == 400
    }

    move_clock(4h + 58m)  // It's just before 14:00 UTC.
    expect officer.put("/properties/A?on=2027-03-02", to_2).status() == 400
    expect officer.put("/properties/A?on=2027-03-01", to_2).status() == 204
    move_clock(2m)
    expect officer.put("/properties/A", to_1).status() == 204
    expect refusal(officer.put("/properties/A?on=2027-03-01", to_2)) == "out_of_order"
    expect officer.put("/properties/A?on=2027-03-02", to_2).status() == 204
  })
}

test "a first holder has always held the lot" {
  with_server(() => {
    officer = new_street(["A", "B"])
    body = `{"address":"A","customer_id":2}`
    expect officer.put("/properties/A?on=0000-01-01", body).status() == 400
    expect officer.put("/properties/A?on=0001-01-01", body).status() == 204
  })
}

// ## Moving a sale

fn record_sales(officer: TestClient, sales: [(Int, Str)]) {
  for (buyer_id, day) in sales { expect sell(officer, "A", buyer_id, day).status() == 204 }
}

fn held_since(officer: TestClient, lot: Str = "A") -> Text? {
  json.parse(officer.get("/properties/{lot}").body).at("held_since").opt_text()
}

test "a sale's date can be put right until it has been charged for" {
  with_server(() => {
    officer = house(is_read: true)
    expect held_since(officer) is none
    record_sales(officer, [(2, "02-03"), (2, "03-02")])
    expect held_since(officer) == "2026-03-02"
    expect officer.put("/properties/A", `{"address":"5A Gum St","customer_id":2}`).status() == 204
    expect held_since(officer) == "2026-03-02"
    expect lines(read_meter(officer, 1, "04-01", 90_000)) == ["A 1 60000 24000", "A 2 30000 12000"]

    record_sales(officer, [(2, "03-02")])
    for day in ["03-01", "03-10", "04-10"] {
      expect refusal(sell(officer, "A", 2, day)) == "out_of_order"
    }

    expect scenes.withdraw(officer, 2).status() == 204
    record_sales(officer, [(2, "03-10")])
    expect lines(read_meter(officer, 1, "04-01", 90_000)) == ["A 1 68000 27200", "A 2 22000 8800"]
  })
}

test "a sale that moves takes its new address with it, or changes neither" {
  with_server(() => {
    officer = house(is_read: true)
    record_sales(officer, [(bob, "02-03")])
    details = `{"address":"5A Gum St","customer_id":2}`
    expect officer.put("/properties/A?on=2026-03-02", details).status() == 204
    moved = officer.get("/properties/A")
    expect (moved.text_at("address"), moved.text_at("held_since")) == ("5A Gum St", "2026-03-02")

    _ = added(read_meter(officer, 1, "04-01", 90_000))
    late = officer.put("/properties/A?on=2026-03-10", details.replace("5A", "5B"))
    expect refusal(late) == "out_of_order" and officer.get("/properties/A").body == moved.body
  })
}

test "a sale that had no date can be given one, and no meter or notice changes" {
  with_server(() => {
    officer = house(is_read: true)
    expect sell(officer, "A", 2).status() == 204
    scenes.give_meter(officer, 1, 1)
    notice = added(scenes.serve_notice(officer, 1, "disconnection"))
    record_sales(officer, [(2, "03-02")])
    expect scenes.notice_state(officer, notice) == "standing"
    expect scenes.meter_of(officer, 1) == "customer 1"
    expect lines(read_meter(officer, 1, "04-01", 90_000)) == ["A 1 60000 24000", "A 2 30000 12000"]
  })
}

test "a sale can move back as far as the one before it" {
  with_server(() => {
    officer = house(is_read: true)
    record_sales(officer, [(2, "02-01"), (3, "03-02")])
    expect refusal(sell(officer, "A", 3, "01-31")) == "out_of_order"
    record_sales(officer, [(3, "02-01")])
    expect lines(read_meter(officer, 1, "04-01", 90_000)) == ["A 1 31000 12400", "A 3 59000 23600"]
  })
}

test "a seller who had the lot for no days gets those that their sale moves on by" {
  with_server(() => {
    officer = house(is_read: true)
    record_sales(officer, [(2, "02-01"), (3, each("02-01", "02-10")), (3, "02-01")])
    expect refusal(sell(officer, "A", 3, "01-31")) == "out_of_order"
    record_sales(officer, [(3, "03-02")])
    expect lines(read_meter(officer, 1, "04-01", 90_000))
      == ["A 1 31000 12400", "A 2 29000 11600", "A 3 30000 12000"]
  })
}

test "a first holder has no sale to move" {
  with_server(() => {
    officer = house(is_read: true)
    expect refusal(sell(officer, "A", 1, "02-01")) == "not_sold"
    expect officer.get("/properties/A").text_at("address") == "A Wattle St"
    expect sell(officer, "A", 1).status() == 204 and held_since(officer) is none
  })
}

test "a plan's date doesn't move, but a sale on that day can" {
  with_server(() => {
    officer = townhouses(on: "02-01")
    for day in ["01-31", "02-02"] {
      expect refusal(sell(officer, "1SP678", 1, day)) == "not_sold"
    }

    expect sell(officer, "1SP678", 1, "02-01").status() == 204

    expect sell(officer, "1SP678", bob, "02-01").status() == 204
    expect refusal(sell(officer, "1SP678", bob, "01-31")) == "out_of_order"
    expect sell(officer, "1SP678", bob, "03-02").status() == 204
    expect held_since(officer, "1SP678") == "2026-03-02"
  })
}

test "a sale that's moved during a reading is either in its charges or refused" {
  with_server(() => {
    officer = house(is_read: true)
    record_sales(officer, [(2, "01-02")])
    reader = each(0, 1)
    replies = simulate(only: [], () => tasks.map_index(2, i => {
      if i == reader {
        read_meter(officer, 1, "01-11", 1000)
      } else {
        sell(officer, "A", 2, "01-04")
      }
    }))

    outcome = (replies[1 - reader].status(), lines(replies[reader]).join(", "))
    expect outcome is (204, "A 1 300 120, A 2 700 280") | (409, "A 1 100 40, A 2 900 360")
  })
}

// ## Shares

test "a change of shares comes after the last one on its connection or above" {
  with_server(() => {
    officer = new_street(["A", "B"])
    common = connect(officer, "A=50 B=50", on: "02-01")
    expect refusal(try_connect(officer, "A=100", common, "01-31")) == "out_of_order"
    expect refusal(share_out(officer, common, "A=60 B=40", "01-31")) == "out_of_order"

    // The branch takes an end from its feeder, which changes that one's shares too.
    branch = connect(officer, "A=100", common, "03-01")
    expect refusal(share_out(officer, common, "A=60 B=40", "02-28")) == "out_of_order"
    expect share_out(officer, common, "A=60 B=40", "04-01").status() == 204
    expect refusal(share_out(officer, branch, "A=50 B=50", "03-31")) == "out_of_order"

    // Neither a sale nor another pipe has to wait for those.
    _ = connect(officer, "A=100", on: "01-01")
    expect sell(officer, "B", 1, "01-01").status() == 204
    expect officer.put("/connections/1/shares?on=2027-03-02", `{"shares":[]}`).status() == 400
  })
}

test "a lot can be taken off a feeder from before it left the branch, and its neighbour then pays" {
  with_server(() => {
    officer = new_street(["A", "B"])
    feeder = connect(officer, "A=50 B=50", on: "01-01")
    branch = connect(officer, "B=100", feeder, "01-01")
    expect share_out(officer, feeder, "A=50 B=50:true", "01-01").status() == 204
    meter = new_meter(officer, feeder, new_customer(officer, "Owners corporation"))
    scenes.start_meters(officer, [meter])

    expect share_out(officer, branch, "", "03-02").status() == 204
    expect share_out(officer, feeder, "A=100", "01-31").status() == 204
    expect lines(read_meter(officer, meter, "04-01", 90_000))
      == ["A 1 75000 30000", "B 2 15000 6000"]
  })
}

test "setting the same shares again has to be in order, but isn't a change" {
  with_server(() => {
    officer = new_street(["A", "B"])
    pipe = connect(officer, "A=100 B=0", on: "02-01")
    expect refusal(share_out(officer, pipe, "A=100 B=0", "01-01")) == "out_of_order"
    expect share_out(officer, pipe, "A=100 B=0", "04-01").status() == 204
    expect share_out(officer, pipe, "A=100", "03-01").status() == 204
    expect refusal(share_out(officer, pipe, "A=100 B=0", "02-28")) == "out_of_order"
  })
}

test "a lot is connected after its last sale, but one that's on the pipe already needn't wait" {
  with_server(() => {
    officer = new_street(["A", "B", "C"])
    pipe = connect(officer, "A=100", on: "01-01")
    for lot in ["A", "B"] { expect sell(officer, lot, 3, "03-01").status() == 204 }
    expect refusal(try_connect(officer, "A=100", none, "02-01")) == "out_of_order"
    expect refusal(share_out(officer, pipe, "A=50 B=50", "02-01")) == "out_of_order"
    expect share_out(officer, pipe, "A=50 C=50", "02-01").status() == 204
  })
}

test "a plan comes after the changes to its pipes, and to any that its land has since left" {
  with_server(() => {
    officer = house_with_plan()
    expect refusal(officer.post("/changes/1/preview?on=2025-12-31", `{}`)) == "out_of_order"
    rear = connect(officer, "12RP345=100", on: "01-01")
    expect share_out(officer, rear, "", "03-01").status() == 204
    expect refusal(approve(officer, 1, "02-28")) == "out_of_order"

    expect approve(officer, 1, "04-01").status() == 200
    expect refusal(share_out(officer, 1, "3SP678=100", "03-31")) == "out_of_order"
  })
}

// ## Readings

test "each holder pays for their own days, and those can't be changed afterwards" {
  with_server(() => {
    officer = house_with_plan()
    _ = added(read_meter(officer, 1, "01-01", 0))
    expect approve(officer, 1, "01-31").status() == 200
    expect sell(officer, "3SP678", bob, "03-02").status() == 204
    reading = read_meter(officer, 1, "04-01", 90_000)
    expect lines(reading) == [
      "12RP345 1 30000 12000",
      "1SP678 1 15000 6000",
      "2SP678 1 15000 6000",
      "3SP678 1 15000 6000",
      "3SP678 2 15000 6000",
    ]

    expect refusal(sell(officer, "1SP678", bob, "03-31")) == "out_of_order"
    expect sell(officer, "1SP678", bob, "04-01").status() == 204
    expect officer.get("/meters/1/readings").json_at("items.1") == reading.body
    expect lines(officer.get("/customers/1/charges"), "items") == lines(reading)[..4]
    expect officer.get("/customers/{bob}/charges").json_at("items")
      == `[{"lot":"3SP678","customer_id":2,"litres":15000,"cents":6000,`
        + `"reading_id":2,"meter_id":1,"from":"2026-01-01","to":"2026-04-01","is_credit":false}]`
  })
}

test "a plan or a change of shares comes after the readings on its pipes and above, but not below" {
  with_server(() => {
    officer = house_with_plan()
    _ = added(read_meter(officer, 1, "02-01", 0))
    expect refusal(approve(officer, 1, "01-31")) == "out_of_order"
    expect approve(officer, 1, "02-01").status() == 200

    _ = added(read_meter(officer, 1, "03-01", 0))
    expect refusal(share_out(officer, 2, "2SP678=50 3SP678=50", "02-28")) == "out_of_order"
    expect refusal(try_connect(officer, "3SP678=100", 2, "02-28")) == "out_of_order"

    _ = added(read_meter(officer, new_meter(officer, 2, 1), "05-01", 0))
    expect refusal(share_out(officer, 2, "2SP678=50 3SP678=50", "04-01")) == "out_of_order"
    expect share_out(officer, 1, "1SP678=50 3SP678=50", "04-01").status() == 204
    expect sell(officer, "1SP678", bob, "04-01").status() == 204
  })
}

test "a lot that has left a meter can't be sold from a day that it was charged for" {
  with_server(() => {
    officer = new_street(["A", "B"])
    _ = new_meter(officer, connect(officer, "A=50 B=50", on: "01-01"), 2)
    _ = added(read_meter(officer, 1, "01-01", 0))
    expect share_out(officer, 1, "B=100", "03-01").status() == 204
    _ = added(read_meter(officer, 1, "04-01", 1000))
    expect refusal(sell(officer, "A", 2, "02-28")) == "out_of_order"
    expect sell(officer, "A", 2, "03-01").status() == 204
  })
}

test "a sale that's recorded during a reading is either in its charges or refused" {
  with_server(() => {
    officer = new_street(["A", "B"])
    _ = new_meter(officer, connect(officer, "A=100", on: "01-01"), new_customer(officer, "Tenant"))
    _ = added(read_meter(officer, 1, "01-01", 0))
    reader = each(0, 1)
    replies = simulate(only: [], () => tasks.map_index(2, i => {
      if i == reader {
        read_meter(officer, 1, "01-11", 1000)
      } else {
        sell(officer, "A", 2, "01-04")
      }
    }))

    outcome = (replies[1 - reader].status(), lines(replies[reader]).join(", "))
    expect outcome is (204, "A 1 300 120, A 2 700 280") | (409, "A 1 1000 400")
  })
}

test "a submeter that's first read during a common meter's reading either holds that up or is refused" {
  with_server(() => {
    officer = townhouses(on: "01-01")
    _ = new_meter(officer, 2, 1)
    _ = added(read_meter(officer, 1, "01-01", 0))
    readings = each([(1, "04-01"), (2, "02-01")], [(2, "02-01"), (1, "04-01")])
    statuses = simulate(only: [], () => tasks.map_index(2, i => {
      read_meter(officer, readings[i].0, readings[i].1, 1000).status()
    }))

    expect statuses.sorted() == [201, 409]
  })
}
