import json
import keys
import tasks
import server/scenarios
import ./model
import ./scenes {
  added, bob, connect, cy, give_meter, house, lines, meter_of, new_customer, new_meter, new_street,
  read_meter, refusal, retire_meter, sell, share_out, with_server,
}

with scenarios
with Keys, keys.KeyChecks = scenes.test_keys()

test "an active meter always has a customer" {
  with_server(() => {
    officer = new_street(["A", "B"])
    pipe = connect(officer, "A=100")
    path = "/connections/{pipe}/meters"
    expect officer.post(path, `{"serial":"M1"}`).status() == 400
    expect refusal(officer.post(path, `{"serial":"M1","customer_id":9}`)) == "unknown_customer"

    meter = new_meter(officer, pipe, 1)
    expect officer.put("/meters/{meter}/customer", `{"customer_id":null}`).status() == 400
    expect officer.put("/meters/{meter}/customer", `{"customer_id":9}`).status() == 409
    expect officer.put("/meters/{meter}/customer", `{"customer_id":2}`).status() == 204
    expect meter_of(officer, pipe) == "customer 2"
  })
}

test "a connection has one active meter, and keeps its shares until that's retired" {
  with_server(() => {
    officer = new_street(["A"])
    pipe = connect(officer, "A=100")
    meter = new_meter(officer, pipe, 1)
    second = `{"serial":"M2","customer_id":1}`
    expect refusal(officer.post("/connections/{pipe}/meters", second)) == "meter_exists"
    expect share_out(officer, pipe, "").status() == 409

    expect officer.post("/meters/{meter}/retire", "").status() == 204
    expect share_out(officer, pipe, "").status() == 204
    expect officer.post("/connections/{pipe}/meters", second).status() == 409
  })
}

test "a sale hands over the lot's own meter, and not a common one where the seller stays" {
  with_server(() => {
    officer = new_street(["A", "B"])
    scenes.new_property(officer, "A2", 1)
    common = connect(officer, "A=50 A2=25 B=25")
    own = connect(officer, "A=100", fed_by: common)
    for pipe in [common, own] { _ = new_meter(officer, pipe, 1) }
    expect officer.put("/properties/A", `{"address":"1 Gum St","customer_id":2}`).status() == 204
    expect meter_of(officer, own) == "customer 2" and meter_of(officer, common) == "customer 1"
  })
}

test "a sale leaves a retired meter, and one that isn't the seller's, as they were" {
  with_server(() => {
    officer = new_street(["A", "B", "C"])
    pipe = connect(officer, "A=100")
    expect officer.post("/meters/{new_meter(officer, pipe, 1)}/retire", "").status() == 204
    _ = new_meter(officer, pipe, 3)
    expect officer.put("/properties/A", `{"address":"1 Gum St","customer_id":2}`).status() == 204
    listed = officer.get("/connections/{pipe}/meters")
    expect scenes.column(listed, "items", "customer_id") == ["1", "3"]
  })
}

test "a meter is on one connection at a time, however its serial is pasted" {
  with_server(() => {
    officer = new_street(["A", "B"])
    _ = new_meter(officer, connect(officer, "A=100"), 1)
    path = "/connections/{connect(officer, "B=100")}/meters"
    for serial in ["M1", "m1", " M1 ", "M1\t", "M1\r\n", "\u{a0}M1"] {
      body = json.object().put("serial", serial).put("customer_id", 2)
      expect refusal(officer.post(path, body.finish())) == "meter_exists"
    }
  })
}

// ## Customers who leave

test "a common meter needs a new customer before its customer's last lot is sold" {
  with_server(() => {
    officer = scenes.townhouses()
    (di, corporation) = (new_customer(officer, "Di"), new_customer(officer, "Owners corporation"))
    expect sell(officer, "1SP678", bob).status() == 204
    expect sell(officer, "2SP678", cy).status() == 204
    expect meter_of(officer, 1) == "customer 1"

    before = model.stored()
    reply = sell(officer, "3SP678", di)
    expect refusal(reply) == "meter_needs_customer" and reply.contains("meter 1 ")
    model.expect_stored(before)

    give_meter(officer, 1, corporation)
    expect sell(officer, "3SP678", di).status() == 204
    expect meter_of(officer, 1) == "customer {corporation}"
  })
}

test "whoever buys every lot on a common meter gets it with the last" {
  with_server(() => {
    officer = scenes.townhouses()
    for (lot, customer_id) in [("1SP678", 1), ("2SP678", 1), ("3SP678", bob)] {
      expect sell(officer, lot, bob).status() == 204
      expect meter_of(officer, 1) == "customer {customer_id}"
    }
  })
}

test "a customer whose last lot is taken off a pipe leaves its meter, and not its disconnection" {
  with_server(() => {
    officer = new_street(["A", "B"])
    pipe = connect(officer, "A=50 B=50")
    _ = new_meter(officer, pipe, 1)
    notice = scenes.added(scenes.serve_notice(officer, pipe, "disconnection"))
    expect share_out(officer, pipe, "B=100").status() == 204
    expect meter_of(officer, pipe) == "customer 2"
    expect scenes.notice_state(officer, notice) == "customer_left"
  })
}

test "a lot that leaves a branch takes its customer off the meters above, or changes nothing" {
  with_server(() => {
    officer = new_street(["A", "B", "C"])
    common = connect(officer, "A=10 B=20 C=70")
    branch = connect(officer, "C=100", fed_by: common)
    _ = new_meter(officer, common, 3)
    tom = scenes.new_occupant(officer, "C", "Tom")

    // Naming another customer wouldn't get either of these through.
    expect share_out(officer, common, "A=50 B=50").contains("the one feeding it")
    expect refusal(share_out(officer, branch, "")) == "left_without_water"

    expect scenes.move(officer, tom, "A").status() == 204
    before = model.stored()
    expect refusal(share_out(officer, branch, "")) == "meter_needs_customer"
    model.expect_stored(before)

    expect sell(officer, "A", 2).status() == 204 and share_out(officer, branch, "").status() == 204
    expect meter_of(officer, common) == "customer 2"
  })
}

test "an owners corporation keeps a meter that an officer leaves with one lot" {
  with_server(() => {
    officer = new_street(["A", "B"])
    pipe = connect(officer, "A=50 B=50")
    _ = new_meter(officer, pipe, new_customer(officer, "Owners corporation"))
    expect share_out(officer, pipe, "B=100").status() == 204
    expect meter_of(officer, pipe) == "customer 3"
  })
}

test "of a customer's last two lots on a meter that are sold at once, one waits for the officer" {
  with_server(() => {
    officer = scenes.townhouses()
    buyers = [bob, cy, new_customer(officer, "Di")]
    expect sell(officer, "3SP678", buyers[2]).status() == 204
    statuses = tasks.map_index(2, i => sell(officer, "{i + 1}SP678", buyers[i]).status())
    expect statuses.sorted() == [204, 409] and meter_of(officer, 1) == "customer 1"
  })
}

// ## Retiring a meter

const capping: Str = `{"replaces":[{"lot":"A"}],"lots":[{"lot":"B","address":"Gum St"}],`
  + `"pipes":[{"connection_id":1,"ends_at":[]}]}`

test "a meter that a plan retires keeps its customer, and its readings can only be listed" {
  with_server(() => {
    officer = house()
    _ = added(scenes.new_user("dev", "developer").post("/changes", capping))
    reply = officer.post("/changes/1/approve", `{"meters":[{"meter_id":1,"customer_id":2}]}`)
    expect reply.status() == 200
    expect reply.json_at("outcome.connections.0.meter")
      == `{"status":"retired","meter_id":1,"customer_id":1}`

    expect officer.put("/meters/1/customer", `{"customer_id":2}`).status() == 404
    expect refusal(read_meter(officer, 1, "04-01", 0)) == "meter_retired"
    expect officer.get("/meters/1/readings").status() == 200
  })
}

test "a plan can only cap a pipe on the day that its meter was last read" {
  with_server(() => {
    officer = house(is_read: true)
    _ = added(scenes.new_user("dev", "developer").post("/changes", capping))
    before = model.stored()
    for query in ["?on=2026-02-01", ""] {
      for (path, body) in [
        ("changes/1/preview", `{}`),
        ("changes/1/approve", `{}`),
        ("meters/1/retire", ""),
      ] {
        reply = officer.post("/{path}{query}", body)
        expect refusal(reply) == "meter_needs_reading" and reply.contains("meter 1 ")
      }
    }

    model.expect_stored(before)
    expect lines(read_meter(officer, 1, "02-01", 5000)) == ["A 1 5000 2000"]
    expect scenes.approve(officer, 1, "02-01").status() == 200
    expect lines(officer.get("/customers/1/charges"), "items") == ["A 1 5000 2000"]
    for day in ["02-01", "03-01"] {
      expect refusal(read_meter(officer, 1, day, 6000)) == "meter_retired"
    }
  })
}

test "a meter that was never read retires on any day so far" {
  with_server(() => {
    officer = scenes.townhouses(on: "02-01")
    _ = added(read_meter(officer, 1, "03-01", 0))
    id = new_meter(officer, 2, 1)
    expect officer.post("/meters/{id}/retire?on=2027-03-02", "").status() == 400
    expect retire_meter(officer, id, "01-01").status() == 204 and meter_of(officer, 2) == "retired"
    expect retire_meter(officer, 9).status() == 404
  })
}

test "a replaced submeter counts up to its last reading, and the new one from its first" {
  with_server(() => {
    officer = scenes.townhouses(on: "01-01")
    _ = new_meter(officer, 2, 1)
    for (id, day, litres) in [(2, "01-01", 0), (1, "01-01", 0), (2, "01-11", 500)] {
      _ = added(read_meter(officer, id, day, litres))
    }

    expect refusal(retire_meter(officer, 2, "01-01")) == "meter_needs_reading"
    for day in ["01-11", "02-01"] { expect retire_meter(officer, 2, day).status() == 204 }
    expect refusal(read_meter(officer, 1, "01-10", 0)) == "submeter_unread"

    new = new_meter(officer, 2, 1)
    expect refusal(read_meter(officer, new, "01-10", 0)) == "out_of_order"
    for (day, litres) in [("01-21", 0), ("01-31", 300)] {
      _ = added(read_meter(officer, new, day, litres))
    }

    expect lines(read_meter(officer, 1, "01-31", 2800))
      == ["1SP678 1 750 300", "2SP678 1 750 300", "3SP678 1 500 200"]
  })
}
