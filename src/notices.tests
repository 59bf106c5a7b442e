import keys
import tasks
import server/scenarios
import ./scenes {
  added, connect, give_meter, grant_protection, meter_of, move, new_customer, new_meter,
  new_occupant, new_street, new_user, notice_state, serve_notice, refusal, sell, share_out,
  with_server,
}

with scenarios
with Keys, keys.KeyChecks = scenes.test_keys()

test "a protection bars a disconnection on every connection to the home, but not works" {
  with_server(() => {
    officer = new_street(["A", "B"])
    common = connect(officer, "A=50 B=50")
    own = connect(officer, "A=100", fed_by: common)
    neighbours = connect(officer, "B=100", fed_by: common)
    spare = connect(officer, "A=100")
    grant_protection(officer, new_occupant(officer, "A", "Tom"), "hardship")
    for pipe in [common, own, spare] {
      expect serve_notice(officer, pipe, "disconnection").status() == 409
      expect serve_notice(officer, pipe, "works").status() == 201
    }

    expect serve_notice(officer, neighbours, "disconnection").status() == 201
    expect officer.get("/notices?lot=B&status=standing").int_at("items.size") == 2
  })
}

test "a disconnection is cancelled as soon as it would reach a protected occupant" {
  with_server(() => {
    officer = new_street(["A", "B", "C"])
    pipes = ["A=100", "B=100", "C=100"].map(shares => connect(officer, shares))
    ids = pipes.map(pipe => added(serve_notice(officer, pipe, "disconnection")))
    works = added(serve_notice(officer, pipes[0], "works"))
    tom = new_occupant(officer, "A", "Tom")

    grant_protection(officer, tom)
    expect ids.map(id => notice_state(officer, id))
      == ["protected_occupant", "standing", "standing"]
    expect move(officer, tom, "B").status() == 204
    expect notice_state(officer, ids[1]) == "protected_occupant"
    expect share_out(officer, pipes[2], "B=50 C=50").status() == 204
    expect notice_state(officer, ids[2]) == "protected_occupant"
    expect notice_state(officer, works) == "standing"
    expect serve_notice(officer, pipes[0], "disconnection").status() == 201
  })
}

test "a disconnection doesn't spread to another property, and no notice outlives its pipe" {
  with_server(() => {
    officer = new_street(["A"])
    scenes.new_property(officer, "B", 1)
    pipe = connect(officer, "A=50 B=50")
    ids = ["disconnection", "works"].map(kind => added(serve_notice(officer, pipe, kind)))
    expect share_out(officer, pipe, "A=100").status() == 204
    expect ids.map(id => notice_state(officer, id)) == ["standing", "standing"]
    expect share_out(officer, pipe, "A=50 B=50").status() == 204
    expect share_out(officer, pipe, "").status() == 204
    expect ids.map(id => notice_state(officer, id)) == ["reaches_new_people", "connection_capped"]
  })
}

test "capping a pipe cancels its notices, even if it supplied nothing already" {
  with_server(() => {
    officer = new_street(["A"])
    pipe = connect(officer, "")
    notice = added(serve_notice(officer, pipe, "works"))
    expect share_out(officer, pipe, "").status() == 204
    expect notice_state(officer, notice) == "connection_capped"
  })
}

test "a notice is finished or cancelled once" {
  with_server(() => {
    (officer, crew) = (new_street(["A"]), new_user("cam", "crew"))
    pipe = connect(officer, "A=100")
    for _ in 0..2 { _ = added(serve_notice(officer, pipe, "works")) }
    expect crew.post("/notices/1/finish", "").status() == 204
    expect officer.post("/notices/2/cancel", "").status() == 204
    expect refusal(officer.post("/notices/1/cancel", "")) == "notice_closed"
    expect refusal(crew.post("/notices/2/finish", "")) == "notice_closed"
    expect notice_state(crew, 1) == "finished" and notice_state(crew, 2) == "by_officer"
  })
}

test "a protection wins a race with a disconnection" {
  with_server(() => {
    (officer, other) = (new_street(["A"]), new_user("oscar", "officer"))
    pipe = connect(officer, "A=100")
    tom = new_occupant(officer, "A", "Tom")
    first = each(0, 1)
    _ = tasks.map_index(2, i => {
      if i == first {
        grant_protection(officer, tom)
      } else {
        _ = serve_notice(other, pipe, "disconnection")
      }
    })

    expect officer.get("/notices?status=standing").int_at("items.size") == 0
  })
}

// ## Other people's debts

test "neither a buyer nor a new tenant inherits a disconnection" {
  with_server(() => {
    officer = new_street(["A"])
    (bob, cy) = (new_customer(officer, "Bob"), new_customer(officer, "Cy"))
    pipe = connect(officer, "A=100")
    meter = new_meter(officer, pipe, 1)
    ids = ["disconnection", "works"].map(kind => added(serve_notice(officer, pipe, kind)))
    expect officer.put("/properties/A", `{"address":"5 Gum St","customer_id":1}`).status() == 204
    give_meter(officer, meter, 1)
    expect ids.map(id => notice_state(officer, id)) == ["standing", "standing"]

    expect sell(officer, "A", bob).status() == 204 and meter_of(officer, pipe) == "customer {bob}"
    expect ids.map(id => notice_state(officer, id)) == ["reaches_new_people", "standing"]

    second = added(serve_notice(officer, pipe, "disconnection"))
    give_meter(officer, meter, cy)
    expect [second, ids[1]].map(id => notice_state(officer, id)) == ["customer_left", "standing"]
    expect sell(officer, "A", new_customer(officer, "Di")).status() == 204
    expect meter_of(officer, pipe) == "customer {cy}"
  })
}

test "a debtor who moves to a new pipe doesn't leave the disconnection to a neighbour" {
  with_server(() => {
    (officer, developer) = (new_street(["A", "B"]), new_user("dev", "developer"))
    pipe = connect(officer, "A=50 B=50")
    _ = new_meter(officer, pipe, 1)
    notice = added(serve_notice(officer, pipe, "disconnection"))
    proposed = `{"replaces":[{"lot":"A"}],"lots":[{"lot":"A1","address":"5 Gum St"}],`
      + `"pipes":[{"connection_id":1,"ends_at":[]}],`
      + `"new_pipes":[{"location":"Lane","ends_at":["A1"]}]}`
    _ = added(developer.post("/changes", proposed))
    previewed = officer.post("/changes/1/preview", `{}`)
    expect previewed.text_at("connections.0.notices.0.cancellation") == "customer_left"

    expect officer.post("/changes/1/approve", `{}`).status() == 200
    expect (meter_of(officer, pipe), notice_state(officer, notice))
      == ("customer 2", "customer_left")
  })
}

test "a disconnection stands until a customer's last lot has gone, whichever pipe it left" {
  with_server(() => {
    officer = new_street(["A", "B", "C"])
    scenes.new_property(officer, "A2", 1)
    common = connect(officer, "A=25 A2=25 B=25 C=25")
    branch = connect(officer, "C=100", fed_by: common)
    first = added(serve_notice(officer, common, "disconnection"))
    expect sell(officer, "A", 2).status() == 204 and notice_state(officer, first) == "standing"
    expect sell(officer, "A2", 2).status() == 204
      and notice_state(officer, first) == "customer_left"

    ids = [common, branch].map(pipe => added(serve_notice(officer, pipe, "disconnection")))
    expect share_out(officer, branch, "").status() == 204
    expect ids.map(id => notice_state(officer, id)) == ["customer_left", "connection_capped"]
  })
}

test "a meter that's replaced only cancels a disconnection if its customer changes" {
  with_server(() => {
    officer = new_street(["A", "B"])
    pipe = connect(officer, "A=100")
    notice = added(serve_notice(officer, pipe, "disconnection"))
    for (customer_id, state) in [(2, "standing"), (2, "standing"), (1, "customer_left")] {
      meter = new_meter(officer, pipe, customer_id)
      expect officer.post("/meters/{meter}/retire", "").status() == 204
      expect notice_state(officer, notice) == state
    }
  })
}
