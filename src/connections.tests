import json
import keys
import tasks
import server/scenarios
import ./model
import ./plan { NewLot, OldLot, Pipe, Plan }
import ./scenes { added, connect, ends_of, new_street, new_user, refusal, share_out, with_server }

with scenarios
with Keys, keys.KeyChecks = scenes.test_keys()

test "shares are only accepted if they total exactly 100" {
  with_server(() => {
    officer = new_street(["A", "B"])
    id = connect(officer, "A=100")
    for wrong in ["A=50 B=49.99", "A=50 B=50.01", "A=101 B=-1", "A=50.005 B=49.995", "A=50 A=50"] {
      expect share_out(officer, id, wrong).status() == 400
    }

    expect refusal(share_out(officer, id, "A=50 C=50")) == "lot_not_current"
    expect scenes.shares_of(officer, id) == "A=100.00"
    expect share_out(officer, id, "B=66.67 A=33.33").status() == 204
    expect scenes.shares_of(officer, id) == "A=33.33 B=66.67"
  })
}

test "a new connection's date is checked first, then its feeder, and then its shares" {
  with_server(() => {
    officer = new_street(["A"])
    short = scenes.try_connect(officer, "A=99", none, "01-01")
    expect short.status() == 400 and short.text_at("code") == "shares_not_100"
    expect refusal(scenes.try_connect(officer, "A=99", 9, "01-01")) == "unknown_connection"
    body = `{"location":"Lane","fed_by":9,"shares":[{"lot":"A","percent":100}]}`
    expect officer.post("/connections?on=2027-03-02", body).status() == 400
    expect officer.get("/connections").int_at("items.size") == 0
  })
}

test "a connection supplies all that the connections below it do" {
  with_server(() => {
    officer = new_street(["A", "B", "C"])
    common = connect(officer, "A=50 B=50")
    branch = connect(officer, "A=100", fed_by: common)
    expect share_out(officer, branch, "C=100").status() == 409
    expect share_out(officer, common, "B=100").status() == 409
    expect share_out(officer, branch, "").status() == 204
    expect scenes.shares_of(officer, common) == "B=100.00"
  })
}

test "a developer can look up the pipes to a lot" {
  with_server(() => {
    officer = new_street(["A", "B"])
    common = connect(officer, "A=50 B=50")
    _ = connect(officer, "A=100", fed_by: connect(officer, "A=100", fed_by: common))
    developer = new_user("dev", "developer")
    expect developer.get("/connections?lot=B").int_at("items.size") == 1
    expect developer.get("/connections?lot=A").json_at("items.2")
      == `{"id":3,"location":"Front fence","upstream":[1,2]}`
  })
}

test "an officer can set the shares of an estate that was built in stages" {
  with_server(() => {
    (officer, developer) = (new_street(["FARM"]), new_user("dev", "developer"))
    common = connect(officer, "FARM=100")
    var balance: Lot = "FARM"
    for stage in 1..=2 {
      names = List.filled_by(plan.max_lots, i => Lot("{i}SP{stage}".pad_start(40, '0')))
      proposed = Plan {
        replaces: [OldLot { lot: balance }],
        lots: names.map(lot => NewLot { lot, address: "Gum St" }),
        pipes: [Pipe { connection_id: common, ends_at: names }],
      }

      id = added(developer.post("/changes", json.encode(proposed)))
      expect officer.post("/changes/{id}/approve", `{}`).status() == 200
      balance = names[0]
    }

    path = "/connections/{common}/shares"
    expect officer.put(path, officer.get(path).body).status() == 204
  })
}

test "15,000 shares aren't too large to send back as they're shown" {
  with_server(() => {
    officer = new_street(["A"])
    shown = List.filled_by(15_000, i => {
      lot = "{i}".pad_start(40, '0')
      "{lot}={if i == 0 { "100.00" } else { "0.00" }}:false"
    })

    expect refusal(share_out(officer, connect(officer, "A=100"), shown.join(" ")))
      == "lot_not_current"
  })
}

// ## Pipe ends

test "a plan says where each pipe ends" {
  with_server(() => {
    officer = scenes.townhouses()
    expect scenes.shares_of(officer, 1) == "1SP678=25.00 2SP678=25.00 3SP678=50.00"
    expect ends_of(officer, 1) == "true true false"
    expect officer.get("/connections/2/shares").body
      == `{"shares":[{"lot":"3SP678","percent":100.00,"ends_here":true}]}`
  })
}

test "putting a lot on a branch clears the feeder's end, and an officer may set it again" {
  with_server(() => {
    officer = new_street(["A", "B"])
    common = connect(officer, "A=50 B=50")
    branch = connect(officer, "A=100", fed_by: common)
    expect share_out(officer, common, "A=60 B=40").status() == 204
    expect ends_of(officer, common) == "false true"

    expect share_out(officer, common, "A=60:true B=40").status() == 204
    expect share_out(officer, branch, "A=50 B=50").status() == 204
    expect ends_of(officer, common) == "true false" and ends_of(officer, branch) == "true true"
    expect share_out(officer, common, "A=60:false B=40").status() == 204
    expect ends_of(officer, common) == "false false"
  })
}

test "a home's only pipe can't be capped, and an empty lot's takes its common share with it" {
  with_server(() => {
    officer = scenes.townhouses()
    before = model.stored()
    expect refusal(share_out(officer, 2, "")) == "left_without_water"
    model.expect_stored(before)

    expect scenes.move(officer, 1, "1SP678").status() == 204
    expect share_out(officer, 2, "").status() == 204
    expect scenes.shares_of(officer, 1) == "1SP678=50.00 2SP678=50.00"
  })
}

test "a lot that's taken off a branch leaves each connection above, unless that's refused" {
  with_server(() => {
    officer = new_street(["A", "B", "C"])
    common = connect(officer, "A=10 B=20 C=70")
    middle = connect(officer, "C=100", fed_by: common)
    last = connect(officer, "C=100", fed_by: middle)
    works = added(scenes.serve_notice(officer, middle, "works"))
    expect [common, middle, last].map(id => ends_of(officer, id))
      == ["true true false", "false", "true"]

    meter = scenes.new_meter(officer, middle, 3)
    before = model.stored()
    expect share_out(officer, common, "A=10:false B=20 C=70").status() == 409
    reply = share_out(officer, last, "")
    expect reply.status() == 409 and reply.contains("active meter")
    model.expect_stored(before)

    expect officer.post("/meters/{meter}/retire", "").status() == 204
    expect share_out(officer, last, "").status() == 204
    expect [common, middle].map(id => scenes.shares_of(officer, id)) == ["A=33.33 B=66.67", ""]
    expect scenes.notice_state(officer, works) == "connection_capped"
  })
}

test "a lot stays on a feeder that another branch takes to it, and leaves one beside it alone" {
  with_server(() => {
    officer = new_street(["A", "B"])
    common = connect(officer, "A=100 B=0")
    branches = [common, common].map(feeder => connect(officer, "A=100", fed_by: feeder))
    spare = connect(officer, "A=100")
    _ = scenes.new_occupant(officer, "A", "Tom")
    expect share_out(officer, branches[0], "").status() == 204
    expect scenes.shares_of(officer, common) == "A=100.00 B=0.00"
    expect share_out(officer, branches[1], "B=100").status() == 204
    expect [common, spare].map(id => scenes.shares_of(officer, id)) == ["B=100.00", "A=100.00"]
    expect ends_of(officer, common) == "false"
  })
}

test "of a home's two pipes that are capped at once, one stays" {
  with_server(() => {
    officer = scenes.townhouses()
    pipes = [2, connect(officer, "3SP678=100", fed_by: 1)]
    statuses = tasks.map_index(2, i => share_out(officer, pipes[i], "").status())
    expect statuses.sorted() == [204, 409]
    expect scenes.shares_of(officer, 1) == "1SP678=25.00 2SP678=25.00 3SP678=50.00"
  })
}
