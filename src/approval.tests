import keys
import tasks
import server/scenarios { TestClient }
import ./scenes {
  added, bob, column, connect, covered, grant_protection, house, meter_of, new_meter, new_street,
  new_user, notice_state, refusal, serve_notice, shares_of, with_server,
}

with scenarios
with Keys, keys.KeyChecks = scenes.test_keys()

// A and B stay on the old pipe, and C gets a branch of it.
const townhouses: Str = `{"replaces":[{"lot":"OLD","occupants_to":"C"}],`
  + `"lots":[{"lot":"A","address":"1/5 Gum St"},{"lot":"B","address":"2/5 Gum St"},`
  + `{"lot":"C","address":"3/5 Gum St"}],"pipes":[{"connection_id":1,"ends_at":["A","B"]}],`
  + `"new_pipes":[{"location":"Driveway","fed_by":1,"ends_at":["C"]}]}`

fn notes_of(officer: TestClient, lot: Str) -> List<Text> {
  column(officer.get("/properties/{lot}/notes"), "items", "text")
}

fn expect_unchanged(officer: TestClient) {
  expect column(officer.get("/properties"), "items", "is_retired") == ["false"]
  expect shares_of(officer, 1) == "OLD=100.00"
}

fn expect_subdivided(officer: TestClient) {
  expect column(officer.get("/properties"), "items", "lot") == ["A", "B", "C", "OLD"]
  expect officer.get("/properties/OLD").int_at("retired_by_change") == 1
  expect shares_of(officer, 1) == "A=33.34 B=33.33 C=33.33"
  expect column(officer.get("/properties/C/occupants"), "items", "name") == ["Tom"]
  expect officer.get("/connections").int_at("items.size") == 2
  for lot in ["A", "B", "C"] { expect notes_of(officer, lot) == ["Dog"] }
}

test "a house becomes three townhouses on a common meter" {
  with_server(() => {
    (officer, developer) = (house("OLD", is_occupied: true), new_user("dev", "developer"))
    works = added(serve_notice(officer, 1, "works"))
    _ = added(developer.post("/changes", townhouses))
    choices = `{"meters":[{"meter_id":1,"customer_id":2}]}`
    previewed = officer.post("/changes/1/preview", choices)
    expect_unchanged(officer)

    expect officer.post("/changes/1/approve", choices).json_at("outcome") == previewed.body
    expect_subdivided(officer)
    expect shares_of(officer, 2) == "C=100.00" and meter_of(officer, 1) == "customer 2"
    expect officer.get("/notices?lot=B&status=standing").int_at("items.0.id") == works
    expect covered(officer, 1) == "[1,2]"
    for pipe in [1, 2] {
      expect serve_notice(officer, pipe, "disconnection").status() == 409
    }

    expect developer.get("/changes/1").text_at("status") == "approved"
    expect refusal(officer.post("/changes/1/approve", choices)) == "already_decided"
    expect refusal(scenes.move(officer, 1, "OLD")) == "lot_not_current"
  })
}

test "a merger caps the spare pipe, and lifts a disconnection for the protected newcomer" {
  with_server(() => {
    (officer, developer) = (house("OLD", is_occupied: true), new_user("dev", "developer"))
    scenes.new_property(officer, "NEXT", bob)
    _ = new_meter(officer, connect(officer, "NEXT=100"), bob)
    _ = added(officer.post("/properties/NEXT/notes", `{"text":"Gate"}`))
    ids = [
      added(serve_notice(officer, 1, "works")),
      added(serve_notice(officer, 2, "disconnection")),
    ]
    merger = `{"replaces":[{"lot":"OLD"},{"lot":"NEXT"}],"lots":[{"lot":"A","address":"5 Gum St"}],`
      + `"pipes":[{"connection_id":1,"ends_at":[]},{"connection_id":2,"ends_at":["A"]}]}`
    _ = added(developer.post("/changes", merger))

    choices = `{"lots":[{"lot":"A","customer_id":1}]}`
    expect refusal(officer.post("/changes/1/approve", `{}`)) == "lot_needs_customer"
    expect refusal(officer.post("/changes/1/approve", choices.replace("1", "9")))
      == "unknown_customer"
    expect officer.post("/changes/1/approve", choices).status() == 200
    expect meter_of(officer, 1) == "retired" and meter_of(officer, 2) == "customer 1"
    expect ids.map(id => notice_state(officer, id)) == ["connection_capped", "protected_occupant"]
    expect covered(officer, 1) == "[2]" and notes_of(officer, "A") == ["Dog", "Gate"]
  })
}

test "a plan that would leave someone without water, or was withdrawn, changes nothing" {
  with_server(() => {
    (officer, developer) = (house("OLD", is_occupied: true), new_user("dev", "developer"))
    _ = added(developer.post("/changes", townhouses.replace(`["C"]`, `["B"]`)))
    reply = officer.post("/changes/1/approve", `{}`)
    expect refusal(reply) == "left_without_water" and reply.text_at("field") == "C"

    _ = added(developer.post("/changes", townhouses))
    expect developer.post("/changes/2/approve", `{}`).status() == 403
    expect developer.post("/changes/2/withdraw", "").status() == 204
    expect refusal(officer.post("/changes/2/approve", `{}`)) == "already_decided"
    expect_unchanged(officer)
  })
}

test "a plan can't be approved once its land has gained a pipe that it doesn't mention" {
  with_server(() => {
    (officer, developer) = (house("OLD", is_occupied: true), new_user("dev", "developer"))
    _ = added(developer.post("/changes", townhouses))
    _ = connect(officer, "OLD=100")
    expect refusal(officer.post("/changes/1/approve", `{}`)) == "pipe_missing"
    expect_unchanged(officer)
  })
}

test "an old lot's notes go only where the plan says, or else to every new lot" {
  with_server(() => {
    (officer, developer) = (new_street(["U1"]), new_user("dev", "developer"))
    scenes.new_property(officer, "U2", 1)
    _ = added(officer.post("/properties/U1/notes", `{"text":"Key under the pot"}`))
    _ = added(officer.post("/properties/U2/notes", `{"text":"Dog"}`))
    proposed = `{"replaces":[{"lot":"U1","notes_to":"TO"},{"lot":"U2"}],"pipes":[],"lots":[`
      + `{"lot":"N1","address":"1"},{"lot":"N2","address":"2"},{"lot":"N3","address":"3"}]}`
    for stray in ["U2", "U1", "N4"] {
      reply = developer.post("/changes", proposed.replace("TO", stray))
      expect reply.status() == 400 and reply.text_at("code") == "invalid_plan"
    }

    id = added(developer.post("/changes", proposed.replace("TO", "N1")))
    expect officer.post("/changes/{id}/approve", `{}`).status() == 200
    expect notes_of(officer, "N1") == ["Key under the pot", "Dog"]
    for lot in ["N2", "N3"] { expect notes_of(officer, lot) == ["Dog"] }
  })
}

test "a note that several old lots have reaches each of their new lots once" {
  with_server(() => {
    (officer, developer) = (house("OLD", is_occupied: true), new_user("dev", "developer"))
    _ = added(developer.post("/changes", townhouses))
    expect officer.post("/changes/1/approve", `{}`).status() == 200
    of_c = each(`"X"`, `"Y"`, "null")
    proposed = `{"replaces":[{"lot":"A","notes_to":"X"},{"lot":"B","notes_to":"X"},`
      + `{"lot":"C","occupants_to":"X","notes_to":TO}],`
      + `"lots":[{"lot":"X","address":"1"},{"lot":"Y","address":"2"},{"lot":"Z","address":"3"}],`
      + `"pipes":[{"connection_id":1,"ends_at":["X"]},{"connection_id":2,"ends_at":[]}]}`
    _ = added(developer.post("/changes", proposed.replace("TO", of_c)))
    expect officer.post("/changes/2/approve", `{}`).status() == 200
    counts = ["X", "Y", "Z"].map(lot => notes_of(officer, lot).size)
    expect (of_c, counts) is (`"X"`, [1, 0, 0]) | (`"Y"`, [1, 1, 0]) | ("null", [1, 1, 1])
  })
}

test "a split may round a share to zero, and that lot is under the notices but isn't charged" {
  with_server(() => {
    (officer, developer) = (new_street(["F", "X"]), new_user("dev", "developer"))
    pipe = connect(officer, "F=0.02 X=99.98", on: "01-01")
    meter = new_meter(officer, pipe, scenes.new_customer(officer, "Owners corporation"))
    scenes.start_meters(officer, [meter])
    works = added(serve_notice(officer, pipe, "works"))
    thirds = `{"replaces":[{"lot":"F"}],"pipes":[{"connection_id":1,"ends_at":["F1","F2","F3"]}],`
      + `"lots":[{"lot":"F1","address":"1"},{"lot":"F2","address":"2"},{"lot":"F3","address":"3"}]}`
    expect scenes.approve(officer, added(developer.post("/changes", thirds)), "01-01").status()
      == 200

    expect shares_of(officer, pipe) == "F1=0.01 F2=0.01 F3=0.00 X=99.98"
    expect scenes.lines(scenes.read_meter(officer, meter, "04-01", 1_000_000))
      == ["F1 1 100 40", "F2 1 100 40", "X 2 999800 399920"]
    expect column(officer.get("/notices?lot=F3"), "items", "id") == ["{works}"]
    for lot in ["F", "UNKNOWN"] {
      listed = officer.get("/notices?lot={lot}")
      expect listed.status() == 200 and listed.int_at("items.size") == 0
    }
  })
}

// ## Races and failures

test "of two plans for one lot that are approved at once, one takes effect" {
  with_server(() => {
    (officer, developer) = (house("OLD", is_occupied: true), new_user("dev", "developer"))
    _ = added(developer.post("/changes", townhouses))
    _ = added(developer.post("/changes", halving("OLD")))
    ids = each([1, 2], [2, 1])
    statuses = tasks.map_index(2, i => officer.post("/changes/{ids[i]}/approve", `{}`).status())
    expect statuses.sorted() == [200, 409]
    if statuses.find(200) == ids.find(1) { return expect_subdivided(officer) }
    expect shares_of(officer, 1) == "OLD-1=50.00 OLD-2=50.00"
  })
}

fn halving(lot: Str) -> Text {
  template = `{"replaces":[{"lot":"X","occupants_to":"X-1"}],`
    + `"lots":[{"lot":"X-1","address":"Front"},{"lot":"X-2","address":"Rear"}],`
    + `"pipes":[{"connection_id":1,"ends_at":["X-1","X-2"]}]}`
  template.replace("X", lot)
}

test "neighbours on a common meter can be split at once" {
  with_server(() => {
    (officer, developer) = (new_street(["P", "Q"]), new_user("dev", "developer"))
    _ = new_meter(officer, connect(officer, "P=60 Q=40"), 1)
    for lot in ["P", "Q"] { _ = added(developer.post("/changes", halving(lot))) }
    statuses = tasks.map_index(2, i => officer.post("/changes/{i + 1}/approve", `{}`).status())
    expect statuses == [200, 200]
    expect shares_of(officer, 1) == "P-1=30.00 P-2=30.00 Q-1=20.00 Q-2=20.00"
  })
}

test "an occupant or a note that's added during an approval is carried over or refused" {
  with_server(() => {
    (officer, developer) = (house("OLD", is_occupied: true), new_user("dev", "developer"))
    _ = added(developer.post("/changes", townhouses))
    requests = [
      ("/changes/1/approve", `{}`),
      ("/occupants", `{"lot":"OLD","name":"Una","phone":"1"}`),
      ("/properties/OLD/notes", `{"text":"Gate"}`),
    ]
    statuses = tasks.map_index(3, i => officer.post(requests[i].0, requests[i].1).status())
    counts =
      ["occupants", "notes"].map(list => officer.get("/properties/C/{list}").int_at("items.size"))
    expect statuses[0] == 200
    for i in 0..2 { expect (statuses[i + 1], counts[i]) is (201, 2) | (409, 1) }
  })
}

test "a plan that's withdrawn or rejected during its approval is decided once" {
  with_server(() => {
    (officer, developer) = (house("OLD", is_occupied: true), new_user("dev", "developer"))
    _ = added(developer.post("/changes", townhouses))
    (approver, rival_status) = (each(0, 1), each("withdrawn", "rejected"))
    statuses = tasks.map_index(2, i => {
      if i == approver { return officer.post("/changes/1/approve", `{}`).status() }
      if rival_status == "withdrawn" { return developer.post("/changes/1/withdraw", "").status() }
      officer.post("/changes/1/reject", `{"reason":"No easement"}`).status()
    })

    replies = (statuses[approver], statuses[1 - approver])
    status = officer.get("/changes/1").text_at("status")
    expect (replies == (200, 409) and status == "approved")
      or (replies == (409, 204) and status == rival_status)
    if status == "approved" { expect_subdivided(officer) } else { expect_unchanged(officer) }
  })
}

test "a protection that's granted during an approval covers the occupant's new home" {
  with_server(() => {
    (officer, developer) = (house("OLD", is_occupied: true), new_user("dev", "developer"))
    expect officer.delete("/occupants/1/protections/life_support").status() == 204
    notice = added(serve_notice(officer, 1, "disconnection"))
    _ = added(developer.post("/changes", townhouses))
    approver = each(0, 1)
    _ = tasks.map_index(2, i => {
      if i != approver { return grant_protection(officer, 1) }
      expect officer.post("/changes/1/approve", `{}`).status() == 200
    })

    expect covered(officer, 1) == "[1,2]" and notice_state(officer, notice) == "protected_occupant"
  })
}

test "an approval is all or nothing whatever fails, and a retry doesn't repeat it" {
  set_time_limit(5m)
  with_server(() => {
    (officer, developer) = (house("OLD", is_occupied: true), new_user("dev", "developer"))
    _ = added(developer.post("/changes", townhouses))
    retrying = officer.with_header("idempotency-key", "k")
    _ = simulate(() => retrying.post("/changes/1/approve", `{}`))
    is_approved = officer.get("/changes/1").text_at("status") == "approved"
    if is_approved { expect_subdivided(officer) } else { expect_unchanged(officer) }

    expect retrying.post("/changes/1/approve", `{}`).status() == 200
    expect_subdivided(officer)
  })
}
