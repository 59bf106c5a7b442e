import json
import keys
import server/scenarios { wait }
import ./plan { NewLot, NewPipe, OldLot, Pipe }
import ./scenes { added, connect, new_occupant, new_street, new_user, refusal, with_server }

with scenarios
with Keys, keys.KeyChecks = scenes.test_keys()

const renumbering: Str = `{"replaces":[{"lot":"OLD"}],"lots":[{"lot":"NEW","address":"1 Gum St"}],"pipes":[{"connection_id":1,"ends_at":[]}]}`

test "a plan has to fit the register, and its reply doesn't show who lives there" {
  with_server(() => {
    (officer, developer) = (new_street(["OLD", "NEXT"]), new_user("dev", "developer"))
    _ = connect(officer, "OLD=100")
    _ = new_occupant(officer, "OLD", "Tom")
    expect developer.post("/changes", renumbering.replace("NEW", "OLD")).status() == 400
    expect refusal(developer.post("/changes", renumbering.replace("OLD", "X"))) == "lot_not_current"
    expect refusal(developer.post("/changes", renumbering.replace("NEW", "NEXT"))) == "lot_taken"
    expect refusal(developer.post("/changes", renumbering.replace("OLD", "NEXT")))
      == "pipe_elsewhere"
    expect developer.post("/changes", renumbering).status() == 201
    expect officer.post("/changes", renumbering).status() == 403

    _ = connect(officer, "OLD=100")
    expect refusal(developer.post("/changes", renumbering)) == "pipe_missing"
  })
}

test "a plan is withdrawn by its developer or rejected by an officer, once" {
  with_server(() => {
    officer = new_street(["OLD"])
    (developer, rival) = (new_user("dev", "developer"), new_user("rex", "developer"))
    _ = connect(officer, "OLD=100")
    for _ in 0..2 { _ = added(developer.post("/changes", renumbering)) }
    expect officer.get("/changes?status=submitted").int_at("items.size") == 2
    expect rival.get("/changes").int_at("items.size") == 0
    expect rival.get("/changes/1").status() == 404
    expect rival.post("/changes/1/withdraw", "").status() == 404

    why = `{"reason":"No easement"}`
    expect developer.post("/changes/1/withdraw", "").status() == 204
    expect officer.post("/changes/2/reject", why).status() == 204
    expect refusal(officer.post("/changes/1/reject", why)) == "already_decided"
    expect refusal(developer.post("/changes/2/withdraw", "")) == "already_decided"
    rejected = developer.get("/changes/2")
    expect rejected.text_at("reason") == "No easement" and rejected.text_at("decided_by") == "1"
    expect rejected.json_at("plan.replaces") == `[{"lot":"OLD"}]`
  })
}

// Splits lot A, and gives each of the pipe ends a new pipe.
fn sized_plan(lot_count: Size, end_count: Size) -> Text {
  lots = List.filled_by(lot_count, i => NewLot { lot: values.Lot("{i}SP1"), address: "Gum St" })
  json.encode(Plan {
    replaces: [OldLot { lot: "A" }],
    lots,
    pipes: [Pipe { connection_id: 1, ends_at: [] }],
    new_pipes: List.filled_by(end_count, i => {
      NewPipe { location: "Lane", ends_at: [lots[i % lot_count].lot] }
    }),
  })
}

test "a plan may have 500 new lots and 2,000 pipe ends, and no more" {
  with_server(() => {
    _ = scenes.house()
    developer = new_user("dev", "developer")
    expect developer.post("/changes", sized_plan(500, 2000)).status() == 201
    for too_large in [sized_plan(501, 2000), sized_plan(500, 2001)] {
      reply = developer.post("/changes", too_large)
      expect reply.status() == 400 and reply.text_at("code") == "invalid_plan"
    }
  })
}

test "a developer's plans are limited for each day" {
  set_time_limit(120s)
  with_server(() => {
    (officer, developer) = (new_street(["OLD"]), new_user("dev", "developer"))
    _ = connect(officer, "OLD=100")
    for _ in 0..200 { _ = added(developer.post("/changes", renumbering)) }
    expect developer.post("/changes", renumbering).status() == 429
    wait(25h)
    expect developer.post("/changes", renumbering).status() == 201
  })
}
