import keys
import random
import sim
import server/scenarios
import ./draws { pick, some_of }
import ./model
import ./scenes {
  added, column, connect, grant_protection, new_customer, new_meter, new_occupant, new_street,
  new_user, serve_notice, with_server,
}
import ./trials

with scenarios
with Keys, keys.KeyChecks = scenes.test_keys()

test "a crew sees everyone below a connection, and nobody beside it" {
  with_server(() => {
    (officer, crew) = (new_street(["A", "B", "C"]), new_user("cam", "crew"))
    common = connect(officer, "A=50 B=50")
    (to_a, to_b) = (connect(officer, "A=100", common), connect(officer, "B=100", common))
    _ = new_meter(officer, connect(officer, "C=100"), 3)
    _ = new_meter(officer, common, new_customer(officer, "Owners corporation"))
    _ = new_meter(officer, to_a, 1)
    grant_protection(officer, new_occupant(officer, "A", "Tom"))
    _ = new_occupant(officer, "B", "Una")
    _ = added(officer.post("/properties/B/notes", `{"text":"Dog"}`))
    _ = added(serve_notice(officer, common, "works"))

    whole = crew.get("/connections/{common}/impact")
    expect column(whole, "properties", "customer.name") == ["Owner of A", "Owner of B"]
    expect column(whole, "properties", "occupants.0.name") == ["Tom", "Una"]
    expect column(whole, "properties", "occupants.0.needs_life_support") == ["true", "false"]
    expect column(whole, "meters", "customer.name") == ["Owners corporation", "Owner of A"]
    expect whole.json_at("is_protected") == "true" and column(whole, "notices", "kind") == ["works"]

    branch = crew.get("/connections/{to_b}/impact")
    expect column(branch, "properties", "lot") == ["B"] and branch.int_at("meters.size") == 0
    expect branch.json_at("access_notes") == `[{"text":"Dog","lots":["B"]}]`
    expect branch.json_at("is_protected") == "false"
    expect crew.get("/connections/99/impact").status() == 404
  })
}

test "a feeder that only reaches a lot through the closed pipe isn't another supply" {
  with_server(() => {
    officer = new_street(["A", "B"])
    common = connect(officer, "A=50 B=50")
    to_a = connect(officer, "A=100", fed_by: common)
    spare = connect(officer, "B=100")
    answers = [common, to_a, spare].map(pipe => {
      column(officer.get("/connections/{pipe}/impact"), "properties", "has_other_supply").join(" ")
    })

    expect answers == ["false true", "false", "true"]
  })
}

test "a feeder that ends at a lot is another supply, and keeps the lot when its branch is capped" {
  with_server(() => {
    officer = scenes.townhouses(ends_at: ["1SP678", "2SP678", "3SP678"])
    answers = [1, 2].map(pipe => {
      column(officer.get("/connections/{pipe}/impact"), "properties", "has_other_supply").join(" ")
    })

    expect answers == ["false false false", "true"]
    expect scenes.share_out(officer, 2, "").status() == 204
    expect scenes.shares_of(officer, 1) == "1SP678=25.00 2SP678=25.00 3SP678=50.00"
  })
}

// Returns `has_other_supply` in each connection's impact, where each supplies one lot.
fn other_supplies(client: scenarios.TestClient, pipes: [Int]) -> Text {
  pipes
    .map(id => client.get("/connections/{id}/impact").json_at("properties.0.has_other_supply"))
    .join(" ")
}

test "a pipe isn't another supply while a notice stands on it, whatever its date" {
  with_server(() => {
    (officer, crew) = (new_street(["A"]), new_user("cam", "crew"))
    pipes = [connect(officer, "A=100"), connect(officer, "A=100")]
    grant_protection(officer, new_occupant(officer, "A", "Tom"))
    for (day, ending) in [("2027-02-28", "finish"), ("2027-04-01", "cancel")] {
      body = `{"kind":"works","reason":"Leak","shutoff_on":"DAY"}`.replace("DAY", day)
      id = added(officer.post("/connections/2/notices", body))
      expect other_supplies(crew, pipes) == "false true"
      expect officer.post("/notices/{id}/{ending}", "").status() == 204
      expect other_supplies(crew, pipes) == "true true"
    }
  })
}

test "nor is a branch while a notice stands on its feeder" {
  with_server(() => {
    officer = new_street(["A"])
    (own, feeder) = (connect(officer, "A=100"), connect(officer, "A=100"))
    branch = connect(officer, "A=100", feeder)
    _ = added(serve_notice(officer, feeder, "disconnection"))
    expect other_supplies(officer, [own, feeder, branch]) == "false true true"
  })
}

test "a crew isn't told the private grounds for a protection" {
  with_server(() => {
    (officer, crew) = (new_street(["A"]), new_user("cam", "crew"))
    pipe = connect(officer, "A=100")
    grant_protection(officer, new_occupant(officer, "A", "Tom"), "family_violence")
    reply = crew.get("/connections/{pipe}/impact")
    expect reply.json_at("is_protected") == "true" and not reply.contains("violence")
    expect reply.json_at("properties.0.occupants.0.needs_life_support") == "false"
    expect crew.get("/occupants/1/protections").status() == 403
  })
}

test "a crew gets each address, phone number and date as it was recorded" {
  with_server(() => {
    (officer, crew) = (new_user("olive", "officer"), new_user("cam", "crew"))
    holder = added(officer.post("/customers", `{"name":"Ann","phone":"07 5550 0001"}`))
    agent = added(officer.post("/customers", `{"name":"Bo","phone":"07 5550 0002"}`))
    scenes.new_property(officer, "A", holder)
    pipe = connect(officer, "A=100")
    _ = new_meter(officer, pipe, agent)
    _ = new_occupant(officer, "A", "Tom")
    _ = added(serve_notice(officer, pipe, "works"))

    reply = crew.get("/connections/{pipe}/impact")
    expect reply.text_at("connection.location") == "Front fence"
    expect reply.text_at("properties.0.address") == "A Wattle St"
    expect reply.json_at("properties.0.customer") == `{"name":"Ann","phone":"07 5550 0001"}`
    expect reply.text_at("properties.0.occupants.0.phone") == "0491 570 006"
    expect reply.json_at("meters.0.customer") == `{"name":"Bo","phone":"07 5550 0002"}`
    expect reply.text_at("notices.0.reason") == "As advised"
    expect reply.text_at("notices.0.shutoff_on") == "2027-04-01"
  })
}

// This has deeper networks than the histories in main.tests, and asks about every pipe in them.
test "a crew is told of another supply exactly if water would still come" (seed: sim.Seed) {
  set_time_limit(5m)
  with_server(() => {
    (officer, crew) = (new_street(["A", "B"]), new_user("cam", "crew"))
    var rng = random.new(u64(seed)), pipes = List<Int>()
    for _ in 0..6 {
      fed_by = pipes.get(rng.below(pipes.size + 1))
      pipes.push(connect(officer, "A=50 B=50", fed_by))
    }

    // A branch has taken both ends from its feeder, so some are put back.
    for id in some_of(edit rng, pipes) {
      expect scenes.share_out(officer, id, "A=50 B=50:true").status() == 204
    }

    for _ in 0..4 {
      kind = pick(edit rng, ["works", "disconnection"])
      id = scenes.added(scenes.serve_notice(officer, pick(edit rng, pipes), kind))
      if ["finish", "cancel"].get(rng.below(5)) is some(ending) {
        expect officer.post("/notices/{id}/{ending}", "").status() == 204
      }

      register = model.stored()
      for closed in pipes { trials.check_impact(crew, register, closed) }
    }
  })
}
