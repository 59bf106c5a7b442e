import keys
import server/scenarios
import ./scenes {
  added, column, connect, grant_protection, new_customer, new_meter, new_occupant, new_street,
  new_user, serve_notice, with_server,
}

with scenarios
with Keys, keys.KeyChecks = scenes.test_keys()

test "a crew sees everyone below a connection, and nobody beside it" {
  with_server(() => {
    (officer, crew) = (new_street(["A", "B", "C"]), new_user("cam", "crew"))
    common = connect(officer, "A=50 B=50")
    (to_a, to_b) = (connect(officer, "A=100", common), connect(officer, "B=100", common))
    _ = new_meter(officer, connect(officer, "C=100"), 3)
    _ = new_meter(officer, common, new_customer(officer, "Owners corporation"))
    _ = new_meter(officer, to_a, 1)
    grant_protection(officer, new_occupant(officer, "A", "Tom"))
    _ = new_occupant(officer, "B", "Una")
    _ = added(officer.post("/properties/B/notes", `{"text":"Dog"}`))
    _ = added(serve_notice(officer, common, "works"))

    whole = crew.get("/connections/{common}/impact")
    expect column(whole, "properties", "customer.name") == ["Owner of A", "Owner of B"]
    expect column(whole, "properties", "occupants.0.name") == ["Tom", "Una"]
    expect column(whole, "properties", "occupants.0.needs_life_support") == ["true", "false"]
    expect column(whole, "meters", "customer.name") == ["Owners corporation", "Owner of A"]
    expect whole.json_at("is_protected") == "true" and column(whole, "notices", "kind") == ["works"]

    branch = crew.get("/connections/{to_b}/impact")
    expect column(branch, "properties", "lot") == ["B"] and branch.int_at("meters.size") == 0
    expect branch.json_at("access_notes") == `[{"text":"Dog","lots":["B"]}]`
    expect branch.json_at("is_protected") == "false"
    expect crew.get("/connections/99/impact").status() == 404
  })
}

test "only a pipe that's neither above nor below the closed one counts as another supply" {
  with_server(() => {
    officer = new_street(["A", "B"])
    common = connect(officer, "A=50 B=50")
    to_a = connect(officer, "A=100", fed_by: common)
    spare = connect(officer, "B=100")
    answers = [common, to_a, spare].map(pipe => {
      column(officer.get("/connections/{pipe}/impact"), "properties", "has_other_supply").join(" ")
    })

    expect answers == ["false true", "false", "true"]
  })
}

test "a crew isn't told the private grounds for a protection" {
  with_server(() => {
    (officer, crew) = (new_street(["A"]), new_user("cam", "crew"))
    pipe = connect(officer, "A=100")
    grant_protection(officer, new_occupant(officer, "A", "Tom"), "family_violence")
    reply = crew.get("/connections/{pipe}/impact")
    expect reply.json_at("is_protected") == "true" and not reply.contains("violence")
    expect reply.json_at("properties.0.occupants.0.needs_life_support") == "false"
    expect crew.get("/occupants/1/protections").status() == 403
  })
}
