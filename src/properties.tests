import keys
import server/scenarios
import ./scenes { new_customer, new_property, new_user, added, refusal, with_server }

with scenarios
with Keys, keys.KeyChecks = scenes.test_keys()

test "an officer registers a property, finds it by its address and records its sale" {
  with_server(() => {
    officer = new_user("olive", "officer")
    new_property(officer, "12RP1", new_customer(officer, "Ann"))
    new_property(officer, "13RP1", new_customer(officer, "Bo"))
    found = officer.get("/properties?address=13rp1+wattle")
    expect found.int_at("items.size") == 1 and found.text_at("items.0.lot") == "13RP1"

    expect officer.put("/properties/12RP1", `{"address":"1 Gum St","customer_id":2}`).status()
      == 204
    expect officer.get("/properties/12RP1").body
      == `{"lot":"12RP1","address":"1 Gum St","customer_id":2,"held_since":"2027-03-01",`
        + `"is_retired":false}`
    expect officer.put("/customers/2", `{"name":"Bo Li","phone":"07 5550 1234"}`).status() == 204
    expect officer.get("/customers/2").body == `{"id":2,"name":"Bo Li","phone":"07 5550 1234"}`
  })
}

test "a property shows the date of the sale or the plan that gave it to its customer, or null" {
  with_server(() => {
    officer = scenes.townhouses(on: "02-01")
    expect scenes.sell(officer, "2SP678", scenes.bob, "03-02").status() == 204
    listed = officer.get("/properties")
    expect listed.json_at("items.0")
      == `{"lot":"12RP345","address":"12RP345 Wattle St","customer_id":1,"held_since":null,`
        + `"is_retired":true,"retired_by_change":1}`
    expect [1, 2].map(i => listed.text_at("items.{i}.held_since")) == ["2026-02-01", "2026-03-02"]
    for i, lot in scenes.column(listed, "items", "lot") {
      expect officer.get("/properties/{lot}").body == listed.json_at("items.{i}")
    }
  })
}

test "a retired lot can't be sold, or get a new address or a note" {
  with_server(() => {
    officer = scenes.townhouses()
    for reply in [
      scenes.sell(officer, "12RP345", scenes.bob),
      scenes.sell(officer, "12RP345", scenes.ann),
      officer.post("/properties/12RP345/notes", `{"text":"Gate"}`),
    ] {
      expect refusal(reply) == "lot_not_current" and reply.text_at("field") == "12RP345"
    }
  })
}

test "a lot is registered once, in one spelling, to a known customer" {
  with_server(() => {
    officer = new_user("olive", "officer")
    new_property(officer, "12RP1", new_customer(officer, "Ann"))
    body = `{"lot":"12RP1","address":"1 Gum St","customer_id":1}`
    expect refusal(officer.post("/properties", body)) == "lot_taken"
    expect officer.post("/properties", body.replace("RP", "rp")).status() == 400
    expect refusal(officer.post("/properties", `{"lot":"A","address":"a","customer_id":9}`))
      == "unknown_customer"
  })
}

test "an access note is kept until it's removed" {
  with_server(() => {
    officer = new_user("olive", "officer")
    new_property(officer, "12RP1", new_customer(officer, "Ann"))
    id = added(officer.post("/properties/12RP1/notes", `{"text":"Dog in the yard"}`))
    expect officer.get("/properties/12RP1/notes").text_at("items.0.text") == "Dog in the yard"
    expect officer.delete("/notes/{id}").status() == 204
    expect officer.get("/properties/12RP1/notes").int_at("items.size") == 0
    expect officer.post("/properties/99RP1/notes", `{"text":"Gate"}`).status() == 404
  })
}
