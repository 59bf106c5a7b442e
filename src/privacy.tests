// Checks that what a developer or a crew is sent doesn't depend on what they mustn't learn.
import keys
import server/db
import server/scenarios { Reply, TestClient }
import server/test_db
import server/two_worlds
import ./scenes {
  added, connect, grant_protection, new_meter, new_occupant, new_street, new_user, serve_notice,
  with_server,
}

with scenarios
with Keys, keys.KeyChecks = scenes.test_keys()

// A write to one of these is refused before its handler runs, as access.tests and accounts.tests
// show.
const closed_routes: List<Text> = [
  "POST /accounts",
  "POST /accounts/:id/token",
  "DELETE /accounts/:id/token",
  "POST /changes/:id/approve",
  "POST /changes/:id/reject",
  "POST /connections",
  "PUT /connections/:id/shares",
  "POST /customers",
  "PUT /customers/:id",
  "POST /connections/:id/meters",
  "PUT /meters/:id/customer",
  "POST /meters/:id/retire",
  "POST /meters/:id/readings",
  "POST /readings/:id/withdraw",
  "POST /connections/:id/notices",
  "POST /notices/:id/cancel",
  "POST /occupants",
  "PUT /occupants/:id",
  "DELETE /occupants/:id",
  "PUT /occupants/:id/protections/:ground",
  "DELETE /occupants/:id/protections/:ground",
  "POST /properties",
  "PUT /properties/:lot",
  "POST /properties/:lot/notes",
  "DELETE /notes/:id",
]

data Street { officer: TestClient, developer: TestClient, crew: TestClient }

// Lots A and B have a metered connection each, with a disconnection notice. Occupant 1 lives in B.
fn street() -> Street {
  officer = new_street(["A", "B"])
  for lot in ["A", "B"] {
    pipe = connect(officer, "{lot}=100")
    _ = new_meter(officer, pipe, 1)
    _ = added(serve_notice(officer, pipe, "disconnection"))
  }

  _ = new_occupant(officer, "B", "Tom")
  Street { officer, developer: new_user("dev", "developer"), crew: new_user("cam", "crew") }
}

// Whether each of these could be approved depends on who lives in A, or who holds it.
const probing_plans: List<Text> = [
  `{"replaces":[{"lot":"A"}],"lots":[{"lot":"X","address":"Dry"}],`
    + `"pipes":[{"connection_id":1,"ends_at":[]}]}`,
  `{"replaces":[{"lot":"A"}],"lots":[{"lot":"X","address":"Front"},{"lot":"Y","address":"Rear"}],`
    + `"pipes":[{"connection_id":1,"ends_at":["X","Y"]}]}`,
  `{"replaces":[{"lot":"A"},{"lot":"B"}],"lots":[{"lot":"X","address":"Merged"}],`
    + `"pipes":[{"connection_id":1,"ends_at":["X"]},{"connection_id":2,"ends_at":[]}]}`,
]

test "a developer can't tell who lives in a lot, who holds it or who pays for its water" {
  set_time_limit(5m)
  two_worlds.run(with_server, worlds => {
    Street { officer, developer, .. } = street()
    _ = worlds.secretly(owner: officer, outsiders: [developer], () => {
      buyer = scenes.new_customer(officer, "Bo")
      expect officer.put("/meters/2/customer", "\{\"customer_id\":{buyer}}").status() == 204
      expect officer.put("/properties/A", `{"address":"A Wattle St","customer_id":2}`).status()
        == 204
      moved_in = scenes.move_in(officer, "A", "Una")
      grant_protection(officer, added(moved_in))
      moved_in
    })

    for proposed in probing_plans { _ = added(developer.post("/changes", proposed)) }
    _ = developer.get("/connections?lot=A")
    expect developer.post("/changes/1/withdraw", "").status() == 204
    expect developer.post("/notices/1/finish", "").status() == 403
    choices = `{"lots":[{"lot":"X","customer_id":1}]}`
    expect officer.post("/changes/3/approve", choices).status() == 200
    worlds.also_get(["/connections?lot=X", "/changes?status=approved", "/changes?limit=1"])
  }, except: closed_routes)
}

test "a developer can't tell what another's plan says" {
  set_time_limit(5m)
  two_worlds.run(with_server, worlds => {
    (developer, rival) = (street().developer, new_user("rex", "developer"))
    _ = worlds.secretly_either(
      owner: rival,
      outsiders: [developer],
      () => rival.post("/changes", probing_plans[1]),
      () => rival.post("/changes", probing_plans[2].replace("X", "Z")),
    )
    for proposed in probing_plans { _ = added(developer.post("/changes", proposed)) }
  }, except: closed_routes)
}

test "a crew can't tell one private ground from another, or how many someone has" {
  set_time_limit(5m)
  two_worlds.run(with_server, worlds => {
    Street { officer, crew, .. } = street()
    for lot in ["A", "B"] { _ = new_occupant(officer, lot, "Tom") }
    _ = worlds.secretly_either(
      owner: officer,
      outsiders: [crew],
      () => protect(officer, ["hardship", "hardship", "life_support"]),
      () => protect(officer, [
        "family_violence",
        "medical family_violence",
        "medical life_support",
      ]),
    )
    expect crew.get("/connections/2/impact").json_at("is_protected") == "true"
    works = added(serve_notice(officer, 2, "works"))
    expect crew.post("/notices/{works}/finish", "").status() == 204
    worlds.also_get(["/notices?lot=B", "/notices?status=cancelled"])
  }, except: closed_routes)
}

// Gives occupants 1, 2 and so on their grounds.
fn protect(officer: TestClient, grounds: [Str]) -> Reply {
  for i, own in grounds {
    for ground in own.words() { grant_protection(officer, i + 1, ground) }
  }

  officer.get("/occupants/1/protections")
}

// The tests above compare two states of the register. This holds for any, since Postgres refuses a
// statement that so much as names a table that it may not read, or a column that isn't there.
test "a developer's requests are answered without reading anything about people" {
  with_server(() => {
    Street { officer, developer, .. } = street()
    with db.Pool = db.new_pool(), db.Db = test_db.of_scene() {
      db.transaction(tx => {
        tx.execute("""
          revoke all on customer, occupant, protection, meter, notice, access_note from current_user
          """)
        tx.execute("alter table property rename customer_id to hidden")
      })
    }

    expect officer.get("/customers/1").status() == 500
    for proposed in probing_plans { _ = added(developer.post("/changes", proposed)) }
    expect scenes.refusal(developer.post("/changes", probing_plans[0].replace("X", "B")))
      == "lot_taken"
    expect developer.post("/changes/1/withdraw", "").status() == 204
    for path in [
      "/changes", "/changes?status=submitted", "/changes/2", "/connections", "/connections?lot=A",
    ] {
      expect developer.get(path).status() == 200
    }
  })
}
