import server/access_test { Customer }
import server/scenarios { TestClient, anonymous }
import ./scenes { added, new_user, with_server }

with scenarios
with Keys, keys.KeyChecks = scenes.test_keys()

const for_officers: List<Text> = [
  "/customers/*",
  "/properties/*",
  "/notes/*",
  "/occupants/*",
  "/meters/*",
  "/readings/*",
  "POST /connections",
  "/connections/:id/shares",
  "/connections/:id/meters",
  "/connections/:id/notices",
  "/notices/:id/cancel",
  "/changes/:id/preview",
  "/changes/:id/approve",
  "/changes/:id/reject",
]

const for_crews: List<Text> = ["/connections/:id/impact", "GET /notices/*", "/notices/:id/finish"]

fn submit_plan(developer: TestClient, lot: Str, address: Str) -> Int {
  template = `{"replaces":[{"lot":"LOT"}],"lots":[{"lot":"LOT-1","address":"PLACE"}],"pipes":[]}`
  added(developer.post("/changes", template.replace("LOT", lot).replace("PLACE", address)))
}

fn set_up_developer(name: Str) -> Customer {
  developer = new_user(name, "developer")
  (officer, crew) = (new_user("officer for {name}", "officer"), new_user("crew for {name}", "crew"))
  lot = name.upper_ascii()
  scenes.new_property(officer, lot, scenes.new_customer(officer, name))
  for _ in 0..2 { _ = submit_plan(developer, lot, "{name} Street") }
  _ = developer.get("/changes?after={developer.get("/changes?limit=1").text_at("next")}")

  // The search needs an example of each request that it can't work out for itself.
  home = "{lot}-HOME"
  scenes.new_property(officer, home, 1)
  _ = scenes.connect(officer, "{home}=100")
  expect scenes.move(officer, scenes.new_occupant(officer, home, name), home).status() == 204
  Customer {
    people: [developer],
    staff: [officer, crew],
    staff_only: for_officers + for_crews,
    refused: (for_officers + ["POST /changes/*"]).map(route => (crew, route)),
  }
}

// This finds each route by itself, including any that's added later.
test "developers are kept apart, and each role is kept to its own routes" {
  set_time_limit(5m)
  access_test.run(with_server, set_up_developer, [
    :shared("GET /connections"),
    :shared_input("POST /changes", "lot"),  // No lot is a developer's own. The officer judges that.
    :untested("/accounts/*"),  // These are the administrator's, and accounts.tests tries each role.
  ])
}

test "a stranger can't read the pipes, and a crew can't read a plan" {
  with_server(() => {
    crew = set_up_developer("dev").staff[1]
    expect anonymous().get("/connections").status() == 401
    expect crew.get("/changes/1").status() == 404 and crew.get("/changes").int_at("items.size") == 0
  })
}
