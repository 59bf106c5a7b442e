// Helpers for tests that run the real server beside an empty database.
import json
import keys { FakeKeys }
import server/db { Schema }
import server/scenarios { Reply, TestClient, as_user }
import server/test_db
import ./database
import ./main

const admin_token: Str = "the admin's token for tests"

// The test database accepts any client, so its password is empty.
pub fn test_keys() -> FakeKeys {
  FakeKeys.with_keys([("DATABASE_URL", "".bytes), ("ADMIN_TOKEN", admin_token.bytes)])
}

pub fn with_server(scene: fn()) { test_db.run(main.main, database.Migrations.steps, scene) }

fn with_token(name: Str, token: Str) -> TestClient {
  as_user(name).with_header("authorization", "Bearer {token}")
}

pub fn admin() -> TestClient { with_token("admin", admin_token) }

// Returns the id of what a request has added.
pub fn added(reply: Reply) -> Int {
  expect reply.status() == 201
  reply.int_at("id")
}

pub fn new_user(name: Str, role: Str) -> TestClient {
  id = added(admin().post("/accounts", json.object().put("name", name).put("role", role).finish()))
  with_token(name, admin().post("/accounts/{id}/token", "").text_at("token"))
}

// Returns the code with which the register refused a request.
pub fn refusal(reply: Reply) -> Text {
  expect reply.status() == 409
  reply.text_at("code")
}

pub fn new_customer(officer: TestClient, name: Str) -> Int {
  body = json.object().put("name", name).put("phone", "07 5550 0000")
  added(officer.post("/customers", body.finish()))
}

pub fn new_property(officer: TestClient, lot: Str, customer_id: Int) {
  body = json.object().put("lot", lot).put("address", "{lot} Wattle St")
  expect officer.post("/properties", body.put("customer_id", customer_id).finish()).status() == 201
}

// Days are written like "03-31", and are in 2026. A scene begins on 2027-03-01.
pub fn dated(path: Str, on: Str?) -> Text {
  if on is some(day) { "{path}?on=2026-{day}" } else { path }
}

pub fn sell(officer: TestClient, lot: Str, buyer_id: Int, on: Str? = none) -> Reply {
  body = json.object().put("address", "Sold").put("customer_id", buyer_id)
  officer.put(dated("/properties/{lot}", on), body.finish())
}

pub fn add_note(officer: TestClient, lot: Str, text: Str) -> Reply {
  officer.post("/properties/{lot}/notes", json.object().put("text", text).finish())
}

// Registers the lots to customers 1, 2 and so on, and returns the officer who did it.
pub fn new_street(lots: [Str]) -> TestClient {
  officer = new_user("olive", "officer")
  for lot in lots {
    new_property(officer, lot, new_customer(officer, "Owner of {lot}"))
  }

  officer
}

// Shares are written like "A=60 B=40", or with `ends_here` like "A=60:false B=40".
fn shares_json(shares: Str) -> Text {
  items = shares.words().map(share => {
    `{"lot":"` + share.replace(":", `,"ends_here":`).replace("=", `","percent":`) + "}"
  })

  "[{items.join(",")}]"
}

pub fn connect(officer: TestClient, shares: Str, fed_by: Int? = none, on: Str? = none) -> Int {
  added(try_connect(officer, shares, fed_by, on))
}

pub fn try_connect(officer: TestClient, shares: Str, fed_by: Int?, on: Str?) -> Reply {
  fields = `"location":"Front fence","fed_by":` + json.encode(fed_by)
  officer.post(dated("/connections", on), "\{{fields},\"shares\":{shares_json(shares)}}")
}

pub fn share_out(officer: TestClient, connection_id: Int, shares: Str, on: Str? = none) -> Reply {
  path = dated("/connections/{connection_id}/shares", on)
  officer.put(path, `{"shares":` + shares_json(shares) + "}")
}

// Returns one field of each item of a list in the reply.
pub fn column(reply: Reply, list: Str, field: Str) -> List<Text> {
  List.filled_by(reply.int_at("{list}.size"), i => reply.text_at("{list}.{i}.{field}"))
}

// Returns the items of a list as JSON, fetching a few at a time.
pub fn every_item(officer: TestClient, path: Str, limit: Int = 2) -> List<Text> {
  var items = List<Text>(), after = ""
  loop {
    page = officer.get("{path}?limit={limit}&after={after}")
    for i in 0..page.int_at("items.size") { items.push(page.json_at("items.{i}")) }
    after = json.parse(page.body).at("next").opt_text() else return items
  }
}

pub fn shares_of(officer: TestClient, connection_id: Int) -> Text {
  reply = officer.get("/connections/{connection_id}/shares")
  (lots, percents) = (column(reply, "shares", "lot"), column(reply, "shares", "percent"))
  List.filled_by(lots.size, i => "{lots[i]}={percents[i]}").join(" ")
}

pub fn ends_of(officer: TestClient, connection_id: Int) -> Text {
  column(officer.get("/connections/{connection_id}/shares"), "shares", "ends_here").join(" ")
}

pub fn new_meter(officer: TestClient, connection_id: Int, customer_id: Int) -> Int {
  added(fit_meter(officer, connection_id, customer_id))
}

pub fn fit_meter(officer: TestClient, connection_id: Int, customer_id: Int) -> Reply {
  body = json.object().put("serial", "M{connection_id}").put("customer_id", customer_id)
  officer.post("/connections/{connection_id}/meters", body.finish())
}

pub fn give_meter(officer: TestClient, id: Int, customer_id: Int) {
  expect assign_meter(officer, id, customer_id).status() == 204
}

pub fn assign_meter(officer: TestClient, id: Int, customer_id: Int) -> Reply {
  officer.put("/meters/{id}/customer", json.object().put("customer_id", customer_id).finish())
}

// Describes a connection's first meter, as "customer 2" or "retired".
pub fn meter_of(officer: TestClient, connection_id: Int) -> Text {
  reply = officer.get("/connections/{connection_id}/meters")
  if reply.json_at("items.0.is_active") == "false" { return "retired" }
  "customer {reply.int_at("items.0.customer_id")}"
}

pub fn retire_meter(officer: TestClient, id: Int, on: Str? = none) -> Reply {
  officer.post(dated("/meters/{id}/retire", on), "")
}

pub fn read_meter(officer: TestClient, id: Int, day: Str, litres: Int) -> Reply {
  body = json.object().put("read_on", "2026-{day}").put("litres", litres).put("price", 4)
  officer.post("/meters/{id}/readings", body.finish())
}

// Puts the meters in service with a reading of 0 on 1 January, in the order given.
pub fn start_meters(officer: TestClient, ids: [Int]) {
  for id in ids { _ = added(read_meter(officer, id, "01-01", 0)) }
}

pub fn withdraw(officer: TestClient, reading_id: Int) -> Reply {
  officer.post("/readings/{reading_id}/withdraw", "")
}

// Returns the lot, the customer, the litres and the cents of each charge, like "A 1 5000 2000".
pub fn lines(reply: Reply, list: Str = "charges") -> List<Text> {
  List.filled_by(reply.int_at("{list}.size"), i => {
    ["lot", "customer_id", "litres", "cents"]
      .map(field => reply.text_at("{list}.{i}.{field}"))
      .join(" ")
  })
}

fn occupant_json(lot: Str, name: Str) -> Text {
  json.object().put("lot", lot).put("name", name).put("phone", "0491 570 006").finish()
}

pub fn new_occupant(officer: TestClient, lot: Str, name: Str) -> Int {
  added(move_in(officer, lot, name))
}

pub fn move_in(officer: TestClient, lot: Str, name: Str) -> Reply {
  officer.post("/occupants", occupant_json(lot, name))
}

pub fn move(officer: TestClient, occupant_id: Int, lot: Str) -> Reply {
  officer.put("/occupants/{occupant_id}", occupant_json(lot, "Tom"))
}

pub fn grant_protection(officer: TestClient, occupant_id: Int, ground: Str = "life_support") {
  expect protect(officer, occupant_id, ground).status() == 204
}

pub fn protect(officer: TestClient, occupant_id: Int, ground: Str) -> Reply {
  officer.put("/occupants/{occupant_id}/protections/{ground}", "")
}

pub fn covered(officer: TestClient, occupant_id: Int) -> Text {
  officer.get("/occupants/{occupant_id}/protections").json_at("covered_connections")
}

pub fn serve_notice(officer: TestClient, connection_id: Int, kind: Str) -> Reply {
  body = json.object().put("kind", kind).put("reason", "As advised").put("shutoff_on", "2027-04-01")
  officer.post("/connections/{connection_id}/notices", body.finish())
}

// Returns a notice's status, or if that's "cancelled", the reason.
pub fn notice_state(client: TestClient, id: Int) -> Text {
  reply = client.get("/notices/{id}")
  reply.text_at(if reply.text_at("status") == "cancelled" { "cancellation" } else { "status" })
}

// ## The house

// The customers of a scene that starts from `house`.
pub const ann = 1
pub const bob = 2
pub const cy = 3

// Registers Ann's house, and returns the officer who did it. It has been alone on connection 1
// since 1 January, and meter 1 is hers. If it `is_occupied`, Tom lives there on life support as
// occupant 1, and its access note is "Dog". If it `is_read`, reading 1 is of 0 on that day.
pub fn house(lot: Str = "A", is_occupied: Bool = false, is_read: Bool = false) -> TestClient {
  officer = new_street([lot])
  for name in ["Bob", "Cy"] { _ = new_customer(officer, name) }
  _ = new_meter(officer, connect(officer, "{lot}=100", on: "01-01"), ann)
  if is_occupied {
    grant_protection(officer, new_occupant(officer, lot, "Tom"))
    _ = added(add_note(officer, lot, "Dog"))
  }

  if is_read { start_meters(officer, [1]) }
  officer
}

// Takes the house through README.md's example as far as its plan, which is change 1. Connection 1
// will end at `ends_at`.
pub fn house_with_plan(ends_at: [Str] = ["1SP678", "2SP678"]) -> TestClient {
  officer = house("12RP345", is_occupied: true)
  proposed = `{"replaces":[{"lot":"12RP345","occupants_to":"3SP678"}],`
    + `"lots":[{"lot":"1SP678","address":"1/5 Gum St"},{"lot":"2SP678","address":"2/5 Gum St"},`
    + `{"lot":"3SP678","address":"3/5 Gum St","entitlement":2}],`
    + `"pipes":[{"connection_id":1,"ends_at":ENDS}],`
    + `"new_pipes":[{"location":"Driveway","fed_by":1,"ends_at":["3SP678"]}]}`
  ends = json.encode(ends_at.map(lot => "{lot}"))
  _ = added(new_user("dev", "developer").post("/changes", proposed.replace("ENDS", ends)))
  officer
}

pub fn approve(officer: TestClient, change_id: Int, on: Str? = none) -> Reply {
  officer.post(dated("/changes/{change_id}/approve", on), `{}`)
}

// Approves that plan too. Connection 1 is then the common pipe, and connection 2 is the driveway's.
pub fn townhouses(ends_at: [Str] = ["1SP678", "2SP678"], on: Str? = none) -> TestClient {
  officer = house_with_plan(ends_at)
  expect approve(officer, 1, on).status() == 200
  officer
}
