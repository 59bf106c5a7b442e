// Tries one step of a random history on the server, and compares its reply and its rows with the
// models'.
import json
import random { Rng }
import sql
import server/scenarios { Reply, TestClient }
import server/test_db
import ./draws { any_choices, any_plan, any_request }
import ./everyday
import ./ledger { Ledger, january }
import ./model { Register }
import ./reassign
import ./scenes { column }

// A dated history sends a request for one of its days, and `past` says whether that's in order.
pub data Dating { past: read Ledger, day: Int }

fn expect_refused(reply: Reply, code: Str, before: Register) {
  expect scenes.refusal(reply) == code
  model.expect_stored(before)
}

pub fn texts(query: Sql) -> List<Text> {
  test_db.rows(query).map(row => row[0] else panic("the column isn't null"))
}

// ## Everyday requests

// Returns the reply, or none if the request was rightly refused.
pub fn try_request(
  officer: TestClient,
  request: everyday.Request,
  dating: Dating? = none,
) -> Reply? {
  before = model.stored()
  reply = everyday.send(request, officer, dating.map(when => january(when.day)))
  new_id = if reply.status() == 201 { reply.int_at("id") } else { 0 }
  after = everyday.expected_after(request, before, new_id) else {
    expect reply.status() == 409
    model.expect_stored(before)
    return none
  }

  if dating is some(when) and when.past.refusal(request, after, when.day) is some(code) {
    expect_refused(reply, code, before)
    return none
  }

  expect reply.status() is 201 | 204
  check_step(before, after)
  reply
}

pub fn try_any_request(edit rng: Rng, officer: TestClient, draws: Int) {
  request = any_request(edit rng, model.stored(), draws) else return
  _ = try_request(officer, request)
}

// ## Plans

// `work_out` is proved, so this checks what the server gives it, and does with its answer. Returns
// whether the plan was approved.
pub fn try_any_plan(
  edit rng: Rng,
  officer: TestClient,
  developer: TestClient,
  step: Int,
  dating: Dating? = none,
) -> Bool {
  before = model.stored()
  proposed = any_plan(edit rng, before, step)
  touched = before.site_of(proposed)
  choices = any_choices(edit rng, touched, proposed)
  next_id = next_connection_id()
  id = scenes.added(developer.post("/changes", json.encode(proposed)))
  on = dating.map(when => january(when.day))
  reply = officer.post(scenes.dated("/changes/{id}/approve", on), json.encode(choices))
  if dating is some(when) and when.past.is_late_plan(proposed.old_lots(), when.day) {
    expect_refused(reply, "out_of_order", before)
    return false
  }

  outcome = reassign.work_out(touched, proposed, choices) catch refusal {
    expect refusal is :left_without_water(_) | :lot_needs_customer(_) | :meter_needs_customer(_)
    expect_refused(reply, code_of(refusal), before)
    return false
  }

  var after = before
  after.carry_out(id, proposed, outcome, next_id)
  if dating is some(when) and when.past.refusal_to_retire(after, when.day) is some(code) {
    expect_refused(reply, code, before)
    return false
  }

  expect reply.json_at("outcome") == json.encode(outcome)
  check_step(before, after, choices.meters.map(meter => meter.meter_id))
  true
}

table code_of(refusal: reassign.Refusal) -> Str {
  :stray_choice            => "stray_choice"
  :lot_needs_customer(_)   => "lot_needs_customer"
  :occupant_needs_home(_)  => "occupant_needs_home"
  :meter_needs_customer(_) => "meter_needs_customer"
  :left_without_water(_)   => "left_without_water"
}

// A refused request may have used up an id.
fn next_connection_id() -> Int {
  texts("select last_value + 1 from connection_id_seq")[0].to_int() else panic("it's a number")
}

// ## After each step

// These come straight from the spec, in case the model and the server share a mistake.
const broken_rules: Sql = """
  with recursive feeds (connection_id, lot) as (
    select connection_id, lot from supply where ends_here
    union select fed_by, lot from feeds join connection on id = connection_id
      where fed_by is not null)
  select 'shares' from meter where is_active and 100 is distinct from
    (select sum(percent) from supply where connection_id = meter.connection_id)
  union select 'no water' from occupant join property using (lot)
    where (is_retired or lot not in (select lot from feeds))
  union select 'share without water' from supply where (connection_id, lot) not in (table feeds)
  union select 'water without a share' from feeds
    where (connection_id, lot) not in (select connection_id, lot from supply)
  union select 'disconnected' from notice join feeds using (connection_id) join occupant using (lot)
    where kind = 'disconnection' and status = 'standing'
      and occupant.id in (select occupant_id from protection)
  """

// Checks the rules about a change, whatever made it. Then compares the stored rows with the
// model's.
fn check_step(before: Register, take expected: Register, named_meters: [Int] = []) {
  after = model.stored()
  expect texts(broken_rules) == []
  for notice in after.notices.filter(
    row => row.kind == :disconnection and row.status == :standing
  ) {
    id = notice.connection_id
    expect after.holders_on(id) == before.holders_on(id)
    expect before.metered_to(id) is none or after.metered_to(id) == before.metered_to(id)
  }

  // Nobody goes on answering for a meter once their land has left it, unless they're named.
  for meter in after.meters.filter(row => row.is_active and not named_meters.has(row.id)) {
    id = meter.connection_id
    if before.holders_on(id).has(meter.customer_id) {
      expect after.holders_on(id).has(meter.customer_id)
    }
  }

  expect after == expected.sorted()
}

// ## Crews

pub fn check_impact(crew: TestClient, register: Register, closed: Int) {
  reply = crew.get("/connections/{closed}/impact")
  below = register.connections.map(pipe => pipe.id).filter(id => register.path_to(id).has(closed))
  lots = Set.of(below.flat_map(id => register.lots_on(id))).keys().sorted()
  expect column(reply, "properties", "lot") == lots
  expect reply.json_at("is_protected") == "{register.is_covered(closed)}"

  for i, lot in lots {
    people = register.occupants.filter(person => person.lot == lot)
    expect column(reply, "properties.{i}.occupants", "id") == people.map(person => "{person.id}")
    expect column(reply, "properties.{i}.occupants", "needs_life_support") == people.map(person => {
      "{register.protections.has(model.Protection { occupant_id: person.id, ground: "life_support" })}"
    })

    has_other_supply = register.lots_with_water(closed).has(lot)
    expect reply.json_at("properties.{i}.has_other_supply") == "{has_other_supply}"
  }

  meters = register.meters.filter(meter => meter.is_active and below.has(meter.connection_id))
  expect column(reply, "meters", "serial").sorted() == meters.map(meter => meter.serial).sorted()
  notes = register.notes.filter(note => lots.has(note.lot))
  expect Set.of(column(reply, "access_notes", "text")) == Set.of(notes.map(note => note.text))
  standing = register.notices.filter(row => row.connection_id == closed and row.status == :standing)
  expect column(reply, "notices", "id") == standing.map(notice => "{notice.id}")
}
