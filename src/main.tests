// Takes a small street through a random history, and after each step compares every stored row
// with the model's.
import json
import random { Rng }
import sim
import sql
import server/scenarios { Reply, TestClient }
import server/test_db
import ./charges
import ./everyday
import ./ledger { Ledger }
import ./model { Register }
import ./plan { NewLot, NewPipe, OldLot, Pipe, Plan }
import ./reassign { Choices }
import ./scenes { column, connect, new_meter, new_occupant, new_street, new_user, with_server }
import ./shares
import ./site { Site }
import ./values { Lot }

with scenarios
with Keys, KeyChecks = scenes.test_keys()

fn texts(query: Sql) -> List<Text> {
  test_db.rows(query).map(row => row[0] else panic("the column isn't null"))
}

// A refused request may have used up an id.
fn next_connection_id() -> Int {
  texts("select last_value + 1 from connection_id_seq")[0].to_int() else panic("it's a number")
}

fn pick<T: Copy>(edit rng: Rng, items: [T]) -> T { items[rng.below(items.size)] }

fn some_of<T: Copy>(edit rng: Rng, items: [T]) -> List<T> {
  var chosen = List<T>()
  for item in items {
    if rng.below(3) > 0 { chosen.push(item) }
  }

  chosen
}

fn any_lot(edit rng: Rng, register: Register) -> Lot {
  pick(edit rng, register.properties.filter(row => row.retired_by_change is none)).lot
}

fn one_or_two_lots(edit rng: Rng, register: Register) -> List<Lot> {
  Set.of([any_lot(edit rng, register), any_lot(edit rng, register)][rng.below(2)..]).keys()
}

// ## Plans

fn any_plan(edit rng: Rng, register: Register, step: Int) -> Plan {
  old_lots = one_or_two_lots(edit rng, register)
  names: List<Lot> = List.filled_by(1 + rng.below(3), i => Lot("{i}SP{step}"))
  pipe_ids = register.pipes_to(old_lots).map(pipe => pipe.id)
  var proposed = Plan { replaces: [], lots: [], pipes: [] }
  for lot in old_lots {
    notes_to = names.get(rng.below(2 * names.size))
    proposed.replaces.push(OldLot { lot, occupants_to: pick(edit rng, names), notes_to })
  }

  for lot in names {
    proposed.lots.push(NewLot { lot, address: "Gum St", entitlement: 1 + rng.below(7) })
  }

  for id in pipe_ids {
    proposed.pipes.push(Pipe { connection_id: id, ends_at: some_of(edit rng, names) })
  }

  if rng.below(2) == 0 {
    fed_by = pipe_ids.get(rng.below(pipe_ids.size + 1))
    proposed.new_pipes.push(NewPipe { location: "Lane", fed_by, ends_at: [pick(edit rng, names)] })
  }

  proposed
}

fn any_choices(edit rng: Rng, before: Site, proposed: Plan) -> Choices {
  var choices = Choices {}
  for lot in some_of(edit rng, proposed.new_lots()) {
    choices.lots.push(site.Holding { lot, customer_id: 1 + rng.below(2) })
  }

  for person in before.occupants {
    if proposed.old_lots().has(person.lot) and rng.below(4) == 0 {
      lot = pick(edit rng, proposed.new_lots())
      choices.occupants.push(reassign.Home { occupant_id: person.id, lot })
    }
  }

  for meter in before.connections.filter_map(pipe => pipe.meter) {
    if rng.below(4) == 0 {
      choices.meters.push(site.Meter { ..meter, customer_id: 1 + rng.below(3) })
    }
  }

  choices
}

table code_of(refusal: reassign.Refusal) -> Str {
  :stray_choice            => "stray_choice"
  :lot_needs_customer(_)   => "lot_needs_customer"
  :occupant_needs_home(_)  => "occupant_needs_home"
  :meter_needs_customer(_) => "meter_needs_customer"
  :left_without_water(_)   => "left_without_water"
}

// A dated history sends a request for one of its days, and `past` says whether that's in order.
data Dating { past: read Ledger, day: Int }

fn expect_refused(reply: Reply, code: Str, before: Register) {
  expect scenes.refusal(reply) == code
  model.expect_stored(before)
}

// `work_out` is proved, so this checks what the server gives it, and does with its answer. Returns
// whether the plan was approved.
fn try_any_plan(
  edit rng: Rng,
  officer: TestClient,
  developer: TestClient,
  step: Int,
  dating: Dating? = none,
) -> Bool {
  before = model.stored()
  proposed = any_plan(edit rng, before, step)
  touched = before.site_of(proposed)
  choices = any_choices(edit rng, touched, proposed)
  next_id = next_connection_id()
  id = scenes.added(developer.post("/changes", json.encode(proposed)))
  on = dating.map(when => january(when.day))
  reply = officer.post(scenes.dated("/changes/{id}/approve", on), json.encode(choices))
  if dating is some(when) and when.past.is_late_plan(proposed.old_lots(), when.day) {
    expect_refused(reply, "out_of_order", before)
    return false
  }

  outcome = reassign.work_out(touched, proposed, choices) catch refusal {
    expect refusal is :left_without_water(_) | :lot_needs_customer(_) | :meter_needs_customer(_)
    expect_refused(reply, code_of(refusal), before)
    return false
  }

  var after = before
  after.carry_out(id, proposed, outcome, next_id)
  if dating is some(when) and when.past.refusal_to_retire(after, when.day) is some(code) {
    expect_refused(reply, code, before)
    return false
  }

  expect reply.json_at("outcome") == json.encode(outcome)
  check_step(before, after, choices.meters.map(meter => meter.meter_id))
  true
}

// ## Everyday requests

fn shares_among(edit rng: Rng, lots: [Lot]) -> List<everyday.GivenShare> {
  List.filled_by(lots.size, i => everyday.GivenShare {
    lot: lots[i],
    percent: shares.Percent(if i == 0 { 101 - lots.size } else { 1 }),
    ends_here: if rng.below(4) == 0 { rng.below(2) == 0 } else { none },
  })
}

// The first ten draws are about land, pipes and meters, and the rest about occupants and notices.
const land_draws = 10
const all_draws = 22

// Returns none if the register has nothing for the kind of request that was drawn.
fn any_request(edit rng: Rng, register: Register, draws: Int) -> everyday.Request? {
  lot = any_lot(edit rng, register)
  customer_id = 1 + rng.below(3)
  pipe_id = pick(edit rng, register.connections + register.pipes_to([lot])).id
  kept = some_of(edit rng, register.lots_on(pipe_id))
  occupant_id = rng.choice(register.occupants.map(person => person.id))
  meter_id = rng.choice(register.meters.filter(meter => meter.is_active).map(meter => meter.id))
  notice_id = rng.choice(register.notices.map(notice => notice.id))
  ground: Text = pick(edit rng, ["life_support", "medical"])
  match rng.below(draws) {
    0 | 1 => :sell(lot, customer_id)
    2 => :add_note(lot, pick(edit rng, ["Dog", "Gate"]))
    3 => :connect(if rng.below(2) == 0 { pipe_id } else { none }, shares_among(edit rng, [lot]))
    4 => :share_out(pipe_id, shares_among(edit rng, kept))
    5 => :share_out(pipe_id, shares_among(edit rng, Set.of(kept + [lot]).keys()))
    6 | 7 => :fit_meter(pipe_id, customer_id)
    8 => :assign_meter(try meter_id, customer_id)
    9 => :retire_meter(try meter_id)
    10 => :move_in(lot)
    11 | 12 => :move(try occupant_id, lot)
    13 => :move_out(try occupant_id)
    14 => :protect(model.Protection { occupant_id: try occupant_id, ground })
    15 => :end_protection(try rng.choice(register.protections))
    16 => :finish_notice(try notice_id)
    17 => :cancel_notice(try notice_id)
    18 => :serve_notice(pipe_id, :works)
    else => :serve_notice(pipe_id, :disconnection)
  }
}

// Returns the reply, or none if the request was rightly refused.
fn try_request(officer: TestClient, request: everyday.Request, dating: Dating? = none) -> Reply? {
  before = model.stored()
  reply = everyday.send(request, officer, dating.map(when => january(when.day)))
  new_id = if reply.status() == 201 { reply.int_at("id") } else { 0 }
  after = everyday.expected_after(request, before, new_id) else {
    expect reply.status() == 409
    model.expect_stored(before)
    return none
  }

  if dating is some(when) and when.past.refusal(request, after, when.day) is some(code) {
    expect_refused(reply, code, before)
    return none
  }

  expect reply.status() is 201 | 204
  check_step(before, after)
  reply
}

fn try_any_request(edit rng: Rng, officer: TestClient, draws: Int) {
  request = any_request(edit rng, model.stored(), draws) else return
  _ = try_request(officer, request)
}

// ## Crews

fn check_impact(crew: TestClient, register: Register, closed: Int) {
  reply = crew.get("/connections/{closed}/impact")
  below = register.connections.map(pipe => pipe.id).filter(id => register.path_to(id).has(closed))
  lots = Set.of(below.flat_map(id => register.lots_on(id))).keys().sorted()
  expect column(reply, "properties", "lot") == lots
  expect reply.json_at("is_protected") == "{register.is_covered(closed)}"

  for i, lot in lots {
    people = register.occupants.filter(person => person.lot == lot)
    expect column(reply, "properties.{i}.occupants", "id") == people.map(person => "{person.id}")
    expect column(reply, "properties.{i}.occupants", "needs_life_support") == people.map(person => {
      "{register.protections.has(model.Protection { occupant_id: person.id, ground: "life_support" })}"
    })

    has_other_supply = register.lots_with_water(closed).has(lot)
    expect reply.json_at("properties.{i}.has_other_supply") == "{has_other_supply}"
  }

  meters = register.meters.filter(meter => meter.is_active and below.has(meter.connection_id))
  expect column(reply, "meters", "serial").sorted() == meters.map(meter => meter.serial).sorted()
  notes = register.notes.filter(note => lots.has(note.lot))
  expect Set.of(column(reply, "access_notes", "text")) == Set.of(notes.map(note => note.text))
  standing = register.notices.filter(row => row.connection_id == closed and row.status == :standing)
  expect column(reply, "notices", "id") == standing.map(notice => "{notice.id}")
}

// This has deeper networks than the history below, and asks about every pipe in them.
test "a crew is told of another supply exactly if water would still come" (seed: sim.Seed) {
  set_time_limit(5m)
  with_server(() => {
    (officer, crew) = (new_street(["A", "B"]), new_user("cam", "crew"))
    var rng = random.new(u64(seed)), pipes = List<Int>()
    for _ in 0..6 {
      fed_by = pipes.get(rng.below(pipes.size + 1))
      pipes.push(connect(officer, "A=50 B=50", fed_by))
    }

    // A branch has taken both ends from its feeder, so some are put back.
    for id in some_of(edit rng, pipes) {
      expect scenes.share_out(officer, id, "A=50 B=50:true").status() == 204
    }

    for _ in 0..4 {
      kind = pick(edit rng, ["works", "disconnection"])
      id = scenes.added(scenes.serve_notice(officer, pick(edit rng, pipes), kind))
      if ["finish", "cancel"].get(rng.below(5)) is some(ending) {
        expect officer.post("/notices/{id}/{ending}", "").status() == 204
      }

      register = model.stored()
      for closed in pipes { check_impact(crew, register, closed) }
    }
  })
}

// ## The history

// These come straight from the spec, in case the model and the server share a mistake.
const broken_rules: Sql = """
  with recursive feeds (connection_id, lot) as (
    select connection_id, lot from supply where ends_here
    union select fed_by, lot from feeds join connection on id = connection_id
      where fed_by is not null)
  select 'shares' from meter where is_active and 100 is distinct from
    (select sum(percent) from supply where connection_id = meter.connection_id)
  union select 'no water' from occupant join property using (lot)
    where (is_retired or lot not in (select lot from feeds))
  union select 'share without water' from supply where (connection_id, lot) not in (table feeds)
  union select 'water without a share' from feeds
    where (connection_id, lot) not in (select connection_id, lot from supply)
  union select 'disconnected' from notice join feeds using (connection_id) join occupant using (lot)
    where kind = 'disconnection' and status = 'standing'
      and occupant.id in (select occupant_id from protection)
  """

// Checks the rules about a change, whatever made it. Then compares the stored rows with the
// model's.
fn check_step(before: Register, take expected: Register, named_meters: [Int] = []) {
  after = model.stored()
  expect texts(broken_rules) == []
  for notice in after.notices.filter(
    row => row.kind == :disconnection and row.status == :standing
  ) {
    id = notice.connection_id
    expect after.holders_on(id) == before.holders_on(id)
    expect before.metered_to(id) is none or after.metered_to(id) == before.metered_to(id)
  }

  // Nobody goes on answering for a meter once their land has left it, unless they're named.
  for meter in after.meters.filter(row => row.is_active and not named_meters.has(row.id)) {
    id = meter.connection_id
    if before.holders_on(id).has(meter.customer_id) {
      expect after.holders_on(id).has(meter.customer_id)
    }
  }

  expect after == expected.sorted()
}

test "the rules hold through any history of plans and everyday requests" (seed: sim.Seed) {
  set_time_limit(5m)
  with_server(() => {
    (officer, developer) = (new_street(["A", "B", "C"]), new_user("dev", "developer"))
    crew = new_user("cam", "crew")
    common = connect(officer, "A=70 B=30")
    for pipe in [common, connect(officer, "A=100", common), connect(officer, "C=100")] {
      _ = new_meter(officer, pipe, 3)
    }

    for lot in ["A", "B", "C"] {
      _ = new_occupant(officer, lot, "Tom")
      _ = scenes.added(scenes.add_note(officer, lot, lot))
    }

    scenes.grant_protection(officer, 1)
    var rng = random.new(u64(seed)), approvals = 0
    for step in 0..20 {
      for _ in 0..3 { try_any_request(edit rng, officer, all_draws) }
      if try_any_plan(edit rng, officer, developer, step) { approvals += 1 }
      register = model.stored()
      check_impact(crew, register, pick(edit rng, register.connections).id)
    }

    expect approvals >= 5
  })
}

// In the history above, a protection usually gets to a disconnection before anything else can.
test "the rules hold as land changes hands, with a disconnection on every pipe" (seed: sim.Seed) {
  set_time_limit(5m)
  with_server(() => {
    (officer, developer) = (new_street(["A", "B", "C"]), new_user("dev", "developer"))
    common = connect(officer, "A=50 B=30 C=20")
    branch = connect(officer, "A=60 B=40", common)
    for pipe in [common, branch, connect(officer, "A=100", branch)] {
      _ = new_meter(officer, pipe, 1)
    }

    var rng = random.new(u64(seed))
    for step in 1..=30 {
      register = model.stored()
      for pipe in register.connections {
        if not register.notices.any(
          row => row.connection_id == pipe.id and row.status == :standing
        ) {
          _ = scenes.added(scenes.serve_notice(officer, pipe.id, "disconnection"))
        }
      }

      if step % 6 == 0 {
        _ = try_any_plan(edit rng, officer, developer, step)
      } else {
        try_any_request(edit rng, officer, land_draws)
      }
    }
  })
}

// ## Dates and readings

fn january(day: Int) -> Text { "01-{(day + 1).zero_pad(2)}" }

// Finds each reading that leaves water uncharged, or that charges any while more has been charged
// at and below its meter than the dial has counted. It goes by the stored lines, and not by the
// model.
const unbalanced_readings: Sql = """
  with standing as (
    select reading.*, connection_id, upstream from reading
    join meter on meter.id = meter_id join connection on connection.id = connection_id
    where not is_withdrawn)
  select later.id from standing later
  join standing first on first.meter_id = later.meter_id and first.previous_on is null,
  lateral (
    select coalesce(sum(charge.litres), 0) - (later.litres - first.litres) as excess
    from standing other join charge on reading_id = other.id
    where (other.meter_id = later.meter_id or later.connection_id = any(other.upstream))
      and other.read_on > first.read_on and other.previous_on < later.read_on) balance
  where (excess < 0 or (excess > 0 and later.charged > 0))
  """

// Tries the request for that day, and enters it in the ledger if it's accepted.
fn try_dated(edit past: Ledger, officer: TestClient, request: everyday.Request, day: Int) {
  reply = try_request(officer, request, Dating { past, day }) else return
  expect texts(unbalanced_readings) == []
  if request is :sell(lot, buyer_id) {
    // A date that's accepted is never dropped.
    expect officer.get("/properties/{lot}").text_at("held_since") == "2026-{january(day)}"
    if ledger.holder_of(past.now(), lot) == buyer_id { past.move_sale(lot, day) }
  }

  past.record(model.stored(), day)
  if request is :withdraw(id) { past.withdraw(id) }
  if request is :read_meter(id, litres) {
    reading = past.add_reading(scenes.added(reply), id, litres, day)
    expect reply.json_at("charges") == json.encode(past.lines(reading))
  }
}

// Connection 1 feeds 2 and 4, and 2 feeds 3. Each has a meter with the same id.
fn lay_metered_tree(officer: TestClient) {
  for (split, fed_by) in [("A=50 B=30 C=20", none), ("A=60 B=40", 1), ("A=100", 2), ("C=100", 1)] {
    _ = new_meter(officer, connect(officer, split, fed_by, on: january(0)), 3)
  }
}

// Goes from the bottom up, and misses a meter now and then, or mistypes one and takes that back.
fn read_most_meters(edit rng: Rng, edit past: Ledger, officer: TestClient, day: Int) {
  for meter in model.stored().meters.sorted_by(meter => -meter.connection_id) {
    if rng.below(8) == 0 { continue }
    dial = past.dial(meter.connection_id, day)
    if rng.below(6) == 0 {
      count = past.readings.size
      try_dated(edit past, officer, :read_meter(meter.id, dial * 10), day)
      if past.readings.get(count) is some(mistyped) {
        try_dated(edit past, officer, :withdraw(mistyped.id), day)
      }
    }

    try_dated(edit past, officer, :read_meter(meter.id, dial), day)
  }
}

// Tries some of the last few, in any order.
fn withdraw_some_readings(edit rng: Rng, edit past: Ledger, officer: TestClient) {
  for _ in 0..rng.below(4) {
    id = rng.choice(past.entered.last_items(6).map(reading => reading.id)) else return
    try_dated(edit past, officer, :withdraw(id), 0)
  }
}

fn check_lists(past: Ledger, officer: TestClient) {
  for meter in model.stored().meters {
    listed = officer.get("/meters/{meter.id}/readings")
    entered = past.entered.filter(reading => reading.meter_id == meter.id)
    expect column(listed, "items", "id") == entered.map(reading => "{reading.id}")
    for i, reading in entered {
      expect listed.json_at("items.{i}.charges") == json.encode(past.lines_billed(reading.id))
      expect listed.json_at("items.{i}.is_withdrawn") == "{not past.readings.has(reading)}"
    }
  }

  for customer_id in 1..=3 {
    listed = scenes.every_item(officer, "/customers/{customer_id}/charges", 100).map(item => {
      fields = json.parse(item)
      ledger.Entry {
        reading_id: fields.at("reading_id").int(),
        line: json.decode<charges.Charge>(item),
        is_credit: fields.at("is_credit").bool(),
      }
    })

    expect listed == past.billed.filter(entry => entry.line.customer_id == customer_id)
  }
}

test "each litre is charged once, to whoever bore it, however requests are dated" (seed: sim.Seed) {
  set_time_limit(5m)
  with_server(() => {
    (officer, developer) = (new_street(["A", "B", "C"]), new_user("dev", "developer"))
    lay_metered_tree(officer)
    var rng = random.new(u64(seed)), past = Ledger(model.stored())
    read_most_meters(edit rng, edit past, officer, 0)
    for step in 1..ledger.day_count {
      for _ in 0..2 {
        request = any_request(edit rng, model.stored(), land_draws) else continue
        try_dated(edit past, officer, request, max(step - rng.below(5), 0))
      }

      day = max(step - rng.below(3), 0)
      if step % 4 == 0 { read_most_meters(edit rng, edit past, officer, day) }
      if step % 5 == 0 and try_any_plan(edit rng, officer, developer, step, Dating { past, day }) {
        past.record(model.stored(), day)
      }

      if step % 3 == 0 { withdraw_some_readings(edit rng, edit past, officer) }
      expect texts("select coalesce(sum(litres), 0) from charge") == ["{past.metered_water()}"]
    }

    // Nothing that came later has changed the days that a reading was charged for.
    for reading in past.readings { expect past.lines(reading) == past.lines_billed(reading.id) }
    check_lists(past, officer)
  })
}

// The history above seldom sends one lot's sale twice, or dates two of its sales alike.
test "each holder pays for their own days, however often sales are sent again" (seed: sim.Seed) {
  set_time_limit(5m)
  with_server(() => {
    officer = new_street(["A", "B", "C"])
    corporation = scenes.new_customer(officer, "Owners corporation")
    _ = new_meter(officer, connect(officer, "A=70 B=30", on: january(0)), corporation)
    var rng = random.new(u64(seed)), past = Ledger(model.stored())
    try_dated(edit past, officer, :read_meter(1, 0), 0)
    for step in 1..ledger.day_count {
      lot: Lot = pick(edit rng, ["A", "A", "B"])
      holder_id = ledger.holder_of(model.stored(), lot) else panic("it's current")
      buyer_id = pick(edit rng, [holder_id, holder_id, 1, 2, 3])
      try_dated(edit past, officer, :sell(lot, buyer_id), max(step - rng.below(7), 0) / 2 * 2)
      if step % 10 == 0 {
        try_dated(edit past, officer, :read_meter(1, past.dial(1, step)), step)
        if rng.below(2) == 0 { withdraw_some_readings(edit rng, edit past, officer) }
      }
    }

    for reading in past.readings { expect past.lines(reading) == past.lines_billed(reading.id) }
    check_lists(past, officer)
  })
}

// In the histories above, every reading that stands is true.
test "no water is charged twice, however far the dials disagree" (seed: sim.Seed) {
  set_time_limit(5m)
  with_server(() => {
    officer = new_street(["A", "B", "C"])
    lay_metered_tree(officer)
    var rng = random.new(u64(seed)), past = Ledger(model.stored())
    for day in 0..12 {
      active = model.stored().meters.filter(meter => meter.is_active)
      for meter in active.sorted_by(meter => -meter.connection_id) {
        if rng.below(6) == 0 { continue }

        // A common meter is about as likely to count less than those below it as more.
        last = past.readings.last_where(reading => reading.meter_id == meter.id)?.dial else 500
        dial = last + rng.below([4000, 1500, 1000, 1000][meter.connection_id - 1])
        try_dated(edit past, officer, :read_meter(meter.id, dial), day)
      }

      if day % 4 == 1 { withdraw_some_readings(edit rng, edit past, officer) }
      if day % 4 == 3 {
        replaced = pick(edit rng, active)
        try_dated(edit past, officer, :retire_meter(replaced.id), day)
        try_dated(edit past, officer, :fit_meter(replaced.connection_id, 3), day)
      }
    }
  })
}

// A pipe can't be capped while it has a meter, so this fits one afterwards, and reads it for the
// past.
test "nobody pays for another's days, though the pipe was capped on some" (seed: sim.Seed) {
  set_time_limit(5m)
  with_server(() => {
    officer = new_street(["A", "B", "C"])
    _ = connect(officer, "", on: january(0))
    var rng = random.new(u64(seed)), past = Ledger(model.stored())
    for day in 0..=20 {
      is_capped = day < 20 and rng.below(5) == 0
      whole = everyday.GivenShare { lot: "A", percent: 100, ends_here: true }
      try_dated(edit past, officer, :share_out(1, if is_capped { [] } else { [whole] }), day)
      if day % 3 == 2 {
        try_dated(edit past, officer, :sell("A", 1 + day / 3 % 3), day)
      }
    }

    // The house uses 1,000 litres a day. A reading that's refused is followed by a fresh start.
    try_dated(edit past, officer, :fit_meter(1, 3), 20)
    for day in 0..=20 {
      if rng.below(2) == 0 { continue }
      reply = scenes.read_meter(officer, 1, january(day), day * 1000)
      if past.refusal(:read_meter(1, day * 1000), model.stored(), day) is some(code) {
        expect scenes.refusal(reply) == code
        for reading in past.readings.reversed() {
          try_dated(edit past, officer, :withdraw(reading.id), day)
        }

        continue
      }

      reading = past.add_reading(scenes.added(reply), 1, day * 1000, day)
      var owed = Map<Int, Int>()
      for then in past.days[reading.from..day] {
        owed.get_or_insert(ledger.holder_of(then, "A") else panic("it's current"), 0) += 1000
      }

      expect scenes.lines(reply)
        == owed.keys().sorted().map(id => "A {id} {owed[id]} {owed[id] * 4 / 10}")
    }
  })
}
