// Random histories with backdated requests, readings and withdrawals. Each refusal, line and credit
// is compared with the ledger's, which goes day by day.
import json
import keys
import random { Rng }
import sim
import sql
import server/scenarios { TestClient }
import ./charges
import ./draws { any_request, land_draws, pick }
import ./everyday
import ./ledger { Ledger, january }
import ./model
import ./scenes { column, connect, new_meter, new_street, new_user, with_server }
import ./trials { Dating, texts, try_any_plan, try_request }
import ./values { Lot }

with scenarios
with Keys, keys.KeyChecks = scenes.test_keys()

// Finds each reading that leaves water uncharged, or that charges any while more has been charged
// at and below its meter than the dial has counted. It goes by the stored lines, and not by the
// model.
const unbalanced_readings: Sql = """
  with standing as (
    select reading.*, connection_id, upstream from reading
    join meter on meter.id = meter_id join connection on connection.id = connection_id
    where not is_withdrawn)
  select later.id from standing later
  join standing first on first.meter_id = later.meter_id and first.previous_on is null,
  lateral (
    select coalesce(sum(charge.litres), 0) - (later.litres - first.litres) as excess
    from standing other join charge on reading_id = other.id
    where (other.meter_id = later.meter_id or later.connection_id = any(other.upstream))
      and other.read_on > first.read_on and other.previous_on < later.read_on) balance
  where (excess < 0 or (excess > 0 and later.charged > 0))
  """

// Tries the request for that day, and enters it in the ledger if it's accepted.
fn try_dated(edit past: Ledger, officer: TestClient, request: everyday.Request, day: Int) {
  reply = try_request(officer, request, Dating { past, day }) else return
  expect texts(unbalanced_readings) == []
  if request is :sell(lot, buyer_id) {
    // A date that's accepted is never dropped.
    expect officer.get("/properties/{lot}").text_at("held_since") == "2026-{january(day)}"
    if ledger.holder_of(past.now(), lot) == buyer_id { past.move_sale(lot, day) }
  }

  past.record(model.stored(), day)
  if request is :withdraw(id) { past.withdraw(id) }
  if request is :read_meter(id, litres) {
    reading = past.add_reading(scenes.added(reply), id, litres, day)
    expect reply.json_at("charges") == json.encode(past.lines(reading))
  }
}

// Connection 1 feeds 2 and 4, and 2 feeds 3. Each has a meter with the same id.
fn lay_metered_tree(officer: TestClient) {
  for (split, fed_by) in [("A=50 B=30 C=20", none), ("A=60 B=40", 1), ("A=100", 2), ("C=100", 1)] {
    _ = new_meter(officer, connect(officer, split, fed_by, on: january(0)), 3)
  }
}

// Goes from the bottom up, and misses a meter now and then, or mistypes one and takes that back.
fn read_most_meters(edit rng: Rng, edit past: Ledger, officer: TestClient, day: Int) {
  for meter in model.stored().meters.sorted_by(meter => -meter.connection_id) {
    if rng.below(8) == 0 { continue }
    dial = past.dial(meter.connection_id, day)
    if rng.below(6) == 0 {
      count = past.readings.size
      try_dated(edit past, officer, :read_meter(meter.id, dial * 10), day)
      if past.readings.get(count) is some(mistyped) {
        try_dated(edit past, officer, :withdraw(mistyped.id), day)
      }
    }

    try_dated(edit past, officer, :read_meter(meter.id, dial), day)
  }
}

// Tries some of the last few, in any order.
fn withdraw_some_readings(edit rng: Rng, edit past: Ledger, officer: TestClient) {
  for _ in 0..rng.below(4) {
    id = rng.choice(past.entered.last_items(6).map(reading => reading.id)) else return
    try_dated(edit past, officer, :withdraw(id), 0)
  }
}

fn check_lists(past: Ledger, officer: TestClient) {
  for meter in model.stored().meters {
    listed = officer.get("/meters/{meter.id}/readings")
    entered = past.entered.filter(reading => reading.meter_id == meter.id)
    expect column(listed, "items", "id") == entered.map(reading => "{reading.id}")
    for i, reading in entered {
      expect listed.json_at("items.{i}.charges") == json.encode(past.lines_billed(reading.id))
      expect listed.json_at("items.{i}.is_withdrawn") == "{not past.readings.has(reading)}"
    }
  }

  for customer_id in 1..=3 {
    listed = scenes.every_item(officer, "/customers/{customer_id}/charges", 100).map(item => {
      fields = json.parse(item)
      ledger.Entry {
        reading_id: fields.at("reading_id").int(),
        line: json.decode<charges.Charge>(item),
        is_credit: fields.at("is_credit").bool(),
      }
    })

    expect listed == past.billed.filter(entry => entry.line.customer_id == customer_id)
  }
}

// ## The histories

test "each litre is charged once, to whoever bore it, however requests are dated" (seed: sim.Seed) {
  set_time_limit(5m)
  with_server(() => {
    (officer, developer) = (new_street(["A", "B", "C"]), new_user("dev", "developer"))
    lay_metered_tree(officer)
    var rng = random.new(u64(seed)), past = Ledger(model.stored())
    read_most_meters(edit rng, edit past, officer, 0)
    for step in 1..ledger.day_count {
      for _ in 0..2 {
        request = any_request(edit rng, model.stored(), land_draws) else continue
        try_dated(edit past, officer, request, max(step - rng.below(5), 0))
      }

      day = max(step - rng.below(3), 0)
      if step % 4 == 0 { read_most_meters(edit rng, edit past, officer, day) }
      if step % 5 == 0 and try_any_plan(edit rng, officer, developer, step, Dating { past, day }) {
        past.record(model.stored(), day)
      }

      if step % 3 == 0 { withdraw_some_readings(edit rng, edit past, officer) }
      expect texts("select coalesce(sum(litres), 0) from charge") == ["{past.metered_water()}"]
    }

    // Nothing that came later has changed the days that a reading was charged for.
    for reading in past.readings { expect past.lines(reading) == past.lines_billed(reading.id) }
    check_lists(past, officer)
  })
}

// The history above seldom sends one lot's sale twice, or dates two of its sales alike.
test "each holder pays for their own days, however often sales are sent again" (seed: sim.Seed) {
  set_time_limit(5m)
  with_server(() => {
    officer = new_street(["A", "B", "C"])
    corporation = scenes.new_customer(officer, "Owners corporation")
    _ = new_meter(officer, connect(officer, "A=70 B=30", on: january(0)), corporation)
    var rng = random.new(u64(seed)), past = Ledger(model.stored())
    try_dated(edit past, officer, :read_meter(1, 0), 0)
    for step in 1..ledger.day_count {
      lot: Lot = pick(edit rng, ["A", "A", "B"])
      holder_id = ledger.holder_of(model.stored(), lot) else panic("it's current")
      buyer_id = pick(edit rng, [holder_id, holder_id, 1, 2, 3])
      try_dated(edit past, officer, :sell(lot, buyer_id), max(step - rng.below(7), 0) / 2 * 2)
      if step % 10 == 0 {
        try_dated(edit past, officer, :read_meter(1, past.dial(1, step)), step)
        if rng.below(2) == 0 { withdraw_some_readings(edit rng, edit past, officer) }
      }
    }

    for reading in past.readings { expect past.lines(reading) == past.lines_billed(reading.id) }
    check_lists(past, officer)
  })
}

// In the histories above, every reading that stands is true.
test "no water is charged twice, however far the dials disagree" (seed: sim.Seed) {
  set_time_limit(5m)
  with_server(() => {
    officer = new_street(["A", "B", "C"])
    lay_metered_tree(officer)
    var rng = random.new(u64(seed)), past = Ledger(model.stored())
    for day in 0..12 {
      active = model.stored().meters.filter(meter => meter.is_active)
      for meter in active.sorted_by(meter => -meter.connection_id) {
        if rng.below(6) == 0 { continue }

        // A common meter is about as likely to count less than those below it as more.
        last = past.readings.last_where(reading => reading.meter_id == meter.id)?.dial else 500
        dial = last + rng.below([4000, 1500, 1000, 1000][meter.connection_id - 1])
        try_dated(edit past, officer, :read_meter(meter.id, dial), day)
      }

      if day % 4 == 1 { withdraw_some_readings(edit rng, edit past, officer) }
      if day % 4 == 3 {
        replaced = pick(edit rng, active)
        try_dated(edit past, officer, :retire_meter(replaced.id), day)
        try_dated(edit past, officer, :fit_meter(replaced.connection_id, 3), day)
      }
    }
  })
}

// A pipe can't be capped while it has a meter, so this fits one afterwards, and reads it for the
// past.
test "nobody pays for another's days, though the pipe was capped on some" (seed: sim.Seed) {
  set_time_limit(5m)
  with_server(() => {
    officer = new_street(["A", "B", "C"])
    _ = connect(officer, "", on: january(0))
    var rng = random.new(u64(seed)), past = Ledger(model.stored())
    for day in 0..=20 {
      is_capped = day < 20 and rng.below(5) == 0
      whole = everyday.GivenShare { lot: "A", percent: 100, ends_here: true }
      try_dated(edit past, officer, :share_out(1, if is_capped { [] } else { [whole] }), day)
      if day % 3 == 2 {
        try_dated(edit past, officer, :sell("A", 1 + day / 3 % 3), day)
      }
    }

    // The house uses 1,000 litres a day. A reading that's refused is followed by a fresh start.
    try_dated(edit past, officer, :fit_meter(1, 3), 20)
    for day in 0..=20 {
      if rng.below(2) == 0 { continue }
      reply = scenes.read_meter(officer, 1, january(day), day * 1000)
      if past.refusal(:read_meter(1, day * 1000), model.stored(), day) is some(code) {
        expect scenes.refusal(reply) == code
        for reading in past.readings.reversed() {
          try_dated(edit past, officer, :withdraw(reading.id), day)
        }

        continue
      }

      reading = past.add_reading(scenes.added(reply), 1, day * 1000, day)
      var owed = Map<Int, Int>()
      for then in past.days[reading.from..day] {
        owed.get_or_insert(ledger.holder_of(then, "A") else panic("it's current"), 0) += 1000
      }

      expect scenes.lines(reply)
        == owed.keys().sorted().map(id => "A {id} {owed[id]} {owed[id] * 4 / 10}")
    }
  })
}
