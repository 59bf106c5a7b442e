// An officer reads a meter. Its charges are worked out then, and are never altered.
import error
import format
import json { Json }
import sql { Row }
import time { Date }
import server/db { Page, Tx }
import server/http { Created }
import server/row
import server/row_ids { Id }
import server/verbs { Verbs }
import ./access { Officer, Readings }
import ./bearers
import ./charges { Bill, Charge, Litres, Price }
import ./connections { Connection }
import ./customers
import ./dates
import ./history
import ./meters
import ./period
import ./values { Paging }

pub fn add_routes(edit router: http.Router<Text>) {
  // A reading has a line for each lot and holder, and an estate has thousands.
  router.with(http.Options { cpu: 10s, time_limit: 2m }, group => {
    group.change("POST /meters/:id/readings", add_reading)
    group.query("GET /meters/:id/readings", list_readings)
  })

  router.query("GET /customers/:id/charges", list_charges)
}

data Dial is Json, Row { read_on: Date, litres: Litres, price: Price }

data Reading is Json {
  id: Id<Readings>,
  dial: format.Flat<Dial>,
  bill: format.Flat<Bill>,
  is_withdrawn: Bool,
}

Reading is row_ids.Searchable { skip dial, bill }

fn Reading.of(id: Int, dial: Dial, take bill: Bill, is_withdrawn: Bool = false) -> Reading {
  Reading { id: Id<Readings>(id), dial: format.Flat(dial), bill: format.Flat(bill), is_withdrawn }
}

// ## Taking a reading

fn add_reading(officer: Officer, edit tx: Tx, id: Int, dial: Dial) -> Created<Reading> {
  dates.check_not_future("read_on", dial.read_on)
  meter = meters.find(officer, edit tx, id)
  meter.check_active()
  pipe = connections.find(edit tx, meter.connection_id)
  previous = tx.one<Dial>(
    "select * from {access.readings(officer)} where meter_id = {id} order by read_on desc limit 1"
  )
  bill = match previous {
    none => bill_first(officer, edit tx, pipe, dial.read_on)
    some(last) => bill_later(officer, edit tx, id, pipe, last, dial)
  }

  Created(save(officer, edit tx, id, previous?.read_on, dial, bill))
}

// A first reading covers no days, and charges nothing. Its refusals are in NOTES.md's order.
fn bill_first(officer: Officer, edit tx: Tx, pipe: Connection, day: Date) -> Bill {
  history.check_readings(officer, edit tx, pipe.upstream + [pipe.id], day)
  if not period.has_lot_on(officer, edit tx, pipe.id, day) {
    fail history.out_of_order("the connection supplied no lot on that day")
  }

  scope = period.scope(edit tx, pipe.id, day, day)
  check_all_read(period.submeters(officer, edit tx, scope, day), day)
  Bill {}
}

// A later reading covers the days since the last. Its refusals are in NOTES.md's order.
fn bill_later(
  officer: Officer,
  edit tx: Tx,
  meter_id: Int,
  pipe: Connection,
  last: Dial,
  dial: Dial,
) -> Bill {
  (from, to) = (last.read_on, dial.read_on)
  if to <= from {
    fail history.out_of_order("a reading has to be later than the meter's previous one")
  }

  history.check_readings(officer, edit tx, pipe.upstream + [pipe.id], to)
  check_none_skipped(officer, edit tx, pipe.upstream, from, to)

  scope = period.scope(edit tx, pipe.id, from, to)
  service = service_of(officer, edit tx, meter_id)
  submeters = period.submeters(officer, edit tx, scope, service.first.read_on)
  covered = period.load(officer, edit tx, scope, submeters)
  weights = bearers.weigh(covered) catch bearers.DayWithoutLots(_) {
    fail history.out_of_order("the connection supplied no lot on some of those days")
  }

  used = Litres.of(dial.litres - last.litres)
    else fail error.conflict("the dial was already at {last.litres}", "reading_too_low")
  check_all_read(submeters, to)

  charged_below = submeters.sum(below => Int(below.charged_since))
  balance = charges.Balance {
    advance: dial.litres - service.first.litres,
    charged_here_and_below: service.charged_here + charged_below,
  }

  charges.bill(used, balance, dial.price, weights)
}

// A meter above may have been first read on the day of a reading that has since been withdrawn. A
// reading that spanned that day couldn't be split, to take the right part off the next one above.
fn check_none_skipped(officer: Officer, edit tx: Tx, above: [Int], from: Date, to: Date) {
  skipped = tx.all<Int>("""
    select id from {access.meters(officer)} where connection_id = any({above}) and is_active
      and (select min(read_on) from {access.readings(officer)}
        where meter_id = meter.id and read_on > {from}) < {to}
    """)
  id = skipped.min() else return
  fail history.out_of_order("this meter first needs a reading for the day that meter {id} was read")
}

fn check_all_read(submeters: [period.Submeter], day: Date) {
  unread = submeters.first_where(
    meter => meter.is_in_service(day) and not meter.is_read_on_last_day
  ) else return
  fail error.conflict("meter {unread.id} has no reading for that day", "submeter_unread")
}

// A meter's first reading, and the litres that it has charged since.
data Service is Row { first: Dial, charged_here: Size }

fn service_of(officer: Officer, edit tx: Tx, meter_id: Int) -> Service {
  own = access.readings(officer).where("meter_id = {meter_id}")
  row.required(tx.one<Service>("""
    select read_on, litres, price,
      (select coalesce(sum(charged), 0)::bigint from {own}) as charged_here
    from {own} order by read_on limit 1
    """))
}

data Line is Row { reading_id: Int, charge: Charge }

fn save(
  officer: Officer,
  edit tx: Tx,
  meter_id: Int,
  previous_on: Date?,
  dial: Dial,
  bill: Bill,
) -> Reading {
  id = row.required(tx.execute_one<Int>("""
    insert into {access.readings(officer)}
      (meter_id, previous_on, read_on, litres, price, used, charged, cents)
    values ({meter_id}, {previous_on}, {dial.read_on}, {dial.litres}, {dial.price}, {bill.used},
      {bill.charged}, {bill.cents})
    returning id
    """))
  lines = bill.charges.map(charge => Line { reading_id: id, charge })
  _ = tx.insert_all(access.charges(officer), lines)
  Reading.of(id, dial, bill)
}

// ## Lists

data Saved is Row { id: Int, dial: Dial, used: Int, charged: Int, cents: Int, is_withdrawn: Bool }

fn list_readings(officer: Officer, edit tx: Tx, id: Int, paging: Paging) -> Page<Reading> {
  _ = meters.find(officer, edit tx, id)
  entered = access.readings_ever_entered(officer).where("meter_id = {id}")
  page = tx.page<Saved>(entered, "id", paging.page())
  items = page.items.map(saved => {
    lines = tx.all<Charge>("""
      select * from {access.charges(officer)} where reading_id = {saved.id} and not is_credit
      order by id
      """)
    bill = Bill { used: saved.used, charged: saved.charged, cents: saved.cents, charges: lines }
    Reading.of(saved.id, saved.dial, bill, saved.is_withdrawn)
  })

  Page { items, next: page.next }
}

data Entry {
  id: Int = 0,
  charge: format.Flat<Charge>,
  reading_id: Int,
  meter_id: Int,
  from: Date,
  to: Date,
  is_credit: Bool,
}

Entry is Json { skip id }

Entry is Row {
  from as "previous_on"
  to as "read_on"
}

fn list_charges(officer: Officer, edit tx: Tx, id: Int, paging: Paging) -> Page<Entry> {
  _ = customers.find(officer, edit tx, id)
  entries: sql.Rows<Entry> = """
    select charge.*, meter_id, previous_on, read_on from {access.charges(officer)}
    join {access.readings_ever_entered(officer)} on reading.id = charge.reading_id
    where customer_id = {id} and previous_on is not null
    """
  tx.page<Entry>(entries, "id", paging.page())
}
