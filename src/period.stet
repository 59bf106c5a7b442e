// Reads what the register said during the days that a reading covers.
import sql { Row }
import time { Date }
import server/db { Tx }
import ./access { Officer }
import ./bearers { Holding, Period, Span }
import ./shares { Portion }
import ./values { Lot }

// A reading on connection `id` covers the days from `from` up to, but not including, `to`. `below`
// has the connections that it feeds, however far down.
pub data Scope { id: Int, below: List<Int>, from: Date, to: Date }

pub fn scope(edit tx: Tx, id: Int, from: Date, to: Date) -> Scope {
  // Searching `upstream` would read every connection, and so conflict with any that's being added.
  below = tx.all<Int>("""
    with recursive fed (pipe) as (
      select id from {access.network()} where fed_by = {id}
      union all select unnest(array(select id from {access.network()} where fed_by = fed.pipe)) from fed)
    select pipe from fed
    """)
  Scope { id, below, from, to }
}

// Whether the connection supplied any lot on that day.
pub fn has_lot_on(officer: Officer, edit tx: Tx, connection_id: Int, day: Date) -> Bool {
  supplied = tx.one<Lot>("""
    select lot from {access.supplies(officer)} where connection_id = {connection_id} and since <= {day}
    union all select lot from {access.past_supplies(officer)}
    where connection_id = {connection_id} and since <= {day} and until > {day}
    limit 1
    """)
  supplied is not none
}

// A meter below that has been read. `charged_since` has the litres that it charged from the `since`
// of `submeters` to the scope's end.
pub data Submeter is Row {
  id: Int,
  connection_id: Int,
  first_read: Date,
  retired_on: Date?,
  is_read_on_last_day: Bool,
  charged_since: Size,
}

pub fn Submeter.is_in_service(self, day: Date) -> Bool {
  @first_read <= day and not (@retired_on is some(retired) and retired <= day)
}

// A meter is retired on the day of its latest reading. It's read whenever one above it is, so each
// of its readings is wholly inside the days between two of that one's, or wholly outside them.
pub fn submeters(officer: Officer, edit tx: Tx, scope: Scope, since: Date) -> List<Submeter> {
  readings = access.readings(officer)
  tx.all<Submeter>("""
    select id, connection_id, first_read, case when not is_active then last_read end as retired_on,
      exists (select 1 from {readings} where meter_id = below.id and read_on = {scope.to})
        as is_read_on_last_day,
      (select coalesce(sum(charged), 0)::bigint from {readings}
        where meter_id = below.id and read_on > {since} and read_on <= {scope.to}) as charged_since
    from (
      select id, connection_id, is_active,
        (select min(read_on) from {readings} where meter_id = meter.id) as first_read,
        (select max(read_on) from {readings} where meter_id = meter.id) as last_read
      from {access.meters(officer)} where connection_id = any({scope.below})) below
    where first_read is not null order by id
    """)
}

data Supply is Row {
  connection_id: Int,
  path: List<Int>,
  lot: Lot,
  percent: Portion,
  ends_here: Bool,
  span: Span,
}

pub fn load(officer: Officer, edit tx: Tx, scope: Scope, metered: [Submeter]) -> Period {
  supplies = load_supplies(officer, edit tx, scope)
  own = supplies.filter(row => row.connection_id == scope.id)
  Period {
    days: time.days_between(scope.from, scope.to),
    shares: own.map(row => bearers.Share { lot: row.lot, percent: row.percent, span: row.span }),
    ends: supplies
      .filter(row => row.ends_here)
      .map(row => bearers.End { lot: row.lot, path: row.path, span: row.span }),
    submeters: metered.map(meter => bearers.Submeter {
      connection_id: meter.connection_id,
      span: Span {
        start: time.days_between(scope.from, meter.first_read),
        stop: time.days_between(scope.from, meter.retired_on else scope.to),
      },
    }),
    holdings: load_holdings(officer, edit tx, scope, Set.of(own.map(row => row.lot)).keys()),
  }
}

fn load_supplies(officer: Officer, edit tx: Tx, scope: Scope) -> List<Supply> {
  Scope { id, below, from, to } = scope
  tx.all<Supply>("""
    select connection_id, lot, percent, ends_here,
      (select upstream || id from {access.network()} where id = supplied.connection_id) as path,
      greatest(since, {from}::date) - {from}::date as start, until - {from}::date as stop
    from (
      select connection_id, lot, percent, ends_here, since, {to}::date as until
      from {access.supplies(officer)} where connection_id = any({[id] + below})
      union all select connection_id, lot, percent, ends_here, since, until
      from {access.past_supplies(officer)} where connection_id = any({[id] + below}) and until > {from}
      ) supplied
    where since < {to} and (connection_id = {id} or ends_here)
    """)
}

fn load_holdings(officer: Officer, edit tx: Tx, scope: Scope, lots: [Lot]) -> List<Holding> {
  Scope { from, to, .. } = scope
  tx.all<Holding>("""
    select lot, customer_id,
      greatest(since, {from}::date) - {from}::date as start, until - {from}::date as stop
    from (
      select lot, customer_id, held_since as since, {to}::date as until
      from {access.properties(officer)} where lot = any({lots})
      union all select lot, customer_id, since, until
      from {access.past_holdings(officer)} where lot = any({lots}) and until > {from}) held
    where since < {to}
    """)
}
