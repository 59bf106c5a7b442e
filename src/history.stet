// Keeps the register's past in order, since charges are worked out from it. Each check refuses a
// date that comes before something that depends on it. sales.stet and supplies.stet keep the past
// itself, in rows that hold from `since` up to, but not including, `until`.
import error
import time { Date }
import server/db { Tx }
import ./access { Officer }
import ./values { Lot }

// Fails if a reading may have charged the lot's holder for that day, or for a later one.
pub fn check_uncharged(officer: Officer, edit tx: Tx, lot: Lot, on: Date) {
  check_readings(officer, edit tx, pipes_affected(officer, edit tx, [lot], on), on)
}

// Fails unless a plan may replace the lots from that day.
pub fn check_plan(officer: Officer, edit tx: Tx, old_lots: [Lot], on: Date) {
  check_reshare(officer, edit tx, pipes_affected(officer, edit tx, old_lots, on), old_lots, on)
}

// Fails unless shares may change from that day. `pipes` has the connections that are affected, and
// all those above them. `lots` has those that are replaced or connected.
pub fn check_reshare(officer: Officer, edit tx: Tx, pipes: [Int], lots: [Lot], on: Date) {
  check_readings(officer, edit tx, pipes, on)
  changed = tx.all<Int>("""
    select connection_id from {access.share_changes(officer)}
    where connection_id = any({pipes}) and changed_on > {on}
    """)
  if changed.min() is some(id) {
    fail out_of_order("connection {id} had its shares changed after that date")
  }

  check_held_by(officer, edit tx, lots, on)
}

// Fails if a meter on any of the connections has a reading after that day.
pub fn check_readings(officer: Officer, edit tx: Tx, pipes: [Int], on: Date) {
  read_later = tx.all<Int>("""
    select id from {access.meters(officer)} where connection_id = any({pipes})
      and (select max(read_on) from {access.readings(officer)} where meter_id = meter.id) > {on}
    """)
  if read_later.min() is some(id) { fail out_of_order("meter {id} was read after that date") }
}

// Returns the connections that have supplied the lots at any time from that day on, and those above
// them. One that a lot has since left counts, since its charges depend on who held the lot then.
fn pipes_affected(officer: Officer, edit tx: Tx, lots: [Lot], on: Date) -> List<Int> {
  tx.all<Int>("""
    select distinct unnest((select upstream || id from {access.network()} where id = supplied.pipe))
    from (
      select connection_id as pipe from {access.supplies(officer)} where lot = any({lots})
      union select connection_id from {access.past_supplies(officer)}
      where lot = any({lots}) and until > {on}) supplied
    """)
}

// Fails if any of the lots got its holder after that day.
pub fn check_held_by(officer: Officer, edit tx: Tx, lots: [Lot], on: Date) {
  later = tx.all<Lot>(
    "select lot from {access.properties(officer)} where lot = any({lots}) and held_since > {on}"
  )
  if later.min() is some(lot) {
    fail error.with_field(out_of_order("got its holder after that date"), lot)
  }
}

pub fn out_of_order(take why: error.Sentence) -> error.Error { error.conflict(why, "out_of_order") }
