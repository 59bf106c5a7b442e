// What the register used to say, which charges are worked out from. Each row holds from `since`,
// and one that has been replaced holds up to, but not including, `until`.
import error
import sql { Row }
import time { Date }
import server/db { Tx }
import ./access { Officer }
import ./values { Lot }

// ## Keeping the past

// Call this before a sale is saved. A holding of no days is kept too, since its sale may move.
pub fn end_holding(officer: Officer, edit tx: Tx, lot: Lot, on: Date) {
  tx.execute("""
    insert into {access.past_holdings(officer)} (lot, customer_id, since, until)
    select lot, customer_id, held_since, {on}::date from {access.properties(officer)}
    where lot = {lot}
    """)
}

data PastHolding is Row { id: Int, is_after_new_date: Bool, until: Date }

// Gives another date to the sale that gave a lot to its holder. It's checked as a sale on the
// earlier of the two dates would be, while the seller still held the lot.
pub fn move_sale(officer: Officer, edit tx: Tx, lot: Lot, on: Date) {
  past = access.past_holdings(officer)
  seller = tx.one<PastHolding>("""
    select id, since > {on} as is_after_new_date, until from {past} where lot = {lot}
    order by since desc, id desc limit 1
    """)
    else fail error.with_field(error.conflict("has no dated sale to move", "not_sold"), lot)
  earlier = min(seller.until, on)
  check_readings(officer, edit tx, pipes_affected(officer, edit tx, [lot], earlier), earlier)
  if seller.is_after_new_date {
    fail error.with_field(out_of_order("went to its seller after that date"), lot)
  }

  tx.must_change("update {past} set until = {on} where id = {seller.id}")
  tx.must_change("update {access.properties(officer)} set held_since = {on} where lot = {lot}")
}

// ## Keeping it in order

// Fails unless the lot may be sold from that day.
pub fn check_sale(officer: Officer, edit tx: Tx, lot: Lot, on: Date) {
  check_readings(officer, edit tx, pipes_affected(officer, edit tx, [lot], on), on)
  check_held_by(officer, edit tx, [lot], on)
}

// Fails unless a plan may replace the lots from that day.
pub fn check_plan(officer: Officer, edit tx: Tx, old_lots: [Lot], on: Date) {
  check_reshare(officer, edit tx, pipes_affected(officer, edit tx, old_lots, on), old_lots, on)
}

// Fails unless shares may change from that day. `pipes` has the connections that are affected, and
// all those above them. `lots` has those that are replaced or connected.
pub fn check_reshare(officer: Officer, edit tx: Tx, pipes: [Int], lots: [Lot], on: Date) {
  check_readings(officer, edit tx, pipes, on)
  changed = tx.all<Int>("""
    select connection_id from {access.share_changes(officer)}
    where connection_id = any({pipes}) and changed_on > {on}
    """)
  if changed.min() is some(id) {
    fail out_of_order("connection {id} had its shares changed after that date")
  }

  check_held_by(officer, edit tx, lots, on)
}

// Fails if a meter on any of the connections has a reading after that day.
pub fn check_readings(officer: Officer, edit tx: Tx, pipes: [Int], on: Date) {
  read_later = tx.all<Int>("""
    select id from {access.meters(officer)} where connection_id = any({pipes})
      and (select max(read_on) from {access.readings(officer)} where meter_id = meter.id) > {on}
    """)
  if read_later.min() is some(id) { fail out_of_order("meter {id} was read after that date") }
}

// Returns the connections that have supplied the lots at any time from that day on, and those above
// them. One that a lot has since left counts, since its charges depend on who held the lot then.
fn pipes_affected(officer: Officer, edit tx: Tx, lots: [Lot], on: Date) -> List<Int> {
  tx.all<Int>("""
    select distinct unnest((select upstream || id from {access.network()} where id = supplied.pipe))
    from (
      select connection_id as pipe from {access.supplies(officer)} where lot = any({lots})
      union select connection_id from {access.past_supplies(officer)}
      where lot = any({lots}) and until > {on}) supplied
    """)
}

// Fails if any of the lots got its holder after that day.
fn check_held_by(officer: Officer, edit tx: Tx, lots: [Lot], on: Date) {
  later = tx.all<Lot>(
    "select lot from {access.properties(officer)} where lot = any({lots}) and held_since > {on}"
  )
  if later.min() is some(lot) {
    fail error.with_field(out_of_order("got its holder after that date"), lot)
  }
}

pub fn out_of_order(take why: error.Sentence) -> error.Error { error.conflict(why, "out_of_order") }
