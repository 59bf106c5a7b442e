// What follows when a sale, or an officer's change of shares, alters who holds the lots on a
// connection. For a plan, reassign.stet works that out.
import sql
import server/db { Tx }
import ./access { Officer, Supplies }
import ./meter_rules
import ./meters
import ./notice_rules
import ./notices
import ./site { Holding }
import ./values { Lot }

// Call this once the sale has been saved.
pub fn follow_sale(officer: Officer, edit tx: Tx, lot: Lot, seller_id: Int) {
  for id in affected_by_sale(officer, edit tx, lot, seller_id) {
    lots = tx.all<Lot>("select lot from {access.supplies(officer)} where connection_id = {id}")
    after = holdings_of(officer, edit tx, lots)
    before = after.filter(holding => holding.lot != lot) + [Holding { lot, customer_id: seller_id }]
    follow(officer, edit tx, id, before, after)
  }
}

// Returns the lot's connections that have a disconnection, or a meter whose customer has just left.
// The rest aren't read, since an estate's has thousands of lots, and its sales would all conflict.
fn affected_by_sale(officer: Officer, edit tx: Tx, lot: Lot, seller_id: Int) -> List<Int> {
  supplies = access.supplies(officer)
  has_disconnection: sql.Where<Supplies> = """
    exists (
      select 1 from {access.notices(officer)} where connection_id = supply.connection_id
        and kind = 'disconnection' and status = 'standing')
    """
  seller_has_meter: sql.Where<Supplies> = """
    exists (
      select 1 from {access.meters(officer)} where connection_id = supply.connection_id
        and is_active and customer_id = {seller_id})
    """
  seller_still_has_lot: sql.Where<Supplies> = """
    exists (
      select 1 from {supplies} other where connection_id = supply.connection_id and {seller_id} =
        (select customer_id from {access.properties(officer)} where lot = other.lot))
    """
  affected = supplies
    .where("lot = {lot}")
    .where("({has_disconnection} or ({seller_has_meter} and not ({seller_still_has_lot})))")
  tx.all<Int>("select connection_id from {affected} order by connection_id")
}

// `before` has the lots that were on the connection, and `after` those that are now.
pub fn follow_reshare(officer: Officer, edit tx: Tx, id: Int, before: [Lot], after: [Lot]) {
  old_holdings = holdings_of(officer, edit tx, before)
  holdings = holdings_of(officer, edit tx, after)
  follow(officer, edit tx, id, old_holdings, holdings)
}

fn holdings_of(officer: Officer, edit tx: Tx, lots: [Lot]) -> List<Holding> {
  tx.all<Holding>("select * from {access.properties(officer)} where lot = any({lots})")
}

fn follow(officer: Officer, edit tx: Tx, id: Int, before: [Holding], after: [Holding]) {
  if notice_rules.for_change_of_holders(before, after) is some(why) {
    notices.cancel_disconnections(officer, edit tx, id, why)
  }

  // The database refuses an active meter that has no lot, whoever its customer is.
  if after.is_empty() { return }
  meter = tx.one<site.Meter>("""
    select id as meter_id, customer_id from {access.meters(officer)}
    where connection_id = {id} and is_active
    """)
    else return
  next_id = meter_rules.next_customer_without_plan(meter.customer_id, before, after)
    else fail meters.needs_customer(meter.meter_id)
  if next_id != meter.customer_id { meters.assign(officer, edit tx, meter.meter_id, next_id) }
}
