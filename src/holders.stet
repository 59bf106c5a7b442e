// What follows when a sale, or an officer's change of shares, alters who holds the lots on a
// connection. For a plan, reassign.stet works that out.
import server/db { Tx }
import ./access { Officer }
import ./meter_rules
import ./meters
import ./notice_rules
import ./notices
import ./site { Holding }
import ./values { Lot }

// Call this once the sale has been saved.
pub fn follow_sale(officer: Officer, edit tx: Tx, lot: Lot, seller_id: Int) {
  // An estate's connection has thousands of lots, so they're only read if something is at stake.
  ids = tx.all<Int>("""
    select connection_id from {access.supplies(officer)} where lot = {lot} and (
      exists (
        select 1 from {access.meters(officer)} where meter.connection_id = supply.connection_id
          and is_active and customer_id = {seller_id})
      or exists (
        select 1 from {access.notices(officer)} where notice.connection_id = supply.connection_id
          and kind = 'disconnection' and status = 'standing'))
    order by connection_id
    """)
  for id in ids {
    lots = tx.all<Lot>("select lot from {access.supplies(officer)} where connection_id = {id}")
    after = holdings_of(officer, edit tx, lots)
    before = after.filter(holding => holding.lot != lot) + [Holding { lot, customer_id: seller_id }]
    follow(officer, edit tx, id, before, after)
  }
}

pub fn follow_supply(officer: Officer, edit tx: Tx, id: Int, before: [Lot], after: [Lot]) {
  if Set.of(after).has_all(Set.of(before)) { return }
  old_holdings = holdings_of(officer, edit tx, before)
  holdings = holdings_of(officer, edit tx, after)
  follow(officer, edit tx, id, old_holdings, holdings)
}

fn holdings_of(officer: Officer, edit tx: Tx, lots: [Lot]) -> List<Holding> {
  tx.all<Holding>("select * from {access.properties(officer)} where lot = any({lots})")
}

fn follow(officer: Officer, edit tx: Tx, id: Int, before: [Holding], after: [Holding]) {
  if notice_rules.for_change_of_holders(before, after) is some(why) {
    notices.cancel_disconnections(officer, edit tx, id, why)
  }

  // The database refuses an active meter that has no lot, whoever its customer is.
  if after.is_empty() { return }
  meter = tx.one<site.Meter>("""
    select id as meter_id, customer_id from {access.meters(officer)}
    where connection_id = {id} and is_active
    """)
    else return
  next_id = meter_rules.next_customer_without_plan(meter.customer_id, before, after)
    else fail meters.needs_customer(meter.meter_id)
  if next_id != meter.customer_id { meters.assign(officer, edit tx, meter.meter_id, next_id) }
}
