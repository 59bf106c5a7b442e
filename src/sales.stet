// A lot is sold, or its latest sale gets another date. Either way, the seller's holding is kept for
// charges, and runs up to the day on which the buyer's starts.
import error
import sql { Row }
import time { Date }
import server/db { Tx }
import ./access { Officer }
import ./history
import ./holders
import ./values { Lot }

pub fn sell(officer: Officer, edit tx: Tx, lot: Lot, seller_id: Int, buyer_id: Int, on: Date) {
  history.check_uncharged(officer, edit tx, lot, on)
  history.check_held_by(officer, edit tx, [lot], on)

  // A holding of no days is kept too, since its sale may move.
  lots = access.properties(officer)
  tx.execute("""
    insert into {access.past_holdings(officer)} (lot, customer_id, since, until)
    select lot, customer_id, held_since, {on}::date from {lots} where lot = {lot}
    """)
  tx.must_change("update {lots} set customer_id = {buyer_id}, held_since = {on} where lot = {lot}")
  holders.follow_sale(officer, edit tx, lot, seller_id)
}

data PastHolding is Row { id: Int, is_after_new_date: Bool, until: Date }

// It's checked as a sale on the earlier of the two dates would be, while the seller still held the
// lot. The lot keeps its holder, so no meter or notice changes.
pub fn move_latest(officer: Officer, edit tx: Tx, lot: Lot, on: Date) {
  past = access.past_holdings(officer)
  seller = tx.one<PastHolding>("""
    select id, since > {on} as is_after_new_date, until from {past} where lot = {lot}
    order by since desc, id desc limit 1
    """)
    else fail error.with_field(error.conflict("has no dated sale to move", "not_sold"), lot)
  history.check_uncharged(officer, edit tx, lot, min(seller.until, on))
  if seller.is_after_new_date {
    fail error.with_field(history.out_of_order("went to its seller after that date"), lot)
  }

  tx.must_change("update {past} set until = {on} where id = {seller.id}")
  tx.must_change("update {access.properties(officer)} set held_since = {on} where lot = {lot}")
}
