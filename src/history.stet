// What the register used to say, which charges are worked out from. Each row holds from `since`,
// and one that has been replaced holds up to, but not including, `until`.
import error
import time { Date }
import server/db { Tx }
import ./access { Officer }
import ./values { Lot }

// ## Keeping the past

// Call this before a sale is saved.
pub fn end_holding(officer: Officer, edit tx: Tx, lot: Lot, on: Date) {
  tx.execute("""
    insert into {access.past_holdings(officer)} (lot, customer_id, since, until)
    select lot, customer_id, held_since, {on}::date from {access.properties(officer)}
    where lot = {lot} and held_since < {on}
    """)
}

// ## Keeping it in order

// Fails if any of the lots got its holder after that day.
pub fn check_held_by(officer: Officer, edit tx: Tx, lots: [Lot], on: Date) {
  later = tx.all<Lot>(
    "select lot from {access.properties(officer)} where lot = any({lots}) and held_since > {on}"
  )
  if later.min() is some(lot) {
    fail error.with_field(out_of_order("got its holder after that date"), lot)
  }
}

pub fn out_of_order(take why: error.Sentence) -> error.Error { error.conflict(why, "out_of_order") }
