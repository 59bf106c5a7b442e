// Decides what a change does to a meter.
import ./site { Holding, holds_all, holds_any, holds_some, sole_customer }

// Returns who answers for a meter once a plan has taken the lots on it from `before` to `after`, or
// none if an officer has to say.
pub fn next_customer(current: Int, before: [Holding], after: [Holding]) -> Int? {
  claim every id: Int { (result == id) == is_responsible(id, current, before, after) }

  // Nobody is handed a meter unless every lot on it is theirs.
  claim if result is some(id) and id != current {
    after.size > 0 and every holding in after { holding.customer_id == id }
  }

  // A holder whose land has left the meter doesn't go on answering for it.
  claim if result == current and any holding in before { holding.customer_id == current } {
    any holding in after { holding.customer_id == current }
  }

  // One who still has land on it does.
  claim if any holding in after { holding.customer_id == current } { result == current }

  // An owners corporation answers for a common meter without holding a lot.
  is_manager = before.size > 1 and not holds_any(current, before)
  if holds_any(current, after) or (is_manager and after.size > 1) { return current }
  sole_customer(after)
}

// Like `next_customer`, after a sale or an officer's change of shares.
pub fn next_customer_without_plan(current: Int, before: [Holding], after: [Holding]) -> Int? {
  // It only moves when its customer's last lot goes, so a tenant or an owners corporation keeps it.
  claim (result == current) == (holds_some(current, after) or not holds_some(current, before))

  // Nobody is handed a meter unless every lot on it is theirs, and then no officer is asked.
  claim if result is some(id) and id != current { holds_all(id, after) }
  claim if result is none {
    every id: Int { not holds_all(id, after) }
  }

  has_left = holds_any(current, before) and not holds_any(current, after)
  if has_left { sole_customer(after) } else { current }
}

// The rule in NOTES.md, for claims: whether `id` should answer for a meter that `current` had.
pub spec fn is_responsible(id: Int, current: Int, before: [Holding], after: [Holding]) -> Bool {
  if holds_some(current, after) { return id == current }
  stays_common = before.size > 1 and after.size > 1
  if stays_common and not holds_some(current, before) { return id == current }
  holds_all(id, after)
}
