// Decides what a change does to a shutoff notice.
import ./notices { Cancellation, Kind }
import ./site { Holding, has_stranger, holds_some }

// Who is on a connection after a change. A newcomer is an occupant or a customer who wasn't before.
// A leaver is a customer who no longer holds a lot on it, or no longer has its meter.
pub data Reach { is_capped: Bool, has_protected: Bool, has_newcomer: Bool, has_leaver: Bool }

// Returns why a notice can no longer stand, or none if it passes to the lots now on its connection.
pub fn cancellation(kind: Kind, reach: Reach) -> Cancellation? {
  if reach.is_capped { return :connection_capped }
  match kind {
    :disconnection if reach.has_protected => :protected_occupant
    :disconnection if reach.has_newcomer => :reaches_new_people
    :disconnection if reach.has_leaver => :customer_left
    :disconnection | :works => none
  }
}

// Returns why a disconnection can't stand once the lots on its connection have gone from `before`
// to `after`, going only by who holds them.
pub fn for_change_of_holders(before: [Holding], after: [Holding]) -> Cancellation? {
  claim (result is none) == every id: Int { holds_some(id, before) == holds_some(id, after) }
  claim (result == :reaches_new_people)
    == any holding in after { not holds_some(holding.customer_id, before) }
  claim result is none | some(:reaches_new_people) | some(:customer_left)

  if has_stranger(after, before) { return :reaches_new_people }
  if has_stranger(before, after) { :customer_left } else { none }
}
