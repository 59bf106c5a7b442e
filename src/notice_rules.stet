// Decides what a change does to a shutoff notice.
import ./notices { Cancellation, Kind }

// Who is on a connection after a change. A newcomer is an occupant or a customer who wasn't before.
pub data Reach { is_capped: Bool, has_protected: Bool, has_newcomer: Bool }

// Returns why a notice can no longer stand, or none if it passes to the lots now on its connection.
pub fn cancellation(kind: Kind, reach: Reach) -> Cancellation? {
  if reach.is_capped { return :connection_capped }
  match kind {
    :disconnection if reach.has_protected => :protected_occupant
    :disconnection if reach.has_newcomer => :reaches_new_people
    :disconnection | :works => none
  }
}
