// The part of the register that a plan touches: each connection to its old lots, and everything
// that those supply, including neighbours.
import sql { Row }
import ./notices { Kind }
import ./shares { Share }
import ./values { Lot }

pub data Site { holdings: List<Holding>, occupants: List<Occupant>, connections: List<Connection> }

pub data Holding is Row { lot: Lot, customer_id: Int }
pub data Occupant is Row { id: Int, lot: Lot, is_protected: Bool }

pub data Connection {
  id: Int,
  upstream: List<Int>,
  shares: List<Share>,
  meter: Meter? = none,
  notices: List<Notice> = [],
}

// Only active meters and standing notices are part of a site.
pub data Meter is Row { meter_id: Int, customer_id: Int }
pub data Notice is Row { id: Int, kind: Kind }

pub fn holds_any(customer_id: Int, holdings: [Holding]) -> Bool {
  holdings.any(holding => holding.customer_id == customer_id)
}

// Whether some customer holds one of these lots, and none of the others.
pub fn has_stranger(holdings: [Holding], others: [Holding]) -> Bool {
  claim result == any holding in holdings { not holds_some(holding.customer_id, others) }

  known = Set.of(others.map(holding => holding.customer_id))
  holdings.any(holding => not known.has(holding.customer_id))
}

// Returns the customer who holds all of these lots, if one does.
pub fn sole_customer(holdings: [Holding]) -> Int? {
  claim every id: Int { (result == id) == holds_all(id, holdings) }

  first = try holdings.first()
  if holdings.all(holding => holding.customer_id == first.customer_id) {
    first.customer_id
  } else {
    none
  }
}

// ## Terms for claims

pub spec fn holds_some(customer_id: Int, holdings: [Holding]) -> Bool {
  any holding in holdings { holding.customer_id == customer_id }
}

pub spec fn holds_all(customer_id: Int, holdings: [Holding]) -> Bool {
  holdings.size > 0 and every holding in holdings { holding.customer_id == customer_id }
}
