// The part of the register that a plan touches: each connection to its old lots, and everything
// that those supply, including neighbours.
import ./shares { Share }
import ./values { Lot }

pub data Site { holdings: List<Holding>, occupants: List<Occupant>, connections: List<Connection> }

pub data Holding { lot: Lot, customer_id: Int }
pub data Occupant { id: Int, lot: Lot, is_protected: Bool }
pub data Connection { id: Int, upstream: List<Int>, shares: List<Share> }
