// The part of a connection's charges that each property on it bears.
import json { Json }
import sql { Row }
import ./values { Lot }

pub type Percent = Decimal(2)
pub type Portion = Percent where 0 <= it <= 100

pub data Share is Json, Row { lot: Lot, percent: Portion }

// A connection either supplies nothing, or is shared out completely.
pub fn add_up(shares: [Share]) -> Bool {
  shares.is_empty() or shares.sum(share => share.percent) == 100
}
