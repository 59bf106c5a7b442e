// The part of a connection's charges that each property on it bears.
import json { Json }
import sql { Row }
import ./plan { NewLot }
import ./values { Lot }

pub type Percent = Decimal(2)
pub type Portion = Percent where 0 <= it <= 100

pub data Share is Json, Row { lot: Lot, percent: Portion }

// A connection either supplies nothing, or is shared out completely.
pub fn add_up(shares: [Share]) -> Bool {
  shares.is_empty() or shares.sum(share => share.percent) == 100
}

pub fn includes(shares: [Share], lot: Lot) -> Bool { shares.any(share => share.lot == lot) }

// Returns a connection's shares once the `retired` lots have left it, and the `joining` ones are on
// it. Those take over what the retired lots bore. If there are none, the neighbours do.
pub fn redistribute(before: [Share], retired: [Lot], joining: [NewLot]) -> List<Share> {
  claim result.is_empty() or result.sum(share => share.percent) == 100

  // The lots with a share are exactly the neighbours and those that join.
  claim every share in before { retired.has(share.lot) or includes(result, share.lot) }
  claim every new in joining { includes(result, new.lot) }
  claim every share in result {
    joining.any(new => new.lot == share.lot)
      or (includes(before, share.lot) and not retired.has(share.lot))
  }

  // A neighbour's share doesn't move while the land stays on the connection.
  claim if not joining.is_empty() {
    every share in before { retired.has(share.lot) or result.has(share) }
  }

  neighbours = before.filter(share => not retired.has(share.lot))
  if not joining.is_empty() {
    freed = 100 - neighbours.sum(share => share.percent)
    return neighbours
      + divide(freed, joining.map(new => Weight { lot: new.lot, weight: new.entitlement }))
  }

  if neighbours.is_empty() { return [] }
  are_all_zero = neighbours.all(share => share.percent == 0)
  divide(100, neighbours.map(share => {
    Weight { lot: share.lot, weight: if are_all_zero { 1 } else { share.percent.units } }
  }))
}

data Weight { lot: Lot, weight: Size }

fn divide(amount: Portion, among: [Weight]) -> List<Share> {
  claim result.sum(share => share.percent) == amount
  claim result.size == among.size and every i in 0..among.size { result[i].lot == among[i].lot }

  percents = Percent.split_by_weights(amount, among.map(each => Int(each.weight)))
    else panic("some lot has a weight")
  List.filled_by(among.size, i => Share { lot: among[i].lot, percent: percents[i] })
}
