// The part of a connection's charges that each property on it bears.
import json { Json }
import sql { Row }
import ./plan { NewLot }
import ./values { Lot }

pub type Percent = Decimal(2)
pub type Portion = Percent where 0 <= it <= 100

// `ends_here` is true if the pipe itself ends at the lot, whether or not a branch of it does too.
pub data Share is Json, Row { lot: Lot, percent: Portion, ends_here: Bool }

// A connection either supplies nothing, or is shared out completely.
pub fn add_up(shares: [Share]) -> Bool {
  shares.is_empty() or shares.sum(share => share.percent) == 100
}

// Returns a connection's shares once the `retired` lots have left it, and the `joining` ones are on
// it. Those take over what the retired lots bore. If there are none, the neighbours do. `ends_at`
// has the joining lots where the pipe itself ends.
pub fn redistribute(
  before: [Share],
  retired: [Lot],
  joining: [NewLot],
  ends_at: [Lot],
) -> List<Share> {
  claim result.is_empty() or result.sum(share => share.percent) == 100

  // The lots with a share are exactly the neighbours and those that join.
  claim every share in before { retired.has(share.lot) or reaches(result, share.lot) }
  claim every new in joining { reaches(result, new.lot) }
  claim every share in result {
    joining.any(new => new.lot == share.lot)
      or (reaches(before, share.lot) and not retired.has(share.lot))
  }

  // The pipe ends at the joining lots that `ends_at` has, and at the neighbours where it did.
  claim every share in result {
    (joining.any(new => new.lot == share.lot) and share.ends_here == ends_at.has(share.lot))
      or (keeps_end(share, before) and not retired.has(share.lot))
  }

  // A neighbour's share doesn't move while the land stays on the connection.
  claim if not joining.is_empty() {
    every share in before { retired.has(share.lot) or result.has(share) }
  }

  claim are_fair(result, before.filter(share => not retired.has(share.lot)), joining)

  neighbours = before.filter(share => not retired.has(share.lot))
  if not joining.is_empty() {
    freed = 100 - neighbours.sum(share => share.percent)
    return neighbours + divide(freed, joining.map(new => {
      Weight { lot: new.lot, weight: new.entitlement, ends_here: ends_at.has(new.lot) }
    }))
  }

  if neighbours.is_empty() { return [] }
  are_all_zero = neighbours.all(share => share.percent == 0)
  weights = neighbours.map(share => {
    weight = if are_all_zero { 1 } else { share.percent.units }
    Weight { lot: share.lot, weight, ends_here: share.ends_here }
  })

  spec borne = neighbours.sum(share => share.percent.units)
  prove are_all_zero == (borne == 0)
  prove if are_all_zero { weights.sum(each => each.weight) == neighbours.size }
  prove if not are_all_zero { weights.sum(each => each.weight) == borne }
  divide(100, weights)
}

data Weight { lot: Lot, weight: Size, ends_here: Bool }

fn divide(amount: Portion, among: [Weight]) -> List<Share> {
  claim result.sum(share => share.percent) == amount
  claim result.size == among.size and every i in 0..among.size {
    result[i].lot == among[i].lot and result[i].ends_here == among[i].ends_here
  }

  claim every i in 0..among.size {
    is_in_proportion(result[i], amount.units, among[i].weight, among.sum(each => each.weight))
  }

  percents = Percent.split_by_weights(amount, among.map(each => Int(each.weight)))
    else panic("some lot has a weight")
  List.filled_by(among.size, i => {
    Share { lot: among[i].lot, percent: percents[i], ends_here: among[i].ends_here }
  })
}

// ## Terms for claims

pub spec fn reaches(shares: [Share], lot: Lot) -> Bool {
  any share in shares { share.lot == lot }
}

pub spec fn keeps_end(share: Share, before: [Share]) -> Bool {
  any earlier in before {
    earlier.lot == share.lot and earlier.ends_here == share.ends_here
  }
}

// Whether the share is less than 0.01 from `weight` parts in `whole` of an amount.
spec fn is_in_proportion(share: Share, hundredths: Int, weight: Int, whole: Int) -> Bool {
  opaque
  -whole < share.percent.units * whole - hundredths * weight < whole
}

// The lots that join divide what the neighbours don't bear, by entitlement. If none joins, the
// neighbours divide it all, in proportion to what they bore, or equally if that was nothing.
pub spec fn are_fair(shares: [Share], neighbours: [Share], joining: [NewLot]) -> Bool {
  opaque
  borne = neighbours.sum(share => share.percent.units)
  if joining.size > 0 {
    whole = joining.sum(new => new.entitlement)
    return every new in joining {
      has_part(shares, new.lot, 10_000 - borne, new.entitlement, whole)
    }
  }

  every neighbour in neighbours {
    if borne == 0 {
      has_part(shares, neighbour.lot, 10_000, 1, neighbours.size)
    } else {
      has_part(shares, neighbour.lot, 10_000, neighbour.percent.units, borne)
    }
  }
}

spec fn has_part(shares: [Share], lot: Lot, hundredths: Int, weight: Int, whole: Int) -> Bool {
  any share in shares {
    share.lot == lot and is_in_proportion(share, hundredths, weight, whole)
  }
}
