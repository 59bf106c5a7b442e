// Sorts things that are at lots, such as holders and occupants, by the connections that reach them.
import ./shares { Share, reaches }
import ./values { Lot }

// Returns the items at the lots of each connection. It goes through them once, since an estate has
// tens of thousands of occupants, and a plan may have thousands of pipes.
pub fn on_each<T: Copy + Equal>(
  splits: [List<Share>],
  items: [T],
  lot_of: pure fn(T) -> Lot,
) -> List<List<T>> {
  claim result.size == splits.size
  claim every i, split in splits {
    result[i] == items.filter(item => reaches(split, lot_of(item)))
  }

  pipes_to = positions_by_lot(splits)
  var found = List.filled(splits.size, List<T>())
  for at, item in items {
    invariant found.size == splits.size
    invariant every i, split in splits {
      found[i] == items[..at].filter(each => reaches(split, lot_of(each)))
    }

    pipes = pipes_to.get(lot_of(item)) else continue
    for i in pipes {
      invariant found.size == splits.size
      invariant every other, split in splits {
        found[other] == items[..if _rest.has(other) { at } else { at + 1 }].filter(
          each => reaches(split, lot_of(each))
        )
      }

      found[i].push(item)
    }
  }

  found
}

fn positions_by_lot(splits: [List<Share>]) -> Map<Lot, Set<Int>> {
  claim every lot: Lot, i: Int {
    is_listed(result, lot, i) == (0 <= i < splits.size and reaches(splits[i], lot))
  }

  var found = Map<Lot, Set<Int>>()
  for at, split in splits {
    for done, share in split {
      invariant every lot: Lot, i: Int {
        is_listed(found, lot, i)
          == ((0 <= i < at and reaches(splits[i], lot))
            or (i == at and reaches(split[..done], lot)))
      }

      found.get_or_insert(share.lot, Set()).add(at)
    }
  }

  found
}

spec fn is_listed(positions: Map<Lot, Set<Int>>, lot: Lot, position: Int) -> Bool {
  positions.get(lot) is some(listed) and listed.has(position)
}
