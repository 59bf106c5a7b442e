// Small types that many parts of the register use.
import json { Json }
import sql { Row }
import server/owned

// A name, an address or the like.
pub type Line = Text
  where not it.is_blank() and it.char_count() <= 200, "must have 1 to 200 characters"

pub type Paragraph = Text
  where not it.is_blank() and it.char_count() <= 1000, "must have 1 to 1000 characters"

// A lot on a survey plan, such as 12RP34567. It has one spelling, since it identifies a property.
pub type Lot = Text where is_lot(it), "must have 1 to 40 capital letters, digits and hyphens"

fn is_lot(text: Str) -> Bool {
  1 <= text.size <= 40 and text.bytes.all(byte => byte is 'A'..='Z' | '0'..='9' | '-')
}

// Reads a list's `after` and `limit` from the query string.
pub type Paging = owned.Wanted<100>

// The reply to a request that adds a row.
pub data Added is Json, Row { id: Int }

pub fn first_repeat<T: Key + Copy>(items: [T]) -> T? {
  claim (result is none) == are_distinct(items)

  var seen = Set<T>()
  for at, item in items {
    invariant are_distinct(items[..at])
    invariant every other: T { seen.has(other) == items[..at].has(other) }

    if seen.has(item) { return item }
    seen.add(item)
  }

  none
}

pub spec fn are_distinct<T: Exact + Equal>(items: [T]) -> Bool {
  every i in 0..items.size { not items[..i].has(items[i]) }
}
