// Reads and writes the shares of connections. No other module writes one. Each write here keeps the
// rows that it replaces, for charges, and records its date, which no later change can come before.
// Checking that date is up to the caller, by history.stet.
import sql { Row }
import time { Date }
import server/db { Tx }
import server/row
import ./access { Officer, Supplies }
import ./shares { Share }
import ./values { Lot }

pub fn shares_of(officer: Officer, edit tx: Tx, id: Int) -> List<Share> {
  tx.all<Share>("select * from {access.supplies(officer)} where connection_id = {id} order by lot")
}

pub data NewConnection { location: Str, upstream: [Int], shares: [Share] }

// Returns their ids. Adding a connection counts as a change of its shares, even if it has none.
pub fn add_connections(officer: Officer, edit tx: Tx, new: [NewConnection], on: Date) -> List<Int> {
  var ids = List<Int>()
  for pipe in new {
    id = row.required(tx.execute_one<Int>("""
      insert into {access.connections(officer)} (location, fed_by, upstream)
      values ({pipe.location}, {pipe.upstream.last()}, {pipe.upstream}::bigint[]) returning id
      """))
    add_missing(officer, edit tx, id, pipe.shares, on)
    ids.push(id)
  }

  record_changes(officer, edit tx, ids, on)
  ids
}

// All of one connection's shares.
pub data Split { connection_id: Int, shares: [Share] }

// Leaves alone the rows that are already right, since the database checks its rules for each one
// that's written, and an estate has thousands.
pub fn replace_shares(officer: Officer, edit tx: Tx, splits: [Split], on: Date) {
  for split in splits {
    stale: sql.Fragment<Supplies> = """
      connection_id = {split.connection_id} and (lot, percent, ends_here) not in (select * from unnest(
        {split.shares.map(share => share.lot)}::text[],
        {split.shares.map(share => share.percent)}::numeric[],
        {split.shares.map(share => share.ends_here)}::boolean[]))
      """
    keep_past(officer, edit tx, stale, on)
    tx.execute("delete from {access.supplies(officer)} where {stale}")
    add_missing(officer, edit tx, split.connection_id, split.shares, on)
  }

  record_changes(officer, edit tx, splits.map(split => split.connection_id), on)
}

// Stops the connection from ending at these lots. They keep their shares.
pub fn clear_ends(officer: Officer, edit tx: Tx, connection_id: Int, lots: [Lot], on: Date) {
  ending: sql.Fragment<Supplies> =
    "connection_id = {connection_id} and lot = any({lots}) and ends_here"
  keep_past(officer, edit tx, ending, on)
  cleared = tx.execute_and_count(
    "update {access.supplies(officer)} set ends_here = false, since = {on} where {ending}"
  )
  if cleared > 0 { record_changes(officer, edit tx, [connection_id], on) }
}

data NewSupply is Row { connection_id: Int, share: Share, since: Date }

// Adds the shares of the lots that have none on the connection.
fn add_missing(officer: Officer, edit tx: Tx, connection_id: Int, new: [Share], on: Date) {
  rows = new.map(share => NewSupply { connection_id, share, since: on })
  _ = tx.insert_all(access.supplies(officer), rows, on_conflict: "(connection_id, lot) do nothing")
}

// Call this before the rows are changed or deleted.
fn keep_past(officer: Officer, edit tx: Tx, which: sql.Fragment<Supplies>, on: Date) {
  tx.execute("""
    insert into {access.past_supplies(officer)} (connection_id, lot, percent, ends_here, since, until)
    select connection_id, lot, percent, ends_here, since, {on}::date from {access.supplies(officer)}
    where ({which}) and since < {on}
    """)
}

fn record_changes(officer: Officer, edit tx: Tx, ids: [Int], on: Date) {
  if ids.is_empty() { return }
  tx.execute("""
    insert into {access.share_changes(officer)} (connection_id, changed_on)
    select unnest({ids}::bigint[]), {on}::date on conflict do nothing
    """)
}
