// A connection is a pipe with a valve, fed from the main or from another connection. It has a
// share for every property that its water reaches, including those on connections that it feeds.
import error
import json { Json }
import sql { Row }
import time { Date }
import server/db { Page, Tx }
import server/http { Created, SignedIn }
import server/verbs { Verbs }
import ./access { Officer }
import ./dates { Dated }
import ./history
import ./holders
import ./notices
import ./properties
import ./shares { Portion, Share }
import ./supplies { Split }
import ./values { Added, Line, Lot, Paging }

pub fn add_routes(edit router: http.Router<Text>) {
  router.read("GET /connections", list_connections)
  router.query("GET /connections/:id/shares", show_shares)

  // These list every lot on a connection, and an estate may have thousands.
  router.with(http.Options { max_body: 1536 << 10 }, group => {
    group.change("POST /connections", add_connection)
    group.change("PUT /connections/:id/shares", set_shares)
  })
}

// `upstream` lists the connections that its water comes through, starting at the main.
pub data Connection is Json, Row { id: Int, location: Text, upstream: List<Int> }

// Returns the connection that a request's path names.
pub fn find(edit tx: Tx, id: Int) -> Connection {
  error.found(tx.find<Connection>(access.network(), id))
}

data NewConnection is Json { location: Line, fed_by: Int?, shares: List<NewShare> }

fn add_connection(
  officer: Officer,
  edit tx: Tx,
  dated: Dated,
  new: NewConnection,
) -> Created<Added> {
  on = dated.date()
  var upstream = List<Int>()
  if new.fed_by is some(feeder_id) {
    feeder = tx.find<Connection>(access.network(), feeder_id)
      else fail error.conflict("there's no connection {feeder_id}", code: "unknown_connection")
    upstream = feeder.upstream + [feeder.id]
  }

  empty = supplies.NewConnection { location: new.location, upstream, shares: [] }
  id = supplies.add_connections(officer, edit tx, [empty], on)[0]
  set_shares(officer, edit tx, id, Dated { on }, NewShares { shares: new.shares })
  Created(Added { id })
}

data Filter is http.Query { lot: Lot? = none }

// Developers may ask this, since a plan has to account for each pipe on its land.
fn list_connections(_: SignedIn<Text>, filter: Filter, paging: Paging) -> Page<Connection> {
  rows = if filter.lot is some(lot) { access.network_to([lot]) } else { access.network() }
  db.page<Connection>(rows, "id", paging.page())
}

data Shares is Json { shares: List<Share> }

fn show_shares(officer: Officer, edit tx: Tx, id: Int) -> Shares {
  _ = find(edit tx, id)
  Shares { shares: supplies.shares_of(officer, edit tx, id) }
}

data NewShare { lot: Lot, percent: Portion, ends_here: Bool? }
data NewShares is Json { shares: List<NewShare> }

fn set_shares(officer: Officer, edit tx: Tx, id: Int, dated: Dated, new: NewShares) {
  on = dated.date()
  connection = find(edit tx, id)
  before = supplies.shares_of(officer, edit tx, id)
  after = with_ends(new.shares, before)
  lots = after.map(share => share.lot)
  error.check(values.first_repeat(lots) is none, "a lot has two shares", code: "repeated_lot")
  error.check(shares.add_up(after), "the shares must total 100", code: "shares_not_100")
  properties.check_current(edit tx, lots)
  joining = lots_only_in(after, before)
  history.check_reshare(officer, edit tx, connection.upstream + [id], joining, on)
  if after.sorted_by(share => share.lot[..]) != before.sorted_by(share => share.lot[..]) {
    supplies.replace_shares(officer, edit tx, [Split { connection_id: id, shares: after }], on)
  }

  if connection.upstream.last() is some(feeder_id) {
    supplies.clear_ends(officer, edit tx, feeder_id, joining, on)
  }

  taken_off = lots_only_in(before, after)
  check_off_branches(officer, edit tx, id, taken_off)
  above = leave_upstream(officer, edit tx, connection.upstream, taken_off, on)
  check_water(officer, edit tx, taken_off)
  for change in [Resupplied.of(id, before, after)] + above {
    notices.follow_supply(officer, edit tx, change.id, change.before, change.after)
    holders.follow_supply(officer, edit tx, change.id, change.before, change.after)
  }
}

// Unless the officer says, a pipe ends where it did, and at each lot that's new to it.
fn with_ends(given: [NewShare], before: [Share]) -> List<Share> {
  ended = Map.of(before, share => (share.lot, share.ends_here))
  given.map(share => Share {
    lot: share.lot,
    percent: share.percent,
    ends_here: share.ends_here else ended.get(share.lot) else true,
  })
}

fn lots_only_in(these: [Share], others: [Share]) -> List<Lot> {
  excluded = Set.of(others.map(share => share.lot))
  these.map(share => share.lot).filter(lot => not excluded.has(lot))
}

// The lots that were on a connection, and those that are now.
data Resupplied { id: Int, before: List<Lot>, after: List<Lot> }

fn Resupplied.of(id: Int, before: [Share], after: [Share]) -> Resupplied {
  Resupplied { id, before: before.map(share => share.lot), after: after.map(share => share.lot) }
}

// Takes lots that have left a branch off each connection above it that no longer reaches them.
fn leave_upstream(
  officer: Officer,
  edit tx: Tx,
  upstream: [Int],
  lots: [Lot],
  on: Date,
) -> List<Resupplied> {
  var changes = List<Resupplied>(), leaving = Set.of(lots)
  for id in upstream.reversed() {
    if leaving.is_empty() { break }
    leaving = leaving.difference(on_branches(officer, edit tx, id, leaving.keys()))
    before = supplies.shares_of(officer, edit tx, id)
    staying = before.filter(share => share.ends_here or not leaving.has(share.lot))
    leaving = Set.of(lots_only_in(before, staying))
    if leaving.is_empty() { break }

    after = shares.redistribute(staying, retired: [], joining: [], ends_at: [])
    supplies.replace_shares(officer, edit tx, [Split { connection_id: id, shares: after }], on)
    changes.push(Resupplied.of(id, before, after))
  }

  changes
}

// Returns those of the lots that a branch of the connection supplies.
fn on_branches(officer: Officer, edit tx: Tx, id: Int, lots: [Lot]) -> Set<Lot> {
  Set.of(tx.all<Lot>("""
    select lot from {access.supplies(officer)} where lot = any({lots})
      and (select fed_by from {access.network()} where id = supply.connection_id) = {id}
    """))
}

// The database would refuse this too, but only once the officer had been asked to move the meter.
fn check_off_branches(officer: Officer, edit tx: Tx, id: Int, lots: [Lot]) {
  if lots.is_empty() or on_branches(officer, edit tx, id, lots).is_empty() { return }
  fail error.conflict("A connection can only supply properties that the one feeding it supplies.")
}

// The database would refuse this too, but couldn't say which lot it is.
fn check_water(officer: Officer, edit tx: Tx, lots: [Lot]) {
  if lots.is_empty() { return }
  dry = tx.all<Lot>("""
    select lot from {access.occupants(officer)} where lot = any({lots})
    except select lot from {access.supplies(officer)} where lot = any({lots}) and ends_here
    """)
  if dry.min() is some(lot) { fail left_without_water(lot) }
}

pub fn left_without_water(lot: Lot) -> error.Error {
  error.with_field(error.conflict("is occupied, and no pipe reaches it", "left_without_water"), lot)
}
