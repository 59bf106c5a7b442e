// An officer sets a connection's shares, which may also change those of the connections above it.
// For a plan, reassign.stet works out the shares.
import error
import time { Date }
import server/db { Tx }
import ./access { Officer }
import ./connections { Connection }
import ./history
import ./holders
import ./notices
import ./properties
import ./shares { Portion, Share }
import ./supplies { Split }
import ./values { Lot }

pub data NewShare { lot: Lot, percent: Portion, ends_here: Bool? }

// What the request does to one connection's shares.
data Change {
  id: Int,
  before: List<Share>,
  after: List<Share>,
  joining: List<Lot>,
  leaving: List<Lot>,
}

fn Change.new(id: Int, take before: List<Share>, take after: List<Share>) -> Change {
  (joining, leaving) = (lots_only_in(after, before), lots_only_in(before, after))
  Change { id, before, after, joining, leaving }
}

fn Change.alters_anything(self) -> Bool {
  @after.sorted_by(share => share.lot[..]) != @before.sorted_by(share => share.lot[..])
}

// The request gets the first refusal that these steps come to. The last two go by the saved rows,
// and their refusals roll those back.
pub fn carry_out(officer: Officer, edit tx: Tx, pipe: Connection, given: [NewShare], on: Date) {
  before = supplies.shares_of(officer, edit tx, pipe.id)
  after = with_ends(given, before)
  own = Change(pipe.id, before, after)
  check_request(officer, edit tx, own, pipe.upstream, on)
  above = save_with_upstream(officer, edit tx, own, pipe.upstream, on)
  check_water(officer, edit tx, own.leaving)
  for change in [own] + above { update_notices_and_meter(officer, edit tx, change) }
}

// Unless the officer says, a pipe ends where it did, and at each lot that's new to it.
fn with_ends(given: [NewShare], before: [Share]) -> List<Share> {
  ended = Map.of(before, share => (share.lot, share.ends_here))
  given.map(share => Share {
    lot: share.lot,
    percent: share.percent,
    ends_here: share.ends_here else ended.get(share.lot) else true,
  })
}

fn lots_of(split: [Share]) -> List<Lot> { split.map(share => share.lot) }

fn lots_only_in(these: [Share], others: [Share]) -> List<Lot> {
  excluded = Set.of(lots_of(others))
  lots_of(these).filter(lot => not excluded.has(lot))
}

// ## Checking

fn check_request(officer: Officer, edit tx: Tx, own: Change, upstream: [Int], on: Date) {
  lots = lots_of(own.after)
  error.check(values.first_repeat(lots) is none, "a lot has two shares", code: "repeated_lot")
  error.check(shares.add_up(own.after), "the shares must total 100", code: "shares_not_100")
  properties.check_current(edit tx, lots)
  history.check_reshare(officer, edit tx, upstream + [own.id], own.joining, on)
  check_off_branches(officer, edit tx, own.id, own.leaving)
}

// The database would refuse this too, but only once the officer had been asked to move the meter.
fn check_off_branches(officer: Officer, edit tx: Tx, id: Int, lots: [Lot]) {
  if lots.is_empty() or on_branches(officer, edit tx, id, lots).is_empty() { return }
  fail error.conflict("A connection can only supply properties that the one feeding it supplies.")
}

// Returns those of the lots that a branch of the connection supplies.
fn on_branches(officer: Officer, edit tx: Tx, id: Int, lots: [Lot]) -> Set<Lot> {
  Set.of(tx.all<Lot>("""
    select lot from {access.supplies(officer)} where lot = any({lots})
      and (select fed_by from {access.network()} where id = supply.connection_id) = {id}
    """))
}

// The database would refuse this too, but couldn't say which lot it is.
fn check_water(officer: Officer, edit tx: Tx, lots: [Lot]) {
  if lots.is_empty() { return }
  dry = tx.all<Lot>("""
    select lot from {access.occupants(officer)} where lot = any({lots})
    except select lot from {access.supplies(officer)} where lot = any({lots}) and ends_here
    """)
  if dry.min() is some(lot) { fail connections.left_without_water(lot) }
}

// ## Saving

// Returns the changes to the connections above that lost a lot, nearest first.
fn save_with_upstream(
  officer: Officer,
  edit tx: Tx,
  own: Change,
  upstream: [Int],
  on: Date,
) -> List<Change> {
  // Setting the shares that a connection already has doesn't count as a change.
  if not own.alters_anything() { return [] }
  save(officer, edit tx, own, on)
  feeder_id = upstream.last() else return []

  // A lot that joins a branch gets its water from that, and no longer from the feeder itself.
  supplies.clear_ends(officer, edit tx, feeder_id, own.joining, on)
  leave_upstream(officer, edit tx, upstream, own.leaving, on)
}

// Takes lots that have left a branch off each connection above it that no longer reaches them.
fn leave_upstream(
  officer: Officer,
  edit tx: Tx,
  upstream: [Int],
  lots: [Lot],
  on: Date,
) -> List<Change> {
  var changes = List<Change>(), leaving = Set.of(lots)
  for id in upstream.reversed() {
    if leaving.is_empty() { break }
    leaving = leaving.difference(on_branches(officer, edit tx, id, leaving.keys()))
    before = supplies.shares_of(officer, edit tx, id)
    staying = before.filter(share => share.ends_here or not leaving.has(share.lot))
    leaving = Set.of(lots_only_in(before, staying))
    if leaving.is_empty() { break }

    after = shares.redistribute(staying, retired: [], joining: [], ends_at: [])
    change = Change(id, before, after)
    save(officer, edit tx, change, on)
    changes.push(change)
  }

  changes
}

fn save(officer: Officer, edit tx: Tx, change: Change, on: Date) {
  split = Split { connection_id: change.id, shares: change.after }
  supplies.replace_shares(officer, edit tx, [split], on)
}

// ## What follows

// A notice keeps the first reason that it's cancelled for. So the reasons about the pipe and the
// lots that joined it come before the one about a customer who left.
fn update_notices_and_meter(officer: Officer, edit tx: Tx, change: Change) {
  lots = lots_of(change.after)
  if lots.is_empty() {
    notices.cancel(officer, edit tx, "connection_id = {change.id}", :connection_capped)
  } else if not change.joining.is_empty() {
    notices.enforce_protections(officer, edit tx, lots)
    notices.cancel_disconnections(officer, edit tx, change.id, :reaches_new_people)
  }

  if not change.leaving.is_empty() {
    holders.follow_reshare(officer, edit tx, change.id, lots_of(change.before), lots)
  }
}
