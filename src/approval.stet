// An officer approves a plan. One transaction reads its site, works out the outcome and saves it.
import error
import json { Json }
import sql { Row }
import time { Date }
import server/db { Tx }
import server/http
import server/row_ids { Id }
import server/verbs { Verbs }
import ./access { Changes, Officer }
import ./changes
import ./connections
import ./customers
import ./dates { Dated }
import ./history
import ./meters
import ./notices
import ./plan { Plan }
import ./reassign { Choices, Outcome, Refusal, Rerouted }
import ./shares { Share }
import ./site { Site }
import ./supplies { NewConnection, Split }
import ./values { Lot }

pub fn add_routes(edit router: http.Router<Text>) {
  router.with(http.Options { max_body: 1 << 20, cpu: 2s, time_limit: 2m }, group => {
    group.query("POST /changes/:id/preview", preview)
    group.change("POST /changes/:id/approve", approve)
  })
}

fn preview(officer: Officer, edit tx: Tx, id: Int, dated: Dated, choices: Choices) -> Outcome {
  on = dated.date()
  proposed = changes.pending_plan(edit tx, access.changes(officer).read_only(), id)
  assess(officer, edit tx, proposed, choices, on)
}

data Approved is Json { id: Id<Changes>, outcome: Outcome }
Approved is row_ids.Searchable { skip outcome }

fn approve(officer: Officer, edit tx: Tx, id: Int, dated: Dated, choices: Choices) -> Approved {
  on = dated.date()
  proposed = changes.pending_plan(edit tx, access.changes(officer).read_only(), id)
  outcome = assess(officer, edit tx, proposed, choices, on)
  replace_lots(officer, edit tx, id, proposed, outcome, on)
  carry_notes(officer, edit tx, proposed)
  move_occupants(officer, edit tx, outcome)
  save_pipes(officer, edit tx, outcome, on)
  for pipe in outcome.connections { save_meter_and_notices(officer, edit tx, pipe) }
  changes.record_decision(officer, edit tx, id, :approved)
  Approved { id: Id<Changes>(id), outcome }
}

// The register may have changed since the plan was submitted, so it's checked again.
fn assess(officer: Officer, edit tx: Tx, proposed: Plan, choices: Choices, on: Date) -> Outcome {
  changes.check_fits_register(edit tx, proposed)
  named = choices.lots.map(lot => lot.customer_id) + choices.meters.map(meter => meter.customer_id)
  customers.check_known(officer, edit tx, named)
  history.check_plan(officer, edit tx, proposed.old_lots(), on)
  before = load_site(officer, edit tx, proposed)
  outcome = reassign.work_out(before, proposed, choices) catch refusal { fail explain(refusal) }
  retiring = outcome.connections.filter_map(pipe => {
    if pipe.meter is some(:retired(meter)) { meter.meter_id } else { none }
  })

  meters.check_retirable(officer, edit tx, retiring, on)
  outcome
}

fn explain(refusal: Refusal) -> error.Error {
  match refusal {
    :stray_choice => error.conflict("a choice is repeated, or is outside the plan", "stray_choice")
    :lot_needs_customer(lot) =>
      error.with_field(error.conflict("needs a customer", "lot_needs_customer"), lot)
    :occupant_needs_home(id) =>
      error.conflict("occupant {id} needs a new lot", "occupant_needs_home")
    :meter_needs_customer(id) => meters.needs_customer(id)
    :left_without_water(lot) => connections.left_without_water(lot)
  }
}

// ## Reading the site

data ShareRow is Row { connection_id: Int, share: Share }
data MeterRow is Row { connection_id: Int, meter: site.Meter }
data NoticeRow is Row { connection_id: Int, notice: site.Notice }

fn load_site(officer: Officer, edit tx: Tx, proposed: Plan) -> Site {
  ids = proposed.pipes.map(pipe => pipe.connection_id)
  supplied = tx.all<ShareRow>(
    "select * from {access.supplies(officer)} where connection_id = any({ids}) order by lot"
  )
  lots = proposed.old_lots() + supplied.map(row => row.share.lot)
  Site {
    holdings: tx.all<site.Holding>(
      "select * from {access.properties(officer)} where lot = any({lots}) order by lot"
    ),
    occupants: tx.all<site.Occupant>("""
      select id, lot, exists (
        select 1 from {access.protections(officer)} where occupant_id = occupant.id) as is_protected
      from {access.occupants(officer)} where lot = any({lots}) order by id
      """),
    connections: load_connections(officer, edit tx, ids, supplied),
  }
}

fn load_connections(
  officer: Officer,
  edit tx: Tx,
  ids: [Int],
  supplied: [ShareRow],
) -> List<site.Connection> {
  active = tx.all<MeterRow>("""
    select connection_id, id as meter_id, customer_id from {access.meters(officer)}
    where connection_id = any({ids}) and is_active
    """)
  standing = tx.all<NoticeRow>("""
    select * from {access.notices(officer)}
    where connection_id = any({ids}) and status = 'standing' order by id
    """)
  pipes = tx.all<connections.Connection>(
    "select * from {access.network()} where id = any({ids}) order by id"
  )
  pipes.map(pipe => site.Connection {
    id: pipe.id,
    upstream: pipe.upstream,
    shares: supplied.filter(row => row.connection_id == pipe.id).map(row => row.share),
    meter: active.first_where(row => row.connection_id == pipe.id)?.meter,
    notices: standing.filter(row => row.connection_id == pipe.id).map(row => row.notice),
  })
}

// ## Saving the outcome

data NewProperty is Row { lot: Lot, address: Text, customer_id: Int, held_since: Date }

fn replace_lots(
  officer: Officer,
  edit tx: Tx,
  change_id: Int,
  proposed: Plan,
  outcome: Outcome,
  on: Date,
) {
  rows = access.properties(officer)
  holders = Map.of(outcome.lots, holding => (holding.lot, holding.customer_id))
  _ = tx.insert_all(rows, proposed.lots.map(new => {
    NewProperty {
      lot: new.lot,
      address: new.address,
      customer_id: holders[new.lot],
      held_since: on,
    }
  }))

  tx.execute("""
    update {rows} set is_retired = true, retired_by_change = {change_id}
    where lot = any({proposed.old_lots()})
    """)
}

// Without `notes_to`, nothing says which part of the land a dog or a locked gate is on, so each new
// lot gets the note. Several old lots may have copies of one, and a new lot only gets it once.
fn carry_notes(officer: Officer, edit tx: Tx, proposed: Plan) {
  notes = access.notes(officer)
  named = proposed.replaces.map(replaced => replaced.notes_to)
  tx.execute("""
    insert into {notes} (lot, text, written_for)
    select new_lot, carried.text, carried.written_for from (
      select min(id) as id, text, written_for,
        case when bool_or(notes_to is null) then {proposed.new_lots()}::text[]
          else array_agg(distinct notes_to) end as new_lots
      from {notes}
      join unnest({proposed.old_lots()}::text[], {named}::text[]) replaced (old_lot, notes_to)
        on old_lot = lot
      group by text, written_for) carried, unnest(carried.new_lots) new_lot
    order by carried.id
    """)
}

fn move_occupants(officer: Officer, edit tx: Tx, outcome: Outcome) {
  moving = outcome.occupants.filter(person => person.to != person.from)
  for lot, people in moving.group_by(person => person.to) {
    ids = people.map(person => person.occupant_id)
    tx.execute("update {access.occupants(officer)} set lot = {lot} where id = any({ids})")
  }
}

fn save_pipes(officer: Officer, edit tx: Tx, outcome: Outcome, on: Date) {
  splits = outcome.connections.map(pipe => Split { connection_id: pipe.id, shares: pipe.shares })
  supplies.replace_shares(officer, edit tx, splits, on)
  laid = outcome.new_connections.map(pipe => {
    NewConnection { location: pipe.location, upstream: pipe.upstream, shares: pipe.shares }
  })

  _ = supplies.add_connections(officer, edit tx, laid, on)
}

fn save_meter_and_notices(officer: Officer, edit tx: Tx, pipe: Rerouted) {
  match pipe.meter {
    some(:active(meter)) => meters.assign(officer, edit tx, meter.meter_id, meter.customer_id)
    some(:retired(meter)) => meters.retire(officer, edit tx, meter.meter_id)
    none => {}
  }

  for notice in pipe.notices {
    why = notice.cancellation else continue
    notices.cancel(officer, edit tx, "id = {notice.id}", why)
  }
}
