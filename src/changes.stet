// A change is a developer's plan, with what an officer decided about it.
import error
import json { Json }
import sql { Row }
import server/db { Page, Tx }
import server/http { Created, MaybeStaff }
import server/row
import server/verbs { Verbs }
import ./access { Developer, Officer }
import ./plan { Plan }
import ./properties
import ./values { Added, Paging, Paragraph }

pub fn add_routes(edit router: http.Router<Text>) {
  router.with(http.Options { max_body: 1 << 20 }, group => group.change("POST /changes", submit))
  router.read("GET /changes", list_changes)
  router.query("GET /changes/:id", show_change)
  router.change("POST /changes/:id/withdraw", withdraw)
  router.change("POST /changes/:id/reject", reject)
}

const max_plans_a_day = 200

pub type Status = submitted | approved | rejected | withdrawn
pub Status is Json
pub Status is Row

data Summary is Json, Row { id: Int, developer_id: Int, status: Status, submitted_at: Moment }

data Change is Json, Row {
  id: Int,
  developer_id: Int,
  status: Status,
  submitted_at: Moment,
  decided_at: Moment?,
  decided_by: Text?,
  reason: Text?,
  plan: json.AsText<Plan>,
}

// Whether anyone would be left without water is only tested at approval, since a refusal here
// would tell the developer which lots are occupied.
fn submit(developer: Developer, edit tx: Tx, proposed: Plan) -> Created<Added> {
  proposed.check() catch flaw { fail flaw.error() }
  check_fits_register(edit tx, proposed)

  own = access.own_changes(developer)
  recent =
    row.required(tx.one<Int>("select count(*) from {own} where submitted_at > now() - {24h}"))
  if recent >= max_plans_a_day {
    fail error.new(429, "the limit is {max_plans_a_day} plans a day", code: "too_many_plans")
  }

  Created(
    row.required(
      tx.execute_one<Added>(
        "insert into {own} (plan) values ({json.AsText(proposed)}) returning id"
      )
    )
  )
}

// Fails unless the old lots are current, the new ones are unused, and the plan lists exactly the
// connections that supply the old lots.
pub fn check_fits_register(edit tx: Tx, proposed: Plan) {
  old_lots = proposed.old_lots()
  properties.check_current(edit tx, old_lots)
  properties.check_unused(edit tx, proposed.new_lots())

  actual = Set.of(tx.all<Int>("select id from {access.network_to(old_lots)} order by id"))
  listed = Set.of(proposed.pipes.map(pipe => pipe.connection_id))
  if actual.difference(listed).keys().first() is some(id) {
    fail error.conflict("the plan doesn't say where connection {id} ends", code: "pipe_missing")
  }

  if listed.difference(actual).keys().first() is some(id) {
    fail error.conflict("connection {id} supplies none of the old lots", code: "pipe_elsewhere")
  }
}

data Filter is http.Query { status: Status? = none }

fn list_changes(user: MaybeStaff<Text>, filter: Filter, paging: Paging) -> Page<Summary> {
  var rows = access.visible_changes(user)
  if filter.status is some(status) { rows = rows.where("status = {status}") }
  db.page<Summary>(rows, "id", paging.page())
}

fn show_change(user: MaybeStaff<Text>, edit tx: Tx, id: Int) -> Change {
  error.found(tx.find<Change>(access.visible_changes(user), id))
}

// Returns the plan of a change that's still waiting for a decision.
pub fn pending_plan(edit tx: Tx, rows: sql.Rows<access.Changes>, id: Int) -> Plan {
  change = error.found(tx.find<Change>(rows, id))
  if change.status != :submitted {
    fail error.conflict("the change is already {change.status}", code: "already_decided")
  }

  change.plan.value
}

fn withdraw(developer: Developer, edit tx: Tx, id: Int) {
  own = access.own_changes(developer)
  _ = pending_plan(edit tx, own.read_only(), id)
  tx.must_change("update {own} set status = 'withdrawn', decided_at = now() where id = {id}")
}

data Rejection is Json { reason: Paragraph }

fn reject(officer: Officer, edit tx: Tx, id: Int, rejection: Rejection) {
  _ = pending_plan(edit tx, access.changes(officer).read_only(), id)
  record_decision(officer, edit tx, id, :rejected, rejection.reason)
}

pub fn record_decision(
  officer: Officer,
  edit tx: Tx,
  id: Int,
  status: Status,
  reason: Str? = none,
) {
  tx.must_change("""
    update {access.changes(officer)}
    set status = {status}, reason = {reason}, decided_at = now(), decided_by = {officer.id}
    where id = {id}
    """)
}
