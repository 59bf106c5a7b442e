// A shutoff notice is on a connection, and applies to every property that the connection supplies.
// It stands until it's cancelled, or a crew reports that the water is back on.
import error
import json { Json }
import sql { Row }
import time { Date }
import server/db { Page, Tx }
import server/http { Created }
import server/row
import server/verbs { Verbs }
import ./access { Crew, Officer }
import ./connections
import ./values { Added, Line, Lot, Paging }

pub fn add_routes(edit router: http.Router<Text>) {
  router.change("POST /connections/:id/notices", issue)
  router.read("GET /notices", list_notices)
  router.query("GET /notices/:id", show_notice)
  router.change("POST /notices/:id/cancel", cancel_by_hand)
  router.change("POST /notices/:id/finish", finish)
}

// Works stop the water for a while. Protections only bar a disconnection.
pub type Kind = disconnection | works
pub Kind is Json
pub Kind is Row

pub type Status = standing | finished | cancelled
pub Status is Json
pub Status is Row

pub type Cancellation =
  | by_officer
  | protected_occupant
  | connection_capped
  | reaches_new_people
  | customer_left

pub Cancellation is Json
pub Cancellation is Row

pub data Notice is Json, Row {
  id: Int,
  connection_id: Int,
  kind: Kind,
  reason: Text,
  shutoff_on: Date,
  status: Status,
  cancellation: Cancellation?,
}

data NewNotice is Json { kind: Kind, reason: Line, shutoff_on: Date }

// The database refuses a disconnection that would reach a protected occupant.
fn issue(officer: Officer, edit tx: Tx, id: Int, new: NewNotice) -> Created<Added> {
  _ = connections.find(edit tx, id)
  Created(row.required(tx.execute_one<Added>("""
    insert into {access.notices(officer)} (connection_id, kind, reason, shutoff_on)
    values ({id}, {new.kind}, {new.reason}, {new.shutoff_on}) returning id
    """)))
}

data Filter is http.Query { lot: Lot? = none, status: Status? = none }

fn list_notices(crew: Crew, filter: Filter, paging: Paging) -> Page<Notice> {
  var rows = access.notices_for_crew(crew)
  if filter.status is some(status) { rows = rows.where("status = {status}") }
  if filter.lot is some(lot) {
    rows = rows.where("connection_id in (select id from {access.network_to([lot])})")
  }

  db.page<Notice>(rows, "id", paging.page())
}

fn show_notice(crew: Crew, edit tx: Tx, id: Int) -> Notice {
  error.found(tx.find<Notice>(access.notices_for_crew(crew), id))
}

fn check_standing(notice: Notice) {
  if notice.status != :standing {
    fail error.conflict("the notice is {notice.status}", code: "notice_closed")
  }
}

fn finish(crew: Crew, edit tx: Tx, id: Int) {
  check_standing(show_notice(crew, edit tx, id))
  tx.must_change("update {access.notices_for_crew(crew)} set status = 'finished' where id = {id}")
}

fn cancel_by_hand(officer: Officer, edit tx: Tx, id: Int) {
  check_standing(error.found(tx.find<Notice>(access.notices(officer), id)))
  cancel(officer, edit tx, "id = {id}", :by_officer)
}

// Cancels the standing notices that meet a condition.
pub fn cancel(
  officer: Officer,
  edit tx: Tx,
  which: sql.Fragment<access.Notices>,
  why: Cancellation,
) {
  tx.execute("""
    update {access.notices(officer)} set status = 'cancelled', cancellation = {why}
    where status = 'standing' and ({which})
    """)
}

pub fn cancel_disconnections(officer: Officer, edit tx: Tx, connection_id: Int, why: Cancellation) {
  cancel(officer, edit tx, "kind = 'disconnection' and connection_id = {connection_id}", why)
}

// Cancels the disconnections that would reach a protected occupant of one of these lots.
pub fn enforce_protections(officer: Officer, edit tx: Tx, lots: [Lot]) {
  covered = tx.all<Int>("""
    select distinct supply.connection_id from {access.supplies(officer)}
    join {access.occupants(officer)} on occupant.lot = supply.lot
    join {access.protections(officer)} on protection.occupant_id = occupant.id
    where supply.lot = any({lots})
    """)
  cancel(
    officer,
    edit tx,
    "kind = 'disconnection' and connection_id = any({covered})",
    :protected_occupant,
  )
}
