// A meter sits on a connection, and its charges are divided by that connection's shares. It's a
// common meter if there's more than one.
import error
import json { Json }
import sql { Row }
import time { Date }
import unicode
import server/db { Page, Tx }
import server/http { Created }
import server/verbs { Verbs }
import ./access { Officer }
import ./connections
import ./customers
import ./dates { Dated }
import ./notices
import ./values { Added, Line, Paging }

pub fn add_routes(edit router: http.Router<Text>) {
  router.change("POST /connections/:id/meters", fit_meter)
  router.query("GET /connections/:id/meters", list_meters)
  router.change("PUT /meters/:id/customer", set_customer)
  router.change("POST /meters/:id/retire", retire_by_hand)
}

pub data Meter is Row { id: Int, connection_id: Int, is_active: Bool }

// Returns the meter that a request names, even if it has been retired.
pub fn find(officer: Officer, edit tx: Tx, id: Int) -> Meter {
  error.found(tx.find<Meter>(access.meters(officer), id))
}

pub fn Meter.check_active(self) {
  if not @is_active {
    fail error.conflict("meter {@id} is retired", "meter_retired")
  }
}

data NewMeter is Json { serial: Line, customer_id: Int }

fn fit_meter(officer: Officer, edit tx: Tx, id: Int, new: NewMeter) -> Created<Added> {
  _ = connections.find(edit tx, id)
  customers.check_known(officer, edit tx, [new.customer_id])
  spare_next_customer(officer, edit tx, id, new.customer_id)
  serial = unicode.trim(new.serial)
  added = tx.execute_one<Added>("""
    insert into {access.meters(officer)} (connection_id, serial, customer_id)
    values ({id}, {serial}, {new.customer_id}) on conflict do nothing returning id
    """)
    else fail error.conflict("an active meter has that connection or serial", code: "meter_exists")
  Created(added)
}

data Listed is Json, Row { id: Int, serial: Text, customer_id: Int, is_active: Bool }

fn list_meters(officer: Officer, edit tx: Tx, id: Int, paging: Paging) -> Page<Listed> {
  _ = connections.find(edit tx, id)
  tx.page<Listed>(access.meters(officer).where("connection_id = {id}"), "id", paging.page())
}

data Responsible is Json { customer_id: Int }

fn set_customer(officer: Officer, edit tx: Tx, id: Int, new: Responsible) {
  customers.check_known(officer, edit tx, [new.customer_id])
  meter = find(officer, edit tx, id)
  if not meter.is_active { fail error.not_found() }
  spare_next_customer(officer, edit tx, meter.connection_id, new.customer_id)
  assign(officer, edit tx, id, new.customer_id)
}

// Cancels a connection's disconnections if its meter is about to pass to another customer. A
// retired meter counts, or replacing it would be a way to leave them with the debt.
fn spare_next_customer(officer: Officer, edit tx: Tx, connection_id: Int, customer_id: Int) {
  latest = tx.one<Int>("""
    select customer_id from {access.meters(officer)} where connection_id = {connection_id}
    order by id desc limit 1
    """)
  if latest is some(previous_id) and previous_id != customer_id {
    notices.cancel_disconnections(officer, edit tx, connection_id, :customer_left)
  }
}

pub fn assign(officer: Officer, edit tx: Tx, id: Int, customer_id: Int) {
  tx.must_change(
    "update {access.meters(officer)} set customer_id = {customer_id} where id = {id} and is_active"
  )
}

fn retire_by_hand(officer: Officer, edit tx: Tx, id: Int, dated: Dated) {
  check_retirable(officer, edit tx, [id], dated.date())
  retire(officer, edit tx, id)
}

// Fails unless each of the active meters that has been read had its latest reading on that day.
pub fn check_retirable(officer: Officer, edit tx: Tx, ids: [Int], on: Date) {
  unread = tx.all<Int>("""
    select id from {access.meters(officer)} where id = any({ids}) and is_active
      and (select max(read_on) from {access.readings(officer)} where meter_id = meter.id) <> {on}
    """)
  id = unread.min() else return
  fail error.conflict("meter {id} needs its last reading on that day", "meter_needs_reading")
}

// Call `check_retirable` first.
pub fn retire(officer: Officer, edit tx: Tx, id: Int) {
  tx.must_change("update {access.meters(officer)} set is_active = false where id = {id}")
}

pub fn needs_customer(id: Int) -> error.Error {
  error.conflict("meter {id} needs a customer", "meter_needs_customer")
}
