// Properties, each known by its lot, and the notes that tell crews how to get in.
import error
import format
import json { Json }
import sql { Row }
import time { Date }
import server/db { Page, Tx }
import server/http { Created }
import server/row
import server/row_ids { Id }
import server/verbs { Verbs }
import ./access { Officer }
import ./customers
import ./dates { Dated }
import ./sales
import ./values { Added, Line, Lot, Paging, Paragraph }

pub fn add_routes(edit router: http.Router<Text>) {
  router.change("POST /properties", add_property)
  router.read("GET /properties", list_properties)
  router.query("GET /properties/:lot", find)
  router.change("PUT /properties/:lot", update_property)
  router.change("POST /properties/:lot/notes", add_note)
  router.query("GET /properties/:lot/notes", list_notes)
  router.change("DELETE /notes/:id", remove_note)
}

// A property is retired once it has been split or merged.
pub data Property is Json {
  lot: Lot,
  address: Text,
  customer_id: Int,
  tenure: format.Flat<Tenure>,
  is_retired: Bool,
  retired_by_change: Int?,
}

pub Property is Row { keyed_by = ["lot"] }

// The date of the sale or the plan that gave a lot to its customer. It's a record of its own so
// that a null is written, while `retired_by_change` is left out.
pub data Tenure is Row { held_since: Date? }
pub Tenure is Json { writes_null = true }

fn listed(officer: Officer) -> sql.Rows<Property> {
  """
    select lot, address, customer_id, nullif(held_since, '-infinity') as held_since, is_retired,
      retired_by_change
    from {access.properties(officer)}
    """
}

// Returns the property that a request's path names.
pub fn find(officer: Officer, edit tx: Tx, lot: Lot) -> Property {
  error.found(tx.find<Property>(listed(officer), lot))
}

// Like `find`, for a request that changes the property.
fn find_current(officer: Officer, edit tx: Tx, lot: Lot) -> Property {
  property = find(officer, edit tx, lot)
  if property.is_retired { fail not_current(lot) }
  property
}

fn not_current(lot: Lot) -> error.Error {
  error.with_field(error.conflict("isn't a current lot", code: "lot_not_current"), lot)
}

// Fails unless each of the lots is in the register, and hasn't been retired.
pub fn check_current(edit tx: Tx, lots: [Lot]) {
  current = Set.of(
    tx.all<Lot>(
      "select lot from {access.titles()} title where lot = any({lots}) and not is_retired"
    )
  )
  for lot in lots {
    if not current.has(lot) { fail not_current(lot) }
  }
}

// Fails if any of the lots is in the register, even as a retired one.
pub fn check_unused(edit tx: Tx, lots: [Lot]) {
  taken = tx.all<Lot>("select lot from {access.titles()} title where lot = any({lots})")
  if taken.min() is some(lot) {
    fail error.with_field(error.conflict("is already registered", code: "lot_taken"), lot)
  }
}

data NewProperty is Json, Row { lot: Lot, address: Line, customer_id: Int }
data Registered is Json { lot: Id<access.Properties> }

fn add_property(officer: Officer, edit tx: Tx, new: NewProperty) -> Created<Registered> {
  customers.check_known(officer, edit tx, [new.customer_id])
  check_unused(edit tx, [new.lot])
  tx.insert(access.properties(officer), new)
  Created(Registered { lot: Id<access.Properties>(new.lot) })
}

data Search is http.Query { address: Line? = none }

fn list_properties(officer: Officer, search: Search, paging: Paging) -> Page<Property> {
  var rows = listed(officer)
  if search.address is some(part) {
    rows = rows.where("address ilike '%' || {db.escape_like(part)} || '%'")
  }

  db.page<Property>(rows, "lot", paging.page())
}

data Details is Json { address: Line, customer_id: Int }

// Naming another customer is a sale, and naming the same one with another date moves their sale.
fn update_property(officer: Officer, edit tx: Tx, lot: Lot, dated: Dated, details: Details) {
  on = dated.date()
  property = find_current(officer, edit tx, lot)
  customers.check_known(officer, edit tx, [details.customer_id])
  if details.customer_id != property.customer_id {
    sales.sell(officer, edit tx, lot, property.customer_id, buyer_id: details.customer_id, on: on)
  } else if dated.on is not none and property.tenure.value.held_since != on {
    sales.move_latest(officer, edit tx, lot, on)
  }

  tx.must_change(
    "update {access.properties(officer)} set address = {details.address} where lot = {lot}"
  )
}

// ## Access notes

// `written_for` is the lot that the note was first about, which it may since have been carried
// from.
pub data AccessNote is Json, Row { id: Int, lot: Lot, text: Text, written_for: Lot }
data NewNote is Json { text: Paragraph }

fn add_note(officer: Officer, edit tx: Tx, lot: Lot, new: NewNote) -> Created<Added> {
  _ = find_current(officer, edit tx, lot)
  Created(row.required(tx.execute_one<Added>("""
    insert into {access.notes(officer)} (lot, text, written_for) values ({lot}, {new.text}, {lot})
    returning id
    """)))
}

fn list_notes(officer: Officer, edit tx: Tx, lot: Lot, paging: Paging) -> Page<AccessNote> {
  _ = find(officer, edit tx, lot)
  tx.page<AccessNote>(access.notes(officer).where("lot = {lot}"), "id", paging.page())
}

fn remove_note(officer: Officer, edit tx: Tx, id: Int) {
  tx.must_change("delete from {access.notes(officer)} where id = {id}")
}
