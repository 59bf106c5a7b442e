// Who lives where, and their protections against disconnection. A protection names only its
// occupant, so the connections that it covers are always those that supply their home now.
import error
import json { Json }
import sql { Row }
import server/db { Page, Tx }
import server/http { Created }
import server/row
import server/verbs { Verbs }
import ./access { Officer }
import ./notices
import ./properties
import ./values { Added, Line, Lot, Paging }

pub fn add_routes(edit router: http.Router<Text>) {
  router.change("POST /occupants", add_occupant)
  router.query("GET /properties/:lot/occupants", list_occupants)
  router.change("PUT /occupants/:id", update_occupant)
  router.change("DELETE /occupants/:id", remove_occupant)
  router.query("GET /occupants/:id/protections", show_protections)
  router.change("PUT /occupants/:id/protections/:ground", protect)
  router.change("DELETE /occupants/:id/protections/:ground", end_protection)
}

data Occupant is Json, Row { id: Int, lot: Lot, name: Text, phone: Text }
data Details is Json { lot: Lot, name: Line, phone: Line }

fn find(officer: Officer, edit tx: Tx, id: Int) -> Occupant {
  error.found(tx.find<Occupant>(access.occupants(officer), id))
}

fn add_occupant(officer: Officer, edit tx: Tx, new: Details) -> Created<Added> {
  properties.check_current(edit tx, [new.lot])
  Created(row.required(tx.execute_one<Added>("""
    insert into {access.occupants(officer)} (lot, name, phone)
    values ({new.lot}, {new.name}, {new.phone}) returning id
    """)))
}

fn list_occupants(officer: Officer, edit tx: Tx, lot: Lot, paging: Paging) -> Page<Occupant> {
  _ = properties.find(officer, edit tx, lot)
  tx.page<Occupant>(access.occupants(officer).where("lot = {lot}"), "id", paging.page())
}

// Giving another lot moves the occupant there.
fn update_occupant(officer: Officer, edit tx: Tx, id: Int, details: Details) {
  properties.check_current(edit tx, [details.lot])
  tx.must_change("""
    update {access.occupants(officer)}
    set lot = {details.lot}, name = {details.name}, phone = {details.phone} where id = {id}
    """)
  notices.enforce_protections(officer, edit tx, [details.lot])
}

// If a move were recorded by removing someone and adding them again, their protection would be
// lost.
fn remove_occupant(officer: Officer, edit tx: Tx, id: Int) {
  if not grounds_of(officer, edit tx, id).is_empty() {
    fail error.conflict("move this occupant, or end their protections first", code: "protected")
  }

  tx.must_change("delete from {access.occupants(officer)} where id = {id}")
}

// ## Protections

type Ground = life_support | medical | hardship | family_violence
Ground is Json
Ground is Row

fn grounds_of(officer: Officer, edit tx: Tx, id: Int) -> List<Ground> {
  tx.all<Ground>(
    "select ground from {access.protections(officer)} where occupant_id = {id} order by ground"
  )
}

data Protections is Json { grounds: List<Ground>, covered_connections: List<Int> }

fn show_protections(officer: Officer, edit tx: Tx, id: Int) -> Protections {
  occupant = find(officer, edit tx, id)
  grounds = grounds_of(officer, edit tx, id)
  if grounds.is_empty() { return Protections { grounds, covered_connections: [] } }
  covered_connections =
    tx.all<Int>("select id from {access.network_to([occupant.lot])} order by id")
  Protections { grounds, covered_connections }
}

fn protect(officer: Officer, edit tx: Tx, id: Int, ground: Ground) {
  occupant = find(officer, edit tx, id)
  tx.execute("""
    insert into {access.protections(officer)} (occupant_id, ground)
    values ({occupant.id}, {ground}) on conflict do nothing
    """)
  notices.enforce_protections(officer, edit tx, [occupant.lot])
}

fn end_protection(officer: Officer, edit tx: Tx, id: Int, ground: Ground) {
  tx.must_change(
    "delete from {access.protections(officer)} where occupant_id = {id} and ground = {ground}"
  )
}
