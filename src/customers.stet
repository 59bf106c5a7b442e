// A customer holds a property's account, or answers for a meter, as an owners corporation does.
import error
import json { Json }
import sql { Row }
import server/db { Page, Tx }
import server/http { Created }
import server/row
import server/verbs { Verbs }
import ./access { Officer }
import ./values { Added, Line, Paging }

pub fn add_routes(edit router: http.Router<Text>) {
  router.change("POST /customers", add_customer)
  router.read("GET /customers", list_customers)
  router.query("GET /customers/:id", find)
  router.change("PUT /customers/:id", update_customer)
}

pub data Customer is Json, Row { id: Int, name: Text, phone: Text }
data Details is Json { name: Line, phone: Line }

fn add_customer(officer: Officer, edit tx: Tx, new: Details) -> Created<Added> {
  Created(row.required(tx.execute_one<Added>("""
    insert into {access.customers(officer)} (name, phone) values ({new.name}, {new.phone})
    returning id
    """)))
}

fn list_customers(officer: Officer, paging: Paging) -> Page<Customer> {
  db.page<Customer>(access.customers(officer), "id", paging.page())
}

// Returns the customer that a request's path names.
pub fn find(officer: Officer, edit tx: Tx, id: Int) -> Customer {
  error.found(tx.find<Customer>(access.customers(officer), id))
}

fn update_customer(officer: Officer, edit tx: Tx, id: Int, details: Details) {
  tx.must_change("""
    update {access.customers(officer)} set name = {details.name}, phone = {details.phone}
    where id = {id}
    """)
}

// Fails unless each of the ids in a request's body is a customer's.
pub fn check_known(officer: Officer, edit tx: Tx, ids: [Int]) {
  known = tx.all<Int>("select id from {access.customers(officer)} where id = any({ids})")
  for id in ids {
    if not known.has(id) {
      fail error.conflict("there's no customer {id}", code: "unknown_customer")
    }
  }
}
