// Who is calling, and which rows they may reach. A statement takes each table from one of these
// functions, and each of those asks for a caller who may use it.

import error
import json { Json }
import keys
import sql { Row }
import server/auth
import server/http { MaybeStaff, SignedIn, Staff }
import server/row_ids
import server/tables
import server/verbs
import ./values { Lot }

// ## Callers

// In order of rank, since the library knows a role by its number.
pub type Role = developer | crew | officer
pub Role is Json
pub Role is Row

const crew_rank = 1

// The administrator has no account, and outranks everyone who has.
const admin_rank = 3

expect Int(Role.crew) == crew_rank and Role.all.all(role => Int(role) < admin_rank)

pub type Admin = verbs.HasRole<Text, admin_rank>
pub type Officer = Staff<Text>

// A member of a field crew, or anyone of a higher rank.
pub type Crew = verbs.HasRole<Text, crew_rank>

// No higher rank will do, so an officer can't approve a plan of their own.
pub check Developer { owner: auth.Owner }

pub Developer is verbs.Caller<Text> {
  checks = ["developer"]
  fn admit(take by: SignedIn<Text>, _given: (), edit _tx: verbs.NoDatabase) -> Developer {
    if by.role != Int(Role.developer) { fail error.forbidden() }
    Developer { owner: by.owner() }
  }
}

data TokenOwner is Row { id: Int, role: Role }

// The administrator's token is a setting. Every other is stored, as its hash.
pub fn sign_in(request: http.SignInRequest, admin_token: keys.Key) -> auth.SignIn<Text> {
  proof = auth.verify_key("ADMIN_TOKEN", request.bearer(), admin_token) catch e {
    return auth.key_unavailable(e)
  }

  if proof is not none {
    return auth.by_proof_lookup(proof, _ => :found("admin", admin_rank))
  }

  auth.by_hash(request.bearer(), hash => {
    owner = Accounts.whole().find_by_token<TokenOwner>("token_hash", hash) else return :unknown
    :found("{owner.id}", Int(owner.role))
  })
}

// ## Tables

pub type AllRows<T> = sql.Writable<T, sql.Everyone>

pub type Accounts {}

Accounts is tables.Shared {
  name = "account"
  fixed = ["role"]
}

pub fn accounts(_: Admin) -> AllRows<Accounts> { Accounts.rows() }

pub type Customers {}
Customers is tables.Shared { name = "customer" }

pub fn customers(_: Officer) -> AllRows<Customers> { Customers.rows() }

pub type Properties {}
Properties is tables.Shared { name = "property" }

pub Properties is row_ids.Table {
  fn column() -> row_ids.Column { Properties.whole().ids_in("lot") }
}

pub fn properties(_: Officer) -> AllRows<Properties> { Properties.rows() }

pub type PastHoldings {}
PastHoldings is tables.Shared { name = "past_holding" }

pub fn past_holdings(_: Officer) -> AllRows<PastHoldings> { PastHoldings.rows() }

pub data Title is Row { lot: Lot, is_retired: Bool }

// Which lots exist is on the public record, so every caller may read it.
pub fn titles() -> sql.Rows<Title> { "select lot, is_retired from {Properties.rows()}" }

pub type Notes {}
Notes is tables.Shared { name = "access_note" }

pub fn notes(_: Officer) -> AllRows<Notes> { Notes.rows() }

pub type Connections {}

Connections is tables.Shared {
  name = "connection"
  fixed = ["fed_by", "upstream"]
}

pub fn connections(_: Officer) -> AllRows<Connections> { Connections.rows() }

// Where the pipes run says nothing about people, so every caller may read it.
pub fn network() -> sql.Rows<Connections> { Connections.rows().read_only() }

pub fn network_to(lots: [Lot]) -> sql.Rows<Connections> {
  network().where("id in (select connection_id from {Supplies.rows()} where lot = any({lots}))")
}

pub type Supplies {}
Supplies is tables.Shared { name = "supply" }

pub fn supplies(_: Officer) -> AllRows<Supplies> { Supplies.rows() }

pub type PastSupplies {}
PastSupplies is tables.Shared { name = "past_supply" }

pub fn past_supplies(_: Officer) -> AllRows<PastSupplies> { PastSupplies.rows() }

pub type ShareChanges {}
ShareChanges is tables.Shared { name = "share_change" }

pub fn share_changes(_: Officer) -> AllRows<ShareChanges> { ShareChanges.rows() }

pub type Meters {}
Meters is tables.Shared { name = "meter" }

pub fn meters(_: Officer) -> AllRows<Meters> { Meters.rows() }

pub type Readings {}
Readings is tables.Shared { name = "reading" }

pub Readings is row_ids.Table {
  Key = Int
  fn column() -> row_ids.Column { Readings.whole().ids_in("id") }
}

// A withdrawn reading counts as never taken, so it's left out.
pub fn readings(_: Officer) -> AllRows<Readings> { Readings.rows().where("not is_withdrawn") }

pub fn readings_ever_entered(_: Officer) -> AllRows<Readings> { Readings.rows() }

pub type Charges {}
Charges is tables.Shared { name = "charge" }

pub fn charges(_: Officer) -> AllRows<Charges> { Charges.rows() }

pub type Occupants {}
Occupants is tables.Shared { name = "occupant" }

pub fn occupants(_: Officer) -> AllRows<Occupants> { Occupants.rows() }

pub type Protections {}
Protections is tables.Shared { name = "protection" }

pub fn protections(_: Officer) -> AllRows<Protections> { Protections.rows() }

pub type Notices {}

Notices is tables.Shared {
  name = "notice"
  fixed = ["connection_id", "kind"]
}

pub fn notices(_: Officer) -> AllRows<Notices> { Notices.rows() }
pub fn notices_for_crew(_: Crew) -> AllRows<Notices> { Notices.rows() }

pub type Changes {}

Changes is tables.OfMember {
  name = "change"
  member_column = "developer_id"
  fixed = ["plan"]
}

pub Changes is row_ids.Table {
  Key = Int
  fn column() -> row_ids.Column { Changes.whole().ids_in("id") }
}

pub fn changes(officer: Officer) -> AllRows<Changes> { Changes.whole().for_staff(officer) }

pub fn own_changes(developer: Developer) -> sql.Writable<Changes> {
  Changes.writable(developer.owner)
}

pub fn visible_changes(user: MaybeStaff<Text>) -> sql.Rows<Changes> {
  if user.staff is some(officer) { return changes(officer).read_only() }
  Changes.readable(user.caller.owner())
}

// ## What a crew may see

pub data Holder is Row { lot: Lot, address: Text, name: Text, phone: Text }
pub data Metered is Row { connection_id: Int, serial: Text, name: Text, phone: Text }

// A crew has to know about life support. The other grounds for a protection are private.
pub data Resident is Json, Row {
  id: Int,
  lot: Lot,
  name: Text,
  phone: Text,
  is_protected: Bool,
  needs_life_support: Bool,
}

pub data CrewView {
  supplies: sql.Rows<Supplies>,
  notes: sql.Rows<Notes>,
  holders: sql.Rows<Holder>,
  residents: sql.Rows<Resident>,
  meters: sql.Rows<Metered>,
}

// Returns the rows about the properties that one connection supplies.
pub fn supplied_by(_: Crew, connection_id: Int) -> CrewView {
  reached = Supplies.rows().where("connection_id = {connection_id}").read_only()
  supplies = Supplies.rows().where("lot in (select supply.lot from {reached})").read_only()
  CrewView {
    supplies,
    notes: Notes.rows().where("lot in (select supply.lot from {reached})").read_only(),
    holders: """
      select lot, address, name, phone from {Properties.rows()}
      join {Customers.rows()} on customer.id = property.customer_id
      where lot in (select supply.lot from {reached})
      """,
    residents: """
      select id, lot, name, phone,
        exists (select 1 from {Protections.rows()} where occupant_id = occupant.id) as is_protected,
        exists (
          select 1 from {Protections.rows()}
          where occupant_id = occupant.id and ground = 'life_support') as needs_life_support
      from {Occupants.rows()} where lot in (select supply.lot from {reached})
      """,
    meters: """
      select connection_id, serial, name, phone from {Meters.rows()}
      join {Customers.rows()} on customer.id = meter.customer_id
      where is_active and connection_id in (select supply.connection_id from {supplies})
      """,
  }
}
