// Tells a field crew which properties and contacts are affected by closing a connection.
import json { Json }
import sql { Row }
import server/db { Tx }
import server/http
import server/verbs { Verbs }
import ./access { Crew }
import ./connections { Connection }
import ./notices { Notice }
import ./values { Lot }

pub fn add_routes(edit router: http.Router<Text>) {
  router.query("GET /connections/:id/impact", show_impact)
}

data Impact is Json {
  connection: Connection,
  is_protected: Bool,
  properties: List<Affected>,
  access_notes: List<AccessNote>,
  meters: List<MeterContact>,
  notices: List<Notice>,
}

data Contact is Json, Row { name: Text, phone: Text }

data Affected is Json {
  lot: Lot,
  address: Text,
  has_other_supply: Bool,
  customer: Contact,
  occupants: List<access.Resident>,
}

// A split gives a note to each new lot, so it's shown once, with the lots that have it.
data AccessNote is Json, Row { text: Text, lots: List<Lot> }

data MeterContact is Json, Row { connection_id: Int, serial: Text, customer: Contact }

fn show_impact(crew: Crew, edit tx: Tx, id: Int) -> Impact {
  connection = connections.find(edit tx, id)
  affected = affected_properties(crew, edit tx, connection)
  Impact {
    connection,
    is_protected: affected.any(property => property.occupants.any(person => person.is_protected)),
    properties: affected,
    access_notes: tx.all<AccessNote>("""
      select text, array_agg(distinct lot order by lot) as lots
      from {access.supplied_by(crew, id).notes} group by text order by min(id)
      """),
    meters: meter_contacts(crew, edit tx, id),
    notices: tx.all<Notice>("""
      select * from {access.notices_for_crew(crew)}
      where connection_id = {id} and status = 'standing' order by id
      """),
  }
}

data Supplied is Row { lot: Lot, address: Text, has_other_supply: Bool, customer: Contact }

fn affected_properties(crew: Crew, edit tx: Tx, closed: Connection) -> List<Affected> {
  site = access.supplied_by(crew, closed.id)

  // A pipe above the closed one still runs, so it counts if it ends at the lot itself. Valves
  // aren't tracked, so any pipe that's under a notice may be shut already.
  supplied = tx.all<Supplied>("""
    select lot, address, name, phone, exists (
      select 1 from {site.supplies} join {access.network()} on connection.id = supply.connection_id
      where supply.lot = holder.lot and supply.ends_here
        and connection.id <> {closed.id} and {closed.id} <> all(connection.upstream)
        and not exists (
          select 1 from {access.notices_for_crew(crew)}
          where notice.connection_id = any(connection.upstream || connection.id)
            and status = 'standing')
      ) as has_other_supply
    from {site.holders} holder order by lot
    """)
  residents = tx.all<access.Resident>("select * from {site.residents} resident order by id")
    .group_by(resident => resident.lot)
  supplied.map(property => Affected {
    lot: property.lot,
    address: property.address,
    has_other_supply: property.has_other_supply,
    customer: property.customer,
    occupants: residents.get(property.lot) else [],
  })
}

// Covers the meters on this connection, and on those that it feeds.
fn meter_contacts(crew: Crew, edit tx: Tx, id: Int) -> List<MeterContact> {
  tx.all<MeterContact>("""
    select connection_id, serial, name, phone from {access.supplied_by(crew, id).meters} metered
    join {access.network()} on connection.id = metered.connection_id
    where connection.id = {id} or {id} = any(connection.upstream) order by connection_id
    """)
}
