// A connection is a pipe with a valve, fed from the main or from another connection. It has a
// share for every property that its water reaches, including those on connections that it feeds.
import error
import json { Json }
import sql { Row }
import server/db { Page, Tx }
import server/http { Created, SignedIn }
import server/verbs { Verbs }
import ./access { Officer }
import ./dates { Dated }
import ./reshare { NewShare }
import ./shares { Share }
import ./supplies
import ./values { Added, Line, Lot, Paging }

pub fn add_routes(edit router: http.Router<Text>) {
  router.read("GET /connections", list_connections)
  router.query("GET /connections/:id/shares", show_shares)

  // These list every lot on a connection, and an estate may have thousands.
  router.with(http.Options { max_body: 1536 << 10 }, group => {
    group.change("POST /connections", add_connection)
    group.change("PUT /connections/:id/shares", set_shares)
  })
}

// `upstream` lists the connections that its water comes through, starting at the main.
pub data Connection is Json, Row { id: Int, location: Text, upstream: List<Int> }

// Returns the connection that a request's path names.
pub fn find(edit tx: Tx, id: Int) -> Connection {
  error.found(tx.find<Connection>(access.network(), id))
}

data NewConnection is Json { location: Line, fed_by: Int?, shares: List<NewShare> }

fn add_connection(
  officer: Officer,
  edit tx: Tx,
  dated: Dated,
  new: NewConnection,
) -> Created<Added> {
  on = dated.date()
  var upstream = List<Int>()
  if new.fed_by is some(feeder_id) {
    feeder = tx.find<Connection>(access.network(), feeder_id)
      else fail error.conflict("there's no connection {feeder_id}", code: "unknown_connection")
    upstream = feeder.upstream + [feeder.id]
  }

  // It starts with no lots, and gets its shares as any other connection would.
  empty = supplies.NewConnection { location: new.location, upstream, shares: [] }
  id = supplies.add_connections(officer, edit tx, [empty], on)[0]
  pipe = Connection { id, location: new.location, upstream }
  reshare.carry_out(officer, edit tx, pipe, new.shares, on)
  Created(Added { id })
}

data Filter is http.Query { lot: Lot? = none }

// Developers may ask this, since a plan has to account for each pipe on its land.
fn list_connections(_: SignedIn<Text>, filter: Filter, paging: Paging) -> Page<Connection> {
  rows = if filter.lot is some(lot) { access.network_to([lot]) } else { access.network() }
  db.page<Connection>(rows, "id", paging.page())
}

data Shares is Json { shares: List<Share> }

fn show_shares(officer: Officer, edit tx: Tx, id: Int) -> Shares {
  _ = find(edit tx, id)
  Shares { shares: supplies.shares_of(officer, edit tx, id) }
}

data NewShares is Json { shares: List<NewShare> }

fn set_shares(officer: Officer, edit tx: Tx, id: Int, dated: Dated, new: NewShares) {
  on = dated.date()
  pipe = find(edit tx, id)
  reshare.carry_out(officer, edit tx, pipe, new.shares, on)
}

pub fn left_without_water(lot: Lot) -> error.Error {
  error.with_field(error.conflict("is occupied, and no pipe reaches it", "left_without_water"), lot)
}
