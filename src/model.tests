// The whole register as plain lists, and what each change should do to them. The routes' statements
// play no part in it, so that tests can compare it with the rows that those saved.
import json { Json }
import sql
import server/test_db
import ./notices { Cancellation, Kind, Status }
import ./plan { Plan }
import ./reassign { Outcome }
import ./shares { Portion, Share }
import ./site { Site }
import ./values { Lot }

pub data Register is Json {
  properties: List<Property>,
  notes: List<Note>,
  connections: List<Connection>,
  supplies: List<Supply>,
  meters: List<Meter>,
  occupants: List<Occupant>,
  protections: List<Protection>,
  notices: List<Notice>,
}

pub data Property { lot: Lot, address: Text, customer_id: Int, retired_by_change: Int? = none }
pub data Note { lot: Lot, text: Text, written_for: Lot }
pub data Connection { id: Int, location: Text, fed_by: Int?, upstream: List<Int> }
pub data Supply { connection_id: Int, lot: Lot, percent: Portion, ends_here: Bool }

pub data Meter {
  id: Int,
  connection_id: Int,
  serial: Text,
  customer_id: Int,
  is_active: Bool = true,
}

pub data Occupant { id: Int, lot: Lot, name: Text }
pub data Protection { occupant_id: Int, ground: Text }

pub data Notice {
  id: Int,
  connection_id: Int,
  kind: Kind,
  status: Status = :standing,
  cancellation: Cancellation? = none,
}

const every_row: Sql = """
  select json_build_object(
    'properties', array(select property from property),
    'notes', array(select access_note from access_note),
    'connections', array(select connection from connection),
    'supplies', array(select supply from supply),
    'meters', array(select meter from meter),
    'occupants', array(select occupant from occupant),
    'protections', array(select protection from protection),
    'notices', array(select notice from notice))
  """

// Returns what the scene's database holds.
pub fn stored() -> Register {
  rows = test_db.rows(every_row)[0][0] else panic("an object isn't null")
  json.decode<Register>(rows).sorted()
}

pub fn expect_stored(take expected: Register) { expect stored() == expected.sorted() }

pub fn Register.sorted(take self) -> Register {
  @properties.sort_by(row => row.lot[..])
  @notes.sort_by(row => (row.lot[..], row.text[..], row.written_for[..]))
  @connections.sort_by(row => row.id)
  @supplies.sort_by(row => (row.connection_id, row.lot[..]))
  @meters.sort_by(row => row.id)
  @occupants.sort_by(row => row.id)
  @protections.sort_by(row => (row.occupant_id, row.ground[..]))
  @notices.sort_by(row => row.id)
  self
}

pub fn Register.shares_of(self, connection_id: Int) -> List<Share> {
  @supplies
    .filter(row => row.connection_id == connection_id)
    .map(row => Share { lot: row.lot, percent: row.percent, ends_here: row.ends_here })
}

pub fn Register.lots_on(self, connection_id: Int) -> List<Lot> {
  @shares_of(connection_id).map(share => share.lot)
}

// Returns the customers who hold a lot on the connection.
pub fn Register.holders_on(self, connection_id: Int) -> Set<Int> {
  lots = @lots_on(connection_id)
  Set.of(@properties.filter(row => lots.has(row.lot)).map(row => row.customer_id))
}

// Returns the customer of the connection's latest meter, even if that has been retired.
pub fn Register.metered_to(self, connection_id: Int) -> Int? {
  @meters.last_where(row => row.connection_id == connection_id)?.customer_id
}

pub fn Register.pipes_to(self, lots: [Lot]) -> List<Connection> {
  @connections.filter(pipe => @lots_on(pipe.id).any(lot => lots.has(lot)))
}

pub fn Register.replace_shares(edit self, connection_id: Int, split: [Share]) {
  @supplies.retain(row => row.connection_id != connection_id)
  for share in split {
    Share { lot, percent, ends_here } = share
    @supplies.push(Supply { connection_id, lot, percent, ends_here })
  }
}

// Returns the connections from the main down to this one, by following each to its feeder.
pub fn Register.path_to(self, connection_id: Int?) -> List<Int> {
  pipe = @connections.first_where(each => each.id == connection_id) else return []
  @path_to(pipe.fed_by) + [pipe.id]
}

pub fn Register.is_protected(self, occupant_id: Int) -> Bool {
  @protections.any(row => row.occupant_id == occupant_id)
}

// Whether a protected occupant's water comes through the connection.
pub fn Register.is_covered(self, connection_id: Int) -> Bool {
  homes = @occupants.filter(person => @is_protected(person.id)).map(person => person.lot)
  @supplies.any(row => homes.has(row.lot) and @path_to(row.connection_id).has(connection_id))
}

// Whether the connection, or one below it, ends at the lot.
pub fn Register.reaches(self, connection_id: Int, lot: Lot) -> Bool {
  @supplies.any(row => {
    row.lot == lot and row.ends_here and @path_to(row.connection_id).has(connection_id)
  })
}

// Returns the lots that water from the main would still get to, if this connection were closed and
// every standing notice were carried out.
pub fn Register.lots_with_water(self, closed: Int) -> List<Lot> {
  shut = [closed] + @notices.filter(row => row.status == :standing).map(row => row.connection_id)
  var running = List<Int>()
  for pipe in @connections {
    is_fed = pipe.fed_by is none or running.any(id => id == pipe.fed_by)
    if is_fed and not shut.has(pipe.id) { running.push(pipe.id) }
  }

  @supplies.filter(row => row.ends_here and running.has(row.connection_id)).map(row => row.lot)
}

// Whether the rows may be saved.
pub fn Register.is_sound(self) -> Bool {
  all_have_water = @occupants.all(person => {
    @supplies.any(row => row.lot == person.lot and row.ends_here)
  })

  are_fed = @supplies.all(row => @path_to(row.connection_id).all(id => @lots_on(id).has(row.lot)))
  metered = @meters.filter(meter => meter.is_active).map(meter => meter.connection_id)
  all_have_water
    and are_fed
    and @supplies.all(row => @reaches(row.connection_id, row.lot))
    and Set.of(metered).size == metered.size
    and metered.all(id => @shares_of(id).sum(share => share.percent) == 100)
}

// ## Approvals

// Returns what an approval should read.
pub fn Register.site_of(self, proposed: Plan) -> Site {
  pipes = @pipes_to(proposed.old_lots())
  lots = proposed.old_lots() + pipes.flat_map(pipe => @lots_on(pipe.id))
  Site {
    holdings: @properties
      .filter(row => lots.has(row.lot))
      .map(row => site.Holding { lot: row.lot, customer_id: row.customer_id }),
    occupants: @occupants
      .filter(row => lots.has(row.lot))
      .map(row => site.Occupant { id: row.id, lot: row.lot, is_protected: @is_protected(row.id) }),
    connections: pipes.map(pipe => site.Connection {
      id: pipe.id,
      upstream: pipe.upstream,
      shares: @shares_of(pipe.id),
      meter: @meters
        .first_where(row => row.connection_id == pipe.id and row.is_active)
        .map(row => site.Meter { meter_id: row.id, customer_id: row.customer_id }),
      notices: @notices
        .filter(row => row.connection_id == pipe.id and row.status == :standing)
        .map(row => site.Notice { id: row.id, kind: row.kind }),
    }),
  }
}

// Makes the changes that an approval should save. New connections are numbered from `next_id`.
pub fn Register.carry_out(
  edit self,
  change_id: Int,
  proposed: Plan,
  outcome: Outcome,
  next_id: Int,
) {
  old_lots = proposed.old_lots()
  for edit row in @properties {
    if old_lots.has(row.lot) { row.retired_by_change = change_id }
  }

  for i, new in proposed.lots {
    customer_id = outcome.lots[i].customer_id
    @properties.push(Property { lot: new.lot, address: new.address, customer_id })
    sources = proposed.replaces.filter(each => each.notes_to is none or each.notes_to == new.lot)
    carried = @notes.filter(note => sources.any(source => source.lot == note.lot))
    for note in carried { _ = @notes.push_unique(Note { ..note, lot: new.lot }) }
  }

  for edit row in @occupants {
    if outcome.occupants.first_where(each => each.occupant_id == row.id) is some(moved) {
      row.lot = moved.to
    }
  }

  for pipe in outcome.connections { @reroute(pipe) }
  for i, pipe in outcome.new_connections {
    id = next_id + i
    fed_by = pipe.upstream.last()
    @connections.push(Connection { id, location: pipe.location, fed_by, upstream: pipe.upstream })
    @replace_shares(id, pipe.shares)
  }
}

fn Register.reroute(edit self, pipe: reassign.Rerouted) {
  @replace_shares(pipe.id, pipe.shares)
  for edit row in @meters {
    match pipe.meter {
      some(:active(meter)) if meter.meter_id == row.id => row.customer_id = meter.customer_id
      some(:retired(meter)) if meter.meter_id == row.id => row.is_active = false
      else => {}
    }
  }

  for edit row in @notices {
    if pipe.notices.first_where(fate => fate.id == row.id)?.cancellation is some(why) {
      row.cancel(why)
    }
  }
}

pub fn Notice.cancel(edit self, why: Cancellation) {
  @status = :cancelled
  @cancellation = why
}
