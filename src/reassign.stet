// Works out what an approved plan does to its site, or why it can't be approved. Nothing here
// reads or writes the database.
import json { Json }
import ./plan { NewLot, NewPipe, Plan }
import ./shares { Share, includes }
import ./site { Connection, Holding, Occupant, Site }
import ./values { Lot, first_repeat }

// What the approving officer decides about people. Each entry overrides the usual rule.
pub data Choices is Json { lots: List<Holding> = [], occupants: List<Home> = [] }
pub data Home { occupant_id: Int, lot: Lot }

// `occupants` and `connections` have an entry for each of the site's, in the same order.
pub data Outcome is Json {
  lots: List<Holding>,
  occupants: List<Relocation>,
  connections: List<Rerouted>,
  new_connections: List<Laid>,
}

// For a neighbour, `to` is the same as `from`.
pub data Relocation { occupant_id: Int, from: Lot, to: Lot, is_protected: Bool }
pub data Rerouted { id: Int, shares: List<Share> }
pub data Laid { location: Text, upstream: List<Int>, shares: List<Share> }

pub type Refusal =
  | stray_choice
  | lot_needs_customer(Lot)
  | occupant_needs_home(Int)
  | left_without_water(Lot)

pub fn work_out(before: Site, proposed: Plan, choices: Choices) -> Outcome {
  // Each connection is shared out completely, or supplies nothing.
  claim if succeeds {
    every pipe in result.connections { pipe.shares.is_empty() or totals_100(pipe.shares) }
  }

  claim if succeeds {
    every pipe in result.new_connections { pipe.shares.is_empty() or totals_100(pipe.shares) }
  }

  // Nobody is lost, each keeps their protection, and only those on an old lot move, to a new one.
  claim if succeeds {
    result.occupants.size == before.occupants.size and every i, person in before.occupants {
      is_carried_over(person, result.occupants[i], proposed)
    }
  }

  // Everyone has water.
  claim if succeeds {
    every person in result.occupants {
      (any pipe in result.connections { reaches(pipe.shares, person.to) })
        or (any pipe in result.new_connections { reaches(pipe.shares, person.to) })
    }
  }

  // A neighbour stays on every connection that it was on.
  claim if succeeds {
    result.connections.size == before.connections.size and every i, pipe in before.connections {
      result.connections[i].id == pipe.id and every share in pipe.shares {
        is_replaced(share.lot, proposed) or reaches(result.connections[i].shares, share.lot)
      }
    }
  }

  if not choices.fit(before, proposed) { fail Refusal.stray_choice }
  retired = proposed.old_lots()
  heir = sole_customer(before.holdings.filter(holding => retired.has(holding.lot)))
  lots = proposed.lots.map(new => holding_of(new.lot, heir, choices))
  occupants = before.occupants.map(person => relocate(person, proposed, choices))

  runs = pipe_runs(before, proposed)
  connections = before.connections.map(pipe => {
    reroute(pipe, retired, lots_below(pipe.id, runs, proposed.lots))
  })

  new_connections = proposed.new_pipes.map(pipe => lay(pipe, before, proposed.lots))

  for person in occupants {
    has_water = connections.any(pipe => includes(pipe.shares, person.to))
      or new_connections.any(pipe => includes(pipe.shares, person.to))
    if not has_water { fail Refusal.left_without_water(person.to) }
  }

  Outcome { lots, occupants, connections, new_connections }
}

// ## People

// Whether each choice is about something that the plan changes, and is the only one about it.
fn Choices.fit(self, before: Site, proposed: Plan) -> Bool {
  retired = proposed.old_lots()
  displaced = before.occupants.filter(person => retired.has(person.lot)).map(person => person.id)
  is_selection(@lots.map(choice => choice.lot), proposed.new_lots())
    and is_selection(@occupants.map(choice => choice.occupant_id), displaced)
}

fn is_selection<T: Key + Copy>(chosen: [T], allowed: [T]) -> Bool {
  chosen.all(item => allowed.has(item)) and first_repeat(chosen) is none
}

// Returns the customer who holds all of these lots, if one does.
fn sole_customer(holdings: [Holding]) -> Int? {
  first = try holdings.first()
  if holdings.all(holding => holding.customer_id == first.customer_id) {
    first.customer_id
  } else {
    none
  }
}

fn holding_of(lot: Lot, heir: Int?, choices: Choices) -> Holding {
  chosen = choices.lots.first_where(choice => choice.lot == lot)?.customer_id
  Holding { lot, customer_id: chosen else heir else fail Refusal.lot_needs_customer(lot) }
}

fn relocate(person: Occupant, proposed: Plan, choices: Choices) -> Relocation {
  claim if succeeds { is_carried_over(person, result, proposed) }

  to = home_of(person, proposed, choices) else fail Refusal.occupant_needs_home(person.id)
  Relocation { occupant_id: person.id, from: person.lot, to, is_protected: person.is_protected }
}

fn home_of(person: Occupant, proposed: Plan, choices: Choices) -> Lot? {
  replaced = proposed.replaces.first_where(each => each.lot == person.lot) else return person.lot
  chosen = choices.occupants.first_where(choice => choice.occupant_id == person.id)?.lot
  if (chosen else replaced.occupants_to) is some(named) {
    return proposed.lots.first_where(new => new.lot == named)?.lot
  }

  if proposed.lots is [only] { only.lot } else { none }
}

// ## Pipes

// Water goes from the main through each connection of `path`, to the lots where the last one ends.
data Run { path: List<Int>, ends_at: List<Lot> }

fn pipe_runs(before: Site, proposed: Plan) -> List<Run> {
  proposed.pipes.map(pipe => Run {
    path: path_to(pipe.connection_id, before),
    ends_at: pipe.ends_at,
  })
    + proposed.new_pipes.map(pipe => Run {
      path: path_to(pipe.fed_by, before),
      ends_at: pipe.ends_at,
    })
}

// Returns the connections from the main down to this one. None stands for the main itself.
fn path_to(connection_id: Int?, before: Site) -> List<Int> {
  id = connection_id else return []
  pipe = before.connections.first_where(each => each.id == id)
    else panic("a plan that fits the register names only its site's connections")
  pipe.upstream + [id]
}

fn lots_below(connection_id: Int, runs: [Run], lots: [NewLot]) -> List<NewLot> {
  through = runs.filter(run => run.path.has(connection_id))
  lots.filter(new => through.any(run => run.ends_at.has(new.lot)))
}

fn reroute(pipe: Connection, retired: [Lot], joining: [NewLot]) -> Rerouted {
  Rerouted { id: pipe.id, shares: shares.redistribute(pipe.shares, retired, joining) }
}

fn lay(pipe: NewPipe, before: Site, lots: [NewLot]) -> Laid {
  Laid {
    location: pipe.location,
    upstream: path_to(pipe.fed_by, before),
    shares: shares.redistribute([], [], lots.filter(new => pipe.ends_at.has(new.lot))),
  }
}

// ## Terms for the claims

spec fn totals_100(shares: [Share]) -> Bool { shares.sum(share => share.percent) == 100 }

spec fn reaches(shares: [Share], lot: Lot) -> Bool {
  any share in shares { share.lot == lot }
}

spec fn is_replaced(lot: Lot, proposed: Plan) -> Bool {
  any replaced in proposed.replaces { replaced.lot == lot }
}

spec fn is_carried_over(person: Occupant, after: Relocation, proposed: Plan) -> Bool {
  after.occupant_id == person.id
    and after.from == person.lot
    and after.is_protected == person.is_protected
    and if is_replaced(person.lot, proposed) {
      any new in proposed.lots { new.lot == after.to }
    } else {
      after.to == person.lot
    }
}
