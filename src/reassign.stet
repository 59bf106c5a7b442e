// Works out what an approved plan does to its site, or why it can't be approved. Nothing here
// reads or writes the database.
part reassign_rules, reassign_terms

import json { Json }
import ./grouping
import ./meter_rules
import ./notice_rules { Reach }
import ./notices { Cancellation, Kind }
import ./plan { NewLot, NewPipe, Plan }
import ./shares { Share, reaches }
import ./site {
  Connection, Holding, Meter, Occupant, Site, has_stranger, holds_all, holds_some, sole_customer,
}
import ./values { Lot, first_repeat }

// What the approving officer decides about people. Each entry overrides the usual rule.
pub data Choices is Json {
  lots: List<Holding> = [],
  occupants: List<Home> = [],
  meters: List<Meter> = [],
}

pub data Home { occupant_id: Int, lot: Lot }

// `occupants` and `connections` have an entry for each of the site's, in the same order.
pub data Outcome is Json {
  lots: List<Holding>,
  occupants: List<Relocation>,
  connections: List<Rerouted>,
  new_connections: List<Laid>,
}

// For a neighbour, `to` is the same as `from`.
pub data Relocation { occupant_id: Int, from: Lot, to: Lot, is_protected: Bool }
pub data Rerouted { id: Int, shares: List<Share>, meter: MeterFate?, notices: List<NoticeFate> }
pub data Laid { location: Text, upstream: List<Int>, shares: List<Share> }
pub data NoticeFate { id: Int, kind: Kind, cancellation: Cancellation? }

pub type MeterFate = active(Meter) | retired(Meter)
pub MeterFate is Json { tag = :member("status") }

pub type Refusal =
  | stray_choice
  | lot_needs_customer(Lot)
  | occupant_needs_home(Int)
  | meter_needs_customer(Int)
  | left_without_water(Lot)

pub fn work_out(before: Site, proposed: Plan, choices: Choices) -> Outcome {
  // README.md lists these rules by name, and reassign_rules.stet spells each one out.
  claim if succeeds { supplies_right_lots(result, before, proposed) }
  claim if succeeds { lays_planned_pipes(result, before, proposed) }
  claim if succeeds { ends_pipes_as_planned(result, before, proposed) }
  claim if succeeds { shares_out_or_retires(result, before, proposed) }
  claim if succeeds { divides_shares_fairly(result, before, proposed) }
  claim if succeeds { rehouses_occupants(result, before, proposed, choices) }
  claim if succeeds { gives_everyone_water(result) }
  claim if succeeds { picks_right_customers(result, before, proposed, choices) }
  claim if succeeds { cancels_right_notices(result, before, proposed) }
  claim if succeeds { disconnects_nobody_new(result, before, proposed) }
  claim if fails refusal { is_true_reason(refusal, before, proposed, choices) }
  claim if not are_about_plan(choices, before, proposed) { fails :stray_choice }

  if not choices.fit(before, proposed) { fail Refusal.stray_choice }
  retired = proposed.old_lots()
  lots = new_holdings(before, proposed, choices)
  occupants = before.occupants.map(person => relocate(person, proposed, choices))
  after = Resettled {
    holdings: before.holdings.filter(holding => not retired.has(holding.lot)) + lots,
    occupants,
  }

  prove after.holdings == holdings_after(before, proposed, lots)
  connections = reroute_all(before, proposed, after, choices)
  new_connections = proposed.new_pipes.map(pipe => lay(pipe, before, proposed.lots))
  proof feeders_supply_new_pipes(connections, new_connections, before, proposed)

  watered = lots_with_water(connections, new_connections)
  for person in occupants {
    if not watered.has(person.to) { fail Refusal.left_without_water(person.to) }
  }

  Outcome { lots, occupants, connections, new_connections }
}

// ## People

// Whether each choice is about something that the plan changes, and is the only one about it.
fn Choices.fit(self, before: Site, proposed: Plan) -> Bool {
  claim result == are_about_plan(self, before, proposed)

  retired = proposed.old_lots()
  displaced = before.occupants.filter(person => retired.has(person.lot)).map(person => person.id)
  meter_ids = before.connections.filter_map(pipe => pipe.meter?.meter_id)
  is_selection(@lots.map(choice => choice.lot), proposed.new_lots())
    and is_selection(@occupants.map(choice => choice.occupant_id), displaced)
    and is_selection(@meters.map(choice => choice.meter_id), meter_ids)
}

fn is_selection<T: Key + Copy>(chosen: [T], allowed: [T]) -> Bool {
  chosen.all(item => allowed.has(item)) and first_repeat(chosen) is none
}

fn new_holdings(before: Site, proposed: Plan, choices: Choices) -> List<Holding> {
  claim if succeeds { are_right_holdings(result, before, proposed, choices) }
  claim if fails refusal {
    refusal is :lot_needs_customer(lot) and lacks_holder(lot, before, proposed, choices)
  }

  retired = proposed.old_lots()
  heir = sole_customer(before.holdings.filter(holding => retired.has(holding.lot)))
  proposed.lots.map(new => holding_of(new.lot, heir, choices))
}

fn holding_of(lot: Lot, heir: Int?, choices: Choices) -> Holding {
  chosen = choices.lots.first_where(choice => choice.lot == lot)?.customer_id
  Holding { lot, customer_id: chosen else heir else fail Refusal.lot_needs_customer(lot) }
}

fn relocate(person: Occupant, proposed: Plan, choices: Choices) -> Relocation {
  claim if succeeds { is_carried_over(person, result, proposed) }
  claim if succeeds { is_intended_home(result.to, person, proposed, choices) }
  claim if fails refusal {
    refusal == :occupant_needs_home(person.id) and lacks_home(person, proposed, choices)
  }

  to = home_of(person, proposed, choices) else fail Refusal.occupant_needs_home(person.id)
  Relocation { occupant_id: person.id, from: person.lot, to, is_protected: person.is_protected }
}

fn home_of(person: Occupant, proposed: Plan, choices: Choices) -> Lot? {
  replaced = proposed.replaces.first_where(each => each.lot == person.lot) else return person.lot
  chosen = choices.occupants.first_where(choice => choice.occupant_id == person.id)?.lot
  if (chosen else replaced.occupants_to) is some(named) {
    return proposed.lots.first_where(new => new.lot == named)?.lot
  }

  if proposed.lots is [only] { only.lot } else { none }
}

// ## Pipes

// Water goes from the main through each connection of `path`, to the lots where the last one ends.
data Run { path: List<Int>, ends_at: List<Lot> }

fn pipe_runs(before: Site, proposed: Plan) -> List<Run> {
  claim every pipe in proposed.pipes {
    any run in result {
      run.ends_at == pipe.ends_at and run.path == path_to(pipe.connection_id, before)
    }
  }

  claim every pipe in proposed.new_pipes {
    any run in result {
      run.ends_at == pipe.ends_at and run.path == path_to(pipe.fed_by, before)
    }
  }

  claim every id: Int {
    every new in proposed.lots {
      carries(result, id, new.lot) == is_piped_through(id, new.lot, before, proposed)
    }
  }

  proposed.pipes.map(pipe => Run {
    path: path_to(pipe.connection_id, before),
    ends_at: pipe.ends_at,
  })
    + proposed.new_pipes.map(pipe => Run {
      path: path_to(pipe.fed_by, before),
      ends_at: pipe.ends_at,
    })
}

// Returns the connections from the main down to this one. None stands for the main itself.
fn path_to(connection_id: Int?, before: Site) -> List<Int> {
  id = connection_id else return []
  pipe = before.connections.first_where(each => each.id == id)
    else panic("a plan that fits the register names only its site's connections")
  pipe.upstream + [id]
}

// Returns the new shares of each of the site's connections.
fn reshare_all(before: Site, proposed: Plan) -> List<List<Share>> {
  claim result.size == before.connections.size
  claim every split in result { split.is_empty() or totals_100(split) }
  claim every i, pipe in before.connections { has_right_lots(result[i], pipe, before, proposed) }
  claim every i, pipe in before.connections { has_right_ends(result[i], pipe, proposed) }
  claim every i, pipe in before.connections {
    keeps_neighbours_shares(result[i], pipe, before, proposed)
  }

  claim every i, pipe in before.connections { is_shared_fairly(result[i], pipe, before, proposed) }

  runs = pipe_runs(before, proposed)
  retired = proposed.old_lots()
  before.connections.map(pipe => {
    reshare(pipe, planned_ends(pipe.id, proposed), runs, retired, proposed.lots)
  })
}

fn planned_ends(connection_id: Int, proposed: Plan) -> List<Lot> {
  claim every lot: Lot {
    result.has(lot) == is_planned_end(connection_id, lot, proposed)
  }

  proposed.pipes.filter(pipe => pipe.connection_id == connection_id).flat_map(pipe => pipe.ends_at)
}

fn reshare(
  pipe: Connection,
  ends_at: [Lot],
  runs: [Run],
  retired: [Lot],
  lots: [NewLot],
) -> List<Share> {
  claim every run in runs {
    if run.path.has(pipe.id) { reaches_all(result, run.ends_at, lots) }
  }

  claim every share in result {
    (reaches(pipe.shares, share.lot) and not retired.has(share.lot))
      or any new in lots { new.lot == share.lot and carries(runs, pipe.id, new.lot) }
  }

  claim every share in result {
    (lots.any(new => new.lot == share.lot) and share.ends_here == ends_at.has(share.lot))
      or (shares.keeps_end(share, pipe.shares) and not retired.has(share.lot))
  }

  claim if any new in lots { carries(runs, pipe.id, new.lot) } {
    every share in pipe.shares { retired.has(share.lot) or result.has(share) }
  }

  claim shares.are_fair(
    result,
    pipe.shares.filter(share => not retired.has(share.lot)),
    lots.filter(new => carries(runs, pipe.id, new.lot)),
  )

  through = runs.filter(run => run.path.has(pipe.id))
  joining = lots.filter(new => through.any(run => run.ends_at.has(new.lot)))
  prove joining == lots.filter(new => carries(runs, pipe.id, new.lot))
  shares.redistribute(pipe.shares, retired, joining, ends_at)
}

// The site's lots and people once the plan has been carried out.
data Resettled { holdings: List<Holding>, occupants: List<Relocation> }

fn reroute_all(before: Site, proposed: Plan, after: Resettled, choices: Choices) -> List<Rerouted> {
  claim if succeeds { result.size == before.connections.size }
  claim if succeeds {
    every pipe in result { pipe.shares.is_empty() or totals_100(pipe.shares) }
  }

  claim if succeeds {
    every i, pipe in before.connections {
      result[i].id == pipe.id
        and has_right_lots(result[i].shares, pipe, before, proposed)
        and has_right_ends(result[i].shares, pipe, proposed)
        and keeps_neighbours_shares(result[i].shares, pipe, before, proposed)
        and is_shared_fairly(result[i].shares, pipe, before, proposed)
        and keeps_meter(pipe, result[i])
        and keeps_notices(pipe, result[i])
    }
  }

  claim if succeeds {
    every i, pipe in before.connections {
      old_holders = holdings_on(pipe.shares, before.holdings)
      holders = holdings_on(result[i].shares, after.holdings)
      people = people_on(result[i].shares, after.occupants)
      has_right_customer(pipe, result[i], old_holders, holders, choices)
        and has_right_notices(pipe, result[i], old_holders, holders, people)
        and is_fair_to_customers(pipe, result[i], old_holders, holders)
        and every person in people { is_fair_to(person, pipe, result[i]) }
    }
  }

  claim if fails refusal {
    refusal is :meter_needs_customer(id) and any pipe in before.connections {
      lacks_customer(
        id,
        pipe,
        holdings_on(pipe.shares, before.holdings),
        holdings_supplied(pipe, before, proposed, after.holdings),
        choices,
      )
    }
  }

  splits = reshare_all(before, proposed)
  old_splits = before.connections.map(pipe => pipe.shares)
  old_holders = grouping.on_each(old_splits, before.holdings, holding => holding.lot)
  holders = grouping.on_each(splits, after.holdings, holding => holding.lot)
  people = grouping.on_each(splits, after.occupants, person => person.to)
  List.filled_by(splits.size, i => {
    proof same_holders(splits[i], before.connections[i], before, proposed, after.holdings)
    served = Served { old_holders: old_holders[i], holders: holders[i], people: people[i] }
    reroute(before.connections[i], splits[i], served, choices)
  })
}

// Who held a connection's lots before the plan, who holds them after, and who lives in them then.
data Served { old_holders: [Holding], holders: [Holding], people: [Relocation] }

fn reroute(pipe: Connection, split: [Share], served: Served, choices: Choices) -> Rerouted {
  claim if succeeds { result.id == pipe.id and result.shares == split }
  claim if succeeds { keeps_meter(pipe, result) and keeps_notices(pipe, result) }
  claim if succeeds {
    has_right_customer(pipe, result, served.old_holders, served.holders, choices)
  }

  claim if succeeds {
    has_right_notices(pipe, result, served.old_holders, served.holders, served.people)
  }

  claim if succeeds {
    every person in served.people { is_fair_to(person, pipe, result) }
  }

  claim if succeeds {
    is_fair_to_customers(pipe, result, served.old_holders, served.holders)
  }

  claim if fails refusal {
    refusal is :meter_needs_customer(id)
      and lacks_customer(id, pipe, served.old_holders, served.holders, choices)
  }

  old_lots = Set.of(pipe.shares.map(share => share.lot))
  Served { old_holders, holders, people } = served
  var meter: MeterFate? = none
  if pipe.meter is some(current) {
    meter = if split.is_empty() {
      :retired(current)
    } else {
      :active(reassign_meter(current, old_holders, holders, choices))
    }
  }

  reach = Reach {
    is_capped: split.is_empty(),
    has_protected: people.any(person => person.is_protected),
    has_newcomer: people.any(person => not old_lots.has(person.from))
      or has_stranger(holders, old_holders),
    has_leaver: has_stranger(old_holders, holders)
      or (meter is some(:active(next)) and pipe.meter != next),
  }

  fates = pipe.notices.map(notice => NoticeFate {
    id: notice.id,
    kind: notice.kind,
    cancellation: notice_rules.cancellation(notice.kind, reach),
  })

  Rerouted { id: pipe.id, shares: split, meter, notices: fates }
}

fn reassign_meter(meter: Meter, before: [Holding], after: [Holding], choices: Choices) -> Meter {
  customer_id = choices.meters.first_where(choice => choice.meter_id == meter.meter_id)?.customer_id
    else meter_rules.next_customer(meter.customer_id, before, after)
    else fail Refusal.meter_needs_customer(meter.meter_id)
  Meter { ..meter, customer_id }
}

fn lay(pipe: NewPipe, before: Site, lots: [NewLot]) -> Laid {
  claim result.location == pipe.location
  claim is_fed_as_planned(result, pipe, before) and is_laid_fairly(result, pipe, lots)
  claim every share in result.shares {
    share.ends_here and pipe.ends_at.has(share.lot) and any new in lots { new.lot == share.lot }
  }

  joining = lots.filter(new => pipe.ends_at.has(new.lot))
  Laid {
    location: pipe.location,
    upstream: path_to(pipe.fed_by, before),
    shares: shares.redistribute([], [], joining, pipe.ends_at),
  }
}

fn lots_with_water(connections: [Rerouted], new_connections: [Laid]) -> Set<Lot> {
  claim every lot: Lot {
    result.has(lot)
      == ((any pipe in connections { reaches(pipe.shares, lot) })
        or (any pipe in new_connections { reaches(pipe.shares, lot) }))
  }

  all = connections.flat_map(pipe => pipe.shares) + new_connections.flat_map(pipe => pipe.shares)
  Set.of(all.map(share => share.lot))
}
