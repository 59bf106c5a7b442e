// The terms in which reassign.stet's claims and rules are written. They call none of the code that
// they judge.
part of reassign

spec fn totals_100(shares: [Share]) -> Bool { shares.sum(share => share.percent) == 100 }

spec fn reaches_all(shares: [Share], ends_at: [Lot], lots: [NewLot]) -> Bool {
  every new in lots { not ends_at.has(new.lot) or reaches(shares, new.lot) }
}

spec fn is_fed_as_planned(laid: Laid, planned: NewPipe, before: Site) -> Bool {
  id = planned.fed_by else return laid.upstream.size == 0
  before.connections.first_where(each => each.id == id) is some(feeder)
    and laid.upstream == feeder.upstream + [id]
}

// Whether each new pipe's lots are on every connection above it.
spec fn feeders_supply(connections: [Rerouted], laid: [Laid]) -> Bool {
  every pipe in laid {
    every above in connections {
      if pipe.upstream.has(above.id) {
        every share in pipe.shares { reaches(above.shares, share.lot) }
      }
    }
  }
}

spec fn has_right_lots(shares: [Share], pipe: Connection, before: Site, proposed: Plan) -> Bool {
  (every share in shares { is_supplied(share.lot, pipe, before, proposed) })
    and (every share in pipe.shares {
      is_replaced(share.lot, proposed) or reaches(shares, share.lot)
    })
    and (every new in proposed.lots {
      not is_piped_through(pipe.id, new.lot, before, proposed) or reaches(shares, new.lot)
    })
}

spec fn has_right_ends(split: [Share], pipe: Connection, proposed: Plan) -> Bool {
  opaque
  every share in split {
    (is_new(share.lot, proposed)
        and share.ends_here == is_planned_end(pipe.id, share.lot, proposed))
      or (shares.keeps_end(share, pipe.shares) and not is_replaced(share.lot, proposed))
  }
}

spec fn is_planned_end(connection_id: Int, lot: Lot, proposed: Plan) -> Bool {
  any pipe in proposed.pipes {
    pipe.connection_id == connection_id and pipe.ends_at.has(lot)
  }
}

spec fn keeps_neighbours_shares(
  shares: [Share],
  pipe: Connection,
  before: Site,
  proposed: Plan,
) -> Bool {
  opaque
  keeps_land = any new in proposed.lots { is_piped_through(pipe.id, new.lot, before, proposed) }
  not keeps_land
    or every share in pipe.shares { is_replaced(share.lot, proposed) or shares.has(share) }
}

spec fn is_shared_fairly(split: [Share], pipe: Connection, before: Site, proposed: Plan) -> Bool {
  opaque
  shares.are_fair(
    split,
    pipe.shares.filter(share => not is_replaced(share.lot, proposed)),
    proposed.lots.filter(new => is_piped_through(pipe.id, new.lot, before, proposed)),
  )
}

spec fn is_laid_fairly(laid: Laid, planned: NewPipe, lots: [NewLot]) -> Bool {
  opaque
  shares.are_fair(laid.shares, [], lots.filter(new => planned.ends_at.has(new.lot)))
}

// Whether the lot belongs on the connection after the plan, as a neighbour or as a new lot.
spec fn is_supplied(lot: Lot, pipe: Connection, before: Site, proposed: Plan) -> Bool {
  (reaches(pipe.shares, lot) and not is_replaced(lot, proposed))
    or (is_new(lot, proposed) and is_piped_through(pipe.id, lot, before, proposed))
}

// Whether the plan takes water to the lot by way of the connection.
spec fn is_piped_through(connection_id: Int, lot: Lot, before: Site, proposed: Plan) -> Bool {
  by_old_pipe = any pipe in proposed.pipes {
    pipe.ends_at.has(lot) and is_at_or_below(pipe.connection_id, connection_id, before)
  }

  by_old_pipe or any pipe in proposed.new_pipes {
    pipe.ends_at.has(lot) and pipe.fed_by is some(id) and is_at_or_below(id, connection_id, before)
  }
}

spec fn carries(runs: [Run], connection_id: Int, lot: Lot) -> Bool {
  any run in runs { run.path.has(connection_id) and run.ends_at.has(lot) }
}

spec fn is_at_or_below(lower_id: Int, upper_id: Int, before: Site) -> Bool {
  before.connections.first_where(each => each.id == lower_id) is some(lower)
    and (lower_id == upper_id or lower.upstream.has(upper_id))
}

spec fn is_new(lot: Lot, proposed: Plan) -> Bool {
  any new in proposed.lots { new.lot == lot }
}

spec fn is_replaced(lot: Lot, proposed: Plan) -> Bool {
  any replaced in proposed.replaces { replaced.lot == lot }
}

spec fn is_carried_over(person: Occupant, after: Relocation, proposed: Plan) -> Bool {
  after.occupant_id == person.id
    and after.from == person.lot
    and after.is_protected == person.is_protected
    and if is_replaced(person.lot, proposed) {
      is_new(after.to, proposed)
    } else {
      after.to == person.lot
    }
}

spec fn is_intended_home(lot: Lot, person: Occupant, proposed: Plan, choices: Choices) -> Bool {
  replaced =
    proposed.replaces.first_where(each => each.lot == person.lot) else return lot == person.lot
  if choices.occupants.first_where(choice => choice.occupant_id == person.id) is some(choice) {
    return lot == choice.lot
  }

  if replaced.occupants_to is some(planned) { return lot == planned }
  proposed.lots.size == 1 and lot == proposed.lots[0].lot
}

spec fn are_right_holdings(
  lots: [Holding],
  before: Site,
  proposed: Plan,
  choices: Choices,
) -> Bool {
  opaque
  lots.size == proposed.lots.size and every i, holding in lots {
    holding.lot == proposed.lots[i].lot and has_right_holder(holding, before, proposed, choices)
  }
}

spec fn has_right_holder(holding: Holding, before: Site, proposed: Plan, choices: Choices) -> Bool {
  if choices.lots.first_where(choice => choice.lot == holding.lot) is some(choice) {
    return holding.customer_id == choice.customer_id
  }

  holds_all(holding.customer_id, before.holdings.filter(each => is_replaced(each.lot, proposed)))
}

spec fn holdings_after(before: Site, proposed: Plan, lots: [Holding]) -> [Holding] {
  before.holdings.filter(holding => not is_replaced(holding.lot, proposed)) + lots
}

spec fn holdings_on(shares: [Share], holdings: [Holding]) -> [Holding] {
  holdings.filter(holding => reaches(shares, holding.lot))
}

spec fn people_on(shares: [Share], occupants: [Relocation]) -> [Relocation] {
  occupants.filter(person => reaches(shares, person.to))
}

// Here and below, `old_holders` held the connection's lots before the plan, `holders` hold them
// after it, and `people` live in them then.
spec fn has_right_customer(
  before: Connection,
  after: Rerouted,
  old_holders: [Holding],
  holders: [Holding],
  choices: Choices,
) -> Bool {
  opaque
  current = before.meter else return true
  some(:active(meter)) = after.meter else return true
  if choices.meters.first_where(choice => choice.meter_id == current.meter_id) is some(choice) {
    return meter.customer_id == choice.customer_id
  }

  meter_rules.is_responsible(meter.customer_id, current.customer_id, old_holders, holders)
}

// A meter is active, which takes a customer, exactly if its connection still supplies something.
spec fn keeps_meter(before: Connection, after: Rerouted) -> Bool {
  opaque
  match after.meter {
    none => before.meter is none
    some(:active(meter)) => before.meter?.meter_id == meter.meter_id and after.shares.size > 0
    some(:retired(meter)) => before.meter == meter and after.shares.size == 0
  }
}

// Each notice is accounted for, and one about works stands while anyone is there to be warned.
spec fn keeps_notices(before: Connection, after: Rerouted) -> Bool {
  opaque
  after.notices.size == before.notices.size and every i, notice in after.notices {
    notice.id == before.notices[i].id
      and notice.kind == before.notices[i].kind
      and (notice.kind != :works or after.shares.size == 0 or notice.cancellation is none)
  }
}

// The person lives on the connection after the plan.
spec fn is_fair_to(person: Relocation, before: Connection, after: Rerouted) -> Bool {
  opaque
  is_threatened = any notice in after.notices {
    notice.kind == :disconnection and notice.cancellation is none
  }

  not is_threatened or (not person.is_protected and reaches(before.shares, person.from))
}

spec fn is_fair_to_customers(
  before: Connection,
  after: Rerouted,
  old_holders: [Holding],
  holders: [Holding],
) -> Bool {
  opaque
  is_threatened = any notice in after.notices {
    notice.kind == :disconnection and notice.cancellation is none
  }

  has_same_holders = every id: Int { holds_some(id, old_holders) == holds_some(id, holders) }
  has_same_meter =
    before.meter is none or (after.meter is some(:active(meter)) and before.meter == meter)
  not is_threatened or (has_same_holders and has_same_meter)
}

spec fn has_right_notices(
  before: Connection,
  after: Rerouted,
  old_holders: [Holding],
  holders: [Holding],
  people: [Relocation],
) -> Bool {
  opaque
  has_protected = any person in people { person.is_protected }
  has_new_occupant = any person in people { not reaches(before.shares, person.from) }
  has_new_customer = any holding in holders { not holds_some(holding.customer_id, old_holders) }
  has_lost_holder = any holding in old_holders { not holds_some(holding.customer_id, holders) }
  has_passed_meter =
    after.meter is some(:active(meter)) and before.meter?.customer_id != meter.customer_id
  has_newcomer = has_new_occupant or has_new_customer
  has_leaver = has_lost_holder or has_passed_meter
  every notice in after.notices {
    match notice.cancellation {
      none => after.shares.size > 0
        and (notice.kind == :works or not (has_protected or has_newcomer or has_leaver))
      some(:connection_capped) => after.shares.size == 0
      some(:protected_occupant) => notice.kind == :disconnection and has_protected
      some(:reaches_new_people) =>
        notice.kind == :disconnection and has_newcomer and not has_protected
      some(:customer_left) => notice.kind == :disconnection
        and has_leaver
        and not (after.shares.size == 0 or has_protected or has_newcomer)
      some(:by_officer) => false
    }
  }
}

// ## Refusals

spec fn are_about_plan(choices: Choices, before: Site, proposed: Plan) -> Bool {
  opaque
  values.are_distinct(choices.lots.map(choice => choice.lot))
    and values.are_distinct(choices.occupants.map(choice => choice.occupant_id))
    and values.are_distinct(choices.meters.map(choice => choice.meter_id))
    and (every choice in choices.lots { is_new(choice.lot, proposed) })
    and (every choice in choices.occupants { is_displaced(choice.occupant_id, before, proposed) })
    and (every choice in choices.meters { is_on_site(choice.meter_id, before) })
}

spec fn is_displaced(occupant_id: Int, before: Site, proposed: Plan) -> Bool {
  any person in before.occupants {
    person.id == occupant_id and is_replaced(person.lot, proposed)
  }
}

spec fn is_on_site(meter_id: Int, before: Site) -> Bool {
  any pipe in before.connections { pipe.meter?.meter_id == meter_id }
}

spec fn lacks_holder(lot: Lot, before: Site, proposed: Plan, choices: Choices) -> Bool {
  opaque
  is_new(lot, proposed) and every customer_id: Int {
    not has_right_holder(Holding { lot, customer_id }, before, proposed, choices)
  }
}

spec fn lacks_home(person: Occupant, proposed: Plan, choices: Choices) -> Bool {
  is_replaced(person.lot, proposed)
    and every new in proposed.lots { not is_intended_home(new.lot, person, proposed, choices) }
}

// Whether an occupant is to live in the lot, and no pipe will reach it.
spec fn is_dry_home(lot: Lot, before: Site, proposed: Plan, choices: Choices) -> Bool {
  (any person in before.occupants { is_intended_home(lot, person, proposed, choices) })
    and (every pipe in before.connections { not is_supplied(lot, pipe, before, proposed) })
    and (every pipe in proposed.new_pipes { not (is_new(lot, proposed) and pipe.ends_at.has(lot)) })
}

spec fn holdings_supplied(
  pipe: Connection,
  before: Site,
  proposed: Plan,
  holdings: [Holding],
) -> [Holding] {
  holdings.filter(each => is_supplied(each.lot, pipe, before, proposed))
}

// Whether neither the officer nor the usual rule says who answers for the meter of these holders.
spec fn lacks_customer(
  meter_id: Int,
  pipe: Connection,
  old_holders: [Holding],
  holders: [Holding],
  choices: Choices,
) -> Bool {
  opaque
  meter = pipe.meter else return false
  meter.meter_id == meter_id
    and (every choice in choices.meters { choice.meter_id != meter_id })
    and every id: Int {
      not meter_rules.is_responsible(id, meter.customer_id, old_holders, holders)
    }
}

// ## Lemmas

proof fn same_holders(
  shares: [Share],
  pipe: Connection,
  before: Site,
  proposed: Plan,
  holdings: [Holding],
) {
  require has_right_lots(shares, pipe, before, proposed)
  claim holdings_on(shares, holdings) == holdings_supplied(pipe, before, proposed, holdings)
}

proof fn feeders_supply_new_pipes(
  connections: [Rerouted],
  laid: [Laid],
  before: Site,
  proposed: Plan,
) {
  require connections.size == before.connections.size and laid.size == proposed.new_pipes.size
  require every i, pipe in before.connections {
    connections[i].id == pipe.id and has_right_lots(connections[i].shares, pipe, before, proposed)
  }

  require every i, pipe in proposed.new_pipes {
    is_fed_as_planned(laid[i], pipe, before) and every share in laid[i].shares {
      is_new(share.lot, proposed) and pipe.ends_at.has(share.lot)
    }
  }

  claim feeders_supply(connections, laid)
}
