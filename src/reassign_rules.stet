// The rules that `work_out` is proved to keep, in README.md's order. Each is about a whole outcome,
// and reassign_terms.stet has the terms about one connection, lot or occupant.
part of reassign

// The outcome has an entry for each of the site's connections and each new pipe, in the same order.
spec fn lists_each_pipe(after: Outcome, before: Site, proposed: Plan) -> Bool {
  after.connections.size == before.connections.size
    and after.new_connections.size == proposed.new_pipes.size
    and every i, pipe in before.connections { after.connections[i].id == pipe.id }
}

// ## Pipes

// The lots on a connection are exactly its neighbours, and the new lots whose pipes come through
// it. So no neighbour is cut off, and no lot is charged for water that it doesn't get.
spec fn supplies_right_lots(after: Outcome, before: Site, proposed: Plan) -> Bool {
  lists_each_pipe(after, before, proposed)
    and (every i, pipe in before.connections {
      has_right_lots(after.connections[i].shares, pipe, before, proposed)
    })
    and (every i, pipe in proposed.new_pipes {
      laid = after.new_connections[i].shares
      reaches_all(laid, pipe.ends_at, proposed.lots)
        and every share in laid { is_new(share.lot, proposed) and pipe.ends_at.has(share.lot) }
    })
}

// Each new pipe has the location and the feeder that its plan gives, and its lots are on every
// connection above it.
spec fn lays_planned_pipes(after: Outcome, before: Site, proposed: Plan) -> Bool {
  lists_each_pipe(after, before, proposed)
    and (every i, pipe in proposed.new_pipes {
      after.new_connections[i].location == pipe.location
        and is_fed_as_planned(after.new_connections[i], pipe, before)
    })
    and feeders_supply(after.connections, after.new_connections)
}

// A pipe ends at a new lot exactly if the plan says so, and at a neighbour if it did before.
spec fn ends_pipes_as_planned(after: Outcome, before: Site, proposed: Plan) -> Bool {
  lists_each_pipe(after, before, proposed)
    and (every i, pipe in before.connections {
      has_right_ends(after.connections[i].shares, pipe, proposed)
    })
    and (every pipe in after.new_connections {
      every share in pipe.shares { share.ends_here }
    })
}

// ## Shares

// Each connection is shared out completely and keeps its meter, or supplies nothing and retires it.
spec fn shares_out_or_retires(after: Outcome, before: Site, proposed: Plan) -> Bool {
  lists_each_pipe(after, before, proposed)
    and (every pipe in after.connections { pipe.shares.size == 0 or totals_100(pipe.shares) })
    and (every pipe in after.new_connections { pipe.shares.size == 0 or totals_100(pipe.shares) })
    and (every i, pipe in before.connections { keeps_meter(pipe, after.connections[i]) })
}

// A neighbour's share doesn't move while any of the land stays on the connection. The rest is
// divided fairly, to within 0.01.
spec fn divides_shares_fairly(after: Outcome, before: Site, proposed: Plan) -> Bool {
  lists_each_pipe(after, before, proposed)
    and (every i, pipe in before.connections {
      keeps_neighbours_shares(after.connections[i].shares, pipe, before, proposed)
        and is_shared_fairly(after.connections[i].shares, pipe, before, proposed)
    })
    and (every i, pipe in proposed.new_pipes {
      is_laid_fairly(after.new_connections[i], pipe, proposed.lots)
    })
}

// ## People

// Nobody is lost, each keeps their protection, and only those on an old lot move. They go where the
// officer says, or else where the plan says, or else to the only new lot.
spec fn rehouses_occupants(after: Outcome, before: Site, proposed: Plan, choices: Choices) -> Bool {
  after.occupants.size == before.occupants.size and every i, person in before.occupants {
    is_carried_over(person, after.occupants[i], proposed)
      and is_intended_home(after.occupants[i].to, person, proposed, choices)
  }
}

spec fn gives_everyone_water(after: Outcome) -> Bool {
  every person in after.occupants {
    (any pipe in after.connections { reaches(pipe.shares, person.to) })
      or (any pipe in after.new_connections { reaches(pipe.shares, person.to) })
  }
}

// Each new lot and each meter goes to the customer whom the officer names. Failing that, a lot goes
// to whoever held all the old ones, and a meter by who holds the lots on it.
spec fn picks_right_customers(
  after: Outcome,
  before: Site,
  proposed: Plan,
  choices: Choices,
) -> Bool {
  lists_each_pipe(after, before, proposed)
    and are_right_holdings(after.lots, before, proposed, choices)
    and every i, pipe in before.connections {
      rerouted = after.connections[i]
      old_holders = holdings_on(pipe.shares, before.holdings)
      holders = holdings_on(rerouted.shares, holdings_after(before, proposed, after.lots))
      has_right_customer(pipe, rerouted, old_holders, holders, choices)
    }
}

// ## Notices

// No notice is lost. One is cancelled exactly when there's a reason to, and is given that reason.
spec fn cancels_right_notices(after: Outcome, before: Site, proposed: Plan) -> Bool {
  lists_each_pipe(after, before, proposed) and every i, pipe in before.connections {
    rerouted = after.connections[i]
    old_holders = holdings_on(pipe.shares, before.holdings)
    holders = holdings_on(rerouted.shares, holdings_after(before, proposed, after.lots))
    people = people_on(rerouted.shares, after.occupants)
    keeps_notices(pipe, rerouted)
      and has_right_notices(pipe, rerouted, old_holders, holders, people)
  }
}

// No disconnection is left standing against someone who is protected, or wasn't under it before.
// Nor does one stand unless the same customers hold its lots, and the same one has its meter. This
// is the harm that the rule above is there to prevent, so it doesn't use that one's terms.
spec fn disconnects_nobody_new(after: Outcome, before: Site, proposed: Plan) -> Bool {
  lists_each_pipe(after, before, proposed) and every i, pipe in before.connections {
    rerouted = after.connections[i]
    old_holders = holdings_on(pipe.shares, before.holdings)
    holders = holdings_on(rerouted.shares, holdings_after(before, proposed, after.lots))
    people = people_on(rerouted.shares, after.occupants)
    is_fair_to_customers(pipe, rerouted, old_holders, holders)
      and every person in people { is_fair_to(person, pipe, rerouted) }
  }
}

// ## Refusals

spec fn is_true_reason(refusal: Refusal, before: Site, proposed: Plan, choices: Choices) -> Bool {
  match refusal {
    :stray_choice => not are_about_plan(choices, before, proposed)
    :lot_needs_customer(lot) => lacks_holder(lot, before, proposed, choices)
    :occupant_needs_home(id) => any person in before.occupants {
      person.id == id and lacks_home(person, proposed, choices)
    }
    :meter_needs_customer(id) => any lots: List<Holding> {
      are_right_holdings(lots, before, proposed, choices) and any pipe in before.connections {
        old_holders = holdings_on(pipe.shares, before.holdings)
        holders = holdings_supplied(pipe, before, proposed, holdings_after(before, proposed, lots))
        lacks_customer(id, pipe, old_holders, holders, choices)
      }
    }
    :left_without_water(lot) => is_dry_home(lot, before, proposed, choices)
  }
}
