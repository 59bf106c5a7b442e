// Draws the random plans and requests that the histories try.
import random { Rng }
import ./everyday
import ./model { Register }
import ./plan { NewLot, NewPipe, OldLot, Pipe, Plan }
import ./reassign { Choices }
import ./shares
import ./site { Site }
import ./values { Lot }

pub fn pick<T: Copy>(edit rng: Rng, items: [T]) -> T { items[rng.below(items.size)] }

pub fn some_of<T: Copy>(edit rng: Rng, items: [T]) -> List<T> {
  var chosen = List<T>()
  for item in items {
    if rng.below(3) > 0 { chosen.push(item) }
  }

  chosen
}

fn any_lot(edit rng: Rng, register: Register) -> Lot {
  pick(edit rng, register.properties.filter(row => row.retired_by_change is none)).lot
}

fn one_or_two_lots(edit rng: Rng, register: Register) -> List<Lot> {
  Set.of([any_lot(edit rng, register), any_lot(edit rng, register)][rng.below(2)..]).keys()
}

// ## Plans

pub fn any_plan(edit rng: Rng, register: Register, step: Int) -> Plan {
  old_lots = one_or_two_lots(edit rng, register)
  names: List<Lot> = List.filled_by(1 + rng.below(3), i => Lot("{i}SP{step}"))
  pipe_ids = register.pipes_to(old_lots).map(pipe => pipe.id)
  var proposed = Plan { replaces: [], lots: [], pipes: [] }
  for lot in old_lots {
    notes_to = names.get(rng.below(2 * names.size))
    proposed.replaces.push(OldLot { lot, occupants_to: pick(edit rng, names), notes_to })
  }

  for lot in names {
    proposed.lots.push(NewLot { lot, address: "Gum St", entitlement: 1 + rng.below(7) })
  }

  for id in pipe_ids {
    proposed.pipes.push(Pipe { connection_id: id, ends_at: some_of(edit rng, names) })
  }

  if rng.below(2) == 0 {
    fed_by = pipe_ids.get(rng.below(pipe_ids.size + 1))
    proposed.new_pipes.push(NewPipe { location: "Lane", fed_by, ends_at: [pick(edit rng, names)] })
  }

  proposed
}

pub fn any_choices(edit rng: Rng, before: Site, proposed: Plan) -> Choices {
  var choices = Choices {}
  for lot in some_of(edit rng, proposed.new_lots()) {
    choices.lots.push(site.Holding { lot, customer_id: 1 + rng.below(2) })
  }

  for person in before.occupants {
    if proposed.old_lots().has(person.lot) and rng.below(4) == 0 {
      lot = pick(edit rng, proposed.new_lots())
      choices.occupants.push(reassign.Home { occupant_id: person.id, lot })
    }
  }

  for meter in before.connections.filter_map(pipe => pipe.meter) {
    if rng.below(4) == 0 {
      choices.meters.push(site.Meter { ..meter, customer_id: 1 + rng.below(3) })
    }
  }

  choices
}

// ## Everyday requests

fn shares_among(edit rng: Rng, lots: [Lot]) -> List<everyday.GivenShare> {
  List.filled_by(lots.size, i => everyday.GivenShare {
    lot: lots[i],
    percent: shares.Percent(if i == 0 { 101 - lots.size } else { 1 }),
    ends_here: if rng.below(4) == 0 { rng.below(2) == 0 } else { none },
  })
}

// The first ten draws are about land, pipes and meters, and the rest about occupants and notices.
pub const land_draws = 10
pub const all_draws = 22

// Returns none if the register has nothing for the kind of request that was drawn.
pub fn any_request(edit rng: Rng, register: Register, draws: Int) -> everyday.Request? {
  lot = any_lot(edit rng, register)
  customer_id = 1 + rng.below(3)
  pipe_id = pick(edit rng, register.connections + register.pipes_to([lot])).id
  kept = some_of(edit rng, register.lots_on(pipe_id))
  occupant_id = rng.choice(register.occupants.map(person => person.id))
  meter_id = rng.choice(register.meters.filter(meter => meter.is_active).map(meter => meter.id))
  notice_id = rng.choice(register.notices.map(notice => notice.id))
  ground: Text = pick(edit rng, ["life_support", "medical"])
  match rng.below(draws) {
    0 | 1 => :sell(lot, customer_id)
    2 => :add_note(lot, pick(edit rng, ["Dog", "Gate"]))
    3 => :connect(if rng.below(2) == 0 { pipe_id } else { none }, shares_among(edit rng, [lot]))
    4 => :share_out(pipe_id, shares_among(edit rng, kept))
    5 => :share_out(pipe_id, shares_among(edit rng, Set.of(kept + [lot]).keys()))
    6 | 7 => :fit_meter(pipe_id, customer_id)
    8 => :assign_meter(try meter_id, customer_id)
    9 => :retire_meter(try meter_id)
    10 => :move_in(lot)
    11 | 12 => :move(try occupant_id, lot)
    13 => :move_out(try occupant_id)
    14 => :protect(model.Protection { occupant_id: try occupant_id, ground })
    15 => :end_protection(try rng.choice(register.protections))
    16 => :finish_notice(try notice_id)
    17 => :cancel_notice(try notice_id)
    18 => :serve_notice(pipe_id, :works)
    else => :serve_notice(pipe_id, :disconnection)
  }
}
