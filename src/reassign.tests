import ./plan { OldLot, Pipe }

fn connection(id: Int, split: [(Lot, shares.Portion)], upstream: [Int] = []) -> Connection {
  ends = split.map(((lot, percent)) => Share { lot, percent, ends_here: true })
  Connection { id, upstream, shares: ends }
}

// Customer 1's house, where protected occupant 7 lives, is alone on connection 1.
fn house() -> Site {
  Site {
    holdings: [Holding { lot: "OLD", customer_id: 1 }],
    occupants: [Occupant { id: 7, lot: "OLD", is_protected: true }],
    connections: [connection(1, [("OLD", 100)])],
  }
}

// The house shares its connection with customer 2's, where occupant 8 lives.
fn duplex() -> Site {
  Site {
    holdings: house().holdings + [Holding { lot: "NEXT", customer_id: 2 }],
    occupants: house().occupants + [Occupant { id: 8, lot: "NEXT", is_protected: false }],
    connections: [connection(1, [("OLD", 60), ("NEXT", 40)])],
  }
}

fn townhouses(ends_at: [Lot], occupants_to: Lot? = "A") -> Plan {
  names: List<Lot> = ["A", "B", "C"]
  Plan {
    replaces: [OldLot { lot: "OLD", occupants_to }],
    lots: names.map(lot => NewLot { lot, address: "Gum St" }),
    pipes: [Pipe { connection_id: 1, ends_at }],
  }
}

fn with_pipe_to_a(proposed: Plan, fed_by: Int?) -> Plan {
  Plan { ..proposed, new_pipes: [NewPipe { location: "Lane", fed_by, ends_at: ["A"] }] }
}

fn shown(split: [Share]) -> Text { split.map(share => "{share.lot}={share.percent}").join(" ") }

test "a house becomes three townhouses on its old pipe" {
  outcome = work_out(house(), townhouses(["A", "B", "C"]), Choices {})
  expect shown(outcome.connections[0].shares) == "A=33.34 B=33.33 C=33.33"
  expect outcome.lots.map(holding => holding.customer_id) == [1, 1, 1]
  expect outcome.occupants
    == [Relocation { occupant_id: 7, from: "OLD", to: "A", is_protected: true }]
}

test "only an empty lot may be left without a connection" {
  expect work_out(house(), townhouses(["B"]), Choices {}) fails :left_without_water("A")
  expect shown(work_out(house(), townhouses(["A"]), Choices {}).connections[0].shares) == "A=100.00"
}

test "an occupant's home is never guessed, and the officer's choice comes first" {
  expect work_out(house(), townhouses(["B"], none), Choices {}) fails :occupant_needs_home(7)
  choices = Choices { occupants: [Home { occupant_id: 7, lot: "B" }] }
  expect work_out(house(), townhouses(["B"]), choices).occupants[0].to == "B"
}

test "a choice can't move a neighbour, or move anyone in with one" {
  neighbour = Choices { occupants: [Home { occupant_id: 8, lot: "A" }] }
  expect work_out(duplex(), townhouses(["A"]), neighbour) fails :stray_choice
  next_door = Choices { occupants: [Home { occupant_id: 7, lot: "NEXT" }] }
  expect work_out(duplex(), townhouses(["A"]), next_door) fails :occupant_needs_home(7)
}

test "a new pipe's lots are on every connection above it" {
  var before = duplex(), proposed = with_pipe_to_a(townhouses(["B"]), fed_by: 2)
  before.connections.push(connection(2, [("OLD", 100)], upstream: [1]))
  proposed.pipes.push(Pipe { connection_id: 2, ends_at: [] })
  outcome = work_out(before, proposed, Choices {})
  expect outcome.connections.map(pipe => shown(pipe.shares))
    == ["NEXT=40.00 A=30.00 B=30.00", "A=100.00"]
  expect outcome.new_connections[0].upstream == [1, 2]
  expect shown(outcome.new_connections[0].shares) == "A=100.00"
}

fn merger() -> Plan {
  Plan {
    replaces: [OldLot { lot: "OLD" }, OldLot { lot: "NEXT" }],
    lots: [NewLot { lot: "A", address: "Gum St" }],
    pipes: [Pipe { connection_id: 1, ends_at: ["A"] }],
  }
}

test "merging two customers' lots needs the officer to say whose the new one is" {
  expect work_out(duplex(), merger(), Choices {}) fails :lot_needs_customer("A")
  outcome = work_out(duplex(), merger(), Choices { lots: [Holding { lot: "A", customer_id: 2 }] })
  expect outcome.occupants.map(person => person.to) == ["A", "A"]
  expect shown(outcome.connections[0].shares) == "A=100.00"
}

// ## Meters

fn metered(take before: Site, customer_id: Int) -> Site {
  before.connections[0].meter = Meter { meter_id: 5, customer_id }
  before
}

fn sold(buyers: [(Lot, Int)]) -> Choices {
  Choices { lots: buyers.map(((lot, customer_id)) => Holding { lot, customer_id }) }
}

// Returns none if the meter is retired.
fn responsible(before: Site, proposed: Plan, choices: Choices = Choices {}) -> Int? {
  fate = work_out(before, proposed, choices).connections[0].meter else panic("there was a meter")
  if fate is :active(meter) { meter.customer_id } else { none }
}

test "a meter goes to whoever holds the lots on it, and is retired if there are none" {
  before = metered(house(), 1)
  expect responsible(before, townhouses(["A", "B"]), sold([("B", 3)])) == 1
  expect responsible(before, townhouses(["A"]), sold([("A", 3)])) == 3
  expect responsible(before, townhouses(["A", "B"]), sold([("A", 3), ("B", 3)])) == 3
  expect responsible(before, with_pipe_to_a(townhouses([]), fed_by: none)) is none
}

test "a meter that strangers come to share needs the officer to name its customer" {
  (before, proposed) = (metered(house(), 1), townhouses(["A", "B"]))
  var choices = sold([("A", 3), ("B", 4)])
  expect responsible(before, proposed, choices) fails :meter_needs_customer(5)
  choices.meters.push(Meter { meter_id: 5, customer_id: 9 })
  expect responsible(before, proposed, choices) == 9
  choices.meters.push(Meter { meter_id: 6, customer_id: 9 })
  expect responsible(before, proposed, choices) fails :stray_choice
}

test "an owners corporation keeps a meter for as long as it's common" {
  before = metered(duplex(), 9)
  expect responsible(before, townhouses(["A", "B"])) == 9
  expect responsible(before, merger(), sold([("A", 3)])) == 3
  expect responsible(before, with_pipe_to_a(townhouses([]), fed_by: none)) == 2
}

// ## Notices

// Returns what becomes of a disconnection notice on connection 1.
fn disconnection(
  take before: Site,
  proposed: Plan,
  choices: Choices = Choices {},
) -> Cancellation? {
  before.connections[0].notices.push(site.Notice { id: 1, kind: :disconnection })
  work_out(before, proposed, choices).connections[0].notices[0].cancellation
}

test "a disconnection passes to new lots only if the same people are on them" {
  var before = house()
  before.occupants[0].is_protected = false
  expect disconnection(before, townhouses(["A", "B"])) is none
  expect disconnection(before, townhouses(["A", "B"]), sold([("B", 3)])) == :reaches_new_people
  expect disconnection(before, with_pipe_to_a(townhouses([]), fed_by: none)) == :connection_capped
}

test "a merger doesn't bring anyone under the other lot's disconnection" {
  is_protected = each(true, false)
  var before = duplex(), proposed = merger()
  before.occupants[0].is_protected = is_protected
  before.connections = [connection(1, [("NEXT", 100)]), connection(2, [("OLD", 100)])]
  proposed.pipes.push(Pipe { connection_id: 2, ends_at: [] })
  expected: Cancellation = if is_protected { :protected_occupant } else { :reaches_new_people }
  expect disconnection(before, proposed, sold([("A", 2)])) == expected
}

test "a disconnection doesn't stay behind when a customer or the meter's customer goes" {
  var before = metered(duplex(), 2)
  before.occupants[0].is_protected = false
  expect disconnection(before, townhouses(["A"])) is none
  expect disconnection(before, with_pipe_to_a(townhouses([]), fed_by: none)) == :customer_left
  var choices = Choices { meters: [Meter { meter_id: 5, customer_id: 1 }] }
  expect disconnection(before, townhouses(["A"]), choices) == :customer_left
  choices.lots = sold([("A", 3)]).lots
  expect disconnection(before, townhouses(["A"]), choices) == :reaches_new_people
}
