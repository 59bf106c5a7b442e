fn halves() -> Plan {
  Plan {
    replaces: [OldLot { lot: "OLD" }],
    lots: [NewLot { lot: "A", address: "Front" }, NewLot { lot: "B", address: "Rear" }],
    pipes: [Pipe { connection_id: 1, ends_at: ["A"] }],
  }
}

expect Plan { ..halves(), lots: [] }.check() fails :lot_count
expect Plan { ..halves(), replaces: [] }.check() fails :lot_count
expect Plan { ..halves(), replaces: [OldLot { lot: "A" }] }.check() fails :repeated_lot("A")
expect Plan { ..halves(), pipes: halves().pipes + halves().pipes }.check() fails :repeated_pipe(1)

test "pipes, occupants and notes only go to the plan's new lots" {
  replaces: List<OldLot> = [OldLot { lot: "OLD", occupants_to: "C" }]
  expect Plan { ..halves(), replaces }.check() fails :unlisted_lot("C")
  noted: List<OldLot> = [OldLot { lot: "OLD", notes_to: "OLD" }]
  expect Plan { ..halves(), replaces: noted }.check() fails :unlisted_lot("OLD")
  pipes: List<Pipe> = [Pipe { connection_id: 1, ends_at: ["OLD"] }]
  expect Plan { ..halves(), pipes }.check() fails :unlisted_lot("OLD")
}

fn check_new_pipe(fed_by: Int?, ends_at: [Lot]) {
  Plan { ..halves(), new_pipes: [NewPipe { location: "Lane", fed_by, ends_at }] }.check()
}

test "a new pipe runs from the main or a listed pipe, to a new lot" {
  check_new_pipe(none, ["B"])
  check_new_pipe(1, ["B"])
  expect check_new_pipe(2, ["B"]) fails :unlisted_feeder(2)
  expect check_new_pipe(1, []) fails :unused_new_pipe
  expect check_new_pipe(1, ["C"]) fails :unlisted_lot("C")
}
