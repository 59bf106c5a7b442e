fn after(before: [(Lot, Portion)], joining: [(Lot, plan.Entitlement)]) -> Text {
  shares = redistribute(
    before.map(((lot, percent)) => Share { lot, percent, ends_here: true }),
    ["OLD"],
    joining.map(((lot, entitlement)) => NewLot { lot, address: "Gum St", entitlement }),
    [],
  )
  shares.map(share => "{share.lot}={share.percent}").join(" ")
}

expect after([("OLD", 100)], [("A", 1), ("B", 1), ("C", 1)]) == "A=33.34 B=33.33 C=33.33"
expect after([("OLD", 100)], [("A", 1), ("B", 2)]) == "A=33.33 B=66.67"
expect after([("OLD", 100)], []) == ""
expect after([("OLD", 60), ("N", 40)], [("A", 1), ("B", 3)]) == "N=40.00 A=15.00 B=45.00"
expect after([("OLD", 0.01), ("N", 99.99)], [("A", 1), ("B", 1)]) == "N=99.99 A=0.01 B=0.00"
expect after([("OLD", 60), ("M", 10), ("N", 30)], []) == "M=25.00 N=75.00"
expect after([("OLD", 100), ("M", 0), ("N", 0)], []) == "M=50.00 N=50.00"

test "a new lot's share is within 0.01 of its entitlement" (
  freed: Portion,
  entitlements: List<plan.Entitlement>,
) {
  before = [
    Share { lot: "OLD", percent: freed, ends_here: true },
    Share { lot: "N", percent: 100 - freed, ends_here: true },
  ]
  joining = List.filled_by(entitlements.size, i => {
    NewLot { lot: "{i}", address: "Gum St", entitlement: entitlements[i] }
  })

  whole = entitlements.sum()
  for i, share in redistribute(before, ["OLD"], joining, [])[1..] {
    expect (share.percent.units * whole - freed.units * entitlements[i]).abs() < whole
  }
}
