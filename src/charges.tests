// Bills a meter's second reading.
fn bill_among(used: Litres, price: Price, weights: [(Lot, Int, Int)], below: Size = 0) -> Bill {
  bill(
    used,
    Balance { advance: used, charged_here_and_below: below },
    price,
    Map.of(weights, ((lot, customer_id, weight)) => (Payer { lot, customer_id }, weight)),
  )
}

fn lines(used: Litres, price: Price, weights: [(Lot, Int, Int)]) -> Text {
  charges = bill_among(used, price, weights).charges
  charges.map(line => "{line.lot}/{line.customer_id} {line.litres} {line.cents}").join(", ")
}

fn cents_for(used: Litres, price: Price) -> Int { bill_among(used, price, [("A", 1, 1)]).cents }

expect cents_for(1, 5) == 1 and cents_for(1, 4.9999) == 0 and cents_for(5, 5) == 3
expect cents_for(90_001, 4.5) == 40_500 and cents_for(1000, 0) == 0

expect bill_among(90, 10, [("A", 1, 1)], below: 30) is Bill { used: 90, charged: 60, cents: 60, .. }
expect bill_among(90, 10, [("A", 1, 1)], below: 95) is Bill { used: 90, charged: 0, cents: 0, .. }

// Spare units go to those who lost most, and then by lot and customer.
expect lines(1, 10, [("A", 1, 1), ("B", 1, 2)]) == "A/1 0 0, B/1 1 1"

expect lines(2, 5, [("2A", 1, 1), ("10A", 10, 1), ("10A", 9, 1)])
  == "10A/9 1 1, 10A/10 1 0, 2A/1 0 0"

// The largest dial and price, over 2,000 years.
expect lines(1_000_000_000_000, 100, [("A", 1, 7_305_000_000), ("B", 1, 1)])
  == "A/1 999999999863 9999999998631, B/1 137 1369"
