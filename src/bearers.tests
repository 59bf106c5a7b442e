const whole = Span { start: 0, stop: 10 }

// A has 60% and B 40%, for ten days. Connection 1 feeds 2, which ends at A, and 3, which ends at B.
fn pair() -> Period {
  Period {
    days: 10,
    shares: [
      Share { lot: "A", percent: 60, span: whole },
      Share { lot: "B", percent: 40, span: whole },
    ],
    ends: [
      End { lot: "A", path: [1, 2], span: whole },
      End { lot: "B", path: [1, 3], span: whole },
    ],
    submeters: [],
    holdings: [
      Holding { lot: "A", customer_id: 1, span: whole },
      Holding { lot: "B", customer_id: 2, span: whole },
    ],
  }
}

fn meter_on(connection_id: Int, start: Int) -> Submeter {
  Submeter { connection_id, span: Span { start, stop: 10 } }
}

// Gives each weight in percent-days, like "A1=600" for lot A and customer 1.
fn weights_of(period: Period) -> Text {
  weigh(period)
    .map((payer, weight) => "{payer.lot}{payer.customer_id}={weight / 100}")
    .sorted()
    .join(" ")
}

expect weights_of(pair()) == "A1=600 B2=400"
expect weights_of(Period { ..pair(), shares: [] }) fails DayWithoutLots {}
expect weights_of(Period { ..pair(), days: 11 }) fails DayWithoutLots {}
expect weights_of(Period { ..pair(), submeters: [meter_on(2, 0)] }) == "B2=400"
expect weights_of(Period { ..pair(), submeters: [meter_on(2, 3)] }) == "A1=180 B2=400"

// Once both have meters, both bear the water again.
expect weights_of(Period { ..pair(), submeters: [meter_on(2, 3), meter_on(3, 9)] })
  == "A1=240 B2=400"

test "a lot with a meter still bears the water if an unmetered pipe ends there too" {
  var period = Period { ..pair(), submeters: [meter_on(2, 0)] }
  period.ends.push(End { lot: "A", path: [1], span: Span { start: 0, stop: 5 } })
  expect weights_of(period) == "A1=300 B2=400"
}

test "if the lots without a meter have no share, the others bear the water" {
  var period = Period { ..pair(), submeters: [meter_on(2, 0)] }
  period.shares[0].percent = 100
  period.shares[1].percent = 0
  expect weights_of(period) == "A1=1000"
}

test "a holder who buys a lot back has one weight, and one who only had it while metered has none" {
  var period = Period { ..pair(), submeters: [meter_on(2, 8)] }
  period.holdings[0].span.stop = 2
  for (customer_id, start, stop) in [(3, 2, 7), (1, 7, 8), (4, 8, 10)] {
    period.holdings.push(Holding { lot: "A", customer_id, span: Span { start, stop } })
  }

  expect weights_of(period) == "A1=180 A3=300 B2=400"
}
