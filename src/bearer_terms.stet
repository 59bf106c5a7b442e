// The rule in NOTES.md about who bears a meter's water, a day at a time, for claims.
part of bearers

spec fn covers(span: Span, day: Int) -> Bool { span.start <= day and day < span.stop }

// Whether the pipe, or one below, ends at the lot with no other meter in service on the way.
spec fn is_unmetered(day: Int, lot: Lot, period: Period) -> Bool {
  any end in period.ends {
    end.lot == lot and covers(end.span, day) and every meter in period.submeters {
      not (covers(meter.span, day) and end.path.has(meter.connection_id))
    }
  }
}

spec fn bears(day: Int, share: Share, period: Period) -> Bool {
  covers(share.span, day)
    and share.percent > 0
    and (is_unmetered(day, share.lot, period) or every other in period.shares {
      not (covers(other.span, day) and other.percent > 0 and is_unmetered(day, other.lot, period))
    })
}

spec fn is_shared_out(day: Int, period: Period) -> Bool {
  any share in period.shares { covers(share.span, day) and share.percent > 0 }
}

spec fn is_borne(day: Int, period: Period) -> Bool {
  any share in period.shares { bears(day, share, period) }
}

// Returns the hundredths that the lot bears on that day.
spec fn borne(day: Int, lot: Lot, period: Period) -> Int {
  share_of(lot, period.shares.filter(share => bears(day, share, period)))
}

spec fn share_of(lot: Lot, among: [Share]) -> Int {
  among.sum(share => if share.lot == lot { share.percent.units } else { 0 })
}

spec fn is_theirs(holding: Holding, payer: Payer) -> Bool {
  holding.lot == payer.lot and holding.customer_id == payer.customer_id
}

// It's 1 or 0, since the register has one holder for a lot on each day.
spec fn times_held(day: Int, payer: Payer, holdings: [Holding]) -> Int {
  holdings.count(holding => is_theirs(holding, payer) and covers(holding.span, day))
}

spec fn weight_before(day: Int, payer: Payer, period: Period) -> Int {
  if day <= 0 { return 0 }
  weight_before(day - 1, payer, period)
    + borne(day - 1, payer.lot, period) * times_held(day - 1, payer, period.holdings)
}

// ## From days to stretches

spec fn is_uncut(start: Int, stop: Int, span: Span) -> Bool {
  not (start < span.start < stop) and not (start < span.stop < stop)
}

spec fn is_steady(start: Int, stop: Int, period: Period) -> Bool {
  (every share in period.shares { is_uncut(start, stop, share.span) })
    and (every end in period.ends { is_uncut(start, stop, end.span) })
    and (every meter in period.submeters { is_uncut(start, stop, meter.span) })
}

spec fn days_held(start: Int, stop: Int, payer: Payer, holdings: [Holding]) -> Int {
  holdings.sum(holding => {
    if is_theirs(holding, payer) {
      max(min(holding.span.stop, stop) - max(holding.span.start, start), 0)
    } else {
      0
    }
  })
}

proof fn same_bearers(start: Int, day: Int, stop: Int, period: Period) {
  require start <= day < stop and is_steady(start, stop, period)
  claim period.shares.filter(share => bears(day, share, period))
    == period.shares.filter(share => bears(start, share, period))
  prove every lot: Lot {
    is_unmetered(day, lot, period) == is_unmetered(start, lot, period)
  }

  prove every share in period.shares { bears(day, share, period) == bears(start, share, period) }
}

proof fn one_more_day(start: Int, day: Int, payer: Payer, holdings: [Holding]) {
  require start <= day
  claim days_held(start, day + 1, payer, holdings)
    == days_held(start, day, payer, holdings) + times_held(day, payer, holdings)
}

proof fn whole_stretch(start: Int, stop: Int, payer: Payer, period: Period) {
  require 0 <= start <= stop and is_steady(start, stop, period)
  claim weight_before(stop, payer, period)
    == weight_before(start, payer, period)
      + borne(start, payer.lot, period) * days_held(start, stop, payer, period.holdings)

  if start == stop { return }
  whole_stretch(start, stop - 1, payer, period)
  same_bearers(start, stop - 1, stop, period)
  one_more_day(start, stop - 1, payer, period.holdings)
}

proof fn has_a_day(stop: Int, payer: Payer, period: Period) {
  claim weight_before(stop, payer, period) == 0 or any day in 0..stop {
    times_held(day, payer, period.holdings) > 0 and borne(day, payer.lot, period) > 0
  }

  if stop > 0 { has_a_day(stop - 1, payer, period) }
}
