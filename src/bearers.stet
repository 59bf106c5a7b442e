// Works out who bore a meter's water over the days that a reading covers, and how much of it.
part bearer_terms

import sql { Row }
import ./shares { Portion }
import ./values { Lot }

// The days from `start` up to, but not including, `stop`. A reading's first day is 0.
pub data Span is Row { start: Int, stop: Int }

fn Span.has(self, day: Int) -> Bool { @start <= day < @stop }

fn Span.days_within(self, other: Span) -> Int {
  max(min(@stop, other.stop) - max(@start, other.start), 0)
}

// What the register said during a reading's days.
pub data Period {
  days: Size,
  shares: List<Share>,
  ends: List<End>,
  submeters: List<Submeter>,
  holdings: List<Holding>,
}

// A lot's share of the meter's own connection.
pub data Share is Row { lot: Lot, percent: Portion, span: Span }

// The meter's pipe, or one below it, ends at a lot. `path` runs from the main down to that pipe.
pub data End is Row { lot: Lot, path: List<Int>, span: Span }

// A meter is in service on a connection below.
pub data Submeter is Row { connection_id: Int, span: Span }

pub data Holding is Row { lot: Lot, customer_id: Int, span: Span }
pub data Payer { lot: Lot, customer_id: Int }

// On one of a period's days, no lot had a share.
pub data DayWithoutLots {}

// Returns each payer's share, in hundredths, summed over the days that it bore. None is zero.
pub fn weigh(period: Period) -> Map<Payer, Int> {
  claim if succeeds {
    every payer: Payer {
      (result.get(payer) else 0) == weight_before(period.days, payer, period)
    }
  }

  claim if succeeds {
    every _, weight in result { weight > 0 }
  }

  // Nobody has a weight unless they held the lot on one of the days, and it had a share that day.
  claim if succeeds {
    every payer, _ in result {
      any day in 0..period.days {
        times_held(day, payer, period.holdings) > 0 and borne(day, payer.lot, period) > 0
      }
    }
  }

  // Some lot bears each day, so no day's water falls to those who only bore the others.
  claim if succeeds {
    every day in 0..period.days { is_borne(day, period) }
  }

  claim if fails {
    any day in 0..period.days { not is_shared_out(day, period) }
  }

  holdings = period.holdings.group_by(holding => holding.lot)
  var weights = Map<Payer, Int>()
  all = stretches(period)
  for at, stretch in all {
    invariant every payer: Payer {
      (weights.get(payer) else 0)
        == weight_before(if at == 0 { 0 } else { all[at - 1].stop }, payer, period)
    }

    invariant every _, weight in weights { weight > 0 }
    invariant every day in 0..(if at == 0 { 0 } else { all[at - 1].stop }) { is_borne(day, period) }

    bearing = bearing_on(period, stretch.start)
    if bearing.is_empty() { fail DayWithoutLots {} }
    for done, share in bearing {
      invariant every payer: Payer {
        (weights.get(payer) else 0)
          == weight_before(stretch.start, payer, period)
            + share_of(payer.lot, bearing[..done]) * days_held(
              stretch.start, stretch.stop, payer, period.holdings,
            )
      }

      own = holdings.get(share.lot) else panic("a lot with a share has a holder")
      prove every payer: Payer {
        days_held(stretch.start, stretch.stop, payer, own)
          == if payer.lot == share.lot {
            days_held(stretch.start, stretch.stop, payer, period.holdings)
          } else {
            0
          }
      }

      add_share(edit weights, share.percent, own, stretch)
    }

    prove every payer: Payer {
      (weights.get(payer) else 0) == weight_before(stretch.stop, payer, period)
    } by {
      whole_stretch(stretch.start, stretch.stop, payer, period)
    }
  }

  prove every payer, _ in weights {
    any day in 0..period.days {
      times_held(day, payer, period.holdings) > 0 and borne(day, payer.lot, period) > 0
    }
  } by {
    has_a_day(period.days, payer, period)
  }

  weights
}

// Adds a lot's share to the weight of each of its holders, for their days in the stretch.
fn add_share(edit weights: Map<Payer, Int>, percent: Portion, holdings: [Holding], stretch: Span) {
  claim every payer: Payer {
    (weights.get(payer) else 0)
      == ((old weights).get(payer) else 0)
        + percent.units * days_held(stretch.start, stretch.stop, payer, holdings)
  }

  claim if every _, weight in old weights { weight > 0 } {
    every _, weight in weights { weight > 0 }
  }

  for at, holding in holdings {
    invariant every payer: Payer {
      (weights.get(payer) else 0)
        == ((old weights).get(payer) else 0)
          + percent.units * days_held(stretch.start, stretch.stop, payer, holdings[..at])
    }

    weight = percent.units * holding.span.days_within(stretch)
    payer = Payer { lot: holding.lot, customer_id: holding.customer_id }
    if weight > 0 { weights.get_or_insert(payer, 0) += weight }
  }
}

// Cuts the period wherever a share, an end or a submeter comes or goes, so that the same shares
// bear each stretch throughout. It isn't cut for sales, since an estate has some on most days.
fn stretches(period: Period) -> List<Span> {
  claim result.size == 0 or (result[0].start == 0 and result[result.size - 1].stop == period.days)
  claim result.size > 0 or period.days == 0
  claim every i in 1..result.size { result[i].start == result[i - 1].stop }
  claim every stretch in result {
    0 <= stretch.start < stretch.stop and is_steady(stretch.start, stretch.stop, period)
  }

  spans = period.shares.map(share => share.span)
    + period.ends.map(end => end.span)
    + period.submeters.map(meter => meter.span)
  cuts = Set.of(spans.map(span => span.start) + spans.map(span => span.stop))
  var found = List<Span>(), start = 0
  for day in 0..period.days {
    invariant start == if found.size == 0 { 0 } else { found[found.size - 1].stop }
    invariant 0 <= start <= day and (day < period.days or start == day)
    invariant is_steady(start, day + 1, period)

    stop = day + 1
    if stop == period.days or cuts.has(stop) {
      found.push(Span { start, stop })
      start = stop
    }
  }

  found
}

// Returns the shares above zero that bear the meter's water on that day.
fn bearing_on(period: Period, day: Int) -> List<Share> {
  claim result == period.shares.filter(share => bears(day, share, period))

  in_service = period.submeters.filter(meter => meter.span.has(day))
  metered = Set.of(in_service.map(meter => meter.connection_id))
  ends = period.ends.filter(end => end.span.has(day) and not end.path.any(id => metered.has(id)))
  unmetered = Set.of(ends.map(end => end.lot))
  prove every lot: Lot { unmetered.has(lot) == is_unmetered(day, lot, period) }
  is_left_to_all = not period.shares.any(share => share.counts_on(day) and unmetered.has(share.lot))
  prove every share in period.shares {
    bears(day, share, period)
      == (share.counts_on(day) and (is_left_to_all or unmetered.has(share.lot)))
  }

  period.shares.filter(
    share => share.counts_on(day) and (is_left_to_all or unmetered.has(share.lot))
  )
}

fn Share.counts_on(self, day: Int) -> Bool { @span.has(day) and @percent > 0 }
