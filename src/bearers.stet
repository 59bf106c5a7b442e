// Works out who bore a meter's water over the days that a reading covers, and how much of it.
import sql { Row }
import ./shares { Portion }
import ./values { Lot }

// The days from `start` up to, but not including, `stop`. A reading's first day is 0.
pub data Span is Row { start: Int, stop: Int }

fn Span.has(self, day: Int) -> Bool { @start <= day < @stop }

fn Span.days_within(self, other: Span) -> Int {
  max(min(@stop, other.stop) - max(@start, other.start), 0)
}

// What the register said during a reading's days.
pub data Period {
  days: Int,
  shares: List<Share>,
  ends: List<End>,
  submeters: List<Submeter>,
  holdings: List<Holding>,
}

// A lot's share of the meter's own connection.
pub data Share is Row { lot: Lot, percent: Portion, span: Span }

// The meter's pipe, or one below it, ends at a lot. `path` runs from the main down to that pipe.
pub data End is Row { lot: Lot, path: List<Int>, span: Span }

// A meter is in service on a connection below.
pub data Submeter is Row { connection_id: Int, span: Span }

pub data Holding is Row { lot: Lot, customer_id: Int, span: Span }
pub data Payer { lot: Lot, customer_id: Int }

// Returns each payer's share, in hundredths, summed over the days that it bore. None is zero.
pub fn weigh(period: Period) -> Map<Payer, Int> {
  holdings = period.holdings.group_by(holding => holding.lot)
  var weights = Map<Payer, Int>()
  for stretch in stretches(period) {
    for share in bearing_on(period, stretch.start) {
      for holding in holdings.get(share.lot) else panic("a lot with a share has a holder") {
        days = holding.span.days_within(stretch)
        if days == 0 { continue }
        payer = Payer { lot: share.lot, customer_id: holding.customer_id }
        weights.get_or_insert(payer, 0) += share.percent.units * days
      }
    }
  }

  weights
}

// Cuts the period wherever a share, an end or a submeter comes or goes, so that the same shares
// bear each stretch throughout. It isn't cut for sales, since an estate has some on most days.
fn stretches(period: Period) -> List<Span> {
  spans = period.shares.map(share => share.span)
    + period.ends.map(end => end.span)
    + period.submeters.map(meter => meter.span)
  var cuts = Set.of([0, period.days])
  for span in spans { cuts.extend([span.start, span.stop]) }
  days = cuts.keys().filter(day => 0 <= day <= period.days).sorted()
  List.filled_by(days.size - 1, i => Span { start: days[i], stop: days[i + 1] })
}

// Returns the shares above zero that bear the meter's water on that day.
fn bearing_on(period: Period, day: Int) -> List<Share> {
  in_service = period.submeters.filter(meter => meter.span.has(day))
  metered = Set.of(in_service.map(meter => meter.connection_id))
  ends = period.ends.filter(end => end.span.has(day) and not end.path.any(id => metered.has(id)))
  unmetered = Set.of(ends.map(end => end.lot))
  current = period.shares.filter(share => share.span.has(day) and share.percent > 0)
  direct = current.filter(share => unmetered.has(share.lot))
  if direct.is_empty() { current } else { direct }
}
