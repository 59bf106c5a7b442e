// A slow model of dates, readings and charges, from NOTES.md. It keeps a whole register for each
// day.
import ./charges { Charge }
import ./everyday { Request }
import ./model { Register }
import ./values { Lot }

// Day 0 is 1 January 2026.
pub const day_count = 31

// Writes a day as scenes.tests takes it.
pub fn january(day: Int) -> Text { "01-{(day + 1).zero_pad(2)}" }

pub data Ledger {
  days: List<Register>,
  readings: List<Reading> = [],  // A withdrawn one is removed, as if it was never taken.
  entered: List<Reading> = [],
  billed: List<Entry> = [],
  reshared_on: Map<Int, Int> = Map(),
  transfers: List<Transfer> = [],
  retired_on: Map<Int, Int> = Map(),
}

// A meter's first reading covers no days, so its `from` and `to` are the same.
pub data Reading { id: Int, meter_id: Int, pipe: Int, from: Int, to: Int, dial: Int, charged: Int }

// A lot got a holder on that day, by a sale, or by a plan if there's no seller.
pub data Transfer { lot: Lot, day: Int, seller_id: Int? }

pub data Entry { reading_id: Int, line: Charge, is_credit: Bool }

// The register's pipes have to have been added on day 0.
pub fn Ledger.new(register: Register) -> Ledger {
  Ledger { days: List.filled(day_count, register) }
}

pub fn Ledger.now(self) -> Register { @days[day_count - 1] }

// Makes whatever a request changed count from that day.
pub fn Ledger.record(edit self, after: Register, day: Int) {
  before = @now()
  for pipe in after.connections {
    if before.connections.has(pipe) and before.shares_of(pipe.id) == after.shares_of(pipe.id) {
      continue
    }

    @reshared_on[pipe.id] = day
    for edit then in @days[day..] { then.replace_shares(pipe.id, after.shares_of(pipe.id)) }
  }

  for row in after.properties {
    if holder_of(before, row.lot) == holder_of(after, row.lot) { continue }
    @transfers.push(Transfer { lot: row.lot, day, seller_id: holder_of(before, row.lot) })
    for edit then in @days[day..] {
      then.properties = then.properties.filter(other => other.lot != row.lot) + [row]
    }
  }

  for id in retired_between(before, after) { @retired_on[id] = day }
  for edit then in @days { then.connections = after.connections }
  @days[day_count - 1] = after
}

// Makes the lot's latest sale count from that day, as if it had been dated so at first.
pub fn Ledger.move_sale(edit self, lot: Lot, day: Int) {
  edit sale = @transfers.last_where(each => each.lot == lot) else panic("it has been sold")
  earlier = min(sale.day, day)
  sale.day = day
  seller_id = sale.seller_id else return
  buyer_id = holder_of(@now(), lot) else panic("it's current")
  for then in earlier..day_count {
    for edit row in @days[then].properties {
      if row.lot == lot {
        row.customer_id = if then < day { seller_id } else { buyer_id }
      }
    }
  }
}

pub fn holder_of(register: Register, lot: Lot) -> Int? {
  register.properties.first_where(
    row => row.lot == lot and row.retired_by_change is none
  )?.customer_id
}

fn retired_between(before: Register, after: Register) -> List<Int> {
  before.meters.filter(meter => meter.is_active).map(meter => meter.id).filter(id => {
    after.meters.any(meter => meter.id == id and not meter.is_active)
  })
}

// ## Refusals

// Returns the code that a request should get for its date. `after` is what it would leave.
pub fn Ledger.refusal(self, request: Request, after: Register, day: Int) -> Text? {
  is_late = match request {
    :sell(lot, buyer_id) if holder_of(@now(), lot) == buyer_id => return @refusal_to_move(lot, day)
    :sell(lot, _) => @is_late_sale(lot, day)
    :connect(fed_by, split) =>
      @is_late_reshare(@now().path_to(fed_by), split.map(share => share.lot), day)
    :share_out(id, _) => {
      joining = after.lots_on(id).filter(lot => not @now().lots_on(id).has(lot))
      @is_late_reshare(@now().path_to(id), joining, day)
    }
    :read_meter(id, dial) => return @refusal_of_reading(id, dial, day)
    :withdraw(id) => return @refusal_to_withdraw(id)
    else => false
  }

  if is_late { "out_of_order" } else { @refusal_to_retire(after, day) }
}

fn Ledger.is_late_sale(self, lot: Lot, day: Int) -> Bool {
  @is_read_after(@pipes_since([lot], day), day) or @is_held_after([lot], day)
}

fn Ledger.refusal_to_move(self, lot: Lot, day: Int) -> Text? {
  position = @transfers.find_last_where(each => each.lot == lot) else return "not_sold"
  var unsold = self
  sale = unsold.transfers.remove(position)
  if sale.day == day { return none }
  if sale.seller_id is none { return "not_sold" }
  if unsold.is_late_sale(lot, min(sale.day, day)) { "out_of_order" } else { none }
}

pub fn Ledger.is_late_plan(self, old_lots: [Lot], day: Int) -> Bool {
  @is_late_reshare(@pipes_since(old_lots, day), old_lots, day)
}

pub fn Ledger.refusal_to_retire(self, after: Register, day: Int) -> Text? {
  is_unread = retired_between(@now(), after).any(id => @latest(id) is some(last) and last.to != day)
  if is_unread { "meter_needs_reading" } else { none }
}

fn Ledger.pipes_since(self, lots: [Lot], day: Int) -> List<Int> {
  @days[day..].flat_map(then => then.pipes_to(lots)).flat_map(pipe => @now().path_to(pipe.id))
}

fn Ledger.is_late_reshare(self, pipes: [Int], lots: [Lot], day: Int) -> Bool {
  @is_read_after(pipes, day)
    or @reshared_on.any((id, changed) => pipes.has(id) and changed > day)
    or @is_held_after(lots, day)
}

fn Ledger.is_read_after(self, pipes: [Int], day: Int) -> Bool {
  @readings.any(reading => pipes.has(reading.pipe) and reading.to > day)
}

fn Ledger.is_held_after(self, lots: [Lot], day: Int) -> Bool {
  @transfers.any(each => lots.has(each.lot) and each.day > day)
}

fn Ledger.refusal_of_reading(self, id: Int, dial: Int, day: Int) -> Text? {
  pipe = @pipe_of(id)
  if @retired_on.has(id) { return "meter_retired" }
  if @is_read_after(@now().path_to(pipe), day) { return "out_of_order" }
  if @latest(id) is none and @days[day].lots_on(pipe).is_empty() { return "out_of_order" }
  if @latest(id) is some(last) {
    if last.to == day or @days[last.to..day].any(then => then.lots_on(pipe).is_empty()) {
      return "out_of_order"
    }

    is_skipping = @readings.any(other => {
      @is_below(pipe, other.pipe)
        and not @retired_on.has(other.meter_id)
        and last.to < other.to < day
    })

    if is_skipping { return "out_of_order" }
    if dial < last.dial { return "reading_too_low" }
  }

  is_waiting = @submeters(pipe, day).any(meter => {
    not @readings.any(reading => reading.meter_id == meter.id and reading.to == day)
  })

  if is_waiting { "submeter_unread" } else { none }
}

fn Ledger.refusal_to_withdraw(self, id: Int) -> Text? {
  reading = try @readings.first_where(each => each.id == id)
  if @retired_on.has(reading.meter_id) { return "meter_retired" }
  if @latest(reading.meter_id) != reading { return "not_latest_reading" }
  for day in reading.from..reading.to {
    if @readings.any(
      other => @is_below(reading.pipe, other.pipe) and other.from <= day < other.to
    ) {
      return "out_of_order"
    }
  }

  none
}

// ## Charges

pub fn Ledger.pipe_of(self, meter_id: Int) -> Int {
  @now().meters.first_where(meter => meter.id == meter_id)?.connection_id else panic("it's fitted")
}

fn Ledger.latest(self, meter_id: Int) -> Reading? {
  @readings.last_where(reading => reading.meter_id == meter_id)
}

fn Ledger.is_below(self, pipe: Int, above: Int) -> Bool {
  pipe != above and @now().path_to(pipe).has(above)
}

fn Ledger.submeters(self, pipe: Int, day: Int) -> List<model.Meter> {
  @now().meters.filter(meter => {
    @is_below(meter.connection_id, pipe)
      and @readings.any(reading => reading.meter_id == meter.id and reading.to <= day)
      and day < (@retired_on.get(meter.id) else day_count)
  })
}

pub fn Ledger.add_reading(edit self, id: Int, meter_id: Int, dial: Int, day: Int) -> Reading {
  var reading = Reading {
    id,
    meter_id,
    pipe: @pipe_of(meter_id),
    from: day,
    to: day,
    dial,
    charged: 0,
  }

  own = @readings.filter(other => other.meter_id == meter_id)
  if own.first() is some(first) {
    below = @readings.filter(
      other => @is_below(other.pipe, reading.pipe) and other.from < day and other.to > first.to
    )
    reading.from = own[own.size - 1].to
    reading.charged = max(dial - first.dial - (own + below).sum(other => other.charged), 0)
  }

  @readings.push(reading)
  @entered.push(reading)
  @billed += @lines(reading).map(line => Entry { reading_id: id, line, is_credit: false })
  reading
}

pub fn Ledger.withdraw(edit self, id: Int) {
  position = @readings.find_where(reading => reading.id == id) else return
  _ = @readings.remove(position)
  credits =
    @lines_billed(id).map(line => Charge { ..line, litres: -line.litres, cents: -line.cents })
  @billed += credits.map(line => Entry { reading_id: id, line, is_credit: true })
}

// Returns a reading's lines as it was answered.
pub fn Ledger.lines_billed(self, id: Int) -> List<Charge> {
  @billed.filter(entry => entry.reading_id == id and not entry.is_credit).map(entry => entry.line)
}

// Returns the lines of a reading at $4 a kilolitre.
pub fn Ledger.lines(self, reading: Reading) -> List<Charge> {
  var weights = Map<(Lot, Int), Int>()
  for day in reading.from..reading.to {
    then = @days[day]
    metered = @submeters(reading.pipe, day).map(meter => meter.connection_id)
    var bearing = then.shares_of(reading.pipe).filter(share => then.supplies.any(row => {
      path = then.path_to(row.connection_id)
      row.lot == share.lot
        and row.ends_here
        and path.has(reading.pipe)
        and not path.any(id => metered.has(id))
    }))

    if bearing.sum(share => share.percent) == 0 { bearing = then.shares_of(reading.pipe) }
    for share in bearing {
      holder = holder_of(then, share.lot) else panic("nobody held {share.lot} on day {day}")
      weights.get_or_insert((share.lot, holder), 0) += share.percent.units
    }
  }

  payers = weights.keys().filter(payer => weights[payer] > 0).sorted()
  in_order = payers.map(payer => weights[payer])
  litres = divide(reading.charged, in_order)
  cents = divide((reading.charged * 4 + 5) / 10, in_order)
  List.filled_by(payers.size, i => {
    Charge { lot: payers[i].0, customer_id: payers[i].1, litres: litres[i], cents: cents[i] }
  })
}

fn divide(total: Int, weights: [Int]) -> List<Int> {
  whole = weights.sum()
  var parts = weights.map(weight => total * weight / whole)
  by_loss = List.filled_by(weights.size, i => (-(total * weights[i] % whole), i)).sorted()
  for (_, i) in by_loss[..total - parts.sum()] { parts[i] += 1 }
  parts
}

// ## The water itself

// Returns the litres that are drawn from a pipe's own ends in a day.
fn Ledger.drawn(self, pipe: Int, day: Int) -> Int {
  @days[day].shares_of(pipe).count(share => share.ends_here) * (100 + 37 * pipe + 11 * day)
}

// Returns what a true meter on the pipe would show at the start of that day.
pub fn Ledger.dial(self, pipe: Int, day: Int) -> Int {
  var litres = 0
  for other in @now().connections.filter(other => @now().path_to(other.id).has(pipe)) {
    for earlier in 0..day { litres += @drawn(other.id, earlier) }
  }

  litres
}

// Returns the litres that passed through a meter on a day that it has been read for, each counted
// once.
pub fn Ledger.metered_water(self) -> Int {
  var litres = 0
  for pipe in @now().connections {
    above = @readings.filter(reading => @now().path_to(pipe.id).has(reading.pipe))
    for day in 0..day_count {
      if above.any(reading => reading.from <= day < reading.to) { litres += @drawn(pipe.id, day) }
    }
  }

  litres
}
