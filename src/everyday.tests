// The requests that change the register without a plan, and what NOTES.md says that each does.
import server/scenarios { Reply, TestClient }
import ./model { Register }
import ./notices { Cancellation, Kind }
import ./scenes
import ./shares { Portion, Share }
import ./values { Lot }

pub data GivenShare { lot: Lot, percent: Portion, ends_here: Bool? }

pub type Request =
  | sell(lot: Lot, buyer_id: Int)
  | add_note(lot: Lot, text: Text)
  | connect(fed_by: Int?, split: List<GivenShare>)
  | share_out(connection_id: Int, split: List<GivenShare>)
  | fit_meter(connection_id: Int, customer_id: Int)
  | assign_meter(id: Int, customer_id: Int)
  | retire_meter(id: Int)
  | read_meter(id: Int, litres: Int)
  | withdraw(reading_id: Int)
  | move_in(lot: Lot)
  | move(occupant_id: Int, lot: Lot)
  | move_out(occupant_id: Int)
  | protect(model.Protection)
  | end_protection(model.Protection)
  | serve_notice(connection_id: Int, kind: Kind)
  | finish_notice(id: Int)
  | cancel_notice(id: Int)

pub fn send(request: Request, officer: TestClient, on: Str? = none) -> Reply {
  match request {
    :sell(lot, buyer_id) => scenes.sell(officer, lot, buyer_id, on)
    :add_note(lot, text) => scenes.add_note(officer, lot, text)
    :connect(fed_by, split) => scenes.try_connect(officer, written(split), fed_by, on)
    :share_out(id, split) => scenes.share_out(officer, id, written(split), on)
    :fit_meter(id, customer_id) => scenes.fit_meter(officer, id, customer_id)
    :assign_meter(id, customer_id) => scenes.assign_meter(officer, id, customer_id)
    :retire_meter(id) => scenes.retire_meter(officer, id, on)
    :read_meter(id, litres) =>
      scenes.read_meter(officer, id, on else panic("a reading has a date"), litres)
    :withdraw(id) => scenes.withdraw(officer, id)
    :move_in(lot) => scenes.move_in(officer, lot, "Tom")
    :move(id, lot) => scenes.move(officer, id, lot)
    :move_out(id) => officer.delete("/occupants/{id}")
    :protect(row) => scenes.protect(officer, row.occupant_id, row.ground)
    :end_protection(row) => officer.delete("/occupants/{row.occupant_id}/protections/{row.ground}")
    :serve_notice(id, kind) => scenes.serve_notice(officer, id, kind.name)
    :finish_notice(id) => officer.post("/notices/{id}/finish", "")
    :cancel_notice(id) => officer.post("/notices/{id}/cancel", "")
  }
}

// Writes the shares as scenes.tests takes them.
fn written(split: [GivenShare]) -> Text {
  words = split.map(share => {
    ending = if share.ends_here is some(ends_here) { ":{ends_here}" } else { "" }
    "{share.lot}={share.percent}{ending}"
  })

  words.join(" ")
}

// Returns the register after the request, or none if that should be refused. A row that it adds
// gets `new_id`. Dates and readings are left to ledger.tests.
pub fn expected_after(request: Request, before: Register, new_id: Int) -> Register? {
  var register = before
  match request {
    :sell(lot, buyer_id) => sell(edit register, lot, buyer_id)
    :add_note(lot, text) => register.notes.push(model.Note { lot, text, written_for: lot })
    :connect(fed_by, split) => {
      (location, upstream) = ("Front fence", register.path_to(fed_by))
      register.connections.push(model.Connection { id: new_id, location, fed_by, upstream })
      share_out(edit register, new_id, split)
    }
    :share_out(id, split) => share_out(edit register, id, split)
    :fit_meter(id, customer_id) => register.meters.push(model.Meter {
      id: new_id,
      connection_id: id,
      serial: "M{id}",
      customer_id,
    })
    :assign_meter(id, customer_id) => for edit meter in register.meters {
      if meter.id == id { meter.customer_id = customer_id }
    }
    :retire_meter(id) => for edit meter in register.meters {
      if meter.id == id { meter.is_active = false }
    }
    :read_meter(_, _) | :withdraw(_) => {}
    :move_in(lot) => register.occupants.push(model.Occupant { id: new_id, lot, name: "Tom" })
    :move(id, lot) => for edit person in register.occupants {
      if person.id == id { person.lot = lot }
    }
    :move_out(id) => {
      if register.is_protected(id) { return none }
      register.occupants.retain(person => person.id != id)
    }
    :protect(row) => _ = register.protections.push_unique(row)
    :end_protection(row) => register.protections.retain(each => each != row)
    :serve_notice(connection_id, kind) => {
      if kind == :disconnection and register.is_covered(connection_id) { return none }
      register.notices.push(model.Notice { id: new_id, connection_id, kind })
    }
    :finish_notice(id) | :cancel_notice(id) => {
      edit notice = register.notices.first_where(row => row.id == id and row.status == :standing)
        else return none
      if request is :finish_notice(_) {
        notice.status = :finished
      } else {
        notice.cancel(:by_officer)
      }
    }
  }

  enforce_protections(edit register)
  if request is :sell(_, _) | :share_out(_, _) and not pass_meters_on(edit register, before) {
    return none
  }

  spare_other_customers(edit register, before)
  if register.is_sound() { register } else { none }
}

fn sell(edit register: Register, lot: Lot, buyer_id: Int) {
  edit property =
    register.properties.first_where(row => row.lot == lot) else panic("it's registered")
  property.address = "Sold"
  property.customer_id = buyer_id
}

fn share_out(edit register: Register, id: Int, split: [GivenShare]) {
  before = register.shares_of(id)
  gained = split.map(share => share.lot).filter(lot => not register.lots_on(id).has(lot))
  register.replace_shares(id, split.map(given => {
    ended_here = before.all(share => share.lot != given.lot or share.ends_here)
    Share { lot: given.lot, percent: given.percent, ends_here: given.ends_here else ended_here }
  }))

  feeder_id = register.connections.first_where(pipe => pipe.id == id)?.fed_by
  for edit row in register.supplies {
    if row.connection_id == feeder_id and gained.has(row.lot) { row.ends_here = false }
  }

  var changed: List<Int> = [id]
  for above in register.path_to(feeder_id) {
    held = register.shares_of(above)
    cut_off = held.map(share => share.lot).filter(lot => not register.reaches(above, lot))
    if cut_off.is_empty() { continue }
    register.replace_shares(above, shares.redistribute(held, cut_off, [], []))
    changed.push(above)
  }

  enforce_protections(edit register)
  if not gained.is_empty() {
    cancel_notices(edit register, id, [:disconnection], :reaches_new_people)
  }

  for pipe_id in changed {
    if register.lots_on(pipe_id).is_empty() {
      cancel_notices(edit register, pipe_id, Kind.all, :connection_capped)
    }
  }
}

// Returns false if a meter's customer has left, and there's nobody to take it.
fn pass_meters_on(edit register: Register, before: Register) -> Bool {
  for i, meter in before.meters {
    id = meter.connection_id
    leavers = before.holders_on(id).difference(register.holders_on(id))
    if meter.is_active and leavers.has(meter.customer_id) {
      [heir] = register.holders_on(id).keys() else return false
      register.meters[i].customer_id = heir
    }
  }

  true
}

fn spare_other_customers(edit register: Register, before: Register) {
  for id in before.connections.map(pipe => pipe.id) {
    (held, holding) = (before.holders_on(id), register.holders_on(id))
    has_passed = before.metered_to(id) is some(last) and register.metered_to(id) != last
    if not held.has_all(holding) {
      cancel_notices(edit register, id, [:disconnection], :reaches_new_people)
    } else if has_passed or not holding.has_all(held) {
      cancel_notices(edit register, id, [:disconnection], :customer_left)
    }
  }
}

fn enforce_protections(edit register: Register) {
  for id in register.connections.map(pipe => pipe.id).filter(id => register.is_covered(id)) {
    cancel_notices(edit register, id, [:disconnection], :protected_occupant)
  }
}

fn cancel_notices(edit register: Register, connection_id: Int, kinds: [Kind], why: Cancellation) {
  for edit notice in register.notices {
    is_meant = notice.connection_id == connection_id and kinds.has(notice.kind)
    if is_meant and notice.status == :standing { notice.cancel(why) }
  }
}
