// What a developer proposes: lots that replace others, and where each pipe will end. It names no
// people, since a developer doesn't know the register's occupants or customers.
import error
import json { Json }
import ./values { Line, Lot, first_repeat }

pub const max_lots = 500
pub const max_pipe_ends = 2000

pub data Plan {
  replaces: List<OldLot>,
  lots: List<NewLot>,
  pipes: List<Pipe>,
  new_pipes: List<NewPipe> = [],
}

pub Plan is Json { is_saved = true }

pub data OldLot { lot: Lot, occupants_to: Lot? = none, notes_to: Lot? = none }

// A lot's weight when charges are shared, as in a strata plan's schedule.
pub type Entitlement = Int where 1 <= it <= 1_000_000
pub data NewLot { lot: Lot, address: Line, entitlement: Entitlement = 1 }

// An existing pipe. If it ends at no lot, it may still feed other pipes or supply neighbours.
pub data Pipe { connection_id: Int, ends_at: List<Lot> }

// A pipe to be laid, from the main or from one of the existing pipes.
pub data NewPipe { location: Line, fed_by: Int? = none, ends_at: List<Lot> }

pub fn Plan.old_lots(self) -> List<Lot> { @replaces.map(replaced => replaced.lot) }
pub fn Plan.new_lots(self) -> List<Lot> { @lots.map(new => new.lot) }

// A way in which a plan is wrong in itself, whatever the register holds.
pub type Flaw =
  | lot_count
  | too_many_pipe_ends
  | repeated_lot(Lot)
  | unlisted_lot(Lot)
  | repeated_pipe(Int)
  | unlisted_feeder(Int)
  | unused_new_pipe

pub fn Plan.check(self) {
  if not (1 <= @replaces.size <= max_lots and 1 <= @lots.size <= max_lots) { fail Flaw.lot_count }
  ends = @pipes.flat_map(pipe => pipe.ends_at) + @new_pipes.flat_map(pipe => pipe.ends_at)
  if ends.size > max_pipe_ends { fail Flaw.too_many_pipe_ends }
  if first_repeat(@old_lots() + @new_lots()) is some(lot) { fail Flaw.repeated_lot(lot) }

  new_lots = Set.of(@new_lots())
  homes = @replaces.filter_map(replaced => replaced.occupants_to)
  for lot in ends + homes + @replaces.filter_map(replaced => replaced.notes_to) {
    if not new_lots.has(lot) { fail Flaw.unlisted_lot(lot) }
  }

  pipe_ids = @pipes.map(pipe => pipe.connection_id)
  if first_repeat(pipe_ids) is some(id) { fail Flaw.repeated_pipe(id) }
  for pipe in @new_pipes {
    if pipe.ends_at.is_empty() { fail Flaw.unused_new_pipe }
    if pipe.fed_by is some(id) and not pipe_ids.has(id) { fail Flaw.unlisted_feeder(id) }
  }
}

pub fn Flaw.error(self) -> error.Error {
  code: error.Sentence = "invalid_plan"
  match self {
    :lot_count => error.bad_request("old and new lots each number 1 to {max_lots}", code)
    :too_many_pipe_ends => error.bad_request("a plan has at most {max_pipe_ends} pipe ends", code)
    :repeated_lot(lot) => error.with_field(error.bad_request("is listed twice", code), lot)
    :unlisted_lot(lot) => error.with_field(error.bad_request("isn't a new lot", code), lot)
    :repeated_pipe(id) => error.bad_request("connection {id} is listed twice", code)
    :unlisted_feeder(id) => error.bad_request("connection {id} isn't among the plan's pipes", code)
    :unused_new_pipe => error.bad_request("a new pipe has to end at a lot", code)
  }
}
