// Takes a small street through a random history, and checks the stored rows after each step.
import json
import random { Rng }
import sim
import sql
import server/scenarios { Reply, TestClient }
import server/test_db
import ./model
import ./plan { NewLot, NewPipe, OldLot, Pipe, Plan }
import ./reassign { Choices }
import ./scenes { connect, new_meter, new_occupant, new_street, new_user, with_server }
import ./site { Site }
import ./values { Lot }

with scenarios
with Keys, KeyChecks = scenes.test_keys()

fn texts(query: Sql) -> List<Text> {
  test_db.rows(query).map(row => row[0] else panic("the column isn't null"))
}

fn numbers(query: Sql) -> List<Int> { texts(query).map(text => number(text)) }
fn number(text: Str) -> Int { text.to_int() else panic("it's a number") }
fn pick<T: Copy>(edit rng: Rng, items: [T]) -> T { items[rng.below(items.size)] }

fn some_of<T: Copy>(edit rng: Rng, items: [T]) -> List<T> {
  var chosen = List<T>()
  for item in items {
    if rng.below(3) > 0 { chosen.push(item) }
  }

  chosen
}

fn any_lot(edit rng: Rng) -> Lot {
  pick(edit rng, texts("select lot from property where not is_retired order by lot"))
}

fn pipes_to(lots: [Lot]) -> List<Int> {
  var ids = List<Int>()
  for supply in texts("select connection_id || ' ' || lot from supply order by 1") {
    (id, lot) = supply.cut(' ')
    if lots.any(each => lot == each) { _ = ids.push_unique(number(id)) }
  }

  ids
}

fn any_plan(edit rng: Rng, step: Int) -> Plan {
  old_lots = Set.of([any_lot(edit rng), any_lot(edit rng)][rng.below(2)..]).keys()
  names: List<Lot> = List.filled_by(1 + rng.below(3), i => Lot("{i}SP{step}"))
  pipe_ids = pipes_to(old_lots)
  var proposed = Plan { replaces: [], lots: [], pipes: [] }
  for lot in old_lots {
    proposed.replaces.push(OldLot { lot, occupants_to: pick(edit rng, names) })
  }

  for lot in names {
    proposed.lots.push(NewLot { lot, address: "Gum St", entitlement: 1 + rng.below(7) })
  }

  for id in pipe_ids {
    proposed.pipes.push(Pipe { connection_id: id, ends_at: some_of(edit rng, names) })
  }

  if rng.below(2) == 0 {
    fed_by = pipe_ids.get(rng.below(pipe_ids.size + 1))
    proposed.new_pipes.push(NewPipe { location: "Lane", fed_by, ends_at: [pick(edit rng, names)] })
  }

  proposed
}

fn any_choices(edit rng: Rng, before: Site, proposed: Plan) -> Choices {
  var choices = Choices {}
  for lot in some_of(edit rng, proposed.new_lots()) {
    choices.lots.push(site.Holding { lot, customer_id: 1 + rng.below(2) })
  }

  for person in before.occupants {
    if proposed.old_lots().has(person.lot) and rng.below(4) == 0 {
      lot = pick(edit rng, proposed.new_lots())
      choices.occupants.push(reassign.Home { occupant_id: person.id, lot })
    }
  }

  for meter in before.connections.filter_map(pipe => pipe.meter) {
    if rng.below(4) == 0 {
      choices.meters.push(site.Meter { ..meter, customer_id: 1 + rng.below(3) })
    }
  }

  choices
}

table code_of(refusal: reassign.Refusal) -> Str {
  :stray_choice            => "stray_choice"
  :lot_needs_customer(_)   => "lot_needs_customer"
  :occupant_needs_home(_)  => "occupant_needs_home"
  :meter_needs_customer(_) => "meter_needs_customer"
  :left_without_water(_)   => "left_without_water"
}

// `work_out` is proved, so this checks what the server gives it, and does with its answer. Returns
// whether the plan was approved.
fn try_plan(edit rng: Rng, officer: TestClient, developer: TestClient, step: Int) -> Bool {
  var register = model.stored()
  proposed = any_plan(edit rng, step)
  before = register.site_of(proposed)
  choices = any_choices(edit rng, before, proposed)
  id = scenes.added(developer.post("/changes", json.encode(proposed)))
  reply = officer.post("/changes/{id}/approve", json.encode(choices))
  outcome = reassign.work_out(before, proposed, choices) catch refusal {
    expect scenes.refusal(reply) == code_of(refusal)
    expect refusal is :left_without_water(_) | :lot_needs_customer(_) | :meter_needs_customer(_)
    model.expect_stored(register)
    return false
  }

  expect reply.json_at("outcome") == json.encode(outcome)
  register.carry_out(id, proposed, outcome)
  model.expect_stored(register)
  true
}

fn everyday_request(edit rng: Rng, officer: TestClient) -> Reply {
  occupant = 1 + rng.below(3)
  pipe = pick(edit rng, numbers("select id from connection order by id"))
  match rng.below(6) {
    0 => officer.put("/occupants/{occupant}/protections/medical", "")
    1 => scenes.move(officer, occupant, any_lot(edit rng))
    2 => scenes.share_out(officer, pipe, "{any_lot(edit rng)}=100")
    else => scenes.serve_notice(officer, pipe, "disconnection")
  }
}

const broken_rules: Sql = """
  with recursive feeds (connection_id, lot) as (
    select connection_id, lot from supply
    union select fed_by, lot from feeds join connection on id = connection_id)
  select 'shares' from meter where is_active and 100 is distinct from
    (select sum(percent) from supply where connection_id = meter.connection_id)
  union select 'no water' from occupant join property using (lot)
    where (is_retired or lot not in (select lot from supply))
  union select 'disconnected' from notice join feeds using (connection_id) join occupant using (lot)
    where kind = 'disconnection' and status = 'standing'
      and occupant.id in (select occupant_id from protection)
  union select 'protection lost' where 1 not in (select occupant_id from protection)
  union select 'occupant lost' where (select count(*) from occupant) <> 3
  union select 'note lost' where 3 <>
    (select count(distinct text) from access_note join property using (lot) where not is_retired)
  """

test "the rules hold through any history of splits, mergers, moves and notices" (seed: sim.Seed) {
  set_time_limit(5m)
  with_server(() => {
    (officer, developer) = (new_street(["A", "B", "C"]), new_user("dev", "developer"))
    common = connect(officer, "A=70 B=30")
    for pipe in [common, connect(officer, "A=100", common), connect(officer, "C=100")] {
      _ = new_meter(officer, pipe, 3)
    }

    for lot in ["A", "B", "C"] {
      _ = new_occupant(officer, lot, "Tom")
      _ = scenes.added(
        officer.post("/properties/{lot}/notes", json.object().put("text", lot).finish())
      )
    }

    scenes.grant_protection(officer, 1)
    var rng = random.new(u64(seed)), approvals = 0
    for step in 0..20 {
      expect everyday_request(edit rng, officer).status() is 201 | 204 | 409
      expect texts(broken_rules) == []
      if try_plan(edit rng, officer, developer, step) { approvals += 1 }
      expect texts(broken_rules) == []
    }

    expect approvals >= 5
  })
}
