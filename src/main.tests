// Two random histories of plans and everyday requests on a small street. After each step, every
// stored row is compared with the model's. dated_histories.tests has those with dates and readings.
import random
import sim
import server/scenarios
import ./draws { all_draws, land_draws, pick }
import ./model
import ./scenes { connect, new_meter, new_occupant, new_street, new_user, with_server }
import ./trials { check_impact, try_any_plan, try_any_request }

with scenarios
with Keys, KeyChecks = scenes.test_keys()

test "the rules hold through any history of plans and everyday requests" (seed: sim.Seed) {
  set_time_limit(5m)
  with_server(() => {
    (officer, developer) = (new_street(["A", "B", "C"]), new_user("dev", "developer"))
    crew = new_user("cam", "crew")
    common = connect(officer, "A=70 B=30")
    for pipe in [common, connect(officer, "A=100", common), connect(officer, "C=100")] {
      _ = new_meter(officer, pipe, 3)
    }

    for lot in ["A", "B", "C"] {
      _ = new_occupant(officer, lot, "Tom")
      _ = scenes.added(scenes.add_note(officer, lot, lot))
    }

    scenes.grant_protection(officer, 1)
    var rng = random.new(u64(seed)), approvals = 0
    for step in 0..20 {
      for _ in 0..3 { try_any_request(edit rng, officer, all_draws) }
      if try_any_plan(edit rng, officer, developer, step) { approvals += 1 }
      register = model.stored()
      check_impact(crew, register, pick(edit rng, register.connections).id)
    }

    expect approvals >= 5
  })
}

// In the history above, a protection usually gets to a disconnection before anything else can.
test "the rules hold as land changes hands, with a disconnection on every pipe" (seed: sim.Seed) {
  set_time_limit(5m)
  with_server(() => {
    (officer, developer) = (new_street(["A", "B", "C"]), new_user("dev", "developer"))
    common = connect(officer, "A=50 B=30 C=20")
    branch = connect(officer, "A=60 B=40", common)
    for pipe in [common, branch, connect(officer, "A=100", branch)] {
      _ = new_meter(officer, pipe, 1)
    }

    var rng = random.new(u64(seed))
    for step in 1..=30 {
      register = model.stored()
      for pipe in register.connections {
        if not register.notices.any(
          row => row.connection_id == pipe.id and row.status == :standing
        ) {
          _ = scenes.added(scenes.serve_notice(officer, pipe.id, "disconnection"))
        }
      }

      if step % 6 == 0 {
        _ = try_any_plan(edit rng, officer, developer, step)
      } else {
        try_any_request(edit rng, officer, land_draws)
      }
    }
  })
}
