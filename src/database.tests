// The rules that the database keeps by itself. upgrades.tests has the older registers' migrations.
import keys
import sql
import server/scenarios
import server/test_db
import ./scenes {
  added, connect, grant_protection, new_meter, new_occupant, new_street, serve_notice, with_server,
}

with scenarios
with Keys, keys.KeyChecks = scenes.test_keys()

// Returns why the database refused a statement, or none if it was committed.
fn objection_to(statement: sql.Statement) -> Text? {
  with db.Pool = db.new_pool(), db.Db = test_db.of_scene() {
    db.transaction(tx => tx.execute(statement)) catch e { return "{e.operator_message()}" }
  }

  none
}

// Sends a statement that no route would, and expects the named rule to refuse it.
fn expect_refused(rule: Str, statement: sql.Statement) {
  expect objection_to(statement) is some(why) and why.contains(rule)
}

test "the database keeps the rules even if a route doesn't" {
  with_server(() => {
    officer = new_street(["A", "B", "C"])
    _ = new_meter(officer, connect(officer, "A=50 B=50"), 1)
    _ = connect(officer, "C=100")
    _ = added(serve_notice(officer, 1, "disconnection"))
    grant_protection(officer, new_occupant(officer, "C", "Tom"))

    expect_refused("shares_total_100", "update supply set percent = 49.99 where lot = 'A'")
    expect_refused("shares_total_100", "delete from supply where lot = 'A'")
    expect_refused("supply_pkey", "insert into supply values (1, 'A', 0, true, now())")
    expect_refused("active meter", "delete from supply where connection_id = 1")
    expect_refused("occupied property", "delete from supply where lot = 'C'")
    expect_refused("customer_id", "update meter set customer_id = null")
    expect_refused("meter_passes_without_disconnection", "update meter set customer_id = 2")
    expect_refused("protected", "update occupant set lot = 'A'")
    expect_refused("protected", "insert into supply values (1, 'C', 0, true, now())")
  })
}

test "the database keeps a branch's lots on its feeder, whichever side changes" {
  with_server(() => {
    officer = new_street(["A", "B", "C"])
    common = connect(officer, "A=0 B=100")
    _ = connect(officer, "A=100", fed_by: connect(officer, "A=100", fed_by: common))
    _ = connect(officer, "C=100")

    expect_refused("feeding", "insert into supply values (2, 'C', 0, true, now())")
    expect_refused("feeding", "insert into supply values (3, 'B', 0, true, now())")
    expect_refused("feeding", "delete from supply where connection_id = 1 and lot = 'A'")
    expect_refused("feeding", "delete from supply where connection_id = 2")
    expect_refused("feeding", "update supply set lot = 'C' where connection_id = 1 and lot = 'A'")
    expect_refused("feeding", "update connection set fed_by = 1, upstream = array[1] where id = 4")
  })
}

test "the database only gives a lot a share if the pipe, or one below it, ends there" {
  with_server(() => {
    officer = new_street(["A", "B"])
    common = connect(officer, "A=50 B=50")
    _ = connect(officer, "A=100", fed_by: connect(officer, "A=100", fed_by: common))
    _ = connect(officer, "A=100")

    expect_refused("has to end", "delete from supply where connection_id = 3")
    expect_refused("has to end", "delete from supply where connection_id in (2, 3)")
    expect_refused("has to end", "update supply set ends_here = false where connection_id = 3")
    expect_refused("has to end", "update supply set ends_here = false where lot = 'B'")
    expect_refused("has to end", "insert into supply values (2, 'B', 0, false, now())")
    expect_refused(
      "has to end",
      "update connection set fed_by = 4, upstream = array[4] where id = 2",
    )
  })
}

test "the database keeps a decision final, a retired lot dry and a protected occupant listed" {
  with_server(() => {
    (officer, developer) = (new_street(["OLD", "B"]), scenes.new_user("dev", "developer"))
    _ = connect(officer, "B=100")
    grant_protection(officer, new_occupant(officer, "B", "Tom"))
    proposed = `{"replaces":[{"lot":"OLD"}],"lots":[{"lot":"A","address":"Gum St"}],"pipes":[]}`
    _ = added(developer.post("/changes", proposed))
    expect officer.post("/changes/1/approve", `{}`).status() == 200

    expect_refused("decision_is_final", "update change set status = 'submitted'")
    expect_refused(
      "retired_lot_has_no_supply",
      "insert into supply values (1, 'OLD', 0, true, now())",
    )
    expect_refused("protection_occupant_id_fkey", "delete from occupant")
  })
}

test "the database keeps a reading and its charges whole, and as they were" {
  with_server(() => {
    officer = new_street(["A", "B"])
    _ = new_meter(officer, connect(officer, "A=100 B=0", on: "01-01"), 1)
    for (day, litres) in [("01-01", 0), ("02-01", 1000), ("03-01", 1000)] {
      _ = added(scenes.read_meter(officer, 1, day, litres))
    }

    expect_refused("add_up", "insert into charge values (9, 2, 'B', 2, 1, 0)")
    expect_refused("add_up", "insert into charge values (9, 2, 'B', 2, 0, 1)")
    expect_refused("add_up", "insert into reading values (9, 1, null, now(), 0, 4, 1, 1, 0)")
    expect_refused("reading_is_final", "update reading set price = 5")
    expect_refused("reading_is_kept", "delete from reading where id = 1")
    expect_refused("charge_is_final", "update charge set customer_id = 2")
    expect_refused("charge_is_kept", "delete from charge where litres = 0")
  })
}

// Withdraws reading 2 by hand, with credits that are written like "A 1 -1000 -400".
fn withdrawal(credits: [Text]) -> sql.Statement {
  """
    with marked as (update reading set is_withdrawn = true where id = 2)
    insert into charge (reading_id, lot, customer_id, litres, cents, is_credit)
    select 2, word[1], word[2]::bigint, word[3]::bigint, word[4]::bigint, true
    from unnest({credits}::text[]) credit, string_to_array(credit, ' ') word
    """
}

test "the database gives each line of a withdrawn reading one exact credit, and no other line any" {
  with_server(() => {
    officer = new_street(["A", "B"])
    _ = new_meter(officer, connect(officer, "A=99.99 B=0.01", on: "01-01"), 1)
    _ = added(scenes.read_meter(officer, 1, "01-01", 0))
    expect scenes.lines(scenes.read_meter(officer, 1, "02-01", 1000)) == ["A 1 1000 400", "B 2 0 0"]

    expect_refused("add_up", "insert into charge values (9, 2, 'B', 2, 0, 0, true)")
    expect_refused("charge_litres_check", "insert into charge values (9, 2, 'B', 2, -1, 0)")
    expect_refused("charge_cents_check", "insert into charge values (9, 2, 'B', 2, 0, -1)")
    expect_refused(
      "one_reading_a_day",
      "insert into reading values (9, 1, null, '2026-02-01', 0, 4, 0, 0, 0)",
    )

    (a, b) = ("A 1 -1000 -400", "B 2 0 0")
    wrong: List<List<Text>> = [
      [],
      [a],
      [a, b, b],
      [a, b, "B 1 0 0"],
      [a, "B 1 0 0"],
      ["A 1 -999 -400", "B 2 -1 0"],
      ["A 1 -1000 -399", "B 2 0 -1"],
    ]
    for credits in wrong { expect_refused("add_up", withdrawal(credits)) }

    expect objection_to(withdrawal([a, b])) is none
    expect_refused("charge_is_final", "update charge set cents = cents where is_credit")
    expect_refused("charge_is_kept", "delete from charge where is_credit")
  })
}

test "the database lets a reading be withdrawn for good, and changed in no other way" {
  with_server(() => {
    _ = scenes.house(is_read: true)
    expect_refused("reading_is_final", "update reading set is_withdrawn = true, litres = 5")
    expect objection_to("update reading set is_withdrawn = true") is none
    expect_refused("reading_is_final", "update reading set is_withdrawn = false")
    expect_refused("reading_is_kept", "delete from reading")
  })
}
