import keys
import sql
import server/scenarios
import server/test_db
import ./main
import ./scenes {
  added, connect, grant_protection, new_meter, new_occupant, new_street, serve_notice, with_server,
}

with scenarios
with Keys, keys.KeyChecks = scenes.test_keys()

// Returns why the database refused a statement, or none if it was committed.
fn objection_to(statement: sql.Statement) -> Text? {
  with db.Pool = db.new_pool(), db.Db = test_db.of_scene() {
    db.transaction(tx => tx.execute(statement)) catch e { return "{e.operator_message()}" }
  }

  none
}

// Sends a statement that no route would, and expects the named rule to refuse it.
fn expect_refused(rule: Str, statement: sql.Statement) {
  expect objection_to(statement) is some(why) and why.contains(rule)
}

test "the database keeps the rules even if a route doesn't" {
  with_server(() => {
    officer = new_street(["A", "B", "C"])
    _ = new_meter(officer, connect(officer, "A=50 B=50"), 1)
    _ = connect(officer, "C=100")
    _ = added(serve_notice(officer, 1, "disconnection"))
    grant_protection(officer, new_occupant(officer, "C", "Tom"))

    expect_refused("shares_total_100", "update supply set percent = 49.99 where lot = 'A'")
    expect_refused("shares_total_100", "delete from supply where lot = 'A'")
    expect_refused("supply_pkey", "insert into supply values (1, 'A', 0, true, now())")
    expect_refused("active meter", "delete from supply where connection_id = 1")
    expect_refused("occupied property", "delete from supply where lot = 'C'")
    expect_refused("customer_id", "update meter set customer_id = null")
    expect_refused("meter_passes_without_disconnection", "update meter set customer_id = 2")
    expect_refused("protected", "update occupant set lot = 'A'")
    expect_refused("protected", "insert into supply values (1, 'C', 0, true, now())")
  })
}

test "the database keeps a branch's lots on its feeder, whichever side changes" {
  with_server(() => {
    officer = new_street(["A", "B", "C"])
    common = connect(officer, "A=0 B=100")
    _ = connect(officer, "A=100", fed_by: connect(officer, "A=100", fed_by: common))
    _ = connect(officer, "C=100")

    expect_refused("feeding", "insert into supply values (2, 'C', 0, true, now())")
    expect_refused("feeding", "insert into supply values (3, 'B', 0, true, now())")
    expect_refused("feeding", "delete from supply where connection_id = 1 and lot = 'A'")
    expect_refused("feeding", "delete from supply where connection_id = 2")
    expect_refused("feeding", "update supply set lot = 'C' where connection_id = 1 and lot = 'A'")
    expect_refused("feeding", "update connection set fed_by = 1, upstream = array[1] where id = 4")
  })
}

test "the database only gives a lot a share if the pipe, or one below it, ends there" {
  with_server(() => {
    officer = new_street(["A", "B"])
    common = connect(officer, "A=50 B=50")
    _ = connect(officer, "A=100", fed_by: connect(officer, "A=100", fed_by: common))
    _ = connect(officer, "A=100")

    expect_refused("has to end", "delete from supply where connection_id = 3")
    expect_refused("has to end", "delete from supply where connection_id in (2, 3)")
    expect_refused("has to end", "update supply set ends_here = false where connection_id = 3")
    expect_refused("has to end", "update supply set ends_here = false where lot = 'B'")
    expect_refused("has to end", "insert into supply values (2, 'B', 0, false, now())")
    expect_refused(
      "has to end",
      "update connection set fed_by = 4, upstream = array[4] where id = 2",
    )
  })
}

test "the database keeps a decision final, a retired lot dry and a protected occupant listed" {
  with_server(() => {
    (officer, developer) = (new_street(["OLD", "B"]), scenes.new_user("dev", "developer"))
    _ = connect(officer, "B=100")
    grant_protection(officer, new_occupant(officer, "B", "Tom"))
    proposed = `{"replaces":[{"lot":"OLD"}],"lots":[{"lot":"A","address":"Gum St"}],"pipes":[]}`
    _ = added(developer.post("/changes", proposed))
    expect officer.post("/changes/1/approve", `{}`).status() == 200

    expect_refused("decision_is_final", "update change set status = 'submitted'")
    expect_refused(
      "retired_lot_has_no_supply",
      "insert into supply values (1, 'OLD', 0, true, now())",
    )
    expect_refused("protection_occupant_id_fkey", "delete from occupant")
  })
}

test "the database keeps a reading and its charges whole, and as they were" {
  with_server(() => {
    officer = new_street(["A", "B"])
    _ = new_meter(officer, connect(officer, "A=100 B=0", on: "01-01"), 1)
    for (day, litres) in [("01-01", 0), ("02-01", 1000), ("03-01", 1000)] {
      _ = added(scenes.read_meter(officer, 1, day, litres))
    }

    expect_refused("add_up", "insert into charge values (9, 2, 'B', 2, 1, 0)")
    expect_refused("add_up", "insert into charge values (9, 2, 'B', 2, 0, 1)")
    expect_refused("add_up", "insert into reading values (9, 1, null, now(), 0, 4, 1, 1, 0)")
    expect_refused("reading_is_final", "update reading set price = 5")
    expect_refused("reading_is_kept", "delete from reading where id = 1")
    expect_refused("charge_is_final", "update charge set customer_id = 2")
    expect_refused("charge_is_kept", "delete from charge where litres = 0")
  })
}

// Withdraws reading 2 by hand, with credits that are written like "A 1 -1000 -400".
fn withdrawal(credits: [Text]) -> sql.Statement {
  """
    with marked as (update reading set is_withdrawn = true where id = 2)
    insert into charge (reading_id, lot, customer_id, litres, cents, is_credit)
    select 2, word[1], word[2]::bigint, word[3]::bigint, word[4]::bigint, true
    from unnest({credits}::text[]) credit, string_to_array(credit, ' ') word
    """
}

test "the database gives each line of a withdrawn reading one exact credit, and no other line any" {
  with_server(() => {
    officer = new_street(["A", "B"])
    _ = new_meter(officer, connect(officer, "A=99.99 B=0.01", on: "01-01"), 1)
    _ = added(scenes.read_meter(officer, 1, "01-01", 0))
    expect scenes.lines(scenes.read_meter(officer, 1, "02-01", 1000)) == ["A 1 1000 400", "B 2 0 0"]

    expect_refused("add_up", "insert into charge values (9, 2, 'B', 2, 0, 0, true)")
    expect_refused("charge_litres_check", "insert into charge values (9, 2, 'B', 2, -1, 0)")
    expect_refused("charge_cents_check", "insert into charge values (9, 2, 'B', 2, 0, -1)")
    expect_refused(
      "one_reading_a_day",
      "insert into reading values (9, 1, null, '2026-02-01', 0, 4, 0, 0, 0)",
    )

    (a, b) = ("A 1 -1000 -400", "B 2 0 0")
    wrong: List<List<Text>> = [
      [],
      [a],
      [a, b, b],
      [a, b, "B 1 0 0"],
      [a, "B 1 0 0"],
      ["A 1 -999 -400", "B 2 -1 0"],
      ["A 1 -1000 -399", "B 2 0 -1"],
    ]
    for credits in wrong { expect_refused("add_up", withdrawal(credits)) }

    expect objection_to(withdrawal([a, b])) is none
    expect_refused("charge_is_final", "update charge set cents = cents where is_credit")
    expect_refused("charge_is_kept", "delete from charge where is_credit")
  })
}

test "the database lets a reading be withdrawn for good, and changed in no other way" {
  with_server(() => {
    _ = scenes.house(is_read: true)
    expect_refused("reading_is_final", "update reading set is_withdrawn = true, litres = 5")
    expect objection_to("update reading set is_withdrawn = true") is none
    expect_refused("reading_is_final", "update reading set is_withdrawn = false")
    expect_refused("reading_is_kept", "delete from reading")
  })
}

// Connection 1 feeds 2 and 4, and 2 feeds 3. Connection 5 comes from the main.
const rows_without_ends: Sql = """
  insert into customer (name, phone) values ('Ann', '1');
  insert into property select lot, 'Gum St', 1 from unnest(array['A', 'B', 'C']) lot;
  insert into connection (location, fed_by, upstream) values
    ('Fence', null, array[]::bigint[]), ('Lane', 1, array[1]), ('Shed', 2, array[1, 2]),
    ('Yard', 1, array[1]), ('Rear', null, array[]::bigint[]);
  insert into supply values
    (1, 'A', 10), (1, 'B', 20), (1, 'C', 70), (2, 'B', 50), (2, 'C', 50), (3, 'C', 100),
    (4, 'C', 100), (5, 'B', 100);
  insert into occupant (lot, name, phone) values ('C', 'Tom', '2')
  """

test "a pipe that was registered without its ends has one at each lot that no branch supplies" {
  test_db.run(main.main, Migrations.steps[..19], inserts: [rows_without_ends], () => {
    officer = scenes.new_user("olive", "officer")
    expect [1, 2, 3, 4, 5].map(id => scenes.ends_of(officer, id))
      == ["true false false", "true false", "true", "true", "true"]
  })
}

const undated_rows: Sql = """
  insert into customer (name, phone) values ('Ann', '1'), ('Bob', '2');
  insert into property values ('A', 'Gum St', 1), ('B', 'Gum St', 1);
  insert into connection (location, upstream) values ('Fence', array[]::bigint[]);
  insert into supply values (1, 'A', 75, true), (1, 'B', 25, true);
  insert into meter (connection_id, serial, customer_id) values (1, 'M1', 1)
  """

test "what was registered before dates were kept has always been so" {
  test_db.run(main.main, Migrations.steps[..22], inserts: [undated_rows], () => {
    officer = scenes.new_user("olive", "officer")
    _ = added(officer.post("/meters/1/readings", `{"read_on":"0001-01-01","litres":0,"price":4}`))
    expect scenes.lines(scenes.read_meter(officer, 1, "01-01", 1000))
      == ["A 1 750 300", "B 1 250 100"]
    expect scenes.sell(officer, "B", 2, "01-11").status() == 204
    expect scenes.share_out(officer, 1, "A=25 B=75", "01-11").status() == 204
    expect scenes.lines(scenes.read_meter(officer, 1, "01-21", 3000))
      == ["A 1 1000 400", "B 1 250 100", "B 2 750 300"]
  })
}

const past_sales: Sql = """
  insert into customer (name, phone) values ('Ann', '1'), ('Bob', '2'), ('Cy', '3');
  insert into property (lot, address, customer_id, held_since) values ('A', 'Gum St', 3, '2026-02-10');
  insert into past_holding values ('A', 2, '2026-02-01', '2026-02-10'), ('A', 1, '-infinity', '2026-02-01');
  insert into connection (location, upstream) values ('Fence', array[]::bigint[]);
  insert into supply values (1, 'A', 100, true, '2026-01-01');
  insert into meter (connection_id, serial, customer_id) values (1, 'M1', 3)
  """

test "a sale that was saved before sales could move can be moved" {
  test_db.run(main.main, Migrations.steps[..35], inserts: [past_sales], () => {
    officer = scenes.new_user("olive", "officer")
    _ = added(scenes.read_meter(officer, 1, "01-01", 0))
    for day in ["02-01", "03-02"] {
      expect scenes.sell(officer, "A", 3, day).status() == 204
      expect scenes.refusal(scenes.sell(officer, "A", 3, "01-31")) == "out_of_order"
    }

    expect scenes.lines(scenes.read_meter(officer, 1, "04-01", 90_000))
      == ["A 1 31000 12400", "A 2 29000 11600", "A 3 30000 12000"]
  })
}

// In July the common meter charged 21,000 litres that its submeter had charged in April.
const twice_charged: Sql = """
  insert into customer (name, phone) values ('Ann', '1');
  insert into property values ('A', 'Gum St', 1), ('B', 'Gum St', 1);
  insert into connection (location, fed_by, upstream) values
    ('Fence', null, array[]::bigint[]), ('Lane', 1, array[1]);
  insert into supply values
    (1, 'A', 50, true, '2026-01-01'), (1, 'B', 50, false, '2026-01-01'), (2, 'B', 100, true, '2026-01-01');
  insert into meter (connection_id, serial, customer_id) values (1, 'M1', 1), (2, 'M2', 1);
  with taken as (
    insert into reading (meter_id, previous_on, read_on, litres, price, used, charged, cents) values
      (2, null, '2026-01-01', 0, 0, 0, 0, 0),
      (1, null, '2026-01-01', 0, 0, 0, 0, 0),
      (2, '2026-01-01', '2026-04-01', 30000, 0, 30000, 30000, 0),
      (1, '2026-01-01', '2026-04-01', 9000, 0, 9000, 0, 0),
      (2, '2026-04-01', '2026-07-01', 60000, 0, 30000, 30000, 0),
      (1, '2026-04-01', '2026-07-01', 180000, 0, 171000, 141000, 0))
  insert into charge (reading_id, lot, customer_id, litres, cents) values
    (3, 'B', 1, 30000, 0), (4, 'A', 1, 0, 0), (5, 'B', 1, 30000, 0), (6, 'A', 1, 141000, 0)
  """

test "water that an older build charged twice comes off the meter's next reading" {
  test_db.run(main.main, Migrations.steps[..35], inserts: [twice_charged], () => {
    officer = scenes.new_user("olive", "officer")
    _ = added(scenes.read_meter(officer, 2, "10-01", 90_000))
    expect scenes.read_meter(officer, 1, "10-01", 270_000).int_at("charged") == 39_000
  })
}

const early_reading: Sql = """
  insert into customer (name, phone) values ('Ann', '1'), ('Bob', '2');
  insert into property values ('A', 'Gum St', 1);
  insert into connection (location, upstream) values ('Fence', array[]::bigint[]);
  insert into supply values (1, 'A', 100, true, '2026-03-31');
  insert into meter (connection_id, serial, customer_id) values (1, 'M1', 1);
  insert into reading (meter_id, read_on, litres, price, used, charged, cents)
    values (1, '2026-01-01', 0, 4, 0, 0, 0)
  """

test "a first reading that was saved from before its connection has to be withdrawn" {
  test_db.run(main.main, Migrations.steps[..35], inserts: [early_reading], () => {
    officer = scenes.new_user("olive", "officer")
    expect scenes.sell(officer, "A", 2, "03-02").status() == 204
    expect scenes.refusal(scenes.read_meter(officer, 1, "04-01", 90_000)) == "out_of_order"
    expect scenes.withdraw(officer, 1).status() == 204
    _ = added(scenes.read_meter(officer, 1, "03-31", 89_000))
    expect scenes.lines(scenes.read_meter(officer, 1, "04-01", 90_000)) == ["A 2 1000 400"]
  })
}

const final_readings: Sql = """
  insert into customer (name, phone) values ('Ann', '1');
  insert into property values ('A', 'Gum St', 1);
  insert into connection (location, upstream) values ('Fence', array[]::bigint[]);
  insert into supply values (1, 'A', 100, true, '2026-01-01');
  insert into meter (connection_id, serial, customer_id) values (1, 'M1', 1);
  with taken as (
    insert into reading (meter_id, previous_on, read_on, litres, price, used, charged, cents) values
      (1, null, '2026-01-01', 0, 4, 0, 0, 0), (1, '2026-01-01', '2026-02-01', 9000, 4, 9000, 9000, 3600))
  insert into charge (reading_id, lot, customer_id, litres, cents) values (2, 'A', 1, 9000, 3600)
  """

test "a reading that was saved before withdrawals were kept can be withdrawn" {
  test_db.run(main.main, Migrations.steps[..30], inserts: [final_readings], () => {
    officer = scenes.new_user("olive", "officer")
    expect scenes.refusal(scenes.read_meter(officer, 1, "03-01", 900)) == "reading_too_low"
    expect scenes.withdraw(officer, 2).status() == 204
    _ = added(scenes.read_meter(officer, 1, "02-01", 900))
    expect scenes.lines(officer.get("/customers/1/charges"), "items")
      == ["A 1 9000 3600", "A 1 -9000 -3600", "A 1 900 360"]
  })
}
