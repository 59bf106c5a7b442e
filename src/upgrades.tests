// Starts today's server on the rows that an older build saved.
import keys
import sql
import server/db { Schema }
import server/scenarios
import server/test_db
import ./database { Migrations }
import ./main
import ./scenes { added }

with scenarios
with Keys, keys.KeyChecks = scenes.test_keys()

// An older build is known by some words from the first migration that it lacked, since a test can't
// read a step's name.
table Build          | first_lacked: Str {
  before_pipe_ends   | "alter table supply add ends_here"
  before_dates       | "create table past_holding"
  before_withdrawals | "add is_withdrawn"
  before_moved_sales | "drop constraint past_holding_pkey"
}

fn upgrade(from: Build, rows: Sql, scene: fn()) {
  steps = Migrations.steps
  count = steps.find_where(
    step => step.statement().text_if_constant() is some(text) and text.contains(from.first_lacked)
  ) else panic("no migration has those words")
  test_db.run(main.main, steps[..count], inserts: [rows], scene)
}

// Connection 1 feeds 2 and 4, and 2 feeds 3. Connection 5 comes from the main.
const rows_without_ends: Sql = """
  insert into customer (name, phone) values ('Ann', '1');
  insert into property select lot, 'Gum St', 1 from unnest(array['A', 'B', 'C']) lot;
  insert into connection (location, fed_by, upstream) values
    ('Fence', null, array[]::bigint[]), ('Lane', 1, array[1]), ('Shed', 2, array[1, 2]),
    ('Yard', 1, array[1]), ('Rear', null, array[]::bigint[]);
  insert into supply values
    (1, 'A', 10), (1, 'B', 20), (1, 'C', 70), (2, 'B', 50), (2, 'C', 50), (3, 'C', 100),
    (4, 'C', 100), (5, 'B', 100);
  insert into occupant (lot, name, phone) values ('C', 'Tom', '2')
  """

test "a pipe that was registered without its ends has one at each lot that no branch supplies" {
  upgrade(:before_pipe_ends, rows_without_ends, () => {
    officer = scenes.new_user("olive", "officer")
    expect [1, 2, 3, 4, 5].map(id => scenes.ends_of(officer, id))
      == ["true false false", "true false", "true", "true", "true"]
  })
}

const undated_rows: Sql = """
  insert into customer (name, phone) values ('Ann', '1'), ('Bob', '2');
  insert into property values ('A', 'Gum St', 1), ('B', 'Gum St', 1);
  insert into connection (location, upstream) values ('Fence', array[]::bigint[]);
  insert into supply values (1, 'A', 75, true), (1, 'B', 25, true);
  insert into meter (connection_id, serial, customer_id) values (1, 'M1', 1)
  """

test "what was registered before dates were kept has always been so" {
  upgrade(:before_dates, undated_rows, () => {
    officer = scenes.new_user("olive", "officer")
    _ = added(officer.post("/meters/1/readings", `{"read_on":"0001-01-01","litres":0,"price":4}`))
    expect scenes.lines(scenes.read_meter(officer, 1, "01-01", 1000))
      == ["A 1 750 300", "B 1 250 100"]
    expect scenes.sell(officer, "B", 2, "01-11").status() == 204
    expect scenes.share_out(officer, 1, "A=25 B=75", "01-11").status() == 204
    expect scenes.lines(scenes.read_meter(officer, 1, "01-21", 3000))
      == ["A 1 1000 400", "B 1 250 100", "B 2 750 300"]
  })
}

const past_sales: Sql = """
  insert into customer (name, phone) values ('Ann', '1'), ('Bob', '2'), ('Cy', '3');
  insert into property (lot, address, customer_id, held_since) values ('A', 'Gum St', 3, '2026-02-10');
  insert into past_holding values ('A', 2, '2026-02-01', '2026-02-10'), ('A', 1, '-infinity', '2026-02-01');
  insert into connection (location, upstream) values ('Fence', array[]::bigint[]);
  insert into supply values (1, 'A', 100, true, '2026-01-01');
  insert into meter (connection_id, serial, customer_id) values (1, 'M1', 3)
  """

test "a sale that was saved before sales could move can be moved" {
  upgrade(:before_moved_sales, past_sales, () => {
    officer = scenes.new_user("olive", "officer")
    _ = added(scenes.read_meter(officer, 1, "01-01", 0))
    for day in ["02-01", "03-02"] {
      expect scenes.sell(officer, "A", 3, day).status() == 204
      expect scenes.refusal(scenes.sell(officer, "A", 3, "01-31")) == "out_of_order"
    }

    expect scenes.lines(scenes.read_meter(officer, 1, "04-01", 90_000))
      == ["A 1 31000 12400", "A 2 29000 11600", "A 3 30000 12000"]
  })
}

// In July the common meter charged 21,000 litres that its submeter had charged in April.
const twice_charged: Sql = """
  insert into customer (name, phone) values ('Ann', '1');
  insert into property values ('A', 'Gum St', 1), ('B', 'Gum St', 1);
  insert into connection (location, fed_by, upstream) values
    ('Fence', null, array[]::bigint[]), ('Lane', 1, array[1]);
  insert into supply values
    (1, 'A', 50, true, '2026-01-01'), (1, 'B', 50, false, '2026-01-01'), (2, 'B', 100, true, '2026-01-01');
  insert into meter (connection_id, serial, customer_id) values (1, 'M1', 1), (2, 'M2', 1);
  with taken as (
    insert into reading (meter_id, previous_on, read_on, litres, price, used, charged, cents) values
      (2, null, '2026-01-01', 0, 0, 0, 0, 0),
      (1, null, '2026-01-01', 0, 0, 0, 0, 0),
      (2, '2026-01-01', '2026-04-01', 30000, 0, 30000, 30000, 0),
      (1, '2026-01-01', '2026-04-01', 9000, 0, 9000, 0, 0),
      (2, '2026-04-01', '2026-07-01', 60000, 0, 30000, 30000, 0),
      (1, '2026-04-01', '2026-07-01', 180000, 0, 171000, 141000, 0))
  insert into charge (reading_id, lot, customer_id, litres, cents) values
    (3, 'B', 1, 30000, 0), (4, 'A', 1, 0, 0), (5, 'B', 1, 30000, 0), (6, 'A', 1, 141000, 0)
  """

test "water that an older build charged twice comes off the meter's next reading" {
  upgrade(:before_moved_sales, twice_charged, () => {
    officer = scenes.new_user("olive", "officer")
    _ = added(scenes.read_meter(officer, 2, "10-01", 90_000))
    expect scenes.read_meter(officer, 1, "10-01", 270_000).int_at("charged") == 39_000
  })
}

const early_reading: Sql = """
  insert into customer (name, phone) values ('Ann', '1'), ('Bob', '2');
  insert into property values ('A', 'Gum St', 1);
  insert into connection (location, upstream) values ('Fence', array[]::bigint[]);
  insert into supply values (1, 'A', 100, true, '2026-03-31');
  insert into meter (connection_id, serial, customer_id) values (1, 'M1', 1);
  insert into reading (meter_id, read_on, litres, price, used, charged, cents)
    values (1, '2026-01-01', 0, 4, 0, 0, 0)
  """

test "a first reading that was saved from before its connection has to be withdrawn" {
  upgrade(:before_moved_sales, early_reading, () => {
    officer = scenes.new_user("olive", "officer")
    expect scenes.sell(officer, "A", 2, "03-02").status() == 204
    expect scenes.refusal(scenes.read_meter(officer, 1, "04-01", 90_000)) == "out_of_order"
    expect scenes.withdraw(officer, 1).status() == 204
    _ = added(scenes.read_meter(officer, 1, "03-31", 89_000))
    expect scenes.lines(scenes.read_meter(officer, 1, "04-01", 90_000)) == ["A 2 1000 400"]
  })
}

const final_readings: Sql = """
  insert into customer (name, phone) values ('Ann', '1');
  insert into property values ('A', 'Gum St', 1);
  insert into connection (location, upstream) values ('Fence', array[]::bigint[]);
  insert into supply values (1, 'A', 100, true, '2026-01-01');
  insert into meter (connection_id, serial, customer_id) values (1, 'M1', 1);
  with taken as (
    insert into reading (meter_id, previous_on, read_on, litres, price, used, charged, cents) values
      (1, null, '2026-01-01', 0, 4, 0, 0, 0), (1, '2026-01-01', '2026-02-01', 9000, 4, 9000, 9000, 3600))
  insert into charge (reading_id, lot, customer_id, litres, cents) values (2, 'A', 1, 9000, 3600)
  """

test "a reading that was saved before withdrawals were kept can be withdrawn" {
  upgrade(:before_withdrawals, final_readings, () => {
    officer = scenes.new_user("olive", "officer")
    expect scenes.refusal(scenes.read_meter(officer, 1, "03-01", 900)) == "reading_too_low"
    expect scenes.withdraw(officer, 2).status() == 204
    _ = added(scenes.read_meter(officer, 1, "02-01", 900))
    expect scenes.lines(officer.get("/customers/1/charges"), "items")
      == ["A 1 9000 3600", "A 1 -9000 -3600", "A 1 900 360"]
  })
}
