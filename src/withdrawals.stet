// An officer takes back a mistyped reading. A bill may have gone out, so its lines stay, and each
// gets a credit.
import error
import sql { Row }
import time { Date }
import server/db { Tx }
import server/http
import server/verbs { Verbs }
import ./access { Officer }
import ./connections
import ./history
import ./meters

pub fn add_routes(edit router: http.Router<Text>) {
  router.change("POST /readings/:id/withdraw", withdraw_reading)
}

data Reading is Row {
  id: Int,
  meter_id: Int,
  previous_on: Date?,
  read_on: Date,
  is_withdrawn: Bool,
}

fn withdraw_reading(officer: Officer, edit tx: Tx, id: Int) {
  reading = error.found(tx.find<Reading>(access.readings_ever_entered(officer), id))
  if reading.is_withdrawn { return }

  meter = meters.find(officer, edit tx, reading.meter_id)
  meter.check_active()
  check_latest(officer, edit tx, reading)
  check_not_deducted(officer, edit tx, reading, meter.connection_id)

  tx.must_change(
    "update {access.readings_ever_entered(officer)} set is_withdrawn = true where id = {id}"
  )
  lines = access.charges(officer)
  tx.execute("""
    insert into {lines} (reading_id, lot, customer_id, litres, cents, is_credit)
    select reading_id, lot, customer_id, -litres, -cents, true from {lines}
    where reading_id = {id} order by id
    """)
}

fn check_latest(officer: Officer, edit tx: Tx, reading: Reading) {
  later = tx.one<Int>("""
    select id from {access.readings(officer)}
    where meter_id = {reading.meter_id} and read_on > {reading.read_on} order by read_on desc limit 1
    """)
    else return
  fail error.conflict("its meter's latest is reading {later}", "not_latest_reading")
}

// A reading above for the same days charged its dial's advance less all that had been charged at
// and below it, which included this one. Without this one, those charges would no longer add up to
// that advance. Only a further reading above could make up the difference, and that's charged to
// whoever holds the lots during its own days.
fn check_not_deducted(officer: Officer, edit tx: Tx, reading: Reading, connection_id: Int) {
  from = reading.previous_on else return
  above = connections.find(edit tx, connection_id).upstream
  covering = tx.all<Int>("""
    select id from {access.readings(officer)}
    where meter_id = any(array(select id from {access.meters(officer)} where connection_id = any({above})))
      and read_on > {from} and previous_on < {reading.read_on}
    """)
  id = covering.min() else return
  fail history.out_of_order("reading {id}, of a meter above, has to be withdrawn first")
}
