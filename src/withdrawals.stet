// An officer takes back a mistyped reading. A bill may have gone out, so its lines stay, and each
// gets a credit.
import error
import sql { Row }
import time { Date }
import server/db { Tx }
import server/http
import server/verbs { Verbs }
import ./access { Officer }
import ./readings

pub fn add_routes(edit router: http.Router<Text>) {
  router.change("POST /readings/:id/withdraw", withdraw_reading)
}

data Reading is Row { id: Int, meter_id: Int, read_on: Date, is_withdrawn: Bool }

fn withdraw_reading(officer: Officer, edit tx: Tx, id: Int) {
  reading = error.found(tx.find<Reading>(access.readings_ever_entered(officer), id))
  if reading.is_withdrawn { return }

  _ = readings.find_active_meter(officer, edit tx, reading.meter_id)
  check_latest(officer, edit tx, reading)

  tx.must_change(
    "update {access.readings_ever_entered(officer)} set is_withdrawn = true where id = {id}"
  )
  lines = access.charges(officer)
  tx.execute("""
    insert into {lines} (reading_id, lot, customer_id, litres, cents, is_credit)
    select reading_id, lot, customer_id, -litres, -cents, true from {lines}
    where reading_id = {id} order by id
    """)
}

fn check_latest(officer: Officer, edit tx: Tx, reading: Reading) {
  later = tx.one<Int>("""
    select id from {access.readings(officer)}
    where meter_id = {reading.meter_id} and read_on > {reading.read_on} order by read_on desc limit 1
    """)
    else return
  fail error.conflict("its meter's latest is reading {later}", "not_latest_reading")
}
