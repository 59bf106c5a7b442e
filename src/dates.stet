// The day from which a request counts, for charges.
import error
import time { Date }
import server/http

// Reads `on` from the query string. An empty one is refused, and isn't taken for today.
pub data Dated { on: Date? = none }
pub Dated is http.Query { null_is_none = false }

pub fn Dated.date(self) -> Date {
  date = @on else return today()
  check_not_future("on", date)
  date
}

pub fn check_not_future(field: Str, date: Date) {
  if date > today() {
    fail error.with_field(error.bad_request("is in the future"), field)
  }
}

// Brisbane has no daylight saving.
fn today() -> Date { time.date(Clock.now() + 10h) }
