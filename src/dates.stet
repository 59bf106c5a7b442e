// The day from which a request counts, for charges.
import error
import time { Date }
import url
import server/http

// Reads `on` from the query string. An empty or misspelt one is refused, and isn't taken for today.
pub data Dated { on: Date? = none }

// An `http.Query` would ignore any other key.
pub Dated is http.Input {
  source = :query
  fn read(request: http.Request, _name: Str) -> Dated {
    (_, query) = request.target().cut('?')
    pairs = url.parse_query(query else "")
    if pairs.any(pair => pair.name != "on") { fail error.bad_request("the only query key is `on`") }
    if pairs.size > 1 { fail invalid("on", "it was sent more than once") }
    text = pairs.first()?.value else return Dated {}
    Dated { on: Date.parse(text) else fail invalid("on", "it must be a date, such as 2026-01-02") }
  }
}

pub fn Dated.date(self) -> Date {
  date = @on else return today()
  check_not_future("on", date)
  date
}

pub fn check_not_future(field: Str, date: Date) {
  if date > today() { fail invalid(field, "is in the future") }
}

fn invalid(field: Str, take why: error.Sentence) -> error.Error {
  error.with_field(error.bad_request(why), field)
}

// Brisbane has no daylight saving.
fn today() -> Date { time.date(Clock.now() + 10h) }
