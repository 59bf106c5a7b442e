import keys
import server/scenarios
import ./model
import ./scenes { house, with_server }

with scenarios
with Keys, keys.KeyChecks = scenes.test_keys()

test "a sale with a misspelt `on` is refused" {
  with_server(() => {
    officer = house(is_read: true)
    for key in ["date", "On"] {
      reply = officer.put("/properties/A?{key}=2026-03-02", `{"address":"Sold","customer_id":2}`)
      expect reply.status() == 400
    }

    expect officer.get("/properties/A").int_at("customer_id") == 1
  })
}

// In this order, each of these succeeds on the house with its plan.
const dated_requests: List<(Text, Text, Text)> = [
  ("PUT", "/properties/12RP345", `{"address":"Sold","customer_id":2}`),
  ("POST", "/changes/1/preview", `{}`),
  ("POST", "/changes/1/approve", `{}`),
  ("POST", "/connections", `{"location":"Rear","shares":[]}`),
  ("PUT", "/connections/3/shares", `{"shares":[{"lot":"1SP678","percent":100}]}`),
  ("POST", "/meters/1/retire", ""),
]

fn status_of(officer: scenarios.TestClient, method: Str, target: Str, body: Str) -> Int {
  (if method == "PUT" { officer.put(target, body) } else { officer.post(target, body) }).status()
}

type OtherKey = Text where it != "on" and it.size <= 40

test "a dated request is refused if any of its query would go unread" (other: OtherKey) {
  set_time_limit(5m)
  with_server(() => {
    officer = scenes.house_with_plan()
    (key, on) = (other.percent_encode(), "on=2026-03-02")
    for (method, path, body) in dated_requests {
      before = model.stored()
      for query in ["{key}=2026-03-02", "{on}&{key}=", "{key}=1&{on}", "{on}&{on}", "2026-03-02"] {
        expect status_of(officer, method, "{path}?{query}", body) == 400
      }

      model.expect_stored(before)
      expect status_of(officer, method, "{path}?{on}", body) is 200 | 201 | 204
    }
  })
}
