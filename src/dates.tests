import keys
import server/scenarios
import ./scenes { empty_house, with_server }

with scenarios
with Keys, keys.KeyChecks = scenes.test_keys()

test "a sale with a misspelt `on` is refused" {
  with_server(() => {
    officer = empty_house()
    for key in ["date", "On"] {
      reply = officer.put("/properties/A?{key}=2026-03-02", `{"address":"Sold","customer_id":2}`)
      expect reply.status() == 400
    }

    expect officer.get("/properties/A").int_at("customer_id") == 1
  })
}
