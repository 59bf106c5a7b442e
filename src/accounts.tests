import keys
import server/scenarios { anonymous }
import ./scenes { new_user, admin, with_server }

with scenarios
with Keys, keys.KeyChecks = scenes.test_keys()

test "only the administrator adds accounts and hands out tokens" {
  with_server(() => {
    user = new_user("pat", each("developer", "crew", "officer"))
    expect user.post("/accounts", `{"name":"x","role":"officer"}`).status() == 403
    expect user.post("/accounts/1/token", "").status() == 403
    expect user.delete("/accounts/1/token").status() == 403
    expect anonymous().post("/accounts/1/token", "").status() == 401
    expect admin().post("/accounts/2/token", "").status() == 404
  })
}

test "a token that's replaced or revoked stops working" {
  with_server(() => {
    (replaced, revoked) = (new_user("dev", "developer"), new_user("cam", "crew"))
    expect admin().post("/accounts/1/token", "").status() == 201
    expect admin().delete("/accounts/2/token").status() == 204
    expect replaced.delete("/accounts/1/token").status() == 401
    expect revoked.delete("/accounts/1/token").status() == 401
  })
}
