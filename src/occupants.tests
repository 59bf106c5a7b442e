import keys
import server/scenarios
import ./scenes {
  connect, covered, grant_protection, move, new_occupant, new_street, refusal, share_out,
  with_server,
}

with scenarios
with Keys, keys.KeyChecks = scenes.test_keys()

test "nobody is left in a property that has no connection" {
  with_server(() => {
    officer = new_street(["A", "DRY"])
    (first, second) = (connect(officer, "A=100"), connect(officer, "A=100"))
    tom = new_occupant(officer, "A", "Tom")
    expect officer.post("/occupants", `{"lot":"DRY","name":"Una","phone":"1"}`).status() == 409
    expect move(officer, tom, "DRY").status() == 409
    expect share_out(officer, first, "").status() == 204
    expect share_out(officer, second, "").status() == 409

    expect officer.delete("/occupants/{tom}").status() == 204
    expect share_out(officer, second, "").status() == 204
  })
}

test "a protection follows its occupant, and covers every connection to their home" {
  with_server(() => {
    officer = new_street(["A", "B"])
    _ = connect(officer, "A=100", fed_by: connect(officer, "A=50 B=50"))
    _ = connect(officer, "B=100")
    tom = new_occupant(officer, "A", "Tom")
    expect covered(officer, tom) == "[]"
    grant_protection(officer, tom)
    expect covered(officer, tom) == "[1,2]"
    expect move(officer, tom, "B").status() == 204
    expect covered(officer, tom) == "[1,3]"
  })
}

test "a protected occupant can't be removed" {
  with_server(() => {
    officer = new_street(["A"])
    _ = connect(officer, "A=100")
    tom = new_occupant(officer, "A", "Tom")
    grant_protection(officer, tom, "hardship")
    expect refusal(officer.delete("/occupants/{tom}")) == "protected"
    expect officer.delete("/occupants/{tom}/protections/medical").status() == 404
    expect officer.delete("/occupants/{tom}/protections/hardship").status() == 204
    expect officer.delete("/occupants/{tom}").status() == 204
  })
}
