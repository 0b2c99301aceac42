// Turns of service, and their fines.
import server/scenarios
import ./parish { Parish, with_long_arrears, with_parish }
import ./requests { body }

test "only a missed turn is fined, and the fine is due when it's recorded" with scenarios {
  with_long_arrears(parish => {
    Parish { chair, bekeles, .. } = parish
    outcome = each("served", "excused", "missed")
    path = bekeles.assign_turn("2027-01-10")
    expect chair.post(path, body([("outcome", outcome)])).text_at("outcome") == outcome
    expect chair.post(path, `{"outcome": "missed"}`).text_at("error") == "recorded"
    expect bekeles.statement().json_at("owed")
      == if outcome == "missed" { "315.00" } else { "300.00" }
    expect bekeles.statement("2027-02-28").json_at("owed") == "280.00"
    expect chair.get("/memberships/{bekeles.id}/turns").text_at("turns.0.outcome") == outcome
  })
}

test "a turn can be excused ahead of time, but not missed" with scenarios {
  with_parish(parish => {
    Parish { chair, bekeles, .. } = parish
    path = bekeles.assign_turn("2027-03-02")
    expect chair.post(path, `{"outcome": "missed"}`).text_at("error") == "too_soon"
    expect chair.post(path, `{"outcome": "excused"}`).status() == 200
  })
}

test "nobody is fined for a turn that came after their membership closed" with scenarios {
  with_parish(parish => {
    Parish { chair, bekeles, .. } = parish
    path = bekeles.assign_turn("2027-02-10")
    _ = chair.post("/memberships/{bekeles.id}/closing", `{"on": "2027-02-10", "reason": "left"}`)
    expect chair.post(path, `{"outcome": "missed"}`).text_at("error") == "not_open"
  })
}
