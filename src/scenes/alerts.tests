// The list of families that need an officer's attention.
import server/scenarios
import ./parish { Parish, with_long_arrears, with_parish }
import ./requests { lenient_bylaws, march, pass_days }

test "alerts follow a family from arrears until it has paid" with scenarios {
  with_long_arrears(parish => {
    Parish { chair, bekeles, dawits, .. } = parish
    _ = dawits.pay(300)
    expect chair.get("/alerts").text_at("items.0.dues.stage") == "needs_warning"
    expect chair.get("/alerts").int_at("items.0.losing_coverage.size") == 0

    _ = bekeles.warn()
    alerts = chair.get("/alerts")
    expect alerts.int_at("items.0.losing_coverage.size") == 3
    expect alerts.text_at("items.0.losing_coverage.0.uncovered_on") == "2027-03-16"
    expect chair.get("/alerts?stage=needs_warning").int_at("items.size") == 0

    _ = bekeles.pay(280)
    expect chair.get("/alerts").int_at("items.size") == 0
    expect chair.get("/alerts?stage=in_grace").text_at("items.0.dues.lapses_on") == "2027-03-27"
  })
}

test "alerts show a child near the age limit, and a membership with no holder" with scenarios {
  with_long_arrears(parish => {
    Parish { chair, bekeles, dawits, bekele, .. } = parish
    _ = dawits.pay(300)
    _ = bekeles.pay(300)
    expect chair.get("/alerts?within_days=105").int_at("items.size") == 0
    loss = "items.0.losing_coverage.0"
    alerts = chair.get("/alerts?within_days=106")
    expect ["name", "uncovered_on", "status"].map(name => alerts.text_at("{loss}.{name}"))
      == ["Almaz", "2027-06-15", "not_eligible"]

    _ = chair.post("/people/{bekele}/death", "\{}")
    expect chair.get("/alerts").json_at("items.0.has_holder") == "false"
    pass_days(1)
    expect chair.post("/memberships/{bekeles.id}/closing", `{"reason": "moved away"}`).status()
      == 200
    expect chair.get("/alerts").int_at("items.size") == 0
  })
}

test "an alert's contacts are the living relatives who have a phone" with scenarios {
  with_parish(parish => {
    Parish { chair, tsehay, .. } = parish
    wife = `{"name":"Tsehay","phone":"555-0102"}`
    daughter = `{"name":"Almaz","phone":"555-0103"}`
    expect chair.get("/alerts").json_at("items.0.contacts") == "[{wife},{daughter}]"
    parish.record_death(tsehay, march(1))
    expect chair.get("/alerts").json_at("items.0.contacts") == "[{daughter}]"
  }, lenient_bylaws)
}
