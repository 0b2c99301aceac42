// A scene runs the real server on a simulated network, disk and clock, and starts on 2027-03-01.
// scenes/ has a file of them for each subject, and model/ compares the server with a plain model.
// The two tests here call every route.
import json
import server/access_test { Customer }
import server/request_search
import server/scenarios { as_user }
import ./rules/bylaws { Relation }
import ./scenes/parish { enroll_parish, Parish }
import ./scenes/requests {
  add_person, appoint, body, bylaws_from, first_bylaws, found_society, giving, log_in, moving,
  wedding,
}

pub fn with_server(scene: fn()) {
  scenarios.run(main, settings: ["CHAIR_NAME=abebe", "CHAIR_PASSWORD=abebe password"], scene)
}

// Everything is shared among officers, so what this checks is that nobody else gets in.
fn set_up_officers(name: Str) -> Customer {
  chair = log_in("abebe")
  passwords = body([("old_password", "{name} password"), ("new_password", "{name} new password")])
  officer = as_user(name).with_login(appoint(chair, name).0.post("/password", passwords))
  (former, former_id) = appoint(chair, "former{name}")
  _ = chair.delete("/officers/{former_id}")
  _ = log_in("abebe").post("/logout", "")
  Parish { bekeles, dawits, bekele, tsehay, almaz, .. } = enroll_parish(officer, "2026-01-01")
  path = "/memberships/{bekeles.id}"
  amendment = bylaws_from(if name == access_test.names[0] { "2030-01-01" } else { "2031-01-01" })
  benefits =
    Relation.all.map(it => json.object().put("relation", it.name).put("amount", 50).finish())
  options = `{"newborns_wait": false, "due_day": 5, "reinstatement_days": 3, `
    + "\"benefits\": [{benefits.join(",")}], \"deducts_arrears\": false, \"effective_on\""
  _ = officer.post("/bylaws", amendment.replace(`{"effective_on"`, options))
  _ = officer.post(bekeles.assign_turn("2027-01-10"), `{"outcome": "missed"}`)
  _ = bekeles.assign_turn("2027-02-10")
  bekeles.reverse_credit(bekeles.pay(20))
  _ = bekeles.pay(20, "2027-01-01")
  _ = officer.post("{path}/credits/{bekeles.pay(20)}/transfer", body([
    ("membership_id", dawits.id),
    ("reason", "wrong account"),
  ]))
  _ = officer.post(
    "{path}/warnings/{bekeles.try_to_warn().text_at("id")}/withdrawal",
    `{"reason": "no answer"}`,
  )
  _ = bekeles.warn()
  _ = bekeles.grant(tsehay, "2027-01-01", "2029-01-01")
  yonas = add_person(officer, "Yonas", "2003-01-01")
  _ = officer.post(
    "/people/{yonas}/moves",
    giving("told late", moving(dawits.id, "child", "2026-06-01")),
  )
  _ = officer.post("/marriages", wedding(almaz, yonas, "2027-01-10"))
  _ = officer.post("/people/{yonas}/departure", `{"on": "2027-02-20", "reason": "told late"}`)
  _ = officer.post(
    "/people/{add_person(officer, "Tesfaye", "1930-01-01")}/death",
    `{"on": "2027-02-20"}`,
  )
  _ = bekeles.take_over(tsehay, "2027-02-01")
  stays = officer.get("/people/{yonas}").json_at("stays")
  corrected =
    `"name": "Jonas", "born_on": "2003-01-01", "phone": "555-0103", "died_on": "2027-02-25"`
  _ = officer.put("/people/{yonas}", giving("misheard", "\{{corrected}, \"stays\": {stays}}"))
  _ = officer.post("/people/{bekele}/death", `{"on": "2027-02-20"}`)
  benefit = "/people/{bekele}/benefit"
  payout = `{"paid_to": "Tsehay", "on": "2027-02-22", "amount": 100, "reason": "agreed"}`
  mistaken = officer.post(benefit, payout).text_at("id")
  _ = officer.post("/benefits/{mistaken}/reversal", `{"reason": "a mistake"}`)
  _ = officer.post(benefit, payout)
  Customer {
    people: [chair, officer],
    refused: [(officer, "POST DELETE /officers/*"), (former, "/* except /login /join /healthz")],
  }
}

fn with_society(scene: fn()) {
  with_server(() => {
    _ = found_society(first_bylaws.replace(`"covers"`, `"deducts_arrears": true, "covers"`))
    scene()
  })
}

test "only officers can use the routes" with scenarios {
  set_time_limit(5m)
  access_test.run(with_society, set_up_officers, [:shared("/*")])
}

// This sends thousands of generated requests, and fails if one breaks a rule in state/, causes
// a panic or gets a 500.
test "no sequence of requests breaks a rule" (seed: request_search.Seed) with scenarios {
  set_time_limit(5m)
  request_search.run(with_society, seed, set_up_officers)
}
