// What all the scenes share: signing in, the date, the bylaws, the bodies of requests, and short
// forms of replies.
import json
import time
import server/scenarios { Reply, TestClient, anonymous, as_user, kill, move_clock, start }

pub fn log_in(name: Str) -> TestClient {
  as_user(name)
    .with_login(anonymous().post("/login", "name={name}&password={name}+password", :form))
}

// Returns the new officer, signed in, and their id.
pub fn appoint(chair: TestClient, name: Str) -> (TestClient, Text) {
  invited = chair.post("/officers", json.object().put("name", name).finish())
  joining = json.object().put("code", invited.text_at("code")).put("password", "{name} password")
  expect anonymous().post("/join", joining.finish()).status() == 204
  (log_in(name), invited.text_at("id"))
}

// A session lasts 30 days, so keep a scene's total below that.
pub fn pass_days(days: Int) { move_clock(24h * days) }

// Scenes run at 09:00 UTC, when it's still the day before in Honolulu.
pub fn set_date_back() {
  kill()
  start(["TIME_ZONE=Pacific/Honolulu"])
}

pub fn march(day: Int) -> Text { "2027-03-{day.zero_pad(2)}" }

// Counts from March 1, on which each scene starts.
pub fn date_after(days: Int) -> Text {
  "{time.Date.of(2027, 3, 1)?.plus_days(days) else panic("too far")}"
}

pub const first_bylaws = """
  \{"effective_on": "2020-01-01", "waiting_days": 90, "monthly_dues": 20, "missed_turn_fine": 15,
  "grace_days": 10, "warning_days": 14, "covers": [\{"relation": "spouse"},
  \{"relation": "child", "under_age": 25}, \{"relation": "parent"}]}
  """

// These have no age limit, and newborns don't wait.
pub const lenient_bylaws = """
  \{"effective_on": "2020-01-01", "waiting_days": 90, "newborns_wait": false, "monthly_dues": 20,
  "missed_turn_fine": 15, "grace_days": 10, "warning_days": 14,
  "covers": [\{"relation": "spouse"}, \{"relation": "child"}]}
  """

pub const benefit_bylaws = """
  \{"effective_on": "2020-01-01", "waiting_days": 90, "monthly_dues": 20, "grace_days": 10,
  "warning_days": 14, "covers": [\{"relation": "spouse"}, \{"relation": "child"}],
  "deducts_arrears": true, "benefits": [\{"relation": "holder", "amount": 3000},
  \{"relation": "spouse", "amount": 2000}, \{"relation": "child", "amount": 50}]}
  """

pub fn bylaws_from(date: Str) -> Text { first_bylaws.replace("2020-01-01", date) }

// Returns the chair of a society that has its first bylaws.
pub fn found_society(bylaws: Str = first_bylaws) -> TestClient {
  chair = log_in("abebe")
  expect chair.post("/bylaws", bylaws).status() == 201
  chair
}

// Makes a JSON object whose values are all text.
pub fn body(fields: [(Str, Str)]) -> Text {
  var object = json.object()
  for (name, value) in fields { object = object.put(name, value) }
  object.finish()
}

// Adds a reason, if there is one, to a request's body.
pub fn giving(reason: Str?, request: Str) -> Text {
  why = reason else return request
  "{request.trim_suffix("}")}, \"reason\": {json.quote(why)}}"
}

pub fn opening(holder_id: Str, on: Str) -> Text {
  body([("name", "the household"), ("holder_id", holder_id), ("on", on)])
}

pub fn moving(membership_id: Str, relation: Str, on: Str) -> Text {
  body([("membership_id", membership_id), ("relation", relation), ("on", on)])
}

pub fn wedding(member_id: Str, newcomer_id: Str, on: Str) -> Text {
  body([("member_id", member_id), ("newcomer_id", newcomer_id), ("on", on)])
}

pub fn add_person(officer: TestClient, name: Str, born_on: Str) -> Text {
  officer.post("/people", body([("name", name), ("born_on", born_on)])).text_at("id")
}

pub fn open_membership(officer: TestClient, holder_id: Str, on: Str) -> Text {
  officer.post("/memberships", opening(holder_id, on)).text_at("id")
}

// As in "409 no_death".
pub fn refusal(reply: Reply) -> Text { "{reply.status()} {reply.text_at("error")}" }

// A benefit's status and three sums, as in "200 50.00 50.00 0.00", or else its refusal.
pub fn outcome(reply: Reply) -> Text {
  if reply.status() < 400 { "{reply.status()} {sums(reply)}" } else { refusal(reply) }
}

pub fn sums(reply: Reply, prefix: Str = "") -> Text {
  ["benefit", "deducted", "paid"].map(name => reply.json_at("{prefix}{name}")).join(" ")
}

// Today's household, as in ["Bekele holder", "Almaz spouse"].
pub fn household(officer: TestClient, id: Str) -> List<Text> {
  reply = officer.get("/memberships/{id}")
  List.filled_by(reply.int_at("household.size"), at => {
    "{reply.text_at("household.{at}.name")} {reply.text_at("household.{at}.relation")}"
  })
}

// As in ["Bekele covered", "Almaz waiting"].
pub fn coverage(officer: TestClient, membership_id: Str, on: Str) -> List<Text> {
  reply = officer.get("/memberships/{membership_id}/coverage?on={on}")
  List.filled_by(reply.int_at("relatives.size"), at => {
    "{reply.text_at("relatives.{at}.name")} {reply.text_at("relatives.{at}.status")}"
  })
}

// As in ["2026-01-01 child waiting"], with the first day of each.
pub fn periods(officer: TestClient, person_id: Str, through: Str = "") -> List<Text> {
  reply = officer.get("/people/{person_id}/coverage?through={through}")
  List.filled_by(reply.int_at("periods.size"), at => {
    ["first_day", "relation", "status"].map(name => reply.text_at("periods.{at}.{name}")).join(" ")
  })
}

// The summary, followed by the reasons.
pub fn explanation(officer: TestClient, person_id: Str, on: Str = "") -> List<Text> {
  reply = officer.get("/people/{person_id}/explanation?on={on}")
  reasons = List.filled_by(reply.int_at("reasons.size"), at => reply.text_at("reasons.{at}"))
  [reply.text_at("summary")] + reasons
}

pub fn status_on(officer: TestClient, person_id: Str, on: Str) -> Text {
  officer.get("/people/{person_id}/explanation?on={on}").text_at("status")
}

// A membership's exceptions, as in ["2027-03-16 2027-03-17 hardship"]. Each has to be for the whole
// household, and waive just a lapse.
pub fn exceptions_of(officer: TestClient, membership_id: Str) -> List<Text> {
  reply = officer.get("/memberships/{membership_id}/exceptions")
  List.filled_by(reply.int_at("exceptions.size"), at => {
    expect reply.json_at("exceptions.{at}.person_id") == "null"
    expect reply.json_at("exceptions.{at}.waives") == `["lapse"]`
    fields = ["first_day", "last_day", "reason"]
    fields.map(name => reply.text_at("exceptions.{at}.{name}")).join(" ")
  })
}

pub fn last_minute(officer: TestClient, about: Str) -> Text {
  officer.get("/minutes?about={about}").text_at("items.0.text")
}

// Follows a list's pages, one item at a time.
pub fn each_item(officer: TestClient, path: Str, describe: fn(Reply) -> Text) -> List<Text> {
  var items = List<Text>(), from = Text("")
  loop {
    page = officer.get("{path}limit=1&from={from}")
    if page.int_at("items.size") > 0 { items.push(describe(page)) }
    if page.json_at("next") == "null" { return items }
    from = page.text_at("next")
  }
}

// As in ["Bekele 3000.00 60.00 2940.00"].
pub fn unpaid_deaths(officer: TestClient) -> List<Text> {
  each_item(officer, "/benefits/unpaid?", page => {
    "{page.text_at("items.0.name")} {sums(page, "items.0.")}"
  })
}
