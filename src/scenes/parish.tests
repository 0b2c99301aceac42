// The people whom most scenes start with, and what an officer does for a family.
import json
import server/scenarios { Reply, TestClient }
import ../main { with_server }
import ../rules/money { Money }
import ./requests { add_person, body, first_bylaws, found_society, giving, moving }

// A membership and its first holder, with the officer who acts for them.
pub data Family { chair: TestClient, id: Text, holder: Text }

// Bekele holds one membership, with his wife Tsehay and their daughter Almaz, who turns 25 on
// 2027-06-15. Dawit holds another, alone. All have been there since 2026-01-01.
pub data Parish {
  chair: TestClient,
  bekeles: Family,
  dawits: Family,
  bekele: Text,
  tsehay: Text,
  almaz: Text,
  dawit: Text,
}

// Nobody has paid yet. With the usual `dues_from`, each family owes 80.00 on March 1, of which
// 60.00 is in arrears. March's dues are late on the twelfth.
pub fn with_parish(scene: fn(Parish), bylaws: Str = first_bylaws, dues_from: Str = "2026-12-01") {
  with_server(() => scene(enroll_parish(found_society(bylaws), dues_from)))
}

// Each family owes 300.00 on March 1, of which 280.00 is in arrears.
pub fn with_long_arrears(scene: fn(Parish)) { with_parish(scene, dues_from: "2026-01-01") }

// The Bekeles have dues from 2026-10-01, and have paid one check for 40.00, whose id the scene is
// given. That leaves 60.00 in arrears.
pub fn with_check(scene: fn(Parish, Str)) {
  with_parish(
    parish => scene(parish, parish.bekeles.pay(40, "2027-02-20")),
    dues_from: "2026-10-01",
  )
}

// The Bekeles have been warned on March 1 to pay 60.00 by March 15.
pub fn with_warning(scene: fn(Parish), bylaws: Str = first_bylaws) {
  with_parish(parish => {
    expect parish.bekeles.warn() == "60.00 by 2027-03-15"
    scene(parish)
  }, bylaws)
}

pub fn enroll_parish(chair: TestClient, dues_from: Str) -> Parish {
  bekeles = enroll(chair, "Bekele", dues_from)
  tsehay = bekeles.add("Tsehay", "spouse", born_on: "1964-02-01", phone: "555-0102")
  almaz = bekeles.add("Almaz", "child", born_on: "2002-06-15", phone: "555-0103")
  dawits = enroll(chair, "Dawit", dues_from)
  Parish { chair, bekeles, dawits, bekele: bekeles.holder, tsehay, almaz, dawit: dawits.holder }
}

// Adds a person with no phone, who has held a membership since 2026-01-01.
pub fn enroll(chair: TestClient, name: Str, dues_from: Str = "2026-12-01") -> Family {
  holder = add_person(chair, name, "1960-05-01")
  dates = [("on", "2026-01-01"), ("dues_from", dues_from)]
  request = body(dates + [("name", "the {name} household"), ("holder_id", holder)])
  Family { chair, id: chair.post("/memberships", request).text_at("id"), holder }
}

// Adds a person to the household, and returns their id.
pub fn Family.add(
  self,
  name: Str,
  relation: Str,
  born_on: Str,
  since: Str = "2026-01-01",
  phone: Str? = none,
) -> Text {
  var person = json.object().put("name", name).put("born_on", born_on)
  if phone is some(number) { person = person.put("phone", number) }
  id = @chair.post("/people", person.finish()).text_at("id")
  expect @chair.post("/people/{id}/moves", moving(@id, relation, since)).status() == 200
  id
}

pub fn Parish.record_death(self, id: Str, on: Str) {
  expect @chair.post("/people/{id}/death", body([("on", on)])).status() == 200
}

// Corrects Bekele's record, sending his stays as they are. `fields` has the other fields to send,
// each followed by a comma. `replacing` is a text in the request, and another to send in its place.
pub fn Parish.correct_bekele(self, fields: Str = "", replacing: (Str, Str)? = none) -> Reply {
  stays = @chair.get("/people/{@bekele}").json_at("stays")
  always_sent = `"name": "Bekele", "born_on": "1960-05-01", "reason": "misheard", "stays": `
  var correction = "\{{fields}{always_sent}{stays}}"
  if replacing is some((was, now)) { correction = correction.replace(was, now) }
  @chair.put("/people/{@bekele}", correction)
}

// What the Bekeles owe, and then what the Dawits do.
pub fn Parish.owed(self, on: Str = "") -> Text {
  [@bekeles, @dawits].map(family => family.statement(on).json_at("owed")).join(" ")
}

pub fn Family.take_over(self, successor_id: Str, on: Str) -> Reply {
  @chair.post("/memberships/{@id}/takeover", body([("successor_id", successor_id), ("on", on)]))
}

// A method that begins with `try_to` returns the reply, whatever it is. The one without that fails
// the scene if it's refused.
pub fn Family.try_to_pay(self, amount: Money, on: Str? = none, reason: Str? = none) -> Reply {
  var payment = json.object().put("amount", amount)
  if on is some(date) { payment = payment.put("on", date) }
  @chair.post("/memberships/{@id}/payments", giving(reason, payment.finish()))
}

// Returns the credit's id.
pub fn Family.pay(self, amount: Money, on: Str? = none, reason: Str? = none) -> Text {
  reply = @try_to_pay(amount, on, reason)
  expect reply.status() == 201
  reply.text_at("id")
}

pub fn Family.try_to_waive(self, amount: Money) -> Reply {
  waiver = json.object().put("amount", amount).put("reason", "out of work")
  @chair.post("/memberships/{@id}/waivers", waiver.finish())
}

// Returns the credit's id.
pub fn Family.waive(self, amount: Money) -> Text {
  reply = @try_to_waive(amount)
  expect reply.status() == 201
  reply.text_at("id")
}

pub fn Family.try_to_reverse(self, credit_id: Str) -> Reply {
  @chair.post("/memberships/{@id}/credits/{credit_id}/reversal", `{"reason": "bounced"}`)
}

pub fn Family.reverse_credit(self, id: Str) { expect @try_to_reverse(id).status() == 200 }

pub fn Family.try_to_transfer(
  self,
  credit_id: Str,
  to: Str,
  reason: Str = "wrong account",
) -> Reply {
  request = body([("membership_id", to), ("reason", reason)])
  @chair.post("/memberships/{@id}/credits/{credit_id}/transfer", request)
}

// Moves a payment to another family, and returns its id there.
pub fn Family.transfer(self, credit_id: Str, to: Family) -> Text {
  reply = @try_to_transfer(credit_id, to.id)
  expect reply.status() == 201
  reply.text_at("id")
}

// Moves a payment from the first of `families` to each of the others in turn.
pub fn pass_along(credit_id: Str, families: [Family]) {
  var id = Text(credit_id)
  for at in 1..families.size { id = families[at - 1].transfer(id, families[at]) }
}

// Returns the path at which the new turn's outcome is recorded.
pub fn Family.assign_turn(self, on: Str) -> Text {
  turns = "/memberships/{@id}/turns"
  id = @chair.post(turns, body([("on", on), ("duty", "cooking")])).text_at("id")
  "{turns}/{id}/outcome"
}

pub fn Family.try_to_warn(self) -> Reply {
  @chair.post("/memberships/{@id}/warnings", `{"how": "phoned"}`)
}

// Returns what the family was told, as in "60.00 by 2027-03-15".
pub fn Family.warn(self) -> Text {
  reply = @try_to_warn()
  "{reply.json_at("asked_for")} by {reply.text_at("pay_by")}"
}

// Records an exception for one person, or else for the whole household.
pub fn Family.grant(
  self,
  person_id: Str?,
  first_day: Str,
  last_day: Str,
  waives: Str = "lapse",
) -> Reply {
  var exception = json.object()
    .put("first_day", first_day)
    .put("last_day", last_day)
    .put("waives", [waives])
    .put("reason", "he was in hospital")
  if person_id is some(id) { exception = exception.put("person_id", id) }
  @chair.post("/memberships/{@id}/exceptions", exception.finish())
}

pub fn Family.statement(self, on: Str = "") -> Reply {
  @chair.get("/memberships/{@id}/statement?on={on}")
}

pub fn Family.standing(self, on: Str = "") -> Reply {
  @chair.get("/memberships/{@id}/standing?on={on}")
}

// As in "lapsed 20.01", with what there is to pay.
pub fn Family.stage(self) -> Text {
  reply = @standing()
  "{reply.text_at("dues.stage")} {reply.json_at("dues.to_pay")}"
}

pub fn Family.lapses(self) -> Text { @standing().json_at("lapses") }
