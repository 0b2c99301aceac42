// Takes each step on both the server and the model in society.tests, and compares their answers.
import json
import server/scenarios { Reply, TestClient }
import ../rules/bylaws { Relation }
import ../scenes/requests {
  add_person, body, date_after, exceptions_of, giving, household, log_in, moving, open_membership,
  opening, outcome, pass_days, refusal, wedding,
}
import ./society { benefit_in, Edition, Home, Society, Who }

pub type Installment = Int where 1 <= it <= 8
pub type DaysAgo = Int where 1 <= it <= 6

// How many to skip, going back from the last.
pub type Skipped = Int where 0 <= it <= 2

pub type DuesAction =
  | pay(Home, Installment)
  | waive(Home, Installment)
  | pay_as_told(Home)
  | backdate(Home, Installment, DaysAgo)
  | backdate_with_reason(Home, Installment, DaysAgo)
  | bounce(Skipped)
  | transfer(Skipped)
  | transfer_by_detour(Skipped, to: Home)
  | warn(Home)
  | withdraw_warning(Skipped)
  | miss_turn(Home)
  | make_exception(Home)

pub type Kin = holder | spouse | child | sibling | other

pub type HouseholdAction =
  | move(Who, Home, Kin)
  | leave(Who)
  | die(Who)
  | marry(member: Who, newcomer: Who)
  | take_over(Home, Who)
  | close(Home)

pub type DaysAhead = Int where 1 <= it <= 8
pub type BylawsAction = amend(Edition, DaysAhead) | withdraw_amendment(Skipped)
pub type Action = dues(DuesAction) | household(HouseholdAction) | bylaws(BylawsAction)
pub type Pause = Int where 0 <= it <= 5
pub type LateMove = departure | opening | move(Home) | marriage(holder: Home)
pub type PayoutAge = Int where 0 <= it <= 6

pub data Claim { who: Who, days_ago: PayoutAge, has_reason: Bool }

pub type FuneralAction =
  | die(Who)
  | pay_out(Claim)
  | reverse_payout(Skipped)
  | dues(DuesAction)
  | other(Action)

// A credit or a warning, with the server's path for it and its line in the model's journal.
data Recorded { home: Home, path: Text, line: Int, is_waiver: Bool = false }

// The server and the model, side by side.
pub type Trial {
  pub readonly chair: TestClient,
  pub readonly society: Society,
  pub readonly people: List<Text>,
  homes: List<Text>,
  detour: Text,                   // a third membership, which payments only pass through
  credits: List<Recorded> = [],   // that haven't been reversed or moved
  warnings: List<Recorded> = [],  // that haven't been withdrawn
  amendments: List<Int> = [],     // the days on which those that haven't been withdrawn start
  payouts: List<Text> = [],       // the ids of the model's
}

fn edition_json(edition: Edition, effective_on: Str) -> Text {
  covers = edition.covers.words().map(relation => body([("relation", relation)]))
  benefits = Relation.all.filter_map(it => {
    json.object().put("relation", it.name).put("amount", try benefit_in(edition, it.name)).finish()
  })

  json.object()
    .put("effective_on", effective_on)
    .put("waiting_days", edition.waiting_days)
    .put("grace_days", edition.grace_days)
    .put("warning_days", edition.warning_days)
    .put("reinstatement_days", edition.reinstatement_days)
    .put("monthly_dues", edition.dues)
    .put("due_day", edition.due_day)
    .put("missed_turn_fine", edition.fine)
    .put("covers", json.decode<json.Tree>("[{covers.join(",")}]"))
    .put("benefits", json.decode<json.Tree>("[{benefits.join(",")}]"))
    .put("deducts_arrears", edition.deducts_arrears())
    .finish()
}

pub fn Trial.new() -> Trial {
  chair = log_in("abebe")
  expect chair.post("/bylaws", edition_json(:first, "2027-01-01")).status() == 201

  people = List.filled_by(5, who => add_person(chair, "person {who}", "2000-01-01"))
  homes = List.filled_by(2, home => open_membership(chair, people[home], date_after(0)))
  _ = chair.post("/people/{people[2]}/moves", moving(homes[0], "child", date_after(0)))
  _ = chair.post("/people/{people[3]}/moves", moving(homes[0], "spouse", date_after(0)))
  detour = open_membership(chair, add_person(chair, "Hana", "2000-01-01"), date_after(0))
  Trial { chair, society: Society(), people, homes, detour }
}

fn Trial.path(self, home: Home) -> Text { "/memberships/{@homes[home]}" }

fn Trial.add_credit(
  edit self,
  home: Home,
  amount: Int,
  days_ago: Int = 0,
  is_waiver: Bool = false,
  reason: Str? = none,
) {
  (on, credit) = (max(@society.today - days_ago, 0), json.object().put("amount", amount))
  reply = if is_waiver {
    @chair.post("{@path(home)}/waivers", credit.put("reason", "hardship").finish())
  } else {
    @chair.post("{@path(home)}/payments", giving(reason, credit.put("on", date_after(on)).finish()))
  }

  if @society.pay(home, amount, on, has_reason: reason is not none) is some(line) {
    path = "{@path(home)}/credits/{reply.text_at("id")}"
    @credits.push(Recorded { home, path, line, is_waiver })
  } else {
    expect reply.text_at("error") == "would_cover_the_past"
  }
}

fn Trial.post_transfer(self, path: Str, membership_id: Str) -> Reply {
  @chair.post("{path}/transfer", body([("membership_id", membership_id), ("reason", "hardship")]))
}

// Moves a credit straight to the other family, or else by the detour to either one.
fn Trial.transfer(edit self, skipped: Skipped, by_detour_to: Home? = none) {
  if skipped >= @credits.size { return }
  at = @credits.size - 1 - skipped
  Recorded { home, path, line, is_waiver } = @credits[at]
  to = by_detour_to else Home(1 - home)
  var reply = @post_transfer(path, if by_detour_to is none { @homes[to] } else { @detour })
  if is_waiver {
    expect refusal(reply) == "409 not_a_payment"
    return
  }

  if by_detour_to is not none {
    reply = @post_transfer("/memberships/{@detour}/credits/{reply.text_at("id")}", @homes[to])
  }

  new_line = @society.move_payment(home, line, to)
  @credits[at] = Recorded {
    home: to,
    path: "{@path(to)}/credits/{reply.text_at("id")}",
    line: new_line,
  }
}

fn Trial.warn(edit self, home: Home) {
  reply = @chair.post("{@path(home)}/warnings", `{"how": "phoned"}`)
  if @society.warn(home) is some((line, warned)) {
    expect reply.json_at("asked_for") == "{warned.asked_for}.00"
    expect reply.text_at("pay_by") == date_after(warned.last_chance)
    @warnings.push(Recorded { home, path: "{@path(home)}/warnings/{reply.text_at("id")}", line })
  } else {
    expect reply.status() == 409
  }
}

fn Trial.record_dues(edit self, action: DuesAction) {
  match action {
    :pay(home, installment) => @add_credit(home, installment * 5)
    :waive(home, installment) => @add_credit(home, installment * 5, is_waiver: true)
    :backdate(home, installment, days_ago) => @add_credit(home, installment * 5, days_ago)
    :backdate_with_reason(home, installment, days_ago) =>
      @add_credit(home, installment * 5, days_ago, reason: "hardship")
    :pay_as_told(home) => if @society.told_to_pay(home) is some(warned) {
      @add_credit(home, warned.asked_for)
    }
    :bounce(skipped) => if skipped < @credits.size {
      Recorded { home, path, line, .. } = @credits.remove(@credits.size - 1 - skipped)
      expect @chair.post("{path}/reversal", `{"reason": "bounced"}`).status() == 200
      @society.bounce(home, line)
    }
    :transfer(skipped) => @transfer(skipped)
    :transfer_by_detour(skipped, to) => @transfer(skipped, by_detour_to: to)
    :warn(home) => @warn(home)
    :withdraw_warning(skipped) => if skipped < @warnings.size {
      Recorded { home, path, line, .. } = @warnings.remove(@warnings.size - 1 - skipped)
      status = @chair.post("{path}/withdrawal", `{"reason": "wrong number"}`).status()
      expect status == if @society.withdraw_warning(home, line) { 204 } else { 409 }
    }
    :miss_turn(home) => {
      (turns, on) = ("{@path(home)}/turns", max(@society.today - 2, 0))
      turn = @chair.post(turns, body([("on", date_after(on)), ("duty", "cooking")]))
      if @society.miss_turn(home, on) {
        outcome = "{turns}/{turn.text_at("id")}/outcome"
        expect @chair.post(outcome, `{"outcome": "missed"}`).status() == 200
      } else {
        expect turn.text_at("error") == "not_open"
      }
    }
    :make_exception(home) => {
      exception = json.object()
        .put("first_day", date_after(@society.today))
        .put("last_day", date_after(@society.today))
        .put("waives", ["lapse"])
        .put("reason", "hardship")
      expect @chair.post("{@path(home)}/exceptions", exception.finish()).status() == 201
      @society.except_today(home)
    }
  }
}

// Unless their spouse takes over, this has to say what the holder becomes.
fn Trial.takeover(self, home: Home, who: Who) -> Text {
  var relations = List<Text>()
  if @society.find(home, "holder") is some(holder) and @society.relation(who) != "spouse" {
    relations.push(body([("person_id", @people[holder]), ("relation", "parent")]))
  }

  "\{\"successor_id\": \"{@people[who]}\", \"relations\": [{relations.join(",")}]}"
}

fn Trial.record_household(edit self, action: HouseholdAction) {
  today = date_after(@society.today)
  (reply, is_allowed) = match action {
    :move(who, home, kin) => (
      @chair.post("/people/{@people[who]}/moves", moving(@homes[home], kin.name, today)),
      @society.move(who, home, kin.name),
    )
    :leave(who) => (@chair.post("/people/{@people[who]}/departure", "\{}"), @society.leave(who))
    :die(who) => (@chair.post("/people/{@people[who]}/death", "\{}"), @society.die(who))
    :marry(who, newcomer) => {
      reply = @chair.post("/marriages", wedding(@people[who], @people[newcomer], today))
      expect reply.status()
        == if who == newcomer { 400 } else if @society.marry(who, newcomer) { 201 } else { 409 }
      return
    }
    :take_over(home, who) =>
      (@chair.post("{@path(home)}/takeover", @takeover(home, who)), @society.take_over(home, who))
    :close(home) =>
      (@chair.post("{@path(home)}/closing", `{"reason": "moved away"}`), @society.close(home))
  }

  expect reply.status() == if is_allowed { 200 } else { 409 }
}

fn Trial.record_bylaws(edit self, action: BylawsAction) {
  match action {
    :amend(edition, days_ahead) => {
      starts = @society.today + days_ahead
      status = @chair.post("/bylaws", edition_json(edition, date_after(starts))).status()
      expect status == if @society.amend(edition, starts) { 201 } else { 409 }
      if status == 201 { @amendments.push(starts) }
    }
    :withdraw_amendment(skipped) => if skipped < @amendments.size {
      starts = @amendments.remove(@amendments.size - 1 - skipped)
      status = @chair.delete("/bylaws/{date_after(starts)}").status()
      expect status == if @society.withdraw_amendment(starts) { 204 } else { 409 }
    }
  }
}

fn Trial.record(edit self, action: Action) {
  match action {
    :dues(recorded) => @record_dues(recorded)
    :household(recorded) => @record_household(recorded)
    :bylaws(recorded) => @record_bylaws(recorded)
  }
}

// Returns the path and the body, and the household that they'd go to if it's one of the model's.
pub fn Trial.late_move(self, late: LateMove, who: Who, on: Str) -> (Text, Text, Home?) {
  id = @people[who]
  match late {
    :departure => ("/people/{id}/departure", body([("on", on)]), none)
    :opening => ("/memberships", opening(id, on), none)
    :move(home) => ("/people/{id}/moves", moving(@homes[home], "other", on), home)
    :marriage(home) => ("/marriages", wedding(@people[home], id, on), home)
  }
}

// It's sent without an amount and then with one, so that one or the other suits the bylaws.
fn Trial.pay_out(edit self, claimed: Claim) {
  Claim { who, days_ago, has_reason } = claimed
  on = max(@society.today - days_ago, 0)
  for amount in [none, some(40)] {
    var request = json.object().put("paid_to", "the family").put("on", date_after(on))
    if amount is some(given) { request = request.put("amount", given) }
    if has_reason { request = request.put("reason", "hardship") }
    reply = @chair.post("/people/{@people[who]}/benefit", request.finish())
    expect outcome(reply) == @society.pay_benefit(who, on, amount, has_reason)
    if reply.status() == 201 { @payouts.push(reply.text_at("id")) }
  }
}

pub fn Trial.record_funeral(edit self, action: FuneralAction) {
  match action {
    :die(who) => @record_household(:die(who))
    :pay_out(claimed) => @pay_out(claimed)
    :reverse_payout(skipped) => if skipped < @payouts.size {
      at = @payouts.size - 1 - skipped
      status = @chair.post("/benefits/{@payouts[at]}/reversal", `{"reason": "a mistake"}`).status()
      expect status == if @society.reverse_payout(at) { 200 } else { 409 }
    }
    :dues(recorded) => @record_dues(recorded)
    :other(recorded) => @record(recorded)
  }
}

pub fn Trial.compare_standings(self) {
  for home in 0..2 {
    reply = @chair.get("{@path(home)}/standing")
    expect "{reply.text_at("dues.stage")} {reply.json_at("dues.to_pay")}" == @society.standing(home)
  }
}

pub fn Trial.pass_days(edit self, days: Int) {
  session = @society.today / 20
  for _ in 0..days { @society.end_day() }
  pass_days(days)
  if @society.today / 20 != session { @chair = log_in("abebe") }
}

// Puts the period or the relative at `path` in the words of the model's diary.
fn diary_entry(home: Int, reply: Reply, path: Str) -> Text {
  "{home} {reply.text_at("{path}.relation")} {reply.text_at("{path}.status")}"
}

// Each day's entry for someone, from their periods of coverage.
fn Trial.days_of(self, who: Int) -> List<Text> {
  days = @society.today
  reply = @chair.get("/people/{@people[who]}/coverage?through={date_after(days - 1)}")
  var entries = List.filled(days, Text("none"))
  for at in 0..reply.int_at("periods.size") {
    period = "periods.{at}"
    (first, last) = (reply.text_at("{period}.first_day"), reply.text_at("{period}.last_day"))
    home = @homes.find(reply.text_at("{period}.membership_id")) else panic("no such membership")
    for day in 0..days {
      if first <= date_after(day) <= last { entries[day] = diary_entry(home, reply, period) }
    }
  }

  entries
}

// Everyone's entry for one day, from each household's coverage.
fn Trial.everyone_on(self, day: Int) -> List<Text> {
  var entries = List.filled(@people.size, Text("none"))
  for home in 0..2 {
    reply = @chair.get("{@path(home)}/coverage?on={date_after(day)}")
    for at in 0..reply.int_at("relatives.size") {
      who = @people.find(reply.text_at("relatives.{at}.person_id")) else panic("no such person")
      expect entries[who] == "none"
      entries[who] = diary_entry(home, reply, "relatives.{at}")
    }
  }

  entries
}

fn Trial.compare_diaries(self) {
  diary = @society.diary
  for who in 0..@people.size { expect @days_of(who) == diary.map(entries => entries[who]) }
  for day in 0..diary.size by 4 { expect @everyone_on(day) == diary[day] }
}

fn Trial.compare_exceptions(self) {
  for home in 0..2 {
    expect exceptions_of(@chair, @homes[home]) == @society.exceptions(home)
      .map(((first, last)) => "{date_after(first)} {date_after(last)} hardship")
  }
}

// The model has no corrections, so nothing should ever flag a payout.
pub fn Trial.compare_payouts(self) {
  reply = @chair.get("/benefits")
  payouts = @society.payouts
  expected = List.filled_by(payouts.size, at => (payouts[at].on, at)).sorted()
  expect List.filled_by(reply.int_at("items.size"), at => reply.text_at("items.{at}.id"))
    == expected.map(((_, at)) => @payouts[at])
  expect not reply.contains(`"records_changed":true`)

  that_stand = payouts.filter(payout => payout.stands)
  expect reply.json_at("total_paid") == "{that_stand.sum(payout => payout.paid)}.00"
  expect reply.json_at("total_deducted") == "{that_stand.sum(payout => payout.deducted)}.00"
}

// The last days are a forecast.
pub fn Trial.compare_days(edit self) {
  for _ in 0..8 { @society.end_day() }
  @compare_diaries()
  @compare_exceptions()
}

pub fn live_through(steps: [(Action, Pause)]) -> Trial {
  var trial = Trial()
  for (action, pause) in steps {
    trial.record(action)
    trial.compare_standings()
    trial.pass_days(pause)
  }

  trial
}
