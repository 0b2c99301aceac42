// These tests run the real server on a simulated network, disk and clock. Each starts on
// 2027-03-01.
import json
import server/access_test { Customer }
import server/request_search
import server/scenarios { Reply, TestClient, as_user }
import ./model { benefit_in, Edition, Home, Society, Who }
import ./rules/bylaws { Relation }
import ./scenes/parish { enroll_parish, Parish }
import ./scenes/requests {
  add_person, appoint, body, bylaws_from, date_after, exceptions_of, first_bylaws, giving,
  household, last_minute, log_in, moving, open_membership, opening, outcome, pass_days, refusal,
  unpaid_deaths, wedding,
}

pub fn with_server(scene: fn()) {
  scenarios.run(main, settings: ["CHAIR_NAME=abebe", "CHAIR_PASSWORD=abebe password"], scene)
}

type Installment = Int where 1 <= it <= 8
type DaysAgo = Int where 1 <= it <= 6

// How many to skip, going back from the last.
type Skipped = Int where 0 <= it <= 2

type DuesAction =
  | pay(Home, Installment)
  | waive(Home, Installment)
  | pay_as_told(Home)
  | backdate(Home, Installment, DaysAgo)
  | backdate_with_reason(Home, Installment, DaysAgo)
  | bounce(Skipped)
  | transfer(Skipped)
  | transfer_by_detour(Skipped, to: Home)
  | warn(Home)
  | withdraw_warning(Skipped)
  | miss_turn(Home)
  | make_exception(Home)

type Kin = holder | spouse | child | sibling | other

type HouseholdAction =
  | move(Who, Home, Kin)
  | leave(Who)
  | die(Who)
  | marry(member: Who, newcomer: Who)
  | take_over(Home, Who)
  | close(Home)

type DaysAhead = Int where 1 <= it <= 8
type BylawsAction = amend(Edition, DaysAhead) | withdraw_amendment(Skipped)
type Action = dues(DuesAction) | household(HouseholdAction) | bylaws(BylawsAction)
type Pause = Int where 0 <= it <= 5
type Steps = List<(Action, Pause)> where it.size <= 20
type HouseholdSteps = List<(HouseholdAction, Pause)> where it.size <= 20
type DuesSteps = List<(DuesAction, Pause)> where it.size <= 20

// A credit or a warning, with the server's path for it and its line in the model's journal.
data Recorded { home: Home, path: Text, line: Int, is_waiver: Bool = false }

// The server and the model, side by side.
type Trial {
  chair: TestClient,
  society: Society,
  people: List<Text>,
  homes: List<Text>,
  detour: Text,                   // a third membership, which payments only pass through
  credits: List<Recorded> = [],   // that haven't been reversed or moved
  warnings: List<Recorded> = [],  // that haven't been withdrawn
  amendments: List<Int> = [],     // the days on which those that haven't been withdrawn start
  payouts: List<Text> = [],       // the ids of the model's
}

fn edition_json(edition: Edition, effective_on: Str) -> Text {
  covers = edition.covers.words().map(relation => body([("relation", relation)]))
  benefits = Relation.all.filter_map(it => {
    json.object().put("relation", it.name).put("amount", try benefit_in(edition, it.name)).finish()
  })

  json.object()
    .put("effective_on", effective_on)
    .put("waiting_days", edition.waiting_days)
    .put("grace_days", edition.grace_days)
    .put("warning_days", edition.warning_days)
    .put("reinstatement_days", edition.reinstatement_days)
    .put("monthly_dues", edition.dues)
    .put("due_day", edition.due_day)
    .put("missed_turn_fine", edition.fine)
    .put("covers", json.decode<json.Tree>("[{covers.join(",")}]"))
    .put("benefits", json.decode<json.Tree>("[{benefits.join(",")}]"))
    .put("deducts_arrears", edition.deducts_arrears())
    .finish()
}

fn Trial.new() -> Trial {
  chair = log_in("abebe")
  expect chair.post("/bylaws", edition_json(:first, "2027-01-01")).status() == 201

  people = List.filled_by(5, who => add_person(chair, "person {who}", "2000-01-01"))
  homes = List.filled_by(2, home => open_membership(chair, people[home], date_after(0)))
  _ = chair.post("/people/{people[2]}/moves", moving(homes[0], "child", date_after(0)))
  _ = chair.post("/people/{people[3]}/moves", moving(homes[0], "spouse", date_after(0)))
  detour = open_membership(chair, add_person(chair, "Hana", "2000-01-01"), date_after(0))
  Trial { chair, society: Society(), people, homes, detour }
}

fn Trial.path(self, home: Home) -> Text { "/memberships/{@homes[home]}" }

fn Trial.add_credit(
  edit self,
  home: Home,
  amount: Int,
  days_ago: Int = 0,
  is_waiver: Bool = false,
  reason: Str? = none,
) {
  (on, credit) = (max(@society.today - days_ago, 0), json.object().put("amount", amount))
  reply = if is_waiver {
    @chair.post("{@path(home)}/waivers", credit.put("reason", "hardship").finish())
  } else {
    @chair.post("{@path(home)}/payments", giving(reason, credit.put("on", date_after(on)).finish()))
  }

  if @society.pay(home, amount, on, has_reason: reason is not none) is some(line) {
    path = "{@path(home)}/credits/{reply.text_at("id")}"
    @credits.push(Recorded { home, path, line, is_waiver })
  } else {
    expect reply.text_at("error") == "would_cover_the_past"
  }
}

fn Trial.post_transfer(self, path: Str, membership_id: Str) -> Reply {
  @chair.post("{path}/transfer", body([("membership_id", membership_id), ("reason", "hardship")]))
}

// Moves a credit straight to the other family, or else by the detour to either one.
fn Trial.transfer(edit self, skipped: Skipped, by_detour_to: Home? = none) {
  if skipped >= @credits.size { return }
  at = @credits.size - 1 - skipped
  Recorded { home, path, line, is_waiver } = @credits[at]
  to = by_detour_to else Home(1 - home)
  var reply = @post_transfer(path, if by_detour_to is none { @homes[to] } else { @detour })
  if is_waiver {
    expect refusal(reply) == "409 not_a_payment"
    return
  }

  if by_detour_to is not none {
    reply = @post_transfer("/memberships/{@detour}/credits/{reply.text_at("id")}", @homes[to])
  }

  new_line = @society.move_payment(home, line, to)
  @credits[at] = Recorded {
    home: to,
    path: "{@path(to)}/credits/{reply.text_at("id")}",
    line: new_line,
  }
}

fn Trial.warn(edit self, home: Home) {
  reply = @chair.post("{@path(home)}/warnings", `{"how": "phoned"}`)
  if @society.warn(home) is some((line, warned)) {
    expect reply.json_at("asked_for") == "{warned.asked_for}.00"
    expect reply.text_at("pay_by") == date_after(warned.last_chance)
    @warnings.push(Recorded { home, path: "{@path(home)}/warnings/{reply.text_at("id")}", line })
  } else {
    expect reply.status() == 409
  }
}

fn Trial.record_dues(edit self, action: DuesAction) {
  match action {
    :pay(home, installment) => @add_credit(home, installment * 5)
    :waive(home, installment) => @add_credit(home, installment * 5, is_waiver: true)
    :backdate(home, installment, days_ago) => @add_credit(home, installment * 5, days_ago)
    :backdate_with_reason(home, installment, days_ago) =>
      @add_credit(home, installment * 5, days_ago, reason: "hardship")
    :pay_as_told(home) => if @society.told_to_pay(home) is some(warned) {
      @add_credit(home, warned.asked_for)
    }
    :bounce(skipped) => if skipped < @credits.size {
      Recorded { home, path, line, .. } = @credits.remove(@credits.size - 1 - skipped)
      expect @chair.post("{path}/reversal", `{"reason": "bounced"}`).status() == 200
      @society.bounce(home, line)
    }
    :transfer(skipped) => @transfer(skipped)
    :transfer_by_detour(skipped, to) => @transfer(skipped, by_detour_to: to)
    :warn(home) => @warn(home)
    :withdraw_warning(skipped) => if skipped < @warnings.size {
      Recorded { home, path, line, .. } = @warnings.remove(@warnings.size - 1 - skipped)
      status = @chair.post("{path}/withdrawal", `{"reason": "wrong number"}`).status()
      expect status == if @society.withdraw_warning(home, line) { 204 } else { 409 }
    }
    :miss_turn(home) => {
      (turns, on) = ("{@path(home)}/turns", max(@society.today - 2, 0))
      turn = @chair.post(turns, body([("on", date_after(on)), ("duty", "cooking")]))
      if @society.miss_turn(home, on) {
        outcome = "{turns}/{turn.text_at("id")}/outcome"
        expect @chair.post(outcome, `{"outcome": "missed"}`).status() == 200
      } else {
        expect turn.text_at("error") == "not_open"
      }
    }
    :make_exception(home) => {
      exception = json.object()
        .put("first_day", date_after(@society.today))
        .put("last_day", date_after(@society.today))
        .put("waives", ["lapse"])
        .put("reason", "hardship")
      expect @chair.post("{@path(home)}/exceptions", exception.finish()).status() == 201
      @society.except_today(home)
    }
  }
}

// Unless their spouse takes over, this has to say what the holder becomes.
fn Trial.takeover(self, home: Home, who: Who) -> Text {
  var relations = List<Text>()
  if @society.find(home, "holder") is some(holder) and @society.relation(who) != "spouse" {
    relations.push(body([("person_id", @people[holder]), ("relation", "parent")]))
  }

  "\{\"successor_id\": \"{@people[who]}\", \"relations\": [{relations.join(",")}]}"
}

fn Trial.record_household(edit self, action: HouseholdAction) {
  today = date_after(@society.today)
  (reply, is_allowed) = match action {
    :move(who, home, kin) => (
      @chair.post("/people/{@people[who]}/moves", moving(@homes[home], kin.name, today)),
      @society.move(who, home, kin.name),
    )
    :leave(who) => (@chair.post("/people/{@people[who]}/departure", "\{}"), @society.leave(who))
    :die(who) => (@chair.post("/people/{@people[who]}/death", "\{}"), @society.die(who))
    :marry(who, newcomer) => {
      reply = @chair.post("/marriages", wedding(@people[who], @people[newcomer], today))
      expect reply.status()
        == if who == newcomer { 400 } else if @society.marry(who, newcomer) { 201 } else { 409 }
      return
    }
    :take_over(home, who) =>
      (@chair.post("{@path(home)}/takeover", @takeover(home, who)), @society.take_over(home, who))
    :close(home) =>
      (@chair.post("{@path(home)}/closing", `{"reason": "moved away"}`), @society.close(home))
  }

  expect reply.status() == if is_allowed { 200 } else { 409 }
}

fn Trial.record_bylaws(edit self, action: BylawsAction) {
  match action {
    :amend(edition, days_ahead) => {
      starts = @society.today + days_ahead
      status = @chair.post("/bylaws", edition_json(edition, date_after(starts))).status()
      expect status == if @society.amend(edition, starts) { 201 } else { 409 }
      if status == 201 { @amendments.push(starts) }
    }
    :withdraw_amendment(skipped) => if skipped < @amendments.size {
      starts = @amendments.remove(@amendments.size - 1 - skipped)
      status = @chair.delete("/bylaws/{date_after(starts)}").status()
      expect status == if @society.withdraw_amendment(starts) { 204 } else { 409 }
    }
  }
}

fn Trial.record(edit self, action: Action) {
  match action {
    :dues(recorded) => @record_dues(recorded)
    :household(recorded) => @record_household(recorded)
    :bylaws(recorded) => @record_bylaws(recorded)
  }
}

fn Trial.compare_standings(self) {
  for home in 0..2 {
    reply = @chair.get("{@path(home)}/standing")
    expect "{reply.text_at("dues.stage")} {reply.json_at("dues.to_pay")}" == @society.standing(home)
  }
}

fn Trial.pass_days(edit self, days: Int) {
  session = @society.today / 20
  for _ in 0..days { @society.end_day() }
  pass_days(days)
  if @society.today / 20 != session { @chair = log_in("abebe") }
}

// Puts the period or the relative at `path` in the words of the model's diary.
fn diary_entry(home: Int, reply: Reply, path: Str) -> Text {
  "{home} {reply.text_at("{path}.relation")} {reply.text_at("{path}.status")}"
}

// Each day's entry for someone, from their periods of coverage.
fn Trial.days_of(self, who: Int) -> List<Text> {
  days = @society.today
  reply = @chair.get("/people/{@people[who]}/coverage?through={date_after(days - 1)}")
  var entries = List.filled(days, Text("none"))
  for at in 0..reply.int_at("periods.size") {
    period = "periods.{at}"
    (first, last) = (reply.text_at("{period}.first_day"), reply.text_at("{period}.last_day"))
    home = @homes.find(reply.text_at("{period}.membership_id")) else panic("no such membership")
    for day in 0..days {
      if first <= date_after(day) <= last { entries[day] = diary_entry(home, reply, period) }
    }
  }

  entries
}

// Everyone's entry for one day, from each household's coverage.
fn Trial.everyone_on(self, day: Int) -> List<Text> {
  var entries = List.filled(@people.size, Text("none"))
  for home in 0..2 {
    reply = @chair.get("{@path(home)}/coverage?on={date_after(day)}")
    for at in 0..reply.int_at("relatives.size") {
      who = @people.find(reply.text_at("relatives.{at}.person_id")) else panic("no such person")
      expect entries[who] == "none"
      entries[who] = diary_entry(home, reply, "relatives.{at}")
    }
  }

  entries
}

fn Trial.compare_diaries(self) {
  diary = @society.diary
  for who in 0..@people.size { expect @days_of(who) == diary.map(entries => entries[who]) }
  for day in 0..diary.size by 4 { expect @everyone_on(day) == diary[day] }
}

fn Trial.compare_exceptions(self) {
  for home in 0..2 {
    expect exceptions_of(@chair, @homes[home]) == @society.exceptions(home)
      .map(((first, last)) => "{date_after(first)} {date_after(last)} hardship")
  }
}

fn live_through(steps: [(Action, Pause)]) -> Trial {
  var trial = Trial()
  for (action, pause) in steps {
    trial.record(action)
    trial.compare_standings()
    trial.pass_days(pause)
  }

  trial
}

// The last days are a forecast.
fn Trial.compare_days(edit self) {
  for _ in 0..8 { @society.end_day() }
  @compare_diaries()
  @compare_exceptions()
}

fn check_against_model(steps: [(Action, Pause)]) {
  var trial = live_through(steps)
  trial.compare_days()
}

fn as_steps(steps: [(DuesAction, Pause)]) -> List<(Action, Pause)> {
  steps.map(((action, pause)) => (Action.dues(action), pause))
}

// One family is under a warning, since few generated runs would get that far.
fn warned_opening() -> List<(Action, Pause)> { as_steps([(:miss_turn(1), 4), (:warn(0), 1)]) }

test "coverage agrees with a society that's lived through day by day" (steps: Steps)
    with scenarios {
  set_time_limit(120s)
  with_server(() => check_against_model(warned_opening() + steps))
}

// The steps come close together, so that many fall within one warning's period, or on one day.
test "a warning takes what the family was told, whatever is recorded around it" (steps: DuesSteps)
    with scenarios {
  set_time_limit(120s)
  opening_steps: List<(DuesAction, Pause)> = [
    (:pay(0, 1), 2),
    (:waive(1, 1), 0),
    (:warn(0), 0),
    (:warn(1), 0),
  ]
  busy_steps: List<(DuesAction, Pause)> = steps.map(((action, pause)) => (action, Pause(pause % 2)))
  with_server(() => check_against_model(as_steps(opening_steps + busy_steps)))
}

// One family has just lapsed, and the other is on the last day of its warning.
test "a backdated payment is refused just when it would cover a lapsed day" (
  payments: [(Home, Installment, DaysAgo, Pause); 4],
  steps: DuesSteps,
) with scenarios {
  set_time_limit(120s)
  var all: List<(DuesAction, Pause)> = [(:pay(0, 1), 2), (:warn(0), 1), (:warn(1), 3)]
  for (home, installment, days_ago, pause) in payments {
    all.push((:backdate(home, installment, days_ago), Pause(pause % 2)))
  }

  with_server(() => check_against_model(as_steps(all + steps)))
}

// Both families have lapsed, two days apart.
test "with a reason, a payment counts from its date, and exceptions name just the days that change" (
  payments: [(Home, Installment, DaysAgo, Pause); 4],
  steps: DuesSteps,
) with scenarios {
  set_time_limit(120s)
  var all: List<(DuesAction, Pause)> = [(:pay(0, 1), 2), (:warn(0), 2), (:warn(1), 4)]
  for (home, installment, days_ago, pause) in payments {
    all.push((:backdate_with_reason(home, installment, days_ago), Pause(pause % 3)))
  }

  with_server(() => check_against_model(as_steps(all + steps)))
}

// Both families are warned and pay something, and then a payment is moved on each day as the
// warnings run out.
test "moved payments agree with the model, and put no day that has come into a lapse" (
  paid: [Installment; 2],
  wait: Pause,
  moves: [(Skipped, DuesAction); 6],
  steps: DuesSteps,
) with scenarios {
  set_time_limit(120s)
  var all: List<(DuesAction, Pause)> = [(:pay(0, 1), 2), (:warn(0), 1), (:warn(1), 0)]
  all += [(:pay(1, paid[1]), 0), (:pay(0, paid[0]), wait)]
  for (skipped, action) in moves { all += [(:transfer(skipped), 0), (action, 1)] }

  with_server(() => check_against_model(as_steps(all + steps)))
}

// Each family has paid part of its dues. Those payments then wander, and a family is warned between
// moves whenever it can be.
test "wherever a payment goes, it counts toward just the warnings that didn't allow for it" (
  moves: [(Skipped, Home, Home, DuesAction, Pause); 6],
) with scenarios {
  set_time_limit(120s)
  var all: List<(DuesAction, Pause)> = [(:pay(0, 1), 0), (:pay(1, 2), 2)]
  for (skipped, to, warned, action, pause) in moves {
    all += [(:warn(warned), 0), (:transfer_by_detour(skipped, to), 0), (action, Pause(pause % 3))]
  }

  with_server(() => check_against_model(as_steps(all)))
}

// Two amendments take effect around the turn of a month, while one family is under a warning and a
// newcomer is waiting.
test "an amendment changes only what it should, from its day on" (
  amendments: [(Edition, DaysAhead); 2],
  steps: Steps,
) with scenarios {
  set_time_limit(120s)
  var all = as_steps(List.filled(5, (DuesAction.pay(1, 1), Pause(5))))
  for (edition, days_ahead) in amendments { all.push((:bylaws(:amend(edition, days_ahead)), 1)) }
  all.push((:household(:move(4, 1, :child)), 0))
  all += as_steps([(:warn(0), 2), (:miss_turn(1), 3), (:miss_turn(1), 1)])
  with_server(() => check_against_model(all + steps))
}

// Everyone is partway through their wait, and the first family's warning is about to run out.
test "coverage follows each person as a household changes hands" (
  event: HouseholdAction,
  successor: Who,
  steps: HouseholdSteps,
) with scenarios {
  set_time_limit(120s)
  events: List<(HouseholdAction, Pause)> = [(event, 1), (:take_over(0, successor), 0)]
  changes = (events + steps).map(((action, pause)) => (Action.household(action), Pause(pause % 3)))
  with_server(() => check_against_model(as_steps([(:pay(1, 4), 2), (:warn(0), 0)]) + changes))
}

type LateMove = departure | opening | move(Home) | marriage(holder: Home)

// Returns the path and the body, and the household that they'd go to if it's one of the model's.
fn Trial.late_move(self, late: LateMove, who: Who, on: Str) -> (Text, Text, Home?) {
  id = @people[who]
  match late {
    :departure => ("/people/{id}/departure", body([("on", on)]), none)
    :opening => ("/memberships", opening(id, on), none)
    :move(home) => ("/people/{id}/moves", moving(@homes[home], "other", on), home)
    :marriage(home) => ("/marriages", wedding(@people[home], id, on), home)
  }
}

// The days that a minute gives as lapsed, as in "2027-03-20 through 2027-03-24".
fn days_named(minute: Str, today: Int) -> List<Int> {
  var days = List<Int>()
  for first in 0..=today {
    for last in first..=today {
      if not minute.contains("{date_after(first)} through {date_after(last)}") { continue }
      for day in first..=last { days.push(day) }
    }
  }

  days
}

// The first family lapses on day 6 and the second on day 8, unless the steps prevent it. The model
// can't live through a backdated move, so that comes last.
test "a backdated move needs a reason just when it leaves lapsed days, and its minute has them" (
  steps: [(DuesAction, Pause); 4],
  late: LateMove,
  who: Who,
  days_ago: DaysAgo,
) with scenarios {
  set_time_limit(120s)
  first_steps: List<(DuesAction, Pause)> = [(:pay(0, 1), 2), (:warn(0), 2), (:warn(1), 1)]
  with_server(() => {
    trial = live_through(as_steps(first_steps + steps))
    (chair, today) = (trial.chair, trial.society.today)
    on = max(today - days_ago, 0)
    (path, request, to) = trial.late_move(late, who, date_after(on))
    lapsed_days = trial.society.lapsed_days_away(who, to, on)

    var reply = chair.post(path, request)
    needed_reason = reply.contains("would_cover_the_past")
    if needed_reason { reply = chair.post(path, giving("told late", request)) }
    if reply.status() is 200 | 201 {
      expect needed_reason == not lapsed_days.is_empty()
      expect days_named(last_minute(chair, trial.people[who]), today) == lapsed_days
    } else {
      expect not needed_reason
      expect reply.text_at("error") is "not_in_a_household" | "already_married" | "bad_request"
    }
  })
}

test "a widow takes over a lapsed membership, remarries and closes it, as the model says"
    with scenarios {
  steps: List<(Action, Pause)> = [
    (:household(:die(0)), 0),
    (:household(:take_over(0, 3)), 0),
    (:household(:close(0)), 1),
    (:household(:take_over(0, 3)), 2),
    (:household(:marry(3, 4)), 2),
    (:dues(:pay_as_told(0)), 5),
    (:household(:move(2, 1, :child)), 5),
    (:household(:marry(2, 4)), 5),
    (:dues(:miss_turn(0)), 5),
    (:dues(:pay(0, 1)), 1),
    (:household(:close(0)), 1),  // on the day that April's dues would fall due
    (:dues(:warn(0)), 0),
  ]

  with_server(() => check_against_model(warned_opening() + steps))
}

type PayoutAge = Int where 0 <= it <= 6
data Claim { who: Who, days_ago: PayoutAge, has_reason: Bool }

type FuneralAction =
  | die(Who)
  | pay_out(Claim)
  | reverse_payout(Skipped)
  | dues(DuesAction)
  | other(Action)

type FuneralSteps = List<(FuneralAction, Pause)> where it.size <= 12

// It's sent without an amount and then with one, so that one or the other suits the bylaws.
fn Trial.pay_out(edit self, claimed: Claim) {
  Claim { who, days_ago, has_reason } = claimed
  on = max(@society.today - days_ago, 0)
  for amount in [none, some(40)] {
    var request = json.object().put("paid_to", "the family").put("on", date_after(on))
    if amount is some(given) { request = request.put("amount", given) }
    if has_reason { request = request.put("reason", "hardship") }
    reply = @chair.post("/people/{@people[who]}/benefit", request.finish())
    expect outcome(reply) == @society.pay_benefit(who, on, amount, has_reason)
    if reply.status() == 201 { @payouts.push(reply.text_at("id")) }
  }
}

fn Trial.record_funeral(edit self, action: FuneralAction) {
  match action {
    :die(who) => @record_household(:die(who))
    :pay_out(claimed) => @pay_out(claimed)
    :reverse_payout(skipped) => if skipped < @payouts.size {
      at = @payouts.size - 1 - skipped
      status = @chair.post("/benefits/{@payouts[at]}/reversal", `{"reason": "a mistake"}`).status()
      expect status == if @society.reverse_payout(at) { 200 } else { 409 }
    }
    :dues(recorded) => @record_dues(recorded)
    :other(recorded) => @record(recorded)
  }
}

// The model has no corrections, so nothing should ever flag a payout.
fn Trial.compare_payouts(self) {
  reply = @chair.get("/benefits")
  payouts = @society.payouts
  expected = List.filled_by(payouts.size, at => (payouts[at].on, at)).sorted()
  expect List.filled_by(reply.int_at("items.size"), at => reply.text_at("items.{at}.id"))
    == expected.map(((_, at)) => @payouts[at])
  expect not reply.contains(`"records_changed":true`)

  that_stand = payouts.filter(payout => payout.stands)
  expect reply.json_at("total_paid") == "{that_stand.sum(payout => payout.paid)}.00"
  expect reply.json_at("total_deducted") == "{that_stand.sum(payout => payout.deducted)}.00"
}

// Everyone's wait ends as the first family is warned. Up to three people then die, and are paid
// for, around the days on which it lapses and an amendment takes effect.
test "benefits and their deductions agree with the model" (
  amendment: (Edition, DaysAhead),
  deaths: [(Who, Pause); 3],
  claims: [(PayoutAge, Bool, Pause); 3],
  steps: FuneralSteps,
) with scenarios {
  set_time_limit(120s)
  var all: List<(FuneralAction, Pause)> = [
    (:dues(:miss_turn(0)), 5),
    (:other(:bylaws(:amend(amendment.0, amendment.1))), 1),
    (:dues(:warn(0)), 0),
  ]

  for (who, pause) in deaths { all.push((:die(who), Pause(pause % 3))) }
  for at, (days_ago, has_reason, pause) in claims {
    all.push((:pay_out(Claim { who: deaths[at].0, days_ago, has_reason }), Pause(pause % 3)))
  }

  with_server(() => {
    var trial = Trial()
    for (action, pause) in all + steps {
      trial.record_funeral(action)
      trial.compare_standings()
      expect unpaid_deaths(trial.chair) == trial.society.unpaid()
      trial.pass_days(pause)
    }

    trial.compare_payouts()
    trial.compare_days()
  })
}

// Everything is shared among officers, so what this checks is that nobody else gets in.
fn set_up_officers(name: Str) -> Customer {
  chair = log_in("abebe")
  passwords = body([("old_password", "{name} password"), ("new_password", "{name} new password")])
  officer = as_user(name).with_login(appoint(chair, name).0.post("/password", passwords))
  (former, former_id) = appoint(chair, "former{name}")
  _ = chair.delete("/officers/{former_id}")
  _ = log_in("abebe").post("/logout", "")
  Parish { bekeles, dawits, bekele, tsehay, almaz, .. } = enroll_parish(officer, "2026-01-01")
  path = "/memberships/{bekeles.id}"
  amendment = bylaws_from(if name == access_test.names[0] { "2030-01-01" } else { "2031-01-01" })
  benefits =
    Relation.all.map(it => json.object().put("relation", it.name).put("amount", 50).finish())
  options = `{"newborns_wait": false, "due_day": 5, "reinstatement_days": 3, `
    + "\"benefits\": [{benefits.join(",")}], \"deducts_arrears\": false, \"effective_on\""
  _ = officer.post("/bylaws", amendment.replace(`{"effective_on"`, options))
  _ = officer.post(bekeles.assign_turn("2027-01-10"), `{"outcome": "missed"}`)
  _ = bekeles.assign_turn("2027-02-10")
  bekeles.reverse_credit(bekeles.pay(20))
  _ = bekeles.pay(20, "2027-01-01")
  _ = officer.post("{path}/credits/{bekeles.pay(20)}/transfer", body([
    ("membership_id", dawits.id),
    ("reason", "wrong account"),
  ]))
  _ = officer.post(
    "{path}/warnings/{bekeles.try_to_warn().text_at("id")}/withdrawal",
    `{"reason": "no answer"}`,
  )
  _ = bekeles.warn()
  _ = bekeles.grant(tsehay, "2027-01-01", "2029-01-01")
  yonas = add_person(officer, "Yonas", "2003-01-01")
  _ = officer.post(
    "/people/{yonas}/moves",
    giving("told late", moving(dawits.id, "child", "2026-06-01")),
  )
  _ = officer.post("/marriages", wedding(almaz, yonas, "2027-01-10"))
  _ = officer.post("/people/{yonas}/departure", `{"on": "2027-02-20", "reason": "told late"}`)
  _ = officer.post(
    "/people/{add_person(officer, "Tesfaye", "1930-01-01")}/death",
    `{"on": "2027-02-20"}`,
  )
  _ = bekeles.take_over(tsehay, "2027-02-01")
  stays = officer.get("/people/{yonas}").json_at("stays")
  corrected =
    `"name": "Jonas", "born_on": "2003-01-01", "phone": "555-0103", "died_on": "2027-02-25"`
  _ = officer.put("/people/{yonas}", giving("misheard", "\{{corrected}, \"stays\": {stays}}"))
  _ = officer.post("/people/{bekele}/death", `{"on": "2027-02-20"}`)
  benefit = "/people/{bekele}/benefit"
  payout = `{"paid_to": "Tsehay", "on": "2027-02-22", "amount": 100, "reason": "agreed"}`
  mistaken = officer.post(benefit, payout).text_at("id")
  _ = officer.post("/benefits/{mistaken}/reversal", `{"reason": "a mistake"}`)
  _ = officer.post(benefit, payout)
  Customer {
    people: [chair, officer],
    refused: [(officer, "POST DELETE /officers/*"), (former, "/* except /login /join /healthz")],
  }
}

fn with_society(scene: fn()) {
  with_server(() => {
    deducting = first_bylaws.replace(`"covers"`, `"deducts_arrears": true, "covers"`)
    expect log_in("abebe").post("/bylaws", deducting).status() == 201
    scene()
  })
}

test "only officers can use the routes" with scenarios {
  set_time_limit(5m)
  access_test.run(with_society, set_up_officers, [:shared("/*")])
}

// This sends thousands of generated requests, and fails if one breaks a rule in state.stet, causes
// a panic or gets a 500.
test "no sequence of requests breaks a rule" (seed: request_search.Seed) with scenarios {
  set_time_limit(5m)
  request_search.run(with_society, seed, set_up_officers)
}
