// These tests break each rule in `State.rules` on purpose. The routes never do, so nothing else
// would notice if a rule were weakened or removed. Each names the rule that has to refuse an edit,
// since another might refuse it too.
import tzdata
import ./rules/bylaws { Benefit, Relation }
import ./rules/ledger { CreditKind }
import ./rules/lives { Refusal }
import ./rules/samples { sample_bylaws }

// The parish is ten hours behind UTC, so every change below is made on a day that UTC has left.
with settings.Given = settings.give(tzdata.load("Pacific/Honolulu") else panic("no such zone"))

const today = Day(100)
const now = Moment.epoch() + 24h * 101

const everyone: List<Text> = ["home", "empty", "other", "new", "bekele", "almaz"]

fn add_minute(
  edit state: State,
  recorded_on: Day = today,
  about: [Text] = everyone,
  text: Str = "bekele at home",
) {
  minute = Minute { recorded_on, officer: "abebe", about, text }
  state.minutes.insert("{state.minutes.size()}", minute)
}

fn put_person(edit state: State, id: Str, membership_id: Str, relation: Relation, since: Day) {
  var life = Life(Day(0))
  life.move(since, membership_id, relation)
  state.people.put(id, Person { name: id, phone: none, life })
}

fn bylaws_from(effective_on: Day) -> Bylaws { Bylaws { ..sample_bylaws(), effective_on } }

fn add_bylaws(edit state: State, effective_on: Day) {
  state.bylaws.insert(Int(effective_on), bylaws_from(effective_on))
}

fn home() -> Membership {
  Membership { name: "home", opened_on: Day(10), dues_from: Day(10) }
}

fn receipt(amount: Amount, reversed_on: Day? = none, on: Day = Day(10)) -> Receipt {
  Receipt { credit: Credit { kind: :payment, on, amount, reversed_on }, note: none }
}

// Two months' dues are late today, and a third's are in their grace. One month's are paid.
fn terms(given_on: Day = today) -> WarningTerms {
  WarningTerms { given_on, warning_days: 14, reinstatement_days: 0, total_late: 40 }
}

fn add_warning(edit state: State, terms: WarningTerms, id: Str = "new", asked_for: Money = 20) {
  state.warnings.put(("home", id), SavedWarning { terms, asked_for, how: "by phone" })
}

fn ruling(last_day: Day, first_day: Day = Day(10)) -> Ruling {
  exception = Exception { person_id: none, first_day, last_day, waives: [:lapse] }
  Ruling { exception, reason: "hardship", officer: "abebe", recorded_on: Day(10) }
}

fn missed_turn(due_on: Day) -> Turn {
  Turn { on: Day(10), duty: "cooking", outcome: :missed, fine: Fine { due_on, amount: 15 } }
}

// Versions of the bylaws that take effect on these days, and three memberships with nobody in them.
// Every test starts from this.
fn society(effective_days: [Day] = [Day(0)]) -> State {
  var state = State {}
  for effective_on in effective_days { add_bylaws(edit state, effective_on) }
  for id in ["home", "empty", "other"] { state.memberships.insert(id, home()) }
  state
}

// Bekele holds "home", which has rows of most kinds. It lapses today, unless it was warned earlier
// than the usual `warned_on`.
fn lapsing(warned_on: Day = today - 15) -> State {
  var state = society([Day(0), today, today + 1, today + 30])
  state.memberships.insert("closed", Membership { ..home(), closed_on: Day(20) })
  put_person(edit state, "bekele", "home", :holder, Day(10))
  state.receipts.insert(("home", "good"), receipt(20))
  state.receipts.insert(("home", "bounced"), receipt(20, Day(11)))
  state.turns.insert(("home", "past"), Turn { on: Day(10), duty: "cooking", outcome: :served })
  state.rulings.insert(("home", "running"), ruling(today + 99))
  state.rulings.insert(("home", "near"), ruling(today + 99, first_day: today + 14))
  state.rulings.insert(("home", "distant"), ruling(today + 99, first_day: today + 15))
  add_warning(edit state, terms(warned_on), "has run")
  add_warning(edit state, terms(today - 14), "last chance")
  add_minute(edit state)
  state
}

// The first rule that refuses this edit, or none if it's allowed. A rule goes by its name, unless
// it has a message for the officer.
fn broken_rule(
  before: State,
  make_edit: fn(edit State),
  user_id: Str = "abebe",
  is_minuted: Bool = true,
) -> Text? {
  var after = copy before, tx = saved_state.fake_tx(user_id, now)
  if is_minuted { add_minute(edit after) }
  make_edit(edit after)
  saved_state.run_rules(before, after, edit tx)
  (tx.broken_rule?.text()).map(line => copy Str(line))
}

// What `broken_rule` gives for an edit that only `rule` could refuse.
fn unless(is_allowed: Bool, rule: Str) -> Text? {
  if is_allowed { none } else { rule }
}

test "a version of the bylaws is never edited" {
  rule = "a version of the bylaws is never edited"
  on = each(Day(0), today + 30)
  expect broken_rule(lapsing(), state => state.bylaws.put(Int(on), Bylaws {
    ..bylaws_from(on),
    grace_days: 0,
  })) == rule
}

const sudden_amendment =
  "an amendment waits out a warning period, and is withdrawn only before it takes effect"

test "an amendment waits out a warning period, and is withdrawn only before it takes effect" {
  expect broken_rule(lapsing(), state => add_bylaws(edit state, today + 15)) is none
  expect broken_rule(lapsing(), state => add_bylaws(edit state, each(today - 1, today + 14)))
    == sudden_amendment
  expect broken_rule(
    lapsing(),
    state => state.bylaws.insert(Int(today + 15), bylaws_from(today - 1)),
  ) == sudden_amendment
  expect broken_rule(lapsing(), state => state.bylaws.remove(Int(today + 1))) is none
  expect broken_rule(lapsing(), state => state.bylaws.remove(Int(today))) == sudden_amendment
}

type DaysOff = Int where -3 <= it <= 3

test "a version has taken effect if anything was recorded on its day or later, in any order" (
  recorded: [DaysOff; 3],
  starts: DaysOff,
) {
  effective_on = today + Day(starts)
  var before = society([Day(0), effective_on])
  for days in recorded { add_minute(edit before, today + Day(days)) }

  expect broken_rule(before, state => state.bylaws.remove(Int(effective_on)))
    == unless(starts > 0 and recorded.all(days => days < starts), sudden_amendment)
}

test "a society with a membership never loses its last bylaws" {
  var before = society([today + 1])
  has_membership = each(true, false)
  if not has_membership { before.memberships.clear() }
  broken = broken_rule(before, state => {
    state.bylaws.remove(Int(today + 1))
    add_minute(edit state, about: [])
  }, is_minuted: false)

  rule = "a society with a membership never loses its last bylaws"
  expect broken == unless(not has_membership, rule)
}

test "a society that has lost its bylaws can enter them again" {
  expect broken_rule(society([]), state => add_bylaws(edit state, Day(0))) is none
}

const altered_membership = "a membership is never removed, redated or reopened"

test "a membership is never removed, redated or reopened" {
  expect broken_rule(lapsing(), state => state.memberships.put("empty", Membership {
    ..home(),
    closed_on: today,
  })) is none

  expect broken_rule(lapsing(), state => state.memberships.remove("empty")) == altered_membership
  redated =
    each(Membership { ..home(), opened_on: Day(9) }, Membership { ..home(), dues_from: Day(11) })
  expect broken_rule(lapsing(), state => state.memberships.put("empty", redated))
    == altered_membership
  expect broken_rule(lapsing(), state => state.memberships.put("closed", home()))
    == altered_membership
}

test "a household exists only while its membership does" {
  rule = "Someone would be in a household before its membership opened, or after it closed."
  expect broken_rule(lapsing(), state => put_person(edit state, "almaz", "home", :child, Day(9)))
    == rule
  expect broken_rule(
    lapsing(),
    state => put_person(edit state, "almaz", "nowhere", :child, Day(10)),
  ) == rule
  expect broken_rule(lapsing(), state => state.memberships.remove("home")) == altered_membership
  closed = Membership { ..home(), closed_on: Day(20) }
  expect broken_rule(lapsing(), state => state.memberships.put("home", closed)) == rule
}

test "a membership has one holder at a time" {
  rule = "A membership would have two holders on one day. A holder is one through the day of their death."
  expect broken_rule(lapsing(), state => put_person(edit state, "almaz", "home", :holder, Day(20)))
    == rule
}

const altered_payment = "a payment can be reversed or moved once, and never edited or removed"

test "a payment can be reversed or moved once, and never edited or removed" {
  expect broken_rule(lapsing(), state => state.receipts.put(("home", "good"), receipt(20, today)))
    is none
  expect broken_rule(lapsing(), state => state.receipts.put(("home", "good"), receipt(19)))
    == altered_payment
  expect broken_rule(
    lapsing(),
    state => state.receipts.put(("home", "bounced"), receipt(20, today)),
  ) == altered_payment
  expect broken_rule(lapsing(), state => state.receipts.remove(("home", "good"))) == altered_payment
}

const from: RowKey = ("home", "good")
const to: RowKey = ("empty", "moved")

fn give_up(edit state: State, key: RowKey = from, moved_to: RowKey = to) {
  _ = state.receipts.update(key, it => { it.moved_to = moved_to })
}

fn take_in(
  edit state: State,
  moved: Receipt = receipt(20),
  key: RowKey = to,
  moved_from: RowKey = from,
) {
  state.receipts.put(key, Receipt { ..moved, moved_from })
}

fn move_payment(edit state: State) {
  give_up(edit state)
  take_in(edit state)
}

// Its one payment met a warning on the day that it was given.
fn paid_in_time(warned_on: Day = today - 20) -> State {
  var state = society()
  add_warning(edit state, terms(warned_on), "first")
  state.receipts.insert(from, receipt(20))
  state
}

fn reprieve(edit state: State, cleared_on: Day = today - 20, warning_id: Str = "first") {
  state.reprieves.put(("home", warning_id), Reprieve { cleared_on })
}

fn moved_away() -> State {
  var state = paid_in_time()
  move_payment(edit state)
  reprieve(edit state)
  state
}

const partial_move =
  "a payment that's moved leaves one family and reaches one other, with its amount and date"

test "a payment that's moved leaves one family and reaches one other" {
  expect broken_rule(lapsing(), move_payment) is none
  expect broken_rule(lapsing(), state => give_up(edit state)) == partial_move
  expect broken_rule(lapsing(), state => take_in(edit state)) == partial_move
  expect broken_rule(lapsing(), state => {
    move_payment(edit state)
    take_in(edit state, key: ("empty", "twice"))
  }) == partial_move

  expect broken_rule(lapsing(), state => {
    give_up(edit state, moved_to: ("home", "moved"))
    take_in(edit state, key: ("home", "moved"))
  }) == partial_move

  expect broken_rule(moved_away(), state => take_in(edit state, key: ("other", "again")))
    == partial_move
}

test "a payment that's moved keeps its amount, date and note" {
  edited = each(receipt(19), receipt(20, on: Day(11)), Receipt { ..receipt(20), note: "new" })
  expect broken_rule(lapsing(), state => {
    give_up(edit state)
    take_in(edit state, edited)
  }) == partial_move
}

test "only a payment that stands is moved, and it's left as it is from then on" {
  var before = paid_in_time(), credit = receipt(20)
  credit.credit.kind = each(CreditKind.waiver, :deduction)
  before.receipts.put(from, credit)
  expect broken_rule(before, state => {
    give_up(edit state)
    take_in(edit state, credit)
  }) == partial_move

  expect broken_rule(lapsing(), state => give_up(edit state, ("home", "bounced")))
    == altered_payment
  for edited in [
    receipt(20),
    Receipt { ..receipt(20), moved_to: ("other", "again") },
    Receipt { ..receipt(20, today), moved_to: to },
  ] {
    expect broken_rule(moved_away(), state => state.receipts.put(from, edited)) == altered_payment
  }

  expect broken_rule(moved_away(), state => state.receipts.put(to, receipt(20, today)))
    == altered_payment
}

test "a payment that's moved back names just the warnings that it was there for" {
  // It was at home from 2 to 4 and from 6 to 8. The odd ids are warnings.
  keys: List<RowKey> = [("home", "2"), ("other", "4"), ("home", "6"), ("empty", "8")]
  var before = society()
  for id in ["1", "3", "5", "7", "9"] { add_warning(edit before, terms(), id) }
  for at, key in keys {
    (moved_from, moved_to) = (keys.get(at - 1), keys.get(at + 1))
    before.receipts.insert(key, Receipt { ..receipt(5), moved_from, moved_to })
  }

  named = each("3 7", "", "7", "3 5 7")
  var moved = receipt(5)
  moved.credit.allowed_for_by = named.words().map(id => Text(id))
  expect broken_rule(before, state => {
    give_up(edit state, keys[3], ("home", "back"))
    take_in(edit state, moved, ("home", "back"), keys[3])
  }) == unless(named == "3 7", partial_move)
}

test "a credit that wasn't moved in counts toward every earlier warning" {
  rule = "a credit that wasn't moved in counts toward every earlier warning"
  var paid = receipt(20, on: today)
  paid.credit.allowed_for_by = ["last chance"]
  expect broken_rule(lapsing(), state => state.receipts.insert(("home", "new"), paid)) == rule
}

test "a move puts no day that has come into a lapse" {
  // This payment came too late to meet the warning, and paid off its lapse.
  var paid_late = paid_in_time()
  payment = receipt(40, on: today - 2)
  paid_late.receipts.put(from, payment)
  expect broken_rule(paid_late, state => {
    give_up(edit state)
    take_in(edit state, payment)
  }) == changed_lapse
}

test "a warning that was met on an earlier day stays met when a payment is moved" {
  rule = "a warning that was met on an earlier day stays met when a payment is moved"
  var met_today = paid_in_time(today)
  expect broken_rule(met_today, move_payment) is none
  add_minute(edit met_today, today + 1)
  expect broken_rule(met_today, move_payment) == rule

  met_on = each(today - 1, today - 14, today - 20)
  expect broken_rule(paid_in_time(met_on), move_payment) == rule
  expect broken_rule(paid_in_time(met_on), state => {
    move_payment(edit state)
    reprieve(edit state, met_on)
  }) is none
}

test "a reprieve comes with a move, and keeps a warning cleared on the day that it was" {
  rule = "a reprieve comes with a move, and keeps a warning cleared on the day that it was"
  (on, id, is_moved) = (each(today - 20, today - 19), each("first", "unknown"), each(false, true))
  expect broken_rule(paid_in_time(), state => {
    if is_moved { move_payment(edit state) }
    reprieve(edit state, on, id)
  }) == unless(is_moved and (on, id) == (today - 20, "first"), rule)

  expect broken_rule(moved_away(), state => state.reprieves.remove(("home", "first"))) == rule
}

test "a payment is never dated ahead" {
  rule = "a payment is never dated ahead"
  on = each(today - 1, today, today + 1)
  expect broken_rule(lapsing(), state => state.receipts.insert(("home", "new"), receipt(1, on: on)))
    == unless(on <= today, rule)
}

test "a reversal is dated the day that it's recorded" {
  rule = "a reversal is dated the day that it's recorded"
  (id, on) = (each("good", "new"), each(today - 1, today, today + 1))
  reversed = receipt(if id == "good" { 20 } else { 1 }, reversed_on: on)
  expect broken_rule(lapsing(), state => state.receipts.put(("home", id), reversed))
    == unless(on == today, rule)
}

test "a turn's outcome is final" {
  rule = "a turn's outcome is final"
  expect broken_rule(lapsing(), state => state.turns.remove(("home", "past"))) == rule
}

test "a fine falls due on the day that it's recorded" {
  rule = "a fine falls due on the day that it's recorded"
  on = each(today - 1, today, today + 1)
  expect broken_rule(lapsing(), state => state.turns.insert(("home", "new"), missed_turn(on)))
    == unless(on == today, rule)
}

test "a warning has the date and the terms of the day that it's recorded" {
  rule = "a warning has the date and the terms of the day that it's recorded"
  expect broken_rule(lapsing(), state => add_warning(edit state, terms())) is none
  expect broken_rule(lapsing(), state => add_warning(edit state, terms(each(today - 1, today + 1))))
    == rule
  expect broken_rule(lapsing(), state => add_warning(edit state, WarningTerms {
    ..terms(),
    warning_days: 13,
  })) == rule

  expect broken_rule(lapsing(), state => add_warning(edit state, WarningTerms {
    ..terms(),
    reinstatement_days: 1,
  })) == rule

  expect broken_rule(lapsing(), state => add_warning(edit state, terms(), "last chance")) == rule
}

test "a warning asks for the arrears of its day" {
  rule = "a warning asks for the arrears of its day"
  expect broken_rule(
    lapsing(),
    state => add_warning(edit state, terms(), asked_for: each(19.99, 20.01, 40)),
  ) == rule
  expect broken_rule(lapsing(), state => add_warning(edit state, WarningTerms {
    ..terms(),
    total_late: 60,
  })) == rule

  expect broken_rule(lapsing(), state => {
    state.receipts.insert(("home", "in full"), receipt(20, on: today))
    add_warning(edit state, terms(), asked_for: 0)
  }) == rule

  saved = SavedWarning { terms: terms(), asked_for: 20, how: "by phone" }
  expect broken_rule(lapsing(), state => state.warnings.insert(("nowhere", "new"), saved)) == rule
}

test "a warning is dated no earlier than the family's credits and warnings" {
  (on, id) = (each(today, today + 1), each("home", "empty"))
  var before = society()
  if each(false, true) {
    before.receipts.insert((id, "earlier"), receipt(20, on: on))
  } else {
    before.warnings.insert((id, "earlier"), SavedWarning {
      terms: terms(on),
      asked_for: 40,
      how: "",
    })
  }

  asked_for = before.ledger("home", home(), today).arrears(today)
  rule = "a warning is dated no earlier than the family's credits and warnings"
  expect broken_rule(before, state => add_warning(edit state, terms(), asked_for: asked_for))
    == unless(on <= today or id != "home", rule)
}

// The stored payments and warnings all have ids from "bounced" to "last chance".
test "payments and warnings have ids in the order that they were recorded" {
  rule = "payments and warnings have ids in the order that they were recorded"
  id = each("earlier", "later")
  expect broken_rule(lapsing(), state => state.receipts.insert(("home", id), receipt(1, on: today)))
    == unless(id == "later", rule)
  expect broken_rule(lapsing(), state => add_warning(edit state, terms(), id))
    == unless(id == "later", rule)
  expect broken_rule(
    lapsing(),
    state => state.receipts.insert(("empty", id), receipt(1, on: today)),
  ) is none
}

test "a warning is withdrawn only before it runs out" {
  rule = "a warning is withdrawn only before it runs out"
  expect broken_rule(lapsing(), state => state.warnings.remove(("home", "last chance"))) is none
  expect broken_rule(lapsing(), state => state.warnings.remove(("home", "has run"))) == rule
}

const unexcepted_payment =
  "a payment leaves past days lapsed, unless it comes with an exception for them"

test "a payment leaves past days lapsed" {
  expect broken_rule(
    lapsing(),
    state => state.receipts.insert(("home", "new"), receipt(20, on: today)),
  ) is none
  expect broken_rule(
    lapsing(),
    state => state.receipts.insert(("home", "new"), receipt(10, on: today - 1)),
  ) is none
  expect broken_rule(
    lapsing(),
    state => state.receipts.insert(("home", "new"), receipt(20, on: today - 1)),
  ) == unexcepted_payment
}

test "only a new exception for just those days lets a payment take them out of a lapse" {
  (fault, home_id) =
    (each("none", "early", "long", "personal", "waiting", "waiver"), each("home", "empty"))
  var excepted = ruling(today, first_day: today), paid = receipt(20, on: today - 1)
  match fault {
    "early" => excepted.exception.first_day = today - 1
    "long" => excepted.exception.last_day = today + 1
    "personal" => excepted.exception.person_id = "bekele"
    "waiting" => excepted.exception.waives = [:waiting]
    "waiver" => paid.credit.kind = :waiver
    else => {}
  }

  expect broken_rule(lapsing(), state => {
    state.receipts.insert(("home", "new"), paid)
    state.rulings.insert((home_id, "new"), excepted)
  }) == unless(fault == "none" and home_id == "home", unexcepted_payment)
}

const changed_lapse = "days that have come stay lapsed, or not, as they were"

test "days that have come stay lapsed, or not, as they were" {
  // Either of these payments would be allowed by itself.
  expect broken_rule(lapsing(), state => {
    for id in ["new", "newer"] {
      state.receipts.insert(("home", id), receipt(10, on: today - 1))
    }
  }) == changed_lapse
}

test "credits that lift a day only together have to be payments, and come with an exception" {
  kind = each(CreditKind.all)
  expect broken_rule(lapsing(), state => {
    var paid = receipt(10, on: today - 1)
    paid.credit.kind = kind
    for id in ["new", "newer"] { state.receipts.insert(("home", id), paid) }
    state.rulings.insert(("home", "new"), ruling(today, first_day: today))
  })
    == match kind {
      :payment => none
      :waiver => some(changed_lapse)
      :deduction => some(stray_deduction)  // It counts as a payment, but these have no payout.
    }
}

const left_a_lapse = "nobody is taken out of a lapsed household for a past day, unless they had died or there's a reason"

// Bekele's household has been lapsed for the two days before today.
fn lapsed() -> State { lapsing(warned_on: today - 17) }

fn edit_bekele(edit state: State, change: fn(edit Life) fails Refusal) {
  var bekele = state.people.get("bekele") else panic("he's in the records")
  change(edit bekele.life) catch _ { panic("his life can't be changed so") }
  state.people.put("bekele", bekele)
}

test "nobody is taken out of a lapsed household for a past day, unless they had died" {
  on = each(Day(10), today - 2, today - 1, today)
  expect broken_rule(lapsed(), state => edit_bekele(edit state, life => life.leave(on)))
    == unless(on == today, left_a_lapse)
  expect broken_rule(
    lapsed(),
    state => edit_bekele(edit state, life => life.move(on, "empty", :holder)),
  ) == unless(on == today, left_a_lapse)
  expect broken_rule(
    lapsed(),
    state => edit_bekele(edit state, life => life.move(on, "home", :spouse)),
  ) is none
  expect broken_rule(lapsed(), state => edit_bekele(edit state, life => life.die(on))) is none
  expect broken_rule(lapsed(), state => state.people.remove("bekele")) == left_a_lapse
  expect broken_rule(lapsed(), state => edit_bekele(edit state, life => {
    life.leave(today - 2)
    life.die(today - 2)
  })) == left_a_lapse
}

test "a reason for that has to be in the text of one of that household's new minutes" {
  (about, text) = (each("home", "empty"), each("He left home: told late", "He left home."))
  reason: Text? = each(none, some(Text("told late")))
  expect broken_rule(lapsed(), state => {
    edit_bekele(edit state, life => life.leave(today - 1))
    minute = Minute { recorded_on: today, officer: "abebe", about: [about], text, reason }
    state.minutes.insert("new", minute)
  }) == unless(about == "home" and text.ends_with("told late") and reason is not none, left_a_lapse)
}

test "an exception that's ended early runs on for a warning period" {
  rule = "an exception that's ended early runs on for a warning period"
  expect broken_rule(lapsing(), state => state.rulings.put(("home", "running"), ruling(today + 14)))
    is none
  expect broken_rule(lapsing(), state => state.rulings.put(("home", "running"), ruling(today + 13)))
    == rule
  expect broken_rule(
    lapsing(),
    state => state.rulings.put(("home", "running"), ruling(today + 14, Day(11))),
  ) == rule
  expect broken_rule(lapsing(), state => state.rulings.remove(("home", each("running", "near"))))
    == rule
  expect broken_rule(lapsing(), state => state.rulings.remove(("home", "distant"))) is none
}

test "the minutes are never altered" {
  rule = "the minutes are never altered"
  expect broken_rule(lapsing(), state => state.minutes.remove("0")) == rule
  expect broken_rule(lapsing(), state => {
    _ = state.minutes.update("0", minute => { minute.text = "?" })
  }) == rule
}

test "a minute is dated the day that it's recorded" {
  rule = "a minute is dated the day that it's recorded"
  on = each(today - 1, today, today + 1)
  expect broken_rule(lapsing(), state => add_minute(edit state, on)) == unless(on == today, rule)
}

test "a minute about people or memberships names one of them" {
  rule = "a minute about people or memberships names one of them"
  expect broken_rule(lapsing(), state => add_minute(edit state, about: [], text: "Adopted bylaws"))
    is none
  text = each("home paid", "bekele paid", "Somebody paid")
  expect broken_rule(
    lapsing(),
    state => add_minute(edit state, about: ["home", "bekele"], text: text),
  ) == unless(text != "Somebody paid", rule)
  expect broken_rule(lapsing(), state => add_minute(edit state, about: ["home"], text: text))
    == unless(text == "home paid", rule)
}

const unminuted = "every change is an officer's, and is in the minutes"

fn change_table(edit state: State, table_name: Str) {
  match table_name {
    "bylaws" => add_bylaws(edit state, today + 15)
    "people" => put_person(edit state, "almaz", "home", :child, Day(10))
    "memberships" => state.memberships.insert("new", home())
    "receipts" => state.receipts.insert(("home", "new"), receipt(20, on: today))
    "turns" => state.turns.insert(("home", "new"), Turn { on: Day(20), duty: "cooking" })
    "warnings" => add_warning(edit state, terms())
    "rulings" => state.rulings.insert(("home", "new"), ruling(Day(0)))
    else => panic("no such table")
  }
}

test "every change is an officer's, and is in the minutes" {
  name = each("bylaws", "people", "memberships", "receipts", "turns", "warnings", "rulings")
  expect broken_rule(lapsing(), state => change_table(edit state, name)) is none
  expect broken_rule(lapsing(), state => change_table(edit state, name), is_minuted: false)
    == unminuted
  expect broken_rule(lapsing(), state => change_table(edit state, name), user_id: "") == unminuted
}

const left_out_of_minutes =
  "a change is in the minutes of each person and membership that it concerns"

// Whether an edit needs a minute about each of `concerned`, and about nobody else.
fn concerns(concerned: [Text], make_edit: fn(edit State)) -> Bool {
  everyone.all(left_out => {
    broken = broken_rule(lapsing(), state => {
      make_edit(edit state)
      add_minute(edit state, about: everyone.filter(id => id != left_out))
    }, is_minuted: false)

    broken == unless(not concerned.has(left_out), left_out_of_minutes)
  })
}

test "a change is in the minutes of each person and membership that it concerns" {
  for name in ["receipts", "turns", "warnings", "rulings"] {
    expect concerns(["home"], state => change_table(edit state, name))
  }

  expect concerns([], state => change_table(edit state, "bylaws"))
  expect concerns(["new"], state => change_table(edit state, "memberships"))
  expect concerns(["almaz", "home"], state => change_table(edit state, "people"))
  expect concerns(
    ["bekele", "home", "empty"],
    state => put_person(edit state, "bekele", "empty", :holder, Day(10)),
  )
  expect concerns(["bekele"], state => {
    _ = state.people.update("bekele", person => { person.phone = "0911" })
  })

  var personal = ruling(today)
  personal.exception.person_id = "bekele"
  expect concerns(["bekele", "home"], state => state.rulings.insert(("home", "new"), personal))
}

// Bekele died on day 90, when two months' dues were late. The bylaws set a benefit for him, and
// none for his daughter Almaz, who died with him.
fn bereaved() -> State {
  var state = society()
  benefits = [Benefit { relation: :holder, amount: 100 }]
  version = Bylaws { ..bylaws_from(Day(0)), waiting_days: 10, benefits, deducts_arrears: true }
  state.bylaws.put(0, version)
  for (id, relation) in [("bekele", Relation.holder), ("almaz", :child)] {
    var life = Life(Day(0))
    life.move(Day(10), "home", relation)
    life.die(Day(90))
    state.people.put(id, Person { name: id, phone: none, life })
  }

  state
}

fn fair_payout(state: State, id: Str = "bekele", benefit: Amount = 100, on: Day = today) -> Payout {
  (death, status) = state.covered_death(id, today) else panic("they were covered")
  Payout {
    person_id: id,
    death,
    status,
    summary: "They were covered.",
    reasons: [],
    sums: state.sums_for(death, benefit, on),
    paid_to: "Tsehay",
    on,
    reason: none,
    officer: "abebe",
  }
}

fn put_payout(edit state: State, payout: Payout, id: Str = "paid") {
  state.payouts.put(id, payout)
  if payout.deduction() is some(credit) {
    state.receipts.put((payout.death.membership_id, id), Receipt { credit, note: none })
  }
}

// Bekele's benefit has been paid.
fn paid_out(reversed_on: Day? = none) -> State {
  var state = bereaved()
  put_payout(edit state, Payout { ..fair_payout(state), reversed_on })
  state
}

test "a payout never changes, except to be reversed once" {
  rule = "a payout never changes, except to be reversed once"
  reversed = Payout { ..fair_payout(bereaved()), reversed_on: today }
  expect broken_rule(paid_out(), state => put_payout(edit state, reversed)) is none

  edited = each(
    Payout { ..reversed, paid_to: "Almaz" },
    Payout { ..reversed, reversed_on: none, summary: "" },
    Payout { ..reversed, reversed_on: today - 1 },
  )

  expect broken_rule(paid_out(), state => state.payouts.put("paid", edited)) == rule
  expect broken_rule(paid_out(), state => state.payouts.remove("paid")) == rule
  again = Payout { ..reversed, reversed_on: each(none, some(today)) }
  expect broken_rule(paid_out(today - 1), state => state.payouts.put("paid", again)) == rule
}

test "a death never has two payouts that stand" {
  rule = "a death never has two payouts that stand"
  pay_again = each(false, true)
  before = paid_out(if pay_again { today } else { none })
  expect broken_rule(before, state => put_payout(edit state, fair_payout(before), "second"))
    == unless(pay_again, rule)
}

test "a payout is for a covered death, and is dated from then through today" {
  rule = "a payout is for a covered death, and is dated from then through today"
  fair = fair_payout(bereaved())
  expect broken_rule(bereaved(), state => put_payout(edit state, Payout {
    ..fair,
    on: each(Day(90), today),
  })) is none

  for unfair in [
    Payout { ..fair, on: Day(89) },
    Payout { ..fair, person_id: "nobody" },
    Payout { ..fair, status: :covered_by_exception },
    Payout { ..fair, death: Death { ..fair.death, died_on: Day(91) } },
    Payout { ..fair, death: Death { ..fair.death, membership_id: "empty" } },
    Payout { ..fair, death: Death { ..fair.death, relation: :spouse } },
  ] {
    expect broken_rule(bereaved(), state => put_payout(edit state, unfair)) == rule
  }

  ahead = Payout { ..fair, on: today + 1 }
  expect broken_rule(bereaved(), state => state.payouts.put("paid", ahead)) == rule

  var waiting = bereaved()
  _ = waiting.bylaws.update(0, version => { version.waiting_days = 81 })
  expect broken_rule(waiting, state => put_payout(edit state, fair)) == rule
}

test "a payout's sums follow the bylaws of the day of death" {
  rule = "a payout's sums follow the bylaws of the day of death"
  expect broken_rule(bereaved(), state => put_payout(edit state, Payout {
    ..fair_payout(bereaved(), benefit: 101),
    reason: "agreed",
  })) == rule

  expect broken_rule(bereaved(), state => put_payout(edit state, Payout {
    ..fair_payout(bereaved()),
    sums: fair_payout(paid_out()).sums,
  })) == rule

  unset = fair_payout(bereaved(), "almaz")
  expect broken_rule(bereaved(), state => put_payout(edit state, unset)) == rule
  expect broken_rule(bereaved(), state => put_payout(edit state, Payout {
    ..unset,
    reason: "agreed",
  })) is none
}

const stray_deduction = "a deduction is credited once, for as long as its payout stands"

test "a deduction is credited once, for as long as its payout stands" {
  fair = fair_payout(bereaved())
  credited = Receipt { credit: fair.deduction() else panic("there were arrears"), note: none }
  expect broken_rule(bereaved(), state => state.payouts.put("paid", fair)) == stray_deduction
  expect broken_rule(bereaved(), state => {
    state.payouts.put("paid", fair)
    state.receipts.put(("home", "paid"), Receipt {
      ..credited,
      credit: Credit { ..credited.credit, amount: 39 },
    })
  }) == stray_deduction

  key = each(("home", "twice"), ("empty", "paid"))
  expect broken_rule(paid_out(), state => state.receipts.put(key, credited)) == stray_deduction

  reversed = Payout { ..fair, reversed_on: today }
  expect broken_rule(paid_out(), state => state.payouts.put("paid", reversed)) == stray_deduction
  expect broken_rule(paid_out(), state => {
    _ = state.receipts.update(("home", "paid"), it => { it.credit.reversed_on = today })
  }) == stray_deduction
}

test "a payout is an officer's, and is in the minutes of the person and the membership" {
  // Nothing is left to deduct, so only the payout changes.
  payout = Payout { ..fair_payout(paid_out(), "almaz"), reason: "agreed" }
  (left_out, user_id) = (each("nobody", "almaz", "home"), each("abebe", ""))
  broken = broken_rule(paid_out(), state => {
    put_payout(edit state, payout, "second")
    add_minute(edit state, about: everyone.filter(id => id != left_out))
  }, user_id, is_minuted: false)

  rule = if user_id == "" { unminuted } else { left_out_of_minutes }
  expect broken == unless(left_out == "nobody" and user_id != "", rule)
}
