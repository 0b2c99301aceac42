// These tests break each rule in `State.rules` on purpose. The routes never do, so nothing else
// would notice if a rule were weakened or removed.
import ./rules/bylaws { Relation, WarningDays }
import ./rules/samples { sample_bylaws }

fn add_minute(edit state: State) {
  minute = Minute { recorded_on: Day(0), officer: "abebe", about: [], text: "" }
  state.minutes.insert("{state.minutes.size()}", minute)
}

fn put_person(edit state: State, id: Str, membership_id: Str, relation: Relation, since: Day) {
  var life = Life(Day(0))
  life.move(since, membership_id, relation)
  state.people.put(id, Person { name: id, phone: none, life })
}

fn home() -> Membership {
  Membership { name: "home", opened_on: Day(10), dues_from: Day(10) }
}

fn receipt(amount: Amount, reversed_on: Day? = none) -> Receipt {
  Receipt { credit: Credit { kind: :payment, on: Day(10), amount, reversed_on }, note: none }
}

fn add_notice(edit state: State, given_on: Day = Day(0), warning_days: WarningDays = 14) {
  warning = Warning { given_on, warning_days, reinstatement_days: 0, total_late: 20 }
  state.notices.insert(("home", "new"), Notice { warning, asked_for: 20, how: "by phone" })
}

fn ruling(last_day: Day) -> Ruling {
  exception = Exception { person_id: none, first_day: Day(-9), last_day, waives: [:lapse] }
  Ruling { exception, reason: "hardship", officer: "abebe", recorded_on: Day(-9) }
}

// Returns whether the rules allow this edit of a State that has a row in each table.
fn is_allowed(make_edit: fn(edit State), user_id: Str = "abebe", is_minuted: Bool = true) -> Bool {
  var before = State {}
  before.bylaws.insert(0, sample_bylaws())
  before.memberships.insert("home", home())
  put_person(edit before, "almaz", "home", :holder, Day(10))
  before.receipts.insert(("home", "good"), receipt(20))
  before.receipts.insert(("home", "bounced"), receipt(20, Day(11)))
  before.turns.insert(("home", "past"), Turn { on: Day(10), duty: "cooking", outcome: :served })
  before.rulings.insert(("home", "running"), ruling(Day(99)))
  add_minute(edit before)

  var after = copy before, tx = saved_state.fake_tx(user_id, Moment.epoch())
  if is_minuted { add_minute(edit after) }
  make_edit(edit after)
  saved_state.run_rules(before, after, edit tx)
  tx.broken_rule is none
}

test "a version of the bylaws is never edited" {
  expect not is_allowed(state => state.bylaws.put(0, Bylaws { ..sample_bylaws(), grace_days: 0 }))
}

test "a household exists only while its membership does" {
  expect not is_allowed(state => put_person(edit state, "dawit", "home", :child, Day(9)))
  expect not is_allowed(state => put_person(edit state, "dawit", "nowhere", :child, Day(10)))
  expect not is_allowed(state => state.memberships.remove("home"))
  closed = Membership { ..home(), closed_on: Day(20) }
  expect not is_allowed(state => state.memberships.put("home", closed))
}

test "a membership has one holder at a time" {
  expect not is_allowed(state => put_person(edit state, "dawit", "home", :holder, Day(20)))
}

test "a payment can be reversed once, and never edited or removed" {
  expect is_allowed(state => state.receipts.put(("home", "good"), receipt(20, Day(11))))
  expect not is_allowed(state => state.receipts.put(("home", "good"), receipt(19)))
  expect not is_allowed(state => state.receipts.put(("home", "bounced"), receipt(20, Day(10))))
  expect not is_allowed(state => state.receipts.remove(("home", "good")))
}

test "a turn's outcome is final" {
  expect not is_allowed(state => state.turns.remove(("home", "past")))
}

test "a warning is never backdated or shortened" {
  expect not is_allowed(state => add_notice(edit state, given_on: Day(-2)))
  expect not is_allowed(state => add_notice(edit state, warning_days: 13))
}

test "an exception is never taken back for days that have passed" {
  expect is_allowed(state => state.rulings.put(("home", "running"), ruling(Day(14))))
  expect not is_allowed(state => state.rulings.put(("home", "running"), ruling(Day(-2))))
  expect not is_allowed(state => state.rulings.remove(("home", "running")))
}

test "the minutes are never altered" {
  expect not is_allowed(state => state.minutes.remove("0"))
  expect not is_allowed(state => {
    _ = state.minutes.update("0", minute => { minute.text = "?" })
  })
}

fn change_table(edit state: State, table_name: Str) {
  match table_name {
    "bylaws" => state.bylaws.insert(1, sample_bylaws())
    "people" => put_person(edit state, "dawit", "home", :child, Day(10))
    "memberships" => state.memberships.insert("other", home())
    "receipts" => state.receipts.insert(("home", "new"), receipt(20))
    "turns" => state.turns.insert(("home", "new"), Turn { on: Day(20), duty: "cooking" })
    "notices" => add_notice(edit state)
    "rulings" => state.rulings.insert(("home", "new"), ruling(Day(0)))
    else => panic("no such table")
  }
}

test "every change is an officer's, and is in the minutes" {
  name = each("bylaws", "people", "memberships", "receipts", "turns", "notices", "rulings")
  expect is_allowed(state => change_table(edit state, name))
  expect not is_allowed(state => change_table(edit state, name), is_minuted: false)
  expect not is_allowed(state => change_table(edit state, name), user_id: "")
}
