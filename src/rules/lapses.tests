import ./bylaws { Bylaws }
import ./ledger { dues_between }
import ./money { Amount }
import ./samples { day, sample_bylaws }

fn rulebook(reinstatement_days: DayCount = 0) -> Rulebook {
  Rulebook { versions: [Bylaws { ..sample_bylaws(), reinstatement_days }] }
}

fn paid(amount: Amount, on: Str) -> Credit { Credit { kind: :payment, on: day(on), amount } }

// Dues of 20 fall due on the first of each month of 2026, and are late on the twelfth.
fn ledger_with(credits: [Credit]) -> Ledger {
  Ledger(dues_between(rulebook(), day("2026-01-01"), day("2026-12-31")), credits)
}

// This asks for January's dues by February 14, by when February's are late too.
fn warning(reinstatement_days: DayCount = 0) -> Warning {
  terms = new_terms(rulebook(reinstatement_days), ledger_with([]), day("2026-01-31"))
  Warning { id: "first", terms, asked_for: 20, credits_before: 0 }
}

fn lapse_after(credits: [Credit]) -> Lapse? { warning().lapse(ledger_with(credits)) }

fn lapse_through(last_day: Day?) -> Lapse { Lapse { first_day: day("2026-02-15"), last_day } }

test "arrears alone never end coverage" { expect find_lapses(ledger_with([]), []).is_empty() }

test "paying what the warning asked for, by its last day, prevents the lapse" {
  expect lapse_after([paid(20, "2026-02-14")]) is none
  expect lapse_after([paid(5, "2026-02-10"), paid(15, "2026-02-01")]) is none
  expect lapse_after([paid(20, "2026-01-30")]) is none
  expect lapse_after([paid(19.99, "2026-02-14")]) == lapse_through(none)
}

test "a lapse lasts through the day on which all the arrears are paid" {
  expect lapse_after([paid(20, "2026-02-15")]) == lapse_through(none)
  expect lapse_after([paid(40, "2026-02-15")]) == lapse_through(day("2026-02-15"))
  expect lapse_after([paid(500, "2026-05-01"), paid(60, "2026-04-11")])
    == lapse_through(day("2026-04-11"))
}

test "the bylaws may add a wait after a lapse, which paying in time avoids" {
  expect warning(30).lapse(ledger_with([paid(40, "2026-03-01")]))
    == lapse_through(day("2026-03-31"))
  expect warning(30).lapse(ledger_with([paid(20, "2026-02-14")])) is none
}

test "a check that bounces doesn't revive the warning that it cleared" {
  ledger = ledger_with([Credit { ..paid(20, "2026-02-01"), reversed_on: day("2026-02-13") }])
  expect warning().lapse(ledger) is none
  expect open_warning(ledger, [warning()], day("2026-01-31")) == warning()
  expect open_warning(ledger, [warning()], day("2026-02-13")) is none
}
