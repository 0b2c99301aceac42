import ./bylaws { Bylaws }
import ./samples { day, sample_bylaws }

fn rulebook() -> Rulebook { Rulebook { versions: [sample_bylaws()] } }

fn described(charges: [Charge]) -> List<Text> {
  charges.map(charge => "{charge.due_on} {charge.amount}")
}

test "each month is charged once, by the bylaws that it began under" {
  raised = Bylaws {
    ..sample_bylaws(),
    effective_on: day("2026-01-15"),
    monthly_dues: 25,
    due_day: 31,
  }

  amended = Rulebook { versions: [sample_bylaws(), raised] }
  expect described(dues_between(amended, day("2025-12-02"), day("2026-03-30")))
    == ["2026-01-01 20.00", "2026-02-28 25.00"]
  expect dues_between(amended, day("2026-03-01"), day("2026-01-01")).is_empty()
}

test "payments settle the oldest charges first, and the rest is paid ahead" {
  fine = charge(rulebook(), :fine, day("2026-01-20"), 15)
  ledger = Ledger(dues_between(rulebook(), day("2026-01-01"), day("2026-04-01")) + [fine], [
    Credit { kind: :payment, on: day("2026-03-20"), amount: 50.5 },
    Credit { kind: :payment, on: day("2026-03-05"), amount: 30 },
  ])

  expect ledger.lines(day("2026-03-04")).map(line => line.settled) == [0, 0, 0, 0]
  expect ledger.lines(day("2026-03-05")).map(line => line.settled) == [20, 10, 0, 0]
  expect ledger.owed(day("2026-03-05")) == 45
  expect ledger.arrears(day("2026-03-11")) == 25 and ledger.arrears(day("2026-03-12")) == 45
  expect ledger.paid_ahead(day("2026-03-20")) == 5.5
  expect ledger.lines(day("2026-04-01")).map(line => line.settled) == [20, 15, 20, 20, 5.5]
}

test "a reversed payment counts until it's reversed" {
  bounced = Credit { kind: :payment, on: Day(5), amount: 20, reversed_on: Day(9) }
  expect [4, 5, 8, 9].map(n => Ledger([], [bounced]).total_paid(Day(n))) == [0, 20, 20, 0]
}

test "no charge is late before an older one" {
  older = Charge { kind: :dues, due_on: Day(0), late_on: Day(90), amount: 20 }
  newer = Charge { kind: :dues, due_on: Day(31), late_on: Day(32), amount: 20 }
  expect Ledger([newer, older], []).charges == [older, Charge { ..newer, late_on: Day(90) }]
}
