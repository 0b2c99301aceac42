// When arrears end a membership's coverage. Only a warning that runs out can do that.
// lapse_proofs.stet defines the terms that the claims use, and proves what follows from them.
part lapse_proofs

import json { Json }
import ./bylaws { DayCount, Rulebook, WarningDays }
import ./calendar { Day, Run }
import ./ledger { Credit, Ledger }
import ./money { Money }

// The terms under which a family was told to pay its arrears. A warning keeps them, so that no
// amendment changes them. `total_late` is all that had ever fallen late, paid or not.
pub data WarningTerms {
  given_on: Day,
  warning_days: WarningDays,
  reinstatement_days: DayCount,
  total_late: Money,
}

pub fn new_terms(rulebook: Rulebook, ledger: Ledger, today: Day) -> WarningTerms {
  version = rulebook.on(today)
  WarningTerms {
    given_on: today,
    warning_days: version.warning_days,
    reinstatement_days: version.reinstatement_days,
    total_late: ledger.total_late(today),
  }
}

// The day on which the warning is given isn't part of its period.
pub fn WarningTerms.pay_by(self) -> Day { @given_on + Day(@warning_days) }

// A warning, with the sum that it asked for and its place in the records. The first
// `credits_before` of the ledger's credits were recorded before it, whatever their dates are.
// With a reprieve, it's cleared on the day `reprieved_on`, whatever the ledger says.
pub data Warning {
  id: Text,
  terms: WarningTerms,
  asked_for: Money,
  credits_before: Size,
  reprieved_on: Day? = none,
}

// What counts toward a warning at the end of `day`. Its sum already allowed for the money that the
// family had when it was warned, so that's left out. It's told apart in two ways:
// - A credit that was recorded before the warning is among the first `credits_before`. That's
//   worked out from their ids whenever the account is read.
// - A payment that has since been moved away and back is a new credit, so the move marks it with
//   the warning's id, in `allowed_for_by`. The mark is saved, and not worked out on each read, so
//   that the moves which were recorded before there were marks keep their answers.
fn Warning.total_toward(self, ledger: Ledger, day: Day) -> Money {
  ledger.credits[@credits_before..].sum(credit => {
    is_counted = credit.counts_on(day) and not credit.allowed_for_by.has(@id)
    if is_counted { Money(credit.amount) } else { 0 }
  })
}

// Within its period, a warning is cleared by paying what it asked for. Afterward it takes all the
// arrears.
pub fn Warning.left_to_pay(self, ledger: Ledger, day: Day) -> Money {
  // A credit from before the warning makes no difference to it, even if that's reversed or moved.
  claim if is_in_time(self, day) { result == max(@asked_for - paid_since(self, ledger, day), 0) }

  left = if day <= @terms.pay_by() {
    @asked_for - @total_toward(ledger, day)
  } else {
    max(@terms.total_late, ledger.total_late(day)) - ledger.total_paid(day)
  }

  max(left, 0)
}

// The first day by the end of which it was cleared. That's the day that it was given, if a payment
// from before then was recorded afterward.
pub fn Warning.cleared_on(self, ledger: Ledger) -> Day? {
  claim if result is some(day) { is_cleared_on(self, ledger, day) }
  claim every day: Day {
    if is_cleared_on(self, ledger, day) { result is some(first) and first <= day }
  }

  var earliest = @reprieved_on
  if @left_to_pay(ledger, @terms.given_on) == 0 {
    return min(@terms.given_on, earliest else @terms.given_on)
  }

  for at, credit in ledger.credits {
    invariant if @reprieved_on is some(kept) { earliest is some(first) and first <= kept }
    invariant every done in ledger.credits[..at] {
      if is_cleared_on(self, ledger, done.on) { earliest is some(first) and first <= done.on }
    }

    if credit.on <= @terms.given_on or (earliest is some(found) and found <= credit.on) { continue }

    if @left_to_pay(ledger, credit.on) == 0 { earliest = credit.on }
  }

  earliest
}

// The day on which it was met, which is to say cleared within its period.
pub fn Warning.met_on(self, ledger: Ledger) -> Day? {
  claim if result is some(day) { is_in_time(self, day) and is_cleared_on(self, ledger, day) }
  claim every day: Day {
    if is_paid_in_time(self, ledger, day) { result is some(first) and first <= day }
  }

  prove every day: Day {
    if is_paid_in_time(self, ledger, day) {
      any earlier: Day { earlier <= day and is_cleared_on(self, ledger, earlier) }
    }
  } by {
    paying_clears(self, ledger, day)
  }

  cleared = try @cleared_on(ledger)
  if cleared <= @terms.pay_by() { cleared } else { none }
}

// Days without coverage. It has no `last_day` until the arrears are paid.
pub data Lapse { first_day: Day, last_day: Day? }
pub Lapse is Json { writes_null = true }

pub fn Lapse.has(self, day: Day) -> Bool {
  @first_day <= day and not (@last_day is some(last) and last < day)
}

// A lapse includes the day on which it's paid off, so a payment can't cover a death that morning.
pub fn Warning.lapse(self, ledger: Ledger) -> Lapse? {
  claim every day: Day {
    (result is some(found) and found.has(day)) == bites_on(self, ledger, day)
  }

  claim if @reprieved_on is some(kept) and is_in_time(self, kept) { result is none }

  first_day = @terms.pay_by() + 1
  cleared = @cleared_on(ledger) else return Lapse { first_day, last_day: none }
  if cleared < first_day { return none }
  Lapse { first_day, last_day: cleared + Day(@terms.reinstatement_days) }
}

pub fn find_lapses(ledger: Ledger, warnings: [Warning]) -> List<Lapse> {
  claim every day: Day {
    is_lapsed(result, day) == any warning in warnings { bites_on(warning, ledger, day) }
  }

  warnings.filter_map(warning => warning.lapse(ledger))
}

pub fn is_lapsed(found: [Lapse], day: Day) -> Bool { found.any(lapse => lapse.has(day)) }

// Whether the same days are lapsed in both, up to and including `last`.
pub fn agree_through(these: [Lapse], those: [Lapse], last: Day) -> Bool {
  claim result == every day: Day { day > last or is_lapsed(these, day) == is_lapsed(those, day) }

  if these == those { return true }
  first = (these + those).map(lapse => lapse.first_day).min() else return true
  for day in first..=last {
    if is_lapsed(these, day) != is_lapsed(those, day) { return false }
  }

  true
}

// The days from `first` through `last` that are lapsed in `these`, and not in `except`.
pub fn lapsed_runs(these: [Lapse], first: Day, last: Day, except: [Lapse] = []) -> List<Run> {
  claim every day: Day {
    (any run in result { run.has(day) })
      == (first <= day <= last and is_lapsed(these, day) and not is_lapsed(except, day))
  }

  // They're in order, and each is as long as it can be.
  claim every run in result { first <= run.first_day <= run.last_day <= last }
  claim every at in 1..result.size { result[at - 1].last_day < result[at].first_day - 1 }

  var runs = List<Run>()
  for day in first..=last {
    if not is_lapsed(these, day) or is_lapsed(except, day) { continue }
    if runs.last()?.last_day == day - 1 {
      runs[runs.size - 1].last_day = day
    } else {
      runs.push(Run { first_day: day, last_day: day })
    }
  }

  runs
}

// Whether it had been given, and not cleared, by the end of `day`.
pub fn Warning.stands_on(self, ledger: Ledger, day: Day) -> Bool {
  // The standing and its claim both call this, so they'd share a slip in it.
  claim result
    == (@terms.given_on <= day
      and every earlier: Day { earlier > day or not is_cleared_on(self, ledger, earlier) })

  @terms.given_on <= day and not (@cleared_on(ledger) is some(cleared) and cleared <= day)
}

// The most pressing of the warnings that stand. There can be several, if one was met and then
// revived on the day that the next was given.
pub fn open_warning(ledger: Ledger, warnings: [Warning], day: Day) -> Warning? {
  warnings
    .filter(warning => warning.stands_on(ledger, day))
    .min_by(warning => (warning.terms.pay_by(), -warning.left_to_pay(ledger, day)))
}

// The days that adding a credit would take out of a lapse, up to and including today.
pub fn lifted_by(ledger: Ledger, warnings: [Warning], credit: Credit, today: Day) -> List<Run> {
  // It leaves today, and every other day before it, lapsed or not as it was.
  claim every day: Day {
    if day <= today {
      (was_lapsed, is_lifted) =
        (is_lapsed(find_lapses(ledger, warnings), day), any run in result { run.has(day) })
      (was_lapsed or not is_lifted)
        and is_lapsed(find_lapses(ledger.with_credit(credit), warnings), day)
          == (was_lapsed and not is_lifted)
    }
  }

  // It never lifts its own day or an earlier one, so a credit that's dated today lifts none.
  claim every run in result { credit.on < run.first_day <= run.last_day <= today }
  claim if credit.on >= today { result.is_empty() }

  credited = ledger.with_credit(credit)
  proof credit_only_lifts_later_days(ledger, warnings, credit)
  (before, after) = (find_lapses(ledger, warnings), find_lapses(credited, warnings))
  lapsed_runs(before, credit.on + 1, today, except: after)
}
