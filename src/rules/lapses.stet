// When arrears end a membership's coverage. Only a warning that runs out can do that.
import json { Json }
import ./bylaws { DayCount, Rulebook, WarningDays }
import ./calendar { Day }
import ./ledger { Credit, Ledger }
import ./money { Money }

// A family was told to pay its arrears. The warning keeps the terms that they were told, so that
// no amendment changes them. `total_late` is all that had ever fallen late, paid or not.
pub data Warning {
  given_on: Day,
  warning_days: WarningDays,
  reinstatement_days: DayCount,
  total_late: Money,
}

pub fn new_warning(rulebook: Rulebook, ledger: Ledger, today: Day) -> Warning {
  version = rulebook.on(today)
  Warning {
    given_on: today,
    warning_days: version.warning_days,
    reinstatement_days: version.reinstatement_days,
    total_late: ledger.total_late(today),
  }
}

// The day on which the warning is given isn't part of its period.
pub fn Warning.pay_by(self) -> Day { @given_on + Day(@warning_days) }

// Within its period, a warning is cleared by paying what it asked for. Afterward it takes all the
// arrears.
pub fn Warning.left_to_pay(self, ledger: Ledger, day: Day) -> Money {
  needed = if day <= @pay_by() { @total_late } else { max(@total_late, ledger.total_late(day)) }
  max(needed - ledger.total_paid(day), 0)
}

// The first day by the end of which it was cleared. That's the day that it was given, if a payment
// from before then was recorded afterward.
pub fn Warning.cleared_on(self, ledger: Ledger) -> Day? {
  if @left_to_pay(ledger, @given_on) == 0 { return @given_on }

  var earliest: Day? = none
  for credit in ledger.credits {
    if credit.on <= @given_on or (earliest is some(found) and found <= credit.on) { continue }
    if @left_to_pay(ledger, credit.on) == 0 { earliest = credit.on }
  }

  earliest
}

// Days without coverage. It has no `last_day` until the arrears are paid.
pub data Lapse { first_day: Day, last_day: Day? }
pub Lapse is Json { writes_null = true }

pub fn Lapse.has(self, day: Day) -> Bool {
  @first_day <= day and not (@last_day is some(last) and last < day)
}

// A lapse includes the day on which it's paid off, so a payment can't cover a death that morning.
pub fn Warning.lapse(self, ledger: Ledger) -> Lapse? {
  first_day = @pay_by() + 1
  cleared = @cleared_on(ledger) else return Lapse { first_day, last_day: none }
  if cleared < first_day { return none }
  Lapse { first_day, last_day: cleared + Day(@reinstatement_days) }
}

pub fn find_lapses(ledger: Ledger, warnings: [Warning]) -> List<Lapse> {
  warnings.filter_map(warning => warning.lapse(ledger))
}

pub fn is_lapsed(found: [Lapse], day: Day) -> Bool { found.any(lapse => lapse.has(day)) }

// The warning that had been given, and not cleared, by the end of `day`.
pub fn open_warning(ledger: Ledger, warnings: [Warning], day: Day) -> Warning? {
  warnings.first_where(warning => {
    warning.given_on <= day and not (warning.cleared_on(ledger) is some(cleared) and cleared <= day)
  })
}

// Whether adding a backdated credit would change which days were lapsed, up to and including today.
pub fn rewrites_the_past(ledger: Ledger, warnings: [Warning], credit: Credit, today: Day) -> Bool {
  before = find_lapses(ledger, warnings)
  after = find_lapses(ledger.with_credit(credit), warnings)
  for day in credit.on + 1..=today {
    if is_lapsed(before, day) != is_lapsed(after, day) { return true }
  }

  false
}
