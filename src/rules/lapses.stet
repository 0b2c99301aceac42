// When arrears end a membership's coverage. Only a warning that runs out can do that.
import json { Json }
import ./bylaws { DayCount, Rulebook, WarningDays }
import ./calendar { Day }
import ./ledger { Credit, Ledger }
import ./money { Money }

// A family was told to pay its arrears. The warning keeps the terms that they were told, so that
// no amendment changes them. `total_late` is all that had ever fallen late, paid or not.
pub data Warning {
  given_on: Day,
  warning_days: WarningDays,
  reinstatement_days: DayCount,
  total_late: Money,
}

pub fn new_warning(rulebook: Rulebook, ledger: Ledger, today: Day) -> Warning {
  version = rulebook.on(today)
  Warning {
    given_on: today,
    warning_days: version.warning_days,
    reinstatement_days: version.reinstatement_days,
    total_late: ledger.total_late(today),
  }
}

// The day on which the warning is given isn't part of its period.
pub fn Warning.pay_by(self) -> Day { @given_on + Day(@warning_days) }

// Within its period, a warning is cleared by paying what it asked for. Afterward it takes all the
// arrears.
pub fn Warning.left_to_pay(self, ledger: Ledger, day: Day) -> Money {
  needed = if day <= @pay_by() { @total_late } else { max(@total_late, ledger.total_late(day)) }
  max(needed - ledger.total_paid(day), 0)
}

spec fn paid_by(ledger: Ledger, day: Day) -> Money {
  ledger.credits.sum(credit => {
    is_reversed = credit.reversed_on is some(reversed) and reversed <= day
    if credit.on <= day and not is_reversed { Money(credit.amount) } else { 0 }
  })
}

spec fn late_by(ledger: Ledger, day: Day) -> Money {
  ledger.charges.sum(charge => if charge.late_on <= day { Money(charge.amount) } else { 0 })
}

spec fn is_cleared_on(warning: Warning, ledger: Ledger, day: Day) -> Bool {
  day >= warning.given_on
    and (day == warning.given_on or any credit in ledger.credits { credit.on == day })
    and paid_by(ledger, day) >= warning.total_late
    and (day <= warning.given_on + Day(warning.warning_days)
      or paid_by(ledger, day) >= late_by(ledger, day))
}

// What it means for a warning to have ended coverage on a day.
spec fn bites_on(warning: Warning, ledger: Ledger, day: Day) -> Bool {
  last_chance = warning.given_on + Day(warning.warning_days)
  last_chance < day and every cleared: Day {
    if is_cleared_on(warning, ledger, cleared) {
      last_chance < cleared and day <= cleared + Day(warning.reinstatement_days)
    }
  }
}

// The first day by the end of which it was cleared. That's the day that it was given, if a payment
// from before then was recorded afterward.
pub fn Warning.cleared_on(self, ledger: Ledger) -> Day? {
  claim if result is some(day) { is_cleared_on(self, ledger, day) }
  claim every day: Day {
    if is_cleared_on(self, ledger, day) { result is some(first) and first <= day }
  }

  if @left_to_pay(ledger, @given_on) == 0 { return @given_on }

  var earliest: Day? = none
  for at, credit in ledger.credits {
    invariant if earliest is some(day) { is_cleared_on(self, ledger, day) }
    invariant every done in ledger.credits[..at] {
      if is_cleared_on(self, ledger, done.on) { earliest is some(first) and first <= done.on }
    }

    if credit.on <= @given_on or (earliest is some(found) and found <= credit.on) { continue }
    if @left_to_pay(ledger, credit.on) == 0 { earliest = credit.on }
  }

  earliest
}

// Days without coverage. It has no `last_day` until the arrears are paid.
pub data Lapse { first_day: Day, last_day: Day? }
pub Lapse is Json { writes_null = true }

pub fn Lapse.has(self, day: Day) -> Bool {
  @first_day <= day and not (@last_day is some(last) and last < day)
}

// A lapse includes the day on which it's paid off, so a payment can't cover a death that morning.
pub fn Warning.lapse(self, ledger: Ledger) -> Lapse? {
  claim every day: Day {
    (result is some(found) and found.has(day)) == bites_on(self, ledger, day)
  }

  first_day = @pay_by() + 1
  cleared = @cleared_on(ledger) else return Lapse { first_day, last_day: none }
  if cleared < first_day { return none }
  Lapse { first_day, last_day: cleared + Day(@reinstatement_days) }
}

pub fn find_lapses(ledger: Ledger, warnings: [Warning]) -> List<Lapse> {
  claim every day: Day {
    is_lapsed(result, day) == any warning in warnings { bites_on(warning, ledger, day) }
  }

  warnings.filter_map(warning => warning.lapse(ledger))
}

pub fn is_lapsed(found: [Lapse], day: Day) -> Bool { found.any(lapse => lapse.has(day)) }

// The warning that had been given, and not cleared, by the end of `day`.
pub fn open_warning(ledger: Ledger, warnings: [Warning], day: Day) -> Warning? {
  warnings.first_where(warning => {
    warning.given_on <= day and not (warning.cleared_on(ledger) is some(cleared) and cleared <= day)
  })
}

// Whether adding a backdated credit would change which days were lapsed, up to and including today.
pub fn rewrites_the_past(ledger: Ledger, warnings: [Warning], credit: Credit, today: Day) -> Bool {
  // A credit that gets past this leaves today, and every day before it, lapsed or not as it was.
  claim result or every day: Day {
    if day <= today {
      is_lapsed(find_lapses(ledger.with_credit(credit), warnings), day)
        == is_lapsed(find_lapses(ledger, warnings), day)
    }
  }

  // A credit that's dated today is always accepted.
  claim if credit.on >= today { not result }

  credited = ledger.with_credit(credit)

  // The days up to the credit's own can't change, so the loop needn't look at them.
  prove every warning in warnings {
    every day: Day {
      if day <= credit.on {
        bites_on(warning, credited, day) == bites_on(warning, ledger, day)
      }
    }
  }

  (before, after) = (find_lapses(ledger, warnings), find_lapses(credited, warnings))
  for day in credit.on + 1..=today {
    if is_lapsed(before, day) != is_lapsed(after, day) { return true }
  }

  false
}

// Nobody lapses without a warning whose whole period has passed, with its demand unpaid on every
// day of it.
pub proof fn lapse_follows_a_full_warning(ledger: Ledger, warnings: [Warning], day: Day) {
  require is_lapsed(find_lapses(ledger, warnings), day)

  claim any warning in warnings {
    warning.given_on + Day(warning.warning_days) < day and every chance: Day {
      if warning.given_on <= chance <= warning.given_on + Day(warning.warning_days) {
        paid_by(ledger, chance) < warning.total_late
      }
    }
  }

  prove every warning in warnings {
    every chance: Day {
      if bites_on(warning, ledger, day)
          and warning.given_on <= chance <= warning.given_on + Day(warning.warning_days) {
        paid_by(ledger, chance) < warning.total_late
      }
    }
  } by {
    stays_unpaid(warning, ledger, day, chance)
  }
}

// The total paid only rises on a day that has a credit.
proof fn stays_unpaid(warning: Warning, ledger: Ledger, day: Day, chance: Day) {
  claim if bites_on(warning, ledger, day)
      and warning.given_on <= chance <= warning.given_on + Day(warning.warning_days) {
    paid_by(ledger, chance) < warning.total_late
  }

  decreases max(Int(chance - warning.given_on), 0)

  if chance > warning.given_on { stays_unpaid(warning, ledger, day, chance - 1) }
}
