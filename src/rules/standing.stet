// How far a membership has gone from being paid up toward a lapse, and what would mend that.
import json { Json }
import ./bylaws { Rulebook }
import ./calendar { Day }
import ./lapses { find_lapses, Lapse, open_warning, Warning }
import ./ledger { Ledger }
import ./money { Money }

pub data Account { ledger: Ledger, warnings: List<Warning>, lapses: List<Lapse> }

pub fn Account.new(take ledger: Ledger, take warnings: List<Warning>) -> Account {
  Account { lapses: find_lapses(ledger, warnings), ledger, warnings }
}

pub fn Account.find_warning(self, id: Str) -> Warning? {
  @warnings.first_where(warning => warning.id == id)
}

pub type Stage = paid_up | in_grace | needs_warning | warned | lapsed | closed

// As of the end of a day.
// - `lapses_on`: until there's a warning, this is the earliest that it could be.
// - `resumes_on`: a lapse has been paid off, but coverage isn't back until this day.
pub data Standing { stage: Stage, to_pay: Money, lapses_on: Day?, resumes_on: Day? }
pub Standing is Json { writes_null = true }

// The number of the day that coverage lapses, if a warning is given on `warned_on` and isn't met.
spec fn lapse_after(rulebook: Rulebook, warned_on: Day) -> Int {
  Int(warned_on) + rulebook.on(warned_on).warning_days + 1
}

// No warning from `first` on could end coverage before `told`, and one could end it on that day.
spec fn is_earliest_lapse(rulebook: Rulebook, first: Day, told: Day) -> Bool {
  every warned_on: Day {
    warned_on < first or Int(told) <= lapse_after(rulebook, warned_on)
  }
    and any warned_on: Day {
      warned_on >= first and Int(told) == lapse_after(rulebook, warned_on)
    }
}

// For a family that can be warned from `first` on. A later warning can run out sooner, if an
// amendment has shortened the period by then.
fn earliest_lapse(rulebook: Rulebook, first: Day) -> Day {
  claim is_earliest_lapse(rulebook, first, result)

  var pay_by = rulebook.last_day_of_notice(first)
  for at, version in rulebook.versions {
    invariant Int(pay_by) < lapse_after(rulebook, first)
    invariant every done in rulebook.versions[..at] {
      done.effective_on <= first or Int(pay_by) < lapse_after(rulebook, done.effective_on)
    }

    invariant any warned_on: Day {
      warned_on >= first and Int(pay_by) + 1 == lapse_after(rulebook, warned_on)
    }

    if version.effective_on > first {
      pay_by = min(pay_by, rulebook.last_day_of_notice(version.effective_on))
    }
  }

  pay_by + 1
}

pub fn Account.standing(self, rulebook: Rulebook, day: Day) -> Standing {
  // No warning ends coverage before `lapses_on`, or takes more than `to_pay` to get past that day.
  claim every warning in @warnings {
    if warning.stands_on(@ledger, day) {
      pay_by = warning.terms.pay_by()
      result.lapses_on is some(told)
        and told <= pay_by + 1
        and (told <= pay_by or result.to_pay >= warning.left_to_pay(@ledger, day))
        and (day <= pay_by or result.stage == :lapsed)
    }
  }

  // If we're told that coverage can't lapse before a day, that's so whenever we're warned.
  claim if result.stage == :needs_warning {
    result.lapses_on is some(told) and is_earliest_lapse(rulebook, day, told)
  }

  resumes_on = @lapses
    .filter(lapse => lapse.has(day))
    .filter_map(lapse => lapse.last_day)
    .max()
    .map(last => last + 1)

  if open_warning(@ledger, @warnings, day) is some(warning) {
    has_run = day > warning.terms.pay_by()
    return Standing {
      stage: if has_run { :lapsed } else { :warned },
      to_pay: warning.left_to_pay(@ledger, day),
      lapses_on: warning.terms.pay_by() + 1,
      resumes_on: if has_run { none } else { resumes_on },
    }
  }

  oldest_unpaid = @ledger.lines(day).first_where(line => line.settled < line.charge.amount)
    else return Standing { stage: :paid_up, to_pay: 0, lapses_on: none, resumes_on }

  late_on = oldest_unpaid.charge.late_on
  lapses_on = earliest_lapse(rulebook, max(late_on, day))
  if late_on <= day {
    Standing { stage: :needs_warning, to_pay: @ledger.arrears(day), lapses_on, resumes_on }
  } else {
    Standing { stage: :in_grace, to_pay: @ledger.owed(day), lapses_on, resumes_on }
  }
}

// A closed membership has nobody to cover, so it can't lapse, though it may still owe.
pub fn Account.standing_once_closed(self, day: Day) -> Standing {
  Standing { stage: :closed, to_pay: @ledger.owed(day), lapses_on: none, resumes_on: none }
}

pub fn Standing.in_words(self) -> Text {
  dues = match (@stage, @lapses_on) {
    (:paid_up, _) => "The dues are paid up."
    (:closed, _) => "The membership is closed, and owes {@to_pay}."
    (:in_grace, some(day)) =>
      "{@to_pay} is due, and isn't late yet. After a warning, coverage could lapse on {day}."
    (:needs_warning, some(day)) =>
      "{@to_pay} is in arrears, and the family has to be warned. Coverage can't lapse before {day}."
    (:warned, some(day)) => "Pay {@to_pay} by {day - 1}, or coverage lapses on {day}."
    (:lapsed, some(day)) =>
      "Coverage lapsed on {day}, after a warning. It takes {@to_pay} to clear the arrears."
    (_, none) => panic("whoever owes has a day on which they could lapse")
  }

  resumes = @resumes_on else return dues
  "{dues} A lapse has been paid off, and coverage resumes on {resumes}."
}
