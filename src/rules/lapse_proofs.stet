// What's proved about lapses. Nothing here runs. The spec functions say again what lapses.stet
// works out, on purpose, so that a slip in either is caught.
part of lapses

// This is the proof that matters. A warning ends our coverage only if it went unpaid, so if we pay
// the sum that we were told, by the day that we were told, it never does.
pub proof fn lapse_means_unpaid(ledger: Ledger, warning: Warning) {
  claim if warning.lapse(ledger) is not none { went_unpaid(warning, ledger) }

  if warning.lapse(ledger) is some(found) { biting_means_unpaid(warning, ledger, found.first_day) }
}

// The same for a family with any number of warnings: each lapsed day comes after the whole period
// of one that went unpaid. `stored_lapse_follows_an_unmet_warning` carries this over to the saved
// rows.
pub proof fn lapse_follows_a_full_warning(ledger: Ledger, warnings: [Warning], day: Day) {
  require is_lapsed(find_lapses(ledger, warnings), day)

  claim any warning in warnings {
    not is_in_time(warning, day) and went_unpaid(warning, ledger)
  }

  prove every warning in warnings {
    if bites_on(warning, ledger, day) { went_unpaid(warning, ledger) }
  } by {
    biting_means_unpaid(warning, ledger, day)
  }
}

// The terms that the claims use.

// On no day of a warning's period did what was recorded after it reach the sum that it asked for.
pub spec fn went_unpaid(warning: Warning, ledger: Ledger) -> Bool {
  every day: Day { not is_paid_in_time(warning, ledger, day) }
}

// On a day of its period, what has been paid toward it reaches the sum that it asked for.
pub spec fn is_paid_in_time(warning: Warning, ledger: Ledger, day: Day) -> Bool {
  warning.terms.given_on <= day
    and is_in_time(warning, day)
    and paid_since(warning, ledger, day) >= warning.asked_for
}

spec fn is_in_time(warning: Warning, day: Day) -> Bool {
  day <= warning.terms.given_on + Day(warning.terms.warning_days)
}

spec fn is_cleared_on(warning: Warning, ledger: Ledger, day: Day) -> Bool {
  warning.reprieved_on == day or is_paid_on(warning, ledger, day)
}

spec fn is_paid_on(warning: Warning, ledger: Ledger, day: Day) -> Bool {
  day >= warning.terms.given_on
    and (day == warning.terms.given_on or any credit in ledger.credits { credit.on == day })
    and if is_in_time(warning, day) {
      paid_since(warning, ledger, day) >= warning.asked_for
    } else {
      paid_by(ledger.credits, day) >= max(warning.terms.total_late, late_by(ledger, day))
    }
}

// What it means for a warning to have ended coverage on a day.
spec fn bites_on(warning: Warning, ledger: Ledger, day: Day) -> Bool {
  not is_in_time(warning, day) and every cleared: Day {
    if is_cleared_on(warning, ledger, cleared) {
      not is_in_time(warning, cleared) and day <= cleared + Day(warning.terms.reinstatement_days)
    }
  }
}

spec fn paid_by(credits: [Credit], day: Day) -> Money {
  credits.sum(credit => {
    is_reversed = credit.reversed_on is some(reversed) and reversed <= day
    if credit.on <= day and not is_reversed { Money(credit.amount) } else { 0 }
  })
}

pub spec fn paid_toward(warning_id: Str, credits: [Credit], day: Day) -> Money {
  paid_by(credits.filter(credit => not credit.allowed_for_by.has(warning_id)), day)
}

// What the payments and waivers that were recorded after a warning add up to, at the end of a day,
// apart from those that it had allowed for.
spec fn paid_since(warning: Warning, ledger: Ledger, day: Day) -> Money {
  paid_toward(warning.id, ledger.credits[min(warning.credits_before, ledger.credits.size)..], day)
}

spec fn late_by(ledger: Ledger, day: Day) -> Money {
  ledger.charges.sum(charge => if charge.late_on <= day { Money(charge.amount) } else { 0 })
}

pub spec fn has_no_arrears(ledger: Ledger, day: Day) -> Bool {
  paid_by(ledger.credits, day) >= late_by(ledger, day)
}

// Steps toward the claims, here and in lapses.stet and reprieves.stet.

proof fn biting_means_unpaid(warning: Warning, ledger: Ledger, day: Day) {
  claim if bites_on(warning, ledger, day) { went_unpaid(warning, ledger) }

  prove every chance: Day {
    if bites_on(warning, ledger, day) { not is_paid_in_time(warning, ledger, chance) }
  } by {
    paying_clears(warning, ledger, chance)
  }
}

// The total paid only rises on a day that has a credit.
proof fn paying_clears(warning: Warning, ledger: Ledger, day: Day) {
  claim if is_paid_in_time(warning, ledger, day) {
    any earlier: Day { earlier <= day and is_cleared_on(warning, ledger, earlier) }
  }

  decreases max(Int(day - warning.terms.given_on), 0)

  if day > warning.terms.given_on { paying_clears(warning, ledger, day - 1) }
}

// A warning that's kept cleared on the day that it `was` ends coverage on no more days than it did.
pub proof fn reprieve_keeps_a_clearing(
  was: Warning,
  was_ledger: Ledger,
  now: Warning,
  ledger: Ledger,
  day: Day,
) {
  claim if now.terms == was.terms and was.cleared_on(was_ledger) returns cleared {
    kept = Warning { ..now, reprieved_on: cleared else now.reprieved_on }
    not bites_on(kept, ledger, day) or bites_on(was, was_ledger, day)
  }
}

// A new credit changes no day up to its own, and never puts a day into a lapse.
proof fn credit_only_lifts_later_days(ledger: Ledger, warnings: [Warning], credit: Credit) {
  claim if ledger.with_credit(credit) returns credited {
    every warning in warnings {
      every day: Day {
        if day <= credit.on {
          bites_on(warning, credited, day) == bites_on(warning, ledger, day)
        }
      }
    }
  }

  claim if ledger.with_credit(credit) returns credited {
    every warning in warnings {
      every day: Day {
        if bites_on(warning, credited, day) { bites_on(warning, ledger, day) }
      }
    }
  }
}
