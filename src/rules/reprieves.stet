// Which of a family's warnings stay cleared when a payment is moved away from it.
// routes/moved_payments.stet tells the whole of a move.
import ./calendar { Day }
import ./lapses {
  agree_through, find_lapses, is_lapsed, is_paid_in_time, reprieve_keeps_a_clearing, Warning,
}
import ./ledger { Ledger }
import ./standing { Account }

// `was` is one of the warnings of the account `before`. The move leaves it as `now`, with `ledger`.
// That mustn't undo a warning that was met before `day_reached`, or put a day through `last` into a
// lapse. If it would, this gives the day on which the warning was cleared, for it to stay so.
pub fn reprieve_for(
  before: Account,
  was: Warning,
  now: Warning,
  ledger: Ledger,
  day_reached: Day,
  last: Day,
) -> Day? {
  // It's given only if one of those would happen without it.
  claim if result is not none {
    (was.met_on(before.ledger) is some(met) and met < day_reached and now.met_on(ledger) != met)
      or (now.lapse(ledger) is some(lost) and any day: Day {
        day <= last and lost.has(day) and not is_lapsed(before.lapses, day)
      })
  }

  if was.met_on(before.ledger) is some(met) and met < day_reached {
    return if now.met_on(ledger) == met { none } else { met }
  }

  lapse = try now.lapse(ledger)
  if agree_through(before.lapses, before.lapses + [lapse], last) { return none }
  was.cleared_on(before.ledger)
}

// However much money leaves our ledger, no warning then ends our coverage for a day through `last`
// that wasn't lapsed already.
pub proof fn no_day_is_lost_to_a_move(
  before: Account,
  was: Warning,
  now: Warning,
  ledger: Ledger,
  day_reached: Day,
  last: Day,
  day: Day,
) {
  require before.warnings.has(was), now.terms == was.terms, day <= last

  claim if find_lapses(before.ledger, before.warnings) returns found and before.lapses == found {
    reprieved_on = reprieve_for(before, was, now, ledger, day_reached, last) else now.reprieved_on
    Warning { ..now, reprieved_on }.lapse(ledger) is not some(lapse)
      or not lapse.has(day)
      or is_lapsed(before.lapses, day)
  }

  // A reprieve keeps the day on which the warning was cleared, so it lapses no more than it did.
  reprieve_keeps_a_clearing(was, before.ledger, now, ledger, day)
}

// Once the day on which we met a warning is over, it never ends our coverage, however much money
// leaves our ledger.
pub proof fn met_warning_outlasts_a_move(
  before: Account,
  was: Warning,
  now: Warning,
  ledger: Ledger,
  day_reached: Day,
  last: Day,
  met_on: Day,
) {
  require now.terms == was.terms
  require is_paid_in_time(was, before.ledger, met_on), met_on < day_reached

  claim if reprieve_for(before, was, now, ledger, day_reached, last) returns kept
      and Warning { ..now, reprieved_on: kept else now.reprieved_on }.lapse(ledger) returns lapse {
    lapse is none
  }
}
