// Exceptions, and the rule on ending one.
part of state

pub data Ruling { exception: Exception, reason: Text, officer: Text, recorded_on: Day }

fn guard_exceptions(before: State, after: State, edit tx: Tx, today: Day) {
  rulings = after.rulings

  runs_on = rulings.all_changes(before.rulings, (_, was, now) => {
    earlier = (was else return true).exception
    notice_ends = before.end_of_notice(today)
    later = (now else return earlier.first_day > notice_ends).exception
    later.last_day >= notice_ends and later == Exception { ..earlier, last_day: later.last_day }
  })

  kept_runs_on =
    tx.keeps_rule("an exception that's ended early runs on for a warning period", runs_on)
  proved require kept_runs_on
}
