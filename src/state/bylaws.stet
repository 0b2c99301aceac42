// The rules on versions of the bylaws.
part of state

fn guard_bylaws(before: State, after: State, edit tx: Tx, today: Day) {
  State { bylaws, memberships, .. } = after

  never_edited = bylaws.all_changes(before.bylaws, (_, was, now) => was is none or now is none)
  kept_never_edited = tx.keeps_rule("a version of the bylaws is never edited", never_edited)
  proved require kept_never_edited

  // Until there are both a membership and bylaws, officers are free to enter past years'
  // versions.
  amended_with_notice = bylaws.all_changes(before.bylaws, (key, _, now) => {
    if now is some(version) and Int(version.effective_on) != key { return false }
    if before.memberships.size() == 0 or before.bylaws.size() == 0 { return true }
    Day(key) > if now is none { before.day_reached(today) } else { before.end_of_notice(today) }
  })

  kept_amended_with_notice = tx.keeps_rule(
    "an amendment waits out a warning period, and is withdrawn only before it takes effect",
    amended_with_notice,
  )
  proved require kept_amended_with_notice

  has_bylaws_left =
    bylaws.all_old_rows(before.bylaws, _ => memberships.size() == 0 or bylaws.size() > 0)
  kept_has_bylaws_left =
    tx.keeps_rule("a society with a membership never loses its last bylaws", has_bylaws_left)
  proved require kept_has_bylaws_left
}

// The routes have `last_day_of_notice` for this. It's said again so that a slip there is caught.
fn State.end_of_notice(self, today: Day) -> Day { today + Day(@rulebook().on(today).warning_days) }
