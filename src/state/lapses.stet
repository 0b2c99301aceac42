// The rules that keep past lapses as they were. A lapse isn't stored, so these guard each table
// that one is worked out from.
part of state

fn guard_lapses(before: State, after: State, edit tx: Tx, today: Day) {
  State { people, receipts, .. } = after

  // `lifted_by` is proved to find no days for a credit that's dated today.
  never_covers_the_past = receipts.all_changes(before.receipts, ((id, _), was, now) => {
    credit = (now else return true).credit
    if was is not none or credit.on == today { return true }
    account = before.account(id, before.memberships.get(id) else return false, today)
    lifted_by(account.ledger, account.warnings, credit, today).all(run => {
      credit.kind.counts_as_payment and adds_exception(before, after, id, run)
    })
  })

  kept_never_covers_the_past = tx.keeps_rule(
    "a payment leaves past days lapsed, unless it comes with an exception for them",
    never_covers_the_past,
  )
  proved require kept_never_covers_the_past

  // That rule takes one payment at a time. This one compares the outcome, so it also holds of
  // several at once, and of a fine, a closing or a move. The rule on amendments covers the
  // bylaws.
  tx.guard_rule(
    "days that have come stay lapsed, or not, as they were",
    all_changed_accounts(before, after, id => keeps_past_lapses(before, after, id, today)),
  )

  tx.guard_rule(
    "nobody is taken out of a lapsed household for a past day, unless they had died or there's a reason",
    people.all_changes(before.people, (_, was, now) => {
      (was?.life.stays else []).all(stay => {
        adds_reason(before, after, stay.membership_id)
          or before.keeps_lapsed_days(stay, now?.life, today)
      })
    }),
  )
}

fn all_changed_accounts(before: State, after: State, holds: fn(Str) -> Bool) -> Bool {
  after.memberships.all_changes(before.memberships, (id, _, _) => holds(id))
    and after.receipts.all_changes(before.receipts, ((id, _), _, _) => holds(id))
    and after.turns.all_changes(before.turns, ((id, _), _, _) => holds(id))
    and after.warnings.all_changes(before.warnings, ((id, _), _, _) => holds(id))
    and after.reprieves.all_changes(before.reprieves, ((id, _), _, _) => holds(id))
}

// From its closing on, a membership has nobody to cover, so those days don't matter. The routes
// have `Membership.last_day` for that. It's said again so that a slip there is caught.
fn keeps_past_lapses(before: State, after: State, id: Str, today: Day) -> Bool {
  last = if after.memberships.get(id)?.closed_on is some(closed) {
    min(closed - 1, today)
  } else {
    today
  }

  (was, now) = (before.lapses(id, today), after.lapses(id, today))
  if agree_through(was, now, last) { return true }

  // A payment may take days out of a lapse, if exceptions name them all, even after a closing.
  // Nothing may put a day into one.
  first = was.map(lapse => lapse.first_day).min() else return false
  adds_payment(before, after, id)
    and agree_through(was, was + now, last)
    and lapsed_runs(was, first, today, except: now)
      .all(run => adds_exception(before, after, id, run))
}

// Whether there's a new exception that waives a lapse for a whole household, on just these days.
pub spec fn has_new_exception(before: State, after: State, id: Str, run: Run) -> Bool {
  any key: Text {
    before.rulings.row((id, key)) is none
      and after.rulings.row((id, key))?.exception is some(exception)
      and (exception.first_day, exception.last_day) == (run.first_day, run.last_day)
      and exception.person_id is none
      and exception.waives == [:lapse]
  }
}

fn adds_exception(before: State, after: State, id: Str, run: Run) -> Bool {
  claim result == has_new_exception(before, after, id, run)

  Run { first_day, last_day } = run
  wanted = Exception { person_id: none, first_day, last_day, waives: [:lapse] }
  after.rulings.all()
    .under(id)
    .to_list()
    .any(((key, ruling)) => { ruling.exception == wanted and not before.rulings.has(key) })
}

fn adds_payment(before: State, after: State, id: Str) -> Bool {
  any_change(before.receipts, after.receipts, (key, was, now) => {
    key.0 == id and was is none and now?.credit.kind.counts_as_payment == true
  })
}

// Whether a membership's minutes gain one that gives a reason.
fn adds_reason(before: State, after: State, id: Str) -> Bool {
  any_change(before.minutes, after.minutes, (_, _, now) => {
    minute = now else return false
    minute.about.has(id) and minute.reason is some(reason) and minute.text.contains(reason)
  })
}

// Whether `life` still has them in that household, or dead, on each lapsed day of `stay` before
// today.
fn State.keeps_lapsed_days(self, stay: Stay, life: Life?, today: Day) -> Bool {
  if life is some(kept) and kept.stays.has(stay) { return true }
  lapses = @lapses(stay.membership_id, today)
  first = lapses.map(lapse => lapse.first_day).min() else return true
  for day in first..today {
    if not stay.has(day) or not is_lapsed(lapses, day) { continue }
    later = life else return false
    has_died = later.died_on is some(died) and died < day
    if not has_died and later.stay_on(day)?.membership_id != stay.membership_id { return false }
  }

  true
}
