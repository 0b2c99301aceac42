// The minutes, and the rules that put every change to any table in them.
part of state

// What an officer recorded, and when. `about` has the ids of the people and memberships concerned.
// If they said why they changed someone's stays, `reason` repeats that part of `text` for the
// rules.
pub data Minute {
  recorded_on: Day,
  officer: Text,
  about: List<Text>,
  text: Text,
  reason: Text? = none,
}

pub data MinuteIndexes { about: store.Index<Text>, recorded_on: store.Index<Int> }

pub MinuteIndexes is store.Indexes<Text, Minute> {
  fn add_keys(edit self, _id: Text, minute: Minute) {
    for id in minute.about { @about.add(id) }
    @recorded_on.add(Int(minute.recorded_on))
  }
}

// `State.rules` itself keeps the minutes from being altered.
fn guard_minutes(before: State, after: State, edit tx: Tx, today: Day) {
  // A new table won't compile until it's listed here.
  State {
    bylaws,
    people,
    memberships,
    receipts,
    turns,
    warnings,
    reprieves,
    rulings,
    payouts,
    minutes,
  } = after

  minuted_today = minutes.all_new_values(before.minutes, it => it.recorded_on, day => day == today)
  kept_minuted_today = tx.keeps_rule("a minute is dated the day that it's recorded", minuted_today)
  proved require kept_minuted_today

  is_unchanged = bylaws.all_changes(before.bylaws, (_, _, _) => false)
    and people.all_changes(before.people, (_, _, _) => false)
    and memberships.all_changes(before.memberships, (_, _, _) => false)
    and receipts.all_changes(before.receipts, (_, _, _) => false)
    and turns.all_changes(before.turns, (_, _, _) => false)
    and warnings.all_changes(before.warnings, (_, _, _) => false)
    and reprieves.all_changes(before.reprieves, (_, _, _) => false)
    and rulings.all_changes(before.rulings, (_, _, _) => false)
    and payouts.all_changes(before.payouts, (_, _, _) => false)
  is_minuted = minutes.size() > before.minutes.size() and tx.user_id != ""
  tx.guard_rule("every change is an officer's, and is in the minutes", is_unchanged or is_minuted)

  tx.guard_rule(
    "a change is in the minutes of each person and membership that it concerns",
    all_concerned(before, after, id => after.minutes_about(id) > before.minutes_about(id)),
  )

  // The society's own list shows nothing else of whom a minute concerns.
  tx.guard_rule(
    "a minute about people or memberships names one of them",
    minutes.all_changes(before.minutes, (_, _, now) => {
      minute = now else return true
      minute.about.is_empty() or minute.about.any(id => after.is_named_in(minute.text, id))
    }),
  )
}

// Tests the id of each membership and person whose records, household, exceptions or payouts have
// changed.
fn all_concerned(before: State, after: State, holds: fn(Str) -> Bool) -> Bool {
  all_changed_accounts(before, after, holds)
    and after.rulings.all_changes(before.rulings, ((id, _), was, now) => {
      holds(id)
        and [was, now].all(ruling => ruling?.exception.person_id is not some(named) or holds(named))
    })
    and after.payouts.all_changes(before.payouts, (_, _, now) => {
      payout = now else return true
      holds(payout.person_id) and holds(payout.death.membership_id)
    })
    and after.people.all_changes(before.people, (id, was, now) => {
      earlier = was?.life.stays else []
      later = now?.life.stays else []
      holds(id)
        and (earlier + later).all(
          stay => earlier.has(stay) == later.has(stay) or holds(stay.membership_id)
        )
    })
}

fn State.minutes_about(self, id: Str) -> Int { @minutes.count_by(it => it.about, id) }

fn State.is_named_in(self, text: Str, id: Str) -> Bool {
  name = @memberships.get(id)?.name else @people.get(id)?.name else return false
  text.contains(name)
}
