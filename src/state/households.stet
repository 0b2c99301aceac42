// People and memberships, and the rules on them.
part of state

pub data Person { name: Text, phone: Text?, life: Life }

// Finds everyone who has ever been in a household, and the dead by the number of their last day.
pub data PersonIndexes { membership: store.Index<Text>, died_on: store.Index<Int> }

pub PersonIndexes is store.Indexes<Text, Person> {
  fn add_keys(edit self, _id: Text, person: Person) {
    claim every id: Text {
      @membership.has(id)
        == ((old @membership).has(id) or any stay in person.life.stays { stay.membership_id == id })
    }

    for stay in person.life.stays { @membership.add(stay.membership_id) }
    if person.life.died_on is some(day) { @died_on.add(Int(day)) }
  }
}

// `closed_on` is the first day on which it no longer exists.
pub data Membership { name: Text, opened_on: Day, dues_from: Day, closed_on: Day? = none }

pub fn Membership.is_closed_on(self, day: Day) -> Bool {
  @closed_on is some(closed) and closed <= day
}

pub fn Membership.is_open_on(self, day: Day) -> Bool {
  @opened_on <= day and not @is_closed_on(day)
}

// The day `through`, or the last day before it closed if that's earlier.
pub fn Membership.last_day(self, through: Day) -> Day {
  if @closed_on is some(closed) { min(closed - 1, through) } else { through }
}

// `guard_lapses` also guards these tables, where a closing or a person's move touches a lapse.
fn guard_households(before: State, after: State, edit tx: Tx) {
  memberships = after.memberships

  only_closed = memberships.all_changes(before.memberships, (_, was, now) => {
    earlier = was else return true
    later = now else return false
    (later.opened_on, later.dues_from) == (earlier.opened_on, earlier.dues_from)
      and (earlier.closed_on is none or later.closed_on == earlier.closed_on)
  })

  kept_only_closed =
    tx.keeps_rule("a membership is never removed, redated or reopened", only_closed)
  proved require kept_only_closed

  is_within_dates = all_changed_households(before, after, State.has_stays_within_dates)
  tx.guard_rule(
    "a household exists only while its membership does",
    is_within_dates,
    message: "Someone would be in a household before its membership opened, or after it closed.",
  )

  tx.guard_rule(
    "a membership has one holder at a time",
    all_changed_households(before, after, State.has_one_holder_at_a_time),
    message: "A membership would have two holders on one day. A holder is one through the day of their death.",
  )
}

fn all_changed_households(before: State, after: State, holds: fn(State, Str) -> Bool) -> Bool {
  after.memberships.all_changes(before.memberships, (id, _, _) => holds(after, id))
    and after.people.all_changes(before.people, (_, _, now) => {
      person = now else return true
      person.life.stays.all(stay => holds(after, stay.membership_id))
    })
}

fn State.has_stays_within_dates(self, id: Str) -> Bool {
  membership = @memberships.get(id) else return false
  @stays_in(id).all(stay => {
    membership.opened_on <= stay.first_day
      and (membership.closed_on is not some(closed) or stay.ends_before(closed))
  })
}

fn State.has_one_holder_at_a_time(self, id: Str) -> Bool {
  held = @stays_in(id).filter(stay => stay.relation == :holder).sorted_by(stay => stay.first_day)
  every at in 1..held.size { held[at - 1].ends_before(held[at].first_day) }
}
