// One person's birth, death, and stays in member households.
import json { Json }
import server/store
import ./bylaws { Relation }
import ./calendar { Day }

// A run of days in one household as one kind of relative. One with no `last_day` still goes on.
pub data Stay { membership_id: Text, relation: Relation, first_day: Day, last_day: Day? = none }
pub Stay is Json { writes_null = true }

pub fn Stay.has(self, day: Day) -> Bool { @first_day <= day and not @ends_before(day) }
pub fn Stay.ends_before(self, day: Day) -> Bool { @last_day is some(last) and last < day }

pub type Life {
  pub readonly born_on: Day,
  pub readonly died_on: Day? = none,
  pub readonly stays: List<Stay> = [],
}
  // Nobody is in two households on one day.
  claim are_in_order(@stays)

pub Life is store.Row

fn are_in_order(stays: [Stay]) -> Bool {
  stays.all(stay => not stay.ends_before(stay.first_day)) and every later in 0..stays.size {
    every earlier in 0..later { stays[earlier].ends_before(stays[later].first_day) }
  }
}

// How many days before `until` are in these stays.
pub spec fn days_within(stays: [Stay], until: Day) -> Int {
  stays.sum(stay => {
    last = min(stay.last_day else until - 1, until - 1)
    if last < stay.first_day { 0 } else { Int(last - stay.first_day) + 1 }
  })
}

// Whether they had already been in a household on each day that they're now in it.
spec fn adds_no_days(before: [Stay], after: [Stay]) -> Bool {
  every stay in after {
    every day: Day {
      if stay.has(day) {
        any earlier in before {
          earlier.has(day) and earlier.membership_id == stay.membership_id
        }
      }
    }
  }
}

pub type Refusal = before_birth | after_death | out_of_order | not_in_a_household

pub fn Life.new(born_on: Day) -> Life { Life { born_on } }

// Replaces a history that was entered wrongly. `died_on` is none if the correction doesn't mention
// it, and `some(none)` to erase it.
pub fn Life.corrected(self, born_on: Day, died_on: Day??, take stays: List<Stay>) -> Life {
  // A death is erased or moved only by a correction that says so.
  claim if succeeds {
    result.born_on == born_on and result.died_on == (died_on else @died_on)
  }

  // If I'm sent as being in a household until I died, then I'm still in it on the day that I really
  // died, or for good if I didn't.
  claim if succeeds and ends_with_death(old stays, @died_on) and (old stays).last() is some(sent) {
    result.stays.last() == Stay { ..sent, last_day: result.died_on }
      and (result.died_on is not some(died)
        or result.stay_on(died)?.membership_id == sent.membership_id)
  }

  // All else about the stays is as it was sent.
  claim if succeeds {
    result.stays.size == (old stays).size and every at, sent in old stays {
      result.stays[at] == sent
        or (at == (old stays).size - 1 and ends_with_death(old stays, @died_on))
    }
  }

  death = died_on else @died_on
  if @died_on is some(recorded) and stays.last()?.last_day == recorded {
    stays[stays.size - 1].last_day = death
  }

  Life.of(born_on, death, stays)
}

spec fn ends_with_death(stays: [Stay], died_on: Day?) -> Bool {
  died_on is some(died) and stays.last()?.last_day == died
}

// Makes a whole history at once.
fn Life.of(born_on: Day, died_on: Day?, take stays: List<Stay>) -> Life {
  if not are_in_order(stays) { fail Refusal.out_of_order }
  if stays.any(stay => stay.first_day < born_on) { fail Refusal.before_birth }
  if died_on is some(died) {
    if died < born_on { fail Refusal.before_birth }
    if stays.any(stay => not stay.ends_before(died + 1)) { fail Refusal.after_death }
  }

  Life { born_on, died_on, stays }
}

pub fn Life.stay_on(self, day: Day) -> Stay? { @stays.first_where(stay => stay.has(day)) }

// Whole years. Someone born on February 29 has their birthday on March 1 in other years.
pub fn Life.age_on(self, day: Day) -> Int { @born_on.date().months_until(day.date()) / 12 }

// From `day` on, they're in this household as this kind of relative. A second move on one day
// replaces the first, but one that's dated before they left a household takes a correction.
pub fn Life.move(edit self, day: Day, membership_id: Str, relation: Relation) {
  claim succeeds
    == (old @died_on is none and day >= @born_on and every stay in old @stays {
      stay.first_day <= day and (stay.last_day is none or stay.ends_before(day))
    })

  // It takes away none of the days that they had spent in member households.
  claim every until: Day { days_within(@stays, until) >= days_within(old @stays, until) }
  claim @born_on == old @born_on
  claim if (old @stays).first() is some(first) { @stays.first()?.first_day == first.first_day }

  // A stay that has ended is left as it was, so a move never undoes a departure or a closing.
  claim every stay in old @stays { stay.last_day is none or @stays.has(stay) }

  @check_change_on(day)
  if @stays.last()?.last_day is some(last) and day <= last { fail Refusal.out_of_order }
  @end_stay_before(day)
  @stays.push(Stay { membership_id, relation, first_day: day })
}

// From `day` on, they're in no member household.
pub fn Life.leave(edit self, day: Day) {
  claim adds_no_days(old @stays, @stays)

  @check_change_on(day)
  if @stay_on(day) is none { fail Refusal.not_in_a_household }
  @end_stay_before(day)
}

// They stay in their household through the day of their death, which is the day that matters most.
pub fn Life.die(edit self, day: Day) {
  claim adds_no_days(old @stays, @stays)

  @check_change_on(day)
  @end_stay_before(day + 1)
  @died_on = day
}

fn Life.check_change_on(self, day: Day) {
  if @died_on is not none { fail Refusal.after_death }
  if day < @born_on { fail Refusal.before_birth }
  if @stays.last() is some(latest) and day < latest.first_day { fail Refusal.out_of_order }
}

fn Life.end_stay_before(edit self, day: Day) {
  latest = @stays.last() else return
  if latest.ends_before(day) { return }
  _ = @stays.pop()
  if latest.first_day < day { @stays.push(Stay { ..latest, last_day: day - 1 }) }
}
