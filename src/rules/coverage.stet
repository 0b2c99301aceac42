// Whether a membership covered someone on a day, and their periods of coverage.
import json { Json }
import ./bylaws { Relation, Rulebook }
import ./calendar { Day }
import ./lapses { is_lapsed, Lapse }
import ./lives { Life, Stay }
import ./waiting { has_waited }

// What can keep someone in a household from being covered. `eligibility` is their relation and age.
pub type Obstacle = eligibility | waiting | lapse

// The officers set some obstacles aside, for one person or else for the whole household.
pub data Exception { person_id: Text?, first_day: Day, last_day: Day, waives: List<Obstacle> }

pub fn Exception.applies(self, person_id: Str, day: Day) -> Bool {
  @first_day <= day <= @last_day and (@person_id is not some(named) or named == person_id)
}

// All that one membership contributes to its household's coverage.
pub data Terms { rulebook: Rulebook, lapses: List<Lapse>, exceptions: List<Exception> }

// One person during one of their stays.
pub data Relative { id: Text, life: Life, stay: Stay }

pub table Status       | is_covered: Bool {
  covered              | true
  covered_by_exception | true
  not_in_a_household   | false
  not_eligible         | false
  waiting              | false
  lapsed               | false
}

pub fn is_eligible(rulebook: Rulebook, relative: Relative, day: Day) -> Bool {
  if relative.stay.relation == :holder { return true }
  covered = rulebook.on(day).terms_for(relative.stay.relation) else return false
  covered.under_age is not some(limit) or relative.life.age_on(day) < limit
}

pub fn Terms.waives(self, obstacle: Obstacle, person_id: Str, day: Day) -> Bool {
  @exceptions.any(exception => exception.applies(person_id, day) and exception.waives.has(obstacle))
}

spec fn is_excepted(terms: Terms, obstacle: Obstacle, person_id: Str, day: Day) -> Bool {
  any exception in terms.exceptions {
    exception.first_day <= day <= exception.last_day
      and exception.waives.has(obstacle)
      and (exception.person_id is none
        or (exception.person_id is some(named) and named == person_id))
  }
}

// If several things stand in the way, this names the first.
pub fn Terms.status(self, relative: Relative, day: Day) -> Status {
  claim result.is_covered
    == (relative.stay.has(day)
      and (is_eligible(@rulebook, relative, day)
        or is_excepted(self, :eligibility, relative.id, day))
      and (has_waited(@rulebook, relative.life, day)
        or is_excepted(self, :waiting, relative.id, day))
      and (not is_lapsed(@lapses, day) or is_excepted(self, :lapse, relative.id, day)))

  // Nobody is given a reason that isn't so.
  claim if result == :lapsed { is_lapsed(@lapses, day) }
  claim if result == :waiting { not has_waited(@rulebook, relative.life, day) }
  claim if result == :not_eligible { not is_eligible(@rulebook, relative, day) }

  if not relative.stay.has(day) { return :not_in_a_household }

  is_left_out = not is_eligible(@rulebook, relative, day)
  is_waiting = not has_waited(@rulebook, relative.life, day)
  has_lapsed = is_lapsed(@lapses, day)
  if is_left_out and not @waives(:eligibility, relative.id, day) { return :not_eligible }
  if is_waiting and not @waives(:waiting, relative.id, day) { return :waiting }
  if has_lapsed and not @waives(:lapse, relative.id, day) { return :lapsed }
  if is_left_out or is_waiting or has_lapsed { :covered_by_exception } else { :covered }
}

pub data Period {
  first_day: Day,
  last_day: Day,
  is_covered: Bool,
  status: Status,
  membership_id: Text,
  relation: Relation,
}

pub Period is Json

pub spec fn Period.has(self, day: Day) -> Bool { @first_day <= day <= @last_day }

// Splits the part of a stay from `first` through `last` into runs of days with one status. It asks
// about every day, so that a new rule can't be left out of the periods.
pub fn Terms.periods(self, relative: Relative, first: Day, last: Day) -> List<Period> {
  // Every day of the stay that was asked about is in a period, and no other day is.
  claim every day: Day {
    (any period in result { period.has(day) }) == (first <= day <= last and relative.stay.has(day))
  }

  // They're in order, with no day in two of them, and each runs for as long as its status does.
  claim every period in result { period.first_day <= period.last_day }
  claim every later in 0..result.size {
    every earlier in 0..later { result[earlier].last_day < result[later].first_day }
  }

  claim every at in 1..result.size { result[at - 1].status != result[at].status }

  claim every period in result {
    period.is_covered == period.status.is_covered
      and period.membership_id == relative.stay.membership_id
      and period.relation == relative.stay.relation
  }

  claim every period in result {
    every day: Day {
      if period.has(day) { period.status == @status(relative, day) }
    }
  }

  Stay { membership_id, relation, first_day, last_day } = relative.stay
  start = max(first, first_day)
  var periods = List<Period>()
  for day in start..=min(last, last_day else last) {
    invariant if periods.last() is some(latest) { latest.last_day == day - 1 } else { day == start }

    status = @status(relative, day)
    if periods.last()?.status == status {
      periods[periods.size - 1].last_day = day
    } else {
      is_covered = status.is_covered
      periods.push(Period {
        first_day: day,
        last_day: day,
        is_covered,
        status,
        membership_id,
        relation,
      })
    }
  }

  periods
}
