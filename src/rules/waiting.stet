// The waiting period. It belongs to the person and not to a membership, so it goes where they go.
import ./bylaws { Bylaws, DayCount, Rulebook }
import ./calendar { Day }
import ./lives { Life, Stay }

// The days before `day` that they spent in any member household, as any kind of relative.
pub fn days_earned(life: Life, day: Day) -> Int { life.stays.sum(stay => days_before(stay, day)) }

fn days_before(stay: Stay, day: Day) -> Int {
  end = if stay.last_day is some(last) { min(last + 1, day) } else { day }
  max(Int(end - stay.first_day), 0)
}

// The wait that applied when they first joined, or any shorter one that has applied since.
pub fn days_required(rulebook: Rulebook, life: Life, day: Day) -> DayCount {
  joined_on = life.stays.first()?.first_day else day
  is_newborn = joined_on == life.born_on
  var required = wait_under(rulebook.on(joined_on), is_newborn)
  for version in rulebook.versions {
    if joined_on < version.effective_on <= day {
      required = min(required, wait_under(version, is_newborn))
    }
  }

  required
}

fn wait_under(version: Bylaws, is_newborn: Bool) -> DayCount {
  if is_newborn and not version.newborns_wait { 0 } else { version.waiting_days }
}

pub fn has_waited(rulebook: Rulebook, life: Life, day: Day) -> Bool {
  life.stays.size > 0 and days_earned(life, day) >= days_required(rulebook, life, day)
}

// The first day on which they have waited, if their stays as recorded ever get that far.
pub fn completed_on(rulebook: Rulebook, life: Life) -> Day? {
  first = try life.stays.first()
  latest = try life.stays.last()
  for day in first.first_day
      ..=latest.first_day + Day(days_required(rulebook, life, first.first_day)) {
    if has_waited(rulebook, life, day) { return day }
  }

  none
}
