// The waiting period. It belongs to the person and not to a membership, so it goes where they go.
import ./bylaws { Bylaws, DayCount, Relation, Rulebook }
import ./calendar { Day }
import ./lives { days_within, Life, Stay }

// The days before `day` that they spent in any member household, as any kind of relative.
pub fn days_earned(life: Life, day: Day) -> Int {
  claim result == days_within(life.stays, day)

  life.stays.sum(stay => days_before(stay, day))
}

fn days_before(stay: Stay, day: Day) -> Int {
  end = if stay.last_day is some(last) { min(last + 1, day) } else { day }
  max(Int(end - stay.first_day), 0)
}

spec fn is_enough(rulebook: Rulebook, born_on: Day, joined_on: Day, earned: Int, day: Day) -> Bool {
  meets(rulebook.on(joined_on), born_on == joined_on, earned) or any version in rulebook.versions {
    joined_on < version.effective_on <= day and meets(version, born_on == joined_on, earned)
  }
}

spec fn meets(version: Bylaws, is_newborn: Bool, earned: Int) -> Bool {
  earned >= version.waiting_days or (is_newborn and not version.newborns_wait and earned >= 0)
}

// The wait that applied when they first joined, or any shorter one that has applied since.
pub fn days_required(rulebook: Rulebook, life: Life, day: Day) -> DayCount {
  claim if life.stays.first() is some(first) {
    every earned: Int {
      (earned >= result) == is_enough(rulebook, life.born_on, first.first_day, earned, day)
    }
  }

  joined_on = life.stays.first()?.first_day else day
  is_newborn = joined_on == life.born_on
  var required = wait_under(rulebook.on(joined_on), is_newborn)
  for version in rulebook.versions {
    if joined_on < version.effective_on <= day {
      required = min(required, wait_under(version, is_newborn))
    }
  }

  required
}

fn wait_under(version: Bylaws, is_newborn: Bool) -> DayCount {
  if is_newborn and not version.newborns_wait { 0 } else { version.waiting_days }
}

pub fn has_waited(rulebook: Rulebook, life: Life, day: Day) -> Bool {
  claim result
    == (life.stays.first() is some(first)
      and is_enough(rulebook, life.born_on, first.first_day, days_within(life.stays, day), day))

  life.stays.size > 0 and days_earned(life, day) >= days_required(rulebook, life, day)
}

// The first day on which they have waited, if their stays as recorded ever get that far.
pub fn completed_on(rulebook: Rulebook, life: Life) -> Day? {
  first = try life.stays.first()
  latest = try life.stays.last()
  for day in first.first_day
      ..=latest.first_day + Day(days_required(rulebook, life, first.first_day)) {
    if has_waited(rulebook, life, day) { return day }
  }

  none
}

// Someone who had waited on one day has also waited on every later one, whichever amendments take
// effect, and whenever and wherever they move. It's only here to be proved.
pub fn moving_never_restarts_the_wait(
  rulebook: Rulebook,
  life: Life,
  waited_on: Day,
  later: Day,
  moved_on: Day,
  membership_id: Str,
  relation: Relation,
) -> Bool {
  require waited_on <= later, has_waited(rulebook, life, waited_on)
  claim if succeeds { result }

  var moved = copy life
  moved.move(moved_on, membership_id, relation)
  has_waited(rulebook, life, later) and has_waited(rulebook, moved, later)
}

// Nor does adopting or withdrawing an amendment. `past` are the versions that have taken effect,
// which `State.rules` keeps as they are, and `before` and `after` differ in those still to come.
pub proof fn amending_never_restarts_the_wait(
  before: Rulebook,
  after: Rulebook,
  past: Size,
  life: Life,
  today: Day,
  later: Day,
) {
  require 0 < past <= min(before.versions.size, after.versions.size)
  require before.versions[..past] == after.versions[..past]
  require every version in before.versions[past..] { version.effective_on > today }
  require every version in after.versions[past..] { version.effective_on > today }
  require life.stays.first() is some(first) and first.first_day <= today <= later

  claim if has_waited(before, life, today) { has_waited(after, life, later) }
}
