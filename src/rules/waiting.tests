import ./samples { day, sample_bylaws }

fn joined_on(date: Str) -> Life {
  var life = Life(day("2000-01-01"))
  life.move(day(date), "parents", :child)
  life
}

fn is_first_day(rulebook: Rulebook, life: Life, date: Str) -> Bool {
  has_waited(rulebook, life, day(date)) and not has_waited(rulebook, life, day(date) - 1)
}

test "earned days go along to a new household, and a gap only pauses them" {
  rulebook = Rulebook { versions: [sample_bylaws()] }
  var life = joined_on("2026-01-01")
  expect is_first_day(rulebook, life, "2026-04-01")
  life.move(day("2026-02-01"), "own", :holder)
  expect is_first_day(rulebook, life, "2026-04-01")
  life.leave(day("2026-03-01"))
  life.move(day("2026-03-11"), "aunt", :other)
  expect is_first_day(rulebook, life, "2026-04-11")
}

fn amended_to(waiting_days: DayCount) -> Rulebook {
  amendment = Bylaws { ..sample_bylaws(), effective_on: day("2026-03-01"), waiting_days }
  Rulebook { versions: [sample_bylaws(), amendment] }
}

test "an amendment can shorten a wait that has begun, but only lengthens a newcomer's" {
  expect is_first_day(amended_to(30), joined_on("2026-01-01"), "2026-03-01")
  expect is_first_day(amended_to(365), joined_on("2026-01-01"), "2026-04-01")
  expect is_first_day(amended_to(365), joined_on("2026-03-01"), "2027-03-01")
}

test "the bylaws may spare a child who is born into a household" {
  rulebook = Rulebook { versions: [Bylaws { ..sample_bylaws(), newborns_wait: false }] }
  var baby = Life(day("2026-01-01"))
  baby.move(baby.born_on, "parents", :child)
  expect has_waited(rulebook, baby, baby.born_on)
  expect not has_waited(Rulebook { versions: [sample_bylaws()] }, baby, baby.born_on)
  expect is_first_day(rulebook, joined_on("2026-01-01"), "2026-04-01")
}
