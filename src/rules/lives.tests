import ./samples { day }

fn child_at_home() -> Life {
  var life = Life(day("2004-02-29"))
  life.move(day("2024-01-01"), "parents", :child)
  life
}

test "a move ends one stay the day before the next begins" {
  var life = child_at_home()
  life.move(day("2026-06-01"), "own", :holder)
  expect life.stay_on(day("2023-12-31")) is none
  expect life.stay_on(day("2026-05-31"))?.membership_id == "parents"
  expect life.stay_on(day("2026-06-01"))?.membership_id == "own"
  expect life.move(day("2026-05-31"), "aunt", :other) fails :out_of_order

  life.move(day("2026-06-01"), "aunt", :other)
  expect life.stays.map(stay => stay.membership_id) == ["parents", "aunt"]
}

test "someone is in their household on the day that they die, and not on the day that they leave" {
  var left = child_at_home(), died = child_at_home()
  left.leave(day("2025-01-01"))
  died.die(day("2025-01-01"))
  expect left.stays[0].last_day == day("2024-12-31")
  expect died.stays[0].last_day == day("2025-01-01")
  expect left.leave(day("2025-02-01")) fails :not_in_a_household
  expect died.move(day("2025-02-01"), "own", :holder) fails :after_death

  left.die(day("2026-01-01"))
  expect left.stays[0].last_day == day("2024-12-31")
}

test "an impossible history is refused" {
  (born, stays) = (child_at_home().born_on, child_at_home().stays)
  expect Life.of(born, none, stays) == child_at_home()
  expect Life.of(born, none, stays + stays) fails :out_of_order
  expect Life.of(born, none, [Stay { ..stays[0], last_day: born }]) fails :out_of_order
  expect Life.of(day("2024-01-02"), none, stays) fails :before_birth
  expect Life.of(born, born - 1, []) fails :before_birth
  expect Life.of(born, day("2025-01-01"), stays) fails :after_death
}

expect child_at_home().age_on(day("2029-02-28")) == 24
expect child_at_home().age_on(day("2029-03-01")) == 25
