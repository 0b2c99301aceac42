import ./bylaws { Bylaws }
import ./samples { day, sample_bylaws }

// He joins on 2026-01-01, and turns 25 on 2027-06-15.
fn dawit(relation: Relation = :child) -> Relative {
  var life = Life(day("2002-06-15"))
  life.move(day("2026-01-01"), "home", relation)
  Relative { id: "dawit", life, stay: life.stays[0] }
}

fn terms(exceptions: [Exception] = []) -> Terms {
  Terms {
    rulebook: Rulebook { versions: [sample_bylaws()] },
    lapses: [Lapse { first_day: day("2026-09-01"), last_day: day("2026-09-30") }],
    exceptions,
  }
}

fn history(given: Terms, relative: Relative) -> List<Text> {
  periods = given.periods(relative, day("2025-01-01"), day("2027-12-31"))
  periods.map(period => "{period.first_day} {period.last_day} {period.status.name}")
}

test "a child waits, is covered apart from a lapse, and outgrows the age limit" {
  expect history(terms(), dawit()) == [
    "2026-01-01 2026-03-31 waiting",
    "2026-04-01 2026-08-31 covered",
    "2026-09-01 2026-09-30 lapsed",
    "2026-10-01 2027-06-14 covered",
    "2027-06-15 2027-12-31 not_eligible",
  ]
}

test "a holder is always eligible, and a relation is only while the bylaws list it" {
  expect history(terms(), dawit(:holder)).last() == "2026-10-01 2027-12-31 covered"
  expect history(terms(), dawit(:sibling)) == ["2026-01-01 2027-12-31 not_eligible"]

  amendment = Bylaws { ..sample_bylaws(), effective_on: day("2027-01-01"), covers: [] }
  amended = Terms { ..terms(), rulebook: Rulebook { versions: [sample_bylaws(), amendment] } }
  expect history(amended, dawit(:spouse)).last_items(2)
    == ["2026-10-01 2026-12-31 covered", "2027-01-01 2027-12-31 not_eligible"]
}

fn status_with(person_id: Text?, waived: Obstacle, on: Str) -> Status {
  (first_day, last_day) = (day("2025-01-01"), day("2026-09-10"))
  terms([Exception { person_id, first_day, last_day, waives: [waived] }]).status(dawit(), day(on))
}

test "an exception sets aside only what it names, for whom and when it says" {
  expect status_with(none, :lapse, "2026-09-10") == :covered_by_exception
  expect status_with("dawit", :lapse, "2026-09-10") == :covered_by_exception
  expect status_with("almaz", :lapse, "2026-09-10") == :lapsed
  expect status_with(none, :lapse, "2026-09-11") == :lapsed
  expect status_with(none, :waiting, "2026-09-10") == :lapsed
  expect status_with(none, :waiting, "2026-01-01") == :covered_by_exception
  expect status_with(none, :waiting, "2025-12-31") == :not_in_a_household
  expect status_with(none, :lapse, "2026-08-31") == :covered
}
