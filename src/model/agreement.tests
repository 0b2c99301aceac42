// The server has to agree with the model on drawn steps. Each test begins with some of its own, to
// bring the society to where its subject matters.
import server/scenarios
import ../main { with_server }
import ../scenes/requests { date_after, giving, last_minute, unpaid_deaths }
import ./society { Edition, Home, Who }
import ./trial {
  Action, Claim, DaysAgo, DaysAhead, DuesAction, FuneralAction, HouseholdAction, Installment,
  LateMove, live_through, Pause, PayoutAge, Skipped, Trial,
}

type Steps = List<(Action, Pause)> where it.size <= 20
type HouseholdSteps = List<(HouseholdAction, Pause)> where it.size <= 20
type DuesSteps = List<(DuesAction, Pause)> where it.size <= 20
type FuneralSteps = List<(FuneralAction, Pause)> where it.size <= 12

fn check_against_model(steps: [(Action, Pause)]) {
  var trial = live_through(steps)
  trial.compare_days()
}

fn as_steps(steps: [(DuesAction, Pause)]) -> List<(Action, Pause)> {
  steps.map(((action, pause)) => (Action.dues(action), pause))
}

// One family is under a warning, since few generated runs would get that far.
fn warned_opening() -> List<(Action, Pause)> { as_steps([(:miss_turn(1), 4), (:warn(0), 1)]) }

test "coverage agrees with a society that's lived through day by day" (steps: Steps)
    with scenarios {
  set_time_limit(120s)
  with_server(() => check_against_model(warned_opening() + steps))
}

// The steps come close together, so that many fall within one warning's period, or on one day.
test "a warning takes what the family was told, whatever is recorded around it" (steps: DuesSteps)
    with scenarios {
  set_time_limit(120s)
  opening_steps: List<(DuesAction, Pause)> = [
    (:pay(0, 1), 2),
    (:waive(1, 1), 0),
    (:warn(0), 0),
    (:warn(1), 0),
  ]
  busy_steps: List<(DuesAction, Pause)> = steps.map(((action, pause)) => (action, Pause(pause % 2)))
  with_server(() => check_against_model(as_steps(opening_steps + busy_steps)))
}

// One family has just lapsed, and the other is on the last day of its warning.
test "a backdated payment is refused just when it would cover a lapsed day" (
  payments: [(Home, Installment, DaysAgo, Pause); 4],
  steps: DuesSteps,
) with scenarios {
  set_time_limit(120s)
  var all: List<(DuesAction, Pause)> = [(:pay(0, 1), 2), (:warn(0), 1), (:warn(1), 3)]
  for (home, installment, days_ago, pause) in payments {
    all.push((:backdate(home, installment, days_ago), Pause(pause % 2)))
  }

  with_server(() => check_against_model(as_steps(all + steps)))
}

// Both families have lapsed, two days apart.
test "with a reason, a payment counts from its date, and exceptions name just the days that change" (
  payments: [(Home, Installment, DaysAgo, Pause); 4],
  steps: DuesSteps,
) with scenarios {
  set_time_limit(120s)
  var all: List<(DuesAction, Pause)> = [(:pay(0, 1), 2), (:warn(0), 2), (:warn(1), 4)]
  for (home, installment, days_ago, pause) in payments {
    all.push((:backdate_with_reason(home, installment, days_ago), Pause(pause % 3)))
  }

  with_server(() => check_against_model(as_steps(all + steps)))
}

// Both families are warned and pay something, and then a payment is moved on each day as the
// warnings run out.
test "moved payments agree with the model, and put no day that has come into a lapse" (
  paid: [Installment; 2],
  wait: Pause,
  moves: [(Skipped, DuesAction); 6],
  steps: DuesSteps,
) with scenarios {
  set_time_limit(120s)
  var all: List<(DuesAction, Pause)> = [(:pay(0, 1), 2), (:warn(0), 1), (:warn(1), 0)]
  all += [(:pay(1, paid[1]), 0), (:pay(0, paid[0]), wait)]
  for (skipped, action) in moves { all += [(:transfer(skipped), 0), (action, 1)] }

  with_server(() => check_against_model(as_steps(all + steps)))
}

// Each family has paid part of its dues. Those payments then wander, and a family is warned between
// moves whenever it can be.
test "wherever a payment goes, it counts toward just the warnings that didn't allow for it" (
  moves: [(Skipped, Home, Home, DuesAction, Pause); 6],
) with scenarios {
  set_time_limit(120s)
  var all: List<(DuesAction, Pause)> = [(:pay(0, 1), 0), (:pay(1, 2), 2)]
  for (skipped, to, warned, action, pause) in moves {
    all += [(:warn(warned), 0), (:transfer_by_detour(skipped, to), 0), (action, Pause(pause % 3))]
  }

  with_server(() => check_against_model(as_steps(all)))
}

// Two amendments take effect around the turn of a month, while one family is under a warning and a
// newcomer is waiting.
test "an amendment changes only what it should, from its day on" (
  amendments: [(Edition, DaysAhead); 2],
  steps: Steps,
) with scenarios {
  set_time_limit(120s)
  var all = as_steps(List.filled(5, (DuesAction.pay(1, 1), Pause(5))))
  for (edition, days_ahead) in amendments { all.push((:bylaws(:amend(edition, days_ahead)), 1)) }
  all.push((:household(:move(4, 1, :child)), 0))
  all += as_steps([(:warn(0), 2), (:miss_turn(1), 3), (:miss_turn(1), 1)])
  with_server(() => check_against_model(all + steps))
}

// Everyone is partway through their wait, and the first family's warning is about to run out.
test "coverage follows each person as a household changes hands" (
  event: HouseholdAction,
  successor: Who,
  steps: HouseholdSteps,
) with scenarios {
  set_time_limit(120s)
  events: List<(HouseholdAction, Pause)> = [(event, 1), (:take_over(0, successor), 0)]
  changes = (events + steps).map(((action, pause)) => (Action.household(action), Pause(pause % 3)))
  with_server(() => check_against_model(as_steps([(:pay(1, 4), 2), (:warn(0), 0)]) + changes))
}

// The days that a minute gives as lapsed, as in "2027-03-20 through 2027-03-24".
fn days_named(minute: Str, today: Int) -> List<Int> {
  var days = List<Int>()
  for first in 0..=today {
    for last in first..=today {
      if not minute.contains("{date_after(first)} through {date_after(last)}") { continue }
      for day in first..=last { days.push(day) }
    }
  }

  days
}

// The first family lapses on day 6 and the second on day 8, unless the steps prevent it. The model
// can't live through a backdated move, so that comes last.
test "a backdated move needs a reason just when it leaves lapsed days, and its minute has them" (
  steps: [(DuesAction, Pause); 4],
  late: LateMove,
  who: Who,
  days_ago: DaysAgo,
) with scenarios {
  set_time_limit(120s)
  first_steps: List<(DuesAction, Pause)> = [(:pay(0, 1), 2), (:warn(0), 2), (:warn(1), 1)]
  with_server(() => {
    trial = live_through(as_steps(first_steps + steps))
    (chair, today) = (trial.chair, trial.society.today)
    on = max(today - days_ago, 0)
    (path, request, to) = trial.late_move(late, who, date_after(on))
    lapsed_days = trial.society.lapsed_days_away(who, to, on)

    var reply = chair.post(path, request)
    needed_reason = reply.contains("would_cover_the_past")
    if needed_reason { reply = chair.post(path, giving("told late", request)) }
    if reply.status() is 200 | 201 {
      expect needed_reason == not lapsed_days.is_empty()
      expect days_named(last_minute(chair, trial.people[who]), today) == lapsed_days
    } else {
      expect not needed_reason
      expect reply.text_at("error") is "not_in_a_household" | "already_married" | "bad_request"
    }
  })
}

test "a widow takes over a lapsed membership, remarries and closes it, as the model says"
    with scenarios {
  steps: List<(Action, Pause)> = [
    (:household(:die(0)), 0),
    (:household(:take_over(0, 3)), 0),
    (:household(:close(0)), 1),
    (:household(:take_over(0, 3)), 2),
    (:household(:marry(3, 4)), 2),
    (:dues(:pay_as_told(0)), 5),
    (:household(:move(2, 1, :child)), 5),
    (:household(:marry(2, 4)), 5),
    (:dues(:miss_turn(0)), 5),
    (:dues(:pay(0, 1)), 1),
    (:household(:close(0)), 1),  // on the day that April's dues would fall due
    (:dues(:warn(0)), 0),
  ]

  with_server(() => check_against_model(warned_opening() + steps))
}

// Everyone's wait ends as the first family is warned. Up to three people then die, and are paid
// for, around the days on which it lapses and an amendment takes effect.
test "benefits and their deductions agree with the model" (
  amendment: (Edition, DaysAhead),
  deaths: [(Who, Pause); 3],
  claims: [(PayoutAge, Bool, Pause); 3],
  steps: FuneralSteps,
) with scenarios {
  set_time_limit(120s)
  var all: List<(FuneralAction, Pause)> = [
    (:dues(:miss_turn(0)), 5),
    (:other(:bylaws(:amend(amendment.0, amendment.1))), 1),
    (:dues(:warn(0)), 0),
  ]

  for (who, pause) in deaths { all.push((:die(who), Pause(pause % 3))) }
  for at, (days_ago, has_reason, pause) in claims {
    all.push((:pay_out(Claim { who: deaths[at].0, days_ago, has_reason }), Pause(pause % 3)))
  }

  with_server(() => {
    var trial = Trial()
    for (action, pause) in all + steps {
      trial.record_funeral(action)
      trial.compare_standings()
      expect unpaid_deaths(trial.chair) == trial.society.unpaid()
      trial.pass_days(pause)
    }

    trial.compare_payouts()
    trial.compare_days()
  })
}
