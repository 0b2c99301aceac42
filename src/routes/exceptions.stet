// Exceptions, which are how officers cover days that the bylaws wouldn't.
import error
import json { Json }
import server/http { Created, Reply, Request, Response, SignedIn }
import server/saved_state { Tx }
import server/verbs { Verbs }
import ../rules/calendar { Day }
import ../rules/coverage { Exception, Obstacle }
import ../state { database, day_at, Ruling, State }
import ./common { add_minute, Note, officer_name }
import ./memberships { find_membership }
import ./people { find_person }

pub fn add_routes(edit router: http.Router<Text>) {
  router.read("GET /memberships/:id/exceptions", list)
  router.write("POST /memberships/:id/exceptions", grant)
  router.write("POST /memberships/:id/exceptions/:exception_id/ending", end_early)
}

data ExceptionView {
  id: Text,
  person_id: Text?,
  first_day: Day,
  last_day: Day,
  waives: List<Obstacle>,
  reason: Text,
  officer: Text,
  recorded_on: Day,
}

ExceptionView is Json { writes_null = true }

fn view(id: Str, ruling: Ruling) -> ExceptionView {
  Ruling { exception, reason, officer, recorded_on } = ruling
  Exception { person_id, first_day, last_day, waives } = exception
  ExceptionView { id, person_id, first_day, last_day, waives, reason, officer, recorded_on }
}

data Exceptions is Json { exceptions: List<ExceptionView> }

fn list(_: SignedIn<Text>, request: Request, id: Str) -> Exceptions {
  database.read(request, state => {
    _ = find_membership(state, id)
    rows = state.rulings.all().under(id).to_list()
    Exceptions { exceptions: rows.map((((_, exception_id), ruling)) => view(exception_id, ruling)) }
  })
}

data Grant is Json {
  person_id: Text? = none,
  first_day: Day,
  last_day: Day,
  waives: List<Obstacle>,
  reason: Note,
}

fn grant(caller: SignedIn<Text>, request: Request, id: Str, sent: Grant) -> Response {
  Grant { person_id, first_day, last_day, reason, .. } = sent
  waives = Obstacle.all.filter(obstacle => sent.waives.has(obstacle))
  if waives.is_empty() {
    fail error.bad_request("an exception has to waive something")
  }

  if last_day < first_day { fail error.bad_request("the last day is before the first") }

  database.write(request, caller, (state, tx) => {
    exception = Exception { person_id, first_day, last_day, waives }
    (exception_id, ruling) = add_exception(edit state, edit tx, id, exception, reason)
    Created(view(exception_id, ruling)).respond()
  })
}

// Saves and minutes an exception, and returns its id and its row.
pub fn add_exception(
  edit state: State,
  edit tx: Tx,
  id: Str,
  exception: Exception,
  reason: Str,
) -> (Text, Ruling) {
  Exception { person_id, first_day, last_day, waives } = exception
  var whom = find_membership(state, id).name, about: List<Text> = [id]
  if person_id is some(named) {
    person = find_person(state, named)
    if not person.life.stays.any(stay => stay.membership_id == id) {
      fail error.conflict("they've never been in that household", code: "not_in_the_household")
    }

    whom = person.name
    about.push(named)
  }

  ruling = Ruling { exception, reason, officer: officer_name(tx), recorded_on: day_at(tx.now) }
  exception_id = tx.new_id()
  state.rulings.insert((id, exception_id), ruling)
  waived = waives.map(obstacle => obstacle.name).join(", ")
  text = "Made an exception ({waived}) for {whom} from {first_day} through {last_day}: {reason}"
  add_minute(edit state, edit tx, about, text)
  (exception_id, ruling)
}

data Ending is Json { reason: Note }

// A family may be relying on an exception, so it runs on for as long as a warning would. One that
// wouldn't have begun by then is removed.
fn end_early(
  caller: SignedIn<Text>,
  request: Request,
  id: Str,
  exception_id: Str,
  sent: Ending,
) -> Response {
  database.write(request, caller, (state, tx) => {
    var ruling = error.found(state.rulings.get((id, exception_id)))
    Exception { person_id, first_day, last_day, .. } = ruling.exception
    new_last_day = state.rulebook().last_day_of_notice(day_at(tx.now))
    if last_day <= new_last_day {
      fail error.conflict("it can't be ended before {last_day}", code: "too_soon")
    }

    if new_last_day < first_day {
      state.rulings.remove((id, exception_id))
    } else {
      ruling.exception.last_day = new_last_day
      state.rulings.put((id, exception_id), ruling)
    }

    name = find_membership(state, id).name
    text = "The exception of {first_day} to {last_day} in {name}"
      + " won't apply after {new_last_day}: {sent.reason}"
    var about: List<Text> = [id]
    if person_id is some(named) { about.push(named) }
    add_minute(edit state, edit tx, about, text)
    http.empty(204)
  })
}
