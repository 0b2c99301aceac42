// The people whom the society knows, whether or not they're in a member household.
import error
import json { Json }
import unicode
import server/http { Created, Reply, Request, Response, SignedIn }
import server/saved_state { Tx }
import server/verbs { Verbs }
import ../rules/calendar { Day, Run }
import ../rules/lapses { lapsed_runs }
import ../rules/lives { Life, Refusal, Stay }
import ../state { database, day_at, Person, State }
import ./common { add_minute, day_so_far, Name, Note, Page, PageSize, with_reason }
import ./memberships { find_membership }

// allow(mass-assignment): a correction sets every field of a stay.
pub fn add_routes(edit router: http.Router<Text>) {
  router.read("GET /people", list)
  router.write("POST /people", add)
  router.read("GET /people/:id", show)
  router.write("PUT /people/:id", correct)
}

pub fn find_person(state: State, id: Str) -> Person {
  state.people.get(id) else fail error.not_found("there's no such person")
}

pub fn error_for(refusal: Refusal) -> error.Error {
  match refusal {
    :before_birth => error.conflict("that's before the person was born", code: "before_birth")
    :after_death => error.conflict("the person's death is recorded", code: "after_death")
    :out_of_order =>
      error.conflict("a person's stays have to be in order, and not overlap", code: "out_of_order")
    :not_in_a_household =>
      error.conflict("the person wasn't in a household on that day", code: "not_in_a_household")
  }
}

// Changes someone's history from `day` on. The minute is their name followed by `what_happened`,
// and is listed under them and the households that they came from and went to. It takes a `reason`
// to move them out of a household for past days on which that was lapsed.
pub fn edit_life(
  edit state: State,
  edit tx: Tx,
  id: Str,
  day: Day,
  what_happened: Str,
  reason: Str?,
  change: fn(edit Life) fails Refusal,
) {
  var person = find_person(state, id)
  replaced = person.life.stay_on(day)
  change(edit person.life) catch refusal { fail error_for(refusal) }
  state.people.put(id, person)

  var text = "{person.name} {what_happened}"
  if replaced is some(left) and person.life.stay_on(day)?.membership_id != left.membership_id {
    runs = lapsed_days_from(state, left, day, day_at(tx.now))
    if not runs.is_empty() {
      if reason is none {
        fail error.conflict(
          "that date takes them out of a household while it was lapsed, so give a `reason` for it",
          code: "would_cover_the_past",
        )
      }

      household = find_membership(state, left.membership_id).name
      days = runs.map(run => "{run.first_day} through {run.last_day}").join(" and ")
      text.add(" That takes them out of {household} while it was lapsed, {days}.")
    }
  }

  stays = [person.life.stay_on(day - 1), replaced, person.life.stay_on(day)]
  households = stays.filter_map(stay => stay?.membership_id)
  add_minute(edit state, edit tx, households + [Text(id)], with_reason(text, reason), reason)
}

// The days of a stay, from `first` until yesterday, on which its membership was open and lapsed.
fn lapsed_days_from(state: State, stay: Stay, first: Day, today: Day) -> List<Run> {
  last_open_day = find_membership(state, stay.membership_id).last_day(today - 1)
  last = min(stay.last_day else today, last_open_day)
  if last < first { return [] }
  lapsed_runs(state.lapses(stay.membership_id, today), first, last)
}

pub data PersonView {
  id: Text,
  name: Text,
  phone: Text?,
  born_on: Day,
  died_on: Day?,
  stays: List<Stay>,
}

pub PersonView is Json { writes_null = true }

pub fn person_view(id: Str, person: Person) -> PersonView {
  PersonView {
    id,
    name: person.name,
    phone: person.phone,
    born_on: person.life.born_on,
    died_on: person.life.died_on,
    stays: person.life.stays,
  }
}

data Search is http.Query { name: Text = "", from: Text = "", limit: PageSize = 50 }

fn list(_: SignedIn<Text>, request: Request, search: Search) -> Page<PersonView> {
  wanted = unicode.lower(search.name)
  database.read(request, state => {
    page = state.people.all().page(search.from, search.limit, (id, person) => {
      if unicode.lower(person.name).contains(wanted) { some(person_view(id, person)) } else { none }
    })

    Page { items: page.items, next: page.next }
  })
}

fn show(_: SignedIn<Text>, request: Request, id: Str) -> PersonView {
  database.read(request, state => person_view(id, find_person(state, id)))
}

data NewPerson is Json { name: Name, born_on: Day, phone: Name? = none }

fn add(caller: SignedIn<Text>, request: Request, new: NewPerson) -> Response {
  database.write(request, caller, (state, tx) => {
    id = tx.new_id()
    person = Person { name: new.name, phone: new.phone, life: Life(day_so_far(tx, new.born_on)) }
    state.people.insert(id, person)
    add_minute(edit state, edit tx, [id], "Added {person.name}, born on {new.born_on}.")
    Created(person_view(id, person)).respond()
  })
}

// `stays` has no default, so that leaving it out can't erase them. `phone` and `died_on` are none
// if they're left out, and `some(none)` if they're null.
data Correction is Json {
  name: Name,
  phone: Name?? = none,
  born_on: Day,
  died_on: Day?? = none,
  stays: List<Stay>,
  reason: Note,
}

fn Correction.applied_to(self, was: Person) -> Person {
  // Nothing that a correction leaves out is lost.
  claim if succeeds and @phone is none { result.phone == was.phone }
  claim if succeeds and @died_on is none { result.life.died_on == was.life.died_on }

  life = was.life.corrected(@born_on, @died_on, @stays) catch refusal { fail error_for(refusal) }
  Person { name: @name, phone: @phone else was.phone, life }
}

// Replaces a record that was entered wrongly. The minutes keep what it said before.
fn correct(caller: SignedIn<Text>, request: Request, id: Str, sent: Correction) -> Response {
  database.write(request, caller, (state, tx) => {
    was = find_person(state, id)
    for day in [some(sent.born_on), sent.died_on else none] { _ = day_so_far(tx, day) }
    for stay in sent.stays {
      for day in [some(stay.first_day), stay.last_day] { _ = day_so_far(tx, day) }
      _ = find_membership(state, stay.membership_id)
    }

    person = sent.applied_to(was)
    state.people.put(id, person)

    households = (was.life.stays + sent.stays).map(stay => stay.membership_id)
    earlier = json.encode(person_view(id, was))
    text = "Corrected the record of {person.name}: {sent.reason} (it was {earlier})"
    add_minute(edit state, edit tx, households + [Text(id)], text, sent.reason)
    Reply.respond(person_view(id, person))
  })
}
