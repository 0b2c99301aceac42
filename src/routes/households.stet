// What happens to a household: people move in, leave and die.
import json { Json }
import server/http { Created, Reply, Request, Response, SignedIn }
import server/saved_state { Tx }
import server/verbs { Verbs }
import ../rules/bylaws { Relation }
import ../rules/calendar { Day }
import ../state { database, Person, State }
import ./common { add_minute, day_at, day_so_far, Note }
import ./memberships { find_membership, membership_view }
import ./people { edit_life, find_person, person_view }

pub fn add_routes(edit router: http.Router<Text>) {
  router.write("POST /people/:id/moves", move)
  router.write("POST /people/:id/departure", leave)
  router.write("POST /people/:id/death", die)
}

// Minutes a change to someone's life, under them and the households on either side of `day`.
fn minute_change(edit state: State, edit tx: Tx, id: Str, day: Day, text: Str) {
  life = find_person(state, id).life
  households = [day - 1, day].filter_map(near => life.stay_on(near)?.membership_id)
  add_minute(edit state, edit tx, households + [Text(id)], text)
}

fn move_in(
  edit state: State,
  edit tx: Tx,
  id: Str,
  day: Day,
  membership_id: Str,
  relation: Relation,
) {
  household = find_membership(state, membership_id).name
  person = edit_life(edit state, id, life => life.move(day, membership_id, relation))
  text = "{person.name} is in {household} as {relation.words} from {day}."
  minute_change(edit state, edit tx, id, day, text)
}

fn move_out(edit state: State, edit tx: Tx, id: Str, day: Day) {
  person = edit_life(edit state, id, life => life.leave(day))
  minute_change(edit state, edit tx, id, day, "{person.name} left their household on {day}.")
}

fn person_response(state: State, id: Str) -> Response {
  Reply.respond(person_view(id, find_person(state, id)))
}

data Move is Json { membership_id: Text, relation: Relation, on: Day? = none }

// This also records a birth, a first enrollment, or a new relation in the same household.
fn move(caller: SignedIn<Text>, request: Request, id: Str, sent: Move) -> Response {
  database.write(request, caller, (state, tx) => {
    day = day_so_far(tx, sent.on)
    move_in(edit state, edit tx, id, day, sent.membership_id, sent.relation)
    person_response(state, id)
  })
}

data Dated is Json { on: Day? = none }

fn leave(caller: SignedIn<Text>, request: Request, id: Str, sent: Dated) -> Response {
  database.write(request, caller, (state, tx) => {
    move_out(edit state, edit tx, id, day_so_far(tx, sent.on))
    person_response(state, id)
  })
}

// A membership outlives its holder. The rest of the household stays covered, and dues go on.
fn die(caller: SignedIn<Text>, request: Request, id: Str, sent: Dated) -> Response {
  database.write(request, caller, (state, tx) => {
    day = day_so_far(tx, sent.on)
    person = edit_life(edit state, id, life => life.die(day))
    minute_change(edit state, edit tx, id, day, "{person.name} died on {day}.")
    person_response(state, id)
  })
}
