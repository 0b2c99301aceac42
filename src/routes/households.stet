// What happens to a household: people move, marry, leave and die, and its membership changes hands
// or closes.
import error
import json { Json }
import server/http { Created, Reply, Request, Response, SignedIn }
import server/saved_state { Tx }
import server/verbs { Verbs }
import ../rules/bylaws { Relation }
import ../rules/calendar { Day }
import ../state { database, day_at, Person, State }
import ./common { add_minute, day_so_far, Note }
import ./memberships { find_membership, membership_view }
import ./people { edit_life, error_for, find_person, person_view }

pub fn add_routes(edit router: http.Router<Text>) {
  router.write("POST /people/:id/moves", move)
  router.write("POST /people/:id/departure", leave)
  router.write("POST /people/:id/death", die)
  router.write("POST /marriages", marry)
  router.write("POST /memberships/:id/takeover", take_over)
  router.write("POST /memberships/:id/closing", close)
}

fn move_in(
  edit state: State,
  edit tx: Tx,
  id: Str,
  day: Day,
  membership_id: Str,
  relation: Relation,
  reason: Str? = none,
) {
  household = find_membership(state, membership_id).name
  text = "is in {household} as {relation.words} from {day}."
  edit_life(
    edit state,
    edit tx,
    id,
    day,
    text,
    reason,
    life => life.move(day, membership_id, relation),
  )
}

fn move_out(edit state: State, edit tx: Tx, id: Str, day: Day, reason: Str? = none) {
  text = "left their household on {day}."
  edit_life(edit state, edit tx, id, day, text, reason, life => life.leave(day))
}

fn person_response(state: State, id: Str) -> Response {
  Reply.respond(person_view(id, find_person(state, id)))
}

data Move is Json { membership_id: Text, relation: Relation, on: Day? = none, reason: Note? = none }

// This also records a birth, a first enrollment, or a new relation in the same household.
fn move(caller: SignedIn<Text>, request: Request, id: Str, sent: Move) -> Response {
  database.write(request, caller, (state, tx) => {
    day = day_so_far(tx, sent.on)
    move_in(edit state, edit tx, id, day, sent.membership_id, sent.relation, sent.reason)
    person_response(state, id)
  })
}

data Departure is Json { on: Day? = none, reason: Note? = none }

fn leave(caller: SignedIn<Text>, request: Request, id: Str, sent: Departure) -> Response {
  database.write(request, caller, (state, tx) => {
    move_out(edit state, edit tx, id, day_so_far(tx, sent.on), sent.reason)
    person_response(state, id)
  })
}

data DeathReport is Json { on: Day? = none }

// A membership outlives its holder. The rest of the household stays covered, and dues go on.
fn die(caller: SignedIn<Text>, request: Request, id: Str, sent: DeathReport) -> Response {
  database.write(request, caller, (state, tx) => {
    day = day_so_far(tx, sent.on)
    edit_life(edit state, edit tx, id, day, "died on {day}.", none, life => life.die(day))
    person_response(state, id)
  })
}

// `newcomer_id` marries `member_id`, and joins the household that they're in.
data Marriage is Json { member_id: Text, newcomer_id: Text, on: Day? = none, reason: Note? = none }

table relation_by_marriage(to: Relation) -> Relation {
  :holder  => :spouse
  :child   => :child_in_law
  :sibling => :sibling_in_law
  else     => :other
}

fn marry(caller: SignedIn<Text>, request: Request, sent: Marriage) -> Response {
  database.write(request, caller, (state, tx) => {
    day = day_so_far(tx, sent.on)
    if sent.member_id == sent.newcomer_id { fail error.bad_request("a marriage takes two people") }
    (member, newcomer) = (find_person(state, sent.member_id), find_person(state, sent.newcomer_id))
    stay = member.life.stay_on(day) else fail error_for(:not_in_a_household)

    household = state.household(stay.membership_id, day)
    if stay.relation == :holder and household.any(resident => resident.stay.relation == :spouse) {
      fail error.conflict("the holder has a spouse in the household", code: "already_married")
    }

    if household.any(
      resident => resident.id == sent.newcomer_id and resident.stay.relation == :holder
    ) {
      fail error.conflict("give the holder as the member, not the newcomer", code: "is_holder")
    }

    text = "{member.name} married {newcomer.name} on {day}."
    add_minute(edit state, edit tx, [stay.membership_id, sent.member_id, sent.newcomer_id], text)
    relation = relation_by_marriage(stay.relation)
    move_in(edit state, edit tx, sent.newcomer_id, day, stay.membership_id, relation, sent.reason)
    Created(membership_view(state, stay.membership_id, day_at(tx.now))).respond()
  })
}

data NewRelation { person_id: Text, relation: Relation }

// Anyone who isn't in `relations` keeps the relation that they have, so a takeover doesn't drop the
// late holder's parents by making them in-laws. A living holder has to be in it, unless their
// spouse takes over.
data Takeover is Json { successor_id: Text, on: Day? = none, relations: List<NewRelation> = [] }

fn take_over(caller: SignedIn<Text>, request: Request, id: Str, sent: Takeover) -> Response {
  database.write(request, caller, (state, tx) => {
    day = day_so_far(tx, sent.on)
    name = find_membership(state, id).name
    household = state.household(id, day)
    successor = household.first_where(resident => resident.id == sent.successor_id)
      else fail not_in_the_household()
    if successor.stay.relation == :holder {
      fail error.conflict("they already hold the membership", code: "is_holder")
    }

    var changes = Map<Text, Relation>()
    for change in sent.relations {
      if not household.any(resident => resident.id == change.person_id) {
        fail not_in_the_household()
      }

      changes[change.person_id] = change.relation
    }

    if household.first_where(resident => resident.stay.relation == :holder) is some(holder) {
      if holder.person.life.died_on is some(died) {
        fail error.conflict("the earliest takeover is on {died + 1}", code: "too_soon")
      }

      if not changes.has(holder.id) {
        if successor.stay.relation != :spouse {
          fail error.bad_request("`relations` has to say what the present holder becomes")
        }

        changes[holder.id] = :spouse
      }
    }

    changes[successor.id] = :holder
    text = "{successor.person.name} took over {name} on {day}."
    add_minute(edit state, edit tx, [Text(id), successor.id], text)
    for person_id, relation in changes {
      move_in(edit state, edit tx, person_id, day, id, relation)
    }

    Reply.respond(membership_view(state, id, day_at(tx.now)))
  })
}

fn not_in_the_household() -> error.Error {
  error.conflict("that person wasn't in the household on that day", code: "not_in_the_household")
}

fn empty_household(edit state: State, edit tx: Tx, id: Str, day: Day) {
  for resident in state.household(id, day) { move_out(edit state, edit tx, resident.id, day) }
}

data Closing is Json { on: Day? = none, reason: Note }

// The family withdraws. Whoever is still in the household leaves it, and no more dues fall due.
fn close(caller: SignedIn<Text>, request: Request, id: Str, sent: Closing) -> Response {
  database.write(request, caller, (state, tx) => {
    day = day_so_far(tx, sent.on)
    var membership = find_membership(state, id)
    if membership.closed_on is not none {
      fail error.conflict("it's closed already", code: "closed")
    }

    if day < membership.opened_on {
      fail error.conflict("it hadn't opened yet", code: "too_soon")
    }

    // It closes first, so that those who leave with it need no reason of their own.
    membership.closed_on = day
    state.memberships.put(id, membership)
    empty_household(edit state, edit tx, id, day)
    text = "Closed {membership.name} on {day}: {sent.reason}"
    add_minute(edit state, edit tx, [Text(id)], text, sent.reason)
    Reply.respond(membership_view(state, id, day_at(tx.now)))
  })
}
