// Turns of service, such as cooking for mourners. A household that misses its turn is fined.
import error
import json { Json }
import server/http { Created, Reply, Request, Response, SignedIn }
import server/verbs { Verbs }
import ../rules/calendar { Day }
import ../state { database, day_at, Fine, Membership, Outcome, Turn }
import ./common { add_minute, Name }
import ./memberships { find_membership }

pub fn add_routes(edit router: http.Router<Text>) {
  router.read("GET /memberships/:id/turns", list)
  router.write("POST /memberships/:id/turns", assign)
  router.write("POST /memberships/:id/turns/:turn_id/outcome", record_outcome)
}

data TurnView { id: Text, on: Day, duty: Text, outcome: Outcome?, fine: Fine? }
TurnView is Json { writes_null = true }

fn view(id: Str, turn: Turn) -> TurnView {
  TurnView { id, on: turn.on, duty: turn.duty, outcome: turn.outcome, fine: turn.fine }
}

data Turns is Json { turns: List<TurnView> }

fn list(_: SignedIn<Text>, request: Request, id: Str) -> Turns {
  database.read(request, state => {
    _ = find_membership(state, id)
    turns = state.turns.all().under(id).to_list().map((((_, turn_id), turn)) => view(turn_id, turn))
    Turns { turns: turns.sorted_by(turn => turn.on) }
  })
}

fn check_open_on(membership: Membership, day: Day) {
  if not membership.is_open_on(day) {
    fail error.conflict("the membership isn't open on {day}", code: "not_open")
  }
}

data Assignment is Json { on: Day, duty: Name }

fn assign(caller: SignedIn<Text>, request: Request, id: Str, sent: Assignment) -> Response {
  database.write(request, caller, (state, tx) => {
    membership = find_membership(state, id)
    check_open_on(membership, sent.on)
    (turn_id, turn) = (tx.new_id(), Turn { on: sent.on, duty: sent.duty })
    state.turns.insert((id, turn_id), turn)
    text = "{membership.name} was given a turn on {turn.on}: {turn.duty}"
    add_minute(edit state, edit tx, [Text(id)], text)
    Created(view(turn_id, turn)).respond()
  })
}

data Report is Json { outcome: Outcome }

// A fine falls due on the day that it's recorded, so a late report can't put a family in arrears
// for days that have passed.
fn record_outcome(
  caller: SignedIn<Text>,
  request: Request,
  id: Str,
  turn_id: Str,
  sent: Report,
) -> Response {
  database.write(request, caller, (state, tx) => {
    today = day_at(tx.now)
    membership = find_membership(state, id)
    var turn = error.found(state.turns.get((id, turn_id)))
    if turn.outcome is not none {
      fail error.conflict("its outcome is recorded", code: "recorded")
    }

    if turn.on > today and sent.outcome != :excused {
      fail error.conflict("the turn isn't until {turn.on}", code: "too_soon")
    }

    turn.outcome = sent.outcome
    if sent.outcome == :missed {
      check_open_on(membership, turn.on)
      amount = state.rulebook().on(turn.on).missed_turn_fine
      if amount > 0 { turn.fine = Fine { due_on: today, amount } }
    }

    state.turns.put((id, turn_id), turn)
    text = "The turn of {membership.name} on {turn.on} was {sent.outcome.name}."
    add_minute(edit state, edit tx, [Text(id)], text)
    Reply.respond(view(turn_id, turn))
  })
}
