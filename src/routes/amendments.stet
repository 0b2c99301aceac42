// Entering and amending the bylaws. Days that have come keep the bylaws that they had.
import error
import json { Json }
import server/http { Created, Reply, Request, Response, SignedIn }
import server/verbs { Verbs }
import ../rules/bylaws { Bylaws }
import ../rules/calendar { Day }
import ../state { database, day_at }
import ./common { add_minute }

// allow(mass-assignment): officers write every field of the bylaws.
pub fn add_routes(edit router: http.Router<Text>) {
  router.read("GET /bylaws", list)
  router.write("POST /bylaws", adopt)
  router.write("DELETE /bylaws/:effective_on", withdraw)
}

data Versions is Json { versions: List<Bylaws> }

fn list(_: SignedIn<Text>, request: Request) -> Versions {
  database.read(request, state => Versions { versions: state.bylaws.all().values() })
}

fn adopt(caller: SignedIn<Text>, request: Request, version: Bylaws) -> Response {
  database.write(request, caller, (state, tx) => {
    if state.bylaws.has(Int(version.effective_on)) {
      fail error.conflict("another version takes effect on that day", code: "day_taken")
    }

    // Until there's a membership, officers are free to enter the versions of past years. Records
    // from an earlier release may have a membership and no bylaws to amend.
    if state.memberships.size() > 0 and state.bylaws.size() > 0 {
      earliest = state.rulebook().last_day_of_notice(day_at(tx.now)) + 1
      if version.effective_on < earliest {
        fail error.conflict("an amendment can't take effect before {earliest}", code: "too_soon")
      }
    }

    state.bylaws.insert(Int(version.effective_on), version)
    add_minute(edit state, edit tx, [], "Adopted bylaws: {json.encode(version)}")
    Created(version).respond()
  })
}

fn withdraw(caller: SignedIn<Text>, request: Request, effective_on: Day) -> Response {
  database.write(request, caller, (state, tx) => {
    if not state.bylaws.has(Int(effective_on)) { fail error.not_found() }
    is_in_force = effective_on <= state.day_reached(day_at(tx.now)) or state.bylaws.size() == 1
    if is_in_force and state.memberships.size() > 0 {
      fail error.conflict("that version has already taken effect", code: "in_force")
    }

    state.bylaws.remove(Int(effective_on))
    add_minute(edit state, edit tx, [], "Withdrew the bylaws that were to start on {effective_on}.")
    http.empty(204)
  })
}
