// Memberships. Each is one household's, and its dues and standing stay with it whoever holds it.
import error
import json { Json }
import server/http { Created, Reply, Request, Response, SignedIn }
import server/verbs { Verbs }
import ../rules/bylaws { Relation }
import ../rules/calendar { Day }
import ../state { database, day_at, Membership, State }
import ./common { day_so_far, Name, Note, Page, PageSize }
import ./people { edit_life }

pub fn add_routes(edit router: http.Router<Text>) {
  router.read("GET /memberships", list)
  router.write("POST /memberships", open)
  router.read("GET /memberships/:id", show)
}

pub fn find_membership(state: State, id: Str) -> Membership {
  state.memberships.get(id) else fail error.not_found("there's no such membership")
}

data ResidentView is Json { person_id: Text, name: Text, relation: Relation }

// `household` is as it stands today.
pub data MembershipView {
  id: Text,
  name: Text,
  opened_on: Day,
  dues_from: Day,
  closed_on: Day?,
  household: List<ResidentView>,
}

pub MembershipView is Json { writes_null = true }

pub fn membership_view(state: State, id: Str, today: Day) -> MembershipView {
  Membership { name, opened_on, dues_from, closed_on } = find_membership(state, id)
  household = state.household(id, today).map(resident => {
    ResidentView {
      person_id: resident.id,
      name: resident.person.name,
      relation: resident.stay.relation,
    }
  })

  MembershipView { id, name, opened_on, dues_from, closed_on, household }
}

data Wanted is http.Query { from: Text = "", limit: PageSize = 50 }

fn list(_: SignedIn<Text>, request: Request, wanted: Wanted) -> Page<MembershipView> {
  today = day_at(Clock.now())
  database.read(request, state => {
    rows = state.memberships.all()
    page = rows.page(wanted.from, wanted.limit, (id, _) => membership_view(state, id, today))
    Page { items: page.items, next: page.next }
  })
}

fn show(_: SignedIn<Text>, request: Request, id: Str) -> MembershipView {
  today = day_at(Clock.now())
  database.read(request, state => membership_view(state, id, today))
}

// `dues_from` is for a membership that's older than these records, whose earlier dues are settled.
data Opening is Json {
  name: Name,
  holder_id: Text,
  on: Day? = none,
  dues_from: Day? = none,
  reason: Note? = none,
}

// The holder moves in from wherever they were, as a grown child does from their parents' household.
fn open(caller: SignedIn<Text>, request: Request, opening: Opening) -> Response {
  database.write(request, caller, (state, tx) => {
    opened_on = day_so_far(tx, opening.on)
    dues_from = opening.dues_from else opened_on
    if dues_from < opened_on {
      fail error.bad_request("dues can't start before the membership")
    }

    if not state.has_bylaws_on(opened_on) {
      fail error.conflict("no bylaws were in force on {opened_on}", code: "no_bylaws")
    }

    id = tx.new_id()
    state.memberships.insert(id, Membership { name: opening.name, opened_on, dues_from })
    text = "opened {opening.name} on {opened_on}, with dues from {dues_from}."
    edit_life(edit state, edit tx, opening.holder_id, opened_on, text, opening.reason, life => {
      life.move(opened_on, id, :holder)
    })

    Created(membership_view(state, id, day_at(tx.now))).respond()
  })
}
