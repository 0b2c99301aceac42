// Who was covered, and when. For a day that's still to come, the answer supposes that nothing more
// is paid or recorded.
import json { Json }
import server/http { Request, SignedIn }
import server/verbs { Verbs }
import ../rules/bylaws { Relation }
import ../rules/calendar { Day }
import ../rules/coverage { Period, Relative, Status, Terms }
import ../state { database, day_at, State }
import ./common { OnDay }
import ./memberships { find_membership }
import ./people { find_person }

pub fn add_routes(edit router: http.Router<Text>) {
  router.read("GET /memberships/:id/coverage", show_household)
  router.read("GET /people/:id/coverage", show_periods)
}

// These hold for any day that's asked about, as `State.account` explains.
fn terms_of(state: State, membership_id: Str, today: Day) -> Terms {
  membership = find_membership(state, membership_id)
  state.terms(membership_id, state.account(membership_id, membership, today))
}

data RelativeView is Json {
  person_id: Text,
  name: Text,
  relation: Relation,
  is_covered: Bool,
  status: Status,
}

data HouseholdCoverage is Json { on: Day, relatives: List<RelativeView> }

fn show_household(_: SignedIn<Text>, request: Request, id: Str, asked: OnDay) -> HouseholdCoverage {
  today = day_at(Clock.now())
  on = asked.on else today
  database.read(request, state => {
    terms = terms_of(state, id, today)
    relatives = state.household(id, on).map(resident => {
      status = terms.status(resident.relative(), on)
      RelativeView {
        person_id: resident.id,
        name: resident.person.name,
        relation: resident.stay.relation,
        is_covered: status.is_covered,
        status,
      }
    })

    HouseholdCoverage { on, relatives }
  })
}

data Through is http.Query { through: Day? }

// Days outside any household are in no period.
data Periods is Json { through: Day, periods: List<Period> }

fn show_periods(_: SignedIn<Text>, request: Request, id: Str, asked: Through) -> Periods {
  today = day_at(Clock.now())
  through = asked.through else today
  database.read(request, state => {
    life = find_person(state, id).life
    periods = life.stays.flat_map(stay => {
      terms = terms_of(state, stay.membership_id, today)
      terms.periods(Relative { id, life, stay }, stay.first_day, through)
    })

    Periods { through, periods }
  })
}
