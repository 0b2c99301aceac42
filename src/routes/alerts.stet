// The memberships that need an officer's attention, above all those that are heading for a lapse.
import json { Json }
import server/http { Request, SignedIn }
import server/verbs { Verbs }
import ../rules/bylaws { DayCount }
import ../rules/calendar { Day }
import ../rules/coverage { Status }
import ../rules/standing { Stage, Standing }
import ../state { database, day_at, Membership, State }
import ./common { Page, PageSize }

pub fn add_routes(edit router: http.Router<Text>) { router.read("GET /alerts", list) }

// Someone whose coverage will stop on `uncovered_on`, unless something is done.
data Loss { person_id: Text, name: Text, uncovered_on: Day, status: Status }

data Contact { name: Text, phone: Text }

data Alert {
  membership_id: Text,
  name: Text,
  message: Text,
  dues: Standing,
  losing_coverage: List<Loss>,
  has_holder: Bool,
  contacts: List<Contact>,
}

Alert is Json { writes_null = true }

// With no `within_days`, this looks so many days beyond the warning period.
const usual_lead = 30

fn alert_for(
  state: State,
  id: Str,
  membership: Membership,
  today: Day,
  within_days: DayCount?,
) -> Alert {
  account = state.account(id, membership, today)
  terms = state.terms(id, account)
  horizon = if within_days is some(days) {
    today + Day(days)
  } else {
    terms.rulebook.last_day_of_notice(today) + Day(usual_lead)
  }

  living = state.household(id, today).filter(resident => resident.person.life.died_on is none)
  losing_coverage = living.filter_map(resident => {
    periods = terms.periods(resident.relative(), today, horizon)
    start = try periods.find_where(period => period.is_covered)
    loss = try periods[start..].first_where(period => not period.is_covered)
    name = resident.person.name
    Loss { person_id: resident.id, name, uncovered_on: loss.first_day, status: loss.status }
  })

  dues = account.standing(terms.rulebook, today)
  Alert {
    membership_id: id,
    name: membership.name,
    message: dues.in_words(),
    dues,
    losing_coverage,
    has_holder: living.any(resident => resident.stay.relation == :holder),
    contacts: living.filter_map(resident => {
      Contact { name: resident.person.name, phone: try resident.person.phone }
    }),
  }
}

// Most households are in their grace period for some days of every month, so that alone is no
// cause for an alert.
fn Alert.needs_attention(self) -> Bool {
  @dues.stage is :needs_warning | :warned | :lapsed
    or not @losing_coverage.is_empty()
    or not @has_holder
}

// With a `stage`, this lists every open membership at that stage.
data Wanted is http.Query {
  stage: Stage?,
  within_days: DayCount?,
  from: Text = "",
  limit: PageSize = 50,
}

fn list(_: SignedIn<Text>, request: Request, wanted: Wanted) -> Page<Alert> {
  today = day_at(Clock.now())
  database.read(request, state => {
    page = state.memberships.all().page<Alert>(wanted.from, wanted.limit, (id, membership) => {
      if membership.closed_on is not none { return none }
      alert = alert_for(state, id, membership, today, wanted.within_days)
      is_wanted = if wanted.stage is some(stage) {
        alert.dues.stage == stage
      } else {
        alert.needs_attention()
      }

      if is_wanted { alert } else { none }
    })

    Page { items: page.items, next: page.next }
  })
}
