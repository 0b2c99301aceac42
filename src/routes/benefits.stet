// Funeral benefits. The household, relation, coverage and bylaws are those of the day of death.
import error
import json { Json }
import server/http { Reply, Request, Response, SignedIn }
import server/verbs { Verbs }
import ../rules/benefits { Sums }
import ../rules/calendar { Day }
import ../rules/money { Amount }
import ../state { database, day_at, State }
import ./people { find_person }

pub fn add_routes(edit router: http.Router<Text>) { router.read("GET /people/:id/benefit", show) }

// The sums for a payout that's dated `on`. The refusals come in the order that they're tested.
fn assess(state: State, id: Str, on: Day, today: Day) -> Sums {
  if find_person(state, id).life.died_on is none {
    fail error.conflict("no death is recorded", code: "no_death")
  }

  (death, _) = state.covered_death(id, today) else fail error.conflict(
    "they weren't covered on the day that they died, so it takes an exception first",
    code: "not_covered",
  )

  benefit = state.rulebook().on(death.died_on).benefit_for(death.relation)
    else fail error.conflict("the bylaws set no benefit for them", code: "no_benefit")
  state.sums_for(death, benefit, on)
}

data SumsView is Json { benefit: Amount, deducted: Amount, paid: Amount }

fn show(_: SignedIn<Text>, request: Request, id: Str) -> Response {
  today = day_at(Clock.now())
  database.read(request, state => {
    Sums { benefit, deducted, paid } = assess(state, id, today, today)
    Reply.respond(SumsView { benefit, deducted, paid })
  })
}
