// A dated explanation, which an officer can read out to a family, of why someone was or wasn't
// covered on a day.
import json { Json }
import server/http { Request, SignedIn }
import server/verbs { Verbs }
import ../rules/bylaws { Rulebook }
import ../rules/calendar { Day }
import ../rules/coverage { Exception, Relative, Status }
import ../rules/lapses { Warning, has_no_arrears, lapse_means_unpaid, went_unpaid }
import ../rules/lives { Life }
import ../rules/standing { Account }
import ../rules/waiting { completed_on, days_earned, days_required }
import ../state { database, day_at, Ruling, State }
import ./common { OnDay }
import ./memberships { find_membership }
import ./minutes { minute_view, MinuteView }
import ./people { find_person }

pub fn add_routes(edit router: http.Router<Text>) {
  router.read("GET /people/:id/explanation", show)
}

data Explanation {
  on: Day,
  prepared_on: Day,
  is_covered: Bool,
  status: Status,
  membership_id: Text?,
  summary: Text,
  reasons: List<Text>,
  history: List<MinuteView>,
}

Explanation is Json { writes_null = true }

// Unless a day is given, it's about the day that the person died, or else today.
fn show(_: SignedIn<Text>, request: Request, id: Str, asked: OnDay) -> Explanation {
  today = day_at(Clock.now())
  database.read(request, state => {
    person = find_person(state, id)
    on = asked.on else person.life.died_on else today
    stay = person.life.stay_on(on)
    (status, reasons) = if stay is some(found) {
      reasons_in_household(
        state,
        person.name,
        Relative { id, life: person.life, stay: found },
        on,
        today,
      )
    } else {
      (Status.not_in_a_household, [absence(person.name, person.life, on)])
    }

    Explanation {
      on,
      prepared_on: today,
      is_covered: status.is_covered,
      status,
      membership_id: stay?.membership_id,
      summary: summary(person.name, status, on, today),
      reasons,
      history: history(state, id, stay?.membership_id, on),
    }
  })
}

table cause(status: Status) -> Str {
  :covered              => ""
  :covered_by_exception => ", by the officers' exception"
  :not_in_a_household   => ", being in no member household"
  :not_eligible         => ", because the bylaws leave them out"
  :waiting              => ", because of the waiting period"
  :lapsed               => ", because of a lapse for arrears"
}

pub fn summary(name: Str, status: Status, day: Day, today: Day) -> Text {
  (yes, no) = if day < today {
    ("was", "was not")
  } else if day == today {
    ("is", "is not")
  } else {
    ("will be", "will not be")
  }

  caveat = if day > today { " That supposes that nothing more is paid or recorded." } else { "" }
  "{name} {if status.is_covered { yes } else { no }} covered on {day}{cause(status)}.{caveat}"
}

fn absence(name: Str, life: Life, day: Day) -> Text {
  if day < life.born_on { return "{name} was born on {life.born_on}." }
  if life.died_on is some(died) and died < day { return "{name} died on {died}." }
  if life.stays.last_where(stay => stay.ends_before(day))?.last_day is some(last) {
    return "{name} was last in a member household on {last}."
  }

  first = life.stays.first() else return "{name} has never been in a member household."
  "{name} first joined a member household on {first.first_day}."
}

// Goes through every condition, and not just the first that fails, so that officers can see all
// that an exception would have to waive.
pub fn reasons_in_household(
  state: State,
  name: Str,
  relative: Relative,
  day: Day,
  today: Day,
) -> (Status, List<Text>) {
  stay = relative.stay
  membership = find_membership(state, stay.membership_id)
  account = state.account_for_standing(stay.membership_id, membership, day, today)
  terms = state.terms(stay.membership_id, account)
  rulings = state.rulings.all().under(stay.membership_id).values()

  var reasons: List<Text> = [
    "{name} is recorded in {membership.name} as {stay.relation.words} from {stay.first_day}.",
    eligibility(terms.rulebook, name, relative, day),
    waiting_time(terms.rulebook, relative.life, day),
  ]

  reasons += dues(state, stay.membership_id, terms.rulebook, account, day)
  reasons += rulings.filter(ruling => ruling.exception.applies(relative.id, day)).map(exception)
  (terms.status(relative, day), reasons)
}

fn eligibility(rulebook: Rulebook, name: Str, relative: Relative, day: Day) -> Text {
  (version, relation) = (rulebook.on(day), relative.stay.relation)
  source = "The bylaws of {version.effective_on}"
  if relation == :holder { return "{source} cover the holder." }
  covered = version.terms_for(relation) else return "{source} cover no {relation.words}."
  limit = covered.under_age else return "{source} cover any {relation.words}."
  age = relative.life.age_on(day)
  "{source} cover any {relation.words} under {limit}, and on that day {name} is {age}."
}

fn waiting_time(rulebook: Rulebook, life: Life, day: Day) -> Text {
  required = days_required(rulebook, life, day)
  if required == 0 { return "There is no waiting period." }

  completed = completed_on(rulebook, life)
  if completed is some(end) and end <= day {
    carried = if life.stays[0].has(day) { "" } else { ", counting all their stays" }
    return "The waiting period had been served by {end}{carried}."
  }

  earned = "By that day, {days_earned(life, day)} of the {required} waiting days had been served."
  if completed is some(end) { "{earned} The first day after the wait is {end}." } else { earned }
}

fn dues(state: State, id: Str, rulebook: Rulebook, account: Account, day: Day) -> List<Text> {
  var sentences = List<Text>()
  for warning in account.warnings {
    lapse = warning.lapse(account.ledger) else continue
    if not lapse.has(day) { continue }

    saved = state.warnings.get((id, warning.id)) else panic("an account has only saved warnings")
    proof lapse_means_unpaid(account.ledger, warning)
    sentences.push(unmet_warning(account, warning, saved.how))

    if (warning.cleared_on(account.ledger), lapse.last_day) is (some(cleared), some(last)) {
      ending = if warning.left_to_pay(account.ledger, cleared) == 0 {
        arrears_cleared(account, cleared, last)
      } else {
        // Only a reprieve clears a warning with something left to pay.
        "The lapse was ended after {last} by a payment that has since been moved away."
      }

      sentences.push("{ending} Paying late doesn't cover earlier days, and only an exception can.")
    } else {
      sentences.push("The arrears haven't been cleared.")
    }
  }

  if not sentences.is_empty() { return sentences }
  standing = account.standing(rulebook, day).in_words()
  ["The membership hadn't lapsed. Its standing at the end of that day: {standing}"]
}

fn unmet_warning(account: Account, warning: Warning, how: Str) -> Text {
  // We're never told that we failed to pay a sum that we paid in time.
  proved require went_unpaid(warning, account.ledger)

  terms = warning.terms
  "On {terms.given_on} the family was warned ({how}) to pay {warning.asked_for} by {terms.pay_by()}."
    + " That wasn't paid in time, so coverage lapsed on {terms.pay_by() + 1}."
}

fn arrears_cleared(account: Account, cleared: Day, last: Day) -> Text {
  // We're never told that we cleared our arrears unless the money that's still ours did.
  proved require has_no_arrears(account.ledger, cleared)

  "The arrears were cleared on {cleared}, which ends the lapse after {last}."
}

fn exception(ruling: Ruling) -> Text {
  Exception { first_day, last_day, waives, .. } = ruling.exception
  waived = waives.map(obstacle => obstacle.name).join(", ")
  "On {ruling.recorded_on}, {ruling.officer} recorded an exception ({waived})"
    + " for {first_day} through {last_day}: {ruling.reason}"
}

// All the minutes about the person, and their household's from a year before the day, oldest first.
fn history(state: State, person_id: Str, membership_id: Text?, day: Day) -> List<MinuteView> {
  var found = state.minutes.all_with_key(it => it.about, person_id).to_list()
  if membership_id is some(id) {
    found += state.minutes
      .all_with_key(it => it.about, id)
      .to_list()
      .filter(((_, minute)) => minute.recorded_on >= day - 365 and not minute.about.has(person_id))
  }

  found.sorted_by(((id, _)) => id).map(((_, minute)) => minute_view(minute))
}
