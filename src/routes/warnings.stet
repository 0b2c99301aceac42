// Warning a family about its arrears, and a membership's standing.
import error
import json { Json }
import server/http { Created, Reply, Request, Response, SignedIn }
import server/verbs { Verbs }
import ../rules/calendar { Day }
import ../rules/lapses { is_lapsed, Lapse, new_terms, open_warning }
import ../rules/money { Money }
import ../rules/standing { Stage, Standing }
import ../state { database, day_at, SavedWarning }
import ./common { add_minute, Note, OnDay }
import ./memberships { find_membership }

pub fn add_routes(edit router: http.Router<Text>) {
  router.read("GET /memberships/:id/standing", show_standing)
  router.write("POST /memberships/:id/warnings", warn)
  router.write("POST /memberships/:id/warnings/:warning_id/withdrawal", withdraw)
}

data WarningView is Json { id: Text, given_on: Day, asked_for: Money, pay_by: Day, how: Text }

fn view(id: Str, saved: SavedWarning) -> WarningView {
  SavedWarning { terms, asked_for, how } = saved
  WarningView { id, given_on: terms.given_on, asked_for, pay_by: terms.pay_by(), how }
}

// `warnings` and `lapses` are all that the records now have, whatever day is asked about.
data StandingView {
  on: Day,
  is_lapsed: Bool,
  dues: Standing,
  message: Text,
  warnings: List<WarningView>,
  lapses: List<Lapse>,
}

StandingView is Json { writes_null = true }

fn show_standing(_: SignedIn<Text>, request: Request, id: Str, asked: OnDay) -> StandingView {
  today = day_at(Clock.now())
  on = asked.on else today
  database.read(request, state => {
    membership = find_membership(state, id)
    account = state.account_for_standing(id, membership, on, today)
    is_closed = membership.is_closed_on(on)
    dues = if is_closed {
      account.standing_once_closed(on)
    } else {
      account.standing(state.rulebook(), on)
    }

    warnings = state.warnings_of(id)
    StandingView {
      on,
      is_lapsed: not is_closed and is_lapsed(account.lapses, on),
      dues,
      message: dues.in_words(),
      warnings: warnings.map((((_, warning_id), saved)) => view(warning_id, saved)),
      lapses: account.lapses,
    }
  })
}

// `how` says who was told, and how. There's no date, since backdating would shorten the period.
data Telling is Json { how: Note }

fn warn(caller: SignedIn<Text>, request: Request, id: Str, sent: Telling) -> Response {
  database.write(request, caller, (state, tx) => {
    today = day_at(tx.now)
    membership = find_membership(state, id)
    account = state.account(id, membership, today)
    asked_for = account.ledger.arrears(today)
    if membership.closed_on is not none { fail error.conflict("it's closed", code: "closed") }
    if asked_for == 0 {
      fail error.conflict("nothing is in arrears", code: "no_arrears")
    }

    if open_warning(account.ledger, account.warnings, today) is some(earlier) {
      given_on = earlier.terms.given_on
      fail error.conflict("the warning of {given_on} still stands", code: "already_warned")
    }

    // A new time zone can set the date back, and then `asked_for` leaves out what's dated ahead.
    if state.has_entry_after(id, today) {
      fail error.conflict("they have a credit or a warning dated after today", code: "too_soon")
    }

    terms = new_terms(state.rulebook(), account.ledger, today)
    (warning_id, saved) = (tx.new_id(), SavedWarning { terms, asked_for, how: sent.how })
    state.warnings.insert((id, warning_id), saved)
    text = "Warned {membership.name} to pay {asked_for} by {terms.pay_by()}: {sent.how}"
    add_minute(edit state, edit tx, [Text(id)], text)
    Created(view(warning_id, saved)).respond()
  })
}

data Withdrawal is Json { reason: Note }

// For a warning that never reached the family. Once it has run out, it takes an exception.
fn withdraw(
  caller: SignedIn<Text>,
  request: Request,
  id: Str,
  warning_id: Str,
  sent: Withdrawal,
) -> Response {
  database.write(request, caller, (state, tx) => {
    terms = error.found(state.warnings.get((id, warning_id))).terms
    if day_at(tx.now) > terms.pay_by() {
      fail error.conflict("the warning ran out on {terms.pay_by()}", code: "has_run")
    }

    state.warnings.remove((id, warning_id))
    name = find_membership(state, id).name
    text = "Withdrew the warning of {terms.given_on} to {name}: {sent.reason}"
    add_minute(edit state, edit tx, [Text(id)], text)
    http.empty(204)
  })
}
