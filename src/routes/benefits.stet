// Funeral benefits. The household, relation, coverage and bylaws are those of the day of death.
import error
import json { Json }
import server/http { Created, Reply, Request, Response, SignedIn }
import server/verbs { Verbs }
import ../rules/benefits { Sums }
import ../rules/bylaws { Relation }
import ../rules/calendar { Day }
import ../rules/coverage { Relative, Status }
import ../rules/money { Amount, Money, PositiveAmount }
import ../state { database, day_at, Death, Payout, Receipt, State }
import ./common { add_minute, day_so_far, Name, Note, officer_name, Page, PageSize, with_reason }
import ./explanations { reasons_in_household, summary }
import ./memberships { find_membership }
import ./payments { save_credit }
import ./people { find_person }

pub fn add_routes(edit router: http.Router<Text>) {
  router.read("GET /people/:id/benefit", show)
  router.write("POST /people/:id/benefit", pay)
  router.write("POST /benefits/:id/reversal", reverse_payout)
  router.read("GET /benefits", list)
  router.read("GET /benefits/unpaid", list_unpaid)
}

data PayoutView {
  id: Text,
  person_id: Text,
  membership_id: Text,
  died_on: Day,
  relation: Relation,
  status: Status,
  summary: Text,
  reasons: List<Text>,
  benefit: Amount,
  deducted: Amount,
  paid: Amount,
  paid_to: Text,
  on: Day,
  reason: Text?,
  officer: Text,
  reversed_on: Day?,
  records_changed: Bool,
}

PayoutView is Json { writes_null = true }

fn view(state: State, id: Str, payout: Payout, today: Day) -> PayoutView {
  Payout {
    person_id,
    death,
    status,
    reasons,
    sums,
    paid_to,
    on,
    reason,
    officer,
    reversed_on,
    ..,
  } = payout

  PayoutView {
    id,
    person_id,
    membership_id: death.membership_id,
    died_on: death.died_on,
    relation: death.relation,
    status,
    summary: payout.summary,
    reasons,
    benefit: sums.benefit,
    deducted: sums.deducted,
    paid: sums.paid,
    paid_to,
    on,
    reason,
    officer,
    reversed_on,
    records_changed: state.covered_death(person_id, today)?.0 != death,
  }
}

data Assessment { death: Death, status: Status, sums: Sums }

// Works out a payout that's dated `on`, or refuses it. The order of the refusals is part of the
// API.
fn assess(
  state: State,
  id: Str,
  on: Day,
  today: Day,
  amount: Amount? = none,
  has_reason: Bool = false,
) -> Assessment {
  if find_person(state, id).life.died_on is none {
    fail error.conflict("no death is recorded", code: "no_death")
  }

  if state.payout_for(id) is not none {
    fail error.conflict("their benefit has been paid", code: "already_paid")
  }

  (death, status) = state.covered_death(id, today) else fail error.conflict(
    "they weren't covered on the day that they died, so it takes an exception first",
    code: "not_covered",
  )

  benefit = match (state.benefit_for(death), amount) {
    (some(set), none) => Amount(set)
    (some(set), some(_)) =>
      fail error.conflict("the bylaws set the benefit at {set}", code: "benefit_is_set")
    (none, some(given)) if has_reason => given
    (none, _) => fail error.conflict(
      "the bylaws set no benefit for them, so give an `amount` and a `reason`",
      code: "no_benefit",
    )
  }

  if on < death.died_on {
    fail error.conflict("they died on {death.died_on}", code: "too_soon")
  }

  Assessment { death, status, sums: state.sums_for(death, benefit, on) }
}

data SumsView is Json { benefit: Amount, deducted: Amount, paid: Amount }

fn show(_: SignedIn<Text>, request: Request, id: Str) -> Response {
  today = day_at(Clock.now())
  database.read(request, state => {
    if state.payout_for(id) is some((payout_id, payout)) {
      return Reply.respond(view(state, payout_id, payout, today))
    }

    Sums { benefit, deducted, paid } = assess(state, id, today, today).sums
    Reply.respond(SumsView { benefit, deducted, paid })
  })
}

// For the minutes, as in "the benefit of 50.00 for Almaz of our household, with …".
fn in_words(state: State, payout: Payout) -> Text {
  name = find_person(state, payout.person_id).name
  household = find_membership(state, payout.death.membership_id).name
  Sums { benefit, deducted, paid } = payout.sums
  "the benefit of {benefit} for {name} of {household},"
    + " with a deduction of {deducted} and {paid} paid to {payout.paid_to} on {payout.on}"
}

// The explanation's summary and reasons for the day of a covered death.
fn explain(state: State, id: Str, died_on: Day, today: Day) -> (Text, List<Text>) {
  person = find_person(state, id)
  stay = person.life.stay_on(died_on) else panic("whoever is covered is in a household")
  relative = Relative { id, life: person.life, stay }
  (status, reasons) = reasons_in_household(state, person.name, relative, died_on, today)
  (summary(person.name, status, died_on, today), reasons)
}

data NewPayout is Json {
  paid_to: Name,
  on: Day? = none,
  amount: PositiveAmount? = none,
  reason: Note? = none,
}

fn pay(caller: SignedIn<Text>, request: Request, id: Str, sent: NewPayout) -> Response {
  database.write(request, caller, (state, tx) => {
    (on, today) = (day_so_far(tx, sent.on), day_at(tx.now))
    Assessment { death, status, sums } =
      assess(state, id, on, today, sent.amount, sent.reason is not none)
    (headline, reasons) = explain(state, id, death.died_on, today)
    payout = Payout {
      person_id: id,
      death,
      status,
      summary: headline,
      reasons,
      sums,
      paid_to: sent.paid_to,
      on,
      reason: sent.reason,
      officer: officer_name(tx),
    }

    payout_id = tx.new_id()
    state.payouts.insert(payout_id, payout)
    text = with_reason("Recorded {in_words(state, payout)}.", sent.reason)
    add_minute(edit state, edit tx, [Text(id), death.membership_id], text)

    if payout.deduction() is some(credit) {
      receipt = Receipt { credit, note: "From the benefit for {find_person(state, id).name}" }
      save_credit(edit state, edit tx, death.membership_id, payout_id, receipt, sent.reason)
    }

    Created(view(state, payout_id, payout, today)).respond()
  })
}

data Reversal is Json { reason: Note }

fn reverse_payout(caller: SignedIn<Text>, request: Request, id: Str, sent: Reversal) -> Response {
  database.write(request, caller, (state, tx) => {
    var payout = error.found(state.payouts.get(id))
    if payout.reversed_on is not none {
      fail error.conflict("it's reversed already", code: "reversed")
    }

    (membership_id, today) = (copy payout.death.membership_id, day_at(tx.now))
    if payout.deduction() is some(credit) {
      var receipt = state.receipts.get((membership_id, id)) else panic("a deduction is credited")
      if receipt.credit != credit or receipt.moved_to is not none {
        panic("a deduction changes only with its payout")
      }

      receipt.credit.reversed_on = today
      state.receipts.put((membership_id, id), receipt)
    }

    payout.reversed_on = today
    state.payouts.put(id, payout)
    text = with_reason("Reversed {in_words(state, payout)}.", sent.reason)
    add_minute(edit state, edit tx, [payout.person_id, membership_id], text)
    Reply.respond(view(state, id, payout, today))
  })
}

data Wanted is http.Query { first_day: Day?, last_day: Day?, from: Text = "", limit: PageSize = 50 }

// The totals are of the payouts that stand, on every page.
data Payouts { items: List<PayoutView>, next: Text?, total_paid: Money, total_deducted: Money }
Payouts is Json { writes_null = true }

fn list(_: SignedIn<Text>, request: Request, wanted: Wanted) -> Payouts {
  today = day_at(Clock.now())
  first = wanted.first_day.map(day => Int(day)) else Int.min_value()
  last = wanted.last_day.map(day => Int(day)) else Int.max_value()
  database.read(request, state => {
    var total_paid: Money = 0, total_deducted: Money = 0
    for row in state.payouts.all_by(it => it.on).from(first).through(last) {
      payout = row.value()
      if payout.reversed_on is not none { continue }
      total_paid += payout.sums.paid
      total_deducted += payout.sums.deducted
    }

    rows = state.payouts.all_by(it => it.on).from(first).through(last)
    page = rows.page(wanted.from, wanted.limit, (id, payout) => view(state, id, payout, today))
    Payouts { items: page.items, next: page.next, total_paid, total_deducted }
  })
}

// `household` is the membership's name. The sums are for a payout that's made today.
data Unpaid is Json {
  person_id: Text,
  name: Text,
  membership_id: Text,
  household: Text,
  died_on: Day,
  relation: Relation,
  benefit: Amount,
  deducted: Amount,
  paid: Amount,
}

fn unpaid(state: State, id: Str, name: Str, today: Day) -> Unpaid? {
  if state.payout_for(id) is not none { return none }
  (death, _) = try state.covered_death(id, today)
  Death { died_on, membership_id, relation } = death
  Sums { benefit, deducted, paid } = state.sums_for(death, try state.benefit_for(death), today)
  household = find_membership(state, membership_id).name
  Unpaid {
    person_id: id,
    name,
    membership_id,
    household,
    died_on,
    relation,
    benefit,
    deducted,
    paid,
  }
}

data Paging is http.Query { from: Text = "", limit: PageSize = 50 }

fn list_unpaid(_: SignedIn<Text>, request: Request, paging: Paging) -> Page<Unpaid> {
  today = day_at(Clock.now())
  database.read(request, state => {
    page = state.people
      .all_by(it => it.died_on).page<Unpaid>(paging.from, paging.limit, (id, person) => {
        unpaid(state, id, person.name, today)
      })

    Page { items: page.items, next: page.next }
  })
}
