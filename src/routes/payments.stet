// Recording and reversing payments and waivers, and a membership's statement. moved_payments.stet
// moves a payment to another membership.
import error
import json { Json }
import server/http { Created, Reply, Request, Response, SignedIn }
import server/saved_state { Tx }
import server/verbs { Verbs }
import ../rules/calendar { Day, Run }
import ../rules/coverage { Exception }
import ../rules/lapses { lifted_by }
import ../rules/ledger { Charge, ChargeKind, Credit, CreditKind }
import ../rules/money { Amount, Money, PositiveAmount }
import ../state { database, day_at, has_new_exception, Membership, Receipt, State }
import ./common { add_minute, day_so_far, Note, OnDay, with_reason }
import ./exceptions { add_exception }
import ./memberships { find_membership }

pub fn add_routes(edit router: http.Router<Text>) {
  router.write("POST /memberships/:id/payments", pay)
  router.write("POST /memberships/:id/waivers", waive)
  router.write("POST /memberships/:id/credits/:credit_id/reversal", reverse_credit)
  router.read("GET /memberships/:id/statement", statement)
}

pub data CreditView {
  id: Text,
  kind: CreditKind,
  on: Day,
  amount: Amount,
  note: Text?,
  reversed_on: Day?,
  moved_from: Text?,
  moved_to: Text?,
}

pub CreditView is Json { writes_null = true }

pub fn credit_view(id: Str, receipt: Receipt) -> CreditView {
  Credit { kind, on, amount, reversed_on, .. } = receipt.credit
  (moved_from, moved_to) = (receipt.moved_from?.0, receipt.moved_to?.0)
  CreditView { id, kind, on, amount, note: receipt.note, reversed_on, moved_from, moved_to }
}

pub fn check_opened_by(membership: Membership, day: Day) {
  if day < membership.opened_on {
    fail error.conflict("the membership opened on {membership.opened_on}", code: "too_soon")
  }
}

fn add_credit(
  edit state: State,
  edit tx: Tx,
  id: Str,
  receipt: Receipt,
  reason: Str? = none,
) -> Response {
  credit = receipt.credit
  membership = find_membership(state, id)
  check_opened_by(membership, credit.on)

  credit_id = tx.new_id()
  text = "{membership.name} had a {credit.kind.name} of {credit.amount} on {credit.on}."
  add_minute(edit state, edit tx, [Text(id)], with_reason(text, reason))
  save_credit(edit state, edit tx, id, credit_id, receipt, reason)
  Created(credit_view(credit_id, receipt)).respond()
}

// If its date takes days out of a lapse, it needs a `reason`, and exceptions record those days.
pub fn save_credit(
  edit state: State,
  edit tx: Tx,
  id: Str,
  credit_id: Str,
  receipt: Receipt,
  reason: Str?,
) {
  (credit, today) = (receipt.credit, day_at(tx.now))
  var lifted = List<Run>()
  if credit.on < today {
    account = state.account(id, find_membership(state, id), today)
    lifted = lifted_by(account.ledger, account.warnings, credit, today)
  }

  state.receipts.insert((id, credit_id), receipt)
  if not lifted.is_empty() {
    why = reason else fail error.conflict(
      "that date would cover days that have lapsed, so give a `reason` for it",
      code: "would_cover_the_past",
    )

    waive_lapses(edit state, edit tx, id, lifted, why)
  }
}

fn waive_lapses(edit state: State, edit tx: Tx, id: Str, runs: [Run], reason: Str) {
  for at, run in runs {
    invariant every done in runs[..at] { has_new_exception(old state, state, id, done) }
    invariant every key: Text {
      (old state).rulings.row((id, key)) is none or state.rulings.row((id, key)) is not none
    }

    invariant tx.now == (old tx).now
    invariant every key: Text {
      (old state).minutes.row(key) is none
        or identical(state.minutes.row(key), (old state).minutes.row(key))
    }

    Run { first_day, last_day } = run
    exception = Exception { person_id: none, first_day, last_day, waives: [:lapse] }
    _ = add_exception(edit state, edit tx, id, exception, reason)
  }
}

data Payment is Json {
  amount: PositiveAmount,
  on: Day? = none,
  note: Note? = none,
  reason: Note? = none,
}

fn pay(caller: SignedIn<Text>, request: Request, id: Str, sent: Payment) -> Response {
  database.write(request, caller, (state, tx) => {
    credit = Credit { kind: :payment, on: day_so_far(tx, sent.on), amount: sent.amount }
    add_credit(edit state, edit tx, id, Receipt { credit, note: sent.note }, sent.reason)
  })
}

data Waiver is Json { amount: PositiveAmount, reason: Note }

// Forgives a debt, as for hardship or a mistaken fine. It settles charges just as a payment does.
fn waive(caller: SignedIn<Text>, request: Request, id: Str, sent: Waiver) -> Response {
  database.write(request, caller, (state, tx) => {
    credit = Credit { kind: :waiver, on: day_at(tx.now), amount: sent.amount }
    add_credit(edit state, edit tx, id, Receipt { credit, note: sent.reason })
  })
}

pub fn check_stands(receipt: Receipt) {
  if receipt.moved_to is not none {
    fail error.conflict("it was moved to another membership", code: "moved")
  }

  if receipt.credit.reversed_on is not none {
    fail error.conflict("it's reversed already", code: "reversed")
  }
}

data Reversal is Json { reason: Note }

fn reverse_credit(
  caller: SignedIn<Text>,
  request: Request,
  id: Str,
  credit_id: Str,
  sent: Reversal,
) -> Response {
  database.write(request, caller, (state, tx) => {
    var receipt = error.found(state.receipts.get((id, credit_id)))
    credit = receipt.credit
    if credit.kind == :deduction {
      fail error.conflict("a deduction is reversed only with its payout", code: "is_deduction")
    }

    check_stands(receipt)
    receipt.credit.reversed_on = day_at(tx.now)
    state.receipts.put((id, credit_id), receipt)
    name = find_membership(state, id).name
    text =
      "Reversed the {credit.kind.name} of {credit.amount} on {credit.on} for {name}: {sent.reason}"
    add_minute(edit state, edit tx, [Text(id)], text)
    Reply.respond(credit_view(credit_id, receipt))
  })
}

data LineView is Json {
  kind: ChargeKind,
  due_on: Day,
  late_on: Day,
  amount: Amount,
  settled: Amount,
}

// As of the end of the day `on`.
data Statement is Json {
  on: Day,
  owed: Money,
  arrears: Money,
  paid_ahead: Money,
  charges: List<LineView>,
  credits: List<CreditView>,
}

fn statement(_: SignedIn<Text>, request: Request, id: Str, asked: OnDay) -> Statement {
  on = asked.on else day_at(Clock.now())
  database.read(request, state => {
    ledger = state.ledger(id, find_membership(state, id), on)
    charges = ledger.lines(on).map(line => {
      Charge { kind, due_on, late_on, amount } = line.charge
      LineView { kind, due_on, late_on, amount, settled: line.settled }
    })

    credits =
      state.receipts_of(id).map((((_, credit_id), receipt)) => credit_view(credit_id, receipt))

    Statement {
      on,
      owed: ledger.owed(on),
      arrears: ledger.arrears(on),
      paid_ahead: ledger.paid_ahead(on),
      charges,
      credits: credits.filter(credit => credit.on <= on).sorted_by(credit => credit.on),
    }
  })
}
