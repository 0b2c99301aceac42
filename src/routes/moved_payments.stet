// Moving a payment that went on the wrong account to the family that paid it. One change does this:
// 1. The payer gains a new credit with the same amount, date and note. It's saved as any payment
//    is, so if its date takes days out of a lapse, exceptions record them.
// 2. If the payer has had this payment before, the new credit is marked with the warnings that they
//    were given meanwhile, and doesn't count toward those (`Warning.total_toward`).
// 3. The old credit stays on the other family's statement, and settles nothing on any day
//    (`Receipt.counted`).
// 4. That could undo a warning that they had met, or put a day that has come into a lapse. Each
//    such warning gets a reprieve, which keeps it cleared (rules/reprieves.stet).
// state/moved_payments.stet has the rules that hold every change to this.
import error
import json { Json }
import server/http { Created, Reply, Request, Response, SignedIn }
import server/verbs { Verbs }
import ../rules/calendar { Day }
import ../rules/reprieves { reprieve_for }
import ../rules/standing { Account }
import ../state { database, day_at, Membership, Receipt, Reprieve, State }
import ./common { add_minute, Note, with_reason }
import ./memberships { find_membership }
import ./payments { check_opened_by, check_stands, credit_view, save_credit }

pub fn add_routes(edit router: http.Router<Text>) {
  router.write("POST /memberships/:id/credits/:credit_id/transfer", transfer)
}

data Transfer is Json { membership_id: Text, reason: Note }

// The order of the refusals is part of the API.
fn transfer(
  caller: SignedIn<Text>,
  request: Request,
  id: Str,
  credit_id: Str,
  sent: Transfer,
) -> Response {
  database.write(request, caller, (state, tx) => {
    (payer_id, today) = (sent.membership_id, day_at(tx.now))
    receipt = error.found(state.receipts.get((id, credit_id)))
    credit = receipt.credit
    (mistaken, payer) = (find_membership(state, id), find_membership(state, payer_id))
    if credit.kind != :payment {
      fail error.conflict("only a payment can be moved", code: "not_a_payment")
    }

    check_stands(receipt)
    if payer_id == id {
      fail error.conflict("it's theirs already", code: "same_membership")
    }

    check_opened_by(payer, credit.on)

    // A new time zone can set the date back, and no credit is saved ahead of its day.
    if credit.on > today {
      fail error.conflict("it can't be moved before {credit.on}", code: "too_soon")
    }

    var moved = Receipt { ..receipt, moved_from: (Text(id), Text(credit_id)) }
    moved.credit.allowed_for_by = state.warnings_allowing_for(receipt, payer_id)
    new_id = tx.new_id()
    save_credit(edit state, edit tx, payer_id, new_id, moved, sent.reason)

    before = state.account(id, mistaken, today)
    state.receipts.put((id, credit_id), Receipt { ..receipt, moved_to: (payer_id, new_id) })
    var text = "Moved the payment of {credit.amount} on {credit.on}"
      + " from {mistaken.name} to {payer.name}."
    for given_on in save_reprieves(edit state, id, mistaken, before, today) {
      text += " The warning of {given_on} to {mistaken.name} stays cleared."
    }

    add_minute(edit state, edit tx, [Text(id), payer_id], with_reason(text, sent.reason))
    Created(credit_view(new_id, moved)).respond()
  })
}

// `before` is the family's account from before the payment left it. Returns the dates of the
// warnings that stay cleared.
fn save_reprieves(
  edit state: State,
  id: Str,
  membership: Membership,
  before: Account,
  today: Day,
) -> List<Day> {
  after = state.account(id, membership, today)
  (day_reached, last) = (state.day_reached(today), membership.last_day(today))
  var dates = List<Day>()
  for was in before.warnings {
    now = after.find_warning(was.id) else panic("a move withdraws no warning")
    cleared_on = reprieve_for(before, was, now, after.ledger, day_reached, last) else continue
    state.reprieves.put((id, was.id), Reprieve { cleared_on })
    dates.push(was.terms.given_on)
  }

  dates
}
