// The rules on a payment that is moved to another membership, and the reprieves that it may leave.
// routes/moved_payments.stet tells the whole of a move.
part of state

// A warning stays cleared, though a payment that cleared it has been moved away.
pub data Reprieve { cleared_on: Day }

// The warnings that a membership was given while it had a payment, which has since been moved on
// and is now `receipt`. Ids are in the order that they were made, whichever membership they're in.
pub fn State.warnings_allowing_for(self, receipt: Receipt, id: Str) -> List<Text> {
  var warning_ids = List<Text>(), from = copy receipt.moved_from
  while from is some(key) {
    earlier = @receipts.get(key) else panic("a receipt is never removed")
    if key.0 == id {
      (_, next_id) = earlier.moved_to else panic("a move is saved on both sides")
      given = @warnings.all().under(id).after(key).before((id, next_id))
      warning_ids += given.keys().map(((_, warning_id)) => warning_id)
    }

    from = earlier.moved_from
  }

  warning_ids.sorted()
}

fn guard_moved_payments(before: State, after: State, edit tx: Tx, today: Day) {
  State { receipts, reprieves, .. } = after

  // Either receipt could be saved without the other, so this looks from both sides.
  moved_whole = receipts.all_changes(before.receipts, (key, was, now) => {
    receipt = now else return true
    (receipt.moved_to is not some(to) or moves_payment(before, after, key, to))
      and (was is not none
        or receipt.moved_from is not some(from)
        or moves_payment(before, after, from, key))
  })

  kept_moved_whole = tx.keeps_rule(
    "a payment that's moved leaves one family and reaches one other, with its amount and date",
    moved_whole,
  )
  proved require kept_moved_whole

  new_money_counts = receipts.all_changes(before.receipts, (_, was, now) => {
    receipt = now else return true
    was is not none or receipt.moved_from is not none or receipt.credit.allowed_for_by.is_empty()
  })

  kept_new_money_counts = tx.keeps_rule(
    "a credit that wasn't moved in counts toward every earlier warning",
    new_money_counts,
  )
  proved require kept_new_money_counts

  tx.guard_rule(
    "a reprieve comes with a move, and keeps a warning cleared on the day that it was",
    reprieves.all_changes(before.reprieves, (key, _, now) => {
      reprieve = now else return false
      moves_away(before, after, key.0) and before.cleared_on(key, today) == reprieve.cleared_on
    }),
  )

  tx.guard_rule(
    "a warning that was met on an earlier day stays met when a payment is moved",
    receipts.all_changes(before.receipts, ((id, _), _, now) => {
      if now?.moved_to is none { return true }
      day_reached = before.day_reached(today)
      kept = after.warnings_met_before(id, day_reached)
      before.warnings_met_before(id, day_reached).all(met => kept.has(met))
    }),
  )
}

// Whether a payment that stood at `from` has left it, and is new at `to`, in another membership.
// There it names just the warnings that had allowed for it.
fn moves_payment(before: State, after: State, from: RowKey, to: RowKey) -> Bool {
  source = before.receipts.get(from) else return false
  credit = Credit { ..source.credit, allowed_for_by: before.warnings_allowing_for(source, to.0) }
  source.credit.kind == :payment
    and source.credit.reversed_on is none
    and source.moved_to is none
    and from.0 != to.0
    and not before.receipts.has(to)
    and after.receipts.get(from) == Receipt { ..source, moved_to: to }
    and after.receipts.get(to) == Receipt { ..source, credit, moved_from: from }
}

fn moves_away(before: State, after: State, id: Str) -> Bool {
  any_change(before.receipts, after.receipts, (key, _, now) => {
    key.0 == id and now?.moved_to is not none
  })
}

fn State.cleared_on(self, warning_key: RowKey, today: Day) -> Day? {
  (id, warning_id) = warning_key
  account = @account(id, try @memberships.get(id), today)
  (try account.find_warning(warning_id)).cleared_on(account.ledger)
}

fn State.warnings_met_before(self, id: Str, day: Day) -> List<Text> {
  if @warnings.count_under(id) == 0 { return [] }
  Account { ledger, warnings, .. } = @account(id, @memberships.get(id) else return [], day)
  warnings.filter(warning => warning.met_on(ledger) is some(met) and met < day).map(it => it.id)
}
