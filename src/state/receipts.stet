// A membership's credits, which are its payments, waivers and deductions, and the rules on them.
part of state

// A payment that was moved has a receipt under each membership, and each has the other's key.
pub data Receipt {
  credit: Credit,
  note: Text?,
  moved_from: RowKey? = none,
  moved_to: RowKey? = none,
}

// What goes in the ledger. One that was moved away keeps its place there, and settles nothing.
fn Receipt.counted(self) -> Credit {
  // The ledger and its claims both call this, so they'd share a slip in it.
  claim result.amount == if @moved_to is none { @credit.amount } else { 0 }
  claim Credit { ..result, amount: @credit.amount } == @credit

  if @moved_to is none { @credit } else { Credit { ..@credit, amount: 0 } }
}

// Four other parts also guard this table: `guard_moved_payments` a credit that's moved,
// `guard_warnings` the order of ids, `guard_lapses` one that's backdated, and `guard_payouts` a
// deduction.
fn guard_receipts(before: State, after: State, edit tx: Tx, today: Day) {
  receipts = after.receipts

  only_reversed_or_moved = receipts.all_changes(before.receipts, (_, was, now) => {
    earlier = was else return true
    later = now else return false
    unreversed = Credit { ..later.credit, reversed_on: none }
    Receipt { ..later, credit: unreversed, moved_to: none } == earlier
      and (later.credit.reversed_on is none or later.moved_to is none)
  })

  kept_only_reversed_or_moved = tx.keeps_rule(
    "a payment can be reversed or moved once, and never edited or removed",
    only_reversed_or_moved,
  )
  proved require kept_only_reversed_or_moved

  none_ahead = receipts.all_new_values(before.receipts, it => it.credit.on, day => day <= today)
  kept_none_ahead = tx.keeps_rule("a payment is never dated ahead", none_ahead)
  proved require kept_none_ahead

  reversed_today = receipts.all_changes(before.receipts, (_, _, now) => {
    now?.credit.reversed_on is not some(day) or day == today
  })

  kept_reversed_today =
    tx.keeps_rule("a reversal is dated the day that it's recorded", reversed_today)
  proved require kept_reversed_today
}
