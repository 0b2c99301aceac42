// Warnings, and the rules on giving and withdrawing them.
part of state

// `State.account` makes each of these a `Warning`, for rules/ to work on.
pub data SavedWarning { terms: WarningTerms, asked_for: Money, how: Text }

// Saved records have this field, and the table, under their first names.
pub SavedWarning is store.Row { terms as "warning" }

// `guard_lapses` also keeps a warning or its withdrawal from changing a day that has come.
fn guard_warnings(before: State, after: State, edit tx: Tx, today: Day) {
  State { memberships, receipts, warnings, .. } = after

  is_full_warning = warnings.all_changes(before.warnings, (_, was, now) => {
    terms = (now else return true).terms
    version = after.rulebook().on(today)
    was is none
      and terms.given_on == today
      and terms.warning_days == version.warning_days
      and terms.reinstatement_days == version.reinstatement_days
  })

  kept_full_warning = tx.keeps_rule(
    "a warning has the date and the terms of the day that it's recorded",
    is_full_warning,
  )
  proved require kept_full_warning

  asks_for_arrears = warnings.all_changes(before.warnings, ((id, _), _, now) => {
    saved = now else return true
    ledger = after.ledger(id, memberships.get(id) else return false, today)
    saved.asked_for > 0
      and saved.asked_for == ledger.arrears(today)
      and saved.terms.total_late == ledger.total_late(today)
  })

  kept_asks_for_arrears =
    tx.keeps_rule("a warning asks for the arrears of its day", asks_for_arrears)
  proved require kept_asks_for_arrears

  // A credit from before a warning doesn't count toward it, so it has to be off the sum.
  is_latest = warnings.all_changes(before.warnings, ((id, _), _, now) => {
    saved = now else return true
    not before.has_entry_after(id, saved.terms.given_on)
  })

  kept_is_latest =
    tx.keeps_rule("a warning is dated no earlier than the family's credits and warnings", is_latest)
  proved require kept_is_latest

  // Ids are all that tells which credits came after a warning.
  is_in_order = receipts.all_changes(before.receipts, (key, was, _) => {
    was is not none or before.warnings.all().under(key.0).from(key).count() == 0
  })
    and warnings.all_changes(before.warnings, (key, _, now) => {
      now is none or receipts.all().under(key.0).from(key).count() == 0
    })

  tx.guard_rule("payments and warnings have ids in the order that they were recorded", is_in_order)

  withdrawn_in_time = warnings.all_old_rows(before.warnings, saved => {
    today <= saved.terms.given_on + Day(saved.terms.warning_days)
  })

  kept_withdrawn_in_time =
    tx.keeps_rule("a warning is withdrawn only before it runs out", withdrawn_in_time)
  proved require kept_withdrawn_in_time
}
