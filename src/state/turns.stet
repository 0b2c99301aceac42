// Turns of service and their fines, and the rules on them.
part of state

pub type Outcome = served | excused | missed

pub data Fine { due_on: Day, amount: Amount }

pub data Turn { on: Day, duty: Text, outcome: Outcome? = none, fine: Fine? = none }

// `guard_lapses` also keeps a fine from changing a day that has come.
fn guard_turns(before: State, after: State, edit tx: Tx, today: Day) {
  turns = after.turns

  outcome_is_final = turns.all_old_rows(before.turns, turn => turn.outcome is none)
  kept_outcome_is_final = tx.keeps_rule("a turn's outcome is final", outcome_is_final)
  proved require kept_outcome_is_final

  fined_today = turns.all_new_values(
    before.turns,
    turn => turn.fine,
    given => { given is not some(fine) or fine.due_on == today },
  )

  kept_fined_today = tx.keeps_rule("a fine falls due on the day that it's recorded", fined_today)
  proved require kept_fined_today
}
