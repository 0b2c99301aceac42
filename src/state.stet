// The stored records, and the rules that every change to them follows.
part state/records, state/bylaws, state/households

import settings
import zone
import server/saved_state { Tx }
import server/store
import ./rules/benefits { Sums }
import ./rules/bylaws { Bylaws, Relation, Rulebook }
import ./rules/calendar { Day, day_of, Run }
import ./rules/coverage { Exception, Relative, Status, Terms }
import ./rules/lapses {
  agree_through, Lapse, Warning, find_lapses, is_lapsed, lapse_follows_a_full_warning, paid_toward,
  lapsed_runs, lifted_by, WarningTerms,
}
import ./rules/ledger { charge, Credit, dues_between, Ledger }
import ./rules/lives { Life, Stay }
import ./rules/money { Amount, Money, PositiveAmount }
import ./rules/standing { Account }

// A membership's id, and then the id of one of its rows.
pub type RowKey = (Text, Text)

// A payment that was moved has a receipt under each membership, and each has the other's key.
pub data Receipt {
  credit: Credit,
  note: Text?,
  moved_from: RowKey? = none,
  moved_to: RowKey? = none,
}

// What goes in the ledger. One that was moved away keeps its place there, and settles nothing.
fn Receipt.counted(self) -> Credit {
  // The ledger and its claims both call this, so they'd share a slip in it.
  claim result.amount == if @moved_to is none { @credit.amount } else { 0 }
  claim Credit { ..result, amount: @credit.amount } == @credit

  if @moved_to is none { @credit } else { Credit { ..@credit, amount: 0 } }
}

// `State.account` makes each of these a `Warning`, for rules/ to work on.
pub data SavedWarning { terms: WarningTerms, asked_for: Money, how: Text }
pub SavedWarning is store.Row { terms as "warning" }

// A warning stays cleared, though a payment that cleared it has been moved away.
pub data Reprieve { cleared_on: Day }

pub data Ruling { exception: Exception, reason: Text, officer: Text, recorded_on: Day }

pub type Outcome = served | excused | missed
pub data Fine { due_on: Day, amount: Amount }
pub data Turn { on: Day, duty: Text, outcome: Outcome? = none, fine: Fine? = none }

// The day that someone died, and where they belonged on it.
pub data Death { died_on: Day, membership_id: Text, relation: Relation }

// A benefit that was paid, with what the records said at the time.
pub data Payout {
  person_id: Text,
  death: Death,
  status: Status,
  summary: Text,
  reasons: List<Text>,
  sums: Sums,
  paid_to: Text,
  on: Day,
  reason: Text?,
  officer: Text,
  reversed_on: Day? = none,
}

// What it credits to the membership. That's saved as a receipt, whose id is the payout's.
pub fn Payout.deduction(self) -> Credit? {
  // The routes and `State.rules` both call this, so they'd share a slip in it.
  claim (result?.amount else 0) == @sums.deducted
  claim if result is some(credit) {
    credit.amount > 0
      and credit.kind == :deduction
      and (credit.on, credit.reversed_on) == (@on, @reversed_on)
  }

  if @sums.deducted == 0 { return none }
  Credit { kind: :deduction, on: @on, amount: @sums.deducted, reversed_on: @reversed_on }
}

// `standing_for` has the person's id, until the payout is reversed.
pub data PayoutIndexes { standing_for: store.Index<Text>, on: store.Index<Int> }

pub PayoutIndexes is store.Indexes<Text, Payout> {
  fn add_keys(edit self, _id: Text, payout: Payout) {
    claim every id: Text {
      @standing_for.has(id)
        == ((old @standing_for).has(id) or (payout.person_id == id and payout.reversed_on is none))
    }

    if payout.reversed_on is none { @standing_for.add_unique(payout.person_id) }
    @on.add(Int(payout.on))
  }
}

// What an officer recorded, and when. `about` has the ids of the people and memberships concerned.
// If they said why they changed someone's stays, `reason` repeats that part of `text` for the
// rules.
pub data Minute {
  recorded_on: Day,
  officer: Text,
  about: List<Text>,
  text: Text,
  reason: Text? = none,
}

pub data MinuteIndexes { about: store.Index<Text>, recorded_on: store.Index<Int> }

pub MinuteIndexes is store.Indexes<Text, Minute> {
  fn add_keys(edit self, _id: Text, minute: Minute) {
    for id in minute.about { @about.add(id) }
    @recorded_on.add(Int(minute.recorded_on))
  }
}

// Ids come from `tx.new_id()`, so rows are in the order that they were recorded. A key with two
// parts is a membership's id and the row's own.
pub type State {
  pub bylaws: store.Table<Int, Bylaws> = store.Table(),  // by the number of the effective day
  pub people: store.Table<Text, Person, store.InMemory, PersonIndexes> = store.Table(),
  pub memberships: store.Table<Text, Membership> = store.Table(),
  pub receipts: store.Table<(Text, Text), Receipt> = store.Table(),
  pub turns: store.Table<(Text, Text), Turn> = store.Table(),
  pub warnings: store.Table<(Text, Text), SavedWarning> = store.Table(),
  pub reprieves: store.Table<(Text, Text), Reprieve> = store.Table(),  // by the warning's key
  pub rulings: store.Table<(Text, Text), Ruling> = store.Table(),
  pub payouts: store.Table<Text, Payout, store.InMemory, PayoutIndexes> = store.Table(),
  pub minutes: store.Table<Text, Minute, store.InMemory, MinuteIndexes> = store.Table(),
}

pub State is store.Tables { warnings as "notices" }

pub const database = saved_state.Database<State>.new()

// The date at the parish.
pub fn day_at(moment: Moment) -> Day {
  day_of(settings.Given<zone.Zone>.get().to_local(moment).date)
}

pub State is saved_state.Stored {
  keeps_members = true

  fn rules(before: State, after: State, edit tx: Tx) {
    State {
      receipts,
      turns,
      warnings,
      reprieves,
      rulings,
      payouts,
      minutes,
      bylaws,
      people,
      memberships,
    } = after

    today = day_at(tx.now)
    guard_bylaws(before, after, edit tx, today)
    guard_households(before, after, edit tx)

    only_reversed_or_moved = receipts.all_changes(before.receipts, (_, was, now) => {
      earlier = was else return true
      later = now else return false
      unreversed = Credit { ..later.credit, reversed_on: none }
      Receipt { ..later, credit: unreversed, moved_to: none } == earlier
        and (later.credit.reversed_on is none or later.moved_to is none)
    })

    kept_only_reversed_or_moved = tx.keeps_rule(
      "a payment can be reversed or moved once, and never edited or removed",
      only_reversed_or_moved,
    )
    proved require kept_only_reversed_or_moved

    // Either receipt could be saved without the other, so this looks from both sides.
    moved_whole = receipts.all_changes(before.receipts, (key, was, now) => {
      receipt = now else return true
      (receipt.moved_to is not some(to) or moves_payment(before, after, key, to))
        and (was is not none
          or receipt.moved_from is not some(from)
          or moves_payment(before, after, from, key))
    })

    kept_moved_whole = tx.keeps_rule(
      "a payment that's moved leaves one family and reaches one other, with its amount and date",
      moved_whole,
    )
    proved require kept_moved_whole

    new_money_counts = receipts.all_changes(before.receipts, (_, was, now) => {
      receipt = now else return true
      was is not none or receipt.moved_from is not none or receipt.credit.allowed_for_by.is_empty()
    })

    kept_new_money_counts = tx.keeps_rule(
      "a credit that wasn't moved in counts toward every earlier warning",
      new_money_counts,
    )
    proved require kept_new_money_counts

    none_ahead = receipts.all_new_values(before.receipts, it => it.credit.on, day => day <= today)
    kept_none_ahead = tx.keeps_rule("a payment is never dated ahead", none_ahead)
    proved require kept_none_ahead

    reversed_today = receipts.all_changes(before.receipts, (_, _, now) => {
      now?.credit.reversed_on is not some(day) or day == today
    })

    kept_reversed_today =
      tx.keeps_rule("a reversal is dated the day that it's recorded", reversed_today)
    proved require kept_reversed_today

    outcome_is_final = turns.all_old_rows(before.turns, turn => turn.outcome is none)
    kept_outcome_is_final = tx.keeps_rule("a turn's outcome is final", outcome_is_final)
    proved require kept_outcome_is_final

    fined_today = turns.all_new_values(
      before.turns,
      turn => turn.fine,
      given => { given is not some(fine) or fine.due_on == today },
    )

    kept_fined_today = tx.keeps_rule("a fine falls due on the day that it's recorded", fined_today)
    proved require kept_fined_today

    is_full_warning = warnings.all_changes(before.warnings, (_, was, now) => {
      terms = (now else return true).terms
      version = after.rulebook().on(today)
      was is none
        and terms.given_on == today
        and terms.warning_days == version.warning_days
        and terms.reinstatement_days == version.reinstatement_days
    })

    kept_full_warning = tx.keeps_rule(
      "a warning has the date and the terms of the day that it's recorded",
      is_full_warning,
    )
    proved require kept_full_warning

    asks_for_arrears = warnings.all_changes(before.warnings, ((id, _), _, now) => {
      saved = now else return true
      ledger = after.ledger(id, memberships.get(id) else return false, today)
      saved.asked_for > 0
        and saved.asked_for == ledger.arrears(today)
        and saved.terms.total_late == ledger.total_late(today)
    })

    kept_asks_for_arrears =
      tx.keeps_rule("a warning asks for the arrears of its day", asks_for_arrears)
    proved require kept_asks_for_arrears

    // A credit from before a warning doesn't count toward it, so it has to be off the sum.
    is_latest = warnings.all_changes(before.warnings, ((id, _), _, now) => {
      saved = now else return true
      not before.has_entry_after(id, saved.terms.given_on)
    })

    kept_is_latest = tx.keeps_rule(
      "a warning is dated no earlier than the family's credits and warnings",
      is_latest,
    )
    proved require kept_is_latest

    // Ids are all that tells which credits came after a warning.
    is_in_order = receipts.all_changes(before.receipts, (key, was, _) => {
      was is not none or before.warnings.all().under(key.0).from(key).count() == 0
    })
      and warnings.all_changes(before.warnings, (key, _, now) => {
        now is none or receipts.all().under(key.0).from(key).count() == 0
      })

    tx.guard_rule(
      "payments and warnings have ids in the order that they were recorded",
      is_in_order,
    )

    withdrawn_in_time = warnings.all_old_rows(before.warnings, saved => {
      today <= saved.terms.given_on + Day(saved.terms.warning_days)
    })

    kept_withdrawn_in_time =
      tx.keeps_rule("a warning is withdrawn only before it runs out", withdrawn_in_time)
    proved require kept_withdrawn_in_time

    tx.guard_rule(
      "a reprieve comes with a move, and keeps a warning cleared on the day that it was",
      reprieves.all_changes(before.reprieves, (key, _, now) => {
        reprieve = now else return false
        moves_away(before, after, key.0) and before.cleared_on(key, today) == reprieve.cleared_on
      }),
    )

    // `lifted_by` is proved to find no days for a credit that's dated today.
    never_covers_the_past = receipts.all_changes(before.receipts, ((id, _), was, now) => {
      credit = (now else return true).credit
      if was is not none or credit.on == today { return true }
      account = before.account(id, before.memberships.get(id) else return false, today)
      lifted_by(account.ledger, account.warnings, credit, today).all(run => {
        credit.kind.counts_as_payment and adds_exception(before, after, id, run)
      })
    })

    kept_never_covers_the_past = tx.keeps_rule(
      "a payment leaves past days lapsed, unless it comes with an exception for them",
      never_covers_the_past,
    )
    proved require kept_never_covers_the_past

    // That rule takes one payment at a time. This one compares the outcome, so it also holds of
    // several at once, and of a fine, a closing or a move. The rule on amendments covers the
    // bylaws.
    tx.guard_rule(
      "days that have come stay lapsed, or not, as they were",
      all_changed_accounts(before, after, id => keeps_past_lapses(before, after, id, today)),
    )

    tx.guard_rule(
      "a warning that was met on an earlier day stays met when a payment is moved",
      receipts.all_changes(before.receipts, ((id, _), _, now) => {
        if now?.moved_to is none { return true }
        reached = before.day_reached(today)
        kept = after.warnings_met_before(id, reached)
        before.warnings_met_before(id, reached).all(met => kept.has(met))
      }),
    )

    tx.guard_rule(
      "nobody is taken out of a lapsed household for a past day, unless they had died or there's a reason",
      people.all_changes(before.people, (_, was, now) => {
        (was?.life.stays else []).all(stay => {
          adds_reason(before, after, stay.membership_id)
            or before.keeps_lapsed_days(stay, now?.life, today)
        })
      }),
    )

    runs_on = rulings.all_changes(before.rulings, (_, was, now) => {
      earlier = (was else return true).exception
      notice_ends = before.end_of_notice(today)
      later = (now else return earlier.first_day > notice_ends).exception
      later.last_day >= notice_ends and later == Exception { ..earlier, last_day: later.last_day }
    })

    kept_runs_on =
      tx.keeps_rule("an exception that's ended early runs on for a warning period", runs_on)
    proved require kept_runs_on

    payout_is_fixed = payouts.all_changes(before.payouts, (_, was, now) => {
      later = now else return false
      earlier = was else return later.reversed_on is none
      later.reversed_on == today and Payout { ..later, reversed_on: none } == earlier
    })

    kept_payout_is_fixed =
      tx.keeps_rule("a payout never changes, except to be reversed once", payout_is_fixed)
    proved require kept_payout_is_fixed

    paid_once = payouts.all_changes(before.payouts, (_, _, now) => {
      payout = now else return true
      payout.reversed_on is not none
        or payouts.count_by(it => it.standing_for, payout.person_id) <= 1
    })

    kept_paid_once = tx.keeps_rule("a death never has two payouts that stand", paid_once)
    proved require kept_paid_once

    was_covered = all_new_payouts(before, after, payout => {
      before.covered_death(payout.person_id, today) == (payout.death, payout.status)
        and payout.death.died_on <= payout.on <= today
    })

    kept_was_covered = tx.keeps_rule(
      "a payout is for a covered death, and is dated from then through today",
      was_covered,
    )
    proved require kept_was_covered

    follows_bylaws = all_new_payouts(before, after, payout => {
      Payout { death, sums, on, reason, .. } = payout
      sums == before.sums_for(death, sums.benefit, on)
        and if before.benefit_for(death) is some(set) {
          sums.benefit == set
        } else {
          reason is not none
        }
    })

    kept_follows_bylaws =
      tx.keeps_rule("a payout's sums follow the bylaws of the day of death", follows_bylaws)
    proved require kept_follows_bylaws

    // Either table could change without the other, so this looks from both sides.
    credited_once = payouts.all_changes(before.payouts, (id, _, now) => {
      payout = now else return true
      payout.deduction() is not some(credit)
        or receipts.get((payout.death.membership_id, id))?.credit == credit
    })
      and receipts.all_changes(before.receipts, ((membership_id, id), _, now) => {
        credit = (now else return true).credit
        if credit.kind != :deduction { return true }
        payout = payouts.get(id) else return false
        payout.death.membership_id == membership_id and payout.deduction() == credit
      })

    kept_credited_once =
      tx.keeps_rule("a deduction is credited once, for as long as its payout stands", credited_once)
    proved require kept_credited_once

    never_altered = minutes.all_old_rows(before.minutes, _ => false)
    kept_never_altered = tx.keeps_rule("the minutes are never altered", never_altered)
    proved require kept_never_altered

    minuted_today =
      minutes.all_new_values(before.minutes, it => it.recorded_on, day => day == today)
    kept_minuted_today =
      tx.keeps_rule("a minute is dated the day that it's recorded", minuted_today)
    proved require kept_minuted_today

    is_unchanged = bylaws.all_changes(before.bylaws, (_, _, _) => false)
      and people.all_changes(before.people, (_, _, _) => false)
      and memberships.all_changes(before.memberships, (_, _, _) => false)
      and receipts.all_changes(before.receipts, (_, _, _) => false)
      and turns.all_changes(before.turns, (_, _, _) => false)
      and warnings.all_changes(before.warnings, (_, _, _) => false)
      and reprieves.all_changes(before.reprieves, (_, _, _) => false)
      and rulings.all_changes(before.rulings, (_, _, _) => false)
      and payouts.all_changes(before.payouts, (_, _, _) => false)
    is_minuted = minutes.size() > before.minutes.size() and tx.user_id != ""
    tx.guard_rule("every change is an officer's, and is in the minutes", is_unchanged or is_minuted)

    tx.guard_rule(
      "a change is in the minutes of each person and membership that it concerns",
      all_concerned(before, after, id => after.minutes_about(id) > before.minutes_about(id)),
    )

    // The society's own list shows nothing else of whom a minute concerns.
    tx.guard_rule(
      "a minute about people or memberships names one of them",
      minutes.all_changes(before.minutes, (_, _, now) => {
        minute = now else return true
        minute.about.is_empty() or minute.about.any(id => after.is_named_in(minute.text, id))
      }),
    )
  }
}

fn all_changed_accounts(before: State, after: State, holds: fn(Str) -> Bool) -> Bool {
  after.memberships.all_changes(before.memberships, (id, _, _) => holds(id))
    and after.receipts.all_changes(before.receipts, ((id, _), _, _) => holds(id))
    and after.turns.all_changes(before.turns, ((id, _), _, _) => holds(id))
    and after.warnings.all_changes(before.warnings, ((id, _), _, _) => holds(id))
    and after.reprieves.all_changes(before.reprieves, ((id, _), _, _) => holds(id))
}

fn all_new_payouts(before: State, after: State, holds: fn(Payout) -> Bool) -> Bool {
  after.payouts.all_changes(before.payouts, (_, was, now) => {
    was is not none or holds(now else return true)
  })
}

fn State.minutes_about(self, id: Str) -> Int { @minutes.count_by(it => it.about, id) }

fn State.is_named_in(self, text: Str, id: Str) -> Bool {
  name = @memberships.get(id)?.name else @people.get(id)?.name else return false
  text.contains(name)
}

// Tests the id of each membership and person whose records, household, exceptions or payouts have
// changed.
fn all_concerned(before: State, after: State, holds: fn(Str) -> Bool) -> Bool {
  all_changed_accounts(before, after, holds)
    and after.rulings.all_changes(before.rulings, ((id, _), was, now) => {
      holds(id)
        and [was, now].all(ruling => ruling?.exception.person_id is not some(named) or holds(named))
    })
    and after.payouts.all_changes(before.payouts, (_, _, now) => {
      payout = now else return true
      holds(payout.person_id) and holds(payout.death.membership_id)
    })
    and after.people.all_changes(before.people, (id, was, now) => {
      earlier = was?.life.stays else []
      later = now?.life.stays else []
      holds(id)
        and (earlier + later).all(
          stay => earlier.has(stay) == later.has(stay) or holds(stay.membership_id)
        )
    })
}

// Whether there's a new exception that waives a lapse for a whole household, on just these days.
pub spec fn has_new_exception(before: State, after: State, id: Str, run: Run) -> Bool {
  any key: Text {
    before.rulings.row((id, key)) is none
      and after.rulings.row((id, key))?.exception is some(exception)
      and (exception.first_day, exception.last_day) == (run.first_day, run.last_day)
      and exception.person_id is none
      and exception.waives == [:lapse]
  }
}

fn adds_exception(before: State, after: State, id: Str, run: Run) -> Bool {
  claim result == has_new_exception(before, after, id, run)

  Run { first_day, last_day } = run
  wanted = Exception { person_id: none, first_day, last_day, waives: [:lapse] }
  after.rulings.all()
    .under(id)
    .to_list()
    .any(((key, ruling)) => { ruling.exception == wanted and not before.rulings.has(key) })
}

fn adds_payment(before: State, after: State, id: Str) -> Bool {
  not after.receipts.all_changes(before.receipts, (key, was, now) => {
    not (key.0 == id and was is none and now?.credit.kind.counts_as_payment == true)
  })
}

// Whether a payment that stood at `from` has left it, and is new at `to`, in another membership.
// There it names just the warnings that had allowed for it.
fn moves_payment(before: State, after: State, from: RowKey, to: RowKey) -> Bool {
  source = before.receipts.get(from) else return false
  credit = Credit { ..source.credit, allowed_for_by: before.warnings_allowing_for(source, to.0) }
  source.credit.kind == :payment
    and source.credit.reversed_on is none
    and source.moved_to is none
    and from.0 != to.0
    and not before.receipts.has(to)
    and after.receipts.get(from) == Receipt { ..source, moved_to: to }
    and after.receipts.get(to) == Receipt { ..source, credit, moved_from: from }
}

fn moves_away(before: State, after: State, id: Str) -> Bool {
  not after.receipts.all_changes(before.receipts, (key, _, now) => {
    not (key.0 == id and now?.moved_to is not none)
  })
}

fn State.cleared_on(self, warning_key: RowKey, today: Day) -> Day? {
  id = warning_key.0
  account = @account(id, try @memberships.get(id), today)
  at = try @warnings.all().under(id).keys().find(warning_key)
  account.warnings[at].cleared_on(account.ledger)
}

fn State.warnings_met_before(self, id: Str, day: Day) -> List<Text> {
  if @warnings.count_under(id) == 0 { return [] }
  Account { ledger, warnings, .. } = @account(id, @memberships.get(id) else return [], day)
  warnings.filter(warning => warning.met_on(ledger) is some(met) and met < day).map(it => it.id)
}

// From its closing on, a membership has nobody to cover, so those days don't matter.
fn keeps_past_lapses(before: State, after: State, id: Str, today: Day) -> Bool {
  last = if after.memberships.get(id)?.closed_on is some(closed) {
    min(closed - 1, today)
  } else {
    today
  }

  (was, now) = (before.lapses(id, today), after.lapses(id, today))
  if agree_through(was, now, last) { return true }

  // A payment may take days out of a lapse, if exceptions name them all, even after a closing.
  // Nothing may put a day into one.
  first = was.map(lapse => lapse.first_day).min() else return false
  adds_payment(before, after, id)
    and agree_through(was, was + now, last)
    and lapsed_runs(was, first, today, except: now)
      .all(run => adds_exception(before, after, id, run))
}

// Whether a membership's minutes gain one that gives a reason.
fn adds_reason(before: State, after: State, id: Str) -> Bool {
  not after.minutes.all_changes(before.minutes, (_, _, now) => {
    minute = now else return true
    not (minute.about.has(id) and minute.reason is some(reason) and minute.text.contains(reason))
  })
}

// Whether `life` still has them in that household, or dead, on each lapsed day of `stay` before
// today.
fn State.keeps_lapsed_days(self, stay: Stay, life: Life?, today: Day) -> Bool {
  if life is some(kept) and kept.stays.has(stay) { return true }
  lapses = @lapses(stay.membership_id, today)
  first = lapses.map(lapse => lapse.first_day).min() else return true
  for day in first..today {
    if not stay.has(day) or not is_lapsed(lapses, day) { continue }
    later = life else return false
    has_died = later.died_on is some(died) and died < day
    if not has_died and later.stay_on(day)?.membership_id != stay.membership_id { return false }
  }

  true
}

// Few memberships have had a warning, and the rest needn't have their accounts worked out.
pub fn State.lapses(self, id: Str, today: Day) -> List<Lapse> {
  if @warnings.count_under(id) == 0 { return [] }
  @account(id, @memberships.get(id) else return [], today).lapses
}
