// The stored records, and the rules that every change to them follows.
part state/records
part state/bylaws
part state/households
part state/receipts
part state/moved_payments
part state/turns
part state/warnings
part state/lapses

import settings
import zone
import server/saved_state { Tx }
import server/store
import ./rules/benefits { Sums }
import ./rules/bylaws { Bylaws, Relation, Rulebook }
import ./rules/calendar { Day, day_of, Run }
import ./rules/coverage { Exception, Relative, Status, Terms }
import ./rules/lapses {
  agree_through, Lapse, Warning, find_lapses, is_lapsed, lapse_follows_a_full_warning, paid_toward,
  lapsed_runs, lifted_by, WarningTerms,
}
import ./rules/ledger { charge, Credit, dues_between, Ledger }
import ./rules/lives { Life, Stay }
import ./rules/money { Amount, Money, PositiveAmount }
import ./rules/standing { Account }

// A membership's id, and then the id of one of its rows.
pub type RowKey = (Text, Text)

pub data Ruling { exception: Exception, reason: Text, officer: Text, recorded_on: Day }

// The day that someone died, and where they belonged on it.
pub data Death { died_on: Day, membership_id: Text, relation: Relation }

// A benefit that was paid, with what the records said at the time.
pub data Payout {
  person_id: Text,
  death: Death,
  status: Status,
  summary: Text,
  reasons: List<Text>,
  sums: Sums,
  paid_to: Text,
  on: Day,
  reason: Text?,
  officer: Text,
  reversed_on: Day? = none,
}

// What it credits to the membership. That's saved as a receipt, whose id is the payout's.
pub fn Payout.deduction(self) -> Credit? {
  // The routes and `State.rules` both call this, so they'd share a slip in it.
  claim (result?.amount else 0) == @sums.deducted
  claim if result is some(credit) {
    credit.amount > 0
      and credit.kind == :deduction
      and (credit.on, credit.reversed_on) == (@on, @reversed_on)
  }

  if @sums.deducted == 0 { return none }
  Credit { kind: :deduction, on: @on, amount: @sums.deducted, reversed_on: @reversed_on }
}

// `standing_for` has the person's id, until the payout is reversed.
pub data PayoutIndexes { standing_for: store.Index<Text>, on: store.Index<Int> }

pub PayoutIndexes is store.Indexes<Text, Payout> {
  fn add_keys(edit self, _id: Text, payout: Payout) {
    claim every id: Text {
      @standing_for.has(id)
        == ((old @standing_for).has(id) or (payout.person_id == id and payout.reversed_on is none))
    }

    if payout.reversed_on is none { @standing_for.add_unique(payout.person_id) }
    @on.add(Int(payout.on))
  }
}

// What an officer recorded, and when. `about` has the ids of the people and memberships concerned.
// If they said why they changed someone's stays, `reason` repeats that part of `text` for the
// rules.
pub data Minute {
  recorded_on: Day,
  officer: Text,
  about: List<Text>,
  text: Text,
  reason: Text? = none,
}

pub data MinuteIndexes { about: store.Index<Text>, recorded_on: store.Index<Int> }

pub MinuteIndexes is store.Indexes<Text, Minute> {
  fn add_keys(edit self, _id: Text, minute: Minute) {
    for id in minute.about { @about.add(id) }
    @recorded_on.add(Int(minute.recorded_on))
  }
}

// Ids come from `tx.new_id()`, so rows are in the order that they were recorded. A key with two
// parts is a membership's id and the row's own.
pub type State {
  pub bylaws: store.Table<Int, Bylaws> = store.Table(),  // by the number of the effective day
  pub people: store.Table<Text, Person, store.InMemory, PersonIndexes> = store.Table(),
  pub memberships: store.Table<Text, Membership> = store.Table(),
  pub receipts: store.Table<(Text, Text), Receipt> = store.Table(),
  pub turns: store.Table<(Text, Text), Turn> = store.Table(),
  pub warnings: store.Table<(Text, Text), SavedWarning> = store.Table(),
  pub reprieves: store.Table<(Text, Text), Reprieve> = store.Table(),  // by the warning's key
  pub rulings: store.Table<(Text, Text), Ruling> = store.Table(),
  pub payouts: store.Table<Text, Payout, store.InMemory, PayoutIndexes> = store.Table(),
  pub minutes: store.Table<Text, Minute, store.InMemory, MinuteIndexes> = store.Table(),
}

pub State is store.Tables { warnings as "notices" }

pub const database = saved_state.Database<State>.new()

// The date at the parish.
pub fn day_at(moment: Moment) -> Day {
  day_of(settings.Given<zone.Zone>.get().to_local(moment).date)
}

pub State is saved_state.Stored {
  keeps_members = true

  fn rules(before: State, after: State, edit tx: Tx) {
    State {
      receipts,
      turns,
      warnings,
      reprieves,
      rulings,
      payouts,
      minutes,
      bylaws,
      people,
      memberships,
    } = after

    today = day_at(tx.now)
    guard_bylaws(before, after, edit tx, today)
    guard_households(before, after, edit tx)
    guard_receipts(before, after, edit tx, today)
    guard_moved_payments(before, after, edit tx, today)
    guard_turns(before, after, edit tx, today)
    guard_warnings(before, after, edit tx, today)
    guard_lapses(before, after, edit tx, today)

    runs_on = rulings.all_changes(before.rulings, (_, was, now) => {
      earlier = (was else return true).exception
      notice_ends = before.end_of_notice(today)
      later = (now else return earlier.first_day > notice_ends).exception
      later.last_day >= notice_ends and later == Exception { ..earlier, last_day: later.last_day }
    })

    kept_runs_on =
      tx.keeps_rule("an exception that's ended early runs on for a warning period", runs_on)
    proved require kept_runs_on

    payout_is_fixed = payouts.all_changes(before.payouts, (_, was, now) => {
      later = now else return false
      earlier = was else return later.reversed_on is none
      later.reversed_on == today and Payout { ..later, reversed_on: none } == earlier
    })

    kept_payout_is_fixed =
      tx.keeps_rule("a payout never changes, except to be reversed once", payout_is_fixed)
    proved require kept_payout_is_fixed

    paid_once = payouts.all_changes(before.payouts, (_, _, now) => {
      payout = now else return true
      payout.reversed_on is not none
        or payouts.count_by(it => it.standing_for, payout.person_id) <= 1
    })

    kept_paid_once = tx.keeps_rule("a death never has two payouts that stand", paid_once)
    proved require kept_paid_once

    was_covered = all_new_payouts(before, after, payout => {
      before.covered_death(payout.person_id, today) == (payout.death, payout.status)
        and payout.death.died_on <= payout.on <= today
    })

    kept_was_covered = tx.keeps_rule(
      "a payout is for a covered death, and is dated from then through today",
      was_covered,
    )
    proved require kept_was_covered

    follows_bylaws = all_new_payouts(before, after, payout => {
      Payout { death, sums, on, reason, .. } = payout
      sums == before.sums_for(death, sums.benefit, on)
        and if before.benefit_for(death) is some(set) {
          sums.benefit == set
        } else {
          reason is not none
        }
    })

    kept_follows_bylaws =
      tx.keeps_rule("a payout's sums follow the bylaws of the day of death", follows_bylaws)
    proved require kept_follows_bylaws

    // Either table could change without the other, so this looks from both sides.
    credited_once = payouts.all_changes(before.payouts, (id, _, now) => {
      payout = now else return true
      payout.deduction() is not some(credit)
        or receipts.get((payout.death.membership_id, id))?.credit == credit
    })
      and receipts.all_changes(before.receipts, ((membership_id, id), _, now) => {
        credit = (now else return true).credit
        if credit.kind != :deduction { return true }
        payout = payouts.get(id) else return false
        payout.death.membership_id == membership_id and payout.deduction() == credit
      })

    kept_credited_once =
      tx.keeps_rule("a deduction is credited once, for as long as its payout stands", credited_once)
    proved require kept_credited_once

    never_altered = minutes.all_old_rows(before.minutes, _ => false)
    kept_never_altered = tx.keeps_rule("the minutes are never altered", never_altered)
    proved require kept_never_altered

    minuted_today =
      minutes.all_new_values(before.minutes, it => it.recorded_on, day => day == today)
    kept_minuted_today =
      tx.keeps_rule("a minute is dated the day that it's recorded", minuted_today)
    proved require kept_minuted_today

    is_unchanged = bylaws.all_changes(before.bylaws, (_, _, _) => false)
      and people.all_changes(before.people, (_, _, _) => false)
      and memberships.all_changes(before.memberships, (_, _, _) => false)
      and receipts.all_changes(before.receipts, (_, _, _) => false)
      and turns.all_changes(before.turns, (_, _, _) => false)
      and warnings.all_changes(before.warnings, (_, _, _) => false)
      and reprieves.all_changes(before.reprieves, (_, _, _) => false)
      and rulings.all_changes(before.rulings, (_, _, _) => false)
      and payouts.all_changes(before.payouts, (_, _, _) => false)
    is_minuted = minutes.size() > before.minutes.size() and tx.user_id != ""
    tx.guard_rule("every change is an officer's, and is in the minutes", is_unchanged or is_minuted)

    tx.guard_rule(
      "a change is in the minutes of each person and membership that it concerns",
      all_concerned(before, after, id => after.minutes_about(id) > before.minutes_about(id)),
    )

    // The society's own list shows nothing else of whom a minute concerns.
    tx.guard_rule(
      "a minute about people or memberships names one of them",
      minutes.all_changes(before.minutes, (_, _, now) => {
        minute = now else return true
        minute.about.is_empty() or minute.about.any(id => after.is_named_in(minute.text, id))
      }),
    )
  }
}

fn all_new_payouts(before: State, after: State, holds: fn(Payout) -> Bool) -> Bool {
  after.payouts.all_changes(before.payouts, (_, was, now) => {
    was is not none or holds(now else return true)
  })
}

fn State.minutes_about(self, id: Str) -> Int { @minutes.count_by(it => it.about, id) }

fn State.is_named_in(self, text: Str, id: Str) -> Bool {
  name = @memberships.get(id)?.name else @people.get(id)?.name else return false
  text.contains(name)
}

// Tests the id of each membership and person whose records, household, exceptions or payouts have
// changed.
fn all_concerned(before: State, after: State, holds: fn(Str) -> Bool) -> Bool {
  all_changed_accounts(before, after, holds)
    and after.rulings.all_changes(before.rulings, ((id, _), was, now) => {
      holds(id)
        and [was, now].all(ruling => ruling?.exception.person_id is not some(named) or holds(named))
    })
    and after.payouts.all_changes(before.payouts, (_, _, now) => {
      payout = now else return true
      holds(payout.person_id) and holds(payout.death.membership_id)
    })
    and after.people.all_changes(before.people, (id, was, now) => {
      earlier = was?.life.stays else []
      later = now?.life.stays else []
      holds(id)
        and (earlier + later).all(
          stay => earlier.has(stay) == later.has(stay) or holds(stay.membership_id)
        )
    })
}
