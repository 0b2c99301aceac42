// Funeral benefits that were paid, and the rules on them.
part of state

// The day that someone died, and where they belonged on it.
pub data Death { died_on: Day, membership_id: Text, relation: Relation }

// A benefit that was paid, with what the records said at the time.
pub data Payout {
  person_id: Text,
  death: Death,
  status: Status,
  summary: Text,
  reasons: List<Text>,
  sums: Sums,
  paid_to: Text,
  on: Day,
  reason: Text?,
  officer: Text,
  reversed_on: Day? = none,
}

// What it credits to the membership. That's saved as a receipt, whose id is the payout's.
pub fn Payout.deduction(self) -> Credit? {
  // The routes and `State.rules` both call this, so they'd share a slip in it.
  claim (result?.amount else 0) == @sums.deducted
  claim if result is some(credit) {
    credit.amount > 0
      and credit.kind == :deduction
      and (credit.on, credit.reversed_on) == (@on, @reversed_on)
  }

  if @sums.deducted == 0 { return none }
  Credit { kind: :deduction, on: @on, amount: @sums.deducted, reversed_on: @reversed_on }
}

// `standing_for` has the person's id, until the payout is reversed.
pub data PayoutIndexes { standing_for: store.Index<Text>, on: store.Index<Int> }

pub PayoutIndexes is store.Indexes<Text, Payout> {
  fn add_keys(edit self, _id: Text, payout: Payout) {
    claim every id: Text {
      @standing_for.has(id)
        == ((old @standing_for).has(id) or (payout.person_id == id and payout.reversed_on is none))
    }

    if payout.reversed_on is none { @standing_for.add_unique(payout.person_id) }
    @on.add(Int(payout.on))
  }
}

fn guard_payouts(before: State, after: State, edit tx: Tx, today: Day) {
  State { receipts, payouts, .. } = after

  payout_is_fixed = payouts.all_changes(before.payouts, (_, was, now) => {
    later = now else return false
    earlier = was else return later.reversed_on is none
    later.reversed_on == today and Payout { ..later, reversed_on: none } == earlier
  })

  kept_payout_is_fixed =
    tx.keeps_rule("a payout never changes, except to be reversed once", payout_is_fixed)
  proved require kept_payout_is_fixed

  paid_once = payouts.all_changes(before.payouts, (_, _, now) => {
    payout = now else return true
    payout.reversed_on is not none or payouts.count_by(it => it.standing_for, payout.person_id) <= 1
  })

  kept_paid_once = tx.keeps_rule("a death never has two payouts that stand", paid_once)
  proved require kept_paid_once

  was_covered = all_new_payouts(before, after, payout => {
    before.covered_death(payout.person_id, today) == (payout.death, payout.status)
      and payout.death.died_on <= payout.on <= today
  })

  kept_was_covered = tx.keeps_rule(
    "a payout is for a covered death, and is dated from then through today",
    was_covered,
  )
  proved require kept_was_covered

  follows_bylaws = all_new_payouts(before, after, payout => {
    Payout { death, sums, on, reason, .. } = payout
    sums == before.sums_for(death, sums.benefit, on)
      and if before.benefit_for(death) is some(set) {
        sums.benefit == set
      } else {
        reason is not none
      }
  })

  kept_follows_bylaws =
    tx.keeps_rule("a payout's sums follow the bylaws of the day of death", follows_bylaws)
  proved require kept_follows_bylaws

  // Either table could change without the other, so this looks from both sides.
  credited_once = payouts.all_changes(before.payouts, (id, _, now) => {
    payout = now else return true
    payout.deduction() is not some(credit)
      or receipts.get((payout.death.membership_id, id))?.credit == credit
  })
    and receipts.all_changes(before.receipts, ((membership_id, id), _, now) => {
      credit = (now else return true).credit
      if credit.kind != :deduction { return true }
      payout = payouts.get(id) else return false
      payout.death.membership_id == membership_id and payout.deduction() == credit
    })

  kept_credited_once =
    tx.keeps_rule("a deduction is credited once, for as long as its payout stands", credited_once)
  proved require kept_credited_once
}

fn all_new_payouts(before: State, after: State, holds: fn(Payout) -> Bool) -> Bool {
  after.payouts.all_changes(before.payouts, (_, was, now) => {
    was is not none or holds(now else return true)
  })
}
