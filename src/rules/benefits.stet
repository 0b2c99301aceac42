// What a family gets for a death, and how much of that goes to its arrears.
import server/store
import ./bylaws { Bylaws }
import ./calendar { Day }
import ./ledger { Credit, Ledger }
import ./money { Amount, Money }

pub type Sums {
  pub readonly benefit: Amount,
  pub readonly deducted: Amount,
  pub readonly paid: Amount,
}
  // What we're paid and what's deducted add up to the benefit.
  claim @deducted + @paid == @benefit

pub Sums is store.Row

// The charges that were late by the death, less the credits that still stand and are dated by the
// payout. Unlike a statement, this leaves out a credit that was reversed after both days.
spec fn unsettled(ledger: Ledger, died_on: Day, paid_on: Day) -> Money {
  ledger.charges.sum(charge => if charge.late_on <= died_on { Money(charge.amount) } else { 0 })
    - ledger.credits.sum(credit => {
      if credit.reversed_on is none and credit.on <= paid_on { Money(credit.amount) } else { 0 }
    })
}

// `version` is the bylaws of the day of death.
pub fn Sums.new(
  benefit: Amount,
  version: Bylaws,
  ledger: Ledger,
  died_on: Day,
  paid_on: Day,
) -> Sums {
  claim result.benefit == benefit
  claim result.deducted
    == if version.deducts_arrears {
      min(max(unsettled(ledger, died_on, paid_on), 0), benefit)
    } else {
      0
    }

  if not version.deducts_arrears { return Sums { benefit, deducted: 0, paid: benefit } }

  arrears = max(ledger.total_late(died_on) - ledger.total_unreversed(paid_on), 0)
  deducted = min(arrears, benefit)
  Sums { benefit, deducted, paid: benefit - deducted }
}

// Once our arrears have come out of one benefit in full, they don't come out of another that's paid
// that day or later, unless more fell late between the deaths.
pub proof fn arrears_are_deducted_once(
  version: Bylaws,
  ledger: Ledger,
  benefit: Amount,
  died_on: Day,
  paid_on: Day,
  next_benefit: Amount,
  next_died_on: Day,
  next_paid_on: Day,
) {
  require next_died_on <= died_on, next_paid_on >= paid_on

  claim if Sums(benefit, version, ledger, died_on, paid_on) returns first and first.paid > 0 {
    credited = ledger.with_credit(Credit { kind: :deduction, on: paid_on, amount: first.deducted })
    Sums(next_benefit, version, credited, next_died_on, next_paid_on).deducted == 0
  }
}
