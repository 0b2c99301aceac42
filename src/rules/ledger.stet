// What a membership is charged, what it has paid, and which charges that settles.
import ./bylaws { Rulebook }
import ./calendar { Day, day_of }
import ./money { Amount, Money }

pub type ChargeKind = dues | fine

// A charge that's still unpaid on `late_on` is in arrears.
pub data Charge { kind: ChargeKind, due_on: Day, late_on: Day, amount: Amount }

// A deduction is arrears that were taken out of a funeral benefit.
pub table CreditKind | counts_as_payment: Bool {
  payment            | true
  waiver             | false
  deduction          | true
}

// A reversed credit, such as a check that bounced, still counts on the days before its reversal.
// Otherwise a family could turn out to have lapsed while they believed that they were paid up.
// `allowed_for_by` has the ids of warnings that it doesn't count toward (`Warning.total_toward`).
pub data Credit {
  kind: CreditKind,
  on: Day,
  amount: Amount,
  reversed_on: Day? = none,
  allowed_for_by: List<Text> = [],
}

// `credits` are in the order that they were recorded, which needn't be that of their dates.
pub type Ledger { pub readonly charges: List<Charge>, pub readonly credits: List<Credit> }
  claim are_oldest_first(@charges)

spec fn are_oldest_first(charges: [Charge]) -> Bool {
  every later in 0..charges.size {
    every earlier in 0..later { charges[earlier].due_on <= charges[later].due_on }
  }
}

pub fn charge(rulebook: Rulebook, kind: ChargeKind, due_on: Day, amount: Amount) -> Charge {
  Charge { kind, due_on, late_on: due_on + Day(rulebook.on(due_on).grace_days) + 1, amount }
}

// The dues that fall due from `first` through `last`. A month's are set by the bylaws in force as
// it begins, so an amendment never charges a month twice.
pub fn dues_between(rulebook: Rulebook, first: Day, last: Day) -> List<Charge> {
  var charges = List<Charge>()
  for month in first.date().year_month().through(last.date().year_month()) {
    version = rulebook.on(day_of(month.first_day()))
    due_on = day_of(month.first_day().with_day(version.due_day))
    if first <= due_on <= last and version.monthly_dues > 0 {
      charges.push(charge(rulebook, :dues, due_on, version.monthly_dues))
    }
  }

  charges
}

// Puts the charges in the order that they're settled in. Nobody can pay one ahead of its turn, so
// none is late before an older one is, even if an amendment has shortened the grace.
pub fn Ledger.new(take charges: List<Charge>, take credits: List<Credit>) -> Ledger {
  charges.sort_by(charge => charge.due_on)
  for at in 1..charges.size {
    charges[at].late_on = max(charges[at].late_on, charges[at - 1].late_on)
  }

  Ledger { charges, credits }
}

pub fn Ledger.with_credit(self, credit: Credit) -> Ledger {
  Ledger { charges: @charges, credits: @credits + [credit] }
}

pub fn Credit.counts_on(self, day: Day) -> Bool {
  @on <= day and not (@reversed_on is some(reversed) and reversed <= day)
}

// These totals run from the start of the membership to the end of `day`.
pub fn Ledger.total_paid(self, day: Day) -> Money {
  @credits.sum(credit => if credit.counts_on(day) { Money(credit.amount) } else { 0 })
}

pub fn Ledger.total_unreversed(self, day: Day) -> Money {
  @credits.sum(credit => {
    if credit.on <= day and credit.reversed_on is none { Money(credit.amount) } else { 0 }
  })
}

pub fn Ledger.total_due(self, day: Day) -> Money {
  @charges.sum(charge => if charge.due_on <= day { Money(charge.amount) } else { 0 })
}

pub fn Ledger.total_late(self, day: Day) -> Money {
  @charges.sum(charge => if charge.late_on <= day { Money(charge.amount) } else { 0 })
}

pub fn Ledger.owed(self, day: Day) -> Money { max(@total_due(day) - @total_paid(day), 0) }
pub fn Ledger.arrears(self, day: Day) -> Money { max(@total_late(day) - @total_paid(day), 0) }
pub fn Ledger.paid_ahead(self, day: Day) -> Money { max(@total_paid(day) - @total_due(day), 0) }

pub data Line { charge: Charge, settled: Amount }

// The charges that have fallen due by `day`, each with how much of it was settled by then.
pub fn Ledger.lines(self, day: Day) -> List<Line> {
  // Nothing goes to a charge while an older one is unpaid.
  claim every newer in result {
    every older in result {
      if older.charge.due_on < newer.charge.due_on and newer.settled > 0 {
        older.settled == older.charge.amount
      }
    }
  }

  // Every charge that's due is listed.
  claim result.map(line => line.charge) == @charges.filter(charge => charge.due_on <= day)

  // No charge is overpaid, and no money is held back while one is unpaid.
  claim every line in result { line.settled <= line.charge.amount }
  claim result.sum(line => Money(line.settled)) == min(@total_paid(day), @total_due(day))

  settle(@charges.filter(charge => charge.due_on <= day), @total_paid(day))
}

fn settle(charges: [Charge], paid: Money) -> List<Line> {
  require paid >= 0
  claim result.size == charges.size
  claim every at, line in result {
    line.charge == charges[at] and line.settled <= line.charge.amount
  }

  claim every later in 0..result.size {
    every earlier in 0..later {
      result[later].settled == 0 or result[earlier].settled == charges[earlier].amount
    }
  }

  claim result.sum(line => Money(line.settled))
    == min(paid, charges.sum(charge => Money(charge.amount)))

  var lines = List<Line>(), left = paid
  for at, charge in charges {
    invariant left == paid - lines.sum(line => Money(line.settled))
    invariant left == max(paid - charges[..at].sum(done => Money(done.amount)), 0)

    settled = min(left, charge.amount)
    lines.push(Line { charge, settled })
    left -= settled
  }

  lines
}
