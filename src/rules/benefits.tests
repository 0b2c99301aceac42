import ./ledger { Charge, Credit }
import ./samples { sample_bylaws }

// Dues of 20.00 fall late on days 10, 20 and 30.
fn deducted(benefit: Amount, credits: [Credit], died_on: Int, paid_on: Int) -> Amount {
  charges = [10, 20, 30].map(late => {
    Charge { kind: :dues, due_on: Day(late - 5), late_on: Day(late), amount: 20 }
  })

  version = Bylaws { ..sample_bylaws(), deducts_arrears: true }
  Sums(benefit, version, Ledger(charges, credits), Day(died_on), Day(paid_on)).deducted
}

test "only what was late by the death is deducted, and never more than the benefit" {
  expect [9, 10, 19, 20].map(died_on => deducted(100, [], died_on, 40)) == [0, 20, 20, 40]
  expect deducted(39.99, [], 20, 40) == 39.99
}

test "a payment or a waiver counts if it's dated by the payout, and never takes it below 0" {
  credit = Credit { kind: each(:payment, :waiver), on: Day(25), amount: 30 }
  expect [24, 25].map(paid_on => deducted(100, [credit], 20, paid_on)) == [40, 10]
  expect deducted(100, [credit], 10, 25) == 0
}

test "a reversed credit doesn't count, even for a payout that's dated before the reversal" {
  bounced = Credit { kind: :payment, on: Day(5), amount: 30, reversed_on: Day(28) }
  expect deducted(100, [bounced], 20, each(20, 28)) == 40
}
