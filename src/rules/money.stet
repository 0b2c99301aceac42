// Amounts of the society's one currency.

pub type Money = Decimal(2)

// One charge or payment. The limit keeps any sum of them far from overflowing.
pub type Amount = Money where 0 <= it <= 100_000_000
pub type PositiveAmount = Amount where it > 0
