// Exact amounts, all in one currency.

// A price, a budget or a postage rate. The upper bound keeps sums of them far from overflowing.
pub type Money = Amount where 0 <= it <= 1_000_000_000

// A sum or a difference of Money.
pub type Amount = Decimal(2)
