// A number as it's written in a description, with up to 6 decimals and no rounding.

pub type Amount = Decimal(6)

pub const hundred_percent = Amount(100).units

pub fn float(amount: Amount) -> F64 { F64(amount.units) / 1e6 }

// The way that a message or the report gives it, with no trailing zeros.
pub fn plain(amount: Amount) -> Text { amount.text().without_trailing_zeros() }
