// A kind of morning, which scales the belt's friction and its drives' grip.
import ./route { Amount }
import ./statement { Quantity, float }

pub data Condition { name: Text, friction_percent: Amount, grip_percent: Amount }

// The belt as it's described.
pub const usual = Condition { name: "usual", friction_percent: 100, grip_percent: 100 }

// A run's friction or a pulley's drag, in this condition.
pub fn Condition.friction(self, described: Amount) -> F64 { scaled(described, @friction_percent) }

pub fn Condition.grip(self, described: Amount) -> F64 { scaled(described, @grip_percent) }

const hundred_percent = Amount(100).units

// Whether a percentage of a setting is still in that setting's range, with no rounding.
pub fn stays_in_range(quantity: Quantity, amount: Amount, percent: Amount) -> Bool {
  i128(quantity.low.units) * hundred_percent
    <= i128(amount.units) * percent.units
    <= i128(quantity.high.units) * hundred_percent
}

// The product is exact, so that it gives the same float as it would if it were written out in a
// description of its own.
fn scaled(amount: Amount, percent: Amount) -> F64 {
  if percent == 100 { return float(amount) }  // The same answer, without the slow division.
  product = i128(amount.units) * percent.units
  (millionths, rest) = (Int(product / hundred_percent), Int(product % hundred_percent))
  (F64(millionths) + F64(rest) / F64(hundred_percent)) / 1e6
}
