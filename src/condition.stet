// A kind of morning, which scales the belt's friction and its drives' grip.
import ./amount { Amount, float, hundred_percent }

pub data Condition { name: Text, friction_percent: Amount, grip_percent: Amount }

// The belt as it's described.
pub const usual = Condition { name: "usual", friction_percent: 100, grip_percent: 100 }

// A run's friction or a pulley's drag, in this condition.
pub fn Condition.friction(self, described: Amount) -> F64 { scaled(described, @friction_percent) }

pub fn Condition.grip(self, described: Amount) -> F64 { scaled(described, @grip_percent) }

// The product is exact, so that it gives the same float as it would if it were written out in a
// description of its own.
fn scaled(amount: Amount, percent: Amount) -> F64 {
  if percent == 100 { return float(amount) }  // The same answer, without the slow division.
  product = i128(amount.units) * percent.units
  (millionths, rest) = (Int(product / hundred_percent), Int(product % hundred_percent))
  (F64(millionths) + F64(rest) / F64(hundred_percent)) / 1e6
}
