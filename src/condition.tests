type Hundredths = Int where 0 <= it <= 10_000_000
type Percent = Int where 1 <= it <= 1000
type Millionths = Int where 0 <= it <= 1_000_000_000_000

test "the usual condition changes no number, not even by rounding" (millionths: Millionths) {
  amount = Amount.units(millionths)
  expect usual.friction(amount) == float(amount) and usual.grip(amount) == float(amount)
}

test "a scaled number is the one that's read if it is written out" (
  hundredths: Hundredths,
  percent: Percent,
) {
  written_out = Amount(0.0001) * hundredths * percent
  expect scaled(Amount(0.01) * hundredths, Amount(1) * percent) == float(written_out)
}

test "a scaled number keeps its decimals past the sixth" {
  expect scaled(0.000001, 12.5).is_near(0.000000125, 1e-20)
}
