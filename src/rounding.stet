// Clears floating point's errors out of the numbers that are compared. Without this, 85% and 95%
// would average just under 90%, and a tie would go to whichever mean had the luckier error.

import ./rules { is_rounded_from }

// No monitor is this precise, and the errors of thousands of additions don't reach this far.
const significant_digits = 12

// Rounding moves a number by less than this fraction of it.
pub const margin = 1e-11

// Keeps twelve significant digits of a positive number, and leaves any other as it is.
pub fn rounded(x: F64) -> F64 {
  claim is_rounded_from(result, x)

  if not (x > 0.0) { return x }
  (digits, exponent) = x.decimal_digits() else return x
  extra = max("{digits}".size - significant_digits, 0)
  unit = Int(10).pow(extra)
  short = F64.from_decimal((digits + unit / 2) / unit, exponent + extra)
  if not ((1.0 - margin) * x <= short <= (1.0 + margin) * x) { panic("twelve digits are close") }
  short
}

// Rounds down to a whole number, unless the nearest one is within the margin. Otherwise 100 times
// 1.15 would come to 114.
pub fn rounded_down(x: F64) -> F64 {
  nearest = x.round()
  if nearest - x <= margin * x { nearest } else { x.floor() }
}
