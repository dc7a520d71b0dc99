expect [(0.85 + 0.95) / 2.0, 1302.6 - 302.6, 2214.3 - 1214.3].map(rounded) == [0.9, 1000.0, 1000.0]

expect [1.0 / 3.0, 2e-30 / 3.0, 2e18 / 3.0].map(rounded)
  == [0.333333333333, 6.66666666667e-31, 6.66666666667e17]

test "a number that has no more than twelve digits is left as it is" {
  x = each(0.0, 0.9, 123456789012.0, 1e18, 5e-324, -1.0, F64.infinity(), F64.nan())
  expect rounded(x).bits() == x.bits()
}

test "any positive number stays positive, and in order with its neighbor" (bits: u64) {
  x = F64.from_bits(each(bits >> 1, bits >> 24, (bits >> 24) << 20))
  next = x.nextafter(F64.infinity())
  if x > 0.0 and x.is_finite() { expect 0.0 < rounded(x) <= rounded(next) }
}

expect [0.0, 0.9, 100.0 * 1.15, 114.99999, 1234567890123.25].map(rounded_down)
  == [0.0, 0.0, 115.0, 114.0, 1234567890123.0]
