// Writes numbers and names for people to read.

import ./rounding { rounded }

// Keeps three significant digits, or all those before the point if there are more.
pub fn number(x: F64) -> Text {
  claim not result.has('\n') and not result.has('\r')

  magnitude = x.abs().log10().floor().to_int(-400, 400) else return "{x}"
  digits = x.to_fixed((2 - magnitude).clamp(0, 100))

  // Reading the digits back drops their trailing zeros.
  (digits.to_float() else panic("to_fixed writes a number")).without_exponent()
}

// The same for a positive number that's below a limit, and mustn't be rounded up to it.
pub fn number_below(x: F64, limit: Int) -> Text {
  last_place = min(F64(10).pow(x.log10().floor() - 2.0), 1.0)
  number(min(x, F64(limit) - last_place))
}

pub fn percent(fraction: F64) -> Text { "{(100.0 * fraction).round_to(1)}%" }

// A percentage with three significant digits, for a fraction that matters even if it's tiny.
pub fn share(fraction: F64) -> Text { "{number(100.0 * fraction)}%" }

pub fn seconds(x: F64) -> Text {
  if x >= 1.0 or x == 0.0 { "{number(x)} s" } else { "{number(1000.0 * x)} ms" }
}

// These two are for limits that the caller chose, which three digits could misquote.
pub fn exact_share(fraction: F64) -> Text { "{in_full(100.0 * fraction)}%" }

pub fn exact_seconds(x: F64) -> Text {
  if x >= 1.0 { "{in_full(x)} s" } else { "{in_full(1000.0 * x)} ms" }
}

fn in_full(x: F64) -> Text { rounded(x).without_exponent() }

pub fn clients(count: Int) -> Text { count.with_noun("client", "clients") }

// Names come from outside, and mustn't be able to forge a line of a report.
pub fn name(text: Str) -> Text {
  claim not result.has('\n') and not result.has('\r')

  var safe = ""
  for c in text.chars {
    safe.push_char(if c.is_unsafe_to_print() { '\u{fffd}' } else { c })
  }

  safe
}
