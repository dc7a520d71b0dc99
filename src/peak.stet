// Finds the load beyond which more clients hurt, and says how far the measurements support it.

import ./audit { Tolerance }
import ./curve { Curve, Load }
import ./levels { Level }
import ./rules { is_within }

pub data Point { clients: Load, useful_throughput: F64 }

// Where the curve is highest.
pub type Peak =
  // It's among the fitted loads, and throughput was measured to be high near it and to fall later.
  | confirmed(Point)
  // It's among the fitted loads, but the measurements don't bear it out. The curve can only follow
  // a sharp plateau by bending downward, so this may be one.
  | unconfirmed(Point)
  // It's above or below all the fitted loads.
  | extrapolated(Point)
  // No cost of coordination was found, so the curve never falls.
  | absent

// A fall in useful throughput that was measured, and so depends on no curve.
pub data Decline { best: Level, heaviest: Level }

// Returns the fall from the best load to the heaviest, if it's more than the tolerance. The levels
// go from the lightest to the heaviest.
pub fn decline(levels: [Level], tolerance: Tolerance) -> Decline? {
  best = try levels.max_by(level => level.useful_throughput)
  heaviest = try levels.last()
  if falls_short(heaviest, best, tolerance) { Decline { best, heaviest } } else { none }
}

// Labels the peak of a curve that was fitted to these levels.
pub fn of(curve: Curve, fitted: [Level], fall: Decline?, tolerance: Tolerance) -> Peak {
  claim match result {
    :confirmed(at) | :unconfirmed(at) => is_within(at.clients, fitted)
    :extrapolated(at) => not is_within(at.clients, fitted)
    :absent => curve.coordination == 0.0
  }

  point = highest_point(curve) else return :absent
  below =
    fitted.last_where(level => F64(level.clients) <= point.clients) else return :extrapolated(point)
  above = fitted.first_where(level => F64(level.clients) >= point.clients)
    else return :extrapolated(point)
  Decline { best, .. } = fall else return :unconfirmed(point)
  if falls_short(below, best, tolerance) and falls_short(above, best, tolerance) {
    return :unconfirmed(point)
  }

  :confirmed(point)
}

fn highest_point(curve: Curve) -> Point? {
  if curve.coordination == 0.0 { return none }

  // A curve that falls from the start is highest at one client, which is the lightest load there
  // is.
  top = ((1.0 - curve.contention) / curve.coordination).sqrt()
  clients = if top > 1.0 { top } else { 1.0 }
  Point { clients, useful_throughput: curve.throughput(clients) }
}

fn falls_short(level: Level, best: Level, tolerance: Tolerance) -> Bool {
  level.useful_throughput < (1.0 - tolerance) * best.useful_throughput
}
