// Finds the load beyond which more clients hurt, and says how far the measurements support it.

import ./audit { Tolerance }
import ./curve { Curve, Load }
import ./levels { Level }
import ./rules {
  are_well_formed, has_neighbor_reaching, is_peak_of, is_before, is_at_best_level, is_best_level,
  is_fall, is_from_best_to_heaviest, is_in_measured_range, stays_down, is_after, is_still_low,
  is_highest, rise_of, agrees,
}

pub data Point { clients: Load, useful_throughput: F64 }

// The best load that was measured, and the fall: the lightest load from which useful throughput
// stayed down.
pub data Measured { clients: Int, useful_throughput: F64, fall: Int }

// Where the curve is highest, unless the measurements rule that out.
pub type Peak =
  // It's among the fitted loads, and throughput was measured to be high near it and to fall later.
  // Its own throughput is within the tolerance of the best that was measured.
  | confirmed(Point)
  // It's among the fitted loads, but the measurements don't bear it out. The curve can only follow
  // a sharp plateau by bending downward, so this may be one. It may also be a true peak between
  // widely spaced loads.
  | unconfirmed(Point)
  // It's above or below all the fitted loads.
  | extrapolated(Point)
  // No cost of coordination was found, so the curve never falls.
  | absent
  // Throughput fell and stayed down, but the curve has no peak between the rise and the fall.
  | measured(Measured)

// A fall in useful throughput that was measured, and so depends on no curve.
pub data Decline { best: Level, heaviest: Level }

// Returns the fall from the best load to the heaviest, if it's more than the tolerance. The levels
// go from the lightest to the heaviest.
pub fn decline(levels: [Level], tolerance: Tolerance) -> Decline? {
  proved require are_well_formed(levels)

  claim (result is not none) == levels.any(level => stays_down(level.clients, levels, tolerance))
  claim if result is some(found) { is_from_best_to_heaviest(found, levels) }

  best = try levels.max_by(level => level.useful_throughput)
  heaviest = try levels.last()
  prove is_best_level(best, levels)
  prove falls_short(heaviest, best.useful_throughput, tolerance)
    == stays_down(heaviest.clients, levels, tolerance)
  if falls_short(heaviest, best.useful_throughput, tolerance) {
    Decline { best, heaviest }
  } else {
    none
  }
}

// Returns the best load and the fall, if there's a decline. It needs all the levels, from the
// lightest to the heaviest, since one at which everything failed isn't fitted but may be the fall.
pub fn as_measured(levels: [Level], tolerance: Tolerance) -> Measured? {
  proved require are_well_formed(levels)

  claim (result is not none) == levels.any(level => stays_down(level.clients, levels, tolerance))
  claim every level in levels {
    if is_fall(level.clients, levels, tolerance) {
      result is some(found) and found.fall == level.clients
    }
  }

  claim if result is some(found) {
    is_at_best_level(found, levels)
      and is_fall(found.fall, levels, tolerance)
      and found.useful_throughput > 0.0
      and found.clients < found.fall
  }

  best = try levels.max_by(level => level.useful_throughput)
  prove is_best_level(best, levels)
  prove best.useful_throughput >= 0.0
  prove not falls_short(best, best.useful_throughput, tolerance)

  last_high =
    try levels.find_last_where(level => not falls_short(level, best.useful_throughput, tolerance))
  prove every level in levels {
    if level.clients <= levels[last_high].clients {
      not stays_down(level.clients, levels, tolerance)
    }
  }

  fall = try levels.get(last_high + 1)
  prove every level in levels {
    level.clients <= levels[last_high].clients or level.clients >= fall.clients
  }

  prove stays_down(fall.clients, levels, tolerance)
  prove is_fall(fall.clients, levels, tolerance)
  Measured { clients: best.clients, useful_throughput: best.useful_throughput, fall: fall.clients }
}

// Returns the rise: the heaviest load up to which useful throughput was always short of the best.
// Like the fall, it needs all the levels, from the lightest to the heaviest.
pub fn rise(levels: [Level], tolerance: Tolerance) -> Int? {
  proved require are_well_formed(levels)

  claim result == rise_of(levels, tolerance)
  claim every level in levels {
    is_still_low(level.clients, levels, tolerance)
      == (result is some(load) and level.clients <= load)
  }

  claim if result is some(load) {
    every level in levels {
      if is_highest(level.useful_throughput, levels) { load < level.clients }
    }
  }

  best = try levels.max_by(level => level.useful_throughput)
  prove is_best_level(best, levels)
  prove best.useful_throughput >= 0.0
  prove not falls_short(best, best.useful_throughput, tolerance)

  first_high =
    try levels.find_where(level => not falls_short(level, best.useful_throughput, tolerance))
  prove every i, level in levels {
    is_still_low(level.clients, levels, tolerance) == (i < first_high)
  }

  levels.get(first_high - 1)?.clients
}

// Labels the peak of a curve that was fitted to these levels. If there's a fall, and the curve has
// no peak between the rise and it, this returns the measured one.
pub fn of(
  curve: Curve,
  fitted: [Level],
  rise: Int?,
  measured: Measured?,
  tolerance: Tolerance,
) -> Peak {
  claim match result {
    :confirmed(at) | :unconfirmed(at) => is_in_measured_range(at.clients, fitted)
    :extrapolated(at) => not is_in_measured_range(at.clients, fitted)
    :absent => curve.coordination == 0.0
    :measured(best) => identical(measured, best)
  }

  claim if measured is some(best) and best.clients < best.fall { is_before(result, best.fall) }
  claim if measured is some(best) and rise is some(low) and low < best.clients {
    every load: Int {
      if load <= low { is_after(result, load) }
    }
  }

  claim is_peak_of(result, curve, rise, measured?.fall)
  claim if result is :confirmed(at) | :unconfirmed(at) {
    (result is :confirmed(_))
      == (measured is some(best)
        and agrees(best.useful_throughput, at.useful_throughput, tolerance)
        and has_neighbor_reaching((1.0 - tolerance) * best.useful_throughput, at.clients, fitted))
  }

  top = highest_point(curve)
  if measured is some(best) and not (top is some(at) and is_between(at.clients, rise, best.fall)) {
    return :measured(best)
  }

  point = top else return :absent
  labeled(point, fitted, measured, tolerance)
}

// Says how far the measurements support the curve's own peak.
fn labeled(point: Point, fitted: [Level], measured: Measured?, tolerance: Tolerance) -> Peak {
  claim match result {
    :confirmed(at) | :unconfirmed(at) =>
      identical(at, point) and is_in_measured_range(at.clients, fitted)
    :extrapolated(at) => identical(at, point) and not is_in_measured_range(at.clients, fitted)
    else => false
  }

  claim if result is :confirmed(at) | :unconfirmed(at) {
    (result is :confirmed(_))
      == (measured is some(best)
        and agrees(best.useful_throughput, at.useful_throughput, tolerance)
        and has_neighbor_reaching((1.0 - tolerance) * best.useful_throughput, at.clients, fitted))
  }

  below =
    fitted.last_where(level => F64(level.clients) <= point.clients) else return :extrapolated(point)
  above = fitted.first_where(level => F64(level.clients) >= point.clients)
    else return :extrapolated(point)
  best = measured?.useful_throughput else return :unconfirmed(point)
  if not point.useful_throughput.is_near(best, tolerance * best) { return :unconfirmed(point) }
  if falls_short(below, best, tolerance) and falls_short(above, best, tolerance) {
    return :unconfirmed(point)
  }

  :confirmed(point)
}

fn is_between(load: Load, rise: Int?, fall: Int) -> Bool {
  if rise is some(low) and load <= F64(low) { return false }
  load < F64(fall)
}

fn highest_point(curve: Curve) -> Point? {
  if curve.coordination == 0.0 { return none }

  // A curve that falls from the start is highest at one client, which is the lightest load there
  // is.
  top = ((1.0 - curve.contention) / curve.coordination).sqrt()
  clients = if top > 1.0 { top } else { 1.0 }
  Point { clients, useful_throughput: curve.throughput(clients) }
}

fn falls_short(level: Level, best: F64, tolerance: Tolerance) -> Bool {
  level.useful_throughput < (1.0 - tolerance) * best
}
