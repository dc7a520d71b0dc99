// Finds the load beyond which more clients hurt, and says how far the measurements support it.

import ./audit { Tolerance }
import ./curve { Curve, Load }
import ./levels { Level }
import ./rules {
  are_well_formed, has_fallen, is_after, is_before, is_best_level, is_downturn_of, is_fall,
  is_highest, is_labeled_by_range, is_labeled_by_support, is_peak_of, is_still_low, rise_of,
  stays_down,
}

pub data Point { clients: Load, useful_throughput: F64 }

// The best load that was measured, and the fall: the lightest load from which useful throughput
// stayed down.
pub data Measured { clients: Int, useful_throughput: F64, fall: Int }

// Where the curve is highest, unless the measurements rule that out.
pub type Peak =
  // It's among the fitted loads, and throughput was measured to be high near it and to fall later.
  // Its own throughput is within the tolerance of the best that was measured.
  | confirmed(Point)
  // It's among the fitted loads, but the measurements don't bear it out. The curve can only follow
  // a sharp plateau by bending downward, so this may be one. It may also be a true peak between
  // widely spaced loads.
  | unconfirmed(Point)
  // It's above or below all the fitted loads.
  | extrapolated(Point)
  // No cost of coordination was found, so the curve never falls.
  | absent
  // Throughput fell and stayed down, but the curve has no peak between the rise and the fall.
  | measured(Measured)

// A fall in useful throughput that was measured, and so depends on no curve.
pub data Decline { best: Level, heaviest: Level }

// How useful throughput rose to its best, and then fell and stayed down. The rise is the heaviest
// load up to which it was always short of the best.
pub data Downturn { decline: Decline, rise: Int?, fall: Int }

// Returns none unless throughput fell and stayed down. It needs all the levels, from the lightest
// to the heaviest, since one at which everything failed isn't fitted but may be the rise or the
// fall.
pub fn downturn_of(levels: [Level], tolerance: Tolerance) -> Downturn? {
  proved require are_well_formed(levels)

  claim (result is not none) == has_fallen(levels, tolerance)
  claim if result is some(found) { is_downturn_of(found, levels, tolerance) }

  best = try levels.max_by(level => level.useful_throughput)
  fall = try fall_after(best, levels, tolerance)
  Downturn {
    decline: Decline { best, heaviest: try levels.last() },
    rise: rise_before(best, levels, tolerance),
    fall,
  }
}

fn fall_after(best: Level, levels: [Level], tolerance: Tolerance) -> Int? {
  proved require are_well_formed(levels), is_best_level(best, levels)

  claim (result is not none) == has_fallen(levels, tolerance)
  claim every level in levels {
    if is_fall(level.clients, levels, tolerance) { result == level.clients }
  }

  claim if result is some(fall) {
    is_fall(fall, levels, tolerance) and best.useful_throughput > 0.0 and best.clients < fall
  }

  prove best.useful_throughput >= 0.0
  prove not falls_short(best, best, tolerance)

  last_high = try levels.find_last_where(level => not falls_short(level, best, tolerance))
  prove every level in levels {
    if level.clients <= levels[last_high].clients {
      not stays_down(level.clients, levels, tolerance)
    }
  }

  fall = try levels.get(last_high + 1)
  prove every level in levels {
    level.clients <= levels[last_high].clients or level.clients >= fall.clients
  }

  prove stays_down(fall.clients, levels, tolerance)
  prove is_fall(fall.clients, levels, tolerance)
  fall.clients
}

fn rise_before(best: Level, levels: [Level], tolerance: Tolerance) -> Int? {
  proved require are_well_formed(levels), is_best_level(best, levels)

  claim result == rise_of(levels, tolerance)
  claim every level in levels {
    is_still_low(level.clients, levels, tolerance)
      == (result is some(load) and level.clients <= load)
  }

  claim if result is some(load) {
    every level in levels {
      if is_highest(level.useful_throughput, levels) { load < level.clients }
    }
  }

  prove best.useful_throughput >= 0.0
  prove not falls_short(best, best, tolerance)

  first_high = try levels.find_where(level => not falls_short(level, best, tolerance))
  prove every i, level in levels {
    is_still_low(level.clients, levels, tolerance) == (i < first_high)
  }

  levels.get(first_high - 1)?.clients
}

// Labels the peak of a curve that was fitted to these levels. If there's a downturn, and the curve
// has no peak between its rise and its fall, this returns the measured one.
pub fn of(curve: Curve, fitted: [Level], downturn: Downturn?, tolerance: Tolerance) -> Peak {
  claim is_peak_of(result, curve, downturn?.rise, downturn?.fall)
  claim is_labeled_by_range(result, fitted)
  claim is_labeled_by_support(result, downturn?.decline, fitted, tolerance)
  claim if result is :measured(peak) {
    downturn is some(found)
      and peak.clients == found.decline.best.clients
      and identical(peak.useful_throughput, found.decline.best.useful_throughput)
      and peak.fall == found.fall
  }

  claim if downturn is some(found) and found.decline.best.clients < found.fall {
    is_before(result, found.fall)
  }

  claim if downturn is some(found)
      and found.rise is some(low)
      and low < found.decline.best.clients {
    every load: Int {
      if load <= low { is_after(result, load) }
    }
  }

  top = highest_point(curve)
  if downturn is some(found) and not (top is some(at) and found.surrounds(at.clients)) {
    return :measured(found.measured_peak())
  }

  point = top else return :absent
  labeled(point, fitted, downturn, tolerance)
}

// Says how far the measurements support the curve's own peak.
fn labeled(point: Point, fitted: [Level], downturn: Downturn?, tolerance: Tolerance) -> Peak {
  claim result is :confirmed(at) | :unconfirmed(at) | :extrapolated(at) and identical(at, point)
  claim is_labeled_by_range(result, fitted)
  claim is_labeled_by_support(result, downturn?.decline, fitted, tolerance)

  below =
    fitted.last_where(level => F64(level.clients) <= point.clients) else return :extrapolated(point)
  above = fitted.first_where(level => F64(level.clients) >= point.clients)
    else return :extrapolated(point)
  best = downturn?.decline.best else return :unconfirmed(point)
  most = best.useful_throughput
  if not point.useful_throughput.is_near(most, tolerance * most) { return :unconfirmed(point) }
  if falls_short(below, best, tolerance) and falls_short(above, best, tolerance) {
    return :unconfirmed(point)
  }

  :confirmed(point)
}

// Says whether a load is above any rise, and before the fall.
fn Downturn.surrounds(self, load: Load) -> Bool {
  if @rise is some(low) and load <= F64(low) { return false }
  load < F64(@fall)
}

fn Downturn.measured_peak(self) -> Measured {
  best = @decline.best
  Measured { clients: best.clients, useful_throughput: best.useful_throughput, fall: @fall }
}

fn highest_point(curve: Curve) -> Point? {
  if curve.coordination == 0.0 { return none }

  // A curve that falls from the start is highest at one client, which is the lightest load there
  // is.
  top = ((1.0 - curve.contention) / curve.coordination).sqrt()
  clients = if top > 1.0 { top } else { 1.0 }
  Point { clients, useful_throughput: curve.throughput(clients) }
}

fn falls_short(level: Level, best: Level, tolerance: Tolerance) -> Bool {
  level.useful_throughput < (1.0 - tolerance) * best.useful_throughput
}
