// The best level, the rise and the fall around it, and the peak.

part of rules

pub spec fn is_highest(throughput: F64, levels: [Level]) -> Bool {
  not levels.any(level => level.useful_throughput > throughput)
}

// The best level has the most useful throughput, and is the lightest in a tie.
pub spec fn is_best_level(best: Level, levels: [Level]) -> Bool {
  levels.any(level => identical(level, best))
    and is_highest(best.useful_throughput, levels)
    and beats_lighter(best.clients, best.useful_throughput, levels)
}

// Says whether a throughput is more than that of every lighter load, which settles a tie.
spec fn beats_lighter(load: Int, throughput: F64, levels: [Level]) -> Bool {
  every level in levels {
    if level.clients < load { level.useful_throughput < throughput }
  }
}

pub spec fn is_from_best_to_heaviest(decline: Decline, levels: [Level]) -> Bool {
  is_best_level(decline.best, levels)
    and levels.any(level => identical(level, decline.heaviest))
    and levels.all(level => level.clients <= decline.heaviest.clients)
}

// Says whether this load and every heavier one fall short of the best by more than the tolerance.
pub spec fn stays_down(load: Int, levels: [Level], tolerance: F64) -> Bool {
  any best in levels {
    is_highest(best.useful_throughput, levels) and every level in levels {
      if level.clients >= load {
        level.useful_throughput < (1.0 - tolerance) * best.useful_throughput
      }
    }
  }
}

pub spec fn has_fallen(levels: [Level], tolerance: F64) -> Bool {
  levels.any(level => stays_down(level.clients, levels, tolerance))
}

// The fall is the lightest load that stays down.
pub spec fn is_fall(load: Int, levels: [Level], tolerance: F64) -> Bool {
  opaque
  levels.any(level => level.clients == load)
    and stays_down(load, levels, tolerance)
    and every level in levels {
      if level.clients < load { not stays_down(level.clients, levels, tolerance) }
    }
}

// Says whether this load and every lighter one fall short of the best by more than the tolerance.
pub spec fn is_still_low(load: Int, levels: [Level], tolerance: F64) -> Bool {
  any best in levels {
    is_highest(best.useful_throughput, levels) and every level in levels {
      if level.clients <= load {
        level.useful_throughput < (1.0 - tolerance) * best.useful_throughput
      }
    }
  }
}

// The rise is the heaviest load that's still low.
pub spec fn rise_of(levels: [Level], tolerance: F64) -> Int? {
  opaque
  levels.last_where(level => is_still_low(level.clients, levels, tolerance))?.clients
}

// Says whether a downturn has the levels' own decline, rise and fall, with the best level between
// those two. It's all that labeling a peak has to know of them.
pub spec fn is_downturn_of(found: Downturn, levels: [Level], tolerance: F64) -> Bool {
  best = found.decline.best
  is_from_best_to_heaviest(found.decline, levels)
    and best.useful_throughput > 0.0
    and found.rise == rise_of(levels, tolerance)
    and (if found.rise is some(rise) { rise < best.clients })
    and is_fall(found.fall, levels, tolerance)
    and best.clients < found.fall
    and every level in levels {
      (if is_fall(level.clients, levels, tolerance) { level.clients == found.fall })
        and is_still_low(level.clients, levels, tolerance)
          == (found.rise is some(rise) and level.clients <= rise)
    }
}

// The curve's own peak is never denied, and gives way to the best level only if the rise or the
// fall rules it out.
pub spec fn is_peak_given(
  peak: Peak,
  curve: Curve,
  levels: [Level],
  decline: Decline?,
  fall: Int?,
  tolerance: F64,
) -> Bool {
  opaque
  productive = productive_levels(levels)
  is_peak_of(peak, curve, rise_of(levels, tolerance), fall)
    and is_labeled_by_support(peak, decline, productive, tolerance)
    and if peak is :measured(best) {
      is_at_best_level(best, levels)
        and productive.any(level => level.clients == best.clients)
        and is_fall(best.fall, levels, tolerance)
    }
}

// Says whether a peak is the curve's own, or stands in for one that the measurements rule out.
// The rise only counts if there's a fall.
pub spec fn is_peak_of(peak: Peak, curve: Curve, rise: Int?, fall: Int?) -> Bool {
  is_above_rise = if rise is some(load) { top_load(curve) > F64(load) } else { true }
  has_own = curve.coordination != 0.0
    and (if fall is some(load) { is_above_rise and top_load(curve) < F64(load) } else { true })
  match peak {
    :confirmed(at) | :unconfirmed(at) | :extrapolated(at) => has_own and is_top(at, curve)
    :absent => not has_own and fall is none
    :measured(_) => not has_own and fall is not none
  }
}

// The load at which a curve with a cost of coordination is highest.
spec fn top_load(curve: Curve) -> F64 {
  turn = ((1.0 - curve.contention) / curve.coordination).sqrt()
  if turn > 1.0 { turn } else { 1.0 }
}

spec fn is_top(point: Point, curve: Curve) -> Bool {
  n = top_load(curve)
  slowdown = 1.0 + curve.contention * (n - 1.0) + curve.coordination * n * (n - 1.0)
  identical(point.clients, n)
    and identical(point.useful_throughput, curve.solo_throughput * n * (1.0 / slowdown))
}

// Says whether a peak has the load and the useful throughput of the best level.
pub spec fn is_at_best_level(peak: Measured, levels: [Level]) -> Bool {
  (any level in levels {
    level.clients == peak.clients and identical(level.useful_throughput, peak.useful_throughput)
  })
    and is_highest(peak.useful_throughput, levels)
    and beats_lighter(peak.clients, peak.useful_throughput, levels)
}

// The curve's own peak is extrapolated exactly when it's outside the fitted levels.
pub spec fn is_labeled_by_range(peak: Peak, fitted: [Level]) -> Bool {
  match peak {
    :confirmed(at) | :unconfirmed(at) => is_in_measured_range(at.clients, fitted)
    :extrapolated(at) => not is_in_measured_range(at.clients, fitted)
    :measured(_) | :absent => true
  }
}

// Inside them, it's confirmed exactly when it's close to the best throughput, and throughput was
// measured to be high beside it, and to fall.
pub spec fn is_labeled_by_support(
  peak: Peak,
  decline: Decline?,
  fitted: [Level],
  tolerance: F64,
) -> Bool {
  if peak is :confirmed(at) | :unconfirmed(at) {
    (peak is :confirmed(_))
      == (decline is some(found)
        and agrees(found.best.useful_throughput, at.useful_throughput, tolerance)
        and has_neighbor_reaching(
          (1.0 - tolerance) * found.best.useful_throughput,
          at.clients,
          fitted,
        ))
  }
}

pub spec fn is_in_measured_range(load: F64, levels: [Level]) -> Bool {
  (any level in levels { F64(level.clients) <= load })
    and any level in levels { F64(level.clients) >= load }
}

// Says whether the nearest level on one side of this load, or on the other, reaches a throughput.
pub spec fn has_neighbor_reaching(throughput: F64, load: F64, levels: [Level]) -> Bool {
  any i, level in levels {
    is_just_below = F64(level.clients) <= load
      and not any j in i + 1..levels.size { F64(levels[j].clients) <= load }
    is_just_above = F64(level.clients) >= load
      and not any j in 0..i { F64(levels[j].clients) >= load }
    (is_just_below or is_just_above) and not (level.useful_throughput < throughput)
  }
}

// Says whether a peak's throughput is within the tolerance of the best that was measured.
pub spec fn is_near_the_best(at: Point, levels: [Level], tolerance: F64) -> Bool {
  any best in levels {
    is_highest(best.useful_throughput, levels)
      and agrees(best.useful_throughput, at.useful_throughput, tolerance)
  }
}

// If throughput has fallen, this says whether there's a peak, before the fall and above every load
// at which throughput had yet to come near its best.
pub spec fn is_between_rise_and_fall(peak: Peak, levels: [Level], tolerance: F64) -> Bool {
  every level in levels {
    (if is_fall(level.clients, levels, tolerance) { is_before(peak, level.clients) })
      and if has_fallen(levels, tolerance) and is_still_low(level.clients, levels, tolerance) {
        is_after(peak, level.clients)
      }
  }
}

// Says whether there's a peak, and it's at a lighter load than this.
pub spec fn is_before(peak: Peak, load: Int) -> Bool {
  match peak {
    :confirmed(at) | :unconfirmed(at) | :extrapolated(at) => at.clients < F64(load)
    :measured(best) => best.clients < load
    :absent => false
  }
}

// Says whether there's a peak, and it's at a heavier load than this.
pub spec fn is_after(peak: Peak, load: Int) -> Bool {
  match peak {
    :confirmed(at) | :unconfirmed(at) | :extrapolated(at) => at.clients > F64(load)
    :measured(best) => best.clients > load
    :absent => false
  }
}
