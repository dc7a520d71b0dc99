// Fits the curve to the levels that have successes, and gives it its peak.

import ./audit { Tolerance }
import ./curve as law { Curve, parameter_count }
import ./levels { Level }
import ./peak as peaks { Downturn, Peak }
import ./rules {
  has_fallen, is_between_rise_and_fall, is_downturn_of, is_labeled_by_range, is_peak_given,
  productive_levels,
}

pub type Fit =
  | fitted(Curve, Peak)
  // The curve has three parameters, but only this many distinct loads had any successes.
  | too_few_loads(Int)
  // Throughput falls faster than the curve can. It needs runs at lighter loads.
  | too_steep

pub fn of(levels: [Level], downturn: Downturn?, tolerance: Tolerance) -> Fit {
  proved require (downturn is not none) == has_fallen(levels, tolerance)
  proved require if downturn is some(found) { is_downturn_of(found, levels, tolerance) }

  spec fitted = productive_levels(levels)
  claim if result is :too_few_loads(count) { count == fitted.size < 3 } else { fitted.size >= 3 }
  claim if result is :too_steep { law.fit(fitted) is none }
  claim if result is :fitted(curve, peak) {
    identical(law.fit(fitted), curve)
      and 0.0 <= curve.contention <= 1.0
      and curve.coordination >= 0.0
      and is_labeled_by_range(peak, fitted)
      and is_between_rise_and_fall(peak, levels, tolerance)
      and is_peak_given(peak, curve, levels, downturn?.decline, downturn?.fall, tolerance)
  }

  productive = levels.filter(level => level.has_successes())
  if productive.size < parameter_count { return :too_few_loads(productive.size) }
  curve = law.fit(productive) else return :too_steep
  :fitted(curve, peaks.of(curve, productive, downturn, tolerance))
}
