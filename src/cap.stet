// Finds the most useful throughput that the resources allow, and checks the peak against it.

import ./audit { Tolerance }
import ./levels { Level }
import ./peak { Peak }
import ./rules { is_cap_of }

// The lowest ceiling at the heaviest load. Unlike the limiting resource, it needn't be saturated.
pub data Cap { resource: Text, ceiling: F64 }

// The levels go from the lightest to the heaviest. A tie goes to the first resource by name.
pub fn find(levels: [Level], tolerance: Tolerance) -> Cap? {
  claim is_cap_of(result, levels, tolerance)

  heaviest = try levels.last()
  var lowest: Cap? = none
  for demand in heaviest.demands {
    ceiling = demand.ceiling else continue
    if lowest is some(earlier) and not is_lower(ceiling, demand.resource, earlier) { continue }
    lowest = Cap { resource: demand.resource, ceiling }
  }

  lowest
}

fn is_lower(ceiling: F64, resource: Str, other: Cap) -> Bool {
  ceiling < other.ceiling or (ceiling == other.ceiling and resource < other.resource)
}

// Says whether a peak's throughput is above the cap by more than the tolerance.
pub fn is_exceeded(cap: Cap, peak: Peak, tolerance: Tolerance) -> Bool {
  throughput = match peak {
    :confirmed(at) | :unconfirmed(at) | :extrapolated(at) => at.useful_throughput
    :measured(best) => best.useful_throughput
    :absent => return false
  }

  throughput > (1.0 + tolerance) * cap.ceiling
}
