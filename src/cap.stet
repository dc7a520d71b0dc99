// Finds the most useful throughput that the resources allow, and checks the peak against it.

import ./audit { Tolerance }
import ./ceilings { heavier_loads }
import ./levels { Demand, Level }
import ./peak { Peak }
import ./rules {
  are_well_formed, is_cap_of, is_not_below_cap, is_a_ceiling_that_counts, has_nothing_below_cap,
}

// The lowest of the resources' ceilings, each at the heaviest load that measured it. Unlike the
// limiting resource, it needn't be saturated.
pub data Cap { resource: Text, ceiling: F64 }

// Leaves out a resource that has no ceiling at that load, or whose ceiling a heavier load outdid.
// The levels go from the lightest to the heaviest. A tie goes to the first by name.
pub fn find(levels: [Level], tolerance: Tolerance) -> Cap? {
  proved require are_well_formed(levels)

  claim is_cap_of(result, levels, tolerance)

  heavier = heavier_loads(levels)
  var lowest: Cap? = none, measured_beyond = Set<Text>()
  for at, level in reverse levels {
    invariant if lowest is some(cap) { is_a_ceiling_that_counts(cap, levels, tolerance) }
    invariant every i in at..levels.size {
      has_nothing_below_cap(levels[i], lowest, levels, tolerance)
    }

    invariant every name: Text {
      measured_beyond.has(name)
        == any i in at..levels.size { levels[i].demands.any(demand => demand.resource == name) }
    }

    counted = level.demands.filter(
      each => not measured_beyond.has(each.resource) and not heavier[at].outdid(each, tolerance)
    )
    lowest = lowest_of(counted, lowest)
    add_resources(edit measured_beyond, level)
  }

  lowest
}

fn add_resources(edit names: Set<Text>, level: Level) {
  claim every name: Text {
    names.has(name) == ((old names).has(name) or level.demands.any(each => each.resource == name))
  }

  for demand in level.demands { names.add(demand.resource) }
}

fn lowest_of(demands: [Demand], so_far: Cap?) -> Cap? {
  claim every demand in demands { demand.ceiling is none or is_not_below_cap(demand, result) }
  claim every demand: Demand {
    if is_not_below_cap(demand, so_far) { is_not_below_cap(demand, result) }
  }

  claim identical(result, so_far)
    or (result is some(cap)
      and demands.any(
        demand => demand.resource == cap.resource and identical(demand.ceiling, cap.ceiling)
      ))

  var lowest = so_far
  for demand in demands {
    ceiling = demand.ceiling else continue
    if lowest is some(earlier) and not is_lower(ceiling, demand.resource, earlier) { continue }
    lowest = Cap { resource: demand.resource, ceiling }
  }

  lowest
}

fn is_lower(ceiling: F64, resource: Str, other: Cap) -> Bool {
  ceiling < other.ceiling or (ceiling == other.ceiling and resource < other.resource)
}

// Says whether a peak's throughput is above the cap by more than the tolerance.
pub fn is_exceeded(cap: Cap, peak: Peak, tolerance: Tolerance) -> Bool {
  throughput = match peak {
    :confirmed(at) | :unconfirmed(at) | :extrapolated(at) => at.useful_throughput
    :measured(best) => best.useful_throughput
    :absent => return false
  }

  throughput > (1.0 + tolerance) * cap.ceiling
}
