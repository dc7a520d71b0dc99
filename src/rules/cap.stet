// The cap, and whether the peak overshoots it.

part of rules

// The cap is the lowest of the ceilings that count, and the first by name in a tie. Its two halves
// have names since each is an invariant of the loop that finds it.
pub spec fn is_cap_of(found: Cap?, levels: [Level], tolerance: F64) -> Bool {
  opaque
  (if found is some(cap) { is_a_ceiling_that_counts(cap, levels, tolerance) })
    and levels.all(level => has_nothing_below_cap(level, found, levels, tolerance))
}

// Says whether a reading has a ceiling, and no heavier load outdid it or measured its resource.
spec fn counts_toward_cap(demand: Demand, load: Int, levels: [Level], tolerance: F64) -> Bool {
  demand.ceiling is not none
    and not is_outdone(demand, load, levels, tolerance)
    and not is_measured_beyond(demand.resource, load, levels)
}

spec fn is_measured_beyond(resource: Text, load: Int, levels: [Level]) -> Bool {
  any level in levels {
    level.clients > load and level.demands.any(demand => demand.resource == resource)
  }
}

// Says whether the cap has the resource and the ceiling of some reading that counts.
pub spec fn is_a_ceiling_that_counts(cap: Cap, levels: [Level], tolerance: F64) -> Bool {
  any level in levels {
    any demand in level.demands {
      demand.resource == cap.resource
        and identical(demand.ceiling, cap.ceiling)
        and counts_toward_cap(demand, level.clients, levels, tolerance)
    }
  }
}

// Says whether none of a level's readings that count should have been the cap instead.
pub spec fn has_nothing_below_cap(
  level: Level,
  found: Cap?,
  levels: [Level],
  tolerance: F64,
) -> Bool {
  every demand in level.demands {
    if counts_toward_cap(demand, level.clients, levels, tolerance) {
      is_not_below_cap(demand, found)
    }
  }
}

// Says whether there's a cap, and this demand's ceiling is neither lower nor the winner of a tie.
pub spec fn is_not_below_cap(demand: Demand, found: Cap?) -> Bool {
  cap = found else return false
  ceiling = demand.ceiling else return true
  not (ceiling < cap.ceiling or (ceiling == cap.ceiling and demand.resource < cap.resource))
}

// Says whether there's a peak, and it has more useful throughput than this.
pub spec fn promises_more(peak: Peak, throughput: F64) -> Bool {
  match peak {
    :confirmed(at) | :unconfirmed(at) | :extrapolated(at) => at.useful_throughput > throughput
    :measured(best) => best.useful_throughput > throughput
    :absent => false
  }
}
