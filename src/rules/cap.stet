// The cap, and whether the peak overshoots it.

part of rules

// The cap is the lowest of the ceilings that stand, and the first by name in a tie.
pub spec fn is_cap_of(found: Cap?, levels: [Level], tolerance: F64) -> Bool {
  opaque
  (if found is some(cap) { is_standing(cap, levels, tolerance) })
    and levels.all(level => heeds_those_of(level, found, levels, tolerance))
}

// Says whether a reading has a ceiling, and no heavier load outdid it or measured its resource.
spec fn stands(demand: Demand, load: Int, levels: [Level], tolerance: F64) -> Bool {
  demand.ceiling is not none
    and not is_outdone(demand, load, levels, tolerance)
    and not is_measured_beyond(demand.resource, load, levels)
}

spec fn is_measured_beyond(resource: Text, load: Int, levels: [Level]) -> Bool {
  any level in levels {
    level.clients > load and level.demands.any(demand => demand.resource == resource)
  }
}

pub spec fn is_standing(cap: Cap, levels: [Level], tolerance: F64) -> Bool {
  any level in levels {
    any demand in level.demands {
      demand.resource == cap.resource
        and identical(demand.ceiling, cap.ceiling)
        and stands(demand, level.clients, levels, tolerance)
    }
  }
}

pub spec fn heeds_those_of(level: Level, found: Cap?, levels: [Level], tolerance: F64) -> Bool {
  every demand in level.demands {
    if stands(demand, level.clients, levels, tolerance) { is_heeded(demand, found) }
  }
}

// Says whether there's a cap, and this demand has no better right to be it.
pub spec fn is_heeded(demand: Demand, found: Cap?) -> Bool {
  cap = found else return false
  ceiling = demand.ceiling else return true
  not (ceiling < cap.ceiling or (ceiling == cap.ceiling and demand.resource < cap.resource))
}

// Says whether there's a peak, and it has more useful throughput than this.
pub spec fn promises_more(peak: Peak, throughput: F64) -> Bool {
  match peak {
    :confirmed(at) | :unconfirmed(at) | :extrapolated(at) => at.useful_throughput > throughput
    :measured(best) => best.useful_throughput > throughput
    :absent => false
  }
}
