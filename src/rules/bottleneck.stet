// The limiting resource, and the readings that are passed over.

part of rules

pub spec fn is_saturated(demand: Demand, saturation: F64) -> Bool {
  demand.utilization >= threshold_of(saturation)
}

// A utilization may be short of the caller's threshold by rounding beyond its eleventh digit.
spec fn threshold_of(saturation: F64) -> F64 { (1.0 - 1e-11) * saturation }

// The limit is the busiest of the saturated readings that aren't passed over, at the lightest load
// that has any. If there are none, it's the busiest reading of all that's given.
pub spec fn is_bottleneck_of(
  found: Bottleneck,
  levels: [Level],
  saturation: F64,
  tolerance: F64,
) -> Bool {
  opaque
  match found {
    :saturated(busiest, others) => levels.any(
      level => level.clients == busiest.clients
        and are_busiest_and_rest(
          busiest.demand,
          others,
          limits_at(level, levels, saturation, tolerance),
        )
    )
      and levels.all(
        level => level.clients >= busiest.clients
          or limits_at(level, levels, saturation, tolerance).size == 0
      )
    :unsaturated(busiest) => levels.any(level => is_busiest_at(busiest, level))
      and levels.all(
        level => limits_at(level, levels, saturation, tolerance).size == 0
          and not has_busier_reading(level, busiest)
      )
    :unmeasured => levels.all(level => level.demands.size == 0)
  }
}

// A level's saturated readings that aren't passed over.
pub spec fn limits_at(level: Level, levels: [Level], saturation: F64, tolerance: F64) -> [Demand] {
  level.demands.filter(
    demand => demand.utilization >= saturation
      and not is_outdone(demand, level.clients, levels, tolerance)
  )
}

// This has a name so that the search can prove it at the level where it stops.
pub spec fn are_busiest_and_rest(busiest: Demand, rest: [Demand], demands: [Demand]) -> Bool {
  demands.any(demand => identical(demand, busiest))
    and not demands.any(demand => demand.utilization > busiest.utilization)
    and identical(rest, demands.filter(demand => demand.resource != busiest.resource))
}

// Says whether a reading is one of this level's, and none there is busier.
pub spec fn is_busiest_at(reading: Reading, level: Level) -> Bool {
  level.clients == reading.clients
    and level.demands.any(demand => identical(demand, reading.demand))
    and not has_busier_reading(level, reading)
}

pub spec fn has_busier_reading(level: Level, reading: Reading) -> Bool {
  level.demands.any(demand => demand.utilization > reading.demand.utilization)
}

pub spec fn is_reading_of(reading: Reading, levels: [Level]) -> Bool {
  any level in levels {
    level.clients == reading.clients
      and level.demands.any(demand => identical(demand, reading.demand))
  }
}

// Says whether these are the lightest passed over reading of each resource that has one. Its two
// halves have names since each is an invariant of the loop that gathers them.
pub spec fn are_passed_over(
  readings: [Reading],
  levels: [Level],
  saturation: F64,
  tolerance: F64,
) -> Bool {
  opaque
  are_all_passed_over(readings, levels, saturation, tolerance)
    and levels.all(level => lists_passed_over_at(level, readings, levels, saturation, tolerance))
}

pub spec fn are_all_passed_over(
  readings: [Reading],
  levels: [Level],
  saturation: F64,
  tolerance: F64,
) -> Bool {
  every reading in readings {
    is_reading_of(reading, levels)
      and reading.demand.utilization >= saturation
      and is_outdone(reading.demand, reading.clients, levels, tolerance)
  }
}

// Says whether each resource that's passed over at a level is listed, at that load or a lighter
// one.
pub spec fn lists_passed_over_at(
  level: Level,
  readings: [Reading],
  levels: [Level],
  saturation: F64,
  tolerance: F64,
) -> Bool {
  every demand in level.demands {
    if demand.utilization >= saturation and is_outdone(demand, level.clients, levels, tolerance) {
      readings.any(
        reading => reading.demand.resource == demand.resource and reading.clients <= level.clients
      )
    }
  }
}
