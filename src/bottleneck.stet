// Finds the resource that limits throughput.

import ./audit { Tolerance }
import ./ceilings { heavier_loads }
import ./levels { Demand, Level }
import ./rules {
  has_busier_reading, has_sound_utilizations, is_bottleneck_of, is_busiest_at, are_well_formed,
  are_busiest_and_rest, are_passed_over, are_all_passed_over, lists_passed_over_at, is_outdone,
  is_reading_of, limits_at,
}

// The utilization from which a resource counts as saturated.
pub type Saturation = F64 where 0.0 < it <= 1.0

// A resource's demand at one load.
pub data Reading { clients: Int, demand: Demand }

pub type Bottleneck =
  // The resource that saturates first as load rises, and any others that do at the same load.
  // Readings that were passed over don't count.
  | saturated(busiest: Reading, others: List<Demand>)
  // No saturated reading is left, and this is the busiest of all. Either the load was too light, or
  // the limit is something that wasn't measured, such as a lock.
  | unsaturated(busiest: Reading)
  | unmeasured

// The levels go from the lightest to the heaviest. The first saturation that isn't passed over is
// the one that counts, because whatever saturates later may only be a symptom, such as a CPU that
// spins on a full pool.
pub fn find(levels: [Level], saturation: F64, tolerance: Tolerance) -> Bottleneck {
  proved require are_well_formed(levels), levels.all(has_sound_utilizations)

  claim is_bottleneck_of(result, levels, saturation, tolerance)
  claim (result is :saturated(_, _))
    == any level in levels { limits_at(level, levels, saturation, tolerance).size > 0 }

  claim if result is :saturated(busiest, _) | :unsaturated(busiest) {
    is_reading_of(busiest, levels)
  }

  claim if result is :saturated(busiest, others) {
    busiest.demand.utilization >= saturation
      and others.all(other => other.utilization >= saturation)
      and not is_outdone(busiest.demand, busiest.clients, levels, tolerance)
  }

  heavier = heavier_loads(levels)
  var closest: Reading? = none
  for at, level in levels {
    // Nothing lighter was a limit, so the first one that's found is the lightest.
    invariant levels[..at].all(
      lighter => limits_at(lighter, levels, saturation, tolerance).size == 0
    )
    invariant if closest is some(so_far) {
      levels[..at].any(lighter => is_busiest_at(so_far, lighter))
        and levels[..at].all(lighter => not has_busier_reading(lighter, so_far))
    } else {
      levels[..at].all(lighter => lighter.demands.size == 0)
    }

    limits = level.demands.filter(
      each => each.utilization >= saturation and not heavier[at].outdid(each, tolerance)
    )
    prove identical(limits, limits_at(level, levels, saturation, tolerance))
    if limits.max_by(each => each.utilization) is some(limit) {
      others = limits.filter(other => other.resource != limit.resource)
      prove are_busiest_and_rest(limit, others, limits)
      return :saturated(Reading { clients: level.clients, demand: limit }, others)
    }

    demand = level.demands.max_by(each => each.utilization) else continue
    if closest is some(earlier) and earlier.demand.utilization >= demand.utilization { continue }
    closest = Reading { clients: level.clients, demand }
  }

  if closest is some(reading) { :unsaturated(reading) } else { :unmeasured }
}

// Returns each resource's lightest saturated reading whose ceiling a heavier load outdid, in
// order of name. The levels go from the lightest to the heaviest.
pub fn passed_over(levels: [Level], saturation: F64, tolerance: Tolerance) -> List<Reading> {
  proved require are_well_formed(levels)

  claim are_passed_over(result, levels, saturation, tolerance)
  claim every i in 1..result.size { result[i - 1].demand.resource < result[i].demand.resource }

  heavier = heavier_loads(levels)
  var found = List<Reading>()
  for at, level in levels {
    invariant are_all_passed_over(found, levels, saturation, tolerance)
    invariant levels[..at].all(
      lighter => lists_passed_over_at(lighter, found, levels, saturation, tolerance)
    )

    passed = level.demands.filter(
      each => each.utilization >= saturation and heavier[at].outdid(each, tolerance)
    )
    found.append(passed.map(demand => Reading { clients: level.clients, demand }))
  }

  lightest_of_each(found)
}

fn lightest_of_each(readings: [Reading]) -> List<Reading> {
  claim every kept in result { readings.any(reading => identical(reading, kept)) }
  claim every reading in readings {
    result.any(
      kept => kept.demand.resource == reading.demand.resource and kept.clients <= reading.clients
    )
  }

  claim every i in 1..result.size { result[i - 1].demand.resource < result[i].demand.resource }

  var lightest = Map<Text, Reading>()
  for at, reading in readings {
    invariant every name, kept in lightest {
      kept.demand.resource == name and readings.any(each => identical(each, kept))
    }

    invariant every done in readings[..at] {
      lightest.get(done.demand.resource) is some(kept) and kept.clients <= done.clients
    }

    name = reading.demand.resource
    if lightest.get(name) is some(kept) and kept.clients <= reading.clients { continue }
    lightest[name] = reading
  }

  lightest.values().sorted_by(kept => kept.demand.resource[..])
}
