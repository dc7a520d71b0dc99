// Finds the resource that limits throughput.

import ./levels { Demand, Level }
import ./rules {
  exceeds, has_sound_utilizations, is_bottleneck_of, is_busiest_at, saturates, are_well_formed,
}

// The utilization from which a resource counts as saturated.
pub type Saturation = F64 where 0.0 < it <= 1.0

// A resource's demand at one load.
pub data Reading { clients: Int, demand: Demand }

pub type Bottleneck =
  // The resource that saturates first as load rises, and any others that do at the same load.
  | saturated(busiest: Reading, others: List<Demand>)
  // Nothing saturated, and this came closest. Either the load was too light, or the limit is
  // something that wasn't measured, such as a lock.
  | unsaturated(busiest: Reading)
  | unmeasured

// The levels go from the lightest to the heaviest. The first saturation is the one that counts,
// because whatever saturates later may only be a symptom, such as a CPU that spins on a full pool.
pub fn find(levels: [Level], saturation: F64) -> Bottleneck {
  proved require are_well_formed(levels), levels.all(has_sound_utilizations)

  claim is_bottleneck_of(result, levels, saturation)
  claim (result is :saturated(_, _)) == any level in levels {
    any demand in level.demands { demand.utilization >= saturation }
  }

  claim if result is :saturated(busiest, others) {
    busiest.demand.utilization >= saturation
      and others.all(other => other.utilization >= saturation)
  }

  var closest: Reading? = none
  for at, level in levels {
    // Nothing lighter saturated, so the first saturation that's found is the lightest.
    invariant levels[..at].all(lighter => not saturates(lighter, saturation))
    invariant if closest is some(so_far) {
      levels[..at].any(lighter => is_busiest_at(so_far, lighter))
        and levels[..at].all(lighter => not exceeds(lighter, so_far))
    } else {
      levels[..at].all(lighter => lighter.demands.size == 0)
    }

    demand = level.demands.max_by(each => each.utilization) else continue
    reading = Reading { clients: level.clients, demand }
    if demand.utilization >= saturation {
      others = level.demands.filter(
        other => other.utilization >= saturation and other.resource != demand.resource
      )
      return :saturated(reading, others)
    }

    if closest is some(earlier) and earlier.demand.utilization >= demand.utilization { continue }
    closest = reading
  }

  if closest is some(reading) { :unsaturated(reading) } else { :unmeasured }
}
