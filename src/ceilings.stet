// Tells when a ceiling is outdone: a heavier load delivered more than it, beyond the tolerance.
// Such a ceiling can't be right, so it's neither the limit nor the cap.

import ./audit { Tolerance }
import ./levels { Demand, Level }
import ./rules { are_well_formed, is_outdone }

// The loads that are heavier than one level. If there are none, they delivered minus infinity.
pub type HeavierLoads { most_delivered: F64 }

// Says whether these loads outdid the ceiling of a demand at that level.
pub fn HeavierLoads.outdid(self, demand: Demand, tolerance: Tolerance) -> Bool {
  demand.ceiling is some(ceiling) and @most_delivered > (1.0 + tolerance) * ceiling
}

// Returns the heavier loads for each level. The levels go from the lightest to the heaviest.
pub fn heavier_loads(levels: [Level]) -> List<HeavierLoads> {
  proved require are_well_formed(levels)

  claim result.size == levels.size
  claim every i, level in levels {
    every demand in level.demands {
      every tolerance: Tolerance {
        result[i].outdid(demand, tolerance) == is_outdone(demand, level.clients, levels, tolerance)
      }
    }
  }

  var most = -F64.infinity()
  var found = List.filled(levels.size, HeavierLoads { most_delivered: most })
  for at, level in reverse levels {
    invariant found.size == levels.size and is_most_of(most, levels, at)
    invariant every i in at..levels.size { is_most_of(found[i].most_delivered, levels, i + 1) }

    found[at] = HeavierLoads { most_delivered: most }
    if level.useful_throughput > most { most = level.useful_throughput }
  }

  found
}

// Says whether this is the most useful throughput of the levels from a position on.
spec fn is_most_of(most: F64, levels: [Level], from: Int) -> Bool {
  (every i, level in levels { i < from or level.useful_throughput <= most })
    and (most == -F64.infinity()
      or any i, level in levels { i >= from and identical(level.useful_throughput, most) })
}
