// What a level holds, given the runs at its load, and when one of its ceilings is outdone.

part of rules

// Says whether there's a level for each distinct load of these runs, from the lightest to the
// heaviest, and each has the demands and the service of just the runs at its load.
pub spec fn are_levels_of(levels: [Level], runs: [Run]) -> Bool {
  (every i in 1..levels.size { levels[i - 1].clients < levels[i].clients })
    and (every run in runs { levels.any(level => level.clients == run.clients) })
    and every level in levels {
      repeats = runs.filter(run => run.clients == level.clients)
      runs.any(run => run.clients == level.clients)
        and has_demands_of(level, repeats)
        and has_service_of(level, repeats)
    }
}

// Says whether each level's useful throughput is the mean of its runs' requests less their
// failures.
pub spec fn counts_only_successes(levels: [Level], runs: [Run]) -> Bool {
  every level in levels {
    is_rounded_from(
      level.useful_throughput,
      mean_successes(runs.filter(run => run.clients == level.clients)),
    )
  }
}

// Says whether each level whose runs all hung has no useful throughput.
pub spec fn counts_hangs_as_zero(levels: [Level], runs: [Run]) -> Bool {
  every level in levels {
    if runs.all(run => run.clients != level.clients or is_hang(run)) {
      level.useful_throughput == 0.0
    }
  }
}

pub spec fn productive_levels(levels: [Level]) -> [Level] {
  levels.filter(level => level.useful_throughput > 0.0)
}

// Says whether the levels go from the lightest to the heaviest, with no negative or NaN throughput.
pub spec fn are_well_formed(levels: [Level]) -> Bool {
  every i, level in levels {
    level.useful_throughput >= 0.0 and every j in 0..i { levels[j].clients < level.clients }
  }
}

// Says whether none of a level's utilizations is negative or NaN.
pub spec fn has_sound_utilizations(level: Level) -> Bool {
  level.demands.all(demand => demand.utilization >= 0.0)
}

// Says whether each of a level's demands is of a resource that one of these runs measured there.
pub spec fn has_only_measured_demands(level: Level, runs: [Run]) -> Bool {
  every demand in level.demands { was_measured(demand.resource, level.clients, runs) }
}

pub spec fn was_measured(resource: Text, load: Int, runs: [Run]) -> Bool {
  any run in runs {
    run.clients == load and run.resources.any(usage => usage.resource == resource)
  }
}

pub spec fn mean_successes(runs: [Run]) -> F64 {
  runs.sum(run => run.requests_per_second - run.failures_per_second) / F64(runs.size)
}

// Says whether a level has the response time, the failed share and the hangs of just these runs.
pub spec fn has_service_of(level: Level, repeats: [Run]) -> Bool {
  opaque
  is_response_of(level.response_seconds, repeats)
    and is_failed_share_of(level.failed_share, repeats)
    and level.has_hang == repeats.any(run => is_hang(run))
}

// This and is_failed_share_of are terms of their own since a function is proved against each.
pub spec fn is_response_of(seconds: F64?, runs: [Run]) -> Bool {
  is_rounded_if_finite(
    seconds,
    runs.sum(run => weighted_response(run)) / runs.sum(run => timed_by_response(run)),
  )
}

// This has a name so that a lemma can compare its sum with the code's.
pub spec fn weighted_response(run: Run) -> F64 {
  timed = timed_by_response(run)
  if timed == 0.0 { 0.0 } else { timed * run.response_seconds }
}

pub spec fn is_failed_share_of(share: F64?, runs: [Run]) -> Bool {
  is_rounded_if_finite(
    share,
    runs.sum(run => run.failures_per_second) / runs.sum(run => run.requests_per_second),
  )
}

// Says whether a level counts just these runs, and has their demand for each resource they
// measured.
pub spec fn has_demands_of(level: Level, repeats: [Run]) -> Bool {
  opaque
  level.run_count == repeats.size and are_demands_of(level.demands, repeats)
}

// This is apart from has_demands_of since the demands are proved before there's a level.
pub spec fn are_demands_of(demands: [Demand], repeats: [Run]) -> Bool {
  demands.all(demand => is_demand_of(demand, measuring(demand.resource, repeats)))
    and every run in repeats {
      every usage in run.resources { demands.any(demand => demand.resource == usage.resource) }
    }
}

// Failures count toward the demand per request, but not the demand per success or the ceiling.
pub spec fn is_demand_of(demand: Demand, runs: [Run]) -> Bool {
  utilization = runs.sum(run => utilization_in(run, demand.resource)) / F64(runs.size)
  busy = runs.sum(run => busy_in(run, demand.resource))
  requests = runs.sum(run => run.requests_per_second)
  successes = runs.sum(run => run.requests_per_second - run.failures_per_second)
  ceiling = mean_successes(runs) / min(utilization, 1.0)

  runs.size > 0
    and is_rounded_from(demand.utilization, utilization)
    and identical(demand.seconds_per_request, if_finite(busy / requests))
    and identical(demand.seconds_per_success, if_finite(busy / successes))
    and (if demand.ceiling is some(short) {
      ceiling.is_finite() and is_rounded_from(short, ceiling)
    } else {
      not ceiling.is_finite()
    })
}

// The runs that measured a resource.
pub spec fn measuring(resource: Text, runs: [Run]) -> [Run] {
  runs.filter(run => usage_in(run.resources, resource) is not none)
}

pub spec fn usage_in(resources: [Usage], resource: Text) -> Usage? {
  resources[try resources.find_where(usage => usage.resource == resource)]
}

pub spec fn utilization_in(run: Run, resource: Text) -> F64 {
  if usage_in(run.resources, resource) is some(usage) { usage.utilization } else { 0.0 }
}

pub spec fn busy_in(run: Run, resource: Text) -> F64 {
  if usage_in(run.resources, resource) is some(usage) {
    usage.utilization * usage.capacity
  } else {
    0.0
  }
}

// Says whether some load that's heavier than this one delivered more than a demand's ceiling,
// beyond the tolerance.
pub spec fn is_outdone(demand: Demand, load: Int, levels: [Level], tolerance: F64) -> Bool {
  demand.ceiling is some(ceiling) and any level in levels {
    level.clients > load and level.useful_throughput > (1.0 + tolerance) * ceiling
  }
}

// Says whether a number is the same as another, but for rounding beyond its eleventh digit.
pub spec fn is_rounded_from(short: F64, x: F64) -> Bool {
  identical(short, x) or (x > 0.0 and (1.0 - 1e-11) * x <= short <= (1.0 + 1e-11) * x)
}

spec fn is_rounded_if_finite(found: F64?, x: F64) -> Bool {
  if found is some(short) { x.is_finite() and is_rounded_from(short, x) } else { not x.is_finite() }
}

spec fn if_finite(number: F64) -> F64? {
  if number.is_finite() { number } else { none }
}
