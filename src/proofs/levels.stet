// The lemmas behind the claims about levels and their demands.

part of levels

proof fn successes_are_not_negative(runs: [Run]) {
  require runs.all(has_possible_failures)

  claim runs.sum(run => run.requests_per_second - run.failures_per_second) >= 0.0

  if runs.size > 0 { successes_are_not_negative(runs[..runs.size - 1]) }
}

// Says whether these are a resource's totals over the runs. It has none if no run measured it.
spec fn are_totals_of(found: Totals?, resource: Text, all_runs: [Run]) -> Bool {
  runs = measuring(resource, all_runs)
  totals = found else return runs.size == 0
  totals.run_count == runs.size
    and runs.size > 0
    and identical(totals.utilization, runs.sum(run => utilization_in(run, resource)))
    and identical(totals.busy, runs.sum(run => busy_in(run, resource)))
    and identical(totals.requests, runs.sum(run => run.requests_per_second))
    and identical(
      totals.successes,
      runs.sum(run => run.requests_per_second - run.failures_per_second),
    )
}

// Says whether a resource's totals grew by a run's usage of it, or stayed put if there was none.
spec fn is_added(before: Totals?, after: Totals?, measured: Usage?, run: Run) -> Bool {
  usage = measured else return identical(after, before)
  start = before else Totals {}
  after is some(totals)
    and totals.run_count == start.run_count + 1
    and identical(totals.utilization, start.utilization + usage.utilization)
    and identical(totals.busy, start.busy + usage.utilization * usage.capacity)
    and identical(totals.requests, start.requests + run.requests_per_second)
    and identical(
      totals.successes,
      start.successes + (run.requests_per_second - run.failures_per_second),
    )
}

proof fn one_more_run(before: Totals?, after: Totals?, resource: Text, runs: [Run], next: Run) {
  require are_totals_of(before, resource, runs)
  require is_added(before, after, usage_in(next.resources, resource), next)

  claim are_totals_of(after, resource, runs + [next])

  if usage_in(next.resources, resource) is none {
    prove identical(measuring(resource, runs + [next]), measuring(resource, runs))
  } else {
    prove identical(measuring(resource, runs + [next]), measuring(resource, runs) + [next])
  }
}

// Each of a level's demands is of a resource that was measured, and its utilization is a number.
proof fn demands_were_measured(level: Level, runs: [Run]) {
  require has_demands_of(level, runs.filter(run => run.clients == level.clients))
  require runs.all(has_possible_utilizations)

  claim has_sound_utilizations(level) and has_only_measured_demands(level, runs)

  repeats = runs.filter(run => run.clients == level.clients)

  // Each utilization is a mean of readings, and none of those is negative.
  prove every run in runs {
    every name: Text { utilization_in(run, name) >= 0.0 }
  }

  prove every demand in level.demands { demand.utilization >= 0.0 } by {
    mean_is_not_negative(demand, repeats)
  }
}

proof fn mean_is_not_negative(demand: Demand, repeats: [Run]) {
  require is_demand_of(demand, measuring(demand.resource, repeats))
  require every run in repeats { utilization_in(run, demand.resource) >= 0.0 }

  claim demand.utilization >= 0.0

  runs = measuring(demand.resource, repeats)
  utilization_is_not_negative(runs, demand.resource)
  rounding_keeps_the_sign(
    demand.utilization,
    runs.sum(run => utilization_in(run, demand.resource)) / F64(runs.size),
  )
}

proof fn rounding_keeps_the_sign(short: F64, x: F64) {
  require is_rounded_from(short, x), x >= 0.0

  claim short >= 0.0
}

proof fn utilization_is_not_negative(runs: [Run], resource: Text) {
  require every run in runs { utilization_in(run, resource) >= 0.0 }

  claim runs.sum(run => utilization_in(run, resource)) >= 0.0

  if runs.size > 0 { utilization_is_not_negative(runs[..runs.size - 1], resource) }
}

proof fn hangs_count_as_zero(levels: [Level], runs: [Run]) {
  require runs.all(has_possible_failures), counts_only_successes(levels, runs)
  require every level in levels { runs.any(run => run.clients == level.clients) }

  claim counts_hangs_as_zero(levels, runs)

  prove every level in levels {
    if runs.all(run => run.clients != level.clients or is_hang(run)) {
      level.useful_throughput == 0.0
    }
  } by {
    hangs_deliver_nothing(level, runs)
  }
}

// A level has no useful throughput if nothing finished in any of its runs.
proof fn hangs_deliver_nothing(level: Level, runs: [Run]) {
  spec repeats = runs.filter(run => run.clients == level.clients)

  require runs.all(has_possible_failures), runs.any(run => run.clients == level.clients)
  require is_rounded_from(level.useful_throughput, mean_successes(repeats))
  require runs.all(run => run.clients != level.clients or is_hang(run))

  claim level.useful_throughput == 0.0

  hangs_have_no_successes(repeats)
  prove repeats.size > 0
  prove mean_successes(repeats) == 0.0
}

proof fn hangs_have_no_successes(runs: [Run]) {
  require runs.all(run => is_hang(run) and run.failures_per_second == 0.0)

  claim runs.sum(run => run.requests_per_second - run.failures_per_second) == 0.0

  if runs.size > 0 { hangs_have_no_successes(runs[..runs.size - 1]) }
}

proof fn response_totals_agree(runs: [Run]) {
  claim identical(runs.sum(run => run.response_rate()), runs.sum(run => timed_by_response(run)))
  claim identical(runs.sum(run => run.responding()), runs.sum(run => weighted_response(run)))

  if runs.size > 0 { response_totals_agree(runs[..runs.size - 1]) }
}

// Each hang is at a level that says so.
pub proof fn hangs_are_marked(levels: [Level], runs: [Run]) {
  require are_levels_of(levels, runs)

  claim every run in runs {
    if is_hang(run) {
      levels.any(level => level.clients == run.clients and level.has_hang)
    }
  }
}
