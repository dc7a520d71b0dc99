// Gathers the runs at each load, and derives what a request demands of each resource there.
//
// These functions expect runs that have passed the audit.

part proofs/levels

import ./rounding { rounded }
import ./rules {
  are_demands_of, has_sound_utilizations, has_demands_of, is_demand_of, measuring, usage_in,
  utilization_in, busy_in, has_distinct_resources, are_well_formed, has_possible_failures,
  is_rounded_from, mean_successes, has_service_of, is_response_of, is_failed_share_of,
  timed_by_response, weighted_response, is_hang, are_levels_of, counts_hangs_as_zero,
  counts_only_successes, has_only_measured_demands, has_possible_utilizations,
}
import ./run { Run, Usage }

// The runs that had one client count.
pub data Level {
  clients: Int,
  run_count: Int,
  // The mean of the runs' successful requests per second, to twelve significant digits.
  useful_throughput: F64,
  // The mean of the runs' response times, each weighted by the requests per second that it covers,
  // to twelve significant digits. It's none if they cover none.
  response_seconds: F64? = none,
  // The fraction of the runs' requests that failed, to twelve significant digits. It's none if
  // nothing finished.
  failed_share: F64? = none,
  // Whether any of the runs finished no requests, which those two numbers can't show.
  has_hang: Bool = false,
  // In order of the resources' names.
  demands: List<Demand>,
}

// Says whether any request succeeded. Only such levels are fitted, since no curve reaches zero.
pub fn Level.has_successes(self) -> Bool { @useful_throughput > 0.0 }

// What one resource did at one load, over the runs that measured it.
pub data Demand {
  resource: Text,
  // The mean of the readings, to twelve significant digits.
  utilization: F64,
  // The busy time that a request takes, summed over the resource's cores, disks or connections.
  // It's none if nothing finished.
  seconds_per_request: F64?,
  // The same, with the work of failed requests charged to those that succeeded, if any did.
  seconds_per_success: F64?,
  // The useful throughput at which this demand would fill the resource. It's none for an idle one.
  ceiling: F64?,
}

data Totals {
  run_count: Int = 0,
  utilization: F64 = 0.0,
  busy: F64 = 0.0,
  requests: F64 = 0.0,
  successes: F64 = 0.0,
}

// Returns a level for each distinct client count, from the lightest to the heaviest.
pub fn levels_of(runs: [Run]) -> List<Level> {
  claim if runs.all(has_possible_failures) { are_well_formed(result) }
  claim every i in 1..result.size { result[i - 1].clients < result[i].clients }
  claim every level in result {
    any run in runs { run.clients == level.clients }
  }

  claim every run in runs {
    any level in result { level.clients == run.clients }
  }

  claim counts_only_successes(result, runs)
  claim if runs.all(has_distinct_resources) {
    every level in result {
      has_demands_of(level, runs.filter(run => run.clients == level.clients))
    }
  }

  claim every level in result {
    has_service_of(level, runs.filter(run => run.clients == level.clients))
  }

  // The rest follow from those, and are what the later stages rely on.
  claim if runs.all(has_distinct_resources) { are_levels_of(result, runs) }
  claim if runs.all(has_possible_failures) { counts_hangs_as_zero(result, runs) } by {
    hangs_count_as_zero(result, runs)
  }

  claim every level in result {
    if runs.all(has_distinct_resources) and runs.all(has_possible_utilizations) {
      has_sound_utilizations(level) and has_only_measured_demands(level, runs)
    }
  } by {
    demands_were_measured(level, runs)
  }

  repeats = runs.group_by(run => run.clients)
  prove every clients, group in repeats {
    identical(group, runs.filter(run => run.clients == clients))
  }

  var loads = runs.map(run => run.clients)
  loads.sort()
  loads.dedup()
  prove every run in runs { loads.has(run.clients) }

  // These are the two halves of being well formed, and spare the prover a long search.
  prove every i in 0..loads.size {
    every j in 0..i { loads[j] < loads[i] }
  }

  prove every _, group in repeats {
    group.size > 0 and if runs.all(has_possible_failures) { group.all(has_possible_failures) }
  }

  loads.map(clients => level_of(clients, repeats.get(clients) else panic("each load has a run")))
}

fn level_of(clients: Int, repeats: [Run]) -> Level {
  claim result.clients == clients
  claim has_service_of(result, repeats)
  claim if repeats.all(has_distinct_resources) { has_demands_of(result, repeats) }
  claim is_rounded_from(result.useful_throughput, mean_successes(repeats))
  claim if repeats.size > 0 and repeats.all(has_possible_failures) {
    result.useful_throughput >= 0.0
  } by {
    successes_are_not_negative(repeats)
  }

  Level {
    clients,
    run_count: repeats.size,
    useful_throughput: rounded(repeats.sum(run => run.useful_throughput()) / F64(repeats.size)),
    response_seconds: response_seconds_of(repeats),
    failed_share: failed_share_of(repeats),
    has_hang: repeats.any(run => run.is_hang()),
    demands: demands_of(repeats),
  }
}

fn response_seconds_of(repeats: [Run]) -> F64? {
  claim is_response_of(result, repeats) by { response_totals_agree(repeats) }

  covered = repeats.sum(run => run.response_rate())
  quotient(repeats.sum(run => run.responding()), covered).map(rounded)
}

fn failed_share_of(repeats: [Run]) -> F64? {
  claim is_failed_share_of(result, repeats)

  finished = repeats.sum(run => run.requests_per_second)
  quotient(repeats.sum(run => run.failures_per_second), finished).map(rounded)
}

fn demands_of(repeats: [Run]) -> List<Demand> {
  spec are_distinct = repeats.all(has_distinct_resources)
  claim if are_distinct { are_demands_of(result, repeats) }

  by_resource = totals_of(repeats)
  demands = by_resource.map((resource, totals) => totals.demand(resource))

  prove if are_distinct {
    every demand in demands { is_demand_of(demand, measuring(demand.resource, repeats)) }
  }

  demands.sorted_by(demand => demand.resource[..])
}

fn totals_of(repeats: [Run]) -> Map<Text, Totals> {
  spec are_distinct = repeats.all(has_distinct_resources)
  claim if are_distinct {
    every name: Text { are_totals_of(result.get(name), name, repeats) }
  }

  claim every run in repeats {
    every usage in run.resources { result.has(usage.resource) }
  }

  var by_resource = Map<Text, Totals>()
  for at, run in repeats {
    // The map holds each resource's totals over the runs so far.
    invariant if are_distinct {
      every name: Text { are_totals_of(by_resource.get(name), name, repeats[..at]) }
    }

    spec before = by_resource
    add_run(edit by_resource, run)
    prove every name: Text {
      if are_distinct {
        are_totals_of(by_resource.get(name), name, repeats[..at + 1])
      }
    } by {
      one_more_run(before.get(name), by_resource.get(name), name, repeats[..at], run)
    }
  }

  by_resource
}

fn add_run(edit by_resource: Map<Text, Totals>, run: Run) {
  claim if has_distinct_resources(run) {
    every name: Text {
      is_added(
        (old by_resource).get(name),
        by_resource.get(name),
        usage_in(run.resources, name),
        run,
      )
    }
  }

  claim every name: Text {
    by_resource.has(name)
      == ((old by_resource).has(name) or run.resources.any(usage => usage.resource == name))
  }

  for at, usage in run.resources {
    invariant if has_distinct_resources(run) {
      every name: Text {
        is_added(
          (old by_resource).get(name),
          by_resource.get(name),
          usage_in(run.resources[..at], name),
          run,
        )
      }
    }

    invariant every name: Text {
      by_resource.has(name)
        == ((old by_resource).has(name) or run.resources[..at].any(done => done.resource == name))
    }

    edit totals = by_resource.get_or_insert(usage.resource, Totals {})
    totals.run_count += 1
    totals.utilization += usage.utilization
    totals.busy += usage.busy()
    totals.requests += run.requests_per_second
    totals.successes += run.useful_throughput()
  }
}

// This is the service demand law: demand is busy time divided by throughput.
fn Totals.demand(self, resource: Str) -> Demand {
  utilization = @utilization / F64(@run_count)
  Demand {
    resource,
    utilization: rounded(utilization),
    seconds_per_request: quotient(@busy, @requests),
    seconds_per_success: quotient(@busy, @successes),
    // A reading just over 100% mustn't put the ceiling below what was delivered.
    ceiling: quotient(@successes / F64(@run_count), min(utilization, 1.0)).map(rounded),
  }
}

fn quotient(dividend: F64, divisor: F64) -> F64? {
  answer = dividend / divisor
  if answer.is_finite() { answer } else { none }
}
