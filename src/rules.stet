// The terms that the claims use. The code is proved against these, so they're written out from the
// records' fields, and call none of it.

import ./audit { Field, Inconsistency, Mismatch }
import ./bottleneck { Bottleneck, Reading }
import ./cap { Cap }
import ./curve { Curve }
import ./goal { Answer, ExtrapolatedBound, Goal, Miss, Reason }
import ./levels { Demand, Level }
import ./peak { Decline, Measured, Peak, Point }
import ./run { Run, Usage }

pub spec fn can_be_true(run: Run, tolerance: F64) -> Bool {
  traffic_can_be_true(run, tolerance) and resources_can_be_true(run.resources, tolerance)
}

pub spec fn traffic_can_be_true(run: Run, tolerance: F64) -> Bool {
  rate = run.requests_per_second
  failures = run.failures_per_second
  waiting = waiting_clients(run)

  run.clients >= 1
    and is_measurement(rate)
    and 0.0 <= failures <= rate
    and not is_out_of_range(:response_seconds, run)
    and not is_out_of_range(:pause_seconds, run)
    and not is_out_of_range(:failure_seconds, run)
    and agrees(F64(run.clients), waiting + pausing_clients(run), tolerance)
    and (if run.in_progress is some(count) {
      is_measurement(count) and agrees(count, waiting, tolerance)
    } else {
      true
    })
}

// Says whether nothing finished in a run, and none of its other numbers is wrong. Its response
// time, its failure time and its pause may hold anything.
pub spec fn is_sound_hang(run: Run, tolerance: F64) -> Bool {
  run.requests_per_second == 0.0
    and run.failures_per_second == 0.0
    and run.clients >= 1
    and resources_can_be_true(run.resources, tolerance)
    and (if run.in_progress is some(count) {
      is_measurement(count) and agrees(count, F64(run.clients), tolerance)
    } else {
      true
    })
}

pub spec fn resources_can_be_true(resources: [Usage], tolerance: F64) -> Bool {
  every i, usage in resources {
    0.0 < usage.capacity <= 1e18
      and is_measurement(usage.utilization)
      and usage.utilization <= 1.0 + tolerance
      and every j in 0..i { resources[j].resource != usage.resource }
  }
}

// Says whether a run has this inconsistency, with the very numbers and names that it quotes. A
// pause can only differ from other runs', so that one is never true of a run by itself.
pub spec fn is_true_of(reason: Inconsistency, run: Run, tolerance: F64) -> Bool {
  match reason {
    :bad_number(field) => is_out_of_range(field, run)
    :more_failures_than_requests => run.failures_per_second > run.requests_per_second
    :clients_mismatch(quoted) => {
      implied = waiting_clients(run) + pausing_clients(run)
      is_mismatch(quoted, F64(run.clients), implied, tolerance)
    }
    :in_progress_mismatch(quoted) =>
      run.in_progress is some(count) and is_mismatch(quoted, count, waiting_clients(run), tolerance)
    :over_capacity(quoted) =>
      quoted.utilization > 1.0 + tolerance and run.resources.any(usage => identical(usage, quoted))
    :repeated_resource(name) => any i, usage in run.resources {
      usage.resource == name and any j in 0..i { run.resources[j].resource == name }
    }
    :pause_differs(_) => false
  }
}

spec fn is_out_of_range(field: Field, run: Run) -> Bool {
  match field {
    :clients => run.clients < 1
    :requests_per_second => not is_measurement(run.requests_per_second)
    :failures_per_second => not is_measurement(run.failures_per_second)
    :response_seconds => timed_by_response(run) != 0.0 and not is_measurement(run.response_seconds)
    :pause_seconds => run.requests_per_second != 0.0 and not is_measurement(run.pause_seconds)
    :failure_seconds => run.failures_per_second != 0.0
      and run.failure_seconds is some(seconds)
      and not is_measurement(seconds)
    :in_progress => run.in_progress is some(count) and not is_measurement(count)
    :utilization(name) =>
      run.resources.any(usage => usage.resource == name and not is_measurement(usage.utilization))
    :capacity(name) =>
      run.resources.any(usage => usage.resource == name and not (0.0 < usage.capacity <= 1e18))
  }
}

spec fn is_mismatch(quoted: Mismatch, reported: F64, implied: F64, tolerance: F64) -> Bool {
  identical(quoted.reported, reported)
    and identical(quoted.implied, implied)
    and not agrees(reported, implied, tolerance)
}

// If nothing finished, every client is waiting. A time that covers no requests adds none.
spec fn waiting_clients(run: Run) -> F64 {
  if run.requests_per_second == 0.0 { return F64(run.clients) }
  timed = timed_by_response(run)
  failures = run.failures_per_second
  for_responses = if timed == 0.0 { 0.0 } else { timed * run.response_seconds }
  seconds = run.failure_seconds else return for_responses
  for_responses + if failures == 0.0 { 0.0 } else { failures * seconds }
}

spec fn pausing_clients(run: Run) -> F64 {
  if run.requests_per_second == 0.0 { 0.0 } else { run.requests_per_second * run.pause_seconds }
}

// The requests per second that the response time covers.
pub spec fn timed_by_response(run: Run) -> F64 {
  rate = run.requests_per_second
  if run.failure_seconds is none { rate } else { rate - run.failures_per_second }
}

spec fn is_measurement(number: F64) -> Bool { 0.0 <= number <= 1e18 }

pub spec fn agrees(reported: F64, implied: F64, tolerance: F64) -> Bool {
  (implied - reported).abs() <= tolerance * reported
}

// A pause may be off by the tolerance times the interval between a client's requests. If nothing
// finished, any pause fits.
pub spec fn fits_pause(run: Run, pause: F64, tolerance: F64) -> Bool {
  if run.requests_per_second == 0.0 { return true }
  allowed = tolerance * F64(run.clients) / run.requests_per_second
  run.pause_seconds - allowed <= pause <= run.pause_seconds + allowed
}

pub spec fn votes_for(pause: F64, runs: [Run], tolerance: F64) -> Int {
  runs.count(run => fits_pause(run, pause, tolerance))
}

// Of the runs' own pauses, the one that the most runs fit prevails, and the shortest in a tie.
pub spec fn is_prevailing(pause: F64, runs: [Run], tolerance: F64) -> Bool {
  opaque
  most = votes_for(pause, runs, tolerance)
  runs.any(run => identical(run.pause_seconds, pause)) and every run in runs {
    votes = votes_for(run.pause_seconds, runs, tolerance)
    votes < most or (votes == most and pause <= run.pause_seconds)
  }
}

pub spec fn is_within(load: F64, levels: [Level]) -> Bool {
  (any level in levels { F64(level.clients) <= load })
    and any level in levels { F64(level.clients) >= load }
}

// Says whether this load and every heavier one fall short of the best by more than the tolerance.
pub spec fn stays_down(load: Int, levels: [Level], tolerance: F64) -> Bool {
  any best in levels {
    is_highest(best.useful_throughput, levels) and every level in levels {
      if level.clients >= load {
        level.useful_throughput < (1.0 - tolerance) * best.useful_throughput
      }
    }
  }
}

pub spec fn is_highest(throughput: F64, levels: [Level]) -> Bool {
  not levels.any(level => level.useful_throughput > throughput)
}

// The fall is the lightest load that stays down.
pub spec fn is_fall(load: Int, levels: [Level], tolerance: F64) -> Bool {
  opaque
  levels.any(level => level.clients == load)
    and stays_down(load, levels, tolerance)
    and every level in levels {
      if level.clients < load { not stays_down(level.clients, levels, tolerance) }
    }
}

// Says whether this load and every lighter one fall short of the best by more than the tolerance.
pub spec fn is_still_low(load: Int, levels: [Level], tolerance: F64) -> Bool {
  any best in levels {
    is_highest(best.useful_throughput, levels) and every level in levels {
      if level.clients <= load {
        level.useful_throughput < (1.0 - tolerance) * best.useful_throughput
      }
    }
  }
}

// The rise is the heaviest load that's still low.
pub spec fn rise_of(levels: [Level], tolerance: F64) -> Int? {
  opaque
  levels.last_where(level => is_still_low(level.clients, levels, tolerance))?.clients
}

// The best level has the most useful throughput, and is the lightest in a tie.
pub spec fn is_best_level(best: Level, levels: [Level]) -> Bool {
  levels.any(level => identical(level, best))
    and is_highest(best.useful_throughput, levels)
    and beats_lighter(best.clients, best.useful_throughput, levels)
}

spec fn beats_lighter(load: Int, throughput: F64, levels: [Level]) -> Bool {
  every level in levels {
    if level.clients < load { level.useful_throughput < throughput }
  }
}

pub spec fn is_from_best_to_heaviest(decline: Decline, levels: [Level]) -> Bool {
  is_best_level(decline.best, levels)
    and levels.any(level => identical(level, decline.heaviest))
    and levels.all(level => level.clients <= decline.heaviest.clients)
}

// Says whether the levels go from the lightest to the heaviest, with no negative or NaN throughput.
pub spec fn are_well_formed(levels: [Level]) -> Bool {
  every i, level in levels {
    level.useful_throughput >= 0.0 and every j in 0..i { levels[j].clients < level.clients }
  }
}

// Says whether a peak has the load and the useful throughput of the best level.
pub spec fn is_best(peak: Measured, levels: [Level]) -> Bool {
  (any level in levels {
    level.clients == peak.clients and identical(level.useful_throughput, peak.useful_throughput)
  })
    and is_highest(peak.useful_throughput, levels)
    and beats_lighter(peak.clients, peak.useful_throughput, levels)
}

// Says whether there's a peak, and it's at a lighter load than this.
pub spec fn is_before(peak: Peak, load: Int) -> Bool {
  match peak {
    :confirmed(at) | :unconfirmed(at) | :extrapolated(at) => at.clients < F64(load)
    :measured(best) => best.clients < load
    :absent => false
  }
}

// Says whether there's a peak, and it's at a heavier load than this.
pub spec fn is_after(peak: Peak, load: Int) -> Bool {
  match peak {
    :confirmed(at) | :unconfirmed(at) | :extrapolated(at) => at.clients > F64(load)
    :measured(best) => best.clients > load
    :absent => false
  }
}

// Says whether a peak is the curve's own, or stands in for one that the measurements rule out.
// The rise only counts if there's a fall.
pub spec fn is_peak_of(peak: Peak, curve: Curve, rise: Int?, fall: Int?) -> Bool {
  is_above_rise = if rise is some(load) { top_load(curve) > F64(load) } else { true }
  has_own = curve.coordination != 0.0
    and (if fall is some(load) { is_above_rise and top_load(curve) < F64(load) } else { true })
  match peak {
    :confirmed(at) | :unconfirmed(at) | :extrapolated(at) => has_own and is_top(at, curve)
    :absent => not has_own and fall is none
    :measured(_) => not has_own and fall is not none
  }
}

spec fn top_load(curve: Curve) -> F64 {
  turn = ((1.0 - curve.contention) / curve.coordination).sqrt()
  if turn > 1.0 { turn } else { 1.0 }
}

spec fn is_top(point: Point, curve: Curve) -> Bool {
  n = top_load(curve)
  slowdown = 1.0 + curve.contention * (n - 1.0) + curve.coordination * n * (n - 1.0)
  identical(point.clients, n)
    and identical(point.useful_throughput, curve.solo_throughput * n * (1.0 / slowdown))
}

// Says whether the nearest level on one side of this load, or on the other, reaches a throughput.
pub spec fn has_neighbor_reaching(throughput: F64, load: F64, levels: [Level]) -> Bool {
  any i, level in levels {
    is_just_below = F64(level.clients) <= load
      and not any j in i + 1..levels.size { F64(levels[j].clients) <= load }
    is_just_above = F64(level.clients) >= load
      and not any j in 0..i { F64(levels[j].clients) >= load }
    (is_just_below or is_just_above) and not (level.useful_throughput < throughput)
  }
}

// Says whether a number is the same as another, but for rounding beyond its eleventh digit.
pub spec fn is_rounded_from(short: F64, x: F64) -> Bool {
  identical(short, x) or (x > 0.0 and (1.0 - 1e-11) * x <= short <= (1.0 + 1e-11) * x)
}

pub spec fn mean_successes(runs: [Run]) -> F64 {
  runs.sum(run => run.requests_per_second - run.failures_per_second) / F64(runs.size)
}

pub spec fn has_possible_failures(run: Run) -> Bool {
  0.0 <= run.failures_per_second <= run.requests_per_second <= 1e18
}

// Says whether a level has the response time, the failed share and the hangs of just these runs.
pub spec fn has_service_of(level: Level, repeats: [Run]) -> Bool {
  opaque
  is_response_of(level.response_seconds, repeats)
    and is_failed_share_of(level.failed_share, repeats)
    and level.has_hang == repeats.any(run => run.requests_per_second == 0.0)
}

pub spec fn is_response_of(seconds: F64?, runs: [Run]) -> Bool {
  is_rounded_if_finite(
    seconds,
    runs.sum(run => weighted_response(run)) / runs.sum(run => timed_by_response(run)),
  )
}

pub spec fn weighted_response(run: Run) -> F64 {
  timed = timed_by_response(run)
  if timed == 0.0 { 0.0 } else { timed * run.response_seconds }
}

pub spec fn is_failed_share_of(share: F64?, runs: [Run]) -> Bool {
  is_rounded_if_finite(
    share,
    runs.sum(run => run.failures_per_second) / runs.sum(run => run.requests_per_second),
  )
}

spec fn is_rounded_if_finite(found: F64?, x: F64) -> Bool {
  if found is some(short) { x.is_finite() and is_rounded_from(short, x) } else { not x.is_finite() }
}

// Says whether a level counts just these runs, and has their demand for each resource they
// measured.
pub spec fn has_demands_of(level: Level, repeats: [Run]) -> Bool {
  opaque
  level.run_count == repeats.size and are_demands_of(level.demands, repeats)
}

pub spec fn are_demands_of(demands: [Demand], repeats: [Run]) -> Bool {
  demands.all(demand => is_demand_of(demand, measuring(demand.resource, repeats)))
    and every run in repeats {
      every usage in run.resources { demands.any(demand => demand.resource == usage.resource) }
    }
}

// Failures count toward the demand per request, but not the demand per success or the ceiling.
pub spec fn is_demand_of(demand: Demand, runs: [Run]) -> Bool {
  utilization = runs.sum(run => utilization_in(run, demand.resource)) / F64(runs.size)
  busy = runs.sum(run => busy_in(run, demand.resource))
  requests = runs.sum(run => run.requests_per_second)
  successes = runs.sum(run => run.requests_per_second - run.failures_per_second)
  ceiling = mean_successes(runs) / min(utilization, 1.0)

  runs.size > 0
    and is_rounded_from(demand.utilization, utilization)
    and identical(demand.seconds_per_request, if_finite(busy / requests))
    and identical(demand.seconds_per_success, if_finite(busy / successes))
    and (if demand.ceiling is some(short) {
      ceiling.is_finite() and is_rounded_from(short, ceiling)
    } else {
      not ceiling.is_finite()
    })
}

pub spec fn measuring(resource: Text, runs: [Run]) -> [Run] {
  runs.filter(run => usage_in(run.resources, resource) is not none)
}

pub spec fn usage_in(resources: [Usage], resource: Text) -> Usage? {
  resources[try resources.find_where(usage => usage.resource == resource)]
}

pub spec fn utilization_in(run: Run, resource: Text) -> F64 {
  if usage_in(run.resources, resource) is some(usage) { usage.utilization } else { 0.0 }
}

pub spec fn busy_in(run: Run, resource: Text) -> F64 {
  if usage_in(run.resources, resource) is some(usage) {
    usage.utilization * usage.capacity
  } else {
    0.0
  }
}

pub spec fn has_distinct_resources(run: Run) -> Bool {
  every i, usage in run.resources {
    every j in 0..i { run.resources[j].resource != usage.resource }
  }
}

spec fn if_finite(number: F64) -> F64? {
  if number.is_finite() { number } else { none }
}

pub spec fn is_bottleneck_of(
  found: Bottleneck,
  levels: [Level],
  saturation: F64,
  tolerance: F64,
) -> Bool {
  opaque
  match found {
    :saturated(busiest, others) => levels.any(
      level => level.clients == busiest.clients
        and are_busiest_and_rest(
          busiest.demand,
          others,
          limits_at(level, levels, saturation, tolerance),
        )
    )
      and levels.all(
        level => level.clients >= busiest.clients
          or limits_at(level, levels, saturation, tolerance).size == 0
      )
    :unsaturated(busiest) => levels.any(level => is_busiest_at(busiest, level))
      and levels.all(
        level => limits_at(level, levels, saturation, tolerance).size == 0
          and not exceeds(level, busiest)
      )
    :unmeasured => levels.all(level => level.demands.size == 0)
  }
}

// A level's saturated readings that aren't passed over.
pub spec fn limits_at(level: Level, levels: [Level], saturation: F64, tolerance: F64) -> [Demand] {
  level.demands.filter(
    demand => demand.utilization >= saturation
      and not is_outdone(demand, level.clients, levels, tolerance)
  )
}

// Says whether some load that's heavier than this one delivered more than a demand's ceiling,
// beyond the tolerance.
pub spec fn is_outdone(demand: Demand, load: Int, levels: [Level], tolerance: F64) -> Bool {
  demand.ceiling is some(ceiling) and any level in levels {
    level.clients > load and level.useful_throughput > (1.0 + tolerance) * ceiling
  }
}

// Says whether these are the lightest passed over reading of each resource that has one.
pub spec fn are_passed_over(
  readings: [Reading],
  levels: [Level],
  saturation: F64,
  tolerance: F64,
) -> Bool {
  opaque
  are_all_passed_over(readings, levels, saturation, tolerance)
    and levels.all(level => lists_those_of(level, readings, levels, saturation, tolerance))
}

pub spec fn are_all_passed_over(
  readings: [Reading],
  levels: [Level],
  saturation: F64,
  tolerance: F64,
) -> Bool {
  every reading in readings {
    is_reading_of(reading, levels)
      and reading.demand.utilization >= saturation
      and is_outdone(reading.demand, reading.clients, levels, tolerance)
  }
}

// Says whether each resource that's passed over at a level is listed, at that load or a lighter
// one.
pub spec fn lists_those_of(
  level: Level,
  readings: [Reading],
  levels: [Level],
  saturation: F64,
  tolerance: F64,
) -> Bool {
  every demand in level.demands {
    if demand.utilization >= saturation and is_outdone(demand, level.clients, levels, tolerance) {
      readings.any(
        reading => reading.demand.resource == demand.resource and reading.clients <= level.clients
      )
    }
  }
}

pub spec fn is_reading_of(reading: Reading, levels: [Level]) -> Bool {
  any level in levels {
    level.clients == reading.clients
      and level.demands.any(demand => identical(demand, reading.demand))
  }
}

// Says whether a reading is one of this level's, and none there is busier.
pub spec fn is_busiest_at(reading: Reading, level: Level) -> Bool {
  level.clients == reading.clients
    and level.demands.any(demand => identical(demand, reading.demand))
    and not exceeds(level, reading)
}

pub spec fn are_busiest_and_rest(busiest: Demand, rest: [Demand], demands: [Demand]) -> Bool {
  demands.any(demand => identical(demand, busiest))
    and not demands.any(demand => demand.utilization > busiest.utilization)
    and identical(rest, demands.filter(demand => demand.resource != busiest.resource))
}

pub spec fn exceeds(level: Level, reading: Reading) -> Bool {
  level.demands.any(demand => demand.utilization > reading.demand.utilization)
}

// Says whether none of a level's utilizations is negative or NaN.
pub spec fn has_sound_utilizations(level: Level) -> Bool {
  level.demands.all(demand => demand.utilization >= 0.0)
}

// Says whether one of these runs measured a reading's resource at its load.
pub spec fn was_measured(reading: Reading, runs: [Run]) -> Bool {
  any run in runs {
    run.clients == reading.clients
      and run.resources.any(usage => usage.resource == reading.demand.resource)
  }
}

// The cap is the lowest of the ceilings that stand, and the first by name in a tie.
pub spec fn is_cap_of(found: Cap?, levels: [Level], tolerance: F64) -> Bool {
  opaque
  (if found is some(cap) { is_standing(cap, levels, tolerance) })
    and levels.all(level => heeds_those_of(level, found, levels, tolerance))
}

pub spec fn heeds_those_of(level: Level, found: Cap?, levels: [Level], tolerance: F64) -> Bool {
  every demand in level.demands {
    if stands(demand, level.clients, levels, tolerance) { is_heeded(demand, found) }
  }
}

// Says whether a reading has a ceiling, and no heavier load outdid it or measured its resource.
spec fn stands(demand: Demand, load: Int, levels: [Level], tolerance: F64) -> Bool {
  demand.ceiling is not none
    and not is_outdone(demand, load, levels, tolerance)
    and not is_measured_beyond(demand.resource, load, levels)
}

spec fn is_measured_beyond(resource: Text, load: Int, levels: [Level]) -> Bool {
  any level in levels {
    level.clients > load and level.demands.any(demand => demand.resource == resource)
  }
}

pub spec fn is_standing(cap: Cap, levels: [Level], tolerance: F64) -> Bool {
  any level in levels {
    any demand in level.demands {
      demand.resource == cap.resource
        and identical(demand.ceiling, cap.ceiling)
        and stands(demand, level.clients, levels, tolerance)
    }
  }
}

// Says whether there's a cap, and this demand has no better right to be it.
pub spec fn is_heeded(demand: Demand, found: Cap?) -> Bool {
  cap = found else return false
  ceiling = demand.ceiling else return true
  not (ceiling < cap.ceiling or (ceiling == cap.ceiling and demand.resource < cap.resource))
}

// Says whether there's a peak, and it has more useful throughput than this.
pub spec fn promises_more(peak: Peak, throughput: F64) -> Bool {
  match peak {
    :confirmed(at) | :unconfirmed(at) | :extrapolated(at) => at.useful_throughput > throughput
    :measured(best) => best.useful_throughput > throughput
    :absent => false
  }
}

// Says whether a reason is true of a level, even if only by rounding beyond the eleventh digit.
spec fn may_miss_for(reason: Reason, level: Level, goal: Goal) -> Bool {
  match reason {
    :too_slow => level.response_seconds is some(seconds) and seconds > goal.response_seconds
    :too_many_failed => level.failed_share is some(share) and share > goal.failed_share
    :hang => level.has_hang
  }
}

// Says whether it's true by more than that.
spec fn must_miss_for(reason: Reason, level: Level, goal: Goal) -> Bool {
  match reason {
    :too_slow =>
      level.response_seconds is some(seconds) and is_clearly_over(seconds, goal.response_seconds)
    :too_many_failed => level.failed_share is some(share)
      and (share == 1.0 or is_clearly_over(share, goal.failed_share))
    :hang => level.has_hang
  }
}

spec fn is_clearly_over(number: F64, limit: F64) -> Bool {
  number > limit and not is_rounded_from(number, limit)
}

// Says whether a run by itself is over one of the goal's limits by more than the tolerance.
pub spec fn lapses_for(reason: Reason, run: Run, goal: Goal, tolerance: F64) -> Bool {
  match reason {
    :too_slow => timed_by_response(run) != 0.0
      and run.response_seconds > (1.0 + tolerance) * goal.response_seconds
    :too_many_failed => run.requests_per_second != 0.0
      and run.failures_per_second / run.requests_per_second > (1.0 + tolerance) * goal.failed_share
    :hang => false
  }
}

pub spec fn has_lapse(reason: Reason, load: Int, runs: [Run], goal: Goal, tolerance: F64) -> Bool {
  runs.any(run => run.clients == load and lapses_for(reason, run, goal, tolerance))
}

pub spec fn misses(level: Level, runs: [Run], goal: Goal, tolerance: F64) -> Bool {
  must_miss_for(:too_slow, level, goal)
    or must_miss_for(:too_many_failed, level, goal)
    or must_miss_for(:hang, level, goal)
    or has_lapse(:too_slow, level.clients, runs, goal, tolerance)
    or has_lapse(:too_many_failed, level.clients, runs, goal, tolerance)
}

pub spec fn are_reasons_of(
  reasons: [Reason],
  level: Level,
  runs: [Run],
  goal: Goal,
  tolerance: F64,
) -> Bool {
  reasons.all(
    reason => may_miss_for(reason, level, goal)
      or has_lapse(reason, level.clients, runs, goal, tolerance)
  )
    and every reason: Reason {
      if must_miss_for(reason, level, goal)
          or has_lapse(reason, level.clients, runs, goal, tolerance) {
        reasons.has(reason)
      }
    }
}

// Says whether a level missed the goal for just these reasons, and no lighter one missed it.
spec fn is_first_miss(
  missed: Miss,
  levels: [Level],
  runs: [Run],
  goal: Goal,
  tolerance: F64,
) -> Bool {
  missed.reasons.size > 0
    and levels.any(
      level => level.clients == missed.clients
        and are_reasons_of(missed.reasons, level, runs, goal, tolerance)
    )
    and levels.all(
      level => level.clients >= missed.clients or not misses(level, runs, goal, tolerance)
    )
}

pub spec fn is_answer_of(
  answer: Answer,
  goal: Goal,
  levels: [Level],
  runs: [Run],
  cap: Cap?,
  pause: F64?,
  tolerance: F64,
) -> Bool {
  opaque
  match answer {
    :unknown => levels.size == 0
    :none_met(missed) => is_first_miss(missed, levels, runs, goal, tolerance)
      and levels.first()?.clients == missed.clients
    :between(met, missed, estimate) => {
      is_only_slow = missed.reasons.all(reason => reason is :too_slow)
      is_first_miss(missed, levels, runs, goal, tolerance) and any i in 1..levels.size {
        levels[i - 1].clients == met
          and levels[i].clients == missed.clients
          and if estimate is some(load) {
            is_only_slow
              and may_miss_for(:too_slow, levels[i], goal)
              and is_estimate_of(load, levels[i - 1], levels[i], goal)
          } else {
            not (is_only_slow and must_miss_for(:too_slow, levels[i], goal))
          }
      }
    }
    :all_met(heaviest, bound) => levels.all(level => not misses(level, runs, goal, tolerance))
      and levels.last()?.clients == heaviest
      and is_bound_of(bound, heaviest, goal, cap, pause)
  }
}

pub spec fn is_estimate_of(load: Int, met: Level, missed: Level, goal: Goal) -> Bool {
  opaque
  fast = met.response_seconds else return false
  slow = missed.response_seconds else return false
  if not (1 <= met.clients <= load < missed.clients) { return false }
  gap = missed.clients - met.clients
  extra = whole_part(F64(gap) * ((goal.response_seconds - fast) / (slow - fast)))
  load == met.clients + extra.to_int_clamped(0, gap - 1)
}

pub spec fn is_bound_of(
  found: ExtrapolatedBound?,
  heaviest: Int,
  goal: Goal,
  cap: Cap?,
  pause: F64?,
) -> Bool {
  opaque
  lowest = cap else return found is none
  seconds = pause else return found is none
  allowed = whole_part(lowest.ceiling * (goal.response_seconds + seconds)).to_int()
    else return found is none
  if max(allowed, heaviest) > 1_000_000_000_000_000_000 { return found is none }
  found is some(bound)
    and bound.clients == max(allowed, heaviest)
    and bound.resource == lowest.resource
}

// A number that's short of a whole one only beyond its eleventh digit counts as that one.
spec fn whole_part(x: F64) -> F64 {
  if x.round() - x <= 1e-11 * x { x.round() } else { x.floor() }
}

// Says whether an answer has the goal as met, estimated or bounded at or beyond a load.
pub spec fn reaches(answer: Answer, load: Int) -> Bool {
  match answer {
    :unknown | :none_met(_) => false
    :between(met, _, estimate) => met >= load or (estimate is some(clients) and clients >= load)
    :all_met(heaviest, bound) => heaviest >= load or (bound is some(most) and most.clients >= load)
  }
}

// Says whether an estimate or a bound reaches a load that the goal wasn't measured to be met up to.
pub spec fn is_guessed(load: Int, answer: Answer?) -> Bool {
  match answer {
    some(:between(met, _, some(estimate))) => met < load <= estimate
    some(:all_met(heaviest, some(bound))) => heaviest < load <= bound.clients
    else => false
  }
}
