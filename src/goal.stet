// Says how many clients can be served within a goal. It reads the levels and their runs, and needs
// no curve.

import ./audit { Tolerance }
import ./cap { Cap }
import ./levels { Level, hangs_are_marked }
import ./rounding { rounded, rounded_down }
import ./rules {
  are_levels_of, only_a_bound_goes_beyond, stops_short_of_each_miss, are_reasons_of,
  are_well_formed, is_answer_of, is_bound_of, is_estimate_of, misses, reaches, some_run_misses_for,
}
import ./run { Run }

const largest_bound = 1_000_000_000_000_000_000

pub type ResponseLimit = F64 where it > 0.0 and it.is_finite()
pub type FailureLimit = F64 where 0.0 <= it < 1.0

// What counts as acceptable service. A number that equals its limit meets it.
pub data Goal {
  // The longest mean response time.
  response_seconds: ResponseLimit,
  // The largest fraction of requests that may fail. 0.01 is 1%.
  failed_share: FailureLimit = 0.01,
}

pub type Reason = too_slow | too_many_failed | hang

// The lightest load that missed the goal, and every reason, in the order above.
pub data Miss { clients: Int, reasons: List<Reason> }

// The load beyond which the goal can't be expected to hold, since this resource would be full.
pub data ExtrapolatedBound { clients: Int, resource: Text }

pub type Answer =
  // No run was used.
  | unknown
  // The lightest load missed the goal, so no heavier one counts.
  | none_met(Miss)
  // Every load up to `met` met the goal, and the next one missed it. There's an estimate if that
  // one was only too slow, and its own response time was. It's a guess, from `met` to just below
  // the load that missed.
  | between(met: Int, missed: Miss, estimate: Int?)
  // There's a bound if the report has a cap, a pause and no decline, unless it would be above 1e18.
  | all_met(heaviest: Int, bound: ExtrapolatedBound?)

// How many clients an answer allows. The goal was measured to be met up to `met`, and any estimate
// or bound is at or above that.
pub data Capacity { met: Int, estimate_or_bound: Int? }

// Returns none if no load met the goal.
pub fn capacity_of(found: Answer) -> Capacity? {
  match found {
    :between(met, _, estimate_or_bound) => Capacity { met, estimate_or_bound }
    :all_met(met, most) => Capacity { met, estimate_or_bound: most?.clients }
    :unknown | :none_met(_) => none
  }
}

// The loads at which some run missed the goal by more than the tolerance. A level can't show that,
// since a run that stalls finishes too few requests to move its numbers.
data RunMisses { too_slow: Set<Int>, too_many_failed: Set<Int> }

// The levels are those of the runs, and go from the lightest to the heaviest.
pub fn answer(
  goal: Goal,
  levels: [Level],
  runs: [Run],
  cap: Cap?,
  pause_seconds: F64?,
  tolerance: Tolerance,
) -> Answer {
  proved require are_well_formed(levels), levels.all(level => level.clients >= 1)
  proved require are_levels_of(levels, runs)

  claim is_answer_of(result, goal, levels, runs, cap, pause_seconds, tolerance)
  claim every level in levels {
    if misses(level, runs, goal, tolerance) { not reaches(result, level.clients) }
  }

  claim stops_short_of_each_miss(result, goal, levels, runs, tolerance) by {
    hangs_are_marked(levels, runs)
  }

  claim only_a_bound_goes_beyond(result, levels)
  claim if result is :all_met(_, some(_)) { cap is not none }

  heaviest = levels.last() else return :unknown
  run_misses = run_misses_of(runs, goal, tolerance)
  prove every level in levels {
    if reasons_to_miss(level, run_misses, goal) returns reasons {
      are_reasons_of(reasons, level, runs, goal, tolerance)
    }
  }

  at = levels.find_where(level => not reasons_to_miss(level, run_misses, goal).is_empty())
    else return :all_met(heaviest.clients, bound(heaviest.clients, goal, cap, pause_seconds))
  missed = Miss {
    clients: levels[at].clients,
    reasons: reasons_to_miss(levels[at], run_misses, goal),
  }

  if at == 0 { return :none_met(missed) }
  met = levels[at - 1]
  if missed.reasons != [:too_slow] or not is_too_slow(levels[at], goal) {
    return :between(met.clients, missed, none)
  }

  :between(met.clients, missed, estimate(met, levels[at], goal))
}

fn run_misses_of(runs: [Run], goal: Goal, tolerance: Tolerance) -> RunMisses {
  claim every load: Int {
    result.too_slow.has(load) == some_run_misses_for(:too_slow, load, runs, goal, tolerance)
      and result.too_many_failed.has(load)
        == some_run_misses_for(:too_many_failed, load, runs, goal, tolerance)
  }

  longest = (1.0 + tolerance) * goal.response_seconds
  largest_share = (1.0 + tolerance) * goal.failed_share
  var found = RunMisses { too_slow: Set(), too_many_failed: Set() }
  for run in runs {
    if run.response_rate() != 0.0 and run.response_seconds > longest {
      found.too_slow.add(run.clients)
    }

    if not run.is_hang() and run.failures_per_second / run.requests_per_second > largest_share {
      found.too_many_failed.add(run.clients)
    }
  }

  found
}

fn reasons_to_miss(level: Level, run_misses: RunMisses, goal: Goal) -> List<Reason> {
  var found = List<Reason>()
  if is_too_slow(level, goal) or run_misses.too_slow.has(level.clients) { found.push(:too_slow) }
  if has_too_many_failed(level, goal) or run_misses.too_many_failed.has(level.clients) {
    found.push(:too_many_failed)
  }

  if level.has_hang { found.push(:hang) }
  found
}

fn is_too_slow(level: Level, goal: Goal) -> Bool {
  level.response_seconds is some(seconds) and is_over(seconds, goal.response_seconds)
}

// A limit can round up to one, but none allows every request to fail.
fn has_too_many_failed(level: Level, goal: Goal) -> Bool {
  level.failed_share is some(share) and (share == 1.0 or is_over(share, goal.failed_share))
}

// A level's number that was rounded up still equals a limit such as 2/3.
fn is_over(number: F64, limit: F64) -> Bool { number > limit and number != rounded(limit) }

// Returns the load at which a straight line between two levels' response times reaches the goal.
fn estimate(met: Level, missed: Level, goal: Goal) -> Int {
  proved require 1 <= met.clients < missed.clients

  claim met.clients <= result < missed.clients and is_estimate_of(result, met, missed, goal)

  fast = met.response_seconds else panic("a level that meets a goal has timed some successes")
  slow = missed.response_seconds else panic("a level that's too slow has a response time")
  gap = missed.clients - met.clients
  extra = F64(gap) * ((goal.response_seconds - fast) / (slow - fast))
  met.clients + rounded_down(extra).to_int_clamped(0, gap - 1)
}

// This is Little's law, for the cap's throughput and the goal's response time.
fn bound(heaviest: Int, goal: Goal, cap: Cap?, pause_seconds: F64?) -> ExtrapolatedBound? {
  claim is_bound_of(result, heaviest, goal, cap, pause_seconds)

  lowest = try cap
  pause = try pause_seconds
  allowed = try rounded_down(lowest.ceiling * (goal.response_seconds + pause)).to_int()
  clients = max(allowed, heaviest)
  if clients > largest_bound { return none }
  ExtrapolatedBound { clients, resource: lowest.resource }
}
