// Cross-checks load test results against queueing identities, finds the limiting resource, and
// separates contention from the cost of coordination. Start with `examine`.

pub module

must only panic explicitly

import ./src/audit
import ./src/bottleneck as limits
import ./src/cap as caps
import ./src/curve as law
import ./src/doubts
import ./src/fit as fits
import ./src/goal as goals
import ./src/headline as headlines
import ./src/levels as loads
import ./src/peak as peaks
import ./src/rounding
import ./src/rules {
  accounts_for_each, are_levels_of, counts_hangs_as_zero, counts_only_successes, has_fallen,
  has_right_answer, has_right_bottleneck, has_right_cap, has_right_decline, has_right_peak,
  has_right_verdicts, is_between_met_and_capacity, is_between_rise_and_fall, is_labeled_by_range,
  is_near_the_best, is_outdone, is_saturated, only_a_bound_goes_beyond, productive_levels,
  stops_short_of_each_miss, usable_runs, uses_each_sound_hang, uses_just_the_usable, was_measured,
}
import ./src/run as input
import ./src/screening
import ./src/summary

pub type Run = input.Run
pub type Usage = input.Usage
pub type Finding = screening.Finding
pub type Verdict = screening.Verdict
pub type Tolerance = audit.Tolerance
pub type Inconsistency = audit.Inconsistency
pub type Field = audit.Field
pub type Mismatch = audit.Mismatch
pub type Level = loads.Level
pub type Demand = loads.Demand
pub type Saturation = limits.Saturation
pub type Bottleneck = limits.Bottleneck
pub type Reading = limits.Reading
pub type Cap = caps.Cap
pub type Fit = fits.Fit
pub type Curve = law.Curve
pub type Load = law.Load
pub type Shares = law.Shares
pub type Peak = peaks.Peak
pub type Point = peaks.Point
pub type Measured = peaks.Measured
pub type Decline = peaks.Decline
pub type Doubt = doubts.Doubt
pub type Goal = goals.Goal
pub type ResponseLimit = goals.ResponseLimit
pub type FailureLimit = goals.FailureLimit
pub type Answer = goals.Answer
pub type Miss = goals.Miss
pub type Reason = goals.Reason
pub type ExtrapolatedBound = goals.ExtrapolatedBound

pub data Options {
  // How far apart two numbers that should be equal may be, as a fraction.
  tolerance: Tolerance = 0.05,
  // The utilization from which a resource counts as saturated.
  saturation: Saturation = 0.9,
  // Set this for a paced test, whose clients pause less as responses slow down.
  allows_mixed_pauses: Bool = false,
  // Give this to learn how many clients can be served acceptably.
  goal: Goal? = none,
}

pub data Report {
  // One for each run, in the order that they were given.
  findings: List<Finding>,
  // The pause that the runs were held to. It's none if mixed pauses are allowed, or no run is used
  // but hangs.
  pause_seconds: F64?,
  // One for each client count among the runs that were used, from the lightest to the heaviest.
  levels: List<Level>,
  bottleneck: Bottleneck,
  fit: Fit,
  // This is none unless useful throughput was measured to fall.
  decline: Decline?,
  // The lightest load from which it stayed down. There's one whenever there's a decline.
  fall: Int? = none,
  // The saturated readings that aren't the limit, since a heavier load delivered more than their
  // ceilings. Each resource has at most one here, its lightest, and they're in order of name.
  passed_over: List<Reading> = [],
  // The lowest of the resources' ceilings, each at the heaviest load that measured it. A resource
  // is left out if it has no ceiling there, or if a heavier load delivered more, beyond the
  // tolerance.
  cap: Cap? = none,
  // Whether there's no decline, and the peak exceeds the cap by more than the tolerance. If so,
  // distrust the peak and the curve's coordination.
  peak_overshoots: Bool = false,
  // The goal that was given, and how many clients can be served within it. Both are none without
  // one.
  goal: Goal? = none,
  answer: Answer? = none,
}

Report is Shown {
  fn text(self) -> Text { summary.of(self) }
}

// The lightest load at which a run was excluded, above the load up to which the goal was met and at
// or below the estimate or the bound. If there's one, distrust that number.
pub fn Report.excluded_within_capacity(self) -> Int? {
  claim if result is some(load) {
    is_between_met_and_capacity(load, @answer)
      and @findings.any(finding => finding.verdict is :excluded(_) and finding.run.clients == load)
  }

  claim every finding in @findings {
    if finding.verdict is :excluded(_)
        and is_between_met_and_capacity(finding.run.clients, @answer) {
      result is some(load) and load <= finding.run.clients
    }
  }

  capacity = try goals.capacity_of(try @answer)
  most = try capacity.estimate_or_bound
  @findings
    .filter_map(finding => if finding.verdict is :excluded(_) { finding.run.clients } else { none })
    .filter(load => capacity.met < load <= most)
    .min()
}

// The result in one line, with no line break at its end. For example:
//   runs: 4 used, 1 excluded; peak: 1145/s at a load of 40.1; capacity: 18 clients (doubtful); limit: cpu
pub fn Report.headline(self) -> Text {
  // Rule 13: it's one line, whatever the runs and resources are called.
  claim not result.has('\n') and not result.has('\r')

  headlines.of(self)
}

// Examines the runs of one system under one workload. They may be in any order, and may repeat a
// load.
pub fn examine(runs: [Run], options: Options = Options {}) -> Report {
  spec usable = usable_runs(runs, result.pause_seconds, options.tolerance)
  spec productive = productive_levels(result.levels)

  // Rule 1: no run goes missing. The numbers are those of NOTES.md.
  claim accounts_for_each(result.findings, runs)

  // Rule 2: a run is used only if its numbers can be true, and the levels come from no others.
  claim uses_just_the_usable(result.findings, result.pause_seconds, options.tolerance)
  claim are_levels_of(result.levels, usable)

  // Rule 3: failed requests never count as useful throughput.
  claim counts_only_successes(result.levels, usable)

  // Rule 4: a load at which nothing finished isn't lost, and has no useful throughput.
  claim uses_each_sound_hang(result.findings, options.tolerance)
  claim counts_hangs_as_zero(result.levels, usable)

  // Rule 5: a curve needs three levels with successes, and is fitted to just those.
  claim match result.fit {
    :fitted(curve, _) => productive.size >= 3 and identical(law.fit(productive), curve)
    :too_steep => productive.size >= 3 and law.fit(productive) is none
    :too_few_loads(count) => productive.size < 3 and count == productive.size
  }

  // Rule 6: a peak or a capacity beyond the measured loads is labeled as extrapolation.
  claim if result.fit is :fitted(_, peak) { is_labeled_by_range(peak, productive) }
  claim if result.answer is some(found) { only_a_bound_goes_beyond(found, result.levels) }

  // Rule 7: once throughput has fallen, there's a peak, before the fall and above any rise.
  claim if result.fit is :fitted(_, peak) {
    is_between_rise_and_fall(peak, result.levels, options.tolerance)
  }

  // Rule 8: a confirmed peak's throughput is within the tolerance of the best.
  claim if result.fit is :fitted(_, :confirmed(at)) {
    is_near_the_best(at, result.levels, options.tolerance)
  }

  // Rule 9: the limit was measured to be saturated, and no heavier load outdid its ceiling.
  claim if result.bottleneck is :saturated(limit, _) {
    was_measured(limit.demand.resource, limit.clients, usable)
      and is_saturated(limit.demand, options.saturation)
      and not is_outdone(limit.demand, limit.clients, result.levels, options.tolerance)
  }

  // Rule 10: the goal is never met, estimated or bounded at or beyond a miss.
  claim if options.goal is some(goal) and result.answer is some(found) {
    stops_short_of_each_miss(found, goal, result.levels, usable, options.tolerance)
  }

  // Rule 11: there's never a bound once throughput has fallen.
  claim if result.answer is some(:all_met(_, some(_))) {
    not has_fallen(result.levels, options.tolerance)
  }

  // Beyond those rules, each conclusion is just the one that src/rules/report.stet defines.
  claim has_right_verdicts(result, runs, options)
  claim has_right_bottleneck(result, usable, options)
  claim has_right_decline(result, options)
  claim has_right_peak(result, options)
  claim has_right_cap(result, options)
  claim has_right_answer(result, usable, options)

  tolerance = options.tolerance

  // Decide which runs to use, and gather those at each load.
  screened = screening.of(runs, options.allows_mixed_pauses, tolerance)
  levels = loads.levels_of(screened.used)

  // Find the limiting resource. A utilization that was rounded down still reaches a threshold such
  // as 5/6.
  saturation = (1.0 - rounding.margin) * options.saturation
  bottleneck = limits.find(levels, saturation, tolerance)
  passed_over = limits.passed_over(levels, saturation, tolerance)

  // Fit the curve, and check its peak against the measurements.
  downturn = peaks.downturn_of(levels, tolerance)
  fit = fits.of(levels, downturn, tolerance)
  curve: Curve? = if fit is :fitted(fitted, _) { fitted } else { none }

  // An overshoot and a bound both suppose that throughput can rise to the cap, and a downturn shows
  // that it doesn't.
  cap = caps.find(levels, tolerance)
  reachable_cap = if downturn is none { cap } else { none }
  peak_overshoots = fit is :fitted(_, peak)
    and reachable_cap is some(lowest)
    and caps.is_exceeded(lowest, peak, tolerance)
  answer = options.goal.map(
    goal => goals.answer(
      goal, levels, screened.used, reachable_cap, screened.pause_seconds, tolerance,
    )
  )

  Report {
    findings: screening.findings(
      runs,
      take screened.reasons,
      screened.pause_seconds,
      curve,
      tolerance,
    ),
    pause_seconds: screened.pause_seconds,
    levels,
    bottleneck,
    fit,
    decline: downturn?.decline,
    fall: downturn?.fall,
    passed_over,
    cap,
    peak_overshoots,
    goal: options.goal,
    answer,
  }
}

// Rule 12: giving a goal changes nothing else in the report.
pub proof fn goal_changes_nothing_else(runs: [Run], options: Options) {
  claim if examine(runs, options) returns given {
    if examine(runs, Options { ..options, goal: none }) returns plain {
      identical(Report { ..given, goal: none, answer: none }, plain)
    }
  }
}
