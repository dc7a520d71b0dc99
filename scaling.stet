// Cross-checks load test results against queueing identities, finds the limiting resource, and
// separates contention from the cost of coordination. Start with `examine`.

pub module

must only panic explicitly

import ./src/audit
import ./src/bottleneck as limits
import ./src/cap as caps
import ./src/curve as law
import ./src/doubts
import ./src/goal as goals
import ./src/headline as headlines
import ./src/levels as loads
import ./src/pauses
import ./src/peak as peaks
import ./src/rounding
import ./src/rules {
  can_be_true, fits_pause, is_prevailing, is_bottleneck_of, was_measured, has_sound_utilizations,
  has_demands_of, has_neighbor_reaching, is_peak_of, is_before, is_at_best_level, is_fall,
  is_from_best_to_heaviest, stays_down, is_true_of, is_in_measured_range, is_rounded_from,
  mean_successes, is_hang, is_sound_hang, is_still_low, is_after, rise_of, are_passed_over,
  has_service_of, is_cap_of, promises_more, is_answer_of, misses, reaches, is_highest, agrees,
  is_between_met_and_capacity, run_misses_for, has_vote_on_pause, is_comparable, is_true_in_report,
}
import ./src/run as input
import ./src/summary

pub type Run = input.Run
pub type Usage = input.Usage
pub type Tolerance = audit.Tolerance
pub type Inconsistency = audit.Inconsistency
pub type Field = audit.Field
pub type Mismatch = audit.Mismatch
pub type Level = loads.Level
pub type Demand = loads.Demand
pub type Saturation = limits.Saturation
pub type Bottleneck = limits.Bottleneck
pub type Reading = limits.Reading
pub type Cap = caps.Cap
pub type Curve = law.Curve
pub type Load = law.Load
pub type Shares = law.Shares
pub type Peak = peaks.Peak
pub type Point = peaks.Point
pub type Measured = peaks.Measured
pub type Decline = peaks.Decline
pub type Doubt = doubts.Doubt
pub type Goal = goals.Goal
pub type ResponseLimit = goals.ResponseLimit
pub type FailureLimit = goals.FailureLimit
pub type Answer = goals.Answer
pub type Miss = goals.Miss
pub type Reason = goals.Reason
pub type ExtrapolatedBound = goals.ExtrapolatedBound

pub data Options {
  // How far apart two numbers that should be equal may be, as a fraction.
  tolerance: Tolerance = 0.05,
  // The utilization from which a resource counts as saturated.
  saturation: Saturation = 0.9,
  // Set this for a paced test, whose clients pause less as responses slow down.
  allows_mixed_pauses: Bool = false,
  // Give this to learn how many clients can be served acceptably.
  goal: Goal? = none,
}

// A run that's used may have no doubts, but one that's excluded always has an inconsistency.
pub type Verdict = used(List<Doubt>) | excluded(List<Inconsistency>)

pub data Finding { run: Run, verdict: Verdict }

pub type Fit =
  | fitted(Curve, Peak)
  // The curve has three parameters, but only this many distinct loads had any successes.
  | too_few_loads(Int)
  // Throughput falls faster than the curve can. It needs runs at lighter loads.
  | too_steep

pub data Report {
  // One for each run, in the order that they were given.
  findings: List<Finding>,
  // The pause that the runs were held to. It's none if mixed pauses are allowed, or no run is used
  // but hangs.
  pause_seconds: F64?,
  // One for each client count among the runs that were used, from the lightest to the heaviest.
  levels: List<Level>,
  bottleneck: Bottleneck,
  fit: Fit,
  // This is none unless useful throughput was measured to fall.
  decline: Decline?,
  // The lightest load from which it stayed down. There's one whenever there's a decline.
  fall: Int? = none,
  // The saturated readings that aren't the limit, since a heavier load delivered more than their
  // ceilings. Each resource has at most one here, its lightest, and they're in order of name.
  passed_over: List<Reading> = [],
  // The lowest of the resources' ceilings, each at the heaviest load that measured it. A resource
  // is left out if it has no ceiling there, or if a heavier load delivered more, beyond the
  // tolerance.
  cap: Cap? = none,
  // Whether there's no decline, and the peak exceeds the cap by more than the tolerance. If so,
  // distrust the peak and the curve's coordination.
  peak_overshoots: Bool = false,
  // The goal that was given, and how many clients can be served within it. Both are none without
  // one.
  goal: Goal? = none,
  answer: Answer? = none,
}

Report is Shown {
  fn text(self) -> Text { summary.of(self) }
}

// The lightest load at which a run was excluded, above the load up to which the goal was met and at
// or below the estimate or the bound. If there's one, distrust that number.
pub fn Report.excluded_within_capacity(self) -> Int? {
  claim if result is some(load) {
    is_between_met_and_capacity(load, @answer)
      and @findings.any(finding => finding.verdict is :excluded(_) and finding.run.clients == load)
  }

  claim every finding in @findings {
    if finding.verdict is :excluded(_)
        and is_between_met_and_capacity(finding.run.clients, @answer) {
      result is some(load) and load <= finding.run.clients
    }
  }

  capacity = try goals.capacity_of(try @answer)
  most = try capacity.estimate_or_bound
  @findings
    .filter_map(finding => if finding.verdict is :excluded(_) { finding.run.clients } else { none })
    .filter(load => capacity.met < load <= most)
    .min()
}

// The result in one line, with no line break at its end. For example:
//   runs: 4 used, 1 excluded; peak: 1145/s at a load of 40.1; capacity: 18 clients (doubtful); limit: cpu
pub fn Report.headline(self) -> Text {
  // It's one line, whatever the runs and resources are called.
  claim not result.has('\n') and not result.has('\r')

  headlines.of(self)
}

// Examines the runs of one system under one workload. They may be in any order, and may repeat a
// load.
pub fn examine(runs: [Run], options: Options = Options {}) -> Report {
  // Every run is used or excluded by name. It's used if its numbers can be true and it's
  // comparable.
  claim result.findings.size == runs.size
  claim every i, finding in result.findings { identical(finding.run, runs[i]) }
  claim every finding in result.findings {
    if finding.verdict is :excluded(reasons) { reasons.size > 0 }
  }

  claim every finding in result.findings {
    (finding.verdict is :used(_))
      == (can_be_true(finding.run, options.tolerance)
        and is_comparable(finding.run, result.pause_seconds, options.tolerance))
  }

  // The pause is the prevailing one among the runs that can be true, so it never excludes them all.
  // A hang's has no say.
  spec voters = runs.filter(run => has_vote_on_pause(run, options.tolerance))
  claim (result.pause_seconds is none) == (options.allows_mixed_pauses or voters.size == 0)
  claim if result.pause_seconds is some(pause) { is_prevailing(pause, voters, options.tolerance) }
  claim if runs.any(run => can_be_true(run, options.tolerance)) {
    result.findings.any(finding => finding.verdict is :used(_))
  }

  // No run is accused of anything that isn't true of it.
  claim every finding in result.findings {
    if finding.verdict is :excluded(reasons) {
      reasons.all(
        reason => is_true_in_report(reason, finding.run, result.pause_seconds, options.tolerance)
      )
    }
  }

  // The levels are the distinct loads of the runs that were used.
  claim every i in 1..result.levels.size { result.levels[i - 1].clients < result.levels[i].clients }
  claim every level in result.levels {
    any finding in result.findings {
      finding.verdict is :used(_) and finding.run.clients == level.clients
    }
  }

  claim every finding in result.findings {
    if finding.verdict is :used(_) {
      result.levels.any(level => level.clients == finding.run.clients)
    }
  }

  // Neither a failed request nor an excluded run adds to a level's throughput.
  spec usable = runs.filter(
    run => can_be_true(run, options.tolerance)
      and is_comparable(run, result.pause_seconds, options.tolerance)
  )
  claim every level in result.levels {
    is_rounded_from(
      level.useful_throughput,
      mean_successes(usable.filter(run => run.clients == level.clients)),
    )
  }

  // Its utilizations, demands and ceilings come from the same runs, and from no others.
  claim every level in result.levels {
    has_demands_of(level, usable.filter(run => run.clients == level.clients))
  }

  // So do its response time, its failed share and whether it has a hang.
  claim every level in result.levels {
    has_service_of(level, usable.filter(run => run.clients == level.clients))
  }

  // A hang is never lost, and a load at which nothing finished has no useful throughput.
  claim every finding in result.findings {
    if is_sound_hang(finding.run, options.tolerance) { finding.verdict is :used(_) }
  }

  claim every level in result.levels {
    if usable.all(run => run.clients != level.clients or is_hang(run)) {
      level.useful_throughput == 0.0
    }
  }

  // A curve needs three levels with successes, and a peak outside them is labeled.
  spec productive = result.levels.filter(level => level.useful_throughput > 0.0)
  claim (result.fit is :too_few_loads(_)) == (productive.size < 3)
  claim if result.fit is :fitted(_, peak) {
    match peak {
      :confirmed(at) | :unconfirmed(at) => is_in_measured_range(at.clients, productive)
      :extrapolated(at) => not is_in_measured_range(at.clients, productive)
      :measured(best) => productive.any(level => level.clients == best.clients)
      :absent => true
    }
  }

  // The curve is fitted to just those levels, and the report is too steep only if that finds none.
  claim match result.fit {
    :fitted(curve, _) => productive.size >= 3 and identical(law.fit(productive), curve)
    :too_steep => productive.size >= 3 and law.fit(productive) is none
    :too_few_loads(count) => count == productive.size
  }

  claim if result.fit is :fitted(curve, _) {
    0.0 <= curve.contention <= 1.0 and curve.coordination >= 0.0
  }

  // A collapse is reported whether or not there's a curve, and is never made up.
  spec has_fallen =
    result.levels.any(level => stays_down(level.clients, result.levels, options.tolerance))
  claim (result.decline is not none) == has_fallen and (result.fall is not none) == has_fallen
  claim if result.decline is some(found) { is_from_best_to_heaviest(found, result.levels) }
  claim if result.fall is some(fall) { is_fall(fall, result.levels, options.tolerance) }

  // Once throughput has fallen and stayed down, there's a peak, and it's before the fall.
  claim if result.fit is :fitted(_, peak) {
    every level in result.levels {
      if is_fall(level.clients, result.levels, options.tolerance) { is_before(peak, level.clients) }
    }
  }

  // It's also above every load at which throughput had yet to come near its best.
  claim if result.fit is :fitted(_, peak) and result.decline is not none {
    every level in result.levels {
      if is_still_low(level.clients, result.levels, options.tolerance) {
        is_after(peak, level.clients)
      }
    }
  }

  claim if result.fit is :fitted(_, :measured(best)) {
    is_at_best_level(best, result.levels) and is_fall(best.fall, result.levels, options.tolerance)
  }

  // The curve's own peak is never denied, and is replaced only if the rise or the fall rules it
  // out.
  claim if result.fit is :fitted(curve, peak) {
    is_peak_of(peak, curve, rise_of(result.levels, options.tolerance), result.fall)
  }

  // It's confirmed exactly when it's close to the best throughput, and throughput was measured to
  // be high beside it, and to fall.
  claim if result.fit is :fitted(_, :confirmed(at) | :unconfirmed(at)) {
    (result.fit is :fitted(_, :confirmed(_)))
      == (result.decline is some(found)
        and agrees(found.best.useful_throughput, at.useful_throughput, options.tolerance)
        and has_neighbor_reaching(
          (1.0 - options.tolerance) * found.best.useful_throughput,
          at.clients,
          productive,
        ))
  }

  // So a confirmed peak's throughput is within the tolerance of the best that was measured.
  claim if result.fit is :fitted(_, :confirmed(at)) {
    any best in result.levels {
      is_highest(best.useful_throughput, result.levels)
        and agrees(best.useful_throughput, at.useful_throughput, options.tolerance)
    }
  }

  // The bottleneck is read from the levels, so a used run measured it at the load that's given.
  spec threshold = (1.0 - 1e-11) * options.saturation
  claim is_bottleneck_of(result.bottleneck, result.levels, threshold, options.tolerance)
  claim if result.bottleneck is :saturated(busiest, _) | :unsaturated(busiest) {
    was_measured(busiest, usable)
  }

  claim if result.bottleneck is :saturated(busiest, others) {
    busiest.demand.utilization >= threshold and others.all(other => other.utilization >= threshold)
  }

  // The limiting resource never allows less than a heavier load delivered, beyond the tolerance.
  claim if result.bottleneck is :saturated(busiest, _) and busiest.demand.ceiling is some(ceiling) {
    not any level in result.levels {
      level.clients > busiest.clients
        and level.useful_throughput > (1.0 + options.tolerance) * ceiling
    }
  }

  // Each resource that was passed over is listed once, in order of name, and no other is.
  claim are_passed_over(result.passed_over, result.levels, threshold, options.tolerance)
  claim every i in 1..result.passed_over.size {
    result.passed_over[i - 1].demand.resource < result.passed_over[i].demand.resource
  }

  // The peak overshoots exactly when there's no decline, and it's beyond the tolerance of the cap.
  claim is_cap_of(result.cap, result.levels, options.tolerance)
  claim result.peak_overshoots
    == (result.decline is none
      and result.fit is :fitted(_, peak)
      and result.cap is some(lowest)
      and promises_more(peak, (1.0 + options.tolerance) * lowest.ceiling))

  // A goal gets the answer that the levels, their runs, the cap and the pause give, and there's
  // none without one. The cap doesn't count after a fall.
  claim identical(result.goal, options.goal) and (result.answer is none) == (options.goal is none)
  claim if options.goal is some(goal) and result.answer is some(found) {
    is_answer_of(
      found,
      goal,
      result.levels,
      usable,
      if has_fallen { none } else { result.cap },
      result.pause_seconds,
      options.tolerance,
    )
  }

  // It's never met, estimated or bounded at or beyond a load that missed it, or a run that hung.
  claim if options.goal is some(goal) and result.answer is some(found) {
    every level in result.levels {
      if misses(level, usable, goal, options.tolerance) { not reaches(found, level.clients) }
    }
  }

  claim if result.answer is some(found) {
    every run in usable {
      if is_hang(run) { not reaches(found, run.clients) }
    }
  } by {
    loads.hangs_are_marked(result.levels, usable)
  }

  // Nor at or beyond a run that missed it by more than the tolerance, whatever its repeats did.
  claim if options.goal is some(goal) and result.answer is some(found) {
    every run in usable {
      if run_misses_for(:too_slow, run, goal, options.tolerance)
          or run_misses_for(:too_many_failed, run, goal, options.tolerance) {
        not reaches(found, run.clients)
      }
    }
  }

  // There's never a bound once useful throughput has fallen and stayed down.
  claim if has_fallen and result.answer is some(:all_met(_, bound)) { bound is none }

  // Only a bound, which is labeled as extrapolation, goes beyond the loads that were measured.
  claim if result.answer is some(found) {
    every load: Int {
      if reaches(found, load) and result.levels.all(level => level.clients < load) {
        found is :all_met(heaviest, some(_)) and heaviest < load
      }
    }
  }

  pause_seconds = pauses.required(runs, options.allows_mixed_pauses, options.tolerance)
  used = runs.filter(run => reasons_to_exclude(run, pause_seconds, options.tolerance).is_empty())
  prove identical(
    used,
    runs.filter(
      run => can_be_true(run, options.tolerance)
        and is_comparable(run, pause_seconds, options.tolerance)
    ),
  )
  levels = loads.levels_of(used)
  prove every level in levels {
    has_sound_utilizations(level) and every demand in level.demands {
      was_measured(Reading { clients: level.clients, demand }, used)
    }
  } by {
    loads.demands_were_measured(level, used)
  }

  prove every level in levels {
    if used.all(run => run.clients != level.clients or is_hang(run)) {
      level.useful_throughput == 0.0
    }
  } by {
    loads.hangs_deliver_nothing(level, used)
  }

  // A utilization that was rounded down still reaches a threshold such as 5/6.
  saturation = (1.0 - rounding.margin) * options.saturation
  bottleneck = limits.find(levels, saturation, options.tolerance)
  passed_over = limits.passed_over(levels, saturation, options.tolerance)

  downturn = peaks.downturn_of(levels, options.tolerance)
  fit = fit_of(levels, downturn, options.tolerance)

  cap = caps.find(levels, options.tolerance)
  peak_overshoots = downturn is none
    and fit is :fitted(_, peak)
    and cap is some(lowest)
    and caps.is_exceeded(lowest, peak, options.tolerance)

  // A bound supposes that throughput can rise to the cap, and a decline shows that it doesn't.
  reachable_cap = if downturn is none { cap } else { none }
  answer = options.goal.map(
    goal => goals.answer(goal, levels, used, reachable_cap, pause_seconds, options.tolerance)
  )

  curve: Curve? = if fit is :fitted(fitted, _) { fitted } else { none }
  findings = runs.map(run => {
    found = reasons_to_exclude(run, pause_seconds, options.tolerance)
    if not found.is_empty() { return Finding { run, verdict: :excluded(found) } }
    Finding { run, verdict: :used(doubts.about(run, curve, options.tolerance)) }
  })

  prove every i, run in runs {
    identical(findings[i].run, run)
      and (findings[i].verdict is :used(_))
        == (can_be_true(run, options.tolerance)
          and is_comparable(run, pause_seconds, options.tolerance))
  }

  prove every run in runs {
    if is_sound_hang(run, options.tolerance) {
      can_be_true(run, options.tolerance) and is_comparable(run, pause_seconds, options.tolerance)
    }
  } by {
    hang_is_usable(run, pause_seconds, options.tolerance)
  }

  prove every run in used {
    findings.any(finding => finding.verdict is :used(_) and finding.run.clients == run.clients)
  }

  Report {
    findings,
    pause_seconds,
    levels,
    bottleneck,
    fit,
    decline: downturn?.decline,
    fall: downturn?.fall,
    passed_over,
    cap,
    peak_overshoots,
    goal: options.goal,
    answer,
  }
}

// Giving a goal changes nothing else in the report.
pub proof fn goal_changes_nothing_else(runs: [Run], options: Options) {
  claim if examine(runs, options) returns given {
    if examine(runs, Options { ..options, goal: none }) returns plain {
      identical(Report { ..given, goal: none, answer: none }, plain)
    }
  }
}

fn reasons_to_exclude(run: Run, pause_seconds: F64?, tolerance: Tolerance) -> List<Inconsistency> {
  claim result.all(reason => is_true_in_report(reason, run, pause_seconds, tolerance))

  found = audit.inconsistencies(run, tolerance)
  if found.is_empty() and pause_seconds is some(pause) and not pauses.fits(run, pause, tolerance) {
    return [:pause_differs(pause)]
  }

  found
}

fn fit_of(levels: [Level], downturn: peaks.Downturn?, tolerance: Tolerance) -> Fit {
  productive = levels.filter(level => level.has_successes())
  if productive.size < law.parameter_count { return :too_few_loads(productive.size) }
  curve = law.fit(productive) else return :too_steep
  :fitted(curve, peaks.of(curve, productive, downturn, tolerance))
}

proof fn hang_is_usable(run: Run, pause_seconds: F64?, tolerance: Tolerance) {
  require is_sound_hang(run, tolerance)

  claim can_be_true(run, tolerance) and is_comparable(run, pause_seconds, tolerance)
}
