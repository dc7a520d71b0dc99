// What each of a report's conclusions has to be, given its runs, its levels and the options.

part of rules

// The pause is the prevailing one, and no run is accused of anything that isn't true of it. If any
// run is consistent, some run is used, and each level has a finding of a run that was.
pub spec fn has_right_verdicts(report: Report, runs: [Run], options: Options) -> Bool {
  is_pause_of(report.pause_seconds, runs, options.allows_mixed_pauses, options.tolerance)
    and gives_only_true_reasons(report.findings, report.pause_seconds, options.tolerance)
    and (if runs.any(run => can_be_true(run, options.tolerance)) {
      report.findings.any(finding => finding.verdict is :used(_))
    })
    and report.levels.all(level => uses_a_run_at(level.clients, report.findings))
}

// The bottleneck is read from the levels, so a used run measured it at the load that's given. Each
// resource that was passed over is listed once, in order of name, and no other is.
pub spec fn has_right_bottleneck(report: Report, used: [Run], options: Options) -> Bool {
  threshold = threshold_of(options.saturation)
  passed = report.passed_over
  is_bottleneck_of(report.bottleneck, report.levels, threshold, options.tolerance)
    and match report.bottleneck {
      :saturated(_, others) => others.all(other => is_saturated(other, options.saturation))
      :unsaturated(busiest) => was_measured(busiest.demand.resource, busiest.clients, used)
      :unmeasured => true
    }
    and are_passed_over(passed, report.levels, threshold, options.tolerance)
    and every i in 1..passed.size { passed[i - 1].demand.resource < passed[i].demand.resource }
}

// A collapse is reported whether or not there's a curve, and is never made up.
pub spec fn has_right_decline(report: Report, options: Options) -> Bool {
  fell = has_fallen(report.levels, options.tolerance)
  (report.decline is not none) == fell
    and (report.fall is not none) == fell
    and (if report.decline is some(found) { is_from_best_to_heaviest(found, report.levels) })
    and if report.fall is some(fall) { is_fall(fall, report.levels, options.tolerance) }
}

// The curve's costs are in range, and the peak is the one that it and the levels give.
pub spec fn has_right_peak(report: Report, options: Options) -> Bool {
  if report.fit is :fitted(curve, peak) {
    0.0 <= curve.contention <= 1.0
      and curve.coordination >= 0.0
      and is_peak_given(peak, curve, report.levels, report.decline, report.fall, options.tolerance)
  }
}

// The peak overshoots exactly when there's no decline, and it's beyond the tolerance of the cap.
pub spec fn has_right_cap(report: Report, options: Options) -> Bool {
  is_cap_of(report.cap, report.levels, options.tolerance)
    and report.peak_overshoots
      == (report.decline is none
        and report.fit is :fitted(_, peak)
        and report.cap is some(lowest)
        and promises_more(peak, (1.0 + options.tolerance) * lowest.ceiling))
}

// A goal gets the answer that the levels, their runs, the cap and the pause give, and there's none
// without one. The cap doesn't count after a fall.
pub spec fn has_right_answer(report: Report, used: [Run], options: Options) -> Bool {
  cap = if has_fallen(report.levels, options.tolerance) { none } else { report.cap }
  identical(report.goal, options.goal)
    and (report.answer is none) == (options.goal is none)
    and if options.goal is some(goal) and report.answer is some(found) {
      is_answer_of(found, goal, report.levels, used, cap, report.pause_seconds, options.tolerance)
    }
}
