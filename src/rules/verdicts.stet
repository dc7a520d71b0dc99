// The verdict that each run gets.

part of rules

// Says whether each run has a finding, in order, and each that's excluded has a reason.
pub spec fn accounts_for_each(findings: [Finding], runs: [Run]) -> Bool {
  findings.size == runs.size and every i, finding in findings {
    identical(finding.run, runs[i])
      and if finding.verdict is :excluded(reasons) { reasons.size > 0 }
  }
}

pub spec fn uses_just_the_usable(findings: [Finding], pause_seconds: F64?, tolerance: F64) -> Bool {
  every finding in findings {
    (finding.verdict is :used(_)) == is_usable(finding.run, pause_seconds, tolerance)
  }
}

pub spec fn uses_a_run_at(load: Int, findings: [Finding]) -> Bool {
  any finding in findings { finding.verdict is :used(_) and finding.run.clients == load }
}

pub spec fn uses_each_sound_hang(findings: [Finding], tolerance: F64) -> Bool {
  every finding in findings {
    if is_sound_hang(finding.run, tolerance) { finding.verdict is :used(_) }
  }
}

pub spec fn gives_only_true_reasons(
  findings: [Finding],
  pause_seconds: F64?,
  tolerance: F64,
) -> Bool {
  every finding in findings {
    if finding.verdict is :excluded(reasons) {
      reasons.all(reason => is_true_in_report(reason, finding.run, pause_seconds, tolerance))
    }
  }
}

// These two carry what the screening proved of each run to where the findings are made.
pub spec fn are_reasons_for_each(
  reasons: [List<Inconsistency>],
  runs: [Run],
  pause_seconds: F64?,
  tolerance: F64,
) -> Bool {
  reasons.size == runs.size and every i, run in runs {
    are_reasons_to_exclude(reasons[i], run, pause_seconds, tolerance)
  }
}

pub spec fn are_reasons_to_exclude(
  reasons: [Inconsistency],
  run: Run,
  pause_seconds: F64?,
  tolerance: F64,
) -> Bool {
  (reasons.size == 0) == is_usable(run, pause_seconds, tolerance)
    and (if is_sound_hang(run, tolerance) { reasons.size == 0 })
    and reasons.all(reason => is_true_in_report(reason, run, pause_seconds, tolerance))
}

// Says whether a reason for excluding a run is true, in a report that holds runs to this pause.
pub spec fn is_true_in_report(
  reason: Inconsistency,
  run: Run,
  pause_seconds: F64?,
  tolerance: F64,
) -> Bool {
  if reason is :pause_differs(quoted) {
    identical(pause_seconds, quoted) and not is_comparable(run, pause_seconds, tolerance)
  } else {
    is_true_of(reason, run, tolerance)
  }
}
