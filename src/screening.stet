// Gives each run its verdict: it's used, perhaps with doubts, or it's excluded by name.

import ./audit { Inconsistency, Tolerance }
import ./curve { Curve }
import ./doubts { Doubt }
import ./pauses
import ./rules {
  accounts_for_each, has_distinct_resources, has_possible_failures, has_possible_utilizations,
  gives_only_true_reasons, is_pause_of, is_sound_hang, is_true_in_report, is_usable, usable_runs,
  uses_a_run_at, uses_each_sound_hang, uses_just_the_usable,
}
import ./run { Run }

// A run that's used may have no doubts, but one that's excluded always has an inconsistency.
pub type Verdict = used(List<Doubt>) | excluded(List<Inconsistency>)

pub data Finding { run: Run, verdict: Verdict }

// The findings have no doubts yet, since one of those needs the curve of the runs that are used.
pub data Screening { pause_seconds: F64?, findings: List<Finding>, used: List<Run> }

pub fn of(runs: [Run], allows_mixed_pauses: Bool, tolerance: Tolerance) -> Screening {
  claim is_pause_of(result.pause_seconds, runs, allows_mixed_pauses, tolerance)
  claim accounts_for_each(result.findings, runs)
  claim uses_just_the_usable(result.findings, result.pause_seconds, tolerance)
  claim gives_only_true_reasons(result.findings, result.pause_seconds, tolerance)
  claim identical(result.used, usable_runs(runs, result.pause_seconds, tolerance))
  claim uses_each_sound_hang(result.findings, tolerance)
  claim every run in result.used { uses_a_run_at(run.clients, result.findings) }

  // This is as much of being consistent as the later stages rely on.
  claim every run in result.used {
    run.clients >= 1
      and has_possible_failures(run)
      and has_possible_utilizations(run)
      and has_distinct_resources(run)
  }

  pause_seconds = pauses.required(runs, allows_mixed_pauses, tolerance)
  findings = runs.map(run => Finding { run, verdict: verdict_on(run, pause_seconds, tolerance) })
  used =
    findings.filter_map(finding => if finding.verdict is :used(_) { finding.run } else { none })
  Screening { pause_seconds, findings, used }
}

fn verdict_on(run: Run, pause_seconds: F64?, tolerance: Tolerance) -> Verdict {
  claim (result is :used(_)) == is_usable(run, pause_seconds, tolerance)
  claim if is_sound_hang(run, tolerance) { result is :used(_) }
  claim if result is :excluded(reasons) {
    reasons.size > 0
      and reasons.all(reason => is_true_in_report(reason, run, pause_seconds, tolerance))
  }

  found = audit.inconsistencies(run, tolerance)
  if not found.is_empty() { return :excluded(found) }
  if pause_seconds is some(pause) and not pauses.fits(run, pause, tolerance) {
    return :excluded([:pause_differs(pause)])
  }

  :used([])
}

// Adds the doubts about each run that's used.
pub fn with_doubts(
  take findings: List<Finding>,
  curve: Curve?,
  tolerance: Tolerance,
) -> List<Finding> {
  claim result.size == (old findings).size
  claim every i, before in old findings {
    identical(result[i].run, before.run)
      and if before.verdict is :used(_) {
        result[i].verdict is :used(_)
      } else {
        identical(result[i].verdict, before.verdict)
      }
  }

  claim every load: Int {
    if uses_a_run_at(load, old findings) { uses_a_run_at(load, result) }
  }

  for edit finding in findings {
    if finding.verdict is :used(_) {
      finding.verdict = :used(doubts.about(finding.run, curve, tolerance))
    }
  }

  findings
}
