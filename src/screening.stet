// Gives each run its verdict: it's used, perhaps with doubts, or it's excluded by name.

import ./audit { Inconsistency, Tolerance }
import ./curve { Curve }
import ./doubts { Doubt }
import ./pauses
import ./rules {
  accounts_for_each, has_distinct_resources, has_possible_failures, has_possible_utilizations,
  gives_only_true_reasons, is_pause_of, are_reasons_for_each, are_reasons_to_exclude, usable_runs,
  uses_a_run_at, uses_each_sound_hang, uses_just_the_usable,
}
import ./run { Run }

// A run that's used may have no doubts, but one that's excluded always has an inconsistency.
pub type Verdict = used(List<Doubt>) | excluded(List<Inconsistency>)

pub data Finding { run: Run, verdict: Verdict }

// Each run's reasons to be excluded, in order, and the runs that have none. The findings come
// later, since a doubt needs the curve, and their copies of the runs would take memory until then.
pub data Screening { pause_seconds: F64?, reasons: List<List<Inconsistency>>, used: List<Run> }

pub fn of(runs: [Run], allows_mixed_pauses: Bool, tolerance: Tolerance) -> Screening {
  claim is_pause_of(result.pause_seconds, runs, allows_mixed_pauses, tolerance)
  claim are_reasons_for_each(result.reasons, runs, result.pause_seconds, tolerance)
  claim identical(result.used, usable_runs(runs, result.pause_seconds, tolerance))

  // This is as much of being consistent as the later stages rely on.
  claim every run in result.used {
    run.clients >= 1
      and has_possible_failures(run)
      and has_possible_utilizations(run)
      and has_distinct_resources(run)
  }

  pause_seconds = pauses.required(runs, allows_mixed_pauses, tolerance)
  reasons = runs.map(run => reasons_to_exclude(run, pause_seconds, tolerance))
  var used = List<Run>()
  for at, run in runs {
    if reasons[at].is_empty() { used.push(run) }
  }

  Screening { pause_seconds, reasons, used }
}

fn reasons_to_exclude(run: Run, pause_seconds: F64?, tolerance: Tolerance) -> List<Inconsistency> {
  claim are_reasons_to_exclude(result, run, pause_seconds, tolerance)

  found = audit.inconsistencies(run, tolerance)
  if found.is_empty() and pause_seconds is some(pause) and not pauses.fits(run, pause, tolerance) {
    return [:pause_differs(pause)]
  }

  found
}

// Returns a finding for each run, given its reasons to be excluded at the report's pause.
pub fn findings(
  runs: [Run],
  take reasons: List<List<Inconsistency>>,
  _pause_seconds: F64?,
  curve: Curve?,
  tolerance: Tolerance,
) -> List<Finding> {
  proved require are_reasons_for_each(reasons, runs, _pause_seconds, tolerance)

  claim accounts_for_each(result, runs)
  claim uses_just_the_usable(result, _pause_seconds, tolerance)
  claim uses_each_sound_hang(result, tolerance)
  claim gives_only_true_reasons(result, _pause_seconds, tolerance)
  claim every run in usable_runs(runs, _pause_seconds, tolerance) {
    uses_a_run_at(run.clients, result)
  }

  var found = List<Finding>()
  found.reserve(runs.size)
  for at, against in take reasons {
    run = runs[at]
    verdict: Verdict = if against.is_empty() {
      :used(doubts.about(run, curve, tolerance))
    } else {
      :excluded(against)
    }

    found.push(Finding { run, verdict })
  }

  found
}
