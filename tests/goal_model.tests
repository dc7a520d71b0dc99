// Tries goals on drawn runs, against a model that judges the runs without the report's levels.

import scaling { Goal, Miss, Options, Reason, Report, Run, examine }

import ./sketches { Sketch, any_goal, used_runs }

test "giving a goal changes nothing else in the report" (sketches: List<Sketch>) {
  runs = sketches.map(sketch => sketch.run())
  report = examine(runs, Options { goal: any_goal() })
  plain = examine(runs)
  expect "{report}".starts_with("{plain}\n\nGoal: ")

  // A finding's run may hold a NaN, which doesn't equal itself, so those are compared as text.
  expect "{report.findings}" == "{plain.findings}"
  expect Report { ..report, findings: [], goal: none, answer: none }
    == Report { ..plain, findings: [] }
}

fn is_slow_in_total(repeats: [Run], goal: Goal) -> Bool {
  seconds = repeats.sum(run => run.requests_per_second * run.response_seconds)
  seconds - goal.response_seconds * repeats.sum(run => run.requests_per_second) > 1e-6
}

// Judges each load from its runs and their totals, without the report's levels.
fn misses_of(runs: [Run], goal: Goal) -> List<Miss> {
  [1, 2, 4, 8, 16, 32].filter_map(clients => {
    repeats = runs.filter(run => run.clients == clients)
    requests = repeats.sum(run => run.requests_per_second)
    failures = repeats.sum(run => run.failures_per_second)

    finished = repeats.filter(run => run.requests_per_second > 0.0)
    slowest = finished.map(run => run.response_seconds).max() else 0.0
    worst = finished.map(run => run.failures_per_second / run.requests_per_second).max() else 0.0

    var reasons = List<Reason>()
    if is_slow_in_total(repeats, goal) or slowest > 1.05 * goal.response_seconds {
      reasons.push(:too_slow)
    }

    if failures - goal.failed_share * requests > 1e-9 or worst > 1.05 * goal.failed_share {
      reasons.push(:too_many_failed)
    }

    if repeats.any(run => run.requests_per_second == 0.0) { reasons.push(:hang) }
    if reasons.is_empty() { none } else { Miss { clients, reasons } }
  })
}

test "the answer stops short of the lightest load whose runs missed the goal" (
  sketches: List<Sketch>,
) {
  goal = any_goal()
  report = examine(sketches.map(sketch => sketch.run()), Options { goal })
  loads = used_runs(report).map(run => run.clients)
  first = misses_of(used_runs(report), goal).first()
  match try report.answer {
    :unknown => expect loads.is_empty()
    :none_met(missed) => expect missed == first and missed.clients == loads.min()
    :between(met, missed, estimate) => {
      expect missed == first and met == loads.filter(load => load < missed.clients).max()
      repeats = used_runs(report).filter(run => run.clients == missed.clients)
      expect (estimate is not none)
        == (missed.reasons == [:too_slow] and is_slow_in_total(repeats, goal))
      if estimate is some(count) { expect met <= count < missed.clients }
    }
    :all_met(heaviest, _) => expect first is none and heaviest == loads.max()
  }
}
