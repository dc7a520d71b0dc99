// Tries which runs have a say in the conclusions, and the doubts about those that do.

import scaling { Doubt, Options, Report, examine }

import ../src/samples { pausing }
import ./sketches { Sketch, used_runs }

fn agree(a: Report, b: Report) -> Bool {
  a.levels == b.levels
    and a.bottleneck == b.bottleneck
    and a.passed_over == b.passed_over
    and a.fit == b.fit
    and a.decline == b.decline
    and a.fall == b.fall
    and a.cap == b.cap
    and a.peak_overshoots == b.peak_overshoots
}

// The sketches' sums are exact, so their order can't even change the rounding.
test "the order of the runs doesn't matter" (sketches: List<Sketch>) {
  runs = sketches.map(sketch => sketch.run())
  expect agree(examine(runs), examine(runs.reversed()))
}

test "the conclusions are the same without the excluded runs" (sketches: List<Sketch>) {
  report = examine(sketches.map(sketch => sketch.run()))
  expect agree(report, examine(used_runs(report), Options { allows_mixed_pauses: true }))
}

// These pauses are close together, so a run often fits some of the others' and not the rest.
test "a run that's excluded for its pause doesn't sway which pause prevails" (steps: List<u8>) {
  report = examine(steps.map(step => pausing(F64(step % 16) / 50.0)))
  again = examine(used_runs(report))
  expect again.pause_seconds == report.pause_seconds and agree(report, again)
}

test "a used run has just the doubts that are true of it" (sketches: List<Sketch>) {
  tolerance = each(0.05, 0.3)
  runs = sketches.map(sketch => {
    var run = sketch.run()
    run.resources[0].capacity = 8.0
    run
  })

  report = examine(runs, Options { tolerance })
  for finding in report.findings {
    :used(doubts) = finding.verdict else continue
    run = finding.run
    var expected = List<Doubt>()
    busy = 8.0 * run.resources[0].utilization
    if run.requests_per_second == 0.0 {
      expected.push(:nothing_finished)
      if busy > (1.0 + tolerance) * F64(run.clients) {
        expected.push(:demand_exceeds_response("cpu"))
      }
    } else if busy / run.requests_per_second > (1.0 + tolerance) * run.response_seconds {
      expected.push(:demand_exceeds_response("cpu"))
    }

    if report.fit is :fitted(curve, _) {
      predicted = curve.throughput(F64(run.clients))
      error = run.requests_per_second - run.failures_per_second - predicted
      if error.abs() > tolerance * predicted { expected.push(:off_curve(predicted)) }
    }

    expect doubts == expected
  }
}
