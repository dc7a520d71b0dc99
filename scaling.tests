import ./src/samples { failing, lawful, pausing, steady, steady_with_pause, steep_fall, using }

test "each run gets a verdict, in order" {
  runs = [steady(8, 400.0), Run { ..steady(4, 300.0), clients: 0 }, steady(1, 100.0)]
  findings = examine(runs).findings
  expect findings.map(finding => finding.run) == runs
  expect findings.map(finding => finding.verdict)
    == [:used([]), :excluded([:bad_number(:clients)]), :used([])]
}

test "the caller chooses the tolerance" {
  runs = [Run { ..steady(100, 400.0), clients: 110 }]
  expect examine(runs).findings[0].verdict is :excluded(_)
  expect examine(runs, Options { tolerance: 0.1 }).findings[0].verdict is :used(_)
}

test "a run that pauses differently is excluded, unless the test was paced" {
  runs = [pausing(2.0), pausing(0.0), pausing(2.0)]
  expect examine(runs).findings.map(finding => finding.verdict)
    == [:used([]), :excluded([:pause_differs(2.0)]), :used([])]
  paced = examine(runs, Options { allows_mixed_pauses: true })
  expect paced.findings.all(finding => finding.verdict is :used(_))
}

test "with mixed pauses, runs with one client count are one level, and otherwise the shorter wins" {
  runs = [steady(10, 100.0), steady_with_pause(10, 10.0, 0.9)]
  mixed = examine(runs, Options { allows_mixed_pauses: true })
  expect mixed.levels.map(
    level => (level.run_count, level.useful_throughput, level.response_seconds)
  ) == [(2, 55.0, 0.1)]
  expect mixed.pause_seconds is none
  expect "{examine(runs)}".lines()[1]
    == "  Excluded: run 2 (10 clients): its pause isn't the prevailing 0 s, so its load isn't comparable"
}

test "inconsistent runs have no vote on the pause" {
  wrong = Run { ..pausing(0.0), clients: 99 }
  expect examine([wrong, wrong, pausing(2.0)]).pause_seconds == 2.0
}

test "an excluded run is in no level" {
  wrong = Run { ..steady(8, 900.0), response_seconds: 1.0 }
  levels = examine([steady(8, 400.0), wrong, Run { ..wrong, clients: 16 }]).levels
  expect levels.map(level => (level.clients, level.useful_throughput)) == [(8, 400.0)]
}

test "the caller chooses what counts as saturated" {
  runs = [using(steady(8, 400.0), [("cpu", 0.85)])]
  expect examine(runs).bottleneck is :unsaturated(_)
  expect examine(runs, Options { saturation: 0.8 }).bottleneck is :saturated(_, [])
}

test "repeating two loads doesn't make three" {
  expect examine([]).fit == :too_few_loads(0)
  expect examine([steady(1, 100.0), steady(4, 300.0), steady(4, 310.0), steady(1, 99.0)]).fit
    == :too_few_loads(2)
}

test "nor does a load that was excluded, or at which everything failed" {
  third = each(Run { ..steady(8, 400.0), pause_seconds: 1.0 }, failing(steady(8, 400.0), 400.0))
  expect examine([steady(1, 100.0), steady(4, 300.0), third]).fit == :too_few_loads(2)
}

test "an excluded run doesn't widen the measured range" {
  runs = lawful([1, 4, 16, 128], 100.0, 0.04, 0.0006)
  expect examine(runs).fit is :fitted(_, :unconfirmed(point)) and point.clients.is_near(40.0, 1e-6)
  spoiled = runs[..3] + [Run { ..runs[3], response_seconds: 9.0 }]
  expect examine(spoiled).fit is :fitted(_, :extrapolated(point))
    and point.clients.is_near(40.0, 1e-6)
}

test "fast failures don't hide a peak" {
  // The server sheds load, so its total throughput keeps rising.
  runs = lawful([1, 4, 16, 64, 128], 100.0, 0.04, 0.0006).map(run => {
    total = 100.0 * F64(run.clients)
    failing(steady(run.clients, total), total - run.requests_per_second)
  })

  expect examine(runs).fit is :fitted(_, :unconfirmed(point)) and point.clients.is_near(40.0, 1e-6)

  // Those loads are too widely spaced to confirm it, and one more run does.
  expect examine(runs + lawful([32], 100.0, 0.04, 0.0006)).fit is :fitted(_, :confirmed(point))
    and point.clients.is_near(40.0, 1e-6)
}

test "a collapse is reported even with no curve" {
  steep = examine(steep_fall())
  expect steep.fit is :too_steep and steep.decline?.best.clients == 100
  dead = examine([steady(8, 400.0), failing(steady(16, 9000.0), 9000.0)])
  expect dead.decline?.heaviest.useful_throughput == 0.0
}

test "a run that's off the curve is suspect, but still used" {
  runs = lawful([1, 2, 4, 8, 16, 32, 64], 100.0, 0.04, 0.0006)
  report = examine(runs + [steady(12, 600.0)])
  expect report.findings[7].verdict is :used([:off_curve(_)]) and report.levels.size == 8

  // Being used, it pulls the curve down, which leaves the run at 16 clients 6% above it.
  suspect = report.findings.filter(finding => finding.verdict is not :used([]))
  expect suspect.map(finding => finding.run.clients) == [16, 12]
}
