import ./src/samples { pausing, steady, using }

test "each run gets a verdict, in order" {
  runs = [steady(8, 400.0), Run { ..steady(4, 300.0), clients: 0 }, steady(1, 100.0)]
  findings = examine(runs).findings
  expect findings.map(finding => finding.run) == runs
  expect findings.map(finding => finding.verdict)
    == [:used, :excluded([:bad_number(:clients)]), :used]
}

test "the caller chooses the tolerance" {
  runs = [Run { ..steady(100, 400.0), clients: 110 }]
  expect examine(runs).findings[0].verdict is :excluded(_)
  expect examine(runs, Options { tolerance: 0.1 }).findings[0].verdict is :used
}

test "a run that pauses differently is excluded, unless the test was paced" {
  runs = [pausing(2.0), pausing(0.0), pausing(2.0)]
  expect examine(runs).findings.map(finding => finding.verdict)
    == [:used, :excluded([:pause_differs(2.0)]), :used]
  paced = examine(runs, Options { allows_mixed_pauses: true })
  expect paced.findings.all(finding => finding.verdict is :used)
}

test "inconsistent runs have no vote on the pause" {
  wrong = Run { ..pausing(0.0), clients: 99 }
  expect examine([wrong, wrong, pausing(2.0)]).pause_seconds == 2.0
}

test "an excluded run is in no level" {
  wrong = Run { ..steady(8, 900.0), response_seconds: 1.0 }
  levels = examine([steady(8, 400.0), wrong, Run { ..wrong, clients: 16 }]).levels
  expect levels.map(level => (level.clients, level.useful_throughput)) == [(8, 400.0)]
}

test "the caller chooses what counts as saturated" {
  runs = [using(steady(8, 400.0), [("cpu", 0.85)])]
  expect examine(runs).bottleneck is :unsaturated(_)
  expect examine(runs, Options { saturation: 0.8 }).bottleneck is :saturated(_, [])
}
