import ./src/samples { steady }

test "each run gets a verdict, in order" {
  runs = [steady(8, 400.0), Run { ..steady(4, 300.0), clients: 0 }, steady(1, 100.0)]
  findings = examine(runs).findings
  expect findings.map(finding => finding.run) == runs
  expect findings.map(finding => finding.verdict)
    == [:used, :excluded([:bad_number(:clients)]), :used]
}

test "the caller chooses the tolerance" {
  runs = [Run { ..steady(100, 400.0), clients: 110 }]
  expect examine(runs).findings[0].verdict is :excluded(_)
  expect examine(runs, Options { tolerance: 0.1 }).findings[0].verdict is :used
}
