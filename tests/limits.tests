// Shows the limits that README.md gives. These answers can mislead, and they're what the rules say.

import scaling { Run, examine }

import ../src/samples { failing, hung, steady, steady_with_pause, using, within }

test "a test that starts in saturation can get a peak that its pause rules out" {
  runs = [(200, 100.0), (400, 99.0), (800, 98.0)].map(
    ((clients, rate)) => steady_with_pause(clients, rate, 1.0)
  )
  expect examine(runs).headline()
    == "runs: 3 used, 0 excluded; peak: 101/s at a load of 1 (extrapolation); limit: not found"
}

test "a bound leaves out the clients that wait for failures" {
  run = Run { ..failing(steady(32, 100.0), 1.0), response_seconds: 0.02, failure_seconds: 30.0 }
  report = examine([using(run, [("db", 0.1)])], within(0.05))
  expect report.headline()
    == "runs: 1 used, 0 excluded; peak: unknown; capacity: 49 clients (extrapolation); limit: not found"
}

test "a long pause leaves the response time all but unchecked" {
  (scale, capacity) = each((1.0, "625 clients"), (0.001, "1,000 clients (at least)"))
  runs = [(100, 9.9, 0.1), (500, 49.0, 0.2), (1000, 96.2, 0.4)].map(
    ((clients, rate, seconds)) => Run {
      ..steady_with_pause(clients, rate, 10.0),
      response_seconds: scale * seconds,
    }
  )

  report = examine(runs, within(0.25))
  expect report.findings.all(finding => finding.verdict == :used([]))
  expect report.headline().contains("; capacity: {capacity}; ")
}

test "an idle cpu in a hang hides one that was full in a repeat" {
  report = examine([using(steady(32, 1975.0), [("cpu", 0.99)]), using(hung(32), [("cpu", 0.0)])])
  expect report.headline().ends_with("; limit: not found")
  expect "{report}".lines()
    .has("Limiting resource: none of those measured. The closest was cpu, 49.5% busy at 32 clients")
}
