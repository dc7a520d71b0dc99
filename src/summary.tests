import ../scaling { Run, Usage, examine }
import ./samples { failing, hung, lawful, pausing, steady, steep_fall, using }

fn says(runs: [Run], line: Str) -> Bool { of(examine(runs)).lines().has(line) }

expect of(examine([])) == """
  Runs: 0 used, 0 excluded

  Limiting resource: unknown, since no run that was used measured any

  No curve: it needs successes at 3 distinct loads, and has 0
  """

test "the text labels an extrapolated peak, and a curve with no loads to spare" {
  runs = lawful([1, 4, 16], 100.0, 0.04, 0.0006)
  expect says(
    runs,
    "Peak (extrapolation): about 1144/s at a load of 40. That's outside the measured range.",
  )
  expect says(
    runs,
    "  It has as many parameters as loads, so a close fit is no evidence that it's right.",
  )
}

test "the text says when there's no peak to rely on" {
  expect says(
    lawful([1, 4, 16, 41], 100.0, 0.04, 0.0006),
    "Peak (unconfirmed): about 1144/s at a load of 40. The measurements don't bear it out.",
  )
  expect says(
    lawful([1, 4, 16], 100.0, 0.04, 0.0),
    "Peak: none, since the curve shows no cost of coordination",
  )
  expect says(
    steep_fall(),
    "No curve: throughput falls too steeply to fit one, so add runs at lighter loads",
  )
}

test "the text tells a saturated resource from the busiest one" {
  expect says(
    [using(steady(1, 10.0), [("cpu", 0.4)])],
    "Limiting resource: none of those measured. The closest was cpu, 40% busy at 1 client",
  )
  expect says(
    [using(steady(2, 10.0), [("cpu", 0.91), ("disk", 1.0)])],
    "  Also saturated: cpu, 91% busy",
  )
}

test "a reading that isn't saturated may print as the threshold" {
  expect says(
    [using(steady(8, 700.0), [("cpu", 0.8996)])],
    "Limiting resource: none of those measured. The closest was cpu, 90% busy at 8 clients",
  )
}

test "each excluded run is listed with its wrong number" {
  run = steady(8, 100.0)
  report = examine([
    failing(run, 120.0),
    Run { ..run, clients: 0 },
    Run { ..run, resources: [Usage { resource: "pool", utilization: 0.5, capacity: 0.0 }] },
    Run { ..run, requests_per_second: -1.0 },
    failing(run, -1.0),
    Run { ..run, response_seconds: -1.0 },
  ])

  expect of(report).cut_text("\n\n").0 == """
    Runs: 0 used, 6 excluded
      Excluded: run 1 (8 clients): more requests failed than finished
      Excluded: run 2 (0 clients): clients is out of range
      Excluded: run 3 (8 clients): the capacity of pool is out of range
      Excluded: run 4 (8 clients): requests_per_second is out of range
      Excluded: run 5 (8 clients): failures_per_second is out of range
      Excluded: run 6 (8 clients): response_seconds is out of range
    """
}

test "a suspect run is named, and its name can't forge a line" {
  run = Run { ..using(pausing(9.0), [("cpu", 1.0)]), name: "a\nPeak", response_seconds: 0.8 }
  expect says(
    [run],
    "  Suspect, but used: a\u{fffd}Peak (10 clients): the demand on cpu is longer than the response time; look for background work",
  )
}

test "a load with no successes has no demand per success" {
  expect says(
    [using(failing(steady(1, 10.0), 10.0), [("cpu", 0.4)])],
    "      1     1         0    100 ms    100%  cpu        40%        40 ms            -",
  )
}

test "the table has response times and failed shares even with no resources" {
  runs = [failing(steady(8, 700.0), 0.07), hung(64)]
  expect says(runs, "Clients  Runs  Useful/s  Response  Failed")
  expect says(runs, "      8     1       700   11.4 ms   0.01%")
  expect says(runs, "     64     1         0         -       -")
}
