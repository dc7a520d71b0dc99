// Tries the cap, and peaks that promise more than it allows.

import scaling { Cap, Options, Run, examine }

import ../src/samples { hung, lawful, plateau, short_ramp, steady, using }

test "a peak that the database doesn't allow overshoots, though nothing is saturated" {
  report = examine(short_ramp())
  expect report.cap == Cap { resource: "db", ceiling: 100.277777778 }
  expect report.bottleneck is :unsaturated(_) and report.peak_overshoots
  expect "{report}".lines().last_items(2) == [
    "Peak (extrapolation): about 237/s at a load of 480. That's outside the measured range.",
    "  That's more than the 100/s that db allows, so distrust this peak and the curve's coordination.",
  ]
}

test "with no resources, there's no cap to overshoot" {
  report = examine(short_ramp().map(run => using(run, [])))
  expect report.cap is none and not report.peak_overshoots and not "{report}".contains("distrust")
  expect report.fit == examine(short_ramp()).fit
}

test "a peak overshoots a resource that the heaviest load didn't measure" {
  runs = short_ramp()[..3] + [using(short_ramp()[3], [])]
  expect examine(runs).cap?.resource == "db" and examine(runs).peak_overshoots
}

test "a peak has to exceed the cap by more than the tolerance" {
  runs = plateau()
  report = examine(runs)
  expect "{report}".contains("about 102/s") and not report.peak_overshoots
  expect examine(runs, Options { tolerance: 0.01 }).peak_overshoots
}

test "no peak overshoots if there's a decline" {
  report = examine([
    steady(1, 100.0),
    steady(8, 609.0),
    steady(32, 1129.0),
    using(steady(128, 810.0), [("cpu", 0.99)]),
  ])

  expect "{report}".contains("about 1145/s") and report.cap?.ceiling == 818.181818182
  expect not report.peak_overshoots
}

test "nothing overshoots if there's no peak" {
  runs = each(lawful([1, 4, 16], 100.0, 0.04, 0.0), lawful([1, 4], 100.0, 0.04, 0.0006))
  report = examine(runs.map(run => using(run, [("cpu", 1.0)])))
  expect report.cap is not none and not report.peak_overshoots
}

test "the cap is the first by name in a tie, and never an idle resource" {
  run = using(steady(8, 100.0), [("db", 0.5), ("bus", 0.0), ("cache", 0.5), ("api", 0.25)])
  expect examine([run]).cap == Cap { resource: "cache", ceiling: 200.0 }
}

test "a ceiling is taken at its resource's heaviest load, and only there" {
  light = using(steady(8, 100.0), [("db", 0.5)])
  expect examine([light, using(steady(16, 100.0), [("db", 0.25)])]).cap?.ceiling == 400.0
  expect examine([light, using(steady(16, 100.0), [("db", 0.0)])]).cap is none
  expect examine([light, using(steady(16, 100.0), [("net", 0.5)])]).cap?.resource == "db"
  expect examine([light, using(steady(16, 100.0), [("bus", 0.5)])]).cap?.resource == "bus"
}

test "it's left out if any heavier load exceeded it by more than the tolerance" {
  light = using(steady(8, 100.0), [("db", 0.5)])
  expect examine([light, steady(16, 209.0)]).cap?.ceiling == 200.0
  expect examine([light, steady(16, 211.0), steady(32, 200.0)]).cap is none
  expect examine([light, steady(16, 211.0)], Options { tolerance: 0.1 }).cap?.ceiling == 200.0
}

test "the cap comes from the heaviest load that was used, if that outdid the rest" {
  light = using(steady(8, 100.0), [("db", 1.0)])
  heavy = using(steady(16, 150.0), [("cpu", 0.5)])
  expect examine([heavy, light]).cap == Cap { resource: "cpu", ceiling: 300.0 }
  expect examine([light, Run { ..heavy, response_seconds: 9.0 }]).cap?.ceiling == 100.0
  expect examine([light, using(hung(16), [("cpu", 0.5)])]).cap?.ceiling == 0.0
  expect examine([light, using(heavy, [("cpu", 0.0)])]).cap is none
  expect examine([light, using(heavy, [])]).cap is none
  expect examine([]).cap is none
}

test "the cap can be below its own load's throughput, if a repeat didn't measure the resource" {
  report = examine([using(steady(8, 100.0), [("db", 1.0)]), steady(8, 900.0)])
  expect report.levels.map(level => level.useful_throughput) == [500.0]
  expect report.cap == Cap { resource: "db", ceiling: 100.0 }
  expect report.bottleneck is :saturated(busiest, []) and busiest.demand.resource == "db"
  expect report.passed_over == []
}

test "the cap's name can't forge a line" {
  report = examine(short_ramp().map(run => using(run, [("db\nPeak", 0.72)])))
  expect "{report}".contains("the 100/s that db\u{fffd}Peak allows")
}

// A resource may be idle at a load, or go unmeasured there.
type RateInHundreds = Int where 1 <= it <= 6
type Quarters = Int where 0 <= it <= 4
data SparseReadings { rate: RateInHundreds, cpu: Quarters?, db: Quarters? }

fn SparseReadings.run(self, clients: Int) -> Run {
  readings =
    [("cpu", @cpu), ("db", @db)].filter_map(((name, busy)) => ("{name}", F64(try busy) / 4.0))
  using(steady(clients, 100.0 * F64(@rate)), readings)
}

test "a heavier run that shows nothing new never lifts the cap" (samples: [SparseReadings; 4]) {
  runs = List.filled_by(samples.size, i => samples[i].run(i + 1))
  cap = examine(runs).cap else return
  readings = each<List<(Text, F64)>>([], [("net", 0.0)], [("net", 0.01)])
  heavier = using(steady(8, runs[3].requests_per_second), readings)
  expect examine(runs + [heavier]).cap == cap
}
