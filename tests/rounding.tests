// Tries measurements that tie, or that come to just the saturation threshold. Monitors write short
// decimals, so that's common, and floating point's errors mustn't decide what's concluded.

import scaling { Run, examine }

import ../src/samples { failing, steady, using }

fn limit(runs: [Run]) -> (Text, Int)? {
  :saturated(busiest, _) = examine(runs).bottleneck else return none
  (busiest.demand.resource, busiest.clients)
}

fn with_cpu(readings: [F64]) -> List<Run> {
  readings.map(cpu => using(steady(8, 700.0), [("cpu", cpu)]))
}

test "repeats that average 90% are saturated, so a later symptom isn't blamed" {
  readings = each<List<F64>>([0.85, 0.95], List.filled(21, 0.9))
  later = using(steady(64, 760.0), [("cpu", 0.97), ("pool", 1.0)])
  expect limit(with_cpu(readings) + [later]) == ("cpu", 8)
}

test "the order of the repeats doesn't decide whether they're saturated" {
  readings = each([0.84, 0.89, 0.97], [0.97, 0.89, 0.84])
  expect limit(with_cpu(readings)) == ("cpu", 8)
}

test "repeating a reading doesn't lose it a tie between resources" {
  expect limit(with_cpu([0.95, 0.95, 0.95]) + [using(steady(8, 700.0), [("disk", 0.95)])])
    == ("cpu", 8)
}

test "repeating a load doesn't lose it a tie for the best" {
  runs = List.filled(7, steady(16, 999.9)) + [steady(32, 999.9), steady(64, 10.0)]
  expect examine(runs).decline?.best.clients == 16
}

test "a rate limiter's best load is the lightest that reaches its limit" {
  runs = [
    steady(1, 100.0),
    failing(steady(16, 1302.6), 302.6),
    failing(steady(32, 2214.3), 1214.3),
    failing(steady(33, 10.0), 10.0),
  ]

  expect examine(runs).decline?.best.clients == 16
}
