// Tries measurements that tie, or that come to just the saturation threshold. Monitors write short
// decimals, so that's common, and floating point's errors mustn't decide what's concluded.

import scaling { Options, Run, examine }

import ../src/samples { failing, steady, using }

fn limit(runs: [Run]) -> (Text, Int)? {
  :saturated(busiest, _) = examine(runs).bottleneck else return none
  (busiest.demand.resource, busiest.clients)
}

fn with_cpu(readings: [F64]) -> List<Run> {
  readings.map(cpu => using(steady(8, 700.0), [("cpu", cpu)]))
}

test "repeats that average 90% are saturated, so a later symptom isn't blamed" {
  readings = each<List<F64>>([0.85, 0.95], List.filled(21, 0.9))
  later = using(steady(64, 760.0), [("cpu", 0.97), ("pool", 1.0)])
  expect limit(with_cpu(readings) + [later]) == ("cpu", 8)
}

test "the order of the repeats doesn't decide whether they're saturated" {
  readings = each([0.84, 0.89, 0.97], [0.97, 0.89, 0.84])
  expect limit(with_cpu(readings)) == ("cpu", 8)
}

test "a mean that's really below the threshold isn't saturated" {
  expect limit(with_cpu([0.85, each(0.94, 0.9499999999)])) is none
}

test "repeating a reading doesn't lose it a tie between resources" {
  expect limit(with_cpu([0.95, 0.95, 0.95]) + [using(steady(8, 700.0), [("disk", 0.95)])])
    == ("cpu", 8)
}

test "repeating a load doesn't lose it a tie for the best" {
  runs = List.filled(7, steady(16, 999.9)) + [steady(32, 999.9), steady(64, 10.0)]
  expect examine(runs).decline?.best.clients == 16
}

test "a rate limiter's best load is the lightest that reaches its limit" {
  runs = [
    steady(1, 100.0),
    failing(steady(16, 1302.6), 302.6),
    failing(steady(32, 2214.3), 1214.3),
    failing(steady(33, 10.0), 10.0),
  ]

  expect examine(runs).decline?.best.clients == 16
}

// These few readings often tie, and often average 90%. Whole numbers say what's right.
type FewDoublings = Int where 0 <= it <= 2
type Notch = Int where 0 <= it <= 4
data NearTie { doublings: FewDoublings, successes: Notch, failures: u16, cpu: Notch, disk: Notch }

fn NearTie.clients(self) -> Int { 1 << @doublings }

fn NearTie.successes_in_tenths(self) -> Int { 9997 + @successes }

fn NearTie.percent(self, resource: Str) -> Int {
  82 + 4 * if resource == "cpu" { @cpu } else { @disk }
}

fn NearTie.run(self) -> Run {
  requests = F64(@successes_in_tenths() + @failures) / 10.0
  using(failing(steady(@clients(), requests), F64(@failures) / 10.0), [
    ("disk", F64(@percent("disk")) / 100.0),
    ("cpu", F64(@percent("cpu")) / 100.0),
  ])
}

// Equal fractions give the same float, since there's only the one division.
fn mean_at(clients: Int, samples: [NearTie], reading: fn(NearTie) -> Int) -> F64? {
  repeats = samples.filter(sample => sample.clients() == clients)
  if repeats.is_empty() { return none }
  F64(repeats.sum(sample => reading(sample))) / F64(repeats.size)
}

test "the bottleneck is the one that exact arithmetic gives" (samples: List<NearTie>) {
  // These are in the order that settles a tie.
  var means = List<(Int, Text, F64)>()
  for clients in [1, 2, 4] {
    for resource in ["cpu", "disk"] {
      mean = mean_at(clients, samples, sample => sample.percent(resource)) else continue
      means.push((clients, resource, mean))
    }
  }

  first_full = means.first_where(mean => mean.2 >= 90.0)
  rivals = means.filter(mean => first_full is none or first_full?.0 == mean.0)
  (clients, resource, _) = rivals.max_by(mean => mean.2) else return

  found = examine(samples.map(sample => sample.run())).bottleneck
  expect (found is :saturated(_, _)) == (first_full is not none)
  expect found is :saturated(busiest, _) | :unsaturated(busiest)
    and busiest.clients == clients
    and busiest.demand.resource == resource
  if found is :saturated(_, others) {
    expect others.size == rivals.count(mean => mean.2 >= 90.0) - 1
  }
}

test "the best load is the one that exact arithmetic gives" (samples: List<NearTie>) {
  best = [1, 2, 4].max_by(
    clients => mean_at(clients, samples, sample => sample.successes_in_tenths()) else 0.0
  )
  report = examine(samples.map(sample => sample.run()) + [steady(8, 10.0)])
  expect report.decline?.best.clients == if samples.is_empty() { none } else { best }
}

type Repeats = Int where 1 <= it <= 5000
type Places = Int where 1 <= it <= 1000

test "a resource that always reads just the threshold is saturated" (
  places: Places,
  count: Repeats,
) {
  // This is a pool with one place free, and its fraction needn't be a short decimal.
  saturation = F64(places) / F64(places + 1)
  report = examine(with_cpu(List.filled(count, saturation)), Options { saturation })
  expect report.bottleneck is :saturated(_, _)
}
