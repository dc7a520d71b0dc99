// Tries which resource is named as the limit, above all when one reads as saturated, though the
// service went on to deliver more than it seemed to allow.

import scaling { Options, Reading, Run, examine }

import ../src/samples { failing, hung, steady, using }

// The printed report's section on the limiting resource.
fn section(runs: [Run]) -> Text {
  "{examine(runs)}".split_text("\n\n").first_where(part => part.starts_with("Limiting resource"))
    else panic("every report has one")
}

fn with_ssd(heaviest: F64) -> List<Run> {
  [
    using(steady(1, 100.0), [("ssd", 0.92), ("cpu", 0.05)]),
    using(steady(8, 700.0), [("ssd", 1.0), ("cpu", 0.35)]),
    using(steady(16, 1300.0), [("ssd", 1.0), ("cpu", 0.65)]),
    using(steady(32, 1900.0), [("ssd", heaviest), ("cpu", 0.95)]),
  ]
}

test "a resource that's passed over at one load can be the limit at a heavier one" {
  expect section(with_ssd(1.0)) == """
    Limiting resource: ssd, 100% busy at 32 clients
      At that demand it allows 1900 useful requests/s.
      Also saturated: cpu, 95% busy
      Passed over: ssd, 92% busy at 1 client, since a heavier load delivered more than its 109/s
    """
}

test "or it can give way to another" {
  expect section(with_ssd(0.94)) == """
    Limiting resource: cpu, 95% busy at 32 clients
      At that demand it allows 2000 useful requests/s.
      Also saturated: ssd, 94% busy
      Passed over: ssd, 92% busy at 1 client, since a heavier load delivered more than its 109/s
    """
}

fn with_db(heavier: F64) -> List<Run> {
  [using(steady(8, 900.0), [("db", 0.9)]), using(steady(16, heavier), [("db", 1.0)])]
}

test "a ceiling has to be exceeded by more than the tolerance" {
  expect section(with_db(1040.0)) == """
    Limiting resource: db, 90% busy at 8 clients
      At that demand it allows 1000 useful requests/s.
    """
  expect section(with_db(1060.0)) == """
    Limiting resource: db, 100% busy at 16 clients
      At that demand it allows 1060 useful requests/s.
      Passed over: db, 90% busy at 8 clients, since a heavier load delivered more than its 1000/s
    """
}

test "if no saturated reading is left, the closest is still the busiest of all" {
  runs = [
    using(failing(steady(2, 50.0), 50.0), [("cpu", 0.99)]),
    using(steady(8, 700.0), [("cpu", 0.2)]),
  ]

  expect section(runs) == """
    Limiting resource: none of those measured. The closest was cpu, 99% busy at 2 clients
      Passed over: cpu, 99% busy at 2 clients, since a heavier load delivered more than its 0/s
    """
}

test "what a lighter load delivered passes nothing over" {
  runs = [
    using(steady(8, 700.0), [("cpu", 0.5)]),
    using(steady(16, 1230.0), [("cpu", 0.8)]),
    using(steady(32, 600.0), [("cpu", 0.99)]),
  ]

  expect section(runs) == """
    Limiting resource: cpu, 99% busy at 32 clients
      At that demand it allows 606 useful requests/s.
    """
}

test "resources are listed in order of name, even from beyond the limit, and can't forge a line" {
  runs = [
    using(steady(1, 100.0), [("ssd", 0.92)]),
    using(steady(8, 1000.0), [("db", 1.0)]),
    using(steady(16, 500.0), [("bus\nPeak", 1.0)]),
    steady(32, 1000.0),
  ]

  expect section(runs) == """
    Limiting resource: db, 100% busy at 8 clients
      At that demand it allows 1000 useful requests/s.
      Passed over: bus\u{fffd}Peak, 100% busy at 16 clients, since a heavier load delivered more than its 500/s
      Passed over: ssd, 92% busy at 1 client, since a heavier load delivered more than its 109/s
    """
}

test "an excluded run and failed requests pass nothing over" {
  heavier = each(Run { ..steady(16, 5000.0), clients: 32 }, failing(steady(16, 5000.0), 4000.0))
  report = examine([using(steady(8, 900.0), [("db", 0.9)]), heavier])
  expect report.bottleneck is :saturated(_, []) and report.passed_over == []
}

test "of equally busy resources, the one at the lighter load is named, and then the first by name" {
  busy = each(0.5, 0.95)
  report = examine([
    using(steady(16, 105.0), [("bus", busy)]),
    using(steady(8, 100.0), [("pool", busy), ("cpu", busy), ("disk", busy)]),
  ])

  expect report.bottleneck is :saturated(named, _) | :unsaturated(named)
    and named.clients == 8
    and named.demand.resource == "cpu"
}

// These few values often tie, and often saturate. A resource may go unmeasured at a load. A rate
// is in hundreds, and zero is a hang.
type RateOrHang = Int where 0 <= it <= 6
type PercentIndex = Int where 0 <= it <= 3
data BusyReadings { rate: RateOrHang, steps: [PercentIndex?; 3] }

const resources: List<Text> = ["ssd", "cpu", "pool"]

fn BusyReadings.percent(self, resource: Str) -> Int? {
  at = try resources.find_where(name => name == resource)
  [50, 90, 95, 100][try @steps[at]]
}

// The load is the sample's position, from 1.
fn runs_of(samples: [BusyReadings]) -> List<Run> {
  List.filled_by(samples.size, i => {
    sample = samples[i]
    run = if sample.rate == 0 { hung(i + 1) } else { steady(i + 1, 100.0 * F64(sample.rate)) }
    using(run, resources.filter_map(name => (name, F64(try sample.percent(name)) / 100.0)))
  })
}

test "no resource that's named as a limit allows less than was delivered" (
  samples: [BusyReadings; 5],
) {
  tolerance = each(0.05, 0.3)
  runs = runs_of(samples)
  :saturated(busiest, others) = examine(runs, Options { tolerance }).bottleneck else return
  for demand in [busiest.demand] + others {
    ceiling = demand.ceiling else panic("a busy resource has a ceiling")
    for run in runs.filter(run => run.clients > busiest.clients) {
      expect run.useful_throughput() - ceiling <= tolerance * ceiling
    }
  }
}

data Seen { clients: Int, resource: Text, percent: Int }

fn seen(reading: Reading) -> Seen {
  percent = (100.0 * reading.demand.utilization).round().to_int() else panic("it's a number")
  Seen { clients: reading.clients, resource: reading.demand.resource, percent }
}

// A ceiling is the rate over the utilization, so whole numbers can say whether it was exceeded.
fn Seen.is_outdone(self, samples: [BusyReadings], tolerance_percent: Int) -> Bool {
  rate = samples[@clients - 1].rate
  samples[@clients..].any(heavier => heavier.rate * @percent > (100 + tolerance_percent) * rate)
}

test "the limit and the list are those that a plain search gives" (samples: [BusyReadings; 5]) {
  tolerance_percent = each(7, 31)  // No sample is on the very edge of these.
  report = examine(runs_of(samples), Options { tolerance: F64(tolerance_percent) / 100.0 })

  // These are in the order that settles a tie.
  var readings = List<Seen>()
  for i, sample in samples {
    for resource in resources.sorted() {
      percent = sample.percent(resource) else continue
      readings.push(Seen { clients: i + 1, resource, percent })
    }
  }

  full = readings.filter(one => one.percent >= 90)
  passed = full.filter(one => one.is_outdone(samples, tolerance_percent))
  expect report.passed_over.map(seen)
    == resources.sorted().filter_map(name => passed.first_where(one => one.resource == name))

  left = full.filter(one => not passed.has(one))
  rivals = left.filter(one => one.clients == left[0].clients)
  match report.bottleneck {
    :saturated(busiest, others) => {
      expect seen(busiest) == rivals.max_by(one => one.percent)
      expect others.map(demand => seen(Reading { clients: busiest.clients, demand }))
        == rivals.filter(one => one != seen(busiest))
    }
    :unsaturated(busiest) =>
      expect left.is_empty() and seen(busiest) == readings.max_by(one => one.percent)
    :unmeasured => expect readings.is_empty()
  }
}
