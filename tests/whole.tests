// Tries the package as a user sees it, on systems whose truth is known and on hostile numbers.

import scaling { Doubt, Goal, Miss, Options, Reason, Report, Run, Usage, examine }

import ../src/rounding { rounded }
import ../src/samples { pausing, steady, using }

// Solves a closed network of single queues exactly, by mean value analysis. Nothing here comes from
// the package, and the system doesn't follow its curve.
fn network(demands: [F64], pause_seconds: F64, loads: [Int]) -> List<Run> {
  var queues = List.filled(demands.size, 0.0), runs = List<Run>()
  for clients in 1..=(loads.max() else 0) {
    times = List.filled_by(demands.size, i => demands[i] * (1.0 + queues[i]))
    rate = F64(clients) / (times.sum() + pause_seconds)
    queues = times.map(time => rate * time)
    if not loads.has(clients) { continue }
    runs.push(Run {
      clients,
      requests_per_second: rate,
      failures_per_second: 0.0,
      response_seconds: times.sum(),
      pause_seconds,
      in_progress: queues.sum(),
      resources: List.filled_by(demands.size, i => Usage {
        resource: "{i}",
        utilization: rate * demands[i],
      }),
    })
  }

  runs
}

type Milliseconds = Int where 1 <= it <= 50

test "a queueing network's demands and bottleneck are found" (times: [Milliseconds; 3], pause: u8) {
  demands = times.map(ms => F64(ms) / 1000.0)
  longest = demands.max() else panic("there are three")
  report = examine(network(demands, F64(pause) / 1000.0, [1, 4, 16, 64, 256, 512]))
  expect report.findings.all(finding => finding.verdict is :used(_))
  for level in report.levels {
    for i, demand in demands {
      expect level.demands[i].seconds_per_request is some(found) and found.is_near(demand, 1e-12)
    }
  }

  expect report.bottleneck is :saturated(busiest, _)
    and busiest.demand.seconds_per_request is some(seconds)
    and seconds.is_near(longest, 1e-12)
    and busiest.demand.ceiling is some(ceiling)
    and ceiling.is_near(1.0 / longest, 1e-6)

  // Queueing alone never makes throughput fall.
  expect report.decline is none
  expect report.fit is :fitted(_, peak) and peak is not :confirmed(_)
}

// These describe runs that are mostly consistent, and that often share a load.
type Doublings = Int where 0 <= it <= 5
type Flaw = sound | all_failed | hang | slow | overfull | not_a_number | other_pause
data Sketch { doublings: Doublings, speed: u8, failed: u8, busy: u8, flaw: Flaw }

fn Sketch.run(self) -> Run {
  clients = 1 << @doublings
  rate = F64(@speed) + 1.0
  cycle = F64(clients) / rate
  pause_seconds = if @flaw is :other_pause { cycle / 2.0 } else { 0.0 }
  Run {
    clients,
    requests_per_second: if @flaw is :hang { 0.0 } else { rate },
    failures_per_second: match @flaw {
      :all_failed => rate
      :hang => 0.0
      :not_a_number => F64.nan()
      else => rate * F64(@failed) / 256.0
    },
    response_seconds: if @flaw is :slow { cycle * 2.0 } else { cycle - pause_seconds },
    pause_seconds,
    resources: [
      Usage {
        resource: "cpu",
        utilization: if @flaw is :overfull { 2.0 } else { F64(@busy) / 256.0 },
      },
    ],
  }
}

fn used_runs(report: Report) -> List<Run> {
  report.findings.filter(finding => finding.verdict is :used(_)).map(finding => finding.run)
}

fn agree(a: Report, b: Report) -> Bool {
  a.levels == b.levels
    and a.bottleneck == b.bottleneck
    and a.passed_over == b.passed_over
    and a.fit == b.fit
    and a.decline == b.decline
    and a.fall == b.fall
    and a.cap == b.cap
    and a.peak_overshoots == b.peak_overshoots
}

// The sketches' sums are exact, so their order can't even change the rounding.
test "the order of the runs doesn't matter" (sketches: List<Sketch>) {
  runs = sketches.map(sketch => sketch.run())
  expect agree(examine(runs), examine(runs.reversed()))
}

test "the conclusions are the same without the excluded runs" (sketches: List<Sketch>) {
  report = examine(sketches.map(sketch => sketch.run()))
  expect agree(report, examine(used_runs(report), Options { allows_mixed_pauses: true }))
}

// These pauses are close together, so a run often fits some of the others' and not the rest.
test "a run that's excluded for its pause doesn't sway which pause prevails" (steps: List<u8>) {
  report = examine(steps.map(step => pausing(F64(step % 16) / 50.0)))
  again = examine(used_runs(report))
  expect again.pause_seconds == report.pause_seconds and agree(report, again)
}

test "a used run has just the doubts that are true of it" (sketches: List<Sketch>) {
  tolerance = each(0.05, 0.3)
  runs = sketches.map(sketch => {
    var run = sketch.run()
    run.resources[0].capacity = 8.0
    run
  })

  report = examine(runs, Options { tolerance })
  for finding in report.findings {
    :used(doubts) = finding.verdict else continue
    run = finding.run
    var expected = List<Doubt>()
    busy = 8.0 * run.resources[0].utilization
    if run.requests_per_second == 0.0 {
      expected.push(:nothing_finished)
      if busy > (1.0 + tolerance) * F64(run.clients) {
        expected.push(:demand_exceeds_response("cpu"))
      }
    } else if busy / run.requests_per_second > (1.0 + tolerance) * run.response_seconds {
      expected.push(:demand_exceeds_response("cpu"))
    }

    if report.fit is :fitted(curve, _) {
      predicted = curve.throughput(F64(run.clients))
      error = run.requests_per_second - run.failures_per_second - predicted
      if error.abs() > tolerance * predicted { expected.push(:off_curve(predicted)) }
    }

    expect doubts == expected
  }
}

test "of equally busy resources, the one at the lighter load is named, and then the first by name" {
  busy = each(0.5, 0.95)
  report = examine([
    using(steady(16, 105.0), [("bus", busy)]),
    using(steady(8, 100.0), [("pool", busy), ("cpu", busy), ("disk", busy)]),
  ])

  expect report.bottleneck is :saturated(named, _) | :unsaturated(named)
    and named.clients == 8
    and named.demand.resource == "cpu"
}

test "a level's throughput is the mean of its successes" (sketches: List<Sketch>) {
  report = examine(sketches.map(sketch => sketch.run()))
  for level in report.levels {
    repeats = used_runs(report).filter(run => run.clients == level.clients)
    successes =
      repeats.sum(run => run.requests_per_second) - repeats.sum(run => run.failures_per_second)
    expect level.run_count == repeats.size
      and level.useful_throughput == rounded(successes / F64(repeats.size))
  }
}

test "extra failures don't move the curve" (sketches: List<Sketch>, extra: u8) {
  runs = sketches.map(sketch => Sketch { ..sketch, flaw: :sound }.run())
  padded = runs.map(run => {
    rate = run.requests_per_second + F64(extra)
    Run {
      ..run,
      requests_per_second: rate,
      failures_per_second: run.failures_per_second + F64(extra),
      response_seconds: F64(run.clients) / rate,
    }
  })

  expect examine(padded).fit == examine(runs).fit
}

// The sketches' response times go from 4 ms to 32 s, so these goals get every kind of answer.
fn any_goal() -> Goal {
  Goal { response_seconds: each(0.0625, 0.5, 64.0), failed_share: each(0.0, 0.5, 0.999) }
}

test "giving a goal changes nothing else in the report" (sketches: List<Sketch>) {
  runs = sketches.map(sketch => sketch.run())
  report = examine(runs, Options { goal: any_goal() })
  plain = examine(runs)
  expect "{report}".starts_with("{plain}\n\nGoal: ")

  // A finding's run may hold a NaN, which doesn't equal itself, so those are compared as text.
  expect "{report.findings}" == "{plain.findings}"
  expect Report { ..report, findings: [], goal: none, answer: none }
    == Report { ..plain, findings: [] }
}

fn is_slow_in_total(repeats: [Run], goal: Goal) -> Bool {
  seconds = repeats.sum(run => run.requests_per_second * run.response_seconds)
  seconds - goal.response_seconds * repeats.sum(run => run.requests_per_second) > 1e-6
}

// Judges each load from its runs and their totals, without the report's levels.
fn misses_of(runs: [Run], goal: Goal) -> List<Miss> {
  [1, 2, 4, 8, 16, 32].filter_map(clients => {
    repeats = runs.filter(run => run.clients == clients)
    requests = repeats.sum(run => run.requests_per_second)
    failures = repeats.sum(run => run.failures_per_second)

    finished = repeats.filter(run => run.requests_per_second > 0.0)
    slowest = finished.map(run => run.response_seconds).max() else 0.0
    worst = finished.map(run => run.failures_per_second / run.requests_per_second).max() else 0.0

    var reasons = List<Reason>()
    if is_slow_in_total(repeats, goal) or slowest > 1.05 * goal.response_seconds {
      reasons.push(:too_slow)
    }

    if failures - goal.failed_share * requests > 1e-9 or worst > 1.05 * goal.failed_share {
      reasons.push(:too_many_failed)
    }

    if repeats.any(run => run.requests_per_second == 0.0) { reasons.push(:hang) }
    if reasons.is_empty() { none } else { Miss { clients, reasons } }
  })
}

test "the answer stops short of the lightest load whose runs missed the goal" (
  sketches: List<Sketch>,
) {
  goal = any_goal()
  report = examine(sketches.map(sketch => sketch.run()), Options { goal })
  loads = used_runs(report).map(run => run.clients)
  first = misses_of(used_runs(report), goal).first()
  match try report.answer {
    :unknown => expect loads.is_empty()
    :none_met(missed) => expect missed == first and missed.clients == loads.min()
    :between(met, missed, estimate) => {
      expect missed == first and met == loads.filter(load => load < missed.clients).max()
      repeats = used_runs(report).filter(run => run.clients == missed.clients)
      expect (estimate is not none)
        == (missed.reasons == [:too_slow] and is_slow_in_total(repeats, goal))
      if estimate is some(count) { expect met <= count < missed.clients }
    }
    :all_met(heaviest, _) => expect first is none and heaviest == loads.max()
  }
}

// Returns the text between two marks, if it has the first.
fn between(text: Str, start: Str, end: Str) -> Text? {
  (try text.cut_text(start).1).cut_text(end).0
}

// Works the headline out from the printed report alone, as a reader would.
fn headline_from(printed: Str) -> Text {
  text = "{printed}\n"
  runs = between(text, "Runs: ", "\n") else panic("every report counts its runs")
  doubt = if text.contains("so distrust that number.") { " (doubtful)" } else { "" }
  capacity = if text.contains("\nGoal: ") { "capacity: {capacity_from(text)}{doubt}; " } else { "" }
  limit = if text.contains("\nLimiting resource: cpu, ") { "cpu" } else { "not found" }
  "runs: {runs}; peak: {peak_from(text)}; {capacity}limit: {limit}"
}

fn peak_from(text: Str) -> Text {
  line = between(text, "\nPeak", "\n") else return "unknown"
  if line.starts_with(": none") { return "none" }
  if between(line, "(measured): ", " client") is some(best) {
    return best.replace(",", "").replace(" at ", " at a load of ")
  }

  var peak = between(line, "about ", ". ") else panic("any other peak is about some point")
  if line.contains("(extrapolation)") { peak.add(" (extrapolation)") }
  if line.contains("(unconfirmed)") or text.contains("distrust this peak") {
    peak.add(" (doubtful)")
  }

  peak
}

fn capacity_from(text: Str) -> Text {
  if between(text, "an estimate of ", ".") is some(estimate) { return estimate }
  if between(text, "to hold beyond ", ".") is some(bound) { return "{bound} (extrapolation)" }
  if between(text, "every measured load, up to ", ".") is some(all) { return "{all} (at least)" }
  if between(text, "It was met up to ", ", and") is some(met) { return met }
  if text.contains("missed even at the lightest load") { "none" } else { "unknown" }
}

test "the headline says what the printed report does, in the same digits" (sketches: List<Sketch>) {
  runs = sketches.map(sketch => sketch.run())
  report = examine(runs, Options { goal: any_goal() })
  expect report.headline() == headline_from("{report}")
  expect examine(runs).headline() == headline_from("{examine(runs)}")
}

fn expect_finite(runs: [Run]) {
  goal = each<Goal?>(
    none,
    Goal { response_seconds: 5e-324, failed_share: 0.0 },
    Goal { response_seconds: 2.0, failed_share: 1.0 - F64.epsilon() },
    Goal { response_seconds: F64.max_value() },
  )

  report = examine(runs, Options { goal })
  text = "{report.levels} {report.bottleneck} {report.fit} {report}"
  expect report.findings.size == runs.size
  expect not text.contains("NaN") and not text.contains("Infinity")
  expect report.headline() == headline_from("{report}")
}

test "no numbers make a conclusion infinite" (numbers: List<(Int, F64, F64, F64, F64)>) {
  expect_finite(numbers.map(((clients, rate, failures_per_second, utilization, capacity)) => Run {
    clients,
    requests_per_second: rate,
    failures_per_second,
    response_seconds: F64(clients) / rate,
    pause_seconds: 0.0,
    resources: [Usage { resource: "cpu", utilization, capacity }],
  }))
}

test "nor do loads and rates at the ends of their ranges" {
  loads = each<[Int; 3]>([1, 2, 3], [1, 1 << 30, 1 << 59], [1 << 59, (1 << 59) + 1, (1 << 59) + 2])
  rates = [each(1e-18, 1.0, 1e18), each(1e-18, 1.0, 1e18), each(1e-18, 1.0, 1e18)]
  failed = each(0.0, 1.0 - F64.epsilon())
  expect_finite(List.filled_by(3, i => Run {
    clients: loads[i],
    requests_per_second: rates[i],
    failures_per_second: failed * rates[i],
    response_seconds: F64(loads[i]) / rates[i],
    pause_seconds: 0.0,
    resources: [Usage { resource: "cpu", utilization: 1e-320 }],
  }))
}
