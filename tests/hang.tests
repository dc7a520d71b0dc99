// Tries runs in which nothing finished, and times that are the mean of no requests.

import scaling { Measured, Mismatch, Report, Run, examine }

import ../src/samples {
  failing, hung, pausing, rising_ramp, steady, steady_with_pause, using, within,
}

fn expect_collapse_at_64(report: Report) {
  expect report.findings.all(finding => finding.verdict is :used(_))
  :fitted(curve, _) = examine(rising_ramp()).fit else panic("four rising loads get a curve")
  expect report.fit
    == :fitted(curve, :measured(Measured { clients: 32, useful_throughput: 1975.0, fall: 64 }))
}

fn expect_doubts_of_a_hang(report: Report) {
  expect report.findings[4].verdict is :used([first, :off_curve(_)])
    and "{first}" == "nothing finished; check that the load generator ran"
}

test "a hang is a collapse, and is suspect" {
  report =
    examine(rising_ramp() + [Run { ..hung(64), response_seconds: each(0.0, F64.nan(), -1.0) }])
  expect_collapse_at_64(report)
  expect_doubts_of_a_hang(report)
}

test "a pool that's full in a hang is the limit, and has no demand" {
  report = examine(rising_ramp() + [Run { ..using(hung(64), [("pool", 1.0)]), in_progress: 64.0 }])
  expect_collapse_at_64(report)
  expect_doubts_of_a_hang(report)
  expect report.bottleneck is :saturated(limit, [])
    and (limit.demand.resource, limit.clients, limit.demand.ceiling) == ("pool", 64, 0.0)
  expect report.levels[4].demands.map(pool => (pool.seconds_per_request, pool.seconds_per_success))
    == [(none, none)]
  expect "{report}".lines()
    .has("     64     1         0         -       -  pool      100%            -            -")
}

test "all of a hang's clients are waiting" {
  report = examine(rising_ramp() + [Run { ..using(hung(64), [("pool", 1.0)]), in_progress: 0.0 }])
  expect report.findings[4].verdict
    == :excluded([:in_progress_mismatch(Mismatch { reported: 0.0, implied: 64.0 })])
  expect report.findings[4].verdict is :excluded([reason])
    and reason.text_for(report.findings[4].run).starts_with("nothing finished, which implies 64")
  expect report.fit is :fitted(_, :absent)
  expect "{report}".lines()[1]
    == "  Excluded: run 5 (64 clients): nothing finished, which implies 64 requests in progress, not 0"
}

test "a hang isn't excluded for its pause" {
  hang = Run { ..hung(64), response_seconds: F64.nan(), pause_seconds: each(F64.nan(), -1.0) }
  expect examine(rising_ramp() + [hang], within(0.05)).headline()
    == "runs: 5 used, 0 excluded; peak: 1975/s at a load of 32; capacity: 32 clients; limit: not found"
}

test "if only hangs are used, the report has no pause" {
  excluded = each<List<Run>>([], [Run { ..steady(8, 700.0), clients: 0 }])
  report = examine([Run { ..hung(64), pause_seconds: 1.0 }] + excluded)
  expect report.findings[0].verdict is :used(_) and report.pause_seconds is none
}

test "a time that covers no requests is ignored" {
  healthy = rising_ramp().map(run => Run { ..run, failure_seconds: F64.nan() })
  dead = Run { ..failing(steady(64, 5000.0), 5000.0), response_seconds: F64.nan() }
  expect_collapse_at_64(examine(healthy + [Run { ..dead, failure_seconds: 0.0128 }]))

  // With no failure time, the response time covers the failures.
  expect examine(healthy + [dead]).findings[4].verdict
    == :excluded([:bad_number(:response_seconds)])
}

// Every client pauses for a second, so a run with another pause would be excluded.
fn paced(clients: Int, rate: F64) -> Run { steady_with_pause(clients, rate, 1.0) }

type Heavier = Int where it > 32

test "a hang is the fall, whatever its times and its pause" (
  clients: Heavier,
  response_seconds: F64,
  failure_seconds: F64?,
  pause: u16,
) {
  hang = Run {
    clients,
    requests_per_second: each(0.0, -0.0),
    failures_per_second: 0.0,
    response_seconds,
    failure_seconds,
    pause_seconds: F64(pause) / 10.0,
  }

  report = examine([paced(1, 0.9), paced(8, 7.0), paced(32, 25.0), using(hang, [("cpu", 0.5)])])
  expect report.findings.all(finding => finding.verdict is :used(_))
  expect report.levels[3].useful_throughput == 0.0 and report.fall == clients
  expect not "{report}".contains("NaN") and not "{report}".contains("Infinity")
  expect not "{report}".contains("-0")
}

type Few = Int where 0 <= it <= 4

test "a printed reason gives a product only if that's where its number came from" (
  clients: Few,
  rate: Few,
  seconds: Few,
  in_progress: Few,
) {
  run = Run {
    ..steady(clients, F64(rate)),
    response_seconds: F64(seconds),
    in_progress: F64(in_progress),
  }

  for line in "{examine([run])}".lines().filter(line => line.contains(" implies ")) {
    expect line.contains(
      if rate == 0 {
        ": nothing finished, which implies {clients} requests in progress, not {in_progress}"
      } else if line.contains("in progress") {
        ": throughput x response implies {rate * seconds} requests in progress, not {in_progress}"
      } else {
        ": throughput x (response + pause) implies {rate * seconds} clients"
      }
    )
  }
}

type Hundredths = Int where 0 <= it <= 15

// These pauses are close together, so a hang's would often be the one that the most runs fit.
test "a hang's pause changes nothing" (steps: List<Hundredths>, step: Hundredths, drawn: F64) {
  pause_seconds = each(F64(step) / 100.0, drawn, F64.nan(), F64.infinity(), -1.0)
  runs = steps.map(other => pausing(F64(other) / 100.0))
  report = examine(runs + [Run { ..hung(64), pause_seconds }])
  expect report.pause_seconds == examine(runs).pause_seconds
  expect "{report}" == "{examine(runs + [hung(64)])}"
}

test "the mean of no requests changes nothing" (drawn: F64, has_failed: [Bool; 4]) {
  nothing = each(drawn, F64.nan(), F64.infinity(), -1.0)
  runs = rising_ramp()
  plain = List.filled_by(4, i => {
    failing(runs[i], if has_failed[i] { runs[i].requests_per_second } else { 0.0 })
  })

  timed_apart = plain.map(run => if run.failures_per_second == 0.0 {
    Run { ..run, failure_seconds: nothing }
  } else {
    Run { ..run, failure_seconds: run.response_seconds, response_seconds: nothing }
  })

  // Once its failures are timed apart, a load at which everything failed has no response time.
  var expected = examine(plain)
  for i in 0..4 {
    if has_failed[i] { expected.levels[i].response_seconds = none }
  }

  expect "{examine(timed_apart)}" == "{expected}"
}
