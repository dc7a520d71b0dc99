// Tries runs in which nothing finished, and times that are the mean of no requests.

import scaling { Measured, Mismatch, Report, Run, examine }

import ../src/samples { failing, hung, steady, using }

fn base() -> List<Run> {
  [steady(1, 100.0), steady(8, 700.0), steady(16, 1230.0), steady(32, 1975.0)]
}

fn expect_collapse_at_64(report: Report) {
  expect report.findings.all(finding => finding.verdict is :used(_))
  :fitted(curve, _) = examine(base()).fit else panic("four rising loads get a curve")
  expect report.fit
    == :fitted(curve, :measured(Measured { clients: 32, useful_throughput: 1975.0, fall: 64 }))
}

fn expect_doubts_of_a_hang(report: Report) {
  expect report.findings[4].verdict is :used([first, :off_curve(_)])
    and "{first}" == "nothing finished; check that the load generator ran"
}

test "a hang is a collapse, and is suspect" {
  report = examine(base() + [Run { ..hung(64), response_seconds: each(0.0, F64.nan(), -1.0) }])
  expect_collapse_at_64(report)
  expect_doubts_of_a_hang(report)
}

test "a pool that's full in a hang is the limit, and has no demand" {
  report = examine(base() + [Run { ..using(hung(64), [("pool", 1.0)]), in_progress: 64.0 }])
  expect_collapse_at_64(report)
  expect_doubts_of_a_hang(report)
  expect report.bottleneck is :saturated(limit, [])
    and (limit.demand.resource, limit.clients, limit.demand.ceiling) == ("pool", 64, 0.0)
  expect "{report}".lines().has("     64     1         0  pool      100%            -            -")
}

test "all of a hang's clients are waiting" {
  report = examine(base() + [Run { ..using(hung(64), [("pool", 1.0)]), in_progress: 0.0 }])
  expect report.findings[4].verdict
    == :excluded([:in_progress_mismatch(Mismatch { reported: 0.0, implied: 64.0 })])
  expect report.fit is :fitted(_, :absent)
}

test "a time that covers no requests is ignored" {
  healthy = base().map(run => Run { ..run, failure_seconds: F64.nan() })
  dead = Run { ..failing(steady(64, 5000.0), 5000.0), response_seconds: F64.nan() }
  expect_collapse_at_64(examine(healthy + [Run { ..dead, failure_seconds: 0.0128 }]))

  // With no failure time, the response time covers the failures.
  expect examine(healthy + [dead]).findings[4].verdict
    == :excluded([:bad_number(:response_seconds)])
}
