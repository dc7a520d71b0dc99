import ./samples { failing, steady, using }

fn audit(run: Run) -> List<Inconsistency> { inconsistencies(run, 0.05) }

// 100 requests a second take 0.25 s each, so 25 clients are waiting and 75 are pausing.
fn paused() -> Run {
  Run { ..steady(100, 100.0), response_seconds: 0.25, pause_seconds: 0.75 }
}

expect audit(paused()) == []
expect audit(Run { ..paused(), in_progress: 25.0 }) == []

test "the client count has to agree to within the tolerance, on both sides" {
  expect audit(Run { ..paused(), requests_per_second: each(95.1, 104.9) }) == []
  expect audit(Run { ..paused(), requests_per_second: each(94.9, 105.1) }) is [:clients_mismatch(_)]
  expect inconsistencies(Run { ..paused(), requests_per_second: 119.0 }, 0.2) == []
}

test "a forgotten pause leaves clients unaccounted for" {
  expect audit(Run { ..paused(), pause_seconds: 0.0 })
    == [:clients_mismatch(Mismatch { reported: 100.0, implied: 25.0 })]
}

test "if nothing finished, no client is pausing" {
  hang = Run { ..paused(), requests_per_second: 0.0 }
  expect audit(Run { ..hang, in_progress: each<F64?>(none, 96.0, 104.0) }) == []
  expect audit(Run { ..hang, in_progress: 25.0 })
    == [:in_progress_mismatch(Mismatch { reported: 25.0, implied: 100.0 })]
}

test "a hang's other numbers are checked like any run's, but for its pause" {
  hang = Run { ..paused(), requests_per_second: 0.0, response_seconds: F64.nan() }
  expect audit(Run { ..hang, clients: 0 }) == [:bad_number(:clients)]
  expect audit(Run { ..hang, pause_seconds: F64.nan() }) == []
  expect audit(Run { ..hang, in_progress: -1.0 }) == [:bad_number(:in_progress)]
  expect audit(Run { ..hang, failures_per_second: 1.0 }) == [:more_failures_than_requests]
  expect audit(using(hang, [("cpu", 85.0)])) is [:over_capacity(_)]
}

test "work in progress leaves out the clients that are pausing" {
  expect audit(Run { ..paused(), in_progress: 100.0 })
    == [:in_progress_mismatch(Mismatch { reported: 100.0, implied: 25.0 })]
}

test "each identity is checked by itself" {
  expect audit(Run { ..steady(100, 100.0), response_seconds: 1.048, in_progress: 110.0 }) == []
}

test "each broken identity is named" {
  expect audit(Run { ..paused(), response_seconds: 250.0, in_progress: 25.0 })
    is [:clients_mismatch(_), :in_progress_mismatch(_)]
}

test "failed requests keep clients waiting too" {
  expect audit(Run { ..paused(), failures_per_second: each(40.0, 100.0) }) == []
  expect audit(Run { ..paused(), failures_per_second: 100.5 }) == [:more_failures_than_requests]
}

test "timeouts that a tool leaves out of its response time can be given apart" {
  run = Run { ..steady(39, 100.0), failures_per_second: 10.0, response_seconds: 0.1 }
  expect audit(run) is [:clients_mismatch(_)]
  expect audit(Run { ..run, failure_seconds: 3.0, in_progress: 39.0 }) == []
}

test "a bad number is named by its field" {
  bad = each(-1.0, F64.nan(), F64.infinity(), 1e19)
  expect audit(Run { ..paused(), requests_per_second: bad }) == [:bad_number(:requests_per_second)]
  expect audit(Run { ..paused(), failures_per_second: bad }) == [:bad_number(:failures_per_second)]
  expect audit(Run { ..paused(), response_seconds: bad }) == [:bad_number(:response_seconds)]
  expect audit(Run { ..paused(), pause_seconds: bad }) == [:bad_number(:pause_seconds)]
  expect audit(Run { ..failing(paused(), 1.0), failure_seconds: bad })
    == [:bad_number(:failure_seconds)]
  expect audit(Run { ..paused(), in_progress: bad }) == [:bad_number(:in_progress)]
}

expect audit(Run { ..paused(), clients: each(0, -5) }) == [:bad_number(:clients)]

test "a resource can't be busier than its capacity, beyond the tolerance" {
  expect audit(using(paused(), [("cpu", each(0.0, 1.0, 1.04))])) == []
  expect audit(using(paused(), [("disk", 0.5), ("cpu", 1.06)]))
    == [:over_capacity(Usage { resource: "cpu", utilization: 1.06 })]
}

test "a resource's bad number is named by the resource" {
  bad = each(-1.0, F64.nan(), F64.infinity())
  expect audit(using(paused(), [("cpu", bad)])) == [:bad_number(:utilization("cpu"))]
  usage = Usage { resource: "pool", utilization: 0.5, capacity: each(bad, 0.0) }
  expect audit(Run { ..paused(), resources: [usage] }) == [:bad_number(:capacity("pool"))]
}

test "a resource has one reading in a run" {
  expect audit(using(paused(), [("cpu", 0.2), ("disk", 0.1), ("cpu", 0.7)]))
    == [:repeated_resource("cpu")]
}

test "a bad resource is named alongside bad traffic" {
  expect audit(using(Run { ..paused(), clients: 0 }, [("cpu", 85.0)]))
    is [:bad_number(:clients), :over_capacity(_)]
}

test "an inconsistency explains itself" {
  expect audit(Run { ..paused(), response_seconds: 250.0, in_progress: 25.0 })
      .map(found => "{found}")
    == [
      "throughput x (response + pause) implies 25075 clients; look for a percentile in place of the mean, or a time that isn't in seconds",
      "throughput x response implies 25000 requests in progress, not 25",
    ]

  expect audit(using(Run { ..paused(), pause_seconds: -1.0 }, [("cpu", 85.0), ("cpu", -1.0)]))
      .map(found => "{found}")
    == [
      "pause_seconds is out of range",
      "cpu can't be 8500% busy",
      "cpu is listed more than once",
      "the utilization of cpu is out of range",
    ]
}

test "too few clients, a different pause and the optional fields have their own words" {
  expect audit(Run { ..paused(), pause_seconds: 0.0 }).map(found => "{found}") == [
    "throughput x (response + pause) implies 25 clients; look for an unreported pause, untimed failures or an overloaded load generator",
  ]

  expect "{Inconsistency.pause_differs(0.5)}"
    == "its pause isn't the prevailing 500 ms, so its load isn't comparable"
  expect audit(Run { ..failing(paused(), 1.0), failure_seconds: -1.0, in_progress: -1.0 })
      .map(found => "{found}")
    == ["failure_seconds is out of range", "in_progress is out of range"]
}
