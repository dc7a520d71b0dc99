// Runs and options for the tests to start from.

import ../scaling { Goal, Options }
import ./run { Run, Usage }

// A run with no failures and no pause, whose response time is just what Little's law requires.
pub fn steady(clients: Int, requests_per_second: F64) -> Run {
  Run {
    clients,
    requests_per_second,
    failures_per_second: 0.0,
    response_seconds: F64(clients) / requests_per_second,
    pause_seconds: 0.0,
  }
}

// The same with a pause, which comes out of the response time.
pub fn steady_with_pause(clients: Int, requests_per_second: F64, pause_seconds: F64) -> Run {
  run = steady(clients, requests_per_second)
  Run { ..run, response_seconds: run.response_seconds - pause_seconds, pause_seconds }
}

// The same run, with a utilization for each of these resources.
pub fn using(run: Run, utilizations: [(Text, F64)]) -> Run {
  Run {
    ..run,
    resources: utilizations.map(((resource, utilization)) => Usage { resource, utilization }),
  }
}

// A consistent run whose requests take one second.
pub fn pausing(pause_seconds: F64) -> Run {
  Run { ..steady(10, 10.0 / (1.0 + pause_seconds)), response_seconds: 1.0, pause_seconds }
}

pub fn failing(run: Run, failures_per_second: F64) -> Run { Run { ..run, failures_per_second } }

// A run at each load, of a system that follows the Universal Scalability Law exactly.
pub fn lawful(loads: [Int], solo: F64, contention: F64, coordination: F64) -> List<Run> {
  loads.map(clients => {
    n = F64(clients)
    steady(clients, solo * n / (1.0 + contention * (n - 1.0) + coordination * n * (n - 1.0)))
  })
}

// A run in which no request finished.
pub fn hung(clients: Int) -> Run { Run { ..steady(clients, 0.0), response_seconds: 0.0 } }

// A test with a pause of one second, which goes on until the database is full.
pub fn long_ramp() -> List<Run> {
  [
    (10, 9.85, 0.015, 0.04, 0.1),
    (25, 24.6, 0.017, 0.1, 0.25),
    (50, 48.8, 0.024, 0.2, 0.49),
    (75, 72.2, 0.039, 0.29, 0.72),
    (100, 92.1, 0.086, 0.37, 0.92),
    (150, 100.0, 0.5, 0.4, 1.0),
    (200, 100.0, 1.0, 0.4, 1.0),
  ].map(((clients, rate, response_seconds, cpu, db)) => {
    run = Run { ..steady(clients, rate), response_seconds, pause_seconds: 1.0 }
    using(run, [("cpu", cpu), ("db", db)])
  })
}

// The same test, stopped before anything is saturated.
pub fn short_ramp() -> List<Run> { long_ramp()[..4] }

// Throughput is still rising at the heaviest load, where a response takes 16 ms.
pub fn rising_ramp() -> List<Run> {
  [steady(1, 100.0), steady(8, 700.0), steady(16, 1230.0), steady(32, 1975.0)]
}

// Throughput falls faster than any curve can.
pub fn steep_fall() -> List<Run> {
  [steady(100, 1000.0), steady(200, 400.0), steady(400, 150.0)]
}

// Throughput levels off at the 100/s that the database allows, and the curve peaks just above that.
pub fn plateau() -> List<Run> {
  [
    steady(1, 71.4),
    steady(2, 89.7),
    steady(4, 98.4),
    steady(8, 100.0),
    steady(16, 100.0),
    using(steady(32, 100.0), [("db", 1.0)]),
  ]
}

// Half of the requests fail quickly, and the response time covers just the others.
pub fn timed_apart() -> Run {
  Run { ..failing(steady(10, 1000.0), 500.0), response_seconds: 0.018, failure_seconds: 0.002 }
}

// The default options, with a goal of this response time.
pub fn within(response_seconds: F64) -> Options { Options { goal: Goal { response_seconds } } }
