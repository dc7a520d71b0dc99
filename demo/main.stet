// Examines a load test of a checkout service, in which two of the runs were written down wrongly.

import scaling { Run, Usage }

// Every client paused for 10 ms, and the service has eight cores and 20 database connections.
fn measured(
  clients: Int,
  requests: F64,
  failures: F64,
  response_ms: F64,
  cpu: F64,
  pool: F64,
) -> Run {
  Run {
    clients,
    requests_per_second: requests,
    failures_per_second: failures,
    response_seconds: response_ms / 1000.0,
    pause_seconds: 0.01,
    resources: [
      Usage { resource: "cpu", utilization: cpu, capacity: 8.0 },
      Usage { resource: "pool", utilization: pool, capacity: 20.0 },
    ],
  }
}

fn main() {
  report = scaling.examine([
    measured(1, 33.5, 0.0, 19.9, 0.017, 0.022),
    measured(8, 232.0, 0.0, 24.4, 0.12, 0.16),
    measured(16, 404.0, 0.0, 29.8, 0.21, 0.3),
    Run { ..measured(32, 598.0, 0.0, 120.0, 0.31, 0.52), name: "Tuesday's p99" },
    measured(32, 601.0, 0.0, 43.1, 0.31, 0.52),
    measured(64, 702.0, 3.0, 81.5, 0.37, 0.93),
    measured(96, 690.0, 20.0, 129.0, 38.0, 0.99),
    measured(128, 688.0, 71.0, 176.0, 0.38, 1.0),
    measured(256, 702.0, 281.0, 355.0, 0.39, 1.0),
  ])

  Console.print("{report}")
}
