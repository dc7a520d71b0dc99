// Runs README.md's example. If its report changes, change README.md too.

import scaling { Goal, Options, Run, Usage }

fn run(clients: Int, requests: F64, failures: F64, response: F64, cpu: F64) -> Run {
  Run {
    clients,
    requests_per_second: requests,  // This includes the failures.
    failures_per_second: failures,
    response_seconds: response,  // The mean, and not a percentile.
    pause_seconds: 0.0,
    resources: [Usage { resource: "cpu", utilization: cpu, capacity: 8.0 }],
  }
}

test "the example prints the report that README.md shows" {
  runs = [
    run(1, 100.0, 0.0, 0.01, 0.08),
    run(8, 609.0, 0.0, 0.0131, 0.5),
    run(16, 917.0, 0.0, 0.05, 0.75),
    run(32, 1129.0, 0.0, 0.0283, 0.94),
    run(128, 1010.0, 200.0, 0.127, 0.99),
  ]

  report = scaling.examine(runs, Options { goal: Goal { response_seconds: 0.02 } })
  expect "{report}\n\n{report.headline()}" == """
    Runs: 4 used, 1 excluded
      Excluded: run 3 (16 clients): throughput x (response + pause) implies 45.9 clients; look for a percentile in place of the mean, or a time that isn't in seconds

    Clients  Runs  Useful/s  Response  Failed  Resource  Busy  Per request  Per success
          1     1       100     10 ms      0%  cpu         8%       6.4 ms       6.4 ms
          8     1       609   13.1 ms      0%  cpu        50%      6.57 ms      6.57 ms
         32     1      1129   28.3 ms      0%  cpu        94%      6.66 ms      6.66 ms
        128     1       810    127 ms   19.8%  cpu        99%      7.84 ms      9.78 ms

    Limiting resource: cpu, 94% busy at 32 clients
      At that demand it allows 1201 useful requests/s.

    Curve: 100/s for one client, contention 0.04, coordination 0.000598
      At 128 clients, contention takes 32.2% of linear scaling, and coordination 61.5%.

    Peak: about 1145/s at a load of 40.1. More clients appear to hurt.

    Measured decline: from 1129/s at 32 clients to 810/s at 128 clients

    Goal: a mean response time of at most 20 ms, with at most 1% of requests failing.
      It was met up to 8 clients, and missed at 32 clients, where responses were too slow.
      A straight line between those two loads gives an estimate of 18 clients.
      A run at 16 clients was excluded, so distrust that number.

    runs: 4 used, 1 excluded; peak: 1145/s at a load of 40.1; capacity: 18 clients (doubtful); limit: cpu
    """

  expect report.answer is some(:between(8, _, some(18)))
}
