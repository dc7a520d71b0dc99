// Tries any numbers at all, and those at the ends of their ranges.

import scaling { Goal, Options, Run, Usage, examine }

import ./headline_reader { headline_from }

fn expect_finite(runs: [Run]) {
  goal = each<Goal?>(
    none,
    Goal { response_seconds: 5e-324, failed_share: 0.0 },
    Goal { response_seconds: 2.0, failed_share: 1.0 - F64.epsilon() },
    Goal { response_seconds: F64.max_value() },
  )

  report = examine(runs, Options { goal })
  text = "{report.levels} {report.bottleneck} {report.fit} {report}"
  expect report.findings.size == runs.size
  expect not text.contains("NaN") and not text.contains("Infinity")
  expect report.headline() == headline_from("{report}")
}

test "no numbers make a conclusion infinite" (numbers: List<(Int, F64, F64, F64, F64)>) {
  expect_finite(numbers.map(((clients, rate, failures_per_second, utilization, capacity)) => Run {
    clients,
    requests_per_second: rate,
    failures_per_second,
    response_seconds: F64(clients) / rate,
    pause_seconds: 0.0,
    resources: [Usage { resource: "cpu", utilization, capacity }],
  }))
}

test "nor do loads and rates at the ends of their ranges" {
  loads = each<[Int; 3]>([1, 2, 3], [1, 1 << 30, 1 << 59], [1 << 59, (1 << 59) + 1, (1 << 59) + 2])
  rates = [each(1e-18, 1.0, 1e18), each(1e-18, 1.0, 1e18), each(1e-18, 1.0, 1e18)]
  failed = each(0.0, 1.0 - F64.epsilon())
  expect_finite(List.filled_by(3, i => Run {
    clients: loads[i],
    requests_per_second: rates[i],
    failures_per_second: failed * rates[i],
    response_seconds: F64(loads[i]) / rates[i],
    pause_seconds: 0.0,
    resources: [Usage { resource: "cpu", utilization: 1e-320 }],
  }))
}
