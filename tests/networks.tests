// Tries queueing networks that are solved exactly, so that their demands and limit are known.

import scaling { Run, Usage, examine }

// Solves a closed network of single queues exactly, by mean value analysis. Nothing here comes from
// the package, and the system doesn't follow its curve.
fn network(demands: [F64], pause_seconds: F64, loads: [Int]) -> List<Run> {
  var queues = List.filled(demands.size, 0.0), runs = List<Run>()
  for clients in 1..=(loads.max() else 0) {
    times = List.filled_by(demands.size, i => demands[i] * (1.0 + queues[i]))
    rate = F64(clients) / (times.sum() + pause_seconds)
    queues = times.map(time => rate * time)
    if not loads.has(clients) { continue }
    runs.push(Run {
      clients,
      requests_per_second: rate,
      failures_per_second: 0.0,
      response_seconds: times.sum(),
      pause_seconds,
      in_progress: queues.sum(),
      resources: List.filled_by(demands.size, i => Usage {
        resource: "{i}",
        utilization: rate * demands[i],
      }),
    })
  }

  runs
}

type Milliseconds = Int where 1 <= it <= 50

test "a queueing network's demands and bottleneck are found" (times: [Milliseconds; 3], pause: u8) {
  demands = times.map(ms => F64(ms) / 1000.0)
  longest = demands.max() else panic("there are three")
  report = examine(network(demands, F64(pause) / 1000.0, [1, 4, 16, 64, 256, 512]))
  expect report.findings.all(finding => finding.verdict is :used(_))
  for level in report.levels {
    for i, demand in demands {
      expect level.demands[i].seconds_per_request is some(found) and found.is_near(demand, 1e-12)
    }
  }

  expect report.bottleneck is :saturated(busiest, _)
    and busiest.demand.seconds_per_request is some(seconds)
    and seconds.is_near(longest, 1e-12)
    and busiest.demand.ceiling is some(ceiling)
    and ceiling.is_near(1.0 / longest, 1e-6)

  // Queueing alone never makes throughput fall.
  expect report.decline is none
  expect report.fit is :fitted(_, peak) and peak is not :confirmed(_)
}
