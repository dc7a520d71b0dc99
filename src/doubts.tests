import ./run { Usage }
import ./samples { failing, steady }

const linear = Curve { solo_throughput: 100.0, contention: 0.0, coordination: 0.0 }

expect about(steady(4, each(381.0, 419.0)), linear, 0.05) == []
expect about(steady(4, each(379.0, 421.0)), linear, 0.05) == [:off_curve(400.0)]
expect about(failing(steady(4, 400.0), 100.0), linear, 0.05) == [:off_curve(400.0)]
expect about(steady(4, 1.0), none, 0.05) == []

// Ten clients spend most of their time pausing, so two requests are in progress.
fn with_busy_cores(cores: F64) -> Run {
  cpu = Usage { resource: "cpu", utilization: cores / 8.0, capacity: 8.0 }
  Run { ..steady(10, 10.0), response_seconds: 0.2, pause_seconds: 0.8, resources: [cpu] }
}

expect about(with_busy_cores(2.09), none, 0.05) == []
expect about(with_busy_cores(2.11), none, 0.05) == [:demand_exceeds_response("cpu")]

expect "{Doubt.off_curve(399.9)}" == "its useful throughput is off the curve's 400/s"

expect "{Doubt.demand_exceeds_response("cpu")}"
  == "the demand on cpu is longer than the response time; look for background work"
