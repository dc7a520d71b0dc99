import ./run { Usage }
import ./samples { failing, hung, steady, timed_apart, using }

fn demands(runs: [Run]) -> List<Demand> { levels_of(runs)[0].demands }

expect levels_of([]) == []

test "repeats are averaged, and levels are in order of load" {
  expect levels_of([steady(8, 400.0), steady(1, 100.0), steady(8, 500.0)]) == [
    Level {
      clients: 1,
      run_count: 1,
      useful_throughput: 100.0,
      response_seconds: 0.01,
      failed_share: 0.0,
      demands: [],
    },
    Level {
      clients: 8,
      run_count: 2,
      useful_throughput: 450.0,
      response_seconds: 0.0177777777778,
      failed_share: 0.0,
      demands: [],
    },
  ]
}

expect levels_of([failing(steady(8, 400.0), 150.0)])[0].useful_throughput == 250.0

test "demand counts every core, and failures make a success cost more" {
  cpu = Usage { resource: "cpu", utilization: 0.5, capacity: 8.0 }
  run = Run { ..failing(steady(8, 400.0), 200.0), resources: [cpu] }
  expect demands([run]) == [
    Demand {
      resource: "cpu",
      utilization: 0.5,
      seconds_per_request: 0.01,
      seconds_per_success: 0.02,
      ceiling: 400.0,
    },
  ]
}

test "a demand comes only from the repeats that measured its resource" {
  expect demands([
    using(steady(8, 100.0), [("disk", 0.25), ("cpu", 0.25)]),
    using(steady(8, 300.0), [("disk", 0.75)]),
    steady(8, 900.0),
  ])
      .map(
        demand => (demand.resource, demand.utilization, demand.seconds_per_request, demand.ceiling)
      )
    == [("cpu", 0.25, 0.0025, 400.0), ("disk", 0.5, 0.0025, 400.0)]
}

test "an idle resource has no ceiling, and an overfull one's is what was delivered" {
  found = demands([using(steady(8, 100.0), [("a", 0.0), ("b", 1.02)])])
  expect found.map(demand => demand.ceiling) == [none, 100.0]
}

test "a full resource's ceiling isn't below the rounded throughput" {
  level = levels_of([using(failing(steady(16, 1302.6), 302.6), [("cpu", each(1.0, 1.02))])])[0]
  expect level.useful_throughput == 1000.0 and level.demands[0].ceiling == 1000.0
}

test "there's no demand per success when nothing succeeds" {
  found = demands([using(failing(steady(8, 100.0), 100.0), [("cpu", 0.5)])])[0]
  expect found.seconds_per_request == 0.005 and found.seconds_per_success is none
}

test "a hang is averaged with its load's other repeats" {
  level = levels_of([
    using(hung(8), [("cpu", 0.25), ("pool", 1.0)]),
    using(steady(8, 100.0), [("cpu", 0.75)]),
  ])[0]

  expect level.useful_throughput == 50.0
  expect level.demands.map(demand => demand.seconds_per_request) == [0.01, none]
}

fn response_and_share(runs: [Run]) -> (F64?, F64?) {
  level = levels_of(runs)[0]
  (level.response_seconds, level.failed_share)
}

test "a response time and a failed share are over requests, and not over runs" {
  expect response_and_share([failing(steady(8, 400.0), 200.0), steady(8, 800.0)])
    == (0.0133333333333, 0.166666666667)
}

test "failures that are timed apart have no weight in the response time" {
  expect response_and_share([steady(10, 1000.0), timed_apart()]) == (0.0126666666667, 0.25)
}

test "a response time that covers no requests adds nothing to a level" {
  response_seconds = each(0.0, 9.0, -1.0, F64.nan(), F64.infinity())
  hang = Run { ..hung(8), response_seconds }
  dead = Run { ..failing(steady(8, 400.0), 400.0), response_seconds, failure_seconds: 0.02 }
  expect response_and_share([hang]) == (none, none)
  expect response_and_share([dead]) == (none, 1.0)
  expect response_and_share([hang, dead, steady(8, 100.0)]) == (0.08, 0.8)
}
