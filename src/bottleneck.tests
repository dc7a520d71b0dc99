import ./levels { levels_of }
import ./run { Run, Usage }
import ./samples { steady, using }

fn at(clients: Int, cpu: F64, disk: F64) -> Run {
  using(steady(clients, 100.0), [("cpu", cpu), ("disk", disk)])
}

fn summary(runs: [Run]) -> Text {
  match find(levels_of(runs), 0.9, 0.05) {
    :saturated(busiest, others) => {
      names = [busiest.demand.resource] + others.map(other => other.resource)
      "{names.join(" and ")} saturated at {busiest.clients}"
    }
    :unsaturated(busiest) => "{busiest.demand.resource} closest at {busiest.clients}"
    :unmeasured => "unmeasured"
  }
}

expect summary([]) == "unmeasured"
expect summary([steady(1, 100.0)]) == "unmeasured"
expect summary([at(1, 0.1, 0.2), at(8, 0.5, 0.9)]) == "disk saturated at 8"
expect summary([steady(1, 100.0), at(8, 0.95, 0.1), steady(9, 100.0)]) == "cpu saturated at 8"

test "what saturates later doesn't displace the first" {
  expect summary([at(64, 1.0, 0.4), at(8, 0.5, 0.92)]) == "disk saturated at 8"
}

test "resources that saturate together are all named, the busiest first" {
  expect summary([at(8, 0.91, 0.99)]) == "disk and cpu saturated at 8"
  expect summary([at(8, 1.0, 1.0)]) == "cpu and disk saturated at 8"
}

test "the busiest resource isn't called the limit if it has room" {
  expect summary([at(1, 0.1, 0.2), at(8, 0.89, 0.5), at(16, 0.89, 0.6), at(64, 0.3, 0.7)])
    == "cpu closest at 8"
}

test "the limit is the fullest resource, and not the one with the most demand" {
  cpu = Usage { resource: "cpu", utilization: 0.5, capacity: 16.0 }
  disk = Usage { resource: "disk", utilization: 0.95 }
  expect summary([Run { ..steady(20, 100.0), resources: [cpu, disk] }]) == "disk saturated at 20"
}

test "one full repeat doesn't saturate a load whose mean has room" {
  expect summary([at(8, 1.0, 0.1), at(8, 0.7, 0.1)]) == "cpu closest at 8"
}
