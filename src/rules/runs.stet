// Whether one run's numbers can all be true, and what's wrong with them if they can't.

part of rules

// Says whether a run is consistent. The audit has a function for each half, and each is proved
// against its own term.
pub spec fn can_be_true(run: Run, tolerance: F64) -> Bool {
  traffic_can_be_true(run, tolerance) and resources_can_be_true(run.resources, tolerance)
}

pub spec fn traffic_can_be_true(run: Run, tolerance: F64) -> Bool {
  rate = run.requests_per_second
  failures = run.failures_per_second
  waiting = waiting_clients(run)

  run.clients >= 1
    and is_measurement(rate)
    and 0.0 <= failures <= rate
    and not is_out_of_range(:response_seconds, run)
    and not is_out_of_range(:pause_seconds, run)
    and not is_out_of_range(:failure_seconds, run)
    and agrees(F64(run.clients), waiting + pausing_clients(run), tolerance)
    and (if run.in_progress is some(count) {
      is_measurement(count) and agrees(count, waiting, tolerance)
    } else {
      true
    })
}

pub spec fn resources_can_be_true(resources: [Usage], tolerance: F64) -> Bool {
  every i, usage in resources {
    0.0 < usage.capacity <= 1e18
      and is_measurement(usage.utilization)
      and usage.utilization <= 1.0 + tolerance
      and every j in 0..i { resources[j].resource != usage.resource }
  }
}

// A hang is a run in which no request finished, not even as a failure.
pub spec fn is_hang(run: Run) -> Bool { run.requests_per_second == 0.0 }

// Says whether a run is a hang, and none of its other numbers is wrong. Its response time, its
// failure time and its pause may hold anything.
pub spec fn is_sound_hang(run: Run, tolerance: F64) -> Bool {
  is_hang(run)
    and run.failures_per_second == 0.0
    and run.clients >= 1
    and resources_can_be_true(run.resources, tolerance)
    and (if run.in_progress is some(count) {
      is_measurement(count) and agrees(count, F64(run.clients), tolerance)
    } else {
      true
    })
}

// This and the next two are as much of being consistent as the levels' proofs need.
pub spec fn has_possible_failures(run: Run) -> Bool {
  0.0 <= run.failures_per_second <= run.requests_per_second <= 1e18
}

pub spec fn has_possible_utilizations(run: Run) -> Bool {
  run.resources.all(usage => usage.utilization >= 0.0)
}

pub spec fn has_distinct_resources(run: Run) -> Bool {
  every i, usage in run.resources {
    every j in 0..i { run.resources[j].resource != usage.resource }
  }
}

// Says whether a run has this inconsistency, with the very numbers and names that it quotes. A
// pause can only differ from other runs', so that one is never true of a run by itself.
pub spec fn is_true_of(reason: Inconsistency, run: Run, tolerance: F64) -> Bool {
  match reason {
    :bad_number(field) => is_out_of_range(field, run)
    :more_failures_than_requests => run.failures_per_second > run.requests_per_second
    :clients_mismatch(quoted) => {
      implied = waiting_clients(run) + pausing_clients(run)
      is_mismatch(quoted, F64(run.clients), implied, tolerance)
    }
    :in_progress_mismatch(quoted) =>
      run.in_progress is some(count) and is_mismatch(quoted, count, waiting_clients(run), tolerance)
    :over_capacity(quoted) =>
      quoted.utilization > 1.0 + tolerance and run.resources.any(usage => identical(usage, quoted))
    :repeated_resource(name) => any i, usage in run.resources {
      usage.resource == name and any j in 0..i { run.resources[j].resource == name }
    }
    :pause_differs(_) => false
  }
}

spec fn is_out_of_range(field: Field, run: Run) -> Bool {
  match field {
    :clients => run.clients < 1
    :requests_per_second => not is_measurement(run.requests_per_second)
    :failures_per_second => not is_measurement(run.failures_per_second)
    :response_seconds => timed_by_response(run) != 0.0 and not is_measurement(run.response_seconds)
    :pause_seconds => not is_hang(run) and not is_measurement(run.pause_seconds)
    :failure_seconds => run.failures_per_second != 0.0
      and run.failure_seconds is some(seconds)
      and not is_measurement(seconds)
    :in_progress => run.in_progress is some(count) and not is_measurement(count)
    :utilization(name) =>
      run.resources.any(usage => usage.resource == name and not is_measurement(usage.utilization))
    :capacity(name) =>
      run.resources.any(usage => usage.resource == name and not (0.0 < usage.capacity <= 1e18))
  }
}

spec fn is_mismatch(quoted: Mismatch, reported: F64, implied: F64, tolerance: F64) -> Bool {
  identical(quoted.reported, reported)
    and identical(quoted.implied, implied)
    and not agrees(reported, implied, tolerance)
}

// In a hang, every client is waiting. A time that covers no requests adds none.
spec fn waiting_clients(run: Run) -> F64 {
  if is_hang(run) { return F64(run.clients) }
  timed = timed_by_response(run)
  failures = run.failures_per_second
  for_responses = if timed == 0.0 { 0.0 } else { timed * run.response_seconds }
  seconds = run.failure_seconds else return for_responses
  for_responses + if failures == 0.0 { 0.0 } else { failures * seconds }
}

// Nobody pauses in a hang.
spec fn pausing_clients(run: Run) -> F64 {
  if is_hang(run) { 0.0 } else { run.requests_per_second * run.pause_seconds }
}

// The requests per second that the response time covers.
pub spec fn timed_by_response(run: Run) -> F64 {
  rate = run.requests_per_second
  if run.failure_seconds is none { rate } else { rate - run.failures_per_second }
}

spec fn is_measurement(number: F64) -> Bool { 0.0 <= number <= 1e18 }

pub spec fn agrees(reported: F64, implied: F64, tolerance: F64) -> Bool {
  (implied - reported).abs() <= tolerance * reported
}
