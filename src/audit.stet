// Decides whether the numbers of one run can all be true.

import ./rules { can_be_true, is_true_of, resources_can_be_true, traffic_can_be_true }
import ./run { Run, Usage }
import ./words

// No real measurement comes near this, and products of numbers below it can't overflow.
const largest_measurement = 1e18

// How far apart two numbers that should be equal may be, as a fraction. 0.05 is 5%.
pub type Tolerance = F64 where 0.0 < it < 1.0

pub type Field =
  | clients
  | requests_per_second
  | failures_per_second
  | response_seconds
  | pause_seconds
  | failure_seconds
  | in_progress
  | utilization(resource: Text)
  | capacity(resource: Text)

pub data Mismatch { reported: F64, implied: F64 }

// A reason to exclude a run.
pub type Inconsistency =
  // A measurement is negative, NaN or above 1e18, or a client count or a capacity is zero.
  | bad_number(Field)
  | more_failures_than_requests
  // The client count isn't throughput multiplied by the sum of response time and pause.
  | clients_mismatch(Mismatch)
  // The work in progress isn't throughput multiplied by response time, or in a hang, the client
  // count.
  | in_progress_mismatch(Mismatch)
  // A resource was busy for more than all of the time.
  | over_capacity(Usage)
  | repeated_resource(Text)
  // The other runs paused for a different time, so this one's client count means another load.
  | pause_differs(prevailing_seconds: F64)

// Lists what's wrong with a run.
pub fn inconsistencies(run: Run, tolerance: Tolerance) -> List<Inconsistency> {
  claim result.is_empty() == can_be_true(run, tolerance)
  claim every reason in result { is_true_of(reason, run, tolerance) }

  in_traffic(run, tolerance) + in_resources(run, tolerance)
}

// The identities are only tried on numbers that make sense alone.
fn in_traffic(run: Run, tolerance: Tolerance) -> List<Inconsistency> {
  claim result.is_empty() == traffic_can_be_true(run, tolerance)
  claim every reason in result { is_true_of(reason, run, tolerance) }

  unusable = bad_numbers(run)
  if not unusable.is_empty() { return unusable }
  if run.failures_per_second > run.requests_per_second { return [:more_failures_than_requests] }
  broken_identities(run, tolerance)
}

fn bad_numbers(run: Run) -> List<Inconsistency> {
  var found = List<Inconsistency>()
  if run.clients < 1 { found.push(:bad_number(:clients)) }
  if is_bad(run.requests_per_second) { found.push(:bad_number(:requests_per_second)) }
  if is_bad(run.failures_per_second) { found.push(:bad_number(:failures_per_second)) }
  if is_bad_time(run.response_seconds, run.response_rate()) {
    found.push(:bad_number(:response_seconds))
  }

  // Nobody pauses in a hang, so its pause is ignored, whatever it is.
  if not run.is_hang() and is_bad(run.pause_seconds) { found.push(:bad_number(:pause_seconds)) }

  if run.failure_seconds is some(x) and is_bad_time(x, run.failures_per_second) {
    found.push(:bad_number(:failure_seconds))
  }

  if run.in_progress is some(x) and is_bad(x) { found.push(:bad_number(:in_progress)) }
  found
}

// This is written with `not` so that it's true of a NaN.
fn is_bad(number: F64) -> Bool { not (0.0 <= number <= largest_measurement) }

// A time that covers no requests is ignored, since tools write NaN or -1 for it. That's so of a
// hang's response time, and of the failure time when nothing failed.
fn is_bad_time(seconds: F64, per_second: F64) -> Bool { per_second != 0.0 and is_bad(seconds) }

fn broken_identities(run: Run, tolerance: Tolerance) -> List<Inconsistency> {
  var found = List<Inconsistency>()
  if mismatch(F64(run.clients), run.implied_clients(), tolerance) is some(clients) {
    found.push(:clients_mismatch(clients))
  }

  if run.in_progress is some(reported)
      and mismatch(reported, run.implied_in_progress(), tolerance) is some(in_progress) {
    found.push(:in_progress_mismatch(in_progress))
  }

  found
}

fn mismatch(reported: F64, implied: F64, tolerance: Tolerance) -> Mismatch? {
  if (implied - reported).abs() <= tolerance * reported { return none }
  Mismatch { reported, implied }
}

fn in_resources(run: Run, tolerance: Tolerance) -> List<Inconsistency> {
  claim result.is_empty() == resources_can_be_true(run.resources, tolerance)
  claim every reason in result { is_true_of(reason, run, tolerance) }

  var found = List<Inconsistency>(), seen = Set<Text>()
  for at, usage in run.resources {
    invariant found.is_empty() == resources_can_be_true(run.resources[..at], tolerance)
    invariant every reason in found { is_true_of(reason, run, tolerance) }
    invariant every name: Text {
      seen.has(name) == any earlier in run.resources[..at] { earlier.resource == name }
    }

    if seen.has(usage.resource) { found.push(:repeated_resource(usage.resource)) }
    seen.add(usage.resource)

    if is_bad(usage.capacity) or usage.capacity == 0.0 {
      found.push(:bad_number(:capacity(usage.resource)))
    }

    if is_bad(usage.utilization) {
      found.push(:bad_number(:utilization(usage.resource)))
    } else if usage.utilization > 1.0 + tolerance {
      // Monitors sample, so a resource that's flat out often reads a little over 100%.
      found.push(:over_capacity(usage))
    }
  }

  found
}

// Explains an inconsistency of this run. Its plain text can't tell that the run is a hang.
pub fn Inconsistency.text_for(self, run: Run) -> Text {
  if run.is_hang() and self is :in_progress_mismatch(Mismatch { reported, implied }) {
    return "nothing finished, which implies {words.number(implied)} requests in progress, not {words.number(reported)}"
  }

  "{self}"
}

Inconsistency is Shown {
  fn text(self) -> Text {
    match self {
      :bad_number(field) => "{field} is out of range"
      :more_failures_than_requests => "more requests failed than finished"
      :clients_mismatch(Mismatch { reported, implied }) => {
        usual_cause = if implied < reported {
          "look for an unreported pause, untimed failures or an overloaded load generator"
        } else {
          "look for a percentile in place of the mean, or a time that isn't in seconds"
        }

        "throughput x (response + pause) implies {words.number(implied)} clients; {usual_cause}"
      }
      :in_progress_mismatch(Mismatch { reported, implied }) => "throughput x response implies {words.number(implied)} requests in progress, not {words.number(reported)}"
      :over_capacity(usage) =>
        "{words.name(usage.resource)} can't be {words.percent(usage.utilization)} busy"
      :repeated_resource(resource) => "{words.name(resource)} is listed more than once"
      :pause_differs(seconds) =>
        "its pause isn't the prevailing {words.seconds(seconds)}, so its load isn't comparable"
    }
  }
}

Field is Shown {
  fn text(self) -> Text {
    match self {
      :clients => "clients"
      :requests_per_second => "requests_per_second"
      :failures_per_second => "failures_per_second"
      :response_seconds => "response_seconds"
      :pause_seconds => "pause_seconds"
      :failure_seconds => "failure_seconds"
      :in_progress => "in_progress"
      :utilization(resource) => "the utilization of {words.name(resource)}"
      :capacity(resource) => "the capacity of {words.name(resource)}"
    }
  }
}
