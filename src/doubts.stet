// Finds what's suspect about a run that was used. Each of these can be true, so none excludes it.

import ./audit { Tolerance }
import ./curve { Curve, Load }
import ./run { Run }
import ./words

pub type Doubt =
  // The run counts as a hang, but a broken load generator would look the same.
  | nothing_finished
  // A request takes more of this resource's time than it lasts. That needs background work, or a
  // request that uses several cores at once.
  | demand_exceeds_response(resource: Text)
  // The useful throughput is further from the curve than the tolerance. Either the run is odd or
  // the curve doesn't describe this system, and dropping the run would assume the first.
  | off_curve(predicted: F64)

pub fn about(run: Run, curve: Curve?, tolerance: Tolerance) -> List<Doubt> {
  var found = List<Doubt>()
  if run.is_hang() { found.push(:nothing_finished) }
  for usage in run.resources {
    if usage.busy() > (1.0 + tolerance) * run.implied_in_progress() {
      found.push(:demand_exceeds_response(usage.resource))
    }
  }

  load = Load.of(F64(run.clients)) else panic("a run that's used has a client")
  if curve?.throughput(load) is some(predicted)
      and not run.useful_throughput().is_near(predicted, tolerance * predicted) {
    found.push(:off_curve(predicted))
  }

  found
}

Doubt is Shown {
  fn text(self) -> Text {
    match self {
      :nothing_finished => "nothing finished; check that the load generator ran"
      :demand_exceeds_response(resource) => "the demand on {words.name(resource)} is longer than the response time; look for background work"
      :off_curve(predicted) =>
        "its useful throughput is off the curve's {words.number(predicted)}/s"
    }
  }
}
