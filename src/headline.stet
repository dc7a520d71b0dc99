// Writes a report's result in one line, for a build log.

import ../scaling { Bottleneck, Point, Report }
import ./goal { Answer, capacity_of }
import ./summary { peak_load, run_counts }
import ./words { clients, name, number }

pub fn of(report: Report) -> Text {
  var text = "runs: {run_counts(report.findings)}; peak: {peak(report)}"
  if report.answer is some(found) { text.add("; capacity: {capacity(found, report)}") }

  // This comes last, since a name may have a semicolon.
  "{text}; limit: {limit(report.bottleneck)}"
}

fn peak(report: Report) -> Text {
  :fitted(_, top) = report.fit else return "unknown"
  var text = match top {
    :confirmed(at) | :unconfirmed(at) => point(at, report.fall)
    :extrapolated(at) => "{point(at, report.fall)} (extrapolation)"
    :measured(best) => "{number(best.useful_throughput)}/s at a load of {best.clients}"
    :absent => return "none"
  }

  if top is :unconfirmed(_) or report.peak_overshoots { text.add(" (doubtful)") }
  text
}

fn point(at: Point, fall: Int?) -> Text {
  "{number(at.useful_throughput)}/s at a load of {peak_load(at, fall)}"
}

fn capacity(answer: Answer, report: Report) -> Text {
  if answer is :unknown { return "unknown" }
  found = capacity_of(answer) else return "none"
  var text = clients(found.estimate_or_bound else found.met)
  if answer is :all_met(_, some(_)) { text.add(" (extrapolation)") }
  if answer is :all_met(_, none) { text.add(" (at least)") }
  if report.excluded_within_capacity() is not none { text.add(" (doubtful)") }
  text
}

fn limit(found: Bottleneck) -> Text {
  if found is :saturated(busiest, _) { name(busiest.demand.resource) } else { "not found" }
}
