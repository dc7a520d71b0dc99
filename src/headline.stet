// Writes a report's result in one line, for a build log.

import ../scaling { Bottleneck, Point, Report }
import ./goal { Answer }
import ./summary { peak_load, run_counts }
import ./words { clients, name, number }

pub fn of(report: Report) -> Text {
  var text = "runs: {run_counts(report.findings)}; peak: {peak(report)}"
  if report.answer is some(found) { text.add("; capacity: {capacity(found)}") }
  if report.excluded_within_capacity() is not none { text.add(" (doubtful)") }

  // This comes last, since a name may have a semicolon.
  "{text}; limit: {limit(report.bottleneck)}"
}

fn peak(report: Report) -> Text {
  :fitted(_, top) = report.fit else return "unknown"
  var text = match top {
    :confirmed(at) | :unconfirmed(at) => point(at, report.fall)
    :extrapolated(at) => "{point(at, report.fall)} (extrapolation)"
    :measured(best) => "{number(best.useful_throughput)}/s at a load of {best.clients}"
    :absent => return "none"
  }

  if top is :unconfirmed(_) or report.peak_overshoots { text.add(" (doubtful)") }
  text
}

fn point(at: Point, fall: Int?) -> Text {
  "{number(at.useful_throughput)}/s at a load of {peak_load(at, fall)}"
}

fn capacity(found: Answer) -> Text {
  match found {
    :unknown => "unknown"
    :none_met(_) => "none"
    :between(met, _, estimate) => clients(estimate else met)
    :all_met(_, some(bound)) => "{clients(bound.clients)} (extrapolation)"
    :all_met(heaviest, none) => "{clients(heaviest)} (at least)"
  }
}

fn limit(found: Bottleneck) -> Text {
  if found is :saturated(busiest, _) { name(busiest.demand.resource) } else { "not found" }
}
