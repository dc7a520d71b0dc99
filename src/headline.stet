// Writes a report's result in one line, for a build log.

import ../scaling { Bottleneck, Point, Report }
import ./summary { peak_load, run_counts }
import ./words { name, number }

pub fn of(report: Report) -> Text {
  "runs: {run_counts(report.findings)}; peak: {peak(report)}; limit: {limit(report.bottleneck)}"
}

fn peak(report: Report) -> Text {
  :fitted(_, top) = report.fit else return "unknown"
  var text = match top {
    :confirmed(at) | :unconfirmed(at) => point(at, report.fall)
    :extrapolated(at) => "{point(at, report.fall)} (extrapolation)"
    :measured(best) => "{number(best.useful_throughput)}/s at a load of {best.clients}"
    :absent => return "none"
  }

  if top is :unconfirmed(_) or report.peak_overshoots { text.add(" (doubtful)") }
  text
}

fn point(at: Point, fall: Int?) -> Text {
  "{number(at.useful_throughput)}/s at a load of {peak_load(at, fall)}"
}

fn limit(found: Bottleneck) -> Text {
  if found is :saturated(busiest, _) { name(busiest.demand.resource) } else { "not found" }
}
