// Tries the headline against a reader who has only the printed report.

import scaling { Options, examine }

import ./sketches { Sketch, any_goal }

// Returns the text between two marks, if it has the first.
fn between(text: Str, start: Str, end: Str) -> Text? {
  (try text.cut_text(start).1).cut_text(end).0
}

// Works the headline out from the printed report alone, as a reader would.
pub fn headline_from(printed: Str) -> Text {
  text = "{printed}\n"
  runs = between(text, "Runs: ", "\n") else panic("every report counts its runs")
  doubt = if text.contains("so distrust that number.") { " (doubtful)" } else { "" }
  capacity = if text.contains("\nGoal: ") { "capacity: {capacity_from(text)}{doubt}; " } else { "" }
  limit = if text.contains("\nLimiting resource: cpu, ") { "cpu" } else { "not found" }
  "runs: {runs}; peak: {peak_from(text)}; {capacity}limit: {limit}"
}

fn peak_from(text: Str) -> Text {
  line = between(text, "\nPeak", "\n") else return "unknown"
  if line.starts_with(": none") { return "none" }
  if between(line, "(measured): ", " client") is some(best) {
    return best.replace(",", "").replace(" at ", " at a load of ")
  }

  var peak = between(line, "about ", ". ") else panic("any other peak is about some point")
  if line.contains("(extrapolation)") { peak.add(" (extrapolation)") }
  if line.contains("(unconfirmed)") or text.contains("distrust this peak") {
    peak.add(" (doubtful)")
  }

  peak
}

fn capacity_from(text: Str) -> Text {
  if between(text, "an estimate of ", ".") is some(estimate) { return estimate }
  if between(text, "to hold beyond ", ".") is some(bound) { return "{bound} (extrapolation)" }
  if between(text, "every measured load, up to ", ".") is some(all) { return "{all} (at least)" }
  if between(text, "It was met up to ", ", and") is some(met) { return met }
  if text.contains("missed even at the lightest load") { "none" } else { "unknown" }
}

test "the headline says what the printed report does, in the same digits" (sketches: List<Sketch>) {
  runs = sketches.map(sketch => sketch.run())
  report = examine(runs, Options { goal: any_goal() })
  expect report.headline() == headline_from("{report}")
  expect examine(runs).headline() == headline_from("{examine(runs)}")
}
