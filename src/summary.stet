// Writes a report as plain text.

import unicode

import ../scaling { Bottleneck, Curve, Decline, Finding, Fit, Level, Peak, Point, Reading, Report }
import ./curve { Load, parameter_count }
import ./goal { Answer, Goal, Miss }
import ./words {
  clients, exact_seconds, exact_share, name, number, number_below, percent, seconds, share,
}

pub fn of(report: Report) -> Text {
  var sections = [runs(report.findings)] + tables(report.levels)
  sections.push(bottleneck(report.bottleneck) + passed_over(report.passed_over))
  sections.push(fit(report.fit, report.levels, report.fall) + overshoot(report))
  if report.decline is some(found) { sections.push(decline(found)) }
  if report.goal is some(wanted) and report.answer is some(found) {
    sections.push("{goal(wanted)}\n  {answer(found)}{excluded_warning(report)}")
  }

  sections.join("\n\n")
}

pub fn run_counts(findings: [Finding]) -> Text {
  used = findings.count(finding => finding.verdict is :used(_))
  "{used} used, {findings.size - used} excluded"
}

fn runs(findings: [Finding]) -> Text {
  var text = "Runs: {run_counts(findings)}"
  for index, Finding { run, verdict } in findings {
    label = if run.name.is_empty() { "run {index + 1}" } else { name(run.name) }
    subject = "{label} ({clients(run.clients)})"
    match verdict {
      :used(doubts) => for doubt in doubts { text.add("\n  Suspect, but used: {subject}: {doubt}") }
      :excluded(reasons) => for reason in reasons {
        text.add("\n  Excluded: {subject}: {reason.text_for(run)}")
      }
    }
  }

  text
}

// Returns the table of loads, with a row for each resource, or nothing if no run was used.
fn tables(levels: [Level]) -> List<Text> {
  if levels.is_empty() { return [] }
  var rows: List<List<Text>> = [["Clients", "Runs", "Useful/s", "Response", "Failed"]]
  if levels.any(level => not level.demands.is_empty()) {
    rows[0].append(["Resource", "Busy", "Per request", "Per success"])
  }

  for level in levels {
    load: List<Text> = [
      "{level.clients}",
      "{level.run_count}",
      number(level.useful_throughput),
      level.response_seconds.map(seconds) else "-",
      level.failed_share.map(share) else "-",
    ]

    if level.demands.is_empty() { rows.push(load) }
    for index, demand in level.demands {
      var row: List<Text> = if index == 0 { load } else { ["", "", "", "", ""] }
      per_request = demand.seconds_per_request.map(seconds) else "-"
      per_success = demand.seconds_per_success.map(seconds) else "-"
      row.append([demand.resource, percent(demand.utilization), per_request, per_success])
      rows.push(row)
    }
  }

  [
    unicode.format_table(rows, [
      :right,
      :right,
      :right,
      :right,
      :right,
      :left,
      :right,
      :right,
      :right,
    ]).trim_end(),
  ]
}

fn bottleneck(found: Bottleneck) -> Text {
  match found {
    :saturated(busiest, others) => {
      var text = "Limiting resource: {reading(busiest)}"
      if busiest.demand.ceiling is some(ceiling) {
        text.add("\n  At that demand it allows {number(ceiling)} useful requests/s.")
      }

      for other in others {
        text.add("\n  Also saturated: {name(other.resource)}, {percent(other.utilization)} busy")
      }

      text
    }
    :unsaturated(busiest) =>
      "Limiting resource: none of those measured. The closest was {reading(busiest)}"
    :unmeasured => "Limiting resource: unknown, since no run that was used measured any"
  }
}

fn passed_over(readings: [Reading]) -> Text {
  var text = ""
  for each in readings {
    ceiling = each.demand.ceiling else panic("only a reading with a ceiling is passed over")
    text.add(
      "\n  Passed over: {reading(each)}, since a heavier load delivered more than its {number(ceiling)}/s"
    )
  }

  text
}

fn reading(busiest: Reading) -> Text {
  "{name(busiest.demand.resource)}, {percent(busiest.demand.utilization)} busy at {clients(busiest.clients)}"
}

fn fit(found: Fit, levels: [Level], fall: Int?) -> Text {
  match found {
    :fitted(curve, top) =>
      "{costs(curve, levels.filter(level => level.has_successes()))}\n\n{peak(top, fall)}"
    :too_few_loads(count) =>
      "No curve: it needs successes at {parameter_count} distinct loads, and has {count}"
    :too_steep => "No curve: throughput falls too steeply to fit one, so add runs at lighter loads"
  }
}

fn costs(curve: Curve, fitted: [Level]) -> Text {
  heaviest = fitted.last() else panic("a curve is fitted to some levels")
  shares = curve.shares(Load.of(F64(heaviest.clients)) else panic("a level has a client"))
  var text = "Curve: {number(curve.solo_throughput)}/s for one client, contention {number(curve.contention)}, coordination {number(curve.coordination)}"
  text.add(
    "\n  At {clients(heaviest.clients)}, contention takes {percent(shares.contention)} of linear scaling, and coordination {percent(shares.coordination)}."
  )
  if fitted.size == parameter_count {
    text.add(
      "\n  It has as many parameters as loads, so a close fit is no evidence that it's right."
    )
  }

  text
}

fn peak(top: Peak, fall: Int?) -> Text {
  match top {
    :confirmed(at) => "Peak: {point(at, fall)}. More clients appear to hurt."
    :unconfirmed(at) => "Peak (unconfirmed): {point(at, fall)}. The measurements don't bear it out."
    :extrapolated(at) =>
      "Peak (extrapolation): {point(at, fall)}. That's outside the measured range."
    :absent => "Peak: none, since the curve shows no cost of coordination"
    :measured(best) => "Peak (measured): {number(best.useful_throughput)}/s at {clients(best.clients)}. Throughput had fallen by {clients(best.fall)}, and the curve doesn't follow that."
  }
}

fn point(at: Point, fall: Int?) -> Text {
  "about {number(at.useful_throughput)}/s at a load of {peak_load(at, fall)}"
}

// A peak is before any fall, so its load mustn't be rounded up to that.
pub fn peak_load(at: Point, fall: Int?) -> Text {
  if fall is some(limit) { number_below(at.clients, limit) } else { number(at.clients) }
}

fn overshoot(report: Report) -> Text {
  if not report.peak_overshoots { return "" }
  cap = report.cap else panic("only a cap can be overshot")
  "\n  That's more than the {number(cap.ceiling)}/s that {name(cap.resource)} allows, so distrust this peak and the curve's coordination."
}

fn decline(found: Decline) -> Text {
  "Measured decline: from {throughput(found.best)} to {throughput(found.heaviest)}"
}

fn throughput(level: Level) -> Text {
  "{number(level.useful_throughput)}/s at {clients(level.clients)}"
}

fn goal(wanted: Goal) -> Text {
  "Goal: a mean response time of at most {exact_seconds(wanted.response_seconds)}, with at most {exact_share(wanted.failed_share)} of requests failing."
}

fn answer(found: Answer) -> Text {
  match found {
    :unknown => "Whether it's met is unknown, since no run was used."
    :none_met(missed) => "It was missed even at the lightest load, {miss(missed)}."
    :between(met, missed, estimate) => {
      var text = "It was met up to {clients(met)}, and missed at {miss(missed)}."
      if estimate is some(count) {
        text.add(
          "\n  A straight line between those two loads gives an estimate of {clients(count)}."
        )
      }

      text
    }
    :all_met(heaviest, bound) => {
      var text = "It was met at every measured load, up to {clients(heaviest)}."
      if bound is some(most) {
        text.add(
          "\n  By extrapolation from what {name(most.resource)} allows, it can't be expected to hold beyond {clients(most.clients)}."
        )
      }

      text
    }
  }
}

fn excluded_warning(report: Report) -> Text {
  load = report.excluded_within_capacity() else return ""
  "\n  A run at {clients(load)} was excluded, so distrust that number."
}

fn miss(missed: Miss) -> Text {
  reasons = missed.reasons.map(reason => match reason {
    :too_slow => "responses were too slow"
    :too_many_failed => "too many requests failed"
    :hang => "a run hung"
  })

  "{clients(missed.clients)}, where {reasons.join(" and ")}"
}
