// Tries estimates and bounds that reach the load of a run that was excluded.

import scaling { Report, Run, examine }

import ../src/samples { failing, hung, steady, using, within }

// The collapse doesn't obey Little's law, so it's excluded.
fn with_collapse_at(clients: Int) -> Report {
  collapse = Run { ..failing(steady(clients, 40.0), 38.0), response_seconds: 0.5 }
  examine([using(steady(32, 1975.0), [("cpu", 0.4)]), collapse], within(0.05))
}

test "a bound that goes past an excluded run is doubtful" {
  report = with_collapse_at(64)
  expect report.headline()
    == "runs: 1 used, 1 excluded; peak: unknown; capacity: 246 clients (extrapolation) (doubtful); limit: not found"
  expect "{report}".lines().last_items(2) == [
    "  By extrapolation from what cpu allows, it can't be expected to hold beyond 246 clients.",
    "  A run at 64 clients was excluded, so distrust that number.",
  ]
}

test "the run has to be above the load that met the goal, and not above the bound" {
  doubted = each(33, 246)
  expect "{with_collapse_at(doubted)}".ends_with(
    "\n  A run at {doubted} clients was excluded, so distrust that number."
  )

  report = with_collapse_at(each(32, 247))
  expect report.headline()
    == "runs: 1 used, 1 excluded; peak: unknown; capacity: 246 clients (extrapolation); limit: not found"
  expect "{report}".ends_with("to hold beyond 246 clients.")
}

type Clients = Int where -1 <= it <= 50
type Spoiler = too_slow | overfull | not_a_number | other_pause | hang_with_none_in_progress
data Spoiled { clients: Clients, flaw: Spoiler }

fn Spoiled.run(self) -> Run {
  run = steady(@clients, 1000.0)
  match @flaw {
    :too_slow => Run { ..run, response_seconds: 9.0 }
    :overfull => using(run, [("cpu", 2.0)])
    :not_a_number => failing(run, F64.nan())
    :other_pause => Run {
      ..steady(@clients, F64(@clients)),
      response_seconds: 0.0,
      pause_seconds: 1.0,
    }
    :hang_with_none_in_progress => Run { ..hung(@clients), in_progress: 0.0 }
  }
}

test "a capacity that reaches any excluded run has a warning, and nothing else changes" (
  spoiled: [Spoiled; 3],
) {
  // These give none met, an estimate, no estimate, a bound and no bound.
  (heaviest, seconds, met, capacity) = each(
    (steady(40, 1000.0), 0.005, 0, 0),
    (steady(40, 1000.0), 0.03, 10, 30),
    (failing(steady(40, 1000.0), 100.0), 0.03, 10, 10),
    (using(steady(20, 1000.0), [("cpu", 1.0)]), 0.04, 20, 40),
    (steady(20, 1000.0), 0.04, 20, 20),
  )

  sound = [steady(1, 100.0), steady(10, 1000.0), heaviest]
  plain = examine(sound, within(seconds))
  report = examine(sound + spoiled.map(one => one.run()), within(seconds))
  expect report.findings[3..].all(finding => finding.verdict is :excluded(_))
  expect Report { ..report, findings: plain.findings } == plain

  reached = spoiled.map(one => one.clients).filter(load => met < load <= capacity).min()
  expect report.excluded_within_capacity() == reached

  var ending: Text = "{plain}".cut_text("\nGoal: ").1 else panic("it has a goal")
  var headline = plain.headline().replace("0 excluded", "3 excluded")
  if reached is some(load) {
    ending.add("\n  A run at {load} clients was excluded, so distrust that number.")
    headline = headline.replace("; limit", " (doubtful); limit")
  }

  expect "{report}".ends_with(ending) and report.headline() == headline
}
