// Tries estimates and bounds that reach the load of a run that was excluded.

import scaling { Goal, Options, Report, Run, examine }

import ../src/samples { failing, steady, using }

fn within(response_seconds: F64) -> Options { Options { goal: Goal { response_seconds } } }

// The collapse doesn't obey Little's law, so it's excluded.
fn with_collapse_at(clients: Int) -> Report {
  collapse = Run { ..failing(steady(clients, 40.0), 38.0), response_seconds: 0.5 }
  examine([using(steady(32, 1975.0), [("cpu", 0.4)]), collapse], within(0.05))
}

test "a bound that goes past an excluded run is doubtful" {
  report = with_collapse_at(64)
  expect report.headline()
    == "runs: 1 used, 1 excluded; peak: unknown; capacity: 246 clients (extrapolation) (doubtful); limit: not found"
  expect "{report}".lines().last_items(2) == [
    "  By extrapolation from what cpu allows, it can't be expected to hold beyond 246 clients.",
    "  A run at 64 clients was excluded, so distrust that number.",
  ]
}

test "the run has to be above the load that met the goal, and not above the bound" {
  doubted = each(33, 246)
  expect "{with_collapse_at(doubted)}".ends_with(
    "\n  A run at {doubted} clients was excluded, so distrust that number."
  )

  report = with_collapse_at(each(32, 247))
  expect report.headline()
    == "runs: 1 used, 1 excluded; peak: unknown; capacity: 246 clients (extrapolation); limit: not found"
  expect "{report}".ends_with("to hold beyond 246 clients.")
}
