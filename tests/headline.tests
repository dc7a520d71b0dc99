// Tries the report's one-line headline.

import scaling { Options, Run, examine }

import ../src/samples {
  failing, hung, lawful, plateau, rising_ramp, short_ramp, steady, steep_fall, using, within,
}

fn headline(runs: [Run], options: Options = Options {}) -> Text {
  examine(runs, options).headline()
}

// Returns what the headline says after a part's label.
fn part(label: Str, runs: [Run], options: Options = Options {}) -> Text {
  line = headline(runs, options)
  rest = line.cut_text("{label}: ").1 else panic("the headline has that part")
  if label == "limit" { rest } else { rest.cut_text("; ").0 }
}

fn nightly() -> List<Run> {
  [
    using(steady(1, 100.0), [("cpu", 0.08)]),
    using(steady(8, 609.0), [("cpu", 0.5)]),
    using(Run { ..steady(16, 917.0), response_seconds: 0.05 }, [("cpu", 0.75)]),
    using(steady(32, 1129.0), [("cpu", 0.94)]),
    using(failing(steady(128, 1010.0), 200.0), [("cpu", 0.99)]),
  ]
}

test "with no goal, the headline has the runs, the peak and the limit" {
  expect headline(nightly())
    == "runs: 4 used, 1 excluded; peak: 1145/s at a load of 40.1; limit: cpu"
  expect headline([]) == "runs: 0 used, 0 excluded; peak: unknown; limit: not found"
}

test "with a goal, it has the capacity, which is the estimate if there's one" {
  expect headline(nightly(), within(0.02))
    == "runs: 4 used, 1 excluded; peak: 1145/s at a load of 40.1; capacity: 18 clients (doubtful); limit: cpu"
  expect "{examine(nightly(), within(0.02))}".lines().last_items(2) == [
    "  A straight line between those two loads gives an estimate of 18 clients.",
    "  A run at 16 clients was excluded, so distrust that number.",
  ]
}

test "with no estimate, the capacity is the load up to which the goal was met" {
  runs = rising_ramp() + [hung(64)]
  expect headline(runs, within(0.05))
    == "runs: 5 used, 0 excluded; peak: 1975/s at a load of 32; capacity: 32 clients; limit: not found"
}

test "if all met and there's no bound, the capacity is at least the heaviest load" {
  expect headline([steady(1, 100.0), steady(2, 200.0), steady(4, 400.0)], within(0.02))
    == "runs: 3 used, 0 excluded; peak: none; capacity: 4 clients (at least); limit: not found"
}

test "there's no capacity if none met, and no limit if nothing is saturated" {
  runs = [steady(1, 100.0), steady(2, 200.0), using(steady(4, 400.0), [("cpu", 0.6)])]
  expect headline(runs, within(0.005))
    == "runs: 3 used, 0 excluded; peak: none; capacity: none; limit: not found"
}

test "an unconfirmed peak is doubtful, and just once if it also overshoots" {
  runs = plateau()
  expect headline(runs, Options { ..within(0.1), tolerance: each(0.05, 0.01) })
    == "runs: 6 used, 0 excluded; peak: 102/s at a load of 12.6 (doubtful); capacity: 10 clients; limit: db"
}

test "the limit comes last, and is written as the full report writes it" {
  expect headline([steady(1, 100.0), using(steady(2, 100.0), [("db; a\nb", 1.0)])], within(0.015))
    == "runs: 2 used, 0 excluded; peak: unknown; capacity: 1 client; limit: db; a\u{fffd}b"
}

test "with no runs, the capacity is unknown" {
  expect headline([], within(1.0))
    == "runs: 0 used, 0 excluded; peak: unknown; capacity: unknown; limit: not found"
}

test "a bound is labeled as extrapolation, even at the heaviest load" {
  expect part("capacity", short_ramp(), within(0.2)) == "120 clients (extrapolation)"
  expect part("capacity", [using(steady(100, 100.0), [("db", 1.0)])], within(1.0))
    == "100 clients (extrapolation)"
}

test "a large capacity is written as the full report writes it" {
  runs = [steady(1000, 1000.0), steady(2000, 1000.0)]
  expect part("capacity", runs, within(1.25)) == "1,250 clients"
  expect "{examine(runs, within(1.25))}".ends_with("an estimate of 1,250 clients.")
}

test "an extrapolated peak is labeled, above or below the measured loads" {
  loads = each([1, 4, 16], [64, 128, 256])
  expect part("peak", lawful(loads, 100.0, 0.04, 0.0006))
    == "1144/s at a load of 40 (extrapolation)"
}

test "an extrapolated peak that overshoots has both remarks" {
  expect part("peak", short_ramp()) == "237/s at a load of 480 (extrapolation) (doubtful)"
}

test "a peak that's just before the fall isn't given as the fall" {
  runs = [steady(1, 100.0), steady(8, 609.0), steady(32, 1128.5), hung(40)]
  expect part("peak", runs) == "1144/s at a load of 39.9 (extrapolation)"
}

test "a measured peak has the same form, and every digit of its load" {
  best = each(3200, (1 << 58) + 1)
  runs = [steady(best / 4, 100.0), steady(best / 2, 200.0), steady(best, 400.0), hung(best + 1)]
  expect part("peak", runs) == "400/s at a load of {best}"
}

test "a fall that's too steep for a curve leaves the peak unknown" {
  expect part("peak", steep_fall()) == "unknown"
}

test "the limit is just the limiting resource, and not one that was passed over" {
  light = using(steady(1, 100.0), [("ssd", 0.92)])
  expect part("limit", [light, steady(8, 700.0)]) == "not found"
  expect part("limit", [light, using(steady(8, 700.0), [("cpu", 0.95), ("db", 1.0)])]) == "db"
}

test "nothing in a name can break the line" {
  ending = each("\n", "\r", "\u{b}", "\u{c}", "\u{1e}", "\u{85}", "\u{2028}", "\u{2029}")
  run = Run { ..using(steady(1, 100.0), [("db{ending}", 1.0)]), name: "a{ending}b" }
  expect headline([run, Run { ..run, clients: 0 }])
    == "runs: 1 used, 1 excluded; peak: unknown; limit: db\u{fffd}"
}

test "no name puts a control character or a line separator in it" (run_name: Text, resource: Text) {
  runs = nightly().map(run => Run { ..using(run, [(resource, 1.0)]), name: run_name })
  for c in headline(runs, within(1.0)).chars {
    expect Int(c) is not 0..=0x1f | 0x7f..=0x9f | 0x2028 | 0x2029
  }
}
