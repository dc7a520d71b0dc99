// Tries peaks that the measurements don't bear out. src/peak.tests tries the edges of the rule.

import scaling { Run, examine }

import ../src/samples { hung, steady }

fn peak_in_headline(runs: [Run]) -> Text {
  rest = examine(runs).headline().cut_text("peak: ").1 else panic("every headline has a peak")
  rest.cut_text("; ").0
}

test "a plateau isn't reported as a confirmed peak" {
  runs = [1, 2, 4, 8, 16, 32, 64].map(clients => steady(clients, 100.0 * F64(min(clients, 8))))
  report = examine(runs)
  expect report.fit is :fitted(_, :unconfirmed(_)) and report.decline is none
}

test "a peak that's far above or below the best that was measured is doubtful" {
  (points, peak) = each<(List<(Int, F64)>, Text)>(
    (
      [(1, 100.0), (8, 800.0), (16, 1550.0), (32, 1600.0), (1024, 1000.0)],
      "2668/s at a load of 106",
    ),
    ([(1, 100.0), (2, 200.0), (4, 400.0), (8, 120.0)], "294/s at a load of 4.2"),
  )

  runs = points.map(((clients, rate)) => steady(clients, rate))
  expect examine(runs).fit is :fitted(_, :unconfirmed(_))
  expect peak_in_headline(runs) == "{peak} (doubtful)"
}

test "a hang far beyond a plateau doesn't confirm a peak on it" {
  runs = [steady(1, 100.0)] + [8, 32, 128, 256].map(clients => steady(clients, 800.0)) + [hung(512)]
  expect examine(runs).fit is :fitted(_, :unconfirmed(_))
  expect peak_in_headline(runs) == "1035/s at a load of 53.5 (doubtful)"
}
