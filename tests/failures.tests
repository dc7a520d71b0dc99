// Tries that failed requests never count as useful throughput.

import scaling { Run, examine }

import ../src/rounding { rounded }
import ./sketches { Sketch, used_runs }

test "a level's throughput is the mean of its successes" (sketches: List<Sketch>) {
  report = examine(sketches.map(sketch => sketch.run()))
  for level in report.levels {
    repeats = used_runs(report).filter(run => run.clients == level.clients)
    successes =
      repeats.sum(run => run.requests_per_second) - repeats.sum(run => run.failures_per_second)
    expect level.run_count == repeats.size
      and level.useful_throughput == rounded(successes / F64(repeats.size))
  }
}

test "extra failures don't move the curve" (sketches: List<Sketch>, extra: u8) {
  runs = sketches.map(sketch => Sketch { ..sketch, flaw: :sound }.run())
  padded = runs.map(run => {
    rate = run.requests_per_second + F64(extra)
    Run {
      ..run,
      requests_per_second: rate,
      failures_per_second: run.failures_per_second + F64(extra),
      response_seconds: F64(run.clients) / rate,
    }
  })

  expect examine(padded).fit == examine(runs).fit
}
