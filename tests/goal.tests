// Tries goals, and the answers that they get.

import scaling {
  Answer, Cap, ExtrapolatedBound, FailureLimit, Goal, Miss, Options, Reason, ResponseLimit, Run,
  examine,
}

import ../src/samples {
  failing, hung, long_ramp, rising_ramp, short_ramp, steady, timed_apart, using, within,
}

fn allowing(response_seconds: F64, failed_share: F64) -> Options {
  Options { goal: Goal { response_seconds, failed_share } }
}

fn answer(runs: [Run], options: Options) -> Answer {
  examine(runs, options).answer else panic("a goal gets an answer")
}

fn miss(clients: Int, reasons: [Reason]) -> Miss { Miss { clients, reasons } }

fn bound(clients: Int, resource: Str) -> ExtrapolatedBound {
  ExtrapolatedBound { clients, resource }
}

// The printed report's last section.
fn ending(runs: [Run], options: Options) -> Text {
  "{examine(runs, options)}".split_text("\n\n").last() else panic("every report has one")
}

test "by default there's no goal, and no answer" {
  report = examine(short_ramp())
  expect report.goal is none and report.answer is none and not "{report}".contains("Goal")
}

test "a goal's limits have ranges" {
  expect [0.0, -1.0, F64.infinity(), F64.nan()].all(x => ResponseLimit.of(x) is none)
  expect [5e-324, F64.max_value()].all(x => ResponseLimit.of(x) is not none)
  expect [-0.01, 1.0, F64.nan()].all(x => FailureLimit.of(x) is none)
  expect [0.0, 0.999].all(x => FailureLimit.of(x) is not none)
}

test "the answer is unknown if no run was used" {
  runs = each<List<Run>>([], [Run { ..steady(8, 700.0), clients: 0 }])
  expect answer(runs, within(1.0)) == :unknown
  expect ending(runs, within(1.0)) == """
    Goal: a mean response time of at most 1 s, with at most 1% of requests failing.
      Whether it's met is unknown, since no run was used.
    """
}

test "if every load meets the goal, the cap bounds it, and that's labeled as extrapolation" {
  expect answer(short_ramp(), within(0.2)) == :all_met(75, bound(120, "db"))
  expect examine(short_ramp(), within(0.2)).peak_overshoots
  expect ending(short_ramp(), within(0.2)) == """
    Goal: a mean response time of at most 200 ms, with at most 1% of requests failing.
      It was met at every measured load, up to 75 clients.
      By extrapolation from what db allows, it can't be expected to hold beyond 120 clients.
    """
}

test "the answer is between the last load that met the goal and the first that missed it" {
  expect answer(long_ramp(), within(0.2)) == :between(100, miss(150, [:too_slow]), 113)
  expect answer(long_ramp(), within(0.086)) == :between(100, miss(150, [:too_slow]), 100)
  expect answer(long_ramp(), within(0.085)) == :between(75, miss(100, [:too_slow]), 99)
  expect ending(long_ramp(), within(0.2)) == """
    Goal: a mean response time of at most 200 ms, with at most 1% of requests failing.
      It was met up to 100 clients, and missed at 150 clients, where responses were too slow.
      A straight line between those two loads gives an estimate of 113 clients.
    """
}

test "none met the goal if the lightest load missed it" {
  expect answer(long_ramp(), within(0.01)) == :none_met(miss(10, [:too_slow]))
  expect ending(long_ramp(), allowing(0.01234, 0.00001234)) == """
    Goal: a mean response time of at most 12.34 ms, with at most 0.001234% of requests failing.
      It was missed even at the lightest load, 10 clients, where responses were too slow.
    """
}

test "fast failures don't meet a goal" {
  runs = [steady(8, 700.0), failing(steady(16, 1000.0), 10.0), failing(steady(32, 5000.0), 4000.0)]
  expect examine(runs).levels.map(level => level.failed_share) == [0.0, 0.01, 0.8]
  expect examine(runs).levels[2].response_seconds == 0.0064
  expect answer(runs, within(0.05)) == :between(16, miss(32, [:too_many_failed]), none)
  expect answer(runs, allowing(0.012, 0.0))
    == :between(8, miss(16, [:too_slow, :too_many_failed]), none)
}

test "repeats are judged together and each by itself, and the answer needs no curve" {
  runs = [steady(8, 400.0), steady(8, 800.0), steady(16, 900.0)]
  expect examine(runs).fit == :too_few_loads(2)
  expect answer(runs, within(0.014)) == :none_met(miss(8, [:too_slow]))

  // The slower run at 8 took 20 ms, which is within this tolerance of the goal.
  expect answer(runs, Options { ..within(0.014), tolerance: 0.5 })
    == :between(8, miss(16, [:too_slow]), 9)

  expect answer([steady(10, 1000.0), timed_apart()], within(0.014))
    == :none_met(miss(10, [:too_slow, :too_many_failed]))
}

test "a stalled repeat is too slow, though its level isn't, so there's no estimate" {
  runs = rising_ramp() + [steady(32, 0.5)]
  expect examine(runs).levels[3].response_seconds == 0.0323968615540
  expect answer(runs, within(0.05)) == :between(16, miss(32, [:too_slow]), none)
}

test "a repeat in which everything timed out misses just for its failures" {
  response_seconds = each(F64.nan(), 64.0)
  dead = Run { ..failing(steady(32, 0.5), 0.5), response_seconds, failure_seconds: 64.0 }
  expect answer(rising_ramp() + [dead], within(0.05))
    == :between(16, miss(32, [:too_many_failed]), none)
}

test "a repeat has to miss by more than the tolerance" {
  expect answer(rising_ramp() + [steady(32, 625.0)], within(0.05)) == :all_met(32, none)
  expect answer(rising_ramp() + [steady(32, 609.0)], within(0.05))
    == :between(16, miss(32, [:too_slow]), none)
  expect answer(rising_ramp() + [failing(steady(32, 1000.0), 10.4)], within(0.05))
    == :all_met(32, none)
  expect answer(rising_ramp() + [failing(steady(32, 1000.0), 10.6)], within(0.05))
    == :between(16, miss(32, [:too_many_failed]), none)
}

test "if the level is too slow as well, the estimate comes from the level's time" {
  expect answer([steady(10, 1000.0), steady(30, 1500.0), steady(30, 500.0)], within(0.02))
    == :between(10, miss(30, [:too_slow]), 20)
}

test "a hang misses the goal, even beside a good repeat" {
  level = examine(rising_ramp() + [hung(32)]).levels[3]
  expect level.response_seconds == 0.0162025316456 and level.failed_share == 0.0
  expect answer(rising_ramp() + [hung(32)], within(0.05)) == :between(16, miss(32, [:hang]), none)
  expect answer(rising_ramp() + [hung(64)], within(0.05)) == :between(32, miss(64, [:hang]), none)
}

test "every reason is printed, and the answer follows even a decline" {
  runs = [steady(1, 100.0), hung(8), failing(steady(8, 20.0), 10.0)]
  expect ending(runs, within(0.05)).lines()[1..] == [
    "  It was met up to 1 client, and missed at 8 clients, where responses were too slow and too many requests failed and a run hung.",
  ]
}

test "only the lightest miss counts" {
  runs = [steady(1, 100.0), steady(8, 200.0), steady(16, 1230.0), steady(32, 1975.0)]
  expect answer(runs, within(0.02)) == :between(1, miss(8, [:too_slow]), 3)
  expect answer(runs[1..], within(0.02)) == :none_met(miss(8, [:too_slow]))
}

test "an excluded run misses no goal" {
  var runs = rising_ramp()
  runs[1] = each(Run { ..runs[1], response_seconds: 0.04 }, Run { ..hung(8), in_progress: 0.0 })
  expect answer(runs, within(0.02)) == :all_met(32, none)
}

test "a number that equals the goal meets it, even if it was rounded up" {
  runs = [failing(steady(2, 3.0), 2.0)]
  expect answer(runs, allowing(2.0 / 3.0, 2.0 / 3.0)) == :all_met(2, none)
  expect answer(runs, allowing(0.666666666666, 0.666666666666))
    == :none_met(miss(2, [:too_slow, :too_many_failed]))
}

test "no goal lets every request fail" {
  laxest = allowing(F64.max_value(), 1.0 - F64.epsilon())
  expect answer([failing(steady(8, 700.0), 700.0)], laxest)
    == :none_met(miss(8, [:too_many_failed]))
}

// A run with no pause, whose throughput is just what its response time requires.
fn taking(clients: Int, response_seconds: F64) -> Run {
  Run { ..steady(clients, F64(clients) / response_seconds), response_seconds }
}

test "an estimate is what whole numbers give, even where the line lands on one" {
  fast = each(15, 100, 1001)
  rise = each(2, 10, 200)
  runs = [taking(100, F64(fast) / 1000.0), taking(200, F64(fast + rise) / 1000.0)]
  for ms in 0..rise {
    expect answer(runs, within(F64(fast + ms) / 1000.0))
      == :between(100, miss(200, [:too_slow]), 100 + 100 * ms / rise)
  }
}

test "an estimate never reaches the load that missed, however narrowly it did" {
  (met, missed) = each((1, 2), (100, 200), (1 << 59, (1 << 59) + 3))
  expect answer([taking(met, 1.0), taking(missed, 9.0)], within(8.99999999999))
    == :between(met, miss(missed, [:too_slow]), missed - 1)
}

test "nor is it below a load whose response time was rounded up past the goal" {
  expect answer([taking(100, 2.0 / 3.0), taking(200, 1.0)], within(2.0 / 3.0))
    == :between(100, miss(200, [:too_slow]), 100)
}

test "a bound needs a pause and a cap" {
  expect answer(short_ramp(), Options { ..within(0.2), allows_mixed_pauses: true })
    == :all_met(75, none)
  bare = short_ramp().map(run => using(run, []))
  expect answer(bare, within(0.2)) == :all_met(75, none)
  expect ending(bare, within(0.2)).ends_with("up to 75 clients.")
}

test "there's no bound once throughput has halved, however idle the cpu is" {
  runs = [(1, 100.0, 0.01), (8, 700.0, 0.07), (16, 800.0, 0.08), (32, 400.0, 0.04)].map(
    ((clients, rate, cpu)) => using(steady(clients, rate), [("cpu", cpu)])
  )
  expect answer(runs, within(0.1)) == :all_met(32, none)
  expect examine(runs, within(0.1)).headline()
    == "runs: 4 used, 0 excluded; peak: 723/s at a load of 12.4 (doubtful); capacity: 32 clients (at least); limit: not found"
}

test "a decline rules a bound out, though there's a cap" {
  runs = [
    steady(1, 100.0),
    steady(8, 609.0),
    steady(32, 1129.0),
    using(steady(128, 810.0), [("cpu", 0.99)]),
  ]
  expect answer(runs, within(0.2)) == :all_met(128, none) and examine(runs).cap is not none
}

test "a bound heeds a resource that the heaviest load didn't measure, unless it was outdone" {
  lighter = [(1, 100.0, 0.1), (8, 700.0, 0.7), (16, 950.0, 0.95)].map(
    ((clients, rate, cpu)) => using(steady(clients, rate), [("cpu", cpu)])
  )
  runs = lighter + [each(using(steady(32, 1000.0), [("net", 0.01)]), steady(32, 1000.0))]
  expect answer(runs, within(0.1)) == :all_met(32, bound(100, "cpu"))
  expect examine(runs).cap == Cap { resource: "cpu", ceiling: 1000.0 }

  expect answer(lighter + [using(steady(32, 1100.0), [("net", 0.5)])], within(0.1))
    == :all_met(32, bound(220, "net"))
}

test "a bound is never below the heaviest load, and is labeled even there" {
  run = using(Run { ..steady(100, 96.0), response_seconds: 1.0 }, [("db", 1.0), ("cache", 1.0)])
  expect answer([run], within(1.0)) == :all_met(100, bound(100, "cache"))
  expect ending([using(run, [("a\nb", 1.0)])], within(1.0)).lines()[2..] == [
    "  By extrapolation from what a\u{fffd}b allows, it can't be expected to hold beyond 100 clients.",
  ]
}

test "rounding errors don't take a client off a bound" {
  expect answer([using(steady(1, 100.0), [("db", 1.0)])], within(1.15))
    == :all_met(1, bound(115, "db"))
  expect answer([using(steady(1, 100.0), [("db", 0.3)])], within(0.3))
    == :all_met(1, bound(100, "db"))
}

test "a bound above 1e18 is left out" {
  runs = [using(steady(1, 100.0), [("db", 1.0)])]
  expect answer(runs, within(1e16)) == :all_met(1, bound(1_000_000_000_000_000_000, "db"))
  expect answer(runs, within(each(1.000001e16, 1e30, F64.max_value()))) == :all_met(1, none)

  // The cap allows less than that here, but the heaviest load is more.
  clients = 1_000_000_000_000_000_001
  huge = using(Run { ..steady(clients, 0.96e18), response_seconds: 1.0 }, [("db", 1.0)])
  expect answer([huge], within(1.0)) == :all_met(clients, none)
}
