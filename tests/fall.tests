// Tries the peak on load tests in which useful throughput fell and stayed down.

import scaling { Measured, Options, Report, Run, examine }

import ../src/samples { failing, lawful, rising_ramp, steady, steep_fall }

// A run that finishes 5000 requests/s, of which only a few succeed.
fn collapsed(clients: Int, successes: F64) -> Run {
  failing(steady(clients, 5000.0), 5000.0 - successes)
}

fn peak_line(report: Report) -> Text {
  "{report}".lines().first_where(line => line.starts_with("Peak")) else panic("no peak line")
}

test "the peak isn't put beyond a collapse, or denied" {
  heavier = each<List<Run>>(
    [collapsed(64, 10.0)],
    [collapsed(64, 0.0)],
    [collapsed(64, 10.0), collapsed(96, 1.0)],
  )

  expect peak_line(examine(rising_ramp() + heavier))
    == "Peak (measured): 1975/s at 32 clients. Throughput had fallen by 64 clients, and the curve doesn't follow that."
}

test "a dip isn't the fall if throughput recovers to within the tolerance" {
  runs = rising_ramp() + [steady(34, 1500.0), steady(36, 1950.0), collapsed(40, 10.0)]
  (tolerance, fall) = each((0.05, 40), (0.01, 34))
  expect peak_line(examine(runs, Options { tolerance }))
    == "Peak (measured): 1975/s at 32 clients. Throughput had fallen by {fall} clients, and the curve doesn't follow that."
}

test "a curve that follows the fall keeps its peak" {
  expect peak_line(examine(rising_ramp() + [collapsed(64, 100.0)]))
    == "Peak (unconfirmed): about 1780/s at a load of 36.4. The measurements don't bear it out."
}

test "an extrapolated peak stands only if it's before the fall" {
  rising = [steady(1, 100.0), steady(8, 609.0), steady(32, 1129.0)]
  expect examine(rising + [failing(steady(64, 1000.0), 1000.0)]).fit
      is :fitted(_, :extrapolated(point))
    and point.clients.is_near(40.04, 0.005)
  expect peak_line(examine(rising + [failing(steady(40, 1000.0), 1000.0)]))
    == "Peak (measured): 1129/s at 32 clients. Throughput had fallen by 40 clients, and the curve doesn't follow that."
}

test "with no decline, there may be no peak" {
  report = examine(rising_ramp())
  expect report.decline is none and report.fit is :fitted(_, :absent)
}

test "with no curve, a collapse is only a decline" {
  report = examine([steady(1, 100.0), steady(8, 700.0), collapsed(64, 0.0)])
  expect report.fit == :too_few_loads(2)
  expect report.decline?.best.clients == 8 and report.decline?.heaviest.clients == 64
}

test "the fall is reported with no curve" {
  expect examine([steady(8, 700.0), collapsed(64, 0.0), collapsed(96, 0.0)]).fall == 64
  steep = examine(steep_fall())
  expect steep.fit is :too_steep and steep.fall == 200
}

test "a service that never succeeded has nothing to fall from" {
  report = examine([collapsed(8, 0.0), collapsed(64, 0.0)])
  expect report.levels.size == 2 and report.decline is none and report.fall is none
}

test "a program can read a measured peak, whose load is the lightest of the best" {
  report = examine(rising_ramp() + [steady(36, 1975.0), collapsed(40, 0.0)])
  expect report.fit is :fitted(_, :measured(peak))
    and peak == Measured { clients: 32, useful_throughput: 1975.0, fall: 40 }
  expect report.decline?.best.clients == 32
}

// Each load is double the last. There are few throughputs, so that ties and zeros are common.
type SuccessesInHundreds = Int where 0 <= it <= 12

fn doubling(successes: [SuccessesInHundreds]) -> List<Run> {
  List.filled_by(successes.size, i => collapsed(1 << i, 100.0 * F64(successes[i])))
}

// The lightest load such that it and every heavier one fall short of the best.
fn fall_of(runs: [Run], tolerance: F64) -> Int? {
  best = try runs.map(run => run.useful_throughput()).max()
  runs
    .map(run => run.clients)
    .first_where(
      load => runs.all(
        run => run.clients < load or run.useful_throughput() < (1.0 - tolerance) * best
      )
    )
}

// The heaviest load such that it and every lighter one fall short of the best.
fn rise_of(runs: [Run], tolerance: F64) -> Int? {
  best = try runs.map(run => run.useful_throughput()).max()
  runs
    .map(run => run.clients)
    .last_where(
      load => runs.all(
        run => run.clients > load or run.useful_throughput() < (1.0 - tolerance) * best
      )
    )
}

test "a peak is measured exactly when the curve has none between the rise and the fall" (
  successes: [SuccessesInHundreds; 6],
) {
  runs = doubling(successes)
  tolerance = each(0.05, 0.25)
  report = examine(runs, Options { tolerance })
  expect report.fall == fall_of(runs, tolerance)
    and (report.fall is none) == (report.decline is none)
  :fitted(curve, peak) = report.fit else return
  top = max(((1.0 - curve.contention) / curve.coordination).sqrt(), 1.0)
  is_too_early = rise_of(runs, tolerance) is some(rise) and top <= F64(rise)
  if fall_of(runs, tolerance) is some(fall)
      and (curve.coordination == 0.0 or is_too_early or top >= F64(fall)) {
    best = report.decline?.best else panic("a fall is a decline")
    expect peak == :measured(Measured {
      clients: best.clients,
      useful_throughput: best.useful_throughput,
      fall,
    })
  } else {
    expect peak is not :measured(_)
  }
}

test "a peak that's just before the fall isn't printed as the fall" {
  runs = [steady(1, 100.0), steady(8, 609.0), steady(32, 1128.5), collapsed(40, 0.0)]
  expect peak_line(examine(runs))
    == "Peak (extrapolation): about 1144/s at a load of 39.9. That's outside the measured range."
}

// These falls are on each side of where the printed load loses a decimal place.
test "a printed peak is close to the curve's, and before the fall" (gap: u8) {
  fall = each(4, 10, 11, 40, 100, 101, 1000, 12_345)
  top = F64(fall) - 0.0001 - F64(gap) / 256.0
  runs = lawful([1, fall / 2, fall - 1], 100.0, 0.0, 1.0 / (top * top)) + [collapsed(fall, 0.0)]
  (_, rest) = peak_line(examine(runs)).cut_text("at a load of ")
  printed = rest?.cut_text(". ").0.to_float() else panic("the peak has a load")
  expect printed < F64(fall) and printed.is_near(top, 0.01 * top)
}

fn sharp(lightest: F64) -> List<Run> {
  [steady(100, lightest), steady(200, 1000.0), steady(400, 300.0), steady(800, 100.0)]
}

test "the peak isn't put where throughput was still rising" {
  expect peak_line(examine(sharp(800.0)))
    == "Peak (measured): 1000/s at 200 clients. Throughput had fallen by 400 clients, and the curve doesn't follow that."
}

test "with no rise, the peak may be below the lightest load" {
  expect examine(sharp(960.0)).fit is :fitted(_, :extrapolated(point))
    and point.clients.is_near(55.2, 0.05)
}

test "a load at which everything failed counts toward the rise" {
  expect examine(sharp(960.0) + [collapsed(55, 0.0)]).fit is :fitted(_, :extrapolated(_))
  expect examine(sharp(960.0) + [collapsed(56, 0.0)]).fit
    is :fitted(_, :measured(Measured { clients: 200, fall: 400, .. }))
}
