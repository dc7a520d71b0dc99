import ./levels { levels_of }
import ./samples { lawful, steady }

fn measured(points: [(Int, F64)]) -> List<Level> {
  levels_of(points.map(((clients, throughput)) => steady(clients, throughput)))
}

fn label(curve: Curve, levels: [Level]) -> Peak {
  of(curve, levels, downturn_of(levels, 0.05), 0.05)
}

fn rise(levels: [Level], tolerance: Tolerance) -> Int? {
  rise_before(try levels.max_by(level => level.useful_throughput), levels, tolerance)
}

fn decline(levels: [Level], tolerance: Tolerance) -> Decline? {
  downturn_of(levels, tolerance)?.decline
}

// This peaks at exactly 16 clients.
const humped = Curve { solo_throughput: 100.0, contention: 0.0, coordination: 0.00390625 }

fn label_at(loads: [Int]) -> Peak {
  label(humped, levels_of(lawful(loads, 100.0, 0.0, 0.00390625)))
}

expect label_at([1, 8, 20, 64]) is :confirmed(_)
expect label_at([1, 4, 15]) is :extrapolated(_)
expect label_at([17, 32, 64]) is :extrapolated(_)
expect label_at([16, 32, 64]) is :confirmed(_)
expect label(Curve { ..humped, coordination: 0.0 }, []) is :absent

test "a peak with no measured fall after it is unconfirmed" {
  expect label_at([1, 4, each(16, 18)]) is :unconfirmed(_)
}

test "a peak that's far from the best measurements is unconfirmed" {
  expect label(humped, measured([(4, 880.0), (8, 500.0), (20, 600.0), (64, 900.0), (128, 100.0)]))
    is :unconfirmed(_)

  // Here the best has the peak's throughput, but it's at another load.
  expect label(humped, measured([(4, 820.0), (8, 500.0), (20, 600.0), (64, 825.0), (128, 100.0)]))
    is :unconfirmed(_)
}

// The curve's top is 825.8/s, which is 5% above 786.5/s and 5% below 869.3/s.
test "a confirmed peak's throughput is within the tolerance of the best, on both sides" {
  expect label(humped, measured([(1, 100.0), (16, each(786.6, 869.2)), (64, 100.0)]))
    is :confirmed(_)
  expect label(humped, measured([(1, 100.0), (16, each(786.4, 869.4)), (64, 100.0)]))
    is :unconfirmed(_)
}

test "a peak that's exactly at the fall gives way to the measured one" {
  expect label(humped, measured([(1, 100.0), (8, 600.0), (16, 300.0)]))
    == :measured(Measured { clients: 8, useful_throughput: 600.0, fall: 16 })
  expect label(humped, measured([(1, 100.0), (8, 600.0), (17, 300.0)])) is :unconfirmed(_)
  expect label(humped, measured([(1, 100.0), (8, 800.0), (17, 300.0)])) is :confirmed(_)
}

test "so does one that's exactly at the rise" {
  expect label(humped, measured([(1, 100.0), (16, 500.0), (20, 600.0), (64, 300.0)]))
    == :measured(Measured { clients: 20, useful_throughput: 600.0, fall: 64 })
  expect label(humped, measured([(1, 100.0), (15, 500.0), (20, 600.0), (64, 300.0)]))
    is :unconfirmed(_)
  expect label(humped, measured([(1, 100.0), (15, 500.0), (20, 800.0), (64, 300.0)]))
    is :confirmed(_)
}

test "with no decline, a peak below the rise stands" {
  expect label(humped, measured([(8, 500.0), (20, 600.0), (64, 900.0)])) is :unconfirmed(_)
}

test "the rise ends at the first load that's within the tolerance of the best" {
  expect rise([], 0.05) is none
  expect rise(measured([(1, 95.1), (2, 50.0), (3, 100.0)]), 0.05) is none
  expect rise(measured([(1, 94.9), (2, 50.0), (3, 100.0)]), 0.05) == 2
  expect rise(measured([(1, 10.0), (2, 96.0), (3, 50.0), (4, 100.0)]), 0.05) == 1
}

test "the peak is the top of the curve" {
  curve = Curve {
    solo_throughput: 100.0,
    contention: each(0.0, 0.3, 1.0),
    coordination: each(1e-4, 0.02, 3.0),
  }

  point = highest_point(curve) else panic("no peak")
  expect point.clients >= 1.0 and point.useful_throughput == curve.throughput(point.clients)
  for tenths in 10..2000 {
    expect curve.throughput(F64(tenths) / 10.0) <= point.useful_throughput + 1e-9
  }
}

test "a decline has to exceed the tolerance, and last to the heaviest load" {
  expect decline([], 0.05) is none
  expect decline(measured([(1, 100.0), (2, 95.1)]), 0.05) is none
  expect decline(measured([(1, 100.0), (2, 50.0), (3, 99.0)]), 0.05) is none
  levels = measured([(1, 60.0), (2, 100.0), (3, 100.0), (4, 94.9)])
  expect decline(levels, 0.05) == Decline { best: levels[1], heaviest: levels[3] }
}
