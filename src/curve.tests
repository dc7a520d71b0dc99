import ./levels { levels_of }
import ./samples { lawful, steady }

fn fitted(points: [(Int, F64)]) -> Curve? {
  require points.size >= 3

  fit(levels_of(points.map(((clients, throughput)) => steady(clients, throughput))))
}

fn is_close(found: F64, expected: F64) -> Bool { found.is_near(expected, 1e-5 * expected) }

test "the parameters are recovered from exact measurements" {
  loads = each<List<Int>>([1, 2, 4], [1, 4, 16, 64, 256], [50, 100, 1000, 5000])
  solo = each(0.001, 90.0, 1e9)
  contention = each(0.0, 0.001, 0.05, 0.9, 1.0)
  coordination = each(0.0, 1e-5, 0.02)
  curve = fit(levels_of(lawful(loads, solo, contention, coordination))) else panic("no curve")

  // A parameter that should be zero has to be exactly that.
  expect is_close(curve.solo_throughput, solo)
  expect is_close(curve.contention, contention)
  expect is_close(curve.coordination, coordination)
}

test "better than linear scaling doesn't give negative costs" {
  curve = fitted([(1, 100.0), (2, 220.0), (4, 480.0)]) else panic("no curve")
  expect curve.contention == 0.0 and curve.coordination == 0.0
}

test "a fall that's steeper than the law allows gives no curve" {
  expect fitted([(100, 1000.0), (200, 400.0), (400, 150.0)]) is none
}

test "the losses are separated" {
  curve = Curve { solo_throughput: 100.0, contention: 0.25, coordination: 0.1 }
  expect curve.shares(1.0) == Shares { delivered: 1.0, contention: 0.0, coordination: 0.0 }
  expect curve.shares(5.0) == Shares { delivered: 0.25, contention: 0.25, coordination: 0.5 }
  expect curve.throughput(5.0) == 125.0
}

// The sum that `fit` says it minimizes, written from the law and not from its linear form.
fn squared_error(points: [(Int, F64)], solo: F64, contention: F64, coordination: F64) -> F64 {
  points.sum(((clients, measured)) => {
    predicted = lawful([clients], solo, contention, coordination)[0].requests_per_second
    (measured / predicted - 1.0).powi(2)
  })
}

test "no nearby curve fits noisy measurements better" (noise: [i8; 6]) {
  exact = lawful([1, 4, 16, 32, 64, 128], 100.0, 0.03, 0.0002)
  points = List.filled_by(
    6,
    i => (exact[i].clients, exact[i].requests_per_second * (1.0 + F64(noise[i]) / 500.0)),
  )
  Curve { solo_throughput, contention, coordination } = fitted(points) else panic("no curve")
  least = squared_error(points, solo_throughput, contention, coordination)
  for a in [-0.1, 0.0, 0.1] {
    for b in [-1e-4, 0.0, 1e-4] {
      for c in [-1e-6, 0.0, 1e-6] {
        if contention + b < 0.0 or coordination + c < 0.0 { continue }
        expect least
          <= squared_error(points, solo_throughput + a, contention + b, coordination + c) + 1e-9
      }
    }
  }
}
