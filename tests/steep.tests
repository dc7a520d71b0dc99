// Tries when a curve may be refused as too steep. That rests on the least squares solver, whose
// accuracy isn't proved, so nothing here uses it to say what's right.

import scaling { Run, examine }

import ../src/samples { steady }

type Gap = Int where 1 <= it <= 1000
data Step { more_clients: Gap, rate: u16 }
type Steps = List<Step> where 3 <= it.size <= 8

fn runs_of(steps: Steps) -> List<Run> {
  List.filled_by(steps.size, i => {
    steady(steps[..i + 1].sum(step => step.more_clients), F64(steps[i].rate) + 1.0)
  })
}

test "throughput that never falls always gets a curve" (steps: Steps) {
  scale = each(1e-6, 1.0, 1e12)
  lightest = each(0, 1_000_000)
  runs = runs_of(steps)
  rates = runs.map(run => scale * run.requests_per_second).sorted()
  rising = List.filled_by(runs.size, i => steady(lightest + runs[i].clients, rates[i]))
  expect examine(rising).fit is :fitted(_, _)
}

// The law falls fastest when coordination is the only cost, and then it goes as 1 / (n - 1).
test "the limit is the steepest fall that the law has" (steps: Steps) {
  power = each(0.5, 0.99, 1.01, 2.0)
  runs = runs_of(steps).map(run => steady(run.clients + 1, 1e6 / F64(run.clients).pow(power)))
  fit = examine(runs).fit
  expect if power > 1.0 { fit is :too_steep } else { fit is :fitted(_, _) }
}

// Fits coordination alone, and returns how fast the error would fall if another cost were added.
fn gain_from_another_cost(runs: [Run]) -> F64 {
  pairwise = runs.map(run => run.requests_per_second * F64(run.clients - 1))
  weight = pairwise.sum() / pairwise.sum(x => x * x)
  errors = pairwise.map(x => 1.0 - weight * x)
  max(
    along(errors, runs.map(run => run.requests_per_second)),
    along(errors, runs.map(run => run.requests_per_second / F64(run.clients))),
  )
}

fn along(errors: [F64], cost: [F64]) -> F64 {
  List.filled_by(cost.size, i => errors[i] * cost[i]).sum() / cost.sum(x => x * x).sqrt()
}

test "a curve is refused exactly when no curve beats coordination alone" (steps: Steps) {
  power = each(0, 1, 2)
  runs = runs_of(steps)
    .map(run => steady(run.clients, run.requests_per_second / F64(run.clients).powi(power)))
  fit = examine(runs).fit
  gain = gain_from_another_cost(runs)

  // The solver puts a gain of 1e-10 down to rounding, which allows a slope of about its square
  // root.
  if gain > 1e-4 { expect fit is :fitted(_, _) }
  if gain < -1e-4 { expect fit is :too_steep }
}
