// The Universal Scalability Law, which gives the useful throughput of n clients as
//
//     solo_throughput * n / (1 + contention * (n - 1) + coordination * n * (n - 1))

import ./least_squares
import ./levels { Level }

pub const parameter_count = 3

// A number of clients, which needn't be whole. Below one, the law's costs would be negative.
pub type Load = F64 where it >= 1.0

pub data Curve {
  // The useful throughput of one client, which has nobody to compete with.
  solo_throughput: F64,
  // The cost of queueing for what's shared, from 0 to 1. By itself it makes throughput level off.
  contention: F64,
  // The cost of each client keeping in step with each other one. It makes throughput fall.
  coordination: F64,
}

// Where the throughput of perfect scaling went, as fractions that add up to 1.
pub data Shares { delivered: F64, contention: F64, coordination: F64 }

// The useful throughput that the curve predicts. It's only a guess outside the fitted loads.
pub fn Curve.throughput(self, clients: Load) -> F64 {
  @solo_throughput * clients * @shares(clients).delivered
}

// Separates the losses at a load.
pub fn Curve.shares(self, clients: Load) -> Shares {
  queueing = @contention * (clients - 1.0)
  coordinating = @coordination * clients * (clients - 1.0)
  whole = 1.0 + queueing + coordinating
  Shares {
    delivered: 1.0 / whole,
    contention: queueing / whole,
    coordination: coordinating / whole,
  }
}

// Returns the curve with the least sum of (measured / predicted - 1) squared, or none if that would
// need an infinite solo throughput. The levels have to have distinct loads and some successes.
//
// The errors are relative because a load test's noise is, and that also makes the problem linear:
// n / predicted is parallel + serial * n + pairwise * n * (n - 1), in seconds.
pub fn fit(levels: [Level]) -> Curve? {
  proved require levels.size >= parameter_count

  // A curve is refused only if the closest fit leaves a lone client no cost at all.
  spec costs = closest_costs(levels)
  claim (result is none) == (costs[0] == 0.0 and costs[1] == 0.0)
  claim if result is some(curve) { 0.0 <= curve.contention <= 1.0 and curve.coordination >= 0.0 }

  [parallel, serial, pairwise] = closest_costs(levels)
  alone = parallel + serial
  if alone == 0.0 { return none }
  Curve { solo_throughput: 1.0 / alone, contention: serial / alone, coordination: pairwise / alone }
}

// Returns the parallel, serial and pairwise seconds that fit best.
fn closest_costs(levels: [Level]) -> [F64; 3] {
  columns = [
    levels.map(level => level.useful_throughput / F64(level.clients)),
    levels.map(level => level.useful_throughput),
    levels.map(level => level.useful_throughput * (F64(level.clients) - 1.0)),
  ]

  least_squares.nonnegative(columns, List.filled(levels.size, 1.0))
}
