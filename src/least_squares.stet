// Linear least squares in three unknowns, none of which may be negative.

import math

// The sets of columns to try. Smaller sets come first, so that the simpler answer wins a tie.
const subsets: List<List<Int>> = [[0], [1], [2], [0, 1], [0, 2], [1, 2], [0, 1, 2]]

// A gain below this fraction of the target's length is put down to rounding.
const rounding = 1e-10

// Returns the weights that bring the weighted sum of the columns closest to the target.
//
// The best answer is the unconstrained one for whichever columns it doesn't weight by zero, so
// trying every set of columns finds it, with no starting guess and no iteration.
pub fn nonnegative(columns: [List<F64>; 3], target: [F64]) -> [F64; 3] {
  proved require columns.all(column => column.size == target.size)

  claim result.all(weight => weight >= 0.0 and weight.is_finite())

  margin = rounding * length(target)
  var best = [0.0; 3], least_error = length(target)
  for subset in subsets {
    solved = unconstrained(subset.map(index => columns[index]), target) else continue
    if not solved.weights.all(weight => weight > 0.0 and weight.is_finite()) { continue }
    if solved.error >= least_error - margin { continue }

    least_error = solved.error
    best = [0.0; 3]
    for at, index in subset { best[index] = solved.weights[at] }
  }

  best
}

data Solution { weights: List<F64>, error: F64 }

// Solves by modified Gram-Schmidt, since the normal equations would lose twice as many digits.
// Returns none if one column is a combination of the others.
fn unconstrained(columns: [List<F64>], target: [F64]) -> Solution? {
  proved require columns.all(column => column.size == target.size)

  claim terminates
  claim if result is some(solved) { solved.weights.size == columns.size }

  [first, ..] = columns else return Solution { weights: [], error: length(target) }
  if length(first) == 0.0 { return none }
  rest = columns[1..].map(column => without(first, column))
  for at, column in rest {
    if length(column) <= rounding * length(columns[at + 1]) { return none }
  }

  // allow(deep-input): each call drops one of at most three columns.
  solved = try unconstrained(rest, without(first, target))
  var weight = share(first, target)
  for at, other in solved.weights { weight -= other * share(first, columns[at + 1]) }
  Solution { weights: [weight] + solved.weights, error: solved.error }
}

// The multiple of the direction that comes closest to the vector.
fn share(direction: [F64], vector: [F64]) -> F64 {
  require direction.size == vector.size

  math.dot(direction, vector) / math.dot(direction, direction)
}

// The part of the vector that's at right angles to the direction.
fn without(direction: [F64], vector: [F64]) -> List<F64> {
  require direction.size == vector.size

  amount = share(direction, vector)
  List.filled_by(vector.size, i => vector[i] - amount * direction[i])
}

fn length(vector: [F64]) -> F64 { math.dot(vector, vector).sqrt() }
