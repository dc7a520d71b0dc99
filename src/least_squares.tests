fn is_near(found: [F64; 3], expected: [F64; 3]) -> Bool {
  [0, 1, 2].all(i => found[i].is_near(expected[i], 1e-9))
}

// These are 1, x and x squared, for x from 0 to 3.
const powers: [List<F64>; 3] = [[1.0, 1.0, 1.0, 1.0], [0.0, 1.0, 2.0, 3.0], [0.0, 1.0, 4.0, 9.0]]

expect is_near(nonnegative(powers, [2.0, 5.5, 10.0, 15.5]), [2.0, 3.0, 0.5])
expect nonnegative(powers, [-1.0, -1.0, -1.0, -1.0]) == [0.0, 0.0, 0.0]

test "a weight that would be negative is zero, and the others are fitted again" {
  expect is_near(nonnegative(powers, [4.0, 3.0, 2.0, 1.0]), [2.5, 0.0, 0.0])
}

test "rounding alone doesn't bring in a column" {
  slope = F64(each(1..30)) / 7.0
  expect nonnegative(powers, powers[1].map(x => 0.1 + slope * x))[2] == 0.0
}

// The problem is convex, so an answer is the best one exactly when its error has no slope along a
// column that it uses, and doesn't fall along one that it leaves out.
test "no change of one weight would improve the answer" (rows: List<(u8, u8, u8, i8)>) {
  columns: [List<F64>; 3] = [
    rows.map(row => F64(row.0)),
    rows.map(row => F64(row.1)),
    rows.map(row => F64(row.2)),
  ]

  weights = nonnegative(columns, rows.map(row => F64(row.3)))
  var errors = rows.map(row => -F64(row.3))
  for at, column in columns {
    for i, x in column { errors[i] += weights[at] * x }
  }

  // A column is left out if it would gain less than `rounding`, which allows a slope of about the
  // square root of that.
  target_length = rows.sum(row => F64(row.3) * F64(row.3)).sqrt()
  for at, column in columns {
    var slope = 0.0
    for i, x in column { slope += errors[i] * x }
    allowed = 2e-5 * target_length * column.sum(x => x * x).sqrt()
    expect weights[at] >= 0.0 and slope >= -allowed
    if weights[at] > 0.0 { expect slope <= allowed }
  }
}
