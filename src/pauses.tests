import ./samples { pausing, steady }

fn prevailing_of(pauses: [F64]) -> F64? { prevailing(pauses.map(pausing), 0.05) }

expect prevailing_of([]) is none
expect prevailing_of([0.0, 2.0, 2.0]) == 2.0
expect prevailing_of([3.0, 1.0, 3.0, 1.0]) == 1.0
expect prevailing_of([0.0, 0.0, 1.0, 2.0, 3.0]) == 0.0

test "measured pauses that differ a little count as one" {
  expect prevailing_of([0.0, 0.0, 1.01, 0.99, 1.0]) == 0.99
}

test "a tie goes to the shortest pause, though more runs had another" {
  slow = Run { ..steady(41, 1.0), response_seconds: 40.0, pause_seconds: 1.0 }
  expect prevailing([pausing(1.0), slow, slow, slow, pausing(0.0)], 0.05) == 0.0
}

test "a difference is judged against the time between a client's requests" {
  expect fits(pausing(0.0), 0.049, 0.05) and not fits(pausing(0.0), 0.051, 0.05)
  expect fits(pausing(9.0), each(8.51, 9.49), 0.05)
  expect not fits(pausing(9.0), each(8.49, 9.51), 0.05)
}

test "no run's pause fits more runs than the prevailing one" (hundredths: List<u8>) {
  runs = hundredths.map(pause => pausing(F64(pause) / 100.0))
  chosen = prevailing(runs, 0.05)
  expect (chosen is none) == runs.is_empty()
  if chosen is some(pause) {
    most = runs.map(other => runs.count(run => fits(run, other.pause_seconds, 0.05))).max()
    expect runs.count(run => fits(run, pause, 0.05)) == most
  }
}
