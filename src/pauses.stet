// Keeps runs comparable. Fifty clients that pause for a second are a lighter load than fifty that
// don't pause, so client counts can only be compared among runs that pause alike.
//
// These functions expect runs that have passed the audit.

import ./audit { Tolerance }
import ./run { Run }

// Returns the pause that the most runs fit, the shortest in a tie, or none if there are no runs.
pub fn prevailing(runs: [Run], tolerance: Tolerance) -> F64? {
  shortest = runs.map(run => shortest_fitting(run, tolerance)).sorted()
  longest = runs.map(run => longest_fitting(run, tolerance)).sorted()
  candidates = runs.map(run => run.pause_seconds).sorted()

  // The runs that fit are those whose range has begun, less those whose range has ended.
  try candidates.max_by(pause => {
    shortest.partition_point(start => start <= pause) - longest.partition_point(end => end < pause)
  })
}

// Says whether the run would have put about the same load on the system with this pause.
pub fn fits(run: Run, pause: F64, tolerance: Tolerance) -> Bool {
  shortest_fitting(run, tolerance) <= pause <= longest_fitting(run, tolerance)
}

fn shortest_fitting(run: Run, tolerance: Tolerance) -> F64 {
  run.pause_seconds - slack(run, tolerance)
}

fn longest_fitting(run: Run, tolerance: Tolerance) -> F64 {
  run.pause_seconds + slack(run, tolerance)
}

// A difference matters in proportion to the time between a client's requests, and not to the pause
// itself, which may be zero.
fn slack(run: Run, tolerance: Tolerance) -> F64 {
  tolerance * F64(run.clients) / run.requests_per_second
}
