// Keeps runs comparable. Fifty clients that pause for a second are a lighter load than fifty that
// don't pause, so client counts can only be compared among runs that pause alike.

part proofs/pauses

import ./audit { Tolerance }
import ./rules {
  fits_pause, has_vote_on_pause, is_hang, is_pause_of, is_prevailing, traffic_can_be_true,
  votes_for,
}
import ./run { Run }

// Returns the pause that runs are held to, if any. Nobody pauses in a hang, so it has no vote.
pub fn required(runs: [Run], allows_mixed_pauses: Bool, tolerance: Tolerance) -> F64? {
  claim is_pause_of(result, runs, allows_mixed_pauses, tolerance)

  if allows_mixed_pauses { return none }
  paused =
    runs.filter(run => not run.is_hang() and audit.inconsistencies(run, tolerance).is_empty())
  prove identical(paused, runs.filter(run => has_vote_on_pause(run, tolerance)))
  prevailing(paused, tolerance)
}

// Returns the pause that the most runs fit, the shortest in a tie, or none if there are no runs.
fn prevailing(runs: [Run], tolerance: Tolerance) -> F64? {
  proved require runs.all(run => traffic_can_be_true(run, tolerance) and not is_hang(run))

  claim (result is none) == runs.is_empty()
  claim if result is some(pause) { is_prevailing(pause, runs, tolerance) }
  claim if result is some(pause) { runs.any(run => fits_pause(run, pause, tolerance)) }

  prove every run in runs {
    fits_pause(run, run.pause_seconds, tolerance)
      and shortest_fitting(run, tolerance) <= run.pause_seconds <= longest_fitting(run, tolerance)
  } by {
    fits_its_own_pause(run, tolerance)
  }

  prove every run in runs { 0.0 <= run.pause_seconds <= 1e18 }

  shortest = runs.map(run => shortest_fitting(run, tolerance)).sorted()
  longest = runs.map(run => longest_fitting(run, tolerance)).sorted()
  candidates = runs.map(run => run.pause_seconds).sorted()

  prove every pause in candidates { pause >= 0.0 }
  prove is_ascending(shortest) and is_ascending(longest)
  prove every pause in candidates {
    count_ranges(pause, shortest, longest) == votes_for(pause, runs, tolerance)
  } by {
    prove shortest.count(start => start <= pause)
      == runs.count(run => shortest_fitting(run, tolerance) <= pause)
    prove longest.count(end => end < pause)
      == runs.count(run => longest_fitting(run, tolerance) < pause)
    votes_are_begun_less_ended(runs, pause, tolerance)
  }

  chosen = try candidates.max_by(pause => count_ranges(pause, shortest, longest))

  spec most = votes_for(chosen, runs, tolerance)
  prove every pause in candidates { votes_for(pause, runs, tolerance) <= most }
  prove every pause in candidates { votes_for(pause, runs, tolerance) < most or chosen <= pause }
  prove every run in runs { candidates.any(pause => identical(pause, run.pause_seconds)) }
  chosen
}

// Counts the ranges that hold a pause, which are those that have begun, less those that have ended.
fn count_ranges(pause: F64, starts: [F64], ends: [F64]) -> Int {
  claim if is_ascending(starts) and is_ascending(ends) {
    result == starts.count(start => start <= pause) - ends.count(end => end < pause)
  }

  starts.partition_point(start => start <= pause) - ends.partition_point(end => end < pause)
}

// Says whether the run would have put about the same load on the system with this pause. It has
// to have passed the audit. Any pause fits a hang.
pub fn fits(run: Run, pause: F64, tolerance: Tolerance) -> Bool {
  claim result == fits_pause(run, pause, tolerance)

  run.is_hang() or shortest_fitting(run, tolerance) <= pause <= longest_fitting(run, tolerance)
}

fn shortest_fitting(run: Run, tolerance: Tolerance) -> F64 {
  run.pause_seconds - slack(run, tolerance)
}

fn longest_fitting(run: Run, tolerance: Tolerance) -> F64 {
  run.pause_seconds + slack(run, tolerance)
}

// A difference matters in proportion to the time between a client's requests, and not to the pause
// itself, which may be zero.
fn slack(run: Run, tolerance: Tolerance) -> F64 {
  tolerance * F64(run.clients) / run.requests_per_second
}
