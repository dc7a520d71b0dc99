// The prevailing pause, and which runs it leaves to be used.

part of rules

// The report's pause is the prevailing one, so it never excludes all the consistent runs.
pub spec fn is_pause_of(
  found: F64?,
  runs: [Run],
  allows_mixed_pauses: Bool,
  tolerance: F64,
) -> Bool {
  voters = runs.filter(run => has_vote_on_pause(run, tolerance))
  (found is none) == (allows_mixed_pauses or voters.size == 0)
    and (if found is some(pause) { is_prevailing(pause, voters, tolerance) })
    and if runs.any(run => can_be_true(run, tolerance)) {
      runs.any(run => is_usable(run, found, tolerance))
    }
}

pub spec fn is_usable(run: Run, pause_seconds: F64?, tolerance: F64) -> Bool {
  can_be_true(run, tolerance) and is_comparable(run, pause_seconds, tolerance)
}

pub spec fn usable_runs(runs: [Run], pause_seconds: F64?, tolerance: F64) -> [Run] {
  runs.filter(run => is_usable(run, pause_seconds, tolerance))
}

// The pause is chosen by the consistent runs, leaving out hangs.
pub spec fn has_vote_on_pause(run: Run, tolerance: F64) -> Bool {
  not is_hang(run) and can_be_true(run, tolerance)
}

// Of the runs' own pauses, the one that the most runs fit prevails, and the shortest in a tie.
pub spec fn is_prevailing(pause: F64, runs: [Run], tolerance: F64) -> Bool {
  opaque
  most = votes_for(pause, runs, tolerance)
  runs.any(run => identical(run.pause_seconds, pause)) and every run in runs {
    votes = votes_for(run.pause_seconds, runs, tolerance)
    votes < most or (votes == most and pause <= run.pause_seconds)
  }
}

pub spec fn votes_for(pause: F64, runs: [Run], tolerance: F64) -> Int {
  runs.count(run => fits_pause(run, pause, tolerance))
}

// A pause may be off by the tolerance times the interval between a client's requests. A hang fits
// any pause.
pub spec fn fits_pause(run: Run, pause: F64, tolerance: F64) -> Bool {
  if is_hang(run) { return true }
  allowed = tolerance * F64(run.clients) / run.requests_per_second
  run.pause_seconds - allowed <= pause <= run.pause_seconds + allowed
}

// Says whether a run fits the report's pause, if it has one.
pub spec fn is_comparable(run: Run, pause_seconds: F64?, tolerance: F64) -> Bool {
  if pause_seconds is some(pause) { fits_pause(run, pause, tolerance) } else { true }
}
