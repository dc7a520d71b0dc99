// The lemmas behind the claims about the prevailing pause.

part of pauses

proof fn fits_its_own_pause(run: Run, tolerance: Tolerance) {
  require traffic_can_be_true(run, tolerance), not is_hang(run)

  claim fits_pause(run, run.pause_seconds, tolerance)
  claim shortest_fitting(run, tolerance) <= run.pause_seconds <= longest_fitting(run, tolerance)

  prove slack(run, tolerance) >= 0.0
}

spec fn is_ascending(xs: [F64]) -> Bool {
  every i in 0..xs.size {
    every j in 0..i { xs[j] <= xs[i] }
  }
}

proof fn votes_are_begun_less_ended(runs: [Run], pause: F64, tolerance: Tolerance) {
  require runs.all(run => not is_hang(run) and fits_pause(run, run.pause_seconds, tolerance))
  require runs.all(run => 0.0 <= run.pause_seconds <= 1e18), pause >= 0.0

  claim votes_for(pause, runs, tolerance)
    == runs.count(run => shortest_fitting(run, tolerance) <= pause)
      - runs.count(run => longest_fitting(run, tolerance) < pause)

  if runs.size > 0 {
    votes_are_begun_less_ended(runs[..runs.size - 1], pause, tolerance)
  }
}
