// When a level misses the goal, and the answer that follows.

part of rules

// Says whether a level is sure to miss the goal, by its own numbers or by those of one of its runs.
pub spec fn misses(level: Level, runs: [Run], goal: Goal, tolerance: F64) -> Bool {
  must_miss_for(:too_slow, level, goal)
    or must_miss_for(:too_many_failed, level, goal)
    or must_miss_for(:hang, level, goal)
    or some_run_misses_for(:too_slow, level.clients, runs, goal, tolerance)
    or some_run_misses_for(:too_many_failed, level.clients, runs, goal, tolerance)
}

// Says whether a reason is true of a level, even if only by rounding beyond the eleventh digit.
spec fn may_miss_for(reason: Reason, level: Level, goal: Goal) -> Bool {
  match reason {
    :too_slow => level.response_seconds is some(seconds) and seconds > goal.response_seconds
    :too_many_failed => level.failed_share is some(share) and share > goal.failed_share
    :hang => level.has_hang
  }
}

// Says whether it's true by more than that.
spec fn must_miss_for(reason: Reason, level: Level, goal: Goal) -> Bool {
  match reason {
    :too_slow =>
      level.response_seconds is some(seconds) and is_clearly_over(seconds, goal.response_seconds)
    :too_many_failed => level.failed_share is some(share)
      and (share == 1.0 or is_clearly_over(share, goal.failed_share))
    :hang => level.has_hang
  }
}

spec fn is_clearly_over(number: F64, limit: F64) -> Bool {
  number > limit and not is_rounded_from(number, limit)
}

// Says whether any run at a load misses the goal by itself, for this reason.
pub spec fn some_run_misses_for(
  reason: Reason,
  load: Int,
  runs: [Run],
  goal: Goal,
  tolerance: F64,
) -> Bool {
  runs.any(run => run.clients == load and run_misses_for(reason, run, goal, tolerance))
}

// Says whether a run by itself is over one of the goal's limits by more than the tolerance.
pub spec fn run_misses_for(reason: Reason, run: Run, goal: Goal, tolerance: F64) -> Bool {
  match reason {
    :too_slow => timed_by_response(run) != 0.0
      and run.response_seconds > (1.0 + tolerance) * goal.response_seconds
    :too_many_failed => not is_hang(run)
      and run.failures_per_second / run.requests_per_second > (1.0 + tolerance) * goal.failed_share
    :hang => false
  }
}

pub spec fn is_answer_of(
  answer: Answer,
  goal: Goal,
  levels: [Level],
  runs: [Run],
  cap: Cap?,
  pause: F64?,
  tolerance: F64,
) -> Bool {
  opaque
  match answer {
    :unknown => levels.size == 0
    :none_met(missed) => is_first_miss(missed, levels, runs, goal, tolerance)
      and levels.first()?.clients == missed.clients
    :between(met, missed, estimate) => {
      is_only_slow = missed.reasons.all(reason => reason is :too_slow)
      is_first_miss(missed, levels, runs, goal, tolerance) and any i in 1..levels.size {
        levels[i - 1].clients == met
          and levels[i].clients == missed.clients
          and if estimate is some(load) {
            is_only_slow
              and may_miss_for(:too_slow, levels[i], goal)
              and is_estimate_of(load, levels[i - 1], levels[i], goal)
          } else {
            not (is_only_slow and must_miss_for(:too_slow, levels[i], goal))
          }
      }
    }
    :all_met(heaviest, bound) => levels.all(level => not misses(level, runs, goal, tolerance))
      and levels.last()?.clients == heaviest
      and is_bound_of(bound, heaviest, goal, cap, pause)
  }
}

// Says whether a level missed the goal for just these reasons, and no lighter one missed it.
spec fn is_first_miss(
  missed: Miss,
  levels: [Level],
  runs: [Run],
  goal: Goal,
  tolerance: F64,
) -> Bool {
  missed.reasons.size > 0
    and levels.any(
      level => level.clients == missed.clients
        and are_reasons_of(missed.reasons, level, runs, goal, tolerance)
    )
    and levels.all(
      level => level.clients >= missed.clients or not misses(level, runs, goal, tolerance)
    )
}

// Says whether these are all the reasons that are sure to be true of a level, and none that can't
// be.
pub spec fn are_reasons_of(
  reasons: [Reason],
  level: Level,
  runs: [Run],
  goal: Goal,
  tolerance: F64,
) -> Bool {
  reasons.all(
    reason => may_miss_for(reason, level, goal)
      or some_run_misses_for(reason, level.clients, runs, goal, tolerance)
  )
    and every reason: Reason {
      if must_miss_for(reason, level, goal)
          or some_run_misses_for(reason, level.clients, runs, goal, tolerance) {
        reasons.has(reason)
      }
    }
}

// The estimate is where a straight line between two levels' response times reaches the goal.
pub spec fn is_estimate_of(load: Int, met: Level, missed: Level, goal: Goal) -> Bool {
  opaque
  fast = met.response_seconds else return false
  slow = missed.response_seconds else return false
  if not (1 <= met.clients <= load < missed.clients) { return false }
  gap = missed.clients - met.clients
  extra = whole_part(F64(gap) * ((goal.response_seconds - fast) / (slow - fast)))
  load == met.clients + extra.to_int_clamped(0, gap - 1)
}

// The bound is the cap times the sum of the goal's response time and the pause.
pub spec fn is_bound_of(
  found: ExtrapolatedBound?,
  heaviest: Int,
  goal: Goal,
  cap: Cap?,
  pause: F64?,
) -> Bool {
  opaque
  lowest = cap else return found is none
  seconds = pause else return found is none
  allowed = whole_part(lowest.ceiling * (goal.response_seconds + seconds)).to_int()
    else return found is none
  if max(allowed, heaviest) > 1_000_000_000_000_000_000 { return found is none }
  found is some(bound)
    and bound.clients == max(allowed, heaviest)
    and bound.resource == lowest.resource
}

// A number that's short of a whole one only beyond its eleventh digit counts as that one.
spec fn whole_part(x: F64) -> F64 {
  if x.round() - x <= 1e-11 * x { x.round() } else { x.floor() }
}

// Says whether an answer stops short of each level that missed the goal, and of each run that hung
// or missed it by more than the tolerance, whatever its repeats did.
pub spec fn stops_short_of_each_miss(
  answer: Answer,
  goal: Goal,
  levels: [Level],
  runs: [Run],
  tolerance: F64,
) -> Bool {
  (every level in levels {
    if misses(level, runs, goal, tolerance) { not reaches(answer, level.clients) }
  })
    and every run in runs {
      if is_hang(run)
          or run_misses_for(:too_slow, run, goal, tolerance)
          or run_misses_for(:too_many_failed, run, goal, tolerance) {
        not reaches(answer, run.clients)
      }
    }
}

// Only a bound, which is labeled as extrapolation, goes beyond the loads that were measured.
pub spec fn only_a_bound_goes_beyond(answer: Answer, levels: [Level]) -> Bool {
  every load: Int {
    if reaches(answer, load) and levels.all(level => level.clients < load) {
      answer is :all_met(heaviest, some(_)) and heaviest < load
    }
  }
}

// Says whether an answer has the goal as met, estimated or bounded at or beyond a load.
pub spec fn reaches(answer: Answer, load: Int) -> Bool {
  match answer {
    :unknown | :none_met(_) => false
    :between(met, _, estimate) => met >= load or (estimate is some(clients) and clients >= load)
    :all_met(heaviest, bound) => heaviest >= load or (bound is some(most) and most.clients >= load)
  }
}

// Says whether a load is above the one up to which the goal was met, and at or below an estimate or
// a bound.
pub spec fn is_between_met_and_capacity(load: Int, answer: Answer?) -> Bool {
  match answer {
    some(:between(met, _, some(estimate))) => met < load <= estimate
    some(:all_met(heaviest, some(bound))) => heaviest < load <= bound.clients
    else => false
  }
}
