// What the log has to show for each problem to be true. Only claims use these, and they share no
// code with the audit. Times are exact numbers of microseconds.
import ./attempts { Attempt }
import ./terms { is_ancestor, precedes, same_operation }

// It's an earlier attempt at the same operation, and had ended by the time that `at` started.
pub spec fn was_answered(log: [Attempt], at: Int, earlier: Int) -> Bool {
  precedes(log, earlier, at)
    and same_operation(log, at, earlier)
    and log[earlier].end <= log[at].start
}

pub spec fn retries_refusal(log: [Attempt], at: Int, earlier: Int) -> Bool {
  was_answered(log, at, earlier) and log[earlier].outcome is :permanent
}

// A repeat is only harmless if the earlier attempt was already known to have done nothing.
pub spec fn repeats_unsafely(log: [Attempt], at: Int, earlier: Int) -> Bool {
  precedes(log, earlier, at)
    and same_operation(log, at, earlier)
    and not (log[earlier].outcome is :transient | :permanent and log[earlier].end <= log[at].start)
    and any other in 0..log.size {
      same_operation(log, at, other) and not log[other].is_safe_to_repeat
    }
}

// The server had asked for a pause in its answer to `earlier`.
pub spec fn has_hint(log: [Attempt], at: Int, earlier: Int) -> Bool {
  was_answered(log, at, earlier) and log[earlier].retry_after is not none
}

pub spec fn pause_end(attempt: Attempt) -> Int {
  attempt.end.micros() + if attempt.retry_after is some(asked) { asked.micros() } else { 0 }
}

pub spec fn ignores_hint(
  log: [Attempt],
  at: Int,
  earlier: Int,
  early: Duration,
  tolerance: Duration,
) -> Bool {
  has_hint(log, at, earlier)
    and early.micros() == pause_end(log[earlier]) - log[at].start.micros()
    and early > tolerance
}

pub spec fn gave_up_above(log: [Attempt], at: Int, caller: Int) -> Bool {
  is_ancestor(log, caller, at) and log[caller].outcome is not :success
}

pub spec fn outlives(
  log: [Attempt],
  at: Int,
  caller: Int,
  overrun: Duration,
  tolerance: Duration,
) -> Bool {
  gave_up_above(log, at, caller)
    and overrun.micros() == log[at].end.micros() - log[caller].end.micros()
    and overrun > tolerance
}
