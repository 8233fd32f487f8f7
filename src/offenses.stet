// What the log has to show for each problem to be true. Only claims use these, and they share no
// code with the audit. Times are exact numbers of microseconds.
import ./attempts { Attempt }
import ./policies { Budget, Policy }
import ./ranges { longest_micros, longest_wait, shortest_wait }
import ./terms {
  is_ancestor, is_first, is_previous, precedes, retry_of, same_by_any_route, same_client,
  same_operation,
}
import ./violations { Finding, Kind, Problem, kind_of }
import ./waits { WaitRange }

// Whether an attempt should be flagged for this kind of problem. The policy is its layer's.
pub spec fn is_guilty(
  log: [Attempt],
  policy: Policy,
  tolerance: Duration,
  at: Int,
  kind: Kind,
) -> Bool {
  retry = retry_of(log, at)
  slack = tolerance.micros()
  0 <= at < log.size and match kind {
    :limit => policy.max_attempts is some(limit) and retry + 1 > limit
    :short_wait => any previous in 0..log.size {
      is_previous(log, at, previous)
        and wait_between(log[previous], log[at]) < shortest_wait(policy, retry) - slack
        and not is_hedge(policy, log[previous], log[at])
    }
    :early_hedge => any previous in 0..log.size {
      is_previous(log, at, previous)
        and wait_between(log[previous], log[at]) < shortest_wait(policy, retry) - slack
        and is_hedge(policy, log[previous], log[at])
        and not is_on_time(policy, tolerance, log[previous], log[at])
    }
    :long_wait => any previous in 0..log.size {
      is_previous(log, at, previous)
        and wait_between(log[previous], log[at])
          > longest_wait(policy, retry) + held_for(log, at, log[previous].end, log.size) + slack
    }
    :deadline => policy.deadline is some(deadline) and any first in 0..log.size {
      is_first(log, at, first)
        and log[at].end.micros() - log[first].start.micros() > deadline.micros() + slack
    }
    :hint => any earlier in 0..log.size {
      binds(log, tolerance, at, earlier)
        and pause_end(log[earlier]) - log[at].start.micros() > slack
    }
    :caller => any caller in 0..log.size {
      gave_up_above(log, at, caller) and log[at].end.micros() - log[caller].end.micros() > slack
    }
    :permanent_error => any earlier in 0..log.size { retries_permanent_error(log, at, earlier) }
    :unsafe_repeat => any earlier in 0..log.size { repeats_unsafely(log, at, earlier) }
    :budget => policy.budget is some(budget) and is_over_budget(log, budget, at)
  }
}

pub spec fn is_fair(log: [Attempt], policy: Policy, tolerance: Duration, found: Finding) -> Bool {
  is_guilty(log, policy, tolerance, found.at, kind_of(found.problem))
    and is_accurate(log, policy, tolerance, found.at, found.problem)
}

// Each number in the problem is right, and the other attempt that it names did what it says.
pub spec fn is_accurate(
  log: [Attempt],
  policy: Policy,
  tolerance: Duration,
  at: Int,
  problem: Problem,
) -> Bool {
  0 <= at < log.size and match problem {
    :too_many_attempts(number, limit) =>
      number == retry_of(log, at) + 1 and policy.max_attempts == limit
    :wait_too_short(waited, allowed)
      | :wait_too_long(waited, allowed) => any previous in 0..log.size {
        is_previous(log, at, previous)
          and waited.micros() == wait_between(log[previous], log[at])
          and is_allowed(
            policy,
            retry_of(log, at),
            held_for(log, at, log[previous].end, log.size),
            allowed,
          )
      }
    :hedged_too_soon(delay, least) => policy.hedge_after == least and any previous in 0..log.size {
      is_previous(log, at, previous) and delay.micros() == delay_between(log[previous], log[at])
    }
    :past_deadline(overrun) => policy.deadline is some(deadline) and any first in 0..log.size {
      is_first(log, at, first)
        and overrun.micros() == log[at].end.micros() - log[first].start.micros() - deadline.micros()
    }
    :ignored_hint(id, early) => any earlier in 0..log.size {
      id == log[earlier].id and ignores_hint(log, at, earlier, early, tolerance)
    }
    :outlived_caller(id, overrun) => any caller in 0..log.size {
      id == log[caller].id and outlives(log, at, caller, overrun, 0s)
    }
    :after_permanent_error(id) => any earlier in 0..log.size {
      id == log[earlier].id and retries_permanent_error(log, at, earlier)
    }
    :unsafe_repeat(id) => any earlier in 0..log.size {
      id == log[earlier].id and repeats_unsafely(log, at, earlier)
    }
    :over_budget(used, allowed) => policy.budget is some(budget)
      and used == retries_used(log, budget.window, at)
      and allowed == retries_allowed(log, budget, at)
  }
}

pub spec fn wait_between(previous: Attempt, next: Attempt) -> Int {
  next.start.micros() - previous.end.micros()
}

pub spec fn delay_between(previous: Attempt, next: Attempt) -> Int {
  next.start.micros() - previous.start.micros()
}

pub spec fn is_hedge(policy: Policy, previous: Attempt, next: Attempt) -> Bool {
  policy.hedge_after is not none and next.start < previous.end
}

pub spec fn is_on_time(
  policy: Policy,
  tolerance: Duration,
  previous: Attempt,
  hedge: Attempt,
) -> Bool {
  policy.hedge_after is some(least)
    and delay_between(previous, hedge) + tolerance.micros() >= least.micros()
}

pub spec fn is_allowed(policy: Policy, retry: Int, held: Int, range: WaitRange) -> Bool {
  range.shortest.micros() == shortest_wait(policy, retry)
    and range.longest.micros() == min(longest_wait(policy, retry) + held, longest_micros)
}

// How long after `since` an attempt is held back by its hints, of those in the log's first `count`
// attempts.
pub spec fn held_for(log: [Attempt], at: Int, since: Moment, count: Int) -> Int {
  opaque

  decreases count
  claim result >= 0 and every earlier in 0..count {
    if lengthens(log, at, earlier) { pause_end(log[earlier]) - since.micros() <= result }
  }

  claim result == 0 or any earlier in 0..count {
    lengthens(log, at, earlier) and pause_end(log[earlier]) - since.micros() == result
  }

  if count <= 0 { return 0 }
  rest = held_for(log, at, since, count - 1)
  if lengthens(log, at, count - 1) {
    max(rest, pause_end(log[count - 1]) - since.micros())
  } else {
    rest
  }
}

// It's an earlier attempt at the same operation, and had ended by the time that `at` started.
pub spec fn was_answered(log: [Attempt], at: Int, earlier: Int) -> Bool {
  precedes(log, earlier, at)
    and same_operation(log, at, earlier)
    and log[earlier].end <= log[at].start
}

pub spec fn retries_permanent_error(log: [Attempt], at: Int, earlier: Int) -> Bool {
  was_answered(log, at, earlier) and log[earlier].outcome is :permanent
}

// A repeat is only harmless if the earlier attempt was already known to have done nothing.
pub spec fn repeats_unsafely(log: [Attempt], at: Int, earlier: Int) -> Bool {
  precedes(log, earlier, at)
    and same_by_any_route(log, at, earlier)
    and not (log[earlier].outcome is :transient | :permanent and log[earlier].end <= log[at].start)
    and any other in 0..log.size {
      same_by_any_route(log, at, other) and not log[other].is_safe_to_repeat
    }
}

// One request may have done the same unsafe thing in both of these attempts.
pub spec fn may_be_done_twice(log: [Attempt], a: Int, b: Int) -> Bool {
  a != b
    and terms.same_layer_and_name(log, a, b)
    and terms.same_request(log, a, b)
    and ((not terms.passes_on(log, a) and not terms.passes_on(log, b))
      or pass_on_same_work(log, a, b))
    and not log[a].is_safe_to_repeat
    and log[a].outcome is :success | :unknown
    and log[b].outcome is :success | :unknown
}

// Both pass on work that's the same by any route, and aren't in or below a circle.
pub spec fn pass_on_same_work(log: [Attempt], a: Int, b: Int) -> Bool {
  terms.passes_on(log, a)
    and terms.passes_on(log, b)
    and terms.top_of(log, a) is not none
    and terms.parent_of(log, a) is some(above_a)
    and terms.parent_of(log, b) is some(above_b)
    and same_by_any_route(log, above_a, above_b)
}

// The answer to `earlier` asked for a pause, and had come by the time that `at` started.
pub spec fn has_hint(log: [Attempt], at: Int, earlier: Int) -> Bool {
  precedes(log, earlier, at)
    and log[earlier].end <= log[at].start
    and log[earlier].retry_after is not none
}

// That hint came to the attempt's own client, from the server that the attempt was sent to.
pub spec fn was_sent_away(log: [Attempt], at: Int, earlier: Int) -> Bool {
  has_hint(log, at, earlier)
    and same_client(log, at, earlier)
    and log[at].server is not none
    and log[at].server == log[earlier].server
}

// The hint had been known for at least this long when `at` started.
pub spec fn was_known_for(log: [Attempt], notice: Duration, at: Int, earlier: Int) -> Bool {
  has_hint(log, at, earlier) and wait_between(log[earlier], log[at]) >= notice.micros()
}

pub spec fn binds(log: [Attempt], tolerance: Duration, at: Int, earlier: Int) -> Bool {
  (was_sent_away(log, at, earlier) and was_known_for(log, tolerance, at, earlier))
    or (has_hint(log, at, earlier)
      and same_operation(log, at, earlier)
      and not (log[at].server is some(here)
        and log[earlier].server is some(there)
        and here != there))
}

// The hint in `earlier` counts toward the attempt's longest wait.
pub spec fn lengthens(log: [Attempt], at: Int, earlier: Int) -> Bool {
  was_sent_away(log, at, earlier)
    or (has_hint(log, at, earlier) and same_operation(log, at, earlier))
}

pub spec fn pause_end(attempt: Attempt) -> Int {
  attempt.end.micros() + if attempt.retry_after is some(asked) { asked.micros() } else { 0 }
}

pub spec fn ignores_hint(
  log: [Attempt],
  at: Int,
  earlier: Int,
  early: Duration,
  tolerance: Duration,
) -> Bool {
  binds(log, tolerance, at, earlier)
    and early.micros() == pause_end(log[earlier]) - log[at].start.micros()
    and early > tolerance
    and every other in 0..log.size {
      if binds(log, tolerance, at, other) { pause_end(log[other]) <= pause_end(log[earlier]) }
    }
}

pub spec fn gave_up_above(log: [Attempt], at: Int, caller: Int) -> Bool {
  is_ancestor(log, caller, at) and log[caller].outcome is not :success
}

pub spec fn outlives(
  log: [Attempt],
  at: Int,
  caller: Int,
  overrun: Duration,
  tolerance: Duration,
) -> Bool {
  gave_up_above(log, at, caller)
    and overrun.micros() == log[at].end.micros() - log[caller].end.micros()
    and overrun > tolerance
}

pub spec fn is_over_budget(log: [Attempt], budget: Budget, at: Int) -> Bool {
  retry_of(log, at) > 0 and retries_used(log, budget.window, at) > retries_allowed(log, budget, at)
}

pub spec fn retries_allowed(log: [Attempt], budget: Budget, at: Int) -> Int {
  budget.min_retries + firsts_made(log, budget.window, at) * budget.percent / 100
}

pub spec fn firsts_made(log: [Attempt], window: Duration, at: Int) -> Int {
  opaque
  range_list(0, log.size)
    .count(other => is_in_window(log, window, at, other) and retry_of(log, other) == 0)
}

pub spec fn retries_used(log: [Attempt], window: Duration, at: Int) -> Int {
  opaque
  range_list(0, log.size).count(other => {
    is_in_window(log, window, at, other)
      and retry_of(log, other) > 0
      and (other == at or precedes(log, other, at))
  })
}

// The same client started `other` at the same instant as `at`, or less than a window before.
pub spec fn is_in_window(log: [Attempt], window: Duration, at: Int, other: Int) -> Bool {
  same_client(log, at, other)
    and 0 <= log[at].start.micros() - log[other].start.micros() < window.micros()
}
