part of budgets

spec fn budget_of(log: [Attempt], declared: [Policy], at: Int) -> Budget? {
  policy_of(declared, try log.get(at))?.budget
}

spec fn is_checked(log: [Attempt], declared: Budget?, findings: [Finding], at: Int) -> Bool {
  if declared is some(budget) and is_over_budget(log, budget, at) {
    is_found(findings, at, :budget)
  }
}

spec fn is_right(log: [Attempt], declared: Budget?, found: Finding) -> Bool {
  declared is some(budget)
    and is_over_budget(log, budget, found.at)
    and found.problem is :over_budget(used, allowed)
    and used == retries_used(log, budget.window, found.at)
    and allowed == retries_allowed(log, budget, found.at)
}

// These are all the retries that the attempt's client made, or else all its first attempts.
spec fn are_own(log: [Attempt], at: Int, order: [Size], are_retries: Bool) -> Bool {
  is_in_order(log, order)
    and (every other in order { other < log.size })
    and every other in 0..log.size {
      order.has(other)
        == (same_client(log, at, other) and (retry_of(log, other) > 0) == are_retries)
    }
}

// Just the first `count` of these attempts started at least `age` before now.
spec fn are_older(log: [Attempt], order: [Size], now: Moment, age: Duration, count: Int) -> Bool {
  0 <= count <= order.size and every j, at in order {
    at < log.size and (j < count) == (now.micros() - log[at].start.micros() >= age.micros())
  }
}

proof fn retries_are_counted(
  log: [Attempt],
  window: Duration,
  retries: [Size],
  k: Int,
  expired: Int,
) {
  require 0 <= k < retries.size, are_own(log, retries[k], retries, true), window > 0s
  require are_older(log, retries, log[retries[k]].start, window, expired)
  claim retries_used(log, window, retries[k]) == k + 1 - expired

  at = retries[k]
  run_is_counted(log, retries, expired, k + 1, other => {
    is_in_window(log, window, at, other)
      and retry_of(log, other) > 0
      and (other == at or precedes(log, other, at))
  })
}

proof fn firsts_are_counted(
  log: [Attempt],
  window: Duration,
  firsts: [Size],
  at: Size,
  expired: Int,
  started: Int,
) {
  require at < log.size, are_own(log, at, firsts, false), window > 0s
  require are_older(log, firsts, log[at].start, window, expired)
  require are_older(log, firsts, log[at].start, 0s, started)
  claim firsts_made(log, window, at) == started - expired

  run_is_counted(log, firsts, expired, started, other => {
    is_in_window(log, window, at, other) and retry_of(log, other) == 0
  })
}

// If the attempts that pass a test are just those from `low` to `high` in a list, that's how many.
proof fn run_is_counted(
  log: [Attempt],
  order: [Size],
  low: Int,
  high: Int,
  passes: fn(Int) -> Bool,
) {
  require is_in_order(log, order), 0 <= low <= high <= order.size
  require every j, at in order { at < log.size and passes(at) == (low <= j < high) }
  require every at in 0..log.size {
    if passes(at) { order.has(at) }
  }

  claim range_list(0, log.size).count(passes) == high - low

  operations.size_is_count(log, order[low..high], passes)
}
