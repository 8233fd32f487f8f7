// Audits recorded attempts against each layer's retry policy.

pub module

import json
import ./src/attempts
import ./src/attribution
import ./src/checks
import ./src/input
import ./src/lockstep
import ./src/multiplication
import ./src/offenses { repeats_unsafely, retries_permanent_error }
import ./src/policies
import ./src/promises {
  accepts_timely_hedges, adds_hedging, are_accurate, blames_only_unwelcome, fits_worst_cases,
  flags_exactly, flags_no_others, has_violation, is_accused, keeps_policies, was_unwelcome,
}
import ./src/ranges
import ./src/reading
import ./src/routes
import ./src/structure { Structure }
import ./src/terms { is_previous, policy_of, retry_of }
import ./src/verdicts
import ./src/violations { is_flagged }
import ./src/waits
import ./src/worst_cases

pub type Attempt = attempts.Attempt
pub type Outcome = attempts.Outcome
pub type BadInput = input.BadInput
pub type BadLine = reading.BadLine

pub type Policy = policies.Policy
pub type Jitter = policies.Jitter
pub type AttemptLimit = policies.AttemptLimit
pub type Growth = policies.Growth
pub type Factor = policies.Factor
pub type Percent = policies.Percent
pub type Span = policies.Span
pub type Budget = policies.Budget
pub type RetryCount = policies.RetryCount
pub type Window = policies.Window
pub type WaitRange = waits.WaitRange

pub type Violation = violations.Violation
pub type Problem = violations.Problem
pub type Verdict = verdicts.Verdict
pub type LayerLoad = multiplication.LayerLoad
pub type Lockstep = lockstep.Lockstep
pub type GroupSize = lockstep.GroupSize
pub type Bound = worst_cases.Bound
pub type Request = attribution.Request
pub type Orphan = attribution.Orphan
pub type OrphanReason = attribution.OrphanReason

pub data Options {
  // How far a time may be off before it's a violation. Real timers and clocks need a little.
  tolerance: Span = 0s,
  step_window: Span = 10ms,     // How close retries have to start to be together.
  step_clients: GroupSize = 3,  // The fewest clients that make a group.
}

pub data Report {
  violations: List<Violation>,  // These are in the order of their attempts in the log.
  layers: List<LayerLoad>,      // Those that an original request reached, in their policies' order.
  in_step: List<Lockstep>,      // The largest groups are first.
  // The ids of the attempts that each original request caused, in any layer, in the log's order.
  requests: Map<Request, List<Text>>,
  orphans: List<Orphan>,
  // Those with the most flagged attempts are first, and ties go by first appearance in the log.
  clients: List<Verdict>,
}

// Audits a log, whose order only matters among attempts with the same start and end. Each layer in
// it needs a policy. The rules below are numbered as in NOTES.md.
pub fn audit(log: [Attempt], declared: [Policy], options: Options = Options {}) -> Report
    fails BadInput {
  claim succeeds
    == (input.has_distinct_ids(log)
      and input.has_one_policy_each(log, declared)
      and every attempt in log { attempt.start <= attempt.end })

  // Rule 1. A wait inside the policy's random range is never too short or too long.
  claim if succeeds {
    every at, attempt in log {
      every previous in 0..log.size {
        if is_previous(log, at, previous)
            and policy_of(declared, attempt) is some(policy)
            and ranges.is_in_range(policy, retry_of(log, at), attempt.start - log[previous].end) {
          not is_flagged(result.violations, attempt, :short_wait)
            and not is_flagged(result.violations, attempt, :long_wait)
        }
      }
    }
  }

  // Rule 2. Retrying after a permanent error is always flagged.
  claim if succeeds {
    every at, attempt in log {
      every earlier in 0..log.size {
        if retries_permanent_error(log, at, earlier) {
          is_flagged(result.violations, attempt, :permanent_error)
        }
      }
    }
  }

  // Rule 3. So is repeating an unsafe operation that may have been done, by any route.
  claim if succeeds {
    every at, attempt in log {
      every earlier in 0..log.size {
        if repeats_unsafely(log, at, earlier) {
          is_flagged(result.violations, attempt, :unsafe_repeat)
        }
      }
    }
  }

  // So whatever order they came in, a request can't charge a card twice and get a clean report.
  claim if succeeds {
    every a in 0..log.size {
      every b in 0..log.size {
        if offenses.may_be_done_twice(log, a, b) {
          is_flagged(result.violations, log[a], :unsafe_repeat)
            or is_flagged(result.violations, log[b], :unsafe_repeat)
        }
      }
    }
  }

  // Rule 4. Each attempt is in its right place. There are only as many places as attempts, so none
  // has two.
  claim if succeeds {
    result.requests.values().sum(ids => ids.size) + result.orphans.size == log.size
      and every at in 0..log.size {
        attribution.is_attributed(log, at, result.requests, result.orphans)
      }
  }

  // Rule 5. An attempt is flagged for just what it did, and each violation's details are true.
  claim if succeeds {
    flags_exactly(log, declared, options.tolerance, result.violations)
  }

  claim if succeeds {
    are_accurate(log, declared, options.tolerance, result.violations)
  }

  // Rule 6. If nobody breaks a policy, no operation is tried more often than the worst case says.
  claim if succeeds and options.tolerance == 0s and keeps_policies(log, result.violations) {
    fits_worst_cases(log, result.layers)
  }

  // Rule 7. Clients are only said to be in step if they retried together more than once.
  claim if succeeds {
    every group in result.in_step {
      lockstep.is_in_step(log, options.step_window, options.step_clients, group)
    }
  }

  // Rule 8. An attempt sent to a server that had asked its client to stay away is always flagged.
  claim if succeeds {
    every at, attempt in log {
      every earlier in 0..log.size {
        if was_unwelcome(log, options.tolerance, at, earlier) {
          is_flagged(result.violations, attempt, :hint)
        }
      }
    }
  }

  // Only then is it blamed for a hint from other work.
  claim if succeeds {
    blames_only_unwelcome(log, options.tolerance, result.violations)
  }

  // Every retry over budget is flagged too.
  claim if succeeds {
    every at, attempt in log {
      if policy_of(declared, attempt)?.budget is some(budget)
          and offenses.is_over_budget(log, budget, at) {
        is_flagged(result.violations, attempt, :budget)
      }
    }
  }

  // Rule 9. Each attempt counts in exactly one verdict.
  claim if succeeds {
    verdicts.has_one_each(log, result.clients) and every verdict in result.clients {
      verdicts.is_right(log, verdict, at => has_violation(log, result.violations, at))
    }
  }

  // A client is called polite exactly when it has no violation.
  claim if succeeds {
    every verdict in result.clients {
      verdict.is_polite() == not is_accused(result.violations, verdict)
    }
  }

  // Rule 10. A hedge that's on time is never flagged for its wait or its delay.
  claim if succeeds {
    accepts_timely_hedges(log, declared, options.tolerance, result.violations)
  }

  shape = Structure(log, declared)
  attribution.Attribution { requests, orphans } = attribution.attribute(log, shape.ancestries)
  findings = checks.find_problems(log, declared, shape, options.tolerance)
  judged = verdicts.judge(log, shape.by_client, shape.is_retry, findings)
  spec found = findings
  flagged = violations.in_log_order(log, findings)
  proof promises.verdicts_match_violations(log, found, flagged, judged)
  proof routes.passing_on_keeps_work(log, shape.links, shape.ancestries)
  proof promises.fair_waits_are_accepted(log, declared, shape.grouped, options.tolerance, flagged)
  proof promises.timely_hedges_are_accepted(
    log, declared, shape.grouped, options.tolerance, flagged,
  )
  loads = multiplication.measure(shape.grouped, declared)
  proof if options.tolerance == 0s and keeps_policies(log, flagged) {
    promises.operations_are_permitted(log, declared, shape.grouped, flagged)
    promises.loads_cover_attempts(log, declared, shape.grouped, loads)
  }

  Report {
    violations: flagged,
    layers: loads,
    in_step: lockstep.find(log, shape.grouped, declared, options.step_window, options.step_clients),
    requests,
    orphans,
    clients: judged,
  }
}

// Rule 11. Adding `hedge_after` to any of the policies never gets an attempt flagged that had no
// violation without it.
pub proof fn hedging_accuses_nobody(
  log: [Attempt],
  plain: [Policy],
  hedging: [Policy],
  options: Options,
) {
  require adds_hedging(plain, hedging)
  claim if (some(audit(log, plain, options).violations) catch _ { none }) is some(before)
      and (some(audit(log, hedging, options).violations) catch _ { none }) is some(after) {
    flags_no_others(log, before, after)
  }

  if (some(audit(log, plain, options).violations) catch _ { none }) is some(before)
      and (some(audit(log, hedging, options).violations) catch _ { none }) is some(after) {
    promises.hedging_flags_no_others(log, plain, hedging, options.tolerance, before, after)
  }
}

// Returns the waits that a policy allows before a retry. Retry 1 is a call's second attempt.
pub fn wait_range(policy: Policy, retry: Int) -> WaitRange {
  require retry >= 1
  claim waits.is_range_of(policy, retry, result)
  claim every wait: Duration {
    if ranges.is_in_range(policy, retry, wait) { result.shortest <= wait <= result.longest }
  } by {
    if ranges.is_in_range(policy, retry, wait) { ranges.rounding_is_outward(policy, retry, wait) }
  }

  schedule = waits.Schedule(policy)
  proof waits.covers_retry(policy, schedule, retry)
  schedule.before_retry(retry)
}

// Returns the most attempts at one operation that can reach the last of a chain of layers, each of
// which calls the next. It needs no log.
pub fn worst_case(chain: [Policy]) -> Bound {
  var bound = Bound.at_most(1)
  for policy in chain {
    bound = worst_cases.product(bound, worst_cases.of_call(policy))
  }

  bound
}

// Reads a log with one JSON object on each line. Blank lines and unknown fields are skipped, but a
// line that has `retry_after` and no `retry_after_ms` is refused, since its hint would be lost. So
// is one that has `parent_id`, `parentId`, `parent_span_id` or `parentSpanId` in place of `parent`.
// An empty `parent` or `server` means none, and a line with an empty `id` is refused.
pub fn parse_log(text: Str) -> List<Attempt> fails BadLine { reading.parse_log(text) }

// Reads a JSON array of policies. Each length of time has to be a whole number of microseconds.
pub fn parse_policies(text: Str) -> List<Policy> fails json.Error { reading.parse_policies(text) }
