part of promises

pub proof fn fair_waits_are_accepted(
  log: [Attempt],
  declared: [Policy],
  grouped: [operations.Operation],
  tolerance: Span,
  flagged: [Violation],
) {
  require operations.is_grouped(log, grouped), flags_exactly(log, declared, tolerance, flagged)
  claim every at, attempt in log {
    every previous in 0..log.size {
      if is_previous(log, at, previous)
          and policy_of(declared, attempt) is some(policy)
          and ranges.is_in_range(policy, retry_of(log, at), attempt.start - log[previous].end) {
        not is_flagged(flagged, attempt, :short_wait)
          and not is_flagged(flagged, attempt, :long_wait)
      }
    }
  } by {
    if is_previous(log, at, previous)
        and policy_of(declared, attempt) is some(policy)
        and ranges.is_in_range(policy, retry_of(log, at), attempt.start - log[previous].end) {
      ranges.rounding_is_outward(policy, retry_of(log, at), attempt.start - log[previous].end)
      operations.has_one_previous(log, grouped, at, previous)
    }
  }
}

pub proof fn timely_hedges_are_accepted(
  log: [Attempt],
  declared: [Policy],
  grouped: [operations.Operation],
  tolerance: Span,
  flagged: [Violation],
) {
  require operations.is_grouped(log, grouped), flags_exactly(log, declared, tolerance, flagged)
  claim accepts_timely_hedges(log, declared, tolerance, flagged)

  prove every at in 0..log.size {
    every previous in 0..log.size {
      if is_previous(log, at, previous) {
        every other in 0..log.size {
          if is_previous(log, at, other) { other == previous }
        }
      }
    }
  } by {
    if is_previous(log, at, previous) { operations.has_one_previous(log, grouped, at, previous) }
  }
}

pub proof fn hedging_flags_no_others(
  log: [Attempt],
  plain: [Policy],
  hedging: [Policy],
  tolerance: Span,
  before: [Violation],
  after: [Violation],
) {
  require adds_hedging(plain, hedging)
  require flags_exactly(log, plain, tolerance, before),
    flags_exactly(log, hedging, tolerance, after)
  claim flags_no_others(log, before, after)

  prove every at, attempt in log {
    if has_violation(log, after, at) { has_violation(log, before, at) }
  } by {
    if after.first_where(found => is_about(found, attempt)) is some(violation)
        and policy_of(plain, attempt) is some(was)
        and policy_of(hedging, attempt) is some(policy) {
      kind = violations.kind_of(violation.problem)
      prove is_flagged(after, attempt, kind)
      if was != policy { guilt_is_not_new(log, was, policy, tolerance, at, kind) }
    }
  }
}

// A hedge that's too soon would have been a wait that's too short.
proof fn guilt_is_not_new(
  log: [Attempt],
  plain: Policy,
  hedging: Policy,
  tolerance: Span,
  at: Int,
  kind: Kind,
) {
  require plain == Policy { ..hedging, hedge_after: none },
    is_guilty(log, hedging, tolerance, at, kind)
  claim is_guilty(log, plain, tolerance, at, if kind is :early_hedge { :short_wait } else { kind })
}

// Rule 6 rests on this. Each call keeps to its own policy, and has a parent of its own.
pub proof fn operations_are_permitted(
  log: [Attempt],
  declared: [Policy],
  grouped: [operations.Operation],
  flagged: [Violation],
) {
  require operations.is_grouped(log, grouped),
    operations.has_callers(log, grouped),
    operations.has_policies(log, declared, grouped)
  require every attempt in log { attempt.start <= attempt.end }
  require flags_exactly(log, declared, 0s, flagged), keeps_policies(log, flagged)
  claim multiplication.are_permitted(grouped, declared)

  prove every index in 0..grouped.size {
    multiplication.is_permitted(grouped, declared, index)
  } by {
    operation = grouped[index]
    policy = declared[operation.layer]
    operations.calls_fit_caller(log, grouped, index)
    operations.calls_cover_attempts(log, operation.attempts, operation.calls)
    prove every call in operation.calls { worst_cases.permits(policy, call.size) } by {
      call_is_permitted(log, policy, call)
    }
  }
}

proof fn call_is_permitted(log: [Attempt], policy: Policy, call: [Size]) {
  require operations.is_whole_call(log, call), ordering.is_in_order(log, call)
  require every at in call { keeps_policy(log, policy, at) }
  claim worst_cases.permits(policy, call.size)

  last = call.size - 1
  operations.position_is_retry(log, call, 0)
  waits_add_up(log, policy, call, last)
}

proof fn waits_add_up(log: [Attempt], policy: Policy, call: [Size], k: Int) {
  require operations.is_whole_call(log, call), ordering.is_in_order(log, call), 0 <= k < call.size
  require every at in call { keeps_policy(log, policy, at) }
  decreases k
  claim log[call[k]].start.micros() - log[call[0]].start.micros()
    >= worst_cases.earliest_start(policy, k + 1)
  claim any j in 0..=k {
    log[call[j]].end.micros() - log[call[0]].start.micros() >= worst_cases.least_time(policy, k + 1)
  }

  if k > 0 {
    waits_add_up(log, policy, call, k - 1)
    operations.position_is_retry(log, call, k - 1)
  }
}

pub proof fn loads_cover_attempts(
  log: [Attempt],
  declared: [Policy],
  grouped: [operations.Operation],
  loads: [LayerLoad],
) {
  require operations.is_grouped(log, grouped),
    operations.has_callers(log, grouped),
    operations.has_policies(log, declared, grouped)
  require every operation in grouped {
    operation.is_orphan or any load in loads { load.layer == declared[operation.layer].layer }
  }

  require every load in loads { multiplication.covers(load, grouped, declared) }
  claim fits_worst_cases(log, loads)

  prove every operation in grouped {
    every at in operation.attempts { tries_of(log, at) == operation.attempts.size }
  } by {
    operations.size_is_count(log, operation.attempts, other => terms.same_operation(log, at, other))
  }
}

pub proof fn verdicts_match_violations(
  log: [Attempt],
  findings: [Finding],
  flagged: [Violation],
  judged: [Verdict],
) {
  require input.has_distinct_ids(log)
  require every finding in findings {
    any violation in flagged { violations.reports(log, finding, violation) }
  }

  require every violation in flagged {
    any finding in findings { violations.reports(log, finding, violation) }
  }

  require every verdict in judged {
    verdicts.is_right(log, verdict, at => any finding in findings { finding.at == at })
  }

  claim every verdict in judged {
    verdicts.is_right(log, verdict, at => has_violation(log, flagged, at))
      and (verdict.flagged > 0) == is_accused(flagged, verdict)
  } by {
    verdicts.flags_agree(
      log,
      verdict,
      at => any finding in findings { finding.at == at },
      at => has_violation(log, flagged, at),
    )
    prove every finding in findings {
      range_list(0, log.size)[finding.at] == finding.at and has_violation(log, flagged, finding.at)
    }

    count_range(
      range_list(0, log.size),
      at => verdicts.is_for(log, verdict, at) and has_violation(log, flagged, at),
    )
  }
}
