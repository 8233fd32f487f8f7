part of polite

spec fn are_fair(log: [Attempt], declared: [Policy], tolerance: Span, findings: [Finding]) -> Bool {
  every found in findings {
    found.at < log.size
      and policy_of(declared, log[found.at]) is some(policy)
      and is_fair(log, policy, tolerance, found)
  }
}

spec fn is_paced(
  log: [Attempt],
  declared: [Policy],
  tolerance: Span,
  findings: [Finding],
  at: Int,
) -> Bool {
  log.get(at) is some(attempt)
    and policy_of(declared, attempt) is some(policy)
    and pacing.has_pacing_found(log, policy, tolerance, findings, at)
}

proof fn findings_are_reported(
  log: [Attempt],
  declared: [Policy],
  tolerance: Span,
  findings: [Finding],
  flagged: [Violation],
) {
  require input.has_distinct_ids(log), are_fair(log, declared, tolerance, findings)
  require every attempt in log { policy_of(declared, attempt) is not none }
  require every at, attempt in log {
    every kind: Kind {
      if policy_of(declared, attempt) is some(policy)
          and is_guilty(log, policy, tolerance, at, kind) {
        is_found(findings, at, kind)
      }
    }
  }

  require every found in findings {
    any violation in flagged { violations.reports(log, found, violation) }
  }

  require every violation in flagged {
    any found in findings { violations.reports(log, found, violation) }
  }

  claim flags_exactly(log, declared, tolerance, flagged) and are_accurate(log, declared, flagged)

  prove every at, attempt in log {
    every kind: Kind {
      is_flagged(flagged, attempt, kind) == is_found(findings, at, kind)
    }
  }
}

proof fn fair_waits_are_accepted(
  log: [Attempt],
  declared: [Policy],
  grouped: [operations.Operation],
  tolerance: Span,
  flagged: [Violation],
) {
  require operations.is_grouped(log, grouped), flags_exactly(log, declared, tolerance, flagged)
  claim every at, attempt in log {
    every previous in 0..log.size {
      if is_previous(log, at, previous)
          and policy_of(declared, attempt) is some(policy)
          and ranges.is_in_range(policy, retry_of(log, at), attempt.start - log[previous].end) {
        not is_flagged(flagged, attempt, :short_wait)
          and not is_flagged(flagged, attempt, :long_wait)
      }
    }
  } by {
    if is_previous(log, at, previous)
        and policy_of(declared, attempt) is some(policy)
        and ranges.is_in_range(policy, retry_of(log, at), attempt.start - log[previous].end) {
      ranges.rounding_is_outward(policy, retry_of(log, at), attempt.start - log[previous].end)
      operations.has_one_previous(log, grouped, at, previous)
      prove not is_guilty(log, policy, tolerance, at, :short_wait)
      prove not is_guilty(log, policy, tolerance, at, :long_wait)
    }
  }
}
