// What the claims on `audit` say of a whole log's findings, violations and loads. Only claims use
// these, and they share no code with the audit.
import ./attempts { Attempt }
import ./input
import ./multiplication { LayerLoad }
import ./offenses { is_accurate, is_fair, is_guilty }
import ./operations
import ./ordering
import ./policies { Policy, Span }
import ./ranges
import ./terms { has_request, is_previous, policy_of, retry_of, tries_of }
import ./verdicts { Verdict }
import ./violations { Finding, Kind, Violation, is_about, is_flagged, is_found }
import ./worst_cases

part proofs/promises

pub spec fn are_fair(
  log: [Attempt],
  declared: [Policy],
  tolerance: Span,
  findings: [Finding],
) -> Bool {
  every found in findings {
    found.at < log.size
      and policy_of(declared, log[found.at]) is some(policy)
      and is_fair(log, policy, tolerance, found)
  }
}

pub spec fn are_complete(
  log: [Attempt],
  declared: [Policy],
  tolerance: Span,
  findings: [Finding],
) -> Bool {
  every at, attempt in log {
    every kind: Kind {
      if policy_of(declared, attempt) is some(policy)
          and is_guilty(log, policy, tolerance, at, kind) {
        is_found(findings, at, kind)
      }
    }
  }
}

pub spec fn flags_exactly(
  log: [Attempt],
  declared: [Policy],
  tolerance: Span,
  flagged: [Violation],
) -> Bool {
  every at, attempt in log {
    policy_of(declared, attempt) is some(policy) and every kind: Kind {
      is_flagged(flagged, attempt, kind) == is_guilty(log, policy, tolerance, at, kind)
    }
  }
}

pub spec fn are_accurate(
  log: [Attempt],
  declared: [Policy],
  tolerance: Span,
  flagged: [Violation],
) -> Bool {
  every violation in flagged {
    any at, attempt in log {
      is_about(violation, attempt)
        and policy_of(declared, attempt) is some(policy)
        and is_accurate(log, policy, tolerance, at, violation.problem)
    }
  }
}

// The hint went to the attempt's client from its server, had been known for at least the tolerance,
// and had more than the tolerance to run.
pub spec fn was_unwelcome(log: [Attempt], tolerance: Span, at: Int, earlier: Int) -> Bool {
  offenses.was_sent_away(log, at, earlier)
    and log[earlier].retry_after is some(pause)
    and log[earlier].end.micros() + tolerance.micros() <= log[at].start.micros()
    and log[at].start.micros() + tolerance.micros() < log[earlier].end.micros() + pause.micros()
}

pub spec fn blames_only_unwelcome(log: [Attempt], tolerance: Span, flagged: [Violation]) -> Bool {
  every violation in flagged {
    every at, attempt in log {
      every earlier, asker in log {
        if is_about(violation, attempt)
            and violation.problem is :ignored_hint(id, _)
            and id == asker.id {
          terms.same_operation(log, at, earlier) or was_unwelcome(log, tolerance, at, earlier)
        }
      }
    }
  }
}

pub spec fn accepts_timely_hedges(
  log: [Attempt],
  declared: [Policy],
  tolerance: Span,
  flagged: [Violation],
) -> Bool {
  every at, attempt in log {
    every previous, hedged in log {
      if is_previous(log, at, previous)
          and attempt.start < hedged.end
          and policy_of(declared, attempt)?.hedge_after is some(least)
          and attempt.start.micros() + tolerance.micros()
            >= hedged.start.micros() + least.micros() {
        not is_flagged(flagged, attempt, :short_wait)
          and not is_flagged(flagged, attempt, :long_wait)
          and not is_flagged(flagged, attempt, :early_hedge)
      }
    }
  }
}

// Each policy is the same, or has gained a `hedge_after`.
pub spec fn adds_hedging(plain: [Policy], hedging: [Policy]) -> Bool {
  plain.size == hedging.size and every index, policy in hedging {
    plain[index] == policy or plain[index] == Policy { ..policy, hedge_after: none }
  }
}

pub spec fn flags_no_others(log: [Attempt], before: [Violation], after: [Violation]) -> Bool {
  every at in 0..log.size {
    if has_violation(log, after, at) { has_violation(log, before, at) }
  }
}

pub spec fn has_violation(log: [Attempt], flagged: [Violation], at: Int) -> Bool {
  log.get(at) is some(attempt) and any violation in flagged { is_about(violation, attempt) }
}

pub spec fn is_accused(flagged: [Violation], verdict: Verdict) -> Bool {
  any violation in flagged {
    violation.layer == verdict.layer and violation.client == verdict.client
  }
}

// Nobody went past a limit or a deadline, waited too little or hedged too soon.
pub spec fn keeps_policies(log: [Attempt], flagged: [Violation]) -> Bool {
  every attempt in log {
    not is_flagged(flagged, attempt, :limit)
      and not is_flagged(flagged, attempt, :deadline)
      and not is_flagged(flagged, attempt, :short_wait)
      and not is_flagged(flagged, attempt, :early_hedge)
  }
}

// The same of one attempt, by what the log shows and not by what was flagged.
spec fn keeps_policy(log: [Attempt], policy: Policy, at: Int) -> Bool {
  log.get(at) is some(attempt)
    and attempt.start <= attempt.end
    and not is_guilty(log, policy, 0s, at, :limit)
    and not is_guilty(log, policy, 0s, at, :deadline)
    and not is_guilty(log, policy, 0s, at, :short_wait)
    and not is_guilty(log, policy, 0s, at, :early_hedge)
}

pub spec fn fits_worst_cases(log: [Attempt], loads: [LayerLoad]) -> Bool {
  every at, attempt in log {
    if has_request(log, at) {
      (any load in loads { load.layer == attempt.layer }) and every load in loads {
        if load.layer == attempt.layer { worst_cases.allows(load.worst_case, tries_of(log, at)) }
      }
    }
  }
}
