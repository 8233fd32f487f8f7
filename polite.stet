// Audits recorded attempts against each layer's retry policy.

pub module

import ./src/ancestry
import ./src/attempts
import ./src/attribution
import ./src/input
import ./src/policies
import ./src/waits

pub type Attempt = attempts.Attempt
pub type Outcome = attempts.Outcome
pub type BadInput = input.BadInput

pub type Policy = policies.Policy
pub type Jitter = policies.Jitter
pub type AttemptLimit = policies.AttemptLimit
pub type Growth = policies.Growth
pub type Factor = policies.Factor
pub type Percent = policies.Percent
pub type Span = policies.Span
pub type WaitRange = waits.WaitRange

pub type Request = attribution.Request
pub type Orphan = attribution.Orphan
pub type OrphanReason = attribution.OrphanReason

pub data Report {
  // The ids of the attempts that each original request caused, in any layer, in the log's order.
  requests: Map<Request, List<Text>>,
  orphans: List<Orphan>,
}

// Audits a log, which may be in any order. Each layer in it needs a policy.
pub fn audit(log: [Attempt], declared: [Policy]) -> Report fails BadInput {
  // There are as many places as attempts, and each has one, so none has two.
  claim if succeeds {
    input.has_distinct_ids(log)
      and result.requests.values().sum(ids => ids.size) + result.orphans.size == log.size
      and every attempt in log {
        (any _, ids in result.requests { ids.has(attempt.id) })
          or result.orphans.any(orphan => orphan.attempt == attempt.id)
      }
  }

  input.check_times(log)
  _ = input.find_layers(log, declared)
  ancestries = ancestry.trace_all(input.link_parents(log))
  attribution.Attribution { requests, orphans } = attribution.attribute(log, ancestries)
  Report { requests, orphans }
}

// Returns the waits that a policy allows before a retry. Retry 1 is a call's second attempt.
pub fn wait_range(policy: Policy, retry: Int) -> WaitRange {
  require retry >= 1

  waits.Schedule(policy).before_retry(retry)
}
