// Audits recorded attempts against each layer's retry policy.

pub module

import ./src/policies
import ./src/waits

pub type Policy = policies.Policy
pub type Jitter = policies.Jitter
pub type AttemptLimit = policies.AttemptLimit
pub type Growth = policies.Growth
pub type Factor = policies.Factor
pub type Percent = policies.Percent
pub type Span = policies.Span
pub type WaitRange = waits.WaitRange

// Returns the waits that a policy allows before a retry. Retry 1 is a call's second attempt.
pub fn wait_range(policy: Policy, retry: Int) -> WaitRange {
  require retry >= 1

  waits.Schedule(policy).before_retry(retry)
}
