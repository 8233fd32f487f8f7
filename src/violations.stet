// What an attempt can do wrong.
import ./attempts { Attempt }
import ./waits { WaitRange }

// A Text here is the id of the other attempt that's involved.
pub type Problem =
  | too_many_attempts(number: Int, limit: Int)
  | wait_too_short(waited: Duration, allowed: WaitRange)  // It's negative if the attempts overlap.
  | wait_too_long(waited: Duration, allowed: WaitRange)
  | past_deadline(overrun: Duration)
  | ignored_hint(earlier: Text, too_soon_by: Duration)
  | outlived_caller(caller: Text, overrun: Duration)
  | after_permanent_error(earlier: Text)
  | unsafe_repeat(earlier: Text)  // That attempt succeeded, or its outcome wasn't known.

// An attempt has one of these for each of its problems.
pub data Violation { attempt: Text, layer: Text, client: Text, problem: Problem }

// A problem with the attempt at this position in the log.
pub data Finding { at: Size, problem: Problem }

pub fn in_log_order(log: [Attempt], take findings: List<Finding>) -> List<Violation> {
  findings.sort_by_int(finding => finding.at)
  findings.map(finding => {
    attempt = log[finding.at]
    Violation {
      attempt: attempt.id,
      layer: attempt.layer,
      client: attempt.client,
      problem: finding.problem,
    }
  })
}
