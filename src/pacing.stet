// Checks one call against its policy: how many attempts it made, its waits and its deadline.
import ./attempts { Attempt }
import ./hints { Hint }
import ./policies { Policy, Span }
import ./violations { Finding, Problem }
import ./waits { Schedule, WaitRange }

pub fn check_call(
  log: [Attempt],
  hints: [Hint?],
  call: [Size],
  policy: Policy,
  schedule: Schedule,
  tolerance: Span,
) -> List<Finding> {
  var findings = List<Finding>()
  for retry, at in call {
    if limit_problem(policy, retry + 1) is some(problem) { findings.push(Finding { at, problem }) }
    if retry >= 1 {
      waited = log[at].start - log[call[retry - 1]].end
      allowed = stretched(schedule.before_retry(retry), waited, hints[at])
      if wait_problem(waited, allowed, tolerance) is some(problem) {
        findings.push(Finding { at, problem })
      }
    }

    if deadline_problem(policy, log[at].end - log[call[0]].start, tolerance) is some(problem) {
      findings.push(Finding { at, problem })
    }
  }

  findings
}

fn limit_problem(policy: Policy, number: Int) -> Problem? {
  limit = try policy.max_attempts
  if number > limit { :too_many_attempts(number, limit) } else { none }
}

// Obeying a hint mustn't count as waiting too long. Some clients take the longer of the hint and
// their own wait, and others add the two, so there's room for both.
fn stretched(range: WaitRange, waited: Duration, hint: Hint?) -> WaitRange {
  claim result.shortest == range.shortest and result.longest >= range.longest
  claim if hint is none { result == range }

  time_left = hint?.time_left else return range
  WaitRange { ..range, longest: range.longest + max(waited + time_left, 0s) }
}

fn wait_problem(waited: Duration, allowed: WaitRange, tolerance: Span) -> Problem? {
  claim if allowed.shortest <= waited <= allowed.longest { result is none }
  claim (result is some(:wait_too_short(_, _)))
    == (waited.micros() < allowed.shortest.micros() - tolerance.micros())
  claim (result is some(:wait_too_long(_, _)))
    == (waited.micros() > allowed.longest.micros() + tolerance.micros())

  if waited < allowed.shortest - tolerance { return :wait_too_short(waited, allowed) }
  if waited > allowed.longest + tolerance { return :wait_too_long(waited, allowed) }
  none
}

fn deadline_problem(policy: Policy, elapsed: Duration, tolerance: Span) -> Problem? {
  overrun = elapsed - try policy.deadline
  if overrun > tolerance { :past_deadline(overrun) } else { none }
}
