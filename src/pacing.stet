// Checks each call against its policy: how many attempts it made, its waits, hedges and deadline.
import ./attempts { Attempt }
import ./hints as hinting { Hints }
import ./offenses { held_for, is_allowed, is_fair, is_guilty, wait_between }
import ./operations { Operation, is_whole_call }
import ./ordering { is_in_order }
import ./policies { Policy, Span }
import ./promises { are_fair }
import ./terms { is_first, is_previous, policy_of, retry_of }
import ./violations { Finding, Kind, Problem, is_found }
import ./waits { Schedule, WaitRange }

pub fn check_calls(
  log: [Attempt],
  declared: [Policy],
  grouped: [Operation],
  hints: [Hints],
  tolerance: Span,
) -> List<Finding> {
  proved require operations.is_grouped(log, grouped),
    operations.has_policies(log, declared, grouped)
  proved require hinting.are_strongest(log, tolerance, hints)
  claim every at in 0..log.size { is_paced(log, declared, tolerance, result, at) }
  claim are_fair(log, declared, tolerance, result)

  schedules = declared.map(policy => Schedule(policy))
  var findings = List<Finding>()
  for index, operation in grouped {
    invariant every i in 0..index {
      every at in grouped[i].attempts { is_paced(log, declared, tolerance, findings, at) }
    }

    policy = declared[operation.layer]
    schedule = schedules[operation.layer]
    for number, call in operation.calls {
      invariant are_fair(log, declared, tolerance, findings)
      invariant every i in 0..number {
        every at in operation.calls[i] { is_paced(log, declared, tolerance, findings, at) }
      }

      findings.append(check_call(log, hints, call, policy, schedule, tolerance))
    }
  }

  findings
}

fn check_call(
  log: [Attempt],
  hints: [Hints],
  call: [Size],
  policy: Policy,
  schedule: Schedule,
  tolerance: Span,
) -> List<Finding> {
  proved require is_whole_call(log, call), is_in_order(log, call)
  proved require hinting.are_strongest(log, tolerance, hints),
    waits.is_schedule_of(policy, schedule)
  claim every at in call { has_pacing_found(log, policy, tolerance, result, at) }
  claim every found in result {
    call.has(found.at) and is_fair(log, policy, tolerance, found)
  }

  prove every k in 0..call.size { retry_of(log, call[k]) == k } by {
    operations.position_is_retry(log, call, k)
  }

  var findings = List<Finding>()
  for retry, at in call {
    invariant every k in 0..retry { has_pacing_found(log, policy, tolerance, findings, call[k]) }

    prove every other in 0..log.size {
      is_first(log, at, other) == (other == call[0])
        and is_previous(log, at, other) == (retry >= 1 and other == call[retry - 1])
    }

    if limit_problem(policy, retry + 1) is some(problem) { findings.push(Finding { at, problem }) }
    if retry >= 1 {
      previous = log[call[retry - 1]]
      waited = log[at].start - previous.end
      hint_left = hints[at].lengthening.map(from => log[from].hint_left(log[at].start))
      allowed = stretched(schedule.before_retry(retry), waited, hint_left)
      proof waits.covers_retry(policy, schedule, retry)
      prove is_allowed(policy, retry, held_for(log, at, previous.end, log.size), allowed)
      if start_problem(policy, previous, log[at].start, allowed, tolerance) is some(problem) {
        prove is_fair(log, policy, tolerance, Finding { at, problem })
        findings.push(Finding { at, problem })
      }
    }

    if deadline_problem(policy, log[at].end - log[call[0]].start, tolerance) is some(problem) {
      findings.push(Finding { at, problem })
    }

    prove has_pacing_found(log, policy, tolerance, findings, at)
  }

  findings
}

fn limit_problem(policy: Policy, number: Int) -> Problem? {
  limit = try policy.max_attempts
  if number > limit { :too_many_attempts(number, limit) } else { none }
}

// Obeying a hint mustn't count as waiting too long. Some clients take the longer of the hint and
// their own wait, and others add the two, so there's room for both.
fn stretched(range: WaitRange, waited: Duration, hint_left: Duration?) -> WaitRange {
  claim result.shortest == range.shortest and result.longest >= range.longest
  claim if hint_left is none { result == range }

  time_left = hint_left else return range
  WaitRange { ..range, longest: range.longest + max(waited + time_left, 0s) }
}

// A hedge is judged by its delay, but only if its wait would be flagged. So allowing hedges never
// accuses an attempt whose overlap the tolerance excuses.
fn start_problem(
  policy: Policy,
  previous: Attempt,
  start: Moment,
  allowed: WaitRange,
  tolerance: Span,
) -> Problem? {
  problem = try wait_problem(start - previous.end, allowed, tolerance)
  least = policy.hedge_after else return problem
  if start >= previous.end { return problem }

  delay = start - previous.start
  if delay < least - tolerance { :hedged_too_soon(delay, least) } else { none }
}

fn wait_problem(waited: Duration, allowed: WaitRange, tolerance: Span) -> Problem? {
  claim if allowed.shortest <= waited <= allowed.longest { result is none }
  claim (result is some(:wait_too_short(_, _)))
    == (waited.micros() < allowed.shortest.micros() - tolerance.micros())
  claim (result is some(:wait_too_long(_, _)))
    == (waited.micros() > allowed.longest.micros() + tolerance.micros())

  if waited < allowed.shortest - tolerance { return :wait_too_short(waited, allowed) }
  if waited > allowed.longest + tolerance { return :wait_too_long(waited, allowed) }
  none
}

fn deadline_problem(policy: Policy, elapsed: Duration, tolerance: Span) -> Problem? {
  overrun = elapsed - try policy.deadline
  if overrun > tolerance { :past_deadline(overrun) } else { none }
}

pub spec fn is_paced(
  log: [Attempt],
  declared: [Policy],
  tolerance: Span,
  findings: [Finding],
  at: Int,
) -> Bool {
  log.get(at) is some(attempt)
    and policy_of(declared, attempt) is some(policy)
    and has_pacing_found(log, policy, tolerance, findings, at)
}

pub spec fn has_pacing_found(
  log: [Attempt],
  policy: Policy,
  tolerance: Span,
  findings: [Finding],
  at: Int,
) -> Bool {
  every kind: Kind {
    if kind is :limit | :short_wait | :long_wait | :early_hedge | :deadline
        and is_guilty(log, policy, tolerance, at, kind) {
      is_found(findings, at, kind)
    }
  }
}
