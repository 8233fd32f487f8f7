// What an attempt can do wrong.
import ./attempts { Attempt }
import ./waits { WaitRange }

// A Text here is the id of the other attempt that's involved.
pub type Problem =
  | too_many_attempts(number: Int, limit: Int)
  | wait_too_short(waited: Duration, allowed: WaitRange)  // It's negative if the attempts overlap.
  | wait_too_long(waited: Duration, allowed: WaitRange)
  | hedged_too_soon(delay: Duration, hedge_after: Duration)
  | past_deadline(overrun: Duration)
  | ignored_hint(earlier: Text, too_soon_by: Duration)
  | outlived_caller(caller: Text, overrun: Duration)
  | after_permanent_error(earlier: Text)
  | unsafe_repeat(earlier: Text)  // That attempt succeeded, or its outcome wasn't known.
  | over_budget(used: Int, allowed: Int)

Problem is Shown {
  fn text(self) -> Text {
    match self {
      :too_many_attempts(number, limit) => "is attempt {number}, and the limit is {limit}"
      :wait_too_short(waited, _) if waited < 0s =>
        "began {-waited} before the previous attempt ended"
      :wait_too_short(waited, allowed) => "waited {waited}, and the least is {allowed.shortest}"
      :wait_too_long(waited, allowed) => "waited {waited}, and the most is {allowed.longest}"
      :hedged_too_soon(delay, least) => "hedged after {delay}, and the least is {least}"
      :past_deadline(overrun) => "ended {overrun} after the deadline"
      :ignored_hint(earlier, early) => "came {early} sooner than the reply to {earlier} asked"
      :outlived_caller(caller, overrun) => "ended {overrun} after {caller} gave up"
      :after_permanent_error(earlier) => "retried after {earlier} got a permanent error"
      :unsafe_repeat(earlier) => "repeated an unsafe operation that {earlier} may have done"
      :over_budget(used, allowed) =>
        "is retry {used} in its window, and the budget allows {allowed}"
    }
  }
}

// An attempt has one of these for each of its problems.
pub data Violation { attempt: Text, layer: Text, client: Text, problem: Problem }

Violation is Shown {
  fn text(self) -> Text { "{@attempt} ({@client} in {@layer}) {@problem}" }
}

// A problem with the attempt at this position in the log.
pub data Finding { at: Size, problem: Problem }

pub fn in_log_order(log: [Attempt], take findings: List<Finding>) -> List<Violation> {
  claim every finding in old findings {
    any violation in result { reports(log, finding, violation) }
  }

  claim every violation in result {
    any finding in old findings { reports(log, finding, violation) }
  }

  findings.sort_by_int(finding => finding.at)
  findings.map(finding => {
    attempt = log[finding.at]
    Violation {
      attempt: attempt.id,
      layer: attempt.layer,
      client: attempt.client,
      problem: finding.problem,
    }
  })
}

pub spec fn reports(log: [Attempt], finding: Finding, violation: Violation) -> Bool {
  finding.at < log.size
    and is_about(violation, log[finding.at])
    and violation.problem == finding.problem
}

pub spec fn is_about(violation: Violation, attempt: Attempt) -> Bool {
  violation.attempt == attempt.id
    and violation.layer == attempt.layer
    and violation.client == attempt.client
}

// A problem without its details, for claims.
pub spec type Kind =
  | limit
  | short_wait
  | long_wait
  | early_hedge
  | deadline
  | hint
  | caller
  | permanent_error
  | unsafe_repeat
  | budget

pub spec fn kind_of(problem: Problem) -> Kind {
  match problem {
    :too_many_attempts(_, _) => :limit
    :wait_too_short(_, _) => :short_wait
    :wait_too_long(_, _) => :long_wait
    :hedged_too_soon(_, _) => :early_hedge
    :past_deadline(_) => :deadline
    :ignored_hint(_, _) => :hint
    :outlived_caller(_, _) => :caller
    :after_permanent_error(_) => :permanent_error
    :unsafe_repeat(_) => :unsafe_repeat
    :over_budget(_, _) => :budget
  }
}

pub spec fn is_found(findings: [Finding], at: Int, kind: Kind) -> Bool {
  any finding in findings { finding.at == at and kind_of(finding.problem) == kind }
}

pub spec fn is_flagged(violations: [Violation], attempt: Attempt, kind: Kind) -> Bool {
  any violation in violations {
    is_about(violation, attempt) and kind_of(violation.problem) == kind
  }
}
