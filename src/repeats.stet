// Finds the repeats that no policy or tolerance can excuse. Each check takes whole operations in
// order, so it sees a repeat that came from a caller's retry too.
import ./attempts { Attempt }
import ./offenses { repeats_unsafely, retries_permanent_error }
import ./operations { Operation, is_grouped }
import ./ordering
import ./routes
import ./violations { Finding, Problem, is_found }

// A permanent error only binds its own route, while unsafe work is matched by any.
pub fn find(log: [Attempt], grouped: [Operation], works: [List<Size>]) -> List<Finding> {
  proved require is_grouped(log, grouped), routes.are_whole(log, works)
  proved require every at in 0..log.size { routes.is_covered(log, works, at) }
  claim every at in 0..log.size {
    has_permanent_found(log, result, at) and has_unsafe_found(log, result, at)
  }

  claim every found in result { is_true_repeat(log, found.at, found.problem) }

  find_after_permanent(log, grouped) + find_unsafe(log, works)
}

fn find_after_permanent(log: [Attempt], grouped: [Operation]) -> List<Finding> {
  proved require is_grouped(log, grouped)
  claim every at in 0..log.size { has_permanent_found(log, result, at) }
  claim every found in result { is_true_repeat(log, found.at, found.problem) }

  var findings = List<Finding>()
  for index, operation in grouped {
    invariant every found in findings { is_true_repeat(log, found.at, found.problem) }
    invariant every i in 0..index {
      every at in grouped[i].attempts { has_permanent_found(log, findings, at) }
    }

    order = operation.attempts
    prove every k in 0..order.size {
      every earlier in 0..log.size {
        if retries_permanent_error(log, order[k], earlier) {
          follows_permanent_error(log, order, k)
        }
      }
    } by {
      ordering.earlier_is_before(log, order, k, earlier)
    }

    findings.append(after_permanent_errors(log, order))
  }

  findings
}

fn find_unsafe(log: [Attempt], works: [List<Size>]) -> List<Finding> {
  proved require routes.are_whole(log, works),
    every at in 0..log.size { routes.is_covered(log, works, at) }
  claim every at in 0..log.size { has_unsafe_found(log, result, at) }
  claim every found in result { is_true_repeat(log, found.at, found.problem) }

  var findings = List<Finding>()
  for index, order in works {
    invariant every found in findings { is_true_repeat(log, found.at, found.problem) }
    invariant every i in 0..index {
      every at in works[i] { has_unsafe_found(log, findings, at) }
    }

    prove every k in 0..order.size {
      every earlier in 0..log.size {
        if repeats_unsafely(log, order[k], earlier) {
          is_unsafe(log, order) and may_already_be_done(log, order, k)
        }
      }
    } by {
      ordering.earlier_is_before(log, order, k, earlier)
    }

    findings.append(unsafe_repeats(log, order))
  }

  findings
}

pub spec fn has_permanent_found(log: [Attempt], findings: [Finding], at: Int) -> Bool {
  every earlier in 0..log.size {
    if retries_permanent_error(log, at, earlier) { is_found(findings, at, :permanent_error) }
  }
}

pub spec fn has_unsafe_found(log: [Attempt], findings: [Finding], at: Int) -> Bool {
  every earlier in 0..log.size {
    if repeats_unsafely(log, at, earlier) { is_found(findings, at, :unsafe_repeat) }
  }
}

pub spec fn is_true_repeat(log: [Attempt], at: Int, problem: Problem) -> Bool {
  any earlier in 0..log.size {
    (problem is :after_permanent_error(id)
        and id == log[earlier].id
        and retries_permanent_error(log, at, earlier))
      or (problem is :unsafe_repeat(id)
        and id == log[earlier].id
        and repeats_unsafely(log, at, earlier))
  }
}

fn after_permanent_errors(log: [Attempt], order: [Size]) -> List<Finding> {
  claim every k in 0..order.size {
    if follows_permanent_error(log, order, k) {
      result.any(found => found.at == order[k] and found.problem is :after_permanent_error(_))
    }
  }

  claim every found in result {
    any k in 0..order.size {
      found.at == order[k] and any j in 0..k {
        found.problem == :after_permanent_error(log[order[j]].id)
          and is_known_permanent(log[order[j]], log[order[k]])
      }
    }
  }

  var findings = List<Finding>()
  var first_error: Size? = none  // The first attempt to end with a permanent error.
  for k, at in order {
    invariant if first_error is some(j) { j < k and log[order[j]].outcome is :permanent }
    invariant every i in 0..k {
      if log[order[i]].outcome is :permanent {
        first_error is some(j) and log[order[j]].end <= log[order[i]].end
      }
    }

    attempt = log[at]
    if first_error is some(j) and log[order[j]].end <= attempt.start {
      findings.push(Finding { at, problem: :after_permanent_error(log[order[j]].id) })
    }

    if attempt.outcome is :permanent {
      if first_error is some(j) and log[order[j]].end <= attempt.end { continue }
      first_error = k
    }
  }

  findings
}

// Work is unsafe if any of its attempts is, since an idempotency key only protects those that carry
// it.
fn unsafe_repeats(log: [Attempt], order: [Size]) -> List<Finding> {
  claim every k in 0..order.size {
    if is_unsafe(log, order) and may_already_be_done(log, order, k) {
      result.any(found => found.at == order[k] and found.problem is :unsafe_repeat(_))
    }
  }

  claim every found in result {
    is_unsafe(log, order) and any k in 0..order.size {
      found.at == order[k] and any j in 0..k {
        found.problem == :unsafe_repeat(log[order[j]].id) and is_risky(log[order[j]], log[order[k]])
      }
    }
  }

  var findings = List<Finding>()
  if order.all(at => log[at].is_safe_to_repeat) { return findings }

  // The first attempt that may have taken effect, or if there's none, the last to end.
  var riskiest: Size = 0
  for k in 1..order.size {
    invariant riskiest < k
    invariant log[order[riskiest]].may_have_taken_effect() or every i in 0..k {
      not log[order[i]].may_have_taken_effect() and log[order[i]].end <= log[order[riskiest]].end
    }

    earlier = log[order[riskiest]]
    attempt = log[order[k]]
    if earlier.may_have_taken_effect() or earlier.end > attempt.start {
      findings.push(Finding { at: order[k], problem: :unsafe_repeat(earlier.id) })
    }

    if earlier.may_have_taken_effect() { continue }
    if attempt.may_have_taken_effect() or attempt.end > earlier.end { riskiest = k }
  }

  findings
}

spec fn follows_permanent_error(log: [Attempt], order: [Size], k: Int) -> Bool {
  any j in 0..k { is_known_permanent(log[order[j]], log[order[k]]) }
}

spec fn is_known_permanent(earlier: Attempt, later: Attempt) -> Bool {
  earlier.outcome is :permanent and earlier.end <= later.start
}

spec fn is_unsafe(log: [Attempt], order: [Size]) -> Bool {
  any at in order { not log[at].is_safe_to_repeat }
}

// A repeat is only harmless if each attempt before it was already known to have done nothing.
spec fn may_already_be_done(log: [Attempt], order: [Size], k: Int) -> Bool {
  any j in 0..k { is_risky(log[order[j]], log[order[k]]) }
}

spec fn is_risky(earlier: Attempt, later: Attempt) -> Bool {
  not (earlier.outcome is :transient | :permanent and earlier.end <= later.start)
}
