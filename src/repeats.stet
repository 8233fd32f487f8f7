// Finds the repeats that no policy or tolerance can excuse. Each check takes all of an operation's
// attempts in order, so it sees a repeat that came from a caller's retry too.
import ./attempts { Attempt }
import ./violations { Finding }

pub fn after_permanent_errors(log: [Attempt], order: [Size]) -> List<Finding> {
  claim every k in 0..order.size {
    if follows_permanent_error(log, order, k) {
      result.any(found => found.at == order[k] and found.problem is :after_permanent_error(_))
    }
  }

  claim every found in result {
    any k in 0..order.size {
      found.at == order[k] and follows_permanent_error(log, order, k)
    }
  }

  var findings = List<Finding>()
  var refused: Size? = none  // The first attempt to end with a permanent error.
  for k, at in order {
    invariant if refused is some(j) { j < k and log[order[j]].outcome is :permanent }
    invariant every i in 0..k {
      if log[order[i]].outcome is :permanent {
        refused is some(j) and log[order[j]].end <= log[order[i]].end
      }
    }

    attempt = log[at]
    if refused is some(j) and log[order[j]].end <= attempt.start {
      findings.push(Finding { at, problem: :after_permanent_error(log[order[j]].id) })
    }

    if attempt.outcome is :permanent {
      if refused is some(j) and log[order[j]].end <= attempt.end { continue }
      refused = k
    }
  }

  findings
}

// An operation is unsafe if any of its attempts is, since an idempotency key only protects those
// that carry it.
pub fn unsafe_repeats(log: [Attempt], order: [Size]) -> List<Finding> {
  claim every k in 0..order.size {
    if is_unsafe(log, order) and may_already_be_done(log, order, k) {
      result.any(found => found.at == order[k] and found.problem is :unsafe_repeat(_))
    }
  }

  claim every found in result {
    is_unsafe(log, order)
      and any k in 0..order.size { found.at == order[k] and may_already_be_done(log, order, k) }
  }

  var findings = List<Finding>()
  if order.all(at => log[at].is_safe_to_repeat) { return findings }

  // The first attempt that may have taken effect, or if there's none, the last to end.
  var riskiest: Size = 0
  for k in 1..order.size {
    invariant riskiest < k
    invariant log[order[riskiest]].may_have_taken_effect() or every i in 0..k {
      not log[order[i]].may_have_taken_effect() and log[order[i]].end <= log[order[riskiest]].end
    }

    earlier = log[order[riskiest]]
    attempt = log[order[k]]
    if earlier.may_have_taken_effect() or earlier.end > attempt.start {
      findings.push(Finding { at: order[k], problem: :unsafe_repeat(earlier.id) })
    }

    if earlier.may_have_taken_effect() { continue }
    if attempt.may_have_taken_effect() or attempt.end > earlier.end { riskiest = k }
  }

  findings
}

spec fn follows_permanent_error(log: [Attempt], order: [Size], k: Int) -> Bool {
  any j in 0..k {
    log[order[j]].outcome is :permanent and log[order[j]].end <= log[order[k]].start
  }
}

spec fn is_unsafe(log: [Attempt], order: [Size]) -> Bool {
  any at in order { not log[at].is_safe_to_repeat }
}

// A repeat is only harmless if each attempt before it was already known to have done nothing.
spec fn may_already_be_done(log: [Attempt], order: [Size], k: Int) -> Bool {
  any j in 0..k {
    not (log[order[j]].outcome is :transient | :permanent
      and log[order[j]].end <= log[order[k]].start)
  }
}
