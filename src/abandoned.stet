// Finds work that went on after a caller above it had given up.
import ./ancestry { Ancestry, Link, is_traced }
import ./attempts { Attempt }
import ./offenses { gave_up_above, outlives }
import ./policies { Span }
import ./violations { Finding, is_found }

pub fn outlived_callers(
  log: [Attempt],
  links: [Link],
  ancestries: [Ancestry],
  tolerance: Span,
) -> List<Finding> {
  proved require is_traced(log, links, ancestries)
  claim every at in 0..log.size { has_overrun_found(log, tolerance, result, at) }
  claim every found in result { is_true_overrun(log, tolerance, found) }

  // For each attempt, the ancestor that was first to end without success.
  var quitters = List<Size?>.filled(log.size, none), findings = List<Finding>()
  order = ancestry.parents_first(ancestries)
  for k, at in order {
    invariant every j in 0..k { is_first_quitter(log, order[j], quitters[order[j]]) }
    invariant every j in k..order.size { quitters[order[j]] is none }
    invariant every j in 0..k { has_overrun_found(log, tolerance, findings, order[j]) }

    proof ancestry.parent_comes_first(log, links, ancestries, order, k)
    prove every caller in 0..log.size {
      gave_up_above(log, at, caller)
        == (links[at] is :parent(up)
          and ancestry.depth_of(ancestries[at]) > 0
          and ((up == caller and log[up].outcome is not :success)
            or gave_up_above(log, up, caller)))
    } by {
      ancestry.ancestors_step(log, links, ancestries, caller, at)
    }

    parent = ancestry.parent_in_chain(links[at], ancestries[at]) else continue
    quitter = first_to_give_up(log, parent, quitters[parent]) else continue
    quitters[at] = quitter
    overrun = log[at].end - log[quitter].end
    if overrun > tolerance {
      findings.push(Finding { at, problem: :outlived_caller(log[quitter].id, overrun) })
    }
  }

  findings
}

// A caller that succeeded hasn't given up, since it may have asked for work in the background.
fn first_to_give_up(log: [Attempt], parent: Size, above: Size?) -> Size? {
  if log[parent].outcome is :success { return above }
  if above is some(ancestor) and log[ancestor].end < log[parent].end { ancestor } else { parent }
}

pub spec fn has_overrun_found(
  log: [Attempt],
  tolerance: Span,
  findings: [Finding],
  at: Int,
) -> Bool {
  every caller in 0..log.size {
    if gave_up_above(log, at, caller)
        and log[at].end.micros() - log[caller].end.micros() > tolerance.micros() {
      is_found(findings, at, :caller)
    }
  }
}

pub spec fn is_true_overrun(log: [Attempt], tolerance: Span, found: Finding) -> Bool {
  found.problem is :outlived_caller(id, overrun) and any caller in 0..log.size {
    id == log[caller].id and outlives(log, found.at, caller, overrun, tolerance)
  }
}

spec fn is_first_quitter(log: [Attempt], at: Int, found: Size?) -> Bool {
  quitter = found else return every caller in 0..log.size { not gave_up_above(log, at, caller) }
  gave_up_above(log, at, quitter) and every caller in 0..log.size {
    if gave_up_above(log, at, caller) { log[quitter].end <= log[caller].end }
  }
}
