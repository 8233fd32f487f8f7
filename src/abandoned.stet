// Finds work that went on after a caller above it had given up.
import ./ancestry { Ancestry, Link }
import ./attempts { Attempt }
import ./policies { Span }
import ./violations { Finding }

pub fn outlived_callers(
  log: [Attempt],
  links: [Link],
  ancestries: [Ancestry],
  tolerance: Span,
) -> List<Finding> {
  // For each attempt, the ancestor that was first to end without success.
  var quitters = List<Size?>.filled(log.size, none), findings = List<Finding>()
  for at in ancestry.parents_first(ancestries) {
    parent = ancestry.parent_in_chain(links[at], ancestries[at]) else continue
    quitter = first_to_give_up(log, parent, quitters[parent]) else continue
    quitters[at] = quitter
    overrun = log[at].end - log[quitter].end
    if overrun > tolerance {
      findings.push(Finding { at, problem: :outlived_caller(log[quitter].id, overrun) })
    }
  }

  findings
}

// A caller that succeeded hasn't given up, since it may have asked for work in the background.
fn first_to_give_up(log: [Attempt], parent: Size, above: Size?) -> Size? {
  if log[parent].outcome is :success { return above }
  if above is some(ancestor) and log[ancestor].end < log[parent].end { ancestor } else { parent }
}
