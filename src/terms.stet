// The terms that the rules use, defined from the log alone. Only claims use them, and they share no
// code with the audit. An attempt is a position in the log.
import ./attempts { Attempt }

// This is none for an original request, and if the parent isn't in the log.
pub spec fn parent_of(log: [Attempt], at: Int) -> Int? {
  opaque

  claim if result is some(up) { 0 <= at < log.size and 0 <= up < log.size }

  id = try log.get(at)?.parent
  log.find_where(other => other.id == id)
}

// Where an attempt's chain of parents ends, or none if it loops. A chain that has more links than
// the log has attempts must have met one of them twice.
pub spec fn top_of(log: [Attempt], at: Int) -> Int? {
  opaque

  claim if 0 <= at < log.size and result is some(top) { 0 <= top < log.size }

  top_within(log, at, log.size)
}

pub spec fn top_within(log: [Attempt], at: Int, links: Int) -> Int? {
  decreases links
  claim if 0 <= at < log.size and result is some(top) { 0 <= top < log.size }

  up = parent_of(log, at) else return at
  if links <= 0 { none } else { top_within(log, up, links - 1) }
}
