// Gives each attempt to the original request that caused it, or lists it as an orphan.
import ./ancestry { Ancestry, is_ancestry_of }
import ./attempts { Attempt }
import ./terms { top_of }

// An original request. Retrying it doesn't make another.
pub data Request { client: Text, layer: Text, operation: Text }

pub data Orphan { attempt: Text, reason: OrphanReason }

// A missing ancestor is the parent, or a parent's parent, whose id isn't in the log.
pub type OrphanReason = missing_ancestor(id: Text) | parents_loop

// Each request has the ids of all the attempts that it caused, in any layer.
pub data Attribution { requests: Map<Request, List<Text>>, orphans: List<Orphan> }

pub fn attribute(log: [Attempt], ancestries: [Ancestry]) -> Attribution {
  require ancestries.size == log.size
  proved require every at, ancestry in ancestries { is_ancestry_of(log, at, ancestry) }
  claim result.requests.values().sum(ids => ids.size) + result.orphans.size == log.size
  claim every at in 0..log.size { is_attributed(log, at, result.requests, result.orphans) }

  var requests = Map<Request, List<Text>>(), orphans = List<Orphan>()
  for at, attempt in log {
    invariant requests.values().sum(ids => ids.size) + orphans.size == at
    invariant every i in 0..at { is_attributed(log, i, requests, orphans) }

    :ends(top, _) = ancestries[at] else {
      orphans.push(Orphan { attempt: attempt.id, reason: :parents_loop })
      continue
    }

    if log[top].parent is some(missing) {
      orphans.push(Orphan { attempt: attempt.id, reason: :missing_ancestor(missing) })
    } else {
      requests.get_or_insert(request_of(log[top]), []).push(attempt.id)
    }
  }

  Attribution { requests, orphans }
}

fn request_of(original: Attempt) -> Request {
  Request { client: original.client, layer: original.layer, operation: original.operation }
}

// An attempt is under the request at the top of its chain. If there isn't one, it's an orphan, for
// the right reason.
pub spec fn is_attributed(
  log: [Attempt],
  at: Int,
  requests: Map<Request, List<Text>>,
  orphans: [Orphan],
) -> Bool {
  require 0 <= at < log.size

  attempt = log[at].id
  top = top_of(log, at) else return orphans.has(Orphan { attempt, reason: :parents_loop })
  if log[top].parent is some(id) {
    return orphans.has(Orphan { attempt, reason: :missing_ancestor(id) })
  }

  key = Request { client: log[top].client, layer: log[top].layer, operation: log[top].operation }
  requests.get(key) is some(ids) and ids.has(attempt)
}
