// Gives each attempt to the original request that caused it, or lists it as an orphan.
import ./ancestry { Ancestry }
import ./attempts { Attempt }

// An original request. Retrying it doesn't make another.
pub data Request { client: Text, layer: Text, operation: Text }

pub data Orphan { attempt: Text, reason: OrphanReason }

// A missing ancestor is the parent, or a parent's parent, whose id isn't in the log.
pub type OrphanReason = missing_ancestor(id: Text) | parents_loop

// Each request has the ids of all the attempts that it caused, in any layer.
pub data Attribution { requests: Map<Request, List<Text>>, orphans: List<Orphan> }

pub fn attribute(log: [Attempt], ancestries: [Ancestry]) -> Attribution {
  require ancestries.size == log.size
  claim result.requests.values().sum(ids => ids.size) + result.orphans.size == log.size
  claim every at, attempt in log {
    is_attributed(log, attempt.id, ancestries[at], result.requests, result.orphans)
  }

  var requests = Map<Request, List<Text>>(), orphans = List<Orphan>()
  for at, attempt in log {
    invariant requests.values().sum(ids => ids.size) + orphans.size == at
    invariant every i in 0..at {
      is_attributed(log, log[i].id, ancestries[i], requests, orphans)
    }

    :ends(top, _) = ancestries[at] else {
      orphans.push(Orphan { attempt: attempt.id, reason: :parents_loop })
      continue
    }

    if log[top].parent is some(missing) {
      orphans.push(Orphan { attempt: attempt.id, reason: :missing_ancestor(missing) })
    } else {
      requests.get_or_insert(request_of(log[top]), []).push(attempt.id)
    }
  }

  Attribution { requests, orphans }
}

fn request_of(original: Attempt) -> Request {
  Request { client: original.client, layer: original.layer, operation: original.operation }
}

// An attempt is under the request at the top of its chain, and is an orphan if there isn't one.
spec fn is_attributed(
  log: [Attempt],
  id: Text,
  ancestry: Ancestry,
  requests: Map<Request, List<Text>>,
  orphans: [Orphan],
) -> Bool {
  if ancestry is :ends(top, _) and top < log.size and log[top].parent is none {
    key = Request { client: log[top].client, layer: log[top].layer, operation: log[top].operation }
    requests.get(key) is some(ids) and ids.has(id)
  } else {
    orphans.any(orphan => orphan.attempt == id)
  }
}
