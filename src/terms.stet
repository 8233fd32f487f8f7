// The terms that the rules use, defined from the log alone. Only claims use them, and they share no
// code with the audit. An attempt is a position in the log.
import ./attempts { Attempt }
import ./policies { Policy }

pub spec fn policy_of(declared: [Policy], attempt: Attempt) -> Policy? {
  declared.first_where(policy => policy.layer == attempt.layer)
}

// This is none for an original request, and if the parent isn't in the log.
pub spec fn parent_of(log: [Attempt], at: Int) -> Int? {
  opaque

  claim if result is some(up) { 0 <= at < log.size and 0 <= up < log.size }

  id = try log.get(at)?.parent
  log.find_where(other => other.id == id)
}

// Where an attempt's chain of parents ends, or none if it loops. A chain that has more links than
// the log has attempts must have met one of them twice.
pub spec fn top_of(log: [Attempt], at: Int) -> Int? {
  opaque

  claim if 0 <= at < log.size and result is some(top) { 0 <= top < log.size }

  top_within(log, at, log.size)
}

// Its chain of parents ends at an original request, so it isn't an orphan.
pub spec fn has_request(log: [Attempt], at: Int) -> Bool {
  top_of(log, at) is some(top) and log.get(top) is some(original) and original.parent is none
}

pub spec fn top_within(log: [Attempt], at: Int, links: Int) -> Int? {
  decreases links
  claim if 0 <= at < log.size and result is some(top) { 0 <= top < log.size }

  up = parent_of(log, at) else return at
  if links <= 0 { none } else { top_within(log, up, links - 1) }
}

// Attempts are ordered by start, then by end, and then by their place in the log.
pub spec fn precedes(log: [Attempt], a: Int, b: Int) -> Bool {
  0 <= a < log.size
    and 0 <= b < log.size
    and if log[a].start != log[b].start {
      log[a].start < log[b].start
    } else if log[a].end != log[b].end {
      log[a].end < log[b].end
    } else {
      a < b
    }
}

// A client is one name in one layer.
pub spec fn same_client(log: [Attempt], a: Int, b: Int) -> Bool {
  0 <= a < log.size
    and 0 <= b < log.size
    and log[a].layer == log[b].layer
    and log[a].client == log[b].client
}

// The same layer and name for the same parent, or for the same client if there's no parent.
pub spec fn same_call(log: [Attempt], a: Int, b: Int) -> Bool {
  same_layer_and_name(log, a, b)
    and log[a].parent == log[b].parent
    and (log[a].parent is not none or log[a].client == log[b].client)
}

// How many of its call's attempts precede it. That's 0 for the first, and 1 for the first retry.
pub spec fn retry_of(log: [Attempt], at: Int) -> Int {
  opaque

  claim result >= 0

  range_list(0, log.size).count(other => same_call(log, at, other) and precedes(log, other, at))
}

pub spec fn is_previous(log: [Attempt], at: Int, previous: Int) -> Bool {
  same_call(log, at, previous) and retry_of(log, previous) == retry_of(log, at) - 1
}

pub spec fn is_first(log: [Attempt], at: Int, first: Int) -> Bool {
  same_call(log, at, first) and retry_of(log, first) == 0
}

// The same call, or else the same layer and name below two attempts at one operation.
pub spec fn same_operation(log: [Attempt], a: Int, b: Int) -> Bool {
  opaque

  claim if result { same_layer_and_name(log, a, b) }
  claim if same_call(log, a, b) { result }

  same_operation_within(log, a, b, log.size)
}

// How many attempts the log has at this one's operation.
pub spec fn tries_of(log: [Attempt], at: Int) -> Int {
  opaque
  range_list(0, log.size).count(other => same_operation(log, at, other))
}

pub spec fn same_operation_within(log: [Attempt], a: Int, b: Int, links: Int) -> Bool {
  decreases links

  if same_call(log, a, b) { return true }
  links > 0
    and same_layer_and_name(log, a, b)
    and parent_of(log, a) is some(above_a)
    and parent_of(log, b) is some(above_b)
    and same_operation_within(log, above_a, above_b, links - 1)
}

// This is what README.md calls the same work, which an unsafe repeat goes by. Two attempts that
// pass work on match whenever their parents do, except in or below a circle, where their routes
// have to match.
pub spec fn same_by_any_route(log: [Attempt], a: Int, b: Int) -> Bool {
  same_operation(log, a, b)
    or (same_layer_and_name(log, a, b)
      and same_request(log, a, b)
      and are_passed_on_alike(log, a, b, if top_of(log, a) is none { 0 } else { log.size }))
}

// Neither passes its work on, or else both do, and the same is true of their parents.
pub spec fn are_passed_on_alike(log: [Attempt], a: Int, b: Int, links: Int) -> Bool {
  decreases links

  if not passes_on(log, a) and not passes_on(log, b) { return true }
  links > 0
    and passes_on(log, a)
    and passes_on(log, b)
    and parent_of(log, a) is some(above_a)
    and parent_of(log, b) is some(above_b)
    and are_passed_on_alike(log, above_a, above_b, links - 1)
}

pub spec fn passes_on(log: [Attempt], at: Int) -> Bool {
  parent_of(log, at) is some(up) and same_layer_and_name(log, at, up)
}

// Their parents lead to the same original request, the same missing id or the same circle.
pub spec fn same_request(log: [Attempt], a: Int, b: Int) -> Bool {
  opaque

  match (top_of(log, a), top_of(log, b)) {
    (some(top_a), some(top_b)) => same_call(log, top_a, top_b)
      or (log.get(top_a)?.parent is some(missing) and log.get(top_b)?.parent == missing)
    (none, none) => any member in 0..log.size {
      reaches(log, a, member) and reaches(log, b, member)
    }
    else => false
  }
}

pub spec fn same_layer_and_name(log: [Attempt], a: Int, b: Int) -> Bool {
  0 <= a < log.size
    and 0 <= b < log.size
    and log[a].layer == log[b].layer
    and log[a].operation == log[b].operation
}

// It's the attempt's parent, or its parent's parent, and so on. That stops at the first attempt in
// a circle, since one of a circle's links is false and the log doesn't say which.
pub spec fn is_ancestor(log: [Attempt], above: Int, at: Int) -> Bool {
  opaque

  claim if result { 0 <= above < log.size and 0 <= at < log.size }

  is_ancestor_within(log, above, at, log.size)
}

pub spec fn is_ancestor_within(log: [Attempt], above: Int, at: Int, links: Int) -> Bool {
  decreases links
  claim if result { 0 <= above < log.size and 0 <= at < log.size }

  links > 0
    and not is_in_circle(log, at)
    and parent_of(log, at) is some(up)
    and (up == above or is_ancestor_within(log, above, up, links - 1))
}

// Following its parents leads back to it.
pub spec fn is_in_circle(log: [Attempt], at: Int) -> Bool {
  opaque
  leads_to(log, at, at, log.size)
}

// Any number of links, since `any` over a plain Int stops at 64 bits.
pub spec data Steps { count: Int }

pub spec fn reaches(log: [Attempt], from: Int, to: Int) -> Bool {
  any steps: Steps { leads_to(log, from, to, steps.count) }
}

pub spec fn leads_to(log: [Attempt], from: Int, to: Int, links: Int) -> Bool {
  decreases links

  links > 0 and parent_of(log, from) is some(up) and (up == to or leads_to(log, up, to, links - 1))
}
