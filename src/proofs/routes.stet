part of routes

proof fn filter_is_work(
  log: [Attempt],
  passes: [Size?],
  leaders: [Size],
  request: [Size],
  work: Work,
  attempts: [Size],
) {
  require is_request(log, passes, leaders, request)
  require attempts == request.filter(at => work_of(log, passes, leaders, at) == work)
  claim is_whole_work(log, attempts) and attempts.all_distinct(at => at)

  prove every a in request {
    every b in request {
      same_within(log, passes, leaders, a, b)
        == (work_of(log, passes, leaders, a) == work_of(log, passes, leaders, b))
    }
  }
}

// Two attempts in one request are the same work.
spec fn same_within(log: [Attempt], passes: [Size?], leaders: [Size], a: Int, b: Int) -> Bool {
  passes.get(a) == passes.get(b)
    and if passes.get(a) is some(none) {
      leaders.get(a) == leaders.get(b)
    } else {
      terms.same_layer_and_name(log, a, b)
    }
}

spec fn is_request(log: [Attempt], passes: [Size?], leaders: [Size], request: [Size]) -> Bool {
  passes.size == leaders.size == log.size
    and request.all_distinct(at => at)
    and every a in request {
      a < log.size and every b in 0..log.size {
        same_by_any_route(log, a, b) == (request.has(b) and same_within(log, passes, leaders, a, b))
      }
    }
}

// It has just those of the first `count` attempts that have this origin, once each.
spec fn has_origin(origins: [Size], origin: Int, count: Int, request: [Size]) -> Bool {
  request.all_distinct(at => at)
    and (every at in request { at < count and origins.get(at) == origin })
    and every at in 0..count {
      if origins.get(at) == origin { request.has(at) }
    }
}

spec fn are_missing(log: [Attempt], links: [Link], by_missing_id: Map<Str, Size>) -> Bool {
  links.size == log.size and every id, top in by_missing_id {
    top < log.size and links[top] is :missing_parent and log[top].parent == id
  }
}

spec fn is_origin(
  log: [Attempt],
  leaders: [Size],
  by_missing_id: Map<Str, Size>,
  found: Ancestry,
  origin: Size,
) -> Bool {
  match found {
    :ends(top, _) => top < log.size
      and if log[top].parent is some(id) {
        by_missing_id.get(id) == origin
      } else {
        leaders.get(top) == origin
      }
    :loops(circle, _) => origin == circle
  }
}

proof fn top_has_no_parent(log: [Attempt], links: [Link], found: [Ancestry], at: Int) {
  require is_traced(log, links, found), 0 <= at < log.size
  decreases ancestry.depth_of(found[at])
  claim if found[at] is :ends(top, _) { top < log.size and links[top] is not :parent(_) }

  if found[at] is :ends(_, _) and links[at] is :parent(up) {
    top_has_no_parent(log, links, found, up)
  }
}

// An origin is an original request, an attempt whose parent is missing or one in a circle, so
// origins of different kinds are never the same.
proof fn origins_match(
  log: [Attempt],
  links: [Link],
  found: [Ancestry],
  leaders: [Size],
  by_missing_id: Map<Str, Size>,
  origins: [Size],
  a: Int,
  b: Int,
) {
  require is_traced(log, links, found),
    are_leaders(log, leaders),
    are_missing(log, links, by_missing_id)
  require origins.size == log.size, 0 <= a < log.size, 0 <= b < log.size
  require is_origin(log, leaders, by_missing_id, found[a], origins[a]),
    is_origin(log, leaders, by_missing_id, found[b], origins[b])
  claim origins[a] < log.size and same_request(log, a, b) == (origins[a] == origins[b])

  // The attempt that names a circle has a parent, so it isn't the top of any chain.
  ancestry.circle_has_parent(log, links, found, a)
  ancestry.circle_has_parent(log, links, found, b)
  ancestry.requests_match(log, links, found, a, b)
}

// Attempts at one operation are in one request, and either both pass their work on or neither does.
proof fn routes_match(log: [Attempt], links: [Link], found: [Ancestry], a: Int, b: Int, most: Int) {
  require is_traced(log, links, found), 0 <= a < log.size, 0 <= b < log.size
  decreases most
  claim if same_operation_within(log, a, b, most) {
    same_request(log, a, b) and passes_on(log, a) == passes_on(log, b)
  }

  ancestry.requests_match(log, links, found, a, b)
  if most > 0 and links[a] is :parent(above_a) and links[b] is :parent(above_b) {
    routes_match(log, links, found, above_a, above_b, most - 1)
  }
}

spec fn are_counted(log: [Attempt], links: [Link], found: [Ancestry], passes: [Size?]) -> Bool {
  passes.size == log.size and every at in 0..log.size { is_counted(log, links, found, passes, at) }
}

spec fn is_counted(
  log: [Attempt],
  links: [Link],
  found: [Ancestry],
  passes: [Size?],
  at: Int,
) -> Bool {
  own = passes.get(at) else return false
  if not passes_on(log, at) { return own == 0 }
  if found.get(at) is some(:loops(_, _)) { return own is none }
  links.get(at) is some(:parent(up))
    and passes.get(up) is some(some(above))
    and own is some(count)
    and count == above + 1
}

proof fn works_match(
  log: [Attempt],
  links: [Link],
  found: [Ancestry],
  passes: [Size?],
  leaders: [Size],
  a: Int,
  b: Int,
) {
  require is_traced(log, links, found), are_counted(log, links, found, passes)
  require are_leaders(log, leaders), 0 <= a < log.size, 0 <= b < log.size
  claim same_by_any_route(log, a, b)
    == (same_request(log, a, b) and same_within(log, passes, leaders, a, b))

  routes_match(log, links, found, a, b, log.size)
  if found[a] is :ends(_, _) and found[b] is :ends(_, _) {
    counts_match(log, links, found, passes, a, b, log.size)
    stays_alike(log, links, found, a, b, log.size, log.size)
  }
}

proof fn counts_match(
  log: [Attempt],
  links: [Link],
  found: [Ancestry],
  passes: [Size?],
  a: Int,
  b: Int,
  most: Int,
) {
  require is_traced(log, links, found), are_counted(log, links, found, passes)
  require 0 <= a < log.size, 0 <= b < log.size
  require found[a] is :ends(_, depth) and depth <= most, found[b] is :ends(_, _)
  decreases most
  claim are_passed_on_alike(log, a, b, most) == (passes[a] == passes[b])

  if links[a] is :parent(above_a) and links[b] is :parent(above_b) {
    counts_match(log, links, found, passes, above_a, above_b, most - 1)
  }
}

// Attempts that match within some number of links are alike within any that reaches their top.
proof fn stays_alike(
  log: [Attempt],
  links: [Link],
  found: [Ancestry],
  a: Int,
  b: Int,
  known: Int,
  most: Int,
) {
  require is_traced(log, links, found), 0 <= a < log.size, 0 <= b < log.size
  require found[a] is :ends(_, depth) and depth <= most
  decreases most
  claim if same_operation_within(log, a, b, known) or are_passed_on_alike(log, a, b, known) {
    are_passed_on_alike(log, a, b, most) and are_passed_on_alike(log, b, a, most)
  }

  if links[a] is :parent(above_a) and links[b] is :parent(above_b) {
    stays_alike(log, links, found, above_a, above_b, known - 1, most - 1)
  }
}

// Two attempts that pass work on are the same work whenever their parents are.
pub proof fn passing_on_keeps_work(log: [Attempt], links: [Link], found: [Ancestry]) {
  require is_traced(log, links, found)
  claim every a in 0..log.size {
    every b in 0..log.size {
      if offenses.may_be_done_twice(log, a, b) {
        same_by_any_route(log, a, b) and same_by_any_route(log, b, a)
      }
    }
  } by {
    if found[a] is :ends(_, _) and links[a] is :parent(above_a) and links[b] is :parent(above_b) {
      stays_alike(log, links, found, above_a, above_b, log.size, log.size - 1)
    }
  }
}
