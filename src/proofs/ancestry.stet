part of ancestry

// Ancestries that agree with each link have the tops that the log does.
pub proof fn links_give_tops(log: [Attempt], links: [Link], found: [Ancestry]) {
  require is_linked(log, links, found)
  claim is_traced(log, links, found)

  prove every at in 0..log.size { is_ancestry_of(log, at, found[at]) } by {
    depth_is_below_size(log, links, found, at)
    top_within_depth(log, links, found, at, log.size)
    circles_match(log, links, found, at)
  }
}

pub spec fn is_linked(log: [Attempt], links: [Link], found: [Ancestry]) -> Bool {
  links.size == log.size
    and found.size == log.size
    and has_plain_circles(links, found)
    and every at in 0..log.size {
      is_link_of(log, at, links[at]) and follows_link(links, found, at)
    }
}

proof fn top_within_depth(log: [Attempt], links: [Link], found: [Ancestry], at: Int, most: Int) {
  require is_linked(log, links, found), 0 <= at < log.size, most >= 0
  decreases most
  claim if found[at] is :ends(top, depth) and depth <= most {
    top_within(log, at, most) == top
  } else {
    top_within(log, at, most) is none
  }

  if links[at] is :parent(up) and most > 0 { top_within_depth(log, links, found, up, most - 1) }
}

// A chain has a different attempt at each depth.
proof fn depth_is_below_size(log: [Attempt], links: [Link], found: [Ancestry], at: Int) {
  require is_linked(log, links, found), 0 <= at < log.size
  claim depth_of(found[at]) < log.size

  pigeonhole_in_range(chain_to(log, links, found, at, depth_of(found[at])), i => i, 0, log.size)
}

spec fn chain_to(log: [Attempt], links: [Link], found: [Ancestry], at: Int, depth: Int) -> [Int] {
  require is_linked(log, links, found), 0 <= at < log.size
  require depth_of(found[at]) == depth
  decreases depth
  claim result.size == depth + 1
  claim every k, i in result { 0 <= i < log.size and depth_of(found[i]) == k }

  if links[at] is :parent(up) and depth > 0 {
    chain_to(log, links, found, up, depth - 1) + [at]
  } else {
    [at]
  }
}

// A climb that never came back to an attempt in a circle would meet more attempts than the log has.
proof fn circles_match(log: [Attempt], links: [Link], found: [Ancestry], at: Int) {
  require is_linked(log, links, found), 0 <= at < log.size
  claim is_in_circle(log, at) == (found[at] is :loops(_, 0))

  depth_falls(log, links, found, at, at, log.size)
  if found[at] is :loops(_, 0) and not leads_to(log, at, at, log.size) {
    steps = round_from(log, links, found, at, log.size)

    // No two of them share a parent, so the first to be met twice would be `at` itself.
    prove every k in 0..steps.size {
      every j in 0..k { steps[j] != steps[k] }
    } by {
      first_repeats_first(links, found, steps, j, k)
    }

    pigeonhole_in_range(steps, i => i, 0, log.size)
  }
}

proof fn depth_falls(
  log: [Attempt],
  links: [Link],
  found: [Ancestry],
  from: Int,
  to: Int,
  most: Int,
) {
  require is_linked(log, links, found), 0 <= from < log.size, 0 <= to < log.size
  decreases most
  claim if leads_to(log, from, to, most) {
    found[to] is :loops(_, 0) or depth_of(found[to]) < depth_of(found[from])
  }

  if links[from] is :parent(up) and most > 0 { depth_falls(log, links, found, up, to, most - 1) }
}

// An attempt in a circle, and the next `count` above it.
spec fn round_from(log: [Attempt], links: [Link], found: [Ancestry], at: Int, count: Int) -> [Int] {
  require is_linked(log, links, found), 0 <= at < log.size, found[at] is :loops(_, 0), count >= 0
  decreases count
  claim result.size == count + 1 and result[0] == at and goes_round(links, found, result)
  claim every k in 1..result.size { leads_to(log, at, result[k], count) }

  if links[at] is :parent(up) and count > 0 {
    [at] + round_from(log, links, found, up, count - 1)
  } else {
    [at]
  }
}

spec fn goes_round(links: [Link], found: [Ancestry], steps: [Int]) -> Bool {
  links.size == found.size and every k, at in steps {
    0 <= at < links.size
      and found[at] is :loops(_, 0)
      and if k + 1 < steps.size { links[at] is :parent(up) and up == steps[k + 1] }
  }
}

proof fn first_repeats_first(links: [Link], found: [Ancestry], steps: [Int], j: Int, k: Int) {
  require goes_round(links, found, steps), has_plain_circles(links, found), 0 <= j < k < steps.size
  decreases j
  claim if steps[j] == steps[k] { steps[0] == steps[k - j] }

  if j > 0 { first_repeats_first(links, found, steps, j - 1, k - 1) }
}

// An attempt's ancestors are its parent and that parent's ancestors.
pub proof fn ancestors_step(log: [Attempt], links: [Link], found: [Ancestry], above: Int, at: Int) {
  require is_traced(log, links, found), 0 <= at < log.size
  claim is_ancestor(log, above, at)
    == (links[at] is :parent(up)
      and depth_of(found[at]) > 0
      and (up == above or is_ancestor(log, above, up)))

  if links[at] is :parent(up) and depth_of(found[at]) > 0 {
    depth_is_enough(log, links, found, above, up, log.size - 1)
  }
}

proof fn depth_is_enough(
  log: [Attempt],
  links: [Link],
  found: [Ancestry],
  above: Int,
  at: Int,
  most: Int,
) {
  require is_traced(log, links, found), 0 <= at < log.size
  require depth_of(found[at]) <= most
  decreases most
  claim is_ancestor_within(log, above, at, most) == is_ancestor_within(log, above, at, most + 1)

  if links[at] is :parent(up) and depth_of(found[at]) > 0 {
    depth_is_enough(log, links, found, above, up, most - 1)
  }
}

// When an attempt is reached in that order, its parent already has been.
pub proof fn parent_comes_first(
  log: [Attempt],
  links: [Link],
  found: [Ancestry],
  order: [Size],
  k: Int,
) {
  require is_traced(log, links, found), is_parents_first(found, order), 0 <= k < order.size
  claim if links[order[k]] is :parent(up) and depth_of(found[order[k]]) > 0 {
    any j in 0..k { order[j] == up }
  }

  prove if links[order[k]] is :parent(up) { order.has(up) }
}

// Two attempts are in the same request just when their ancestries say so.
pub proof fn requests_match(log: [Attempt], links: [Link], found: [Ancestry], a: Int, b: Int) {
  require is_traced(log, links, found), 0 <= a < log.size, 0 <= b < log.size
  claim terms.same_request(log, a, b) == match (found[a], found[b]) {
    (:ends(top_a, _), :ends(top_b, _)) => terms.same_call(log, top_a, top_b)
      or (log[top_a].parent is not none and log[top_a].parent == log[top_b].parent)
    (:loops(circle_a, _), :loops(circle_b, _)) => circle_a == circle_b
    else => false
  }

  reaches_circle(log, links, found, a)
  reaches_circle(log, links, found, b)
  prove every member in 0..log.size {
    every steps: Steps {
      keeps_circle(log, found, a, member, steps.count)
        and keeps_circle(log, found, b, member, steps.count)
    }
  } by {
    circle_is_kept(log, links, found, a, member, steps.count)
    circle_is_kept(log, links, found, b, member, steps.count)
  }
}

pub proof fn circle_has_parent(log: [Attempt], links: [Link], found: [Ancestry], at: Int) {
  require is_traced(log, links, found), 0 <= at < log.size
  claim if found[at] is :loops(circle, _) { circle < log.size and links[circle] is :parent(_) }

  reaches_circle(log, links, found, at)
  if found[at] is :loops(circle, _) {
    prove every steps: Steps { keeps_circle(log, found, at, circle, steps.count) } by {
      circle_is_kept(log, links, found, at, circle, steps.count)
    }
  }
}

spec fn keeps_circle(log: [Attempt], found: [Ancestry], from: Int, to: Int, most: Int) -> Bool {
  if leads_to(log, from, to, most) and found.get(from) is some(:loops(circle, _)) {
    found.get(to) is some(:loops(same, _)) and same == circle
  }
}

proof fn circle_is_kept(
  log: [Attempt],
  links: [Link],
  found: [Ancestry],
  from: Int,
  to: Int,
  most: Int,
) {
  require is_linked(log, links, found), 0 <= from < log.size
  decreases most
  claim keeps_circle(log, found, from, to, most)

  if links[from] is :parent(up) and most > 0 { circle_is_kept(log, links, found, up, to, most - 1) }
}

proof fn reaches_circle(log: [Attempt], links: [Link], found: [Ancestry], at: Int) {
  require is_linked(log, links, found), 0 <= at < log.size
  decreases depth_of(found[at])
  claim if found[at] is :loops(circle, _) { circle < log.size and reaches(log, at, circle) }

  if found[at] is :loops(circle, depth) and links[at] is :parent(up) {
    if depth == 0 {
      prove every steps: Steps {
        climbs_within(links, at, circle, steps.count) == leads_to(log, at, circle, steps.count)
      } by {
        climbs_like_log(log, links, found, at, circle, steps.count)
      }
    } else {
      reaches_circle(log, links, found, up)
      prove every steps: Steps {
        if leads_to(log, up, circle, steps.count) { reaches(log, at, circle) }
      } by {
        reaches_in(log, at, circle, Steps { count: steps.count + 1 })
      }
    }
  }
}

proof fn reaches_in(log: [Attempt], from: Int, to: Int, steps: Steps) {
  claim if leads_to(log, from, to, steps.count) { reaches(log, from, to) }
}

proof fn climbs_like_log(
  log: [Attempt],
  links: [Link],
  found: [Ancestry],
  from: Int,
  to: Int,
  most: Int,
) {
  require is_linked(log, links, found), 0 <= from < log.size
  decreases most
  claim climbs_within(links, from, to, most) == leads_to(log, from, to, most)

  if links[from] is :parent(up) and most > 0 {
    climbs_like_log(log, links, found, up, to, most - 1)
  }
}

proof fn path_climbs(links: [Link], path: [Size], end: Int, k: Int) {
  require is_climb(links, path, end), 0 <= k < path.size
  decreases path.size - k
  claim climbs_within(links, path[k], end, path.size - k) and climbs_to(links, path[k], end)

  if k + 1 < path.size { path_climbs(links, path, end, k + 1) }
}
