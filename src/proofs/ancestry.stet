part of ancestry

// Ancestries that agree with each link have the tops that the log does.
pub proof fn links_give_tops(log: [Attempt], links: [Link], found: [Ancestry]) {
  require is_linked(log, links, found)
  claim is_traced(log, links, found)

  prove every at in 0..log.size { is_ancestry_of(log, at, found[at]) } by {
    depth_is_below_size(log, links, found, at)
    top_within_depth(log, links, found, at, log.size)
  }
}

pub spec fn is_linked(log: [Attempt], links: [Link], found: [Ancestry]) -> Bool {
  links.size == log.size and found.size == log.size and every at in 0..log.size {
    is_link_of(log, at, links[at]) and follows_link(links, found, at)
  }
}

proof fn top_within_depth(log: [Attempt], links: [Link], found: [Ancestry], at: Int, most: Int) {
  require is_linked(log, links, found), 0 <= at < log.size, most >= 0
  decreases most
  claim if found[at] is :ends(top, depth) and depth <= most {
    top_within(log, at, most) == top
  } else {
    top_within(log, at, most) is none
  }

  if links[at] is :parent(up) and most > 0 { top_within_depth(log, links, found, up, most - 1) }
}

// A chain has a different attempt at each depth.
proof fn depth_is_below_size(log: [Attempt], links: [Link], found: [Ancestry], at: Int) {
  require is_linked(log, links, found), 0 <= at < log.size
  claim if found[at] is :ends(_, depth) { depth < log.size }

  if found[at] is :ends(_, depth) {
    pigeonhole_in_range(chain_to(log, links, found, at, depth), i => i, 0, log.size)
  }
}

spec fn chain_to(log: [Attempt], links: [Link], found: [Ancestry], at: Int, depth: Int) -> [Int] {
  require is_linked(log, links, found), 0 <= at < log.size
  require found[at] is :ends(_, own) and own == depth
  decreases depth
  claim result.size == depth + 1
  claim every k, i in result { 0 <= i < log.size and found[i] is :ends(_, own) and own == k }

  if links[at] is :parent(up) { chain_to(log, links, found, up, depth - 1) + [at] } else { [at] }
}

// An attempt's ancestors are its parent and that parent's ancestors.
pub proof fn ancestors_step(log: [Attempt], links: [Link], found: [Ancestry], above: Int, at: Int) {
  require is_traced(log, links, found), 0 <= at < log.size
  claim is_ancestor(log, above, at)
    == (links[at] is :parent(up)
      and found[at] is :ends(_, _)
      and (up == above or is_ancestor(log, above, up)))

  if links[at] is :parent(up) and found[at] is :ends(_, _) {
    depth_is_enough(log, links, found, above, up, log.size - 1)
  }
}

proof fn depth_is_enough(
  log: [Attempt],
  links: [Link],
  found: [Ancestry],
  above: Int,
  at: Int,
  most: Int,
) {
  require is_traced(log, links, found), 0 <= at < log.size
  require found[at] is :ends(_, depth) and depth <= most
  decreases most
  claim is_ancestor_within(log, above, at, most) == is_ancestor_within(log, above, at, most + 1)

  if links[at] is :parent(up) { depth_is_enough(log, links, found, above, up, most - 1) }
}

// When an attempt is reached in that order, its parent already has been.
pub proof fn parent_comes_first(
  log: [Attempt],
  links: [Link],
  found: [Ancestry],
  order: [Size],
  k: Int,
) {
  require is_traced(log, links, found), is_parents_first(found, order), 0 <= k < order.size
  claim if links[order[k]] is :parent(up) and found[order[k]] is :ends(_, _) {
    any j in 0..k { order[j] == up }
  }

  prove if links[order[k]] is :parent(up) { order.has(up) }
}
