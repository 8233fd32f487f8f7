// Follows each attempt's chain of parents to its end. Attempts are just positions in the log here.
import ./attempts { Attempt }
import ./terms {
  Steps, reaches, is_ancestor, is_ancestor_within, is_in_circle, leads_to, parent_of, top_of,
  top_within,
}

part proofs/ancestry

pub type Link = no_parent | missing_parent | parent(Size)

// After `depth` links, a chain ends at `top`, or else reaches a circle, which is named by one of
// its attempts.
pub type Ancestry = ends(top: Size, depth: Size) | loops(circle: Size, depth: Size)

fn Ancestry.one_lower(self) -> Ancestry {
  match self {
    :ends(top, depth) => :ends(top, depth + 1)
    :loops(circle, depth) => :loops(circle, depth + 1)
  }
}

// Takes linear time, however long the chains are and whatever their order.
pub fn trace_all(links: [Link]) -> List<Ancestry> {
  require every link in links {
    if link is :parent(up) { up < links.size }
  }

  claim result.size == links.size
  claim every at in 0..links.size { follows_link(links, result, at) }
  claim has_plain_circles(links, result)

  var found = List.filled_by(links.size, at => Ancestry.ends(at, 0))
  var is_seen = List.filled(links.size, false)
  for start in 0..links.size {
    invariant every at in 0..start { is_seen[at] }
    invariant is_settled(links, found, is_seen)  // Whatever has been seen has its final answer.

    trace_one(links, start, edit found, edit is_seen)
  }

  found
}

// A circle has no top to work down from, so its own links aren't used.
pub fn parent_in_chain(link: Link, ancestry: Ancestry) -> Size? {
  if link is :parent(up) and depth_of(ancestry) > 0 { up } else { none }
}

// Returns every position, with each one after its `parent_in_chain`.
pub fn parents_first(ancestries: [Ancestry]) -> List<Size> {
  claim is_parents_first(ancestries, result)

  var order = List<Size>.filled_by(ancestries.size, at => at)
  order.sort_by_int(at => depth_of(ancestries[at]))
  order
}

// It has each position once, from the shallowest to the deepest.
pub spec fn is_parents_first(ancestries: [Ancestry], order: [Size]) -> Bool {
  order.size == ancestries.size
    and (every at in 0..ancestries.size { order.has(at) })
    and (every at in order { at < ancestries.size })
    and every k in 0..order.size {
      every j in 0..k {
        order[j] != order[k] and depth_of(ancestries[order[j]]) <= depth_of(ancestries[order[k]])
      }
    }
}

pub fn depth_of(ancestry: Ancestry) -> Size {
  match ancestry {
    :ends(_, depth) | :loops(_, depth) => depth
  }
}

// Climbs from `start` to an attempt that was seen before or has no parent, and then passes its
// ancestry back down.
fn trace_one(links: [Link], start: Size, edit found: [Ancestry], edit is_seen: [Bool]) {
  require found.size == links.size, is_seen.size == links.size, start < links.size
  proved require every link in links {
    if link is :parent(up) { up < links.size }
  }

  proved require is_settled(links, found, is_seen)
  claim is_settled(links, found, is_seen) and is_seen[start]
  claim every i in 0..links.size {
    if (old is_seen)[i] { is_seen[i] }
  }

  var path = List<Size>(), at = start
  while not is_seen[at] {
    decreases is_seen.count(seen => not seen)
    invariant at < links.size and (is_seen[start] or at == start)
    invariant every i in 0..links.size { is_seen[i] == ((old is_seen)[i] or path.has(i)) }
    invariant is_climb(links, path, at) and every i in path { not (old is_seen)[i] }

    is_seen[at] = true
    :parent(up) = links[at] else break
    path.push(at)
    at = up
  }

  // If the climb met itself, all that it passed since then is a circle.
  if path.find(at) is some(first) {
    prove every k in 0..path.size { climbs_to(links, path[k], at) } by {
      path_climbs(links, path, at, k)
    }

    circle = path.split_off(first)
    spec before = found
    for k, member in circle {
      invariant every i in 0..links.size {
        found[i] == if any j in 0..k { circle[j] == i } { Ancestry.loops(at, 0) } else { before[i] }
      }

      found[member] = :loops(at, 0)
    }
  }

  while path.pop() is some(child) {
    decreases path.size
    invariant at < links.size and is_seen[at] and not path.has(at)
    invariant is_climb(links, path, at) and every i in path { is_seen[i] }
    invariant is_settled_except(links, found, is_seen, path)

    found[child] = found[at].one_lower()
    at = child
  }
}

// The links and the ancestries say what the log does.
pub spec fn is_traced(log: [Attempt], links: [Link], found: [Ancestry]) -> Bool {
  links.size == log.size
    and found.size == log.size
    and has_plain_circles(links, found)
    and every at in 0..log.size {
      is_link_of(log, at, links[at])
        and follows_link(links, found, at)
        and is_ancestry_of(log, at, found[at])
    }
}

pub spec fn is_link_of(log: [Attempt], at: Int, link: Link) -> Bool {
  0 <= at < log.size and match link {
    :no_parent => log[at].parent is none and parent_of(log, at) is none
    :missing_parent => log[at].parent is not none and parent_of(log, at) is none
    :parent(up) => up < log.size and log[at].parent == log[up].id and parent_of(log, at) == up
  }
}

pub spec fn is_ancestry_of(log: [Attempt], at: Int, ancestry: Ancestry) -> Bool {
  depth_of(ancestry) < log.size and match ancestry {
    :ends(top, _) => top_of(log, at) == top and not is_in_circle(log, at)
    :loops(_, depth) => top_of(log, at) is none and is_in_circle(log, at) == (depth == 0)
  }
}

// An attempt with no parent in the log is its own top, and any other is one below its parent,
// unless they're both in a circle.
pub spec fn follows_link(links: [Link], found: [Ancestry], at: Int) -> Bool {
  :parent(up) = links[at] else return found[at] is :ends(top, depth) and top == at and depth == 0
  match found[up] {
    :ends(top, depth) => found[at] is :ends(same, below) and same == top and below == depth + 1
    :loops(circle, depth) => found[at] is :loops(same, below)
      and same == circle
      and (below == depth + 1 or below == depth == 0)
  }
}

// No two attempts in circles share a parent, so one that hangs below a circle can't pass as part of
// it. Each leads to the attempt that names its circle, so two circles can't pass as one.
pub spec fn has_plain_circles(links: [Link], found: [Ancestry]) -> Bool {
  every a in 0..links.size {
    (if found[a] is :loops(circle, 0) { circle < links.size and climbs_to(links, a, circle) })
      and every b in 0..links.size {
        if found[a] is :loops(_, 0) and found[b] is :loops(_, 0) and links[a] == links[b] { a == b }
      }
  }
}

pub spec fn climbs_to(links: [Link], from: Int, to: Int) -> Bool {
  opaque
  any steps: Steps { climbs_within(links, from, to, steps.count) }
}

pub spec fn climbs_within(links: [Link], from: Int, to: Int, most: Int) -> Bool {
  decreases most

  most > 0
    and links.get(from) is some(:parent(up))
    and (up == to or climbs_within(links, up, to, most - 1))
}

spec fn is_settled(links: [Link], found: [Ancestry], is_seen: [Bool]) -> Bool {
  is_settled_except(links, found, is_seen, [])
}

spec fn is_settled_except(links: [Link], found: [Ancestry], is_seen: [Bool], path: [Size]) -> Bool {
  has_plain_circles(links, found) and every at in 0..links.size {
    if is_seen[at] and not path.has(at) {
      follows_link(links, found, at)
        and if links[at] is :parent(up) { is_seen[up] and not path.has(up) }
    } else {
      found[at] is :ends(top, 0) and top == at
    }
  }
}

// The path has no attempt twice, and each one's parent is the next, or `end` for the last.
spec fn is_climb(links: [Link], path: [Size], end: Int) -> Bool {
  every k in 0..path.size {
    path[k] < links.size
      and links[path[k]] is :parent(up)
      and up == (if k + 1 < path.size { path[k + 1] } else { end })
      and every j in 0..k { path[j] != path[k] }
  }
}
