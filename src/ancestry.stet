// Follows each attempt's chain of parents to its end. Attempts are just positions in the log here.
import ./attempts { Attempt }
import ./terms { is_ancestor, is_ancestor_within, parent_of, top_of, top_within }

part proofs/ancestry

pub type Link = no_parent | missing_parent | parent(Size)

// A chain ends at `top`, after `depth` links, or else goes round in a circle.
pub type Ancestry = ends(top: Size, depth: Size) | loops

// Takes linear time, however long the chains are and whatever their order.
pub fn trace_all(links: [Link]) -> List<Ancestry> {
  require every link in links {
    if link is :parent(up) { up < links.size }
  }

  claim result.size == links.size
  claim every at in 0..links.size { follows_link(links, result, at) }

  var found = List.filled(links.size, Ancestry.loops), is_seen = List.filled(links.size, false)
  for start in 0..links.size {
    invariant every at in 0..start { is_seen[at] }
    invariant is_settled(links, found, is_seen)  // Whatever has been seen has its final answer.

    trace_one(links, start, edit found, edit is_seen)
  }

  found
}

// A chain that loops has no top to work down from, so its links aren't used.
pub fn parent_in_chain(link: Link, ancestry: Ancestry) -> Size? {
  if link is :parent(up) and ancestry is :ends(_, _) { up } else { none }
}

// Returns every position, with each one after its `parent_in_chain`.
pub fn parents_first(ancestries: [Ancestry]) -> List<Size> {
  claim is_parents_first(ancestries, result)

  var order = List<Size>.filled_by(ancestries.size, at => at)
  order.sort_by_int(at => if ancestries[at] is :ends(_, depth) { depth } else { 0 })
  order
}

// It has each position once, from the shallowest to the deepest.
pub spec fn is_parents_first(ancestries: [Ancestry], order: [Size]) -> Bool {
  order.size == ancestries.size
    and (every at in 0..ancestries.size { order.has(at) })
    and (every at in order { at < ancestries.size })
    and every k in 0..order.size {
      every j in 0..k {
        order[j] != order[k] and depth_of(ancestries[order[j]]) <= depth_of(ancestries[order[k]])
      }
    }
}

pub spec fn depth_of(ancestry: Ancestry) -> Int {
  if ancestry is :ends(_, depth) { depth } else { 0 }
}

// Climbs from `start` to an attempt that was seen before or has no parent, and then passes its
// ancestry back down. If the climb meets itself, what's passed down is the initial `loops`.
fn trace_one(links: [Link], start: Size, edit found: [Ancestry], edit is_seen: [Bool]) {
  require found.size == links.size, is_seen.size == links.size, start < links.size
  proved require every link in links {
    if link is :parent(up) { up < links.size }
  }

  proved require is_settled(links, found, is_seen)
  claim is_settled(links, found, is_seen) and is_seen[start]
  claim every i in 0..links.size {
    if (old is_seen)[i] { is_seen[i] }
  }

  var path = List<Size>(), at = start
  while not is_seen[at] {
    decreases is_seen.count(seen => not seen)
    invariant at < links.size and (is_seen[start] or at == start)
    invariant every i in 0..links.size { is_seen[i] == ((old is_seen)[i] or path.has(i)) }

    is_seen[at] = true
    :parent(up) = links[at] else {
      found[at] = :ends(at, 0)
      break
    }

    path.push(at)
    at = up
  }

  while found[at] is :ends(top, depth) and path.pop() is some(child) {
    decreases path.size
    invariant is_climb(links, path, at)
    invariant every i in path {
      i < links.size and is_seen[i] and not (old is_seen)[i] and found[i] is :loops
    }

    invariant every i in 0..links.size {
      if not is_seen[i] {
        found[i] is :loops
      } else if not path.has(i) {
        follows_link(links, found, i)
      }
    }

    invariant every i in 0..links.size {
      if is_seen[i] and not (old is_seen)[i] and not path.has(i) { found[i] is :ends(_, _) }
    }

    found[child] = :ends(top, depth + 1)
    at = child
  }
}

// The links and the ancestries say what the log does.
pub spec fn is_traced(log: [Attempt], links: [Link], found: [Ancestry]) -> Bool {
  links.size == log.size and found.size == log.size and every at in 0..log.size {
    is_link_of(log, at, links[at])
      and follows_link(links, found, at)
      and is_ancestry_of(log, at, found[at])
  }
}

pub spec fn is_link_of(log: [Attempt], at: Int, link: Link) -> Bool {
  0 <= at < log.size and match link {
    :no_parent => log[at].parent is none and parent_of(log, at) is none
    :missing_parent => log[at].parent is not none and parent_of(log, at) is none
    :parent(up) => up < log.size and log[at].parent == log[up].id and parent_of(log, at) == up
  }
}

pub spec fn is_ancestry_of(log: [Attempt], at: Int, ancestry: Ancestry) -> Bool {
  match ancestry {
    :ends(top, depth) => top_of(log, at) == top and depth < log.size
    :loops => top_of(log, at) is none
  }
}

// An attempt with no parent in the log is its own top, and any other is one below its parent.
// Depths aren't negative, so this leaves only one answer for each attempt.
pub spec fn follows_link(links: [Link], found: [Ancestry], at: Int) -> Bool {
  :parent(up) = links[at] else return found[at] is :ends(top, depth) and top == at and depth == 0
  match found[up] {
    :ends(top, depth) => found[at] is :ends(same, below) and same == top and below == depth + 1
    :loops => found[at] is :loops
  }
}

spec fn is_settled(links: [Link], found: [Ancestry], is_seen: [Bool]) -> Bool {
  every at in 0..links.size {
    if is_seen[at] {
      follows_link(links, found, at) and if links[at] is :parent(up) { is_seen[up] }
    } else {
      found[at] is :loops
    }
  }
}

// The path has no attempt twice, and each one's parent is the next, or `end` for the last.
spec fn is_climb(links: [Link], path: [Size], end: Int) -> Bool {
  every k in 0..path.size {
    path[k] < links.size
      and links[path[k]] is :parent(up)
      and up == (if k + 1 < path.size { path[k + 1] } else { end })
      and every j in 0..k { path[j] != path[k] }
  }
}
