// Works out which attempts are the same work, whatever route their request took to each of them.
import ./ancestry { Ancestry, Link, is_traced }
import ./attempts { Attempt }
import ./offenses
import ./operations { are_leaders }
import ./ordering { in_order, is_in_order }
import ./terms {
  are_passed_on_alike, passes_on, same_by_any_route, same_operation, same_operation_within,
  same_request,
}

part proofs/routes

// What tells work apart within one request. Counting the times that it was passed on keeps an
// attempt from repeating its own parent. Work that has no such count goes by its route.
type Work = named(layer: Str, operation: Str, passes: Size) | by_route(leader: Size)

// Returns the attempts at each piece of work, in order. It may leave out work that's safe, or that
// was only tried once.
pub fn group(
  log: [Attempt],
  links: [Link],
  ancestries: [Ancestry],
  leaders: [Size],
) -> List<List<Size>> {
  proved require is_traced(log, links, ancestries), are_leaders(log, leaders)
  claim are_whole(log, result) and every at in 0..log.size { is_covered(log, result, at) }

  origins = find_origins(log, links, ancestries, leaders)
  passes = count_passes(log, links, ancestries)
  prove every a in 0..log.size {
    every b in 0..log.size {
      same_by_any_route(log, a, b)
        == (origins[a] == origins[b] and same_within(log, passes, leaders, a, b))
    }
  } by {
    works_match(log, links, ancestries, passes, leaders, a, b)
  }

  // One map of all the log's work would be simpler, but it's much slower than one for each request.
  var works = List<List<Size>>()
  for origin, request in split_by_origin(origins) {
    invariant are_whole(log, works)
    invariant every at in 0..log.size {
      if origins[at] < origin { is_covered(log, works, at) }
    }

    if request.size < 2 or request.all(at => log[at].is_safe_to_repeat) { continue }
    works.append(split_by_work(log, passes, leaders, request))
  }

  works
}

// For each attempt, returns one that stands for its request.
fn find_origins(
  log: [Attempt],
  links: [Link],
  ancestries: [Ancestry],
  leaders: [Size],
) -> List<Size> {
  proved require is_traced(log, links, ancestries), are_leaders(log, leaders)
  claim result.size == log.size and every origin in result { origin < log.size }
  claim every a in 0..log.size {
    every b in 0..log.size { same_request(log, a, b) == (result[a] == result[b]) }
  }

  var origins = List<Size>(), by_missing_id = Map<Str, Size>()
  for at, ancestry in ancestries {
    invariant origins.size == at and every i in 0..at {
      is_origin(log, leaders, by_missing_id, ancestries[i], origins[i])
    }

    proof top_has_no_parent(log, links, ancestries, at)
    origins.push(match ancestry {
      :ends(top, _) if log[top].parent is some(id) => by_missing_id.get_or_insert(id, top)
      :ends(top, _) => leaders[top]
      :loops(circle, _) => circle
    })
  }

  prove every a in 0..log.size {
    every b in 0..log.size {
      origins[a] < log.size and same_request(log, a, b) == (origins[a] == origins[b])
    }
  } by {
    origins_match(log, links, ancestries, leaders, by_missing_id, origins, a, b)
  }

  origins
}

// For each attempt, returns how many times in a row its work was passed on to reach it. That's none
// if it passes work on in or below a circle.
fn count_passes(log: [Attempt], links: [Link], ancestries: [Ancestry]) -> List<Size?> {
  proved require is_traced(log, links, ancestries)
  claim are_counted(log, links, ancestries, result)

  var passes = List<Size?>.filled(log.size, 0)
  order = ancestry.parents_first(ancestries)
  for k, at in order {
    invariant every j in 0..k { is_counted(log, links, ancestries, passes, order[j]) }
    invariant every j in k..order.size { passes[order[j]] == 0 }

    proof ancestry.parent_comes_first(log, links, ancestries, order, k)
    if links[at] is :parent(up)
        and log[up].layer == log[at].layer
        and log[up].operation == log[at].operation {
      passes[at] = if ancestries[at] is :ends(_, _) {
        passes[up].map(count => count + 1)
      } else {
        none
      }
    }
  }

  passes
}

fn split_by_origin(origins: [Size]) -> List<List<Size>> {
  proved require every origin in origins { origin < origins.size }
  claim result.size == origins.size
  claim every origin, request in result { has_origin(origins, origin, origins.size, request) }

  var requests = List.filled(origins.size, List<Size>())
  for at, origin in origins { requests[origin].push(at) }
  requests
}

fn split_by_work(
  log: [Attempt],
  passes: [Size?],
  leaders: [Size],
  request: [Size],
) -> List<List<Size>> {
  proved require is_request(log, passes, leaders, request)
  claim are_whole(log, result) and every at in request { is_covered(log, result, at) }

  var works = List<List<Size>>()
  by_work = request.group_by(at => work_of(log, passes, leaders, at))
  prove every work, attempts in by_work {
    is_whole_work(log, attempts) and attempts.all_distinct(at => at)
  } by {
    filter_is_work(log, passes, leaders, request, work, attempts)
  }

  for _, attempts in by_work {
    invariant are_whole(log, works)
    invariant every work, done in by_work {
      if not _rest.has(work) {
        every at in done { is_covered(log, works, at) }
      }
    }

    if attempts.size > 1 { works.push(in_order(log, attempts)) }
  }

  works
}

fn work_of(log: [Attempt], passes: [Size?], leaders: [Size], at: Size) -> Work {
  count = passes[at] else return :by_route(leaders[at])
  :named(log[at].layer, log[at].operation, count)
}

pub spec fn are_whole(log: [Attempt], works: [List<Size>]) -> Bool {
  every attempts in works { is_whole_work(log, attempts) and is_in_order(log, attempts) }
}

pub spec fn is_whole_work(log: [Attempt], attempts: [Size]) -> Bool {
  every a in attempts {
    a < log.size and every b in 0..log.size { attempts.has(b) == same_by_any_route(log, a, b) }
  }
}

// The attempt is in one of the lists, unless its work is safe or it's the only attempt at that.
pub spec fn is_covered(log: [Attempt], works: [List<Size>], at: Int) -> Bool {
  (any attempts in works { attempts.has(at) })
    or (every other in 0..log.size {
      if same_by_any_route(log, at, other) { log[other].is_safe_to_repeat }
    })
    or every other in 0..log.size {
      if same_by_any_route(log, at, other) { other == at }
    }
}
