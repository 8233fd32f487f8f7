part of operations

// This is the key that `find_leaders` looks an attempt's operation up by.
spec fn is_named(
  log: [Attempt],
  layers: [Size],
  links: [Link],
  leaders: [Size],
  at: Int,
  name: (Scope, Size, Str),
) -> Bool {
  name.1 == layers[at]
    and name.2 == log[at].operation
    and if links[at] is :parent(up) {
      name.0 is :operation(above) and above == leaders[up]
    } else if log[at].parent is some(id) {
      name.0 is :parent_id(same) and same == id
    } else {
      name.0 is :client(client) and client == log[at].client
    }
}

spec fn is_led(log: [Attempt], links: [Link], ancestries: [Ancestry], leaders: [Size]) -> Bool {
  is_traced(log, links, ancestries)
    and leaders.size == log.size
    and (every at in 0..log.size {
      if ancestries[at] is :loops(_, 0) { leaders[at] == at }
    })
    and every a in 0..log.size {
      every b in 0..log.size {
        (leaders[a] == leaders[b])
          == if links[a] is :parent(above_a) and links[b] is :parent(above_b) {
            terms.same_layer_and_name(log, a, b) and leaders[above_a] == leaders[above_b]
          } else {
            same_call(log, a, b)
          }
      }
    }
}

proof fn leaders_match(
  log: [Attempt],
  links: [Link],
  ancestries: [Ancestry],
  leaders: [Size],
  a: Int,
  b: Int,
  most: Int,
) {
  require is_led(log, links, ancestries, leaders), 0 <= a < log.size, 0 <= b < log.size
  require depth_of(ancestries[a]) <= most, depth_of(ancestries[b]) <= most
  decreases most
  claim same_operation_within(log, a, b, most) == (leaders[a] == leaders[b])

  if most > 0 and links[a] is :parent(above_a) and links[b] is :parent(above_b) {
    leaders_match(log, links, ancestries, leaders, above_a, above_b, most - 1)
  }
}

spec fn is_call_for(
  log: [Attempt],
  links: [Link],
  attempts: [Size],
  link: Link,
  call: [Size],
) -> Bool {
  is_whole_call(log, call)
    and is_in_order(log, call)
    and (every at in call { attempts.has(at) and links.get(at) == link })
    and every at in attempts {
      if links.get(at) == link { call.has(at) }
    }
}

proof fn filter_is_call(log: [Attempt], links: [Link], attempts: [Size], link: Link, call: [Size]) {
  require is_whole_operation(log, attempts), is_in_order(log, attempts)
  require links.size == log.size, every at, own in links { ancestry.is_link_of(log, at, own) }
  require call.size > 0, call == attempts.filter(at => links[at] == link)
  claim is_call_for(log, links, attempts, link, call)

  prove every a in call {
    every b in 0..log.size { call.has(b) == same_call(log, a, b) }
  } by {
    prove attempts.has(b) == same_operation(log, a, b)
  }
}

// Each attempt of a call has one more before it than the previous one had.
pub proof fn position_is_retry(log: [Attempt], call: [Size], k: Int) {
  require is_whole_call(log, call), is_in_order(log, call), 0 <= k < call.size
  decreases k
  claim retry_of(log, call[k]) == k

  everyone = range_list(0, log.size)
  prove every other in 0..log.size {
    (same_call(log, call[k], other) and precedes(log, other, call[k]))
      == any j in 0..k { call[j] == other }
  }

  if k > 0 {
    position_is_retry(log, call, k - 1)

    count_differs_at(
      everyone,
      call[k - 1],
      other => same_call(log, call[k], other) and precedes(log, other, call[k]),
      other => same_call(log, call[k - 1], other) and precedes(log, other, call[k - 1]),
    )
  }
}

pub proof fn has_one_previous(log: [Attempt], grouped: [Operation], at: Int, previous: Int) {
  require is_grouped(log, grouped), terms.is_previous(log, at, previous)
  claim every other in 0..log.size {
    if terms.is_previous(log, at, other) { other == previous }
  }

  if grouped.first_where(operation => operation.attempts.has(at)) is some(operation) {
    if operation.calls.first_where(call => call.has(at)) is some(call) {
      prove every k in 0..call.size { retry_of(log, call[k]) == k } by {
        position_is_retry(log, call, k)
      }

      prove every other in 0..log.size { call.has(other) == same_call(log, at, other) }
    }
  }
}

// The operation's caller, and whether it's an orphan, are right for its first attempt.
spec fn first_has_caller(log: [Attempt], operations: [Operation], index: Int) -> Bool {
  operation = operations.get(index) else return false
  first = operation.attempts.first() else return false
  operation.is_orphan == not has_request(log, first)
    and if operation.caller is some(caller) {
      not operation.is_orphan
        and caller < index
        and any up in operations[caller].attempts { parent_of(log, first) == up }
    } else {
      operation.is_orphan or log.get(first)?.parent is none
    }
}

// Then they're right for its other attempts too.
proof fn callers_match(
  log: [Attempt],
  links: [Link],
  ancestries: [Ancestry],
  leaders: [Size],
  operations: [Operation],
  index: Int,
  at: Size,
) {
  require is_led(log, links, ancestries, leaders),
    0 <= index < operations.size,
    operations[index].attempts.has(at)
  require every i, operation in operations {
    is_whole_operation(log, operation.attempts) and first_has_caller(log, operations, i)
  }

  claim has_caller(log, operations, index, at)

  prove every a in 0..log.size {
    every b in 0..log.size {
      same_operation(log, a, b) == (leaders[a] == leaders[b])
        and if leaders[a] == leaders[b] { has_request(log, a) == has_request(log, b) }
    }
  } by {
    leaders_match(log, links, ancestries, leaders, a, b, log.size)
    orphans_match(log, links, ancestries, a, b, log.size)
  }

  first = operations[index].attempts[0]
  prove leaders[at] == leaders[first] and first_has_caller(log, operations, index)
  if operations[index].caller is some(caller) and links[first] is :parent(up) {
    prove links[at] is :parent(own)
      and leaders[own] == leaders[up]
      and operations[caller].attempts.has(own)
  }
}

proof fn orphans_match(
  log: [Attempt],
  links: [Link],
  ancestries: [Ancestry],
  a: Int,
  b: Int,
  most: Int,
) {
  require is_traced(log, links, ancestries), 0 <= a < log.size, 0 <= b < log.size
  decreases most
  claim if same_operation_within(log, a, b, most) { has_request(log, a) == has_request(log, b) }

  if most > 0 and links[a] is :parent(above_a) and links[b] is :parent(above_b) {
    orphans_match(log, links, ancestries, above_a, above_b, most - 1)
  }
}

// Each call has a parent of its own in the operation that it serves.
pub proof fn calls_fit_caller(log: [Attempt], grouped: [Operation], index: Int) {
  require is_grouped(log, grouped), has_callers(log, grouped), 0 <= index < grouped.size
  claim if grouped[index].caller is some(caller) {
    caller < index
      and not grouped[caller].is_orphan
      and grouped[index].calls.size <= grouped[caller].attempts.size
  } else {
    grouped[index].is_orphan or grouped[index].calls.size <= 1
  }

  operation = grouped[index]
  calls = operation.calls
  prove every call in calls {
    call.size > 0 and operation.attempts.has(call[0]) and has_caller(log, grouped, index, call[0])
  }

  if operation.caller is some(caller) {
    parents = calls.map(call => parent_of(log, call.first() else 0) else 0)

    pigeonhole(parents, up => up, grouped[caller].attempts)
  } else if calls.size > 1 and not operation.is_orphan {
    prove same_call(log, calls[0][0], calls[1][0])
  }
}

pub proof fn calls_cover_attempts(log: [Attempt], attempts: [Size], calls: [List<Size>]) {
  require is_in_order(log, attempts), is_split(log, attempts, calls)
  claim attempts.size <= calls.sum(call => call.size)

  pigeonhole(attempts, at => at, joined(calls))
}

spec fn joined(calls: [List<Size>]) -> [Size] {
  claim result.size == calls.sum(call => call.size)
  claim every call in calls {
    every at in call { result.has(at) }
  }

  last = calls.last() else return []
  joined(calls[..calls.size - 1]) + last
}

// If a list has just the attempts that pass a test, once each, its size is how many pass.
pub proof fn size_is_count(log: [Attempt], attempts: [Size], passes: fn(Int) -> Bool) {
  require attempts.all_distinct(at => at), every at in attempts { at < log.size }
  require every at in 0..log.size { passes(at) == attempts.has(at) }
  claim range_list(0, log.size).count(passes) == attempts.size

  passed = range_list(0, log.size).filter(passes)
  prove every at in 0..log.size {
    range_list(0, log.size)[at] == at and passed.has(at) == attempts.has(at)
  }

  pigeonhole(attempts, at => at, passed)
  pigeonhole(passed, at => at, attempts)
}
