part of operations

// This is the key that `gather` looks an attempt's operation up by.
spec fn is_named(
  log: [Attempt],
  layers: [Size],
  links: [Link],
  ancestries: [Ancestry],
  operation_of: [Size],
  at: Int,
  name: (Scope, Size, Str),
) -> Bool {
  name.1 == layers[at]
    and name.2 == log[at].operation
    and if links[at] is :parent(up) and ancestries[at] is :ends(_, _) {
      name.0 is :operation(above) and above == operation_of[up]
    } else if log[at].parent is some(id) {
      name.0 is :parent_id(same) and same == id
    } else {
      name.0 is :client(client) and client == log[at].client
    }
}

spec fn is_numbered(
  log: [Attempt],
  layers: [Size],
  links: [Link],
  ancestries: [Ancestry],
  operation_of: [Size],
  names: [(Scope, Size, Str)],
) -> Bool {
  is_traced(log, links, ancestries)
    and numbers_layers(log, layers)
    and operation_of.size == log.size
    and names.all_distinct(name => name)
    and every at in 0..log.size {
      operation_of[at] < names.size
        and is_named(log, layers, links, ancestries, operation_of, at, names[operation_of[at]])
    }
}

proof fn numbers_match(
  log: [Attempt],
  layers: [Size],
  links: [Link],
  ancestries: [Ancestry],
  operation_of: [Size],
  names: [(Scope, Size, Str)],
  a: Int,
  b: Int,
) {
  require is_numbered(log, layers, links, ancestries, operation_of, names)
  require 0 <= a < log.size, 0 <= b < log.size
  claim same_operation(log, a, b) == (operation_of[a] == operation_of[b])

  numbers_match_within(log, layers, links, ancestries, operation_of, names, a, b, log.size)
}

proof fn numbers_match_within(
  log: [Attempt],
  layers: [Size],
  links: [Link],
  ancestries: [Ancestry],
  operation_of: [Size],
  names: [(Scope, Size, Str)],
  a: Int,
  b: Int,
  most: Int,
) {
  require is_numbered(log, layers, links, ancestries, operation_of, names)
  require 0 <= a < log.size, 0 <= b < log.size, depth_of(ancestries[a]) <= most
  decreases most
  claim same_operation_within(log, a, b, most) == (operation_of[a] == operation_of[b])

  if ancestries[a] is :ends(_, _)
      and links[a] is :parent(above_a)
      and links[b] is :parent(above_b) {
    numbers_match_within(
      log,
      layers,
      links,
      ancestries,
      operation_of,
      names,
      above_a,
      above_b,
      most - 1,
    )
  }
}

spec fn is_call_for(
  log: [Attempt],
  links: [Link],
  attempts: [Size],
  link: Link,
  call: [Size],
) -> Bool {
  is_whole_call(log, call)
    and is_in_order(log, call)
    and (every at in call { attempts.has(at) and links.get(at) == link })
    and every at in attempts {
      if links.get(at) == link { call.has(at) }
    }
}

proof fn filter_is_call(log: [Attempt], links: [Link], attempts: [Size], link: Link, call: [Size]) {
  require is_whole_operation(log, attempts), is_in_order(log, attempts)
  require links.size == log.size, every at, own in links { ancestry.is_link_of(log, at, own) }
  require call.size > 0, call == attempts.filter(at => links[at] == link)
  claim is_call_for(log, links, attempts, link, call)

  prove every a in call {
    every b in 0..log.size { call.has(b) == same_call(log, a, b) }
  } by {
    prove attempts.has(b) == same_operation(log, a, b)
  }
}

// In a list that's in order, the attempts that precede one are those before it.
pub proof fn earlier_is_before(log: [Attempt], order: [Size], k: Int, earlier: Int) {
  require is_in_order(log, order), 0 <= k < order.size
  claim (any j in 0..k { order[j] == earlier })
    == ((any at in order { at == earlier }) and precedes(log, earlier, order[k]))
}

// Each attempt of a call has one more before it than the previous one had.
pub proof fn position_is_retry(log: [Attempt], call: [Size], k: Int) {
  require is_whole_call(log, call), is_in_order(log, call), 0 <= k < call.size
  decreases k
  claim retry_of(log, call[k]) == k

  everyone = range_list(0, log.size)
  prove every other in 0..log.size {
    (same_call(log, call[k], other) and precedes(log, other, call[k]))
      == any j in 0..k { call[j] == other }
  }

  if k > 0 {
    position_is_retry(log, call, k - 1)

    count_differs_at(
      everyone,
      call[k - 1],
      other => same_call(log, call[k], other) and precedes(log, other, call[k]),
      other => same_call(log, call[k - 1], other) and precedes(log, other, call[k - 1]),
    )
  }
}

pub proof fn has_one_previous(log: [Attempt], grouped: [Operation], at: Int, previous: Int) {
  require is_grouped(log, grouped), terms.is_previous(log, at, previous)
  claim every other in 0..log.size {
    if terms.is_previous(log, at, other) { other == previous }
  }

  if grouped.first_where(operation => operation.attempts.has(at)) is some(operation) {
    if operation.calls.first_where(call => call.has(at)) is some(call) {
      prove every k in 0..call.size { retry_of(log, call[k]) == k } by {
        position_is_retry(log, call, k)
      }

      prove every other in 0..log.size { call.has(other) == same_call(log, at, other) }
    }
  }
}

spec fn is_in_scope(operations: [Operation], index: Int, scope: Scope) -> Bool {
  operation = operations.get(index) else return false
  match scope {
    :client(_) => operation.caller is none and not operation.is_orphan
    :operation(above) => operation.caller == above
      and above < index
      and operation.is_orphan == operations[above].is_orphan
    :parent_id(_) => operation.caller is none and operation.is_orphan
  }
}

proof fn callers_match(
  log: [Attempt],
  layers: [Size],
  links: [Link],
  ancestries: [Ancestry],
  operation_of: [Size],
  names: [(Scope, Size, Str)],
  operations: [Operation],
) {
  require is_numbered(log, layers, links, ancestries, operation_of, names),
    operations.size == names.size
  require every index in 0..operations.size { is_in_scope(operations, index, names[index].0) }
  require every at in 0..log.size { operations[operation_of[at]].attempts.has(at) }
  require every index, operation in operations {
    every at in operation.attempts { at < log.size and operation_of[at] == index }
  }

  claim has_callers(log, operations)

  prove every index, operation in operations {
    every at in operation.attempts { has_caller(log, operations, index, at) }
  } by {
    orphans_match(log, layers, links, ancestries, operation_of, names, operations, at)
  }
}

proof fn orphans_match(
  log: [Attempt],
  layers: [Size],
  links: [Link],
  ancestries: [Ancestry],
  operation_of: [Size],
  names: [(Scope, Size, Str)],
  operations: [Operation],
  at: Int,
) {
  require is_numbered(log, layers, links, ancestries, operation_of, names),
    operations.size == names.size
  require every index in 0..operations.size { is_in_scope(operations, index, names[index].0) }
  require 0 <= at < log.size
  decreases depth_of(ancestries[at])
  claim operations[operation_of[at]].is_orphan == not has_request(log, at)

  if links[at] is :parent(up) and ancestries[at] is :ends(_, _) {
    orphans_match(log, layers, links, ancestries, operation_of, names, operations, up)
  }
}

// Each call has a parent of its own in the operation that it serves.
pub proof fn calls_fit_caller(log: [Attempt], grouped: [Operation], index: Int) {
  require is_grouped(log, grouped), has_callers(log, grouped), 0 <= index < grouped.size
  claim if grouped[index].caller is some(caller) {
    caller < index and grouped[index].calls.size <= grouped[caller].attempts.size
  } else {
    grouped[index].calls.size <= 1
  }

  operation = grouped[index]
  calls = operation.calls
  prove every call in calls {
    call.size > 0 and operation.attempts.has(call[0]) and has_caller(log, grouped, index, call[0])
  }

  if operation.caller is some(caller) {
    parents = calls.map(call => parent_of(log, call.first() else 0) else 0)

    pigeonhole(parents, up => up, grouped[caller].attempts)
  } else if calls.size > 1 {
    prove same_call(log, calls[0][0], calls[1][0])
  }
}

pub proof fn calls_cover_attempts(log: [Attempt], attempts: [Size], calls: [List<Size>]) {
  require is_in_order(log, attempts), is_split(log, attempts, calls)
  claim attempts.size <= calls.sum(call => call.size)

  pigeonhole(attempts, at => at, joined(calls))
}

spec fn joined(calls: [List<Size>]) -> [Size] {
  claim result.size == calls.sum(call => call.size)
  claim every call in calls {
    every at in call { result.has(at) }
  }

  last = calls.last() else return []
  joined(calls[..calls.size - 1]) + last
}

pub proof fn size_is_tries(log: [Attempt], attempts: [Size], at: Size) {
  require is_whole_operation(log, attempts), is_in_order(log, attempts), attempts.has(at)
  claim tries_of(log, at) == attempts.size

  same = range_list(0, log.size).filter(other => same_operation(log, at, other))
  prove every other in 0..log.size {
    range_list(0, log.size)[other] == other and same.has(other) == attempts.has(other)
  }

  pigeonhole(attempts, other => other, same)
  pigeonhole(same, other => other, attempts)
}
