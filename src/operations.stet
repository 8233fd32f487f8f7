// Works out which attempts are repeats of each other.
//
// A call is one client's run of attempts at something, under one policy. If its caller retries, the
// same thing is called again, and all those calls make up one operation.
import ./ancestry { Ancestry, Link, depth_of, is_parents_first, is_traced }
import ./attempts { Attempt }
import ./input { numbers_layers }
import ./policies { Policy }
import ./terms {
  has_request, tries_of, parent_of, policy_of, precedes, retry_of, same_call, same_operation,
  same_operation_within,
}

part proofs/operations

// Attempts are positions in the log. They're in the order that they started, then the order that
// they ended, and then the log's order.
pub data Operation {
  layer: Size,
  caller: Size?,  // The operation that this one serves, which is earlier in the list.
  is_orphan: Bool,
  attempts: List<Size>,
  calls: List<List<Size>>,
}

// What an operation's name is unique within. An attempt has only its parent's id to go by if that
// parent is missing or its parents loop.
type Scope = client(Str) | operation(Size) | parent_id(Str)

pub fn group(
  log: [Attempt],
  layers: [Size],
  links: [Link],
  ancestries: [Ancestry],
) -> List<Operation> {
  proved require is_traced(log, links, ancestries), numbers_layers(log, layers)
  claim is_grouped(log, result) and has_callers(log, result)
  claim every operation in result {
    every at in operation.attempts { operation.layer == layers[at] }
  }

  var operations = gather(log, layers, links, ancestries)
  spec gathered = operations
  for index, edit operation in operations {
    invariant every i in index..gathered.size { operations[i] == gathered[i] }

    put_in_order(log, edit operation.attempts)
    operation.calls = calls_of(log, links, operation.attempts)
  }

  operations
}

// Gives each operation its attempts, which aren't in order yet.
fn gather(
  log: [Attempt],
  layers: [Size],
  links: [Link],
  ancestries: [Ancestry],
) -> List<Operation> {
  proved require is_traced(log, links, ancestries), numbers_layers(log, layers)
  claim every at in 0..log.size {
    any operation in result { operation.attempts.has(at) }
  }

  claim every operation in result {
    is_whole_operation(log, operation.attempts) and operation.attempts.all_distinct(at => at)
  }

  claim every operation in result {
    every at in operation.attempts { operation.layer == layers[at] }
  }

  claim has_callers(log, result)

  var operations = List<Operation>(), by_name = Map<(Scope, Size, Str), Size>()
  var operation_of = List<Size>.filled(log.size, 0)
  order = ancestry.parents_first(ancestries)

  // For the proof: which attempts have been placed, and each operation's key in `by_name`.
  spec var is_done = range_list(0, log.size).map(_ => false)
  spec var names: List<(Scope, Size, Str)> = []
  for k, at in order {
    invariant is_done.size == log.size
      and operation_of.size == log.size
      and names.size == operations.size
    invariant every j in 0..order.size { is_done[order[j]] == (j < k) }
    invariant every name, index in by_name { index < names.size and names[index] == name }
    invariant every index, name in names { by_name.get(name) == index }
    invariant every i in 0..log.size {
      if is_done[i] {
        operation_of[i] < operations.size
          and operations[operation_of[i]].attempts.has(i)
          and (if links[i] is :parent(up) and ancestries[i] is :ends(_, _) { is_done[up] })
          and is_named(log, layers, links, ancestries, operation_of, i, names[operation_of[i]])
      }
    }

    invariant every index, operation in operations {
      operation.attempts.size > 0
        and operation.layer == names[index].1
        and operation.attempts.all_distinct(i => i)
        and every i in operation.attempts {
          i < log.size and is_done[i] and operation_of[i] == index
        }
    }

    invariant every index in 0..operations.size { is_in_scope(operations, index, names[index].0) }

    proof ancestry.parent_comes_first(log, links, ancestries, order, k)
    caller = ancestry.parent_in_chain(links[at], ancestries[at]).map(up => operation_of[up])
    scope = scope_of(log[at], caller)
    index = by_name.get_or_insert((scope, layers[at], log[at].operation[..]), operations.size)
    if index == operations.size {
      is_orphan = match scope {
        :client(_) => false
        :operation(above) => operations[above].is_orphan
        :parent_id(_) => true
      }

      operations.push(Operation { layer: layers[at], caller, is_orphan, attempts: [], calls: [] })
      spec names = names + [(scope, layers[at], log[at].operation[..])]
    }

    operation_of[at] = index
    operations[index].attempts.push(at)
    spec is_done = is_done.with_item_at(at, true)
  }

  prove every at in 0..log.size { order.has(at) and is_done[at] }
  prove is_numbered(log, layers, links, ancestries, operation_of, names)
  prove every a in 0..log.size {
    every b in 0..log.size {
      same_operation(log, a, b) == (operation_of[a] == operation_of[b])
    }
  } by {
    numbers_match(log, layers, links, ancestries, operation_of, names, a, b)
  }

  proof callers_match(log, layers, links, ancestries, operation_of, names, operations)
  operations
}

fn put_in_order(log: [Attempt], edit attempts: [Size]) {
  proved require is_whole_operation(log, attempts), attempts.all_distinct(at => at)
  claim is_permutation(attempts, old attempts)
  claim is_whole_operation(log, attempts) and is_in_order(log, attempts)

  attempts.sort_by(at => (log[at].start, log[at].end, at))
}

fn calls_of(log: [Attempt], links: [Link], attempts: [Size]) -> List<List<Size>> {
  proved require is_whole_operation(log, attempts), is_in_order(log, attempts)
  proved require links.size == log.size,
    every at, link in links { ancestry.is_link_of(log, at, link) }
  claim is_split(log, attempts, result)

  by_parent = attempts.group_by(at => links[at])

  prove every link, call in by_parent { is_call_for(log, links, attempts, link, call) } by {
    filter_is_call(log, links, attempts, link, call)
  }

  calls = by_parent.values()
  spec keys = by_parent.keys()
  prove keys.size == calls.size and keys.all_distinct(link => link)
  prove every k, call in calls { is_call_for(log, links, attempts, keys[k], call) }

  prove every k in 0..calls.size {
    every j in 0..k { not same_call(log, calls[j][0], calls[k][0]) }
  } by {
    prove links[calls[j][0]] == keys[j] and links[calls[k][0]] == keys[k]
  }

  calls
}

fn scope_of(attempt: Attempt, caller: Size?) -> Scope {
  if caller is some(above) { return :operation(above) }
  if attempt.parent is some(id) { :parent_id(id) } else { :client(attempt.client) }
}

// Every attempt is in an operation and in one of its calls, with just those that it should be with.
pub spec fn is_grouped(log: [Attempt], grouped: [Operation]) -> Bool {
  (every at in 0..log.size {
    any operation in grouped { operation.attempts.has(at) }
  })
    and every operation in grouped {
      is_whole_operation(log, operation.attempts)
        and is_in_order(log, operation.attempts)
        and is_split(log, operation.attempts, operation.calls)
    }
}

pub spec fn is_whole_operation(log: [Attempt], attempts: [Size]) -> Bool {
  attempts.size > 0 and every a in attempts {
    a < log.size and every b in 0..log.size { attempts.has(b) == same_operation(log, a, b) }
  }
}

pub spec fn is_whole_call(log: [Attempt], call: [Size]) -> Bool {
  call.size > 0 and every a in call {
    a < log.size and every b in 0..log.size { call.has(b) == same_call(log, a, b) }
  }
}

pub spec fn is_in_order(log: [Attempt], attempts: [Size]) -> Bool {
  every k in 0..attempts.size {
    every j in 0..k { precedes(log, attempts[j], attempts[k]) }
  }
}

pub spec fn is_split(log: [Attempt], attempts: [Size], calls: [List<Size>]) -> Bool {
  (every at in attempts {
    any call in calls { call.has(at) }
  })
    and (every call in calls {
      is_whole_call(log, call) and is_in_order(log, call) and every at in call { attempts.has(at) }
    })
    and every k in 0..calls.size {
      every j in 0..k { not same_call(log, calls[j][0], calls[k][0]) }
    }
}

pub spec fn has_policies(log: [Attempt], declared: [Policy], grouped: [Operation]) -> Bool {
  every operation in grouped {
    operation.layer < declared.size and every at in operation.attempts {
      at < log.size and policy_of(declared, log[at]) == declared[operation.layer]
    }
  }
}

pub spec fn has_callers(log: [Attempt], grouped: [Operation]) -> Bool {
  every index, operation in grouped {
    every at in operation.attempts { has_caller(log, grouped, index, at) }
  }
}

// The attempt's parent is in its operation's caller. An operation with no caller is just one call.
pub spec fn has_caller(log: [Attempt], grouped: [Operation], index: Int, at: Size) -> Bool {
  operation = grouped.get(index) else return false
  operation.is_orphan == not has_request(log, at)
    and if operation.caller is some(caller) {
      caller < index and any up in grouped[caller].attempts { parent_of(log, at) == up }
    } else {
      every other in operation.attempts { same_call(log, at, other) }
    }
}
