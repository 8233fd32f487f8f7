// Works out which attempts are repeats of each other.
//
// A call is one client's run of attempts at something, under one policy. If its caller retries, the
// same thing is called again, and all those calls make up one operation.
import ./ancestry { Ancestry, Link, depth_of, is_parents_first, is_traced }
import ./attempts { Attempt }
import ./input { numbers_layers }
import ./ordering { in_order, is_in_order }
import ./policies { Policy }
import ./terms {
  has_request, parent_of, policy_of, precedes, retry_of, same_call, same_operation,
  same_operation_within,
}

part proofs/operations

// Attempts are positions in the log, and each list of them is in order.
pub data Operation {
  layer: Size,
  // The operation that this one serves, which is earlier in the list. An orphan isn't given one.
  caller: Size?,
  is_orphan: Bool,
  attempts: List<Size>,
  calls: List<List<Size>>,
}

// What an operation's name is unique within. An attempt has only its parent's id to go by if that
// parent is missing.
type Scope = client(Str) | operation(leader: Size) | parent_id(Str)

// An attempt's leader is the attempt that stands for its operation.
pub data Grouping { operations: List<Operation>, leaders: List<Size> }

pub fn group(log: [Attempt], layers: [Size], links: [Link], ancestries: [Ancestry]) -> Grouping {
  proved require is_traced(log, links, ancestries), numbers_layers(log, layers)
  claim is_grouped(log, result.operations) and has_callers(log, result.operations)
  claim every operation in result.operations {
    every at in operation.attempts { operation.layer == layers[at] }
  }

  claim are_leaders(log, result.leaders)

  order = ancestry.parents_first(ancestries)
  leaders = find_leaders(log, layers, links, ancestries, order)
  var operations = gather(log, layers, links, ancestries, order, leaders)
  for edit operation in operations {
    operation.attempts = in_order(log, replace(edit operation.attempts, []))
    operation.calls = calls_of(log, links, operation.attempts)
  }

  Grouping { operations, leaders }
}

// Gives each operation its attempts, which aren't in order yet.
fn gather(
  log: [Attempt],
  layers: [Size],
  links: [Link],
  ancestries: [Ancestry],
  order: [Size],
  leaders: [Size],
) -> List<Operation> {
  proved require is_led(log, links, ancestries, leaders), are_leaders(log, leaders)
  proved require is_parents_first(ancestries, order), numbers_layers(log, layers)
  claim every at in 0..log.size {
    any operation in result { operation.attempts.has(at) }
  }

  claim every operation in result {
    is_whole_operation(log, operation.attempts) and operation.attempts.all_distinct(at => at)
  }

  claim every operation in result {
    every at in operation.attempts { operation.layer == layers[at] }
  }

  claim has_callers(log, result)

  var operations = List<Operation>()
  var led_by = List<Size?>.filled(log.size, none)  // Each leader's operation.
  for k, at in order {
    invariant every leader, found in led_by {
      if found is some(index) {
        index < operations.size and leaders[operations[index].attempts[0]] == leader
      }
    }

    invariant every j in 0..k {
      led_by[leaders[order[j]]] is some(index) and operations[index].attempts.has(order[j])
    }

    invariant every index, operation in operations {
      operation.attempts.size > 0
        and operation.attempts.all_distinct(i => i)
        and every i in operation.attempts {
          i < log.size
            and (any j in 0..k { order[j] == i })
            and led_by[leaders[i]] == index
            and operation.layer == layers[i]
        }
    }

    // An operation's caller comes from its first attempt. `callers_match` extends it to the rest.
    invariant every index in 0..operations.size { first_has_caller(log, operations, index) }

    proof ancestry.parent_comes_first(log, links, ancestries, order, k)
    if led_by[leaders[at]] is some(index) {
      operations[index].attempts.push(at)
      continue
    }

    is_orphan = not (ancestries[at] is :ends(top, _) and links[top] is :no_parent)
    caller = if links[at] is :parent(up) and not is_orphan { led_by[leaders[up]] } else { none }
    led_by[leaders[at]] = operations.size
    operations.push(Operation { layer: layers[at], caller, is_orphan, attempts: [at], calls: [] })
  }

  prove every at in 0..log.size {
    order.has(at) and led_by[leaders[at]] is some(index) and operations[index].attempts.has(at)
  }

  prove every operation in operations { is_whole_operation(log, operation.attempts) }
  prove every index, operation in operations {
    every at in operation.attempts { has_caller(log, operations, index, at) }
  } by {
    callers_match(log, links, ancestries, leaders, operations, index, at)
  }

  operations
}

// For each attempt, returns the one that stands for its operation, which is the first in `order`.
//
// Only an attempt in a circle can come before its parent. No two attempts in circles are at one
// operation, so that parent already has its final leader, which is itself.
fn find_leaders(
  log: [Attempt],
  layers: [Size],
  links: [Link],
  ancestries: [Ancestry],
  order: [Size],
) -> List<Size> {
  proved require is_traced(log, links, ancestries), numbers_layers(log, layers)
  proved require is_parents_first(ancestries, order)
  claim is_led(log, links, ancestries, result) and are_leaders(log, result)

  var leaders = List<Size>.filled_by(log.size, at => at), by_name = Map<(Scope, Size, Str), Size>()

  // For the proof: the key in `by_name` of each attempt that has been placed.
  spec var names: List<(Scope, Size, Str)?> = range_list(0, log.size).map(_ => none)
  for k, at in order {
    invariant leaders.size == log.size and names.size == log.size
    invariant every j in 0..order.size { (names[order[j]] is none) == (j >= k) }
    invariant every name, leader in by_name { leader < log.size and names[leader] == name }
    invariant every i in 0..log.size {
      if names[i] is none or ancestries[i] is :loops(_, 0) { leaders[i] == i }
    }

    invariant every i in 0..log.size {
      if names[i] is some(name) {
        by_name.get(name) == leaders[i]
          and is_named(log, layers, links, leaders, i, name)
          and if links[i] is :parent(up) { names[up] is not none or ancestries[up] is :loops(_, 0) }
      }
    }

    proof ancestry.parent_comes_first(log, links, ancestries, order, k)
    caller = if links[at] is :parent(up) { some(leaders[up]) } else { none }
    name = (scope_of(log[at], caller), layers[at], log[at].operation[..])
    leaders[at] = by_name.get_or_insert(name, at)
    prove order.has(leaders[at]) and depth_of(ancestries[leaders[at]]) <= depth_of(ancestries[at])
    spec names = names.with_item_at(at, name)
  }

  prove every at in 0..log.size { order.has(at) and names[at] is not none }
  prove is_led(log, links, ancestries, leaders)
  prove every a in 0..log.size {
    every b in 0..log.size { same_operation(log, a, b) == (leaders[a] == leaders[b]) }
  } by {
    leaders_match(log, links, ancestries, leaders, a, b, log.size)
  }

  leaders
}

fn calls_of(log: [Attempt], links: [Link], attempts: [Size]) -> List<List<Size>> {
  proved require is_whole_operation(log, attempts), is_in_order(log, attempts)
  proved require links.size == log.size,
    every at, link in links { ancestry.is_link_of(log, at, link) }
  claim is_split(log, attempts, result)

  by_parent = attempts.group_by(at => links[at])

  prove every link, call in by_parent { is_call_for(log, links, attempts, link, call) } by {
    filter_is_call(log, links, attempts, link, call)
  }

  calls = by_parent.values()
  spec keys = by_parent.keys()
  prove keys.size == calls.size and keys.all_distinct(link => link)
  prove every k, call in calls { is_call_for(log, links, attempts, keys[k], call) }

  prove every k in 0..calls.size {
    every j in 0..k { not same_call(log, calls[j][0], calls[k][0]) }
  }

  calls
}

// For each attempt, says whether it's a retry, which is any but the first of its call.
pub fn mark_retries(log: [Attempt], grouped: [Operation]) -> List<Bool> {
  proved require is_grouped(log, grouped)
  claim marks_retries(log, result)

  var is_retry = List.filled(log.size, true)
  for index, operation in grouped {
    for number, call in operation.calls {
      invariant every at in 0..log.size { is_retry[at] or retry_of(log, at) == 0 }
      invariant every i in 0..index {
        every at in grouped[i].attempts { is_retry[at] == (retry_of(log, at) > 0) }
      }

      invariant every i in 0..number {
        every at in operation.calls[i] { is_retry[at] == (retry_of(log, at) > 0) }
      }

      prove every k in 0..call.size { retry_of(log, call[k]) == k } by {
        position_is_retry(log, call, k)
      }

      is_retry[call[0]] = false
    }
  }

  is_retry
}

fn scope_of(attempt: Attempt, caller: Size?) -> Scope {
  if caller is some(above) { return :operation(above) }
  if attempt.parent is some(id) { :parent_id(id) } else { :client(attempt.client) }
}

// Every attempt is in an operation and in one of its calls, with just those that it should be with.
pub spec fn is_grouped(log: [Attempt], grouped: [Operation]) -> Bool {
  (every at in 0..log.size {
    any operation in grouped { operation.attempts.has(at) }
  })
    and every operation in grouped {
      is_whole_operation(log, operation.attempts)
        and is_in_order(log, operation.attempts)
        and is_split(log, operation.attempts, operation.calls)
    }
}

// Each attempt's leader is at its operation, and just the attempts at that operation share it.
pub spec fn are_leaders(log: [Attempt], leaders: [Size]) -> Bool {
  leaders.size == log.size and every a in 0..log.size {
    leaders[a] < log.size
      and same_operation(log, a, leaders[a])
      and every b in 0..log.size { same_operation(log, a, b) == (leaders[a] == leaders[b]) }
  }
}

pub spec fn is_whole_operation(log: [Attempt], attempts: [Size]) -> Bool {
  attempts.size > 0 and every a in attempts {
    a < log.size and every b in 0..log.size { attempts.has(b) == same_operation(log, a, b) }
  }
}

pub spec fn is_whole_call(log: [Attempt], call: [Size]) -> Bool {
  call.size > 0 and every a in call {
    a < log.size and every b in 0..log.size { call.has(b) == same_call(log, a, b) }
  }
}

pub spec fn is_split(log: [Attempt], attempts: [Size], calls: [List<Size>]) -> Bool {
  (every at in attempts {
    any call in calls { call.has(at) }
  })
    and (every call in calls {
      is_whole_call(log, call) and is_in_order(log, call) and every at in call { attempts.has(at) }
    })
    and every k in 0..calls.size {
      every j in 0..k { not same_call(log, calls[j][0], calls[k][0]) }
    }
}

pub spec fn marks_retries(log: [Attempt], is_retry: [Bool]) -> Bool {
  is_retry.size == log.size and every at in 0..log.size { is_retry[at] == (retry_of(log, at) > 0) }
}

pub spec fn has_policies(log: [Attempt], declared: [Policy], grouped: [Operation]) -> Bool {
  every operation in grouped {
    operation.layer < declared.size and every at in operation.attempts {
      at < log.size and policy_of(declared, log[at]) == declared[operation.layer]
    }
  }
}

pub spec fn has_callers(log: [Attempt], grouped: [Operation]) -> Bool {
  every index, operation in grouped {
    every at in operation.attempts { has_caller(log, grouped, index, at) }
  }
}

// The attempt's parent is in its operation's caller. An original request is just one call.
pub spec fn has_caller(log: [Attempt], grouped: [Operation], index: Int, at: Size) -> Bool {
  operation = grouped.get(index) else return false
  operation.is_orphan == not has_request(log, at)
    and if operation.caller is some(caller) {
      caller < index
        and not grouped[caller].is_orphan
        and any up in grouped[caller].attempts { parent_of(log, at) == up }
    } else {
      operation.is_orphan or every other in operation.attempts { same_call(log, at, other) }
    }
}
