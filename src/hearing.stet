// Works out which hints an operation or a client had heard when each of its attempts started.
import ./attempts { Attempt }
import ./clients { Client }
import ./offenses { pause_end, was_known_for, was_sent_away }
import ./operations { Operation, is_grouped }
import ./ordering { in_order, is_in_order }
import ./policies { Span }
import ./terms { same_operation }

part proofs/hearing

// The hint of each kind that ends last, given as the attempt that got it.
pub data Heard {
  any_server: Size? = none,
  no_server: Size? = none,    // Of the attempts that name no server.
  same_server: Size? = none,  // Of those that name this attempt's server.
}

pub fn by_operation(log: [Attempt], grouped: [Operation]) -> List<Heard> {
  proved require is_grouped(log, grouped)
  claim result.size == log.size and every at in 0..log.size {
    has_heard(log, 0s, at, result[at], from => same_operation(log, at, from))
  }

  var heard = List.filled(log.size, Heard {})
  for index, operation in grouped {
    invariant every i in 0..index {
      every at in grouped[i].attempts {
        has_heard(log, 0s, at, heard[at], from => same_operation(log, at, from))
      }
    }

    listen(log, operation.attempts, 0s, edit heard)
    prove every at in operation.attempts {
      has_heard(log, 0s, at, heard[at], from => same_operation(log, at, from))
    } by {
      prove every from in 0..log.size {
        is_among(operation.attempts, from) == same_operation(log, at, from)
      }
    }
  }

  heard
}

// For each attempt, what its client had heard, and what it had known for at least the tolerance.
pub data HeardByClient { arrived: List<Heard>, settled: List<Heard> }

pub fn by_client(log: [Attempt], everyone: [Client], tolerance: Span) -> HeardByClient {
  proved require clients.is_split(log, everyone)
  claim result.arrived.size == log.size and result.settled.size == log.size
  claim every at in 0..log.size {
    has_heard_server(log, 0s, at, result.arrived[at])
      and has_heard_server(log, tolerance, at, result.settled[at])
  }

  var arrived = List.filled(log.size, Heard {}), settled = List.filled(log.size, Heard {})
  for index, client in everyone {
    invariant every at in 0..log.size {
      if log[at].server is none {
        arrived[at].same_server is none and settled[at].same_server is none
      }
    }

    invariant every i in 0..index {
      every at in everyone[i].attempts {
        has_heard_server(log, 0s, at, arrived[at])
          and has_heard_server(log, tolerance, at, settled[at])
      }
    }

    // Only a named server's hints reach a client's other work, so the rest needn't be sorted.
    named = client.attempts.filter(at => log[at].server is not none)
    order = in_order(log, named)
    listen(log, order, 0s, edit arrived)
    listen(log, order, tolerance, edit settled)
    prove every at in client.attempts {
      has_heard_server(log, 0s, at, arrived[at])
        and has_heard_server(log, tolerance, at, settled[at])
    } by {
      prove every from in 0..log.size {
        is_among(order, from) == (terms.same_client(log, at, from) and log[from].server is not none)
      }
    }
  }

  HeardByClient { arrived, settled }
}

// Fills in what each of these attempts had heard from the others, at least `notice` before it
// started.
fn listen(log: [Attempt], order: [Size], notice: Span, edit heard: [Heard]) {
  proved require is_in_order(log, order),
    heard.size == log.size,
    every at in order { at < log.size }
  claim every at in 0..log.size {
    if order.has(at) {
      has_heard(log, notice, at, heard[at], from => is_among(order, from))
    } else {
      heard[at] == (old heard)[at]
    }
  }

  // Attempts can overlap, and a hint only arrives when its attempt ends.
  var on_the_way = Heap<Size>(), arrived = Arrived {}
  spec var landed: List<Size> = []  // For the proof: all the hints that have arrived.
  for k, at in order {
    // The attempts so far have their final answers.
    invariant every j in 0..k {
      has_heard(log, notice, order[j], heard[order[j]], from => is_among(order, from))
    }

    invariant is_tracked(log, order, k, on_the_way.items(), landed) and arrived.sums_up(log, landed)
    invariant is_heap(on_the_way.items(), (a, b) => log[a].end < log[b].end)
    invariant every from in landed { k > 0 and log[order[k - 1]].start - log[from].end >= notice }

    while on_the_way.peek() is some(from) and log[at].start - log[from].end >= notice {
      decreases on_the_way.size
      invariant is_tracked(log, order, k, on_the_way.items(), landed)
        and arrived.sums_up(log, landed)
      invariant every other in landed { log[at].start - log[other].end >= notice }

      arrived.add(log, from, proof_only(landed))
      spec landed = landed + [from]
      on_the_way.pop((a, b) => log[a].end < log[b].end)
    }

    proof first_ends_first(log, on_the_way.items())

    // The rest haven't arrived in time.
    prove every from in on_the_way.items() { log[at].start - log[from].end < notice }
    prove every from in 0..log.size {
      is_among(landed, from) == (is_among(order, from) and was_known_for(log, notice, at, from))
    } by {
      ordering.earlier_is_before(log, order, k, from)
    }

    heard[at] = arrived.heard_by(log[at])
    prove has_heard(log, notice, at, heard[at], from => is_among(order, from))
    if log[at].retry_after is not none { on_the_way.push(at, (a, b) => log[a].end < log[b].end) }
  }
}

// The hints that end last, of those that have arrived so far.
type Arrived {
  any_server: Size? = none,
  no_server: Size? = none,
  by_server: Map<Text, Size> = Map(),
}

fn Arrived.add(edit self, log: [Attempt], from: Size, landed: ProofOnly<List<Size>>) {
  proved require @sums_up(log, landed), from < log.size
  claim @sums_up(log, landed + [from])

  if outlasts(log, from, @any_server) { @any_server = from }
  if log[from].server is some(server) {
    if outlasts(log, from, @by_server.get(server)) { @by_server[server] = from }
  } else if outlasts(log, from, @no_server) {
    @no_server = from
  }
}

fn Arrived.heard_by(self, attempt: Attempt) -> Heard {
  same_server = if attempt.server is some(server) { @by_server.get(server) } else { none }
  Heard { any_server: @any_server, no_server: @no_server, same_server }
}

// Returns whichever hint ends last, or the first if they end together.
pub fn stronger(log: [Attempt], first: Size?, second: Size?) -> Size? {
  if second is some(from) and outlasts(log, from, first) { second } else { first }
}

fn outlasts(log: [Attempt], from: Size, rival: Size?) -> Bool {
  claim result
    == if rival is some(other) { pause_end(log[from]) > pause_end(log[other]) } else { true }

  other = rival else return true

  // A hint may end after the last Moment, so this compares what's left once both have arrived.
  now = max(log[from].end, log[other].end)
  log[from].hint_left(now) > log[other].hint_left(now)
}

// Of the hints that count, this one ends last. It's none if none of them counts.
pub spec fn is_strongest(log: [Attempt], found: Size?, counts: fn(Int) -> Bool) -> Bool {
  best = found else return every from in 0..log.size { not counts(from) }
  best < log.size and counts(best) and every from in 0..log.size {
    if counts(from) { pause_end(log[from]) <= pause_end(log[best]) }
  }
}

// This is right for the hints that the attempt had heard from its peers.
pub spec fn has_heard(
  log: [Attempt],
  notice: Span,
  at: Int,
  heard: Heard,
  is_peer: fn(Int) -> Bool,
) -> Bool {
  is_strongest(
    log,
    heard.any_server,
    from => is_peer(from) and was_known_for(log, notice, at, from),
  )
    and is_strongest(log, heard.no_server, from => {
      is_peer(from) and was_known_for(log, notice, at, from) and log[from].server is none
    })
    and is_strongest(log, heard.same_server, from => {
      is_peer(from)
        and was_known_for(log, notice, at, from)
        and log[at].server is not none
        and log[from].server == log[at].server
    })
}

pub spec fn has_heard_server(log: [Attempt], notice: Span, at: Int, heard: Heard) -> Bool {
  is_strongest(log, heard.same_server, from => {
    was_sent_away(log, at, from) and was_known_for(log, notice, at, from)
  })
}
