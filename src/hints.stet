// Checks that a server's requests to slow down were obeyed.
//
// A hint can do two things to a later attempt. If it binds, the attempt has to wait for it to end.
// If it lengthens, the attempt may wait that long. Every hint that binds also lengthens.
import ./attempts { Attempt }
import ./clients { Client }
import ./hearing { Listener, is_among, is_strongest, stronger }
import ./offenses {
  binds, has_hint, ignores_hint, lengthens, pause_end, was_known_for, was_sent_away,
}
import ./operations { Operation, is_grouped }
import ./ordering { in_order, is_in_order }
import ./policies { Span }
import ./terms { same_client, same_operation }
import ./violations { Finding, is_found }

part proofs/hints

// Of the hints that bind an attempt, and of those that lengthen its longest wait, the last to end.
// Each is given as the attempt that got it.
pub data Hints { binding: Size? = none, lengthening: Size? = none }

// Finds the hints for each attempt in the log. If two end together, its own operation's wins.
pub fn find_all(
  log: [Attempt],
  grouped: [Operation],
  by_client: [Client],
  tolerance: Span,
) -> List<Hints> {
  proved require is_grouped(log, grouped), clients.is_split(log, by_client)
  claim are_strongest(log, tolerance, result)

  own = from_operation(log, grouped)
  server = from_server(log, by_client, tolerance)
  List.filled_by(log.size, at => Hints {
    binding: stronger(log, own[at].binding, server.binding[at]),
    lengthening: stronger(log, own[at].lengthening, server.lengthening[at]),
  })
}

// A hint at an attempt's own operation lengthens from the instant that it arrives. It binds from
// then too, unless both attempts name servers and those differ.
fn from_operation(log: [Attempt], grouped: [Operation]) -> List<Hints> {
  proved require is_grouped(log, grouped)
  claim result.size == log.size and every at, hints in result { are_from_operation(log, at, hints) }

  var found = List.filled(log.size, Hints {})
  for index, operation in grouped {
    invariant every i in 0..index {
      every at in grouped[i].attempts { are_from_operation(log, at, found[at]) }
    }

    order = operation.attempts
    var listener = Listener(0s)
    for k, at in order {
      invariant listener.has_reached(log, order, k) and listener.notice == 0s
      invariant every i in 0..index {
        every other in grouped[i].attempts { are_from_operation(log, other, found[other]) }
      }

      invariant every j in 0..k { are_from_operation(log, order[j], found[order[j]]) }

      heard = listener.hear(log, order, k)
      binding = if log[at].server is none {
        heard.any_server
      } else {
        stronger(log, heard.same_server, heard.no_server)
      }

      found[at] = Hints { binding, lengthening: heard.any_server }
      prove every from in 0..log.size { is_among(order, from) == same_operation(log, at, from) }
      prove are_from_operation(log, at, found[at])
    }
  }

  found
}

// The two fields of `Hints`, for each attempt in the log.
type ServerHints { binding: List<Size?>, lengthening: List<Size?> }

// A hint that the attempt's client got from its server, for any work, lengthens from the instant
// that it arrives. But it only binds once it's been known for the tolerance, since until then the
// attempt may really have left first. The hint that ends last may be too new to bind while an older
// one does, so neither answer follows from the other.
fn from_server(log: [Attempt], by_client: [Client], tolerance: Span) -> ServerHints {
  proved require clients.is_split(log, by_client)
  claim result.binding.size == log.size and result.lengthening.size == log.size
  claim every at in 0..log.size {
    is_from_server(log, tolerance, at, result.binding[at])
      and is_from_server(log, 0s, at, result.lengthening[at])
  }

  var binding = List<Size?>.filled(log.size, none), lengthening = List<Size?>.filled(log.size, none)
  for index, client in by_client {
    invariant every at in 0..log.size {
      if log[at].server is none { binding[at] is none and lengthening[at] is none }
    }

    invariant every i in 0..index {
      every at in by_client[i].attempts {
        is_from_server(log, tolerance, at, binding[at])
          and is_from_server(log, 0s, at, lengthening[at])
      }
    }

    // Only a named server's hints reach a client's other work, so the rest needn't be sorted.
    order = in_order(log, client.attempts.filter(at => log[at].server is not none))
    prove every from in 0..log.size {
      order.has(from) == (client.attempts.has(from) and log[from].server is not none)
    }

    // One pass for both would be slower, since it would keep two maps of servers at once.
    hear_servers(log, order, tolerance, edit binding)
    hear_servers(log, order, 0s, edit lengthening)
  }

  ServerHints { binding, lengthening }
}

// For each of one client's attempts, fills in the last to end of its server's hints that had been
// known for at least `notice`.
fn hear_servers(log: [Attempt], order: [Size], notice: Span, edit found: [Size?]) {
  proved require is_in_order(log, order), found.size == log.size
  proved require are_named_by_client(log, order)
  claim every at in 0..log.size {
    if order.has(at) {
      is_from_server(log, notice, at, found[at])
    } else {
      found[at] == (old found)[at]
    }
  }

  var listener = Listener(notice)
  for k, at in order {
    invariant listener.has_reached(log, order, k) and listener.notice == notice
    invariant every j in 0..k { is_from_server(log, notice, order[j], found[order[j]]) }

    found[at] = listener.hear(log, order, k).same_server
  }
}

pub fn ignored(log: [Attempt], received: [Hints], tolerance: Span) -> List<Finding> {
  proved require are_strongest(log, tolerance, received)
  claim every at in 0..log.size {
    every from in 0..log.size {
      if binds(log, tolerance, at, from)
          and pause_end(log[from]) - log[at].start.micros() > tolerance.micros() {
        is_found(result, at, :hint)
      }
    }
  }

  claim every found in result {
    found.problem is :ignored_hint(id, early) and any from in 0..log.size {
      id == log[from].id and ignores_hint(log, found.at, from, early, tolerance)
    }
  }

  var findings = List<Finding>()
  for at, hints in received {
    from = hints.binding else continue
    early = log[from].hint_left(log[at].start)
    if early > tolerance {
      findings.push(Finding { at, problem: :ignored_hint(log[from].id, early) })
    }
  }

  findings
}

pub spec fn are_strongest(log: [Attempt], tolerance: Span, received: [Hints]) -> Bool {
  received.size == log.size and every at, hints in received {
    is_strongest(log, hints.binding, from => binds(log, tolerance, at, from))
      and is_strongest(log, hints.lengthening, from => lengthens(log, at, from))
  }
}
