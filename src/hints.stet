// Checks that a server's requests to slow down were obeyed.
//
// A hint can do two things to a later attempt. If it binds, the attempt has to wait for it to end.
// If it lengthens, the attempt may wait that long. Every hint that binds also lengthens.
import ./attempts { Attempt }
import ./clients { Client }
import ./hearing { Listener, is_among, is_strongest, stronger }
import ./offenses {
  binds, has_hint, ignores_hint, lengthens, pause_end, was_known_for, was_sent_away,
}
import ./operations { Operation, is_grouped }
import ./ordering { in_order }
import ./policies { Span }
import ./terms { same_client, same_operation }
import ./violations { Finding, is_found }

part proofs/hints

// Of the hints that bind an attempt, and of those that lengthen its longest wait, the last to end.
// Each is given as the attempt that got it.
pub data Hints { binding: Size? = none, lengthening: Size? = none }

// Finds the hints for each attempt in the log. If two end together, its own operation's wins.
pub fn find_all(
  log: [Attempt],
  grouped: [Operation],
  by_client: [Client],
  tolerance: Span,
) -> List<Hints> {
  proved require is_grouped(log, grouped), clients.is_split(log, by_client)
  claim are_strongest(log, tolerance, result)

  own = from_operation(log, grouped)
  others = from_server(log, by_client, tolerance)
  List.filled_by(log.size, at => Hints {
    binding: stronger(log, own[at].binding, others[at].binding),
    lengthening: stronger(log, own[at].lengthening, others[at].lengthening),
  })
}

// A hint at an attempt's own operation lengthens from the instant that it arrives. It binds from
// then too, unless both attempts name servers and those differ.
fn from_operation(log: [Attempt], grouped: [Operation]) -> List<Hints> {
  proved require is_grouped(log, grouped)
  claim result.size == log.size and every at, hints in result { are_from_operation(log, at, hints) }

  var found = List.filled(log.size, Hints {})
  for index, operation in grouped {
    invariant every i in 0..index {
      every at in grouped[i].attempts { are_from_operation(log, at, found[at]) }
    }

    order = operation.attempts
    var at_once = Listener(0s)
    for k, at in order {
      invariant at_once.has_reached(log, order, k) and at_once.notice == 0s
      invariant every i in 0..index {
        every other in grouped[i].attempts { are_from_operation(log, other, found[other]) }
      }

      invariant every j in 0..k { are_from_operation(log, order[j], found[order[j]]) }

      heard = at_once.hear(log, order, k)
      binding = if log[at].server is none {
        heard.any_server
      } else {
        stronger(log, heard.same_server, heard.no_server)
      }

      found[at] = Hints { binding, lengthening: heard.any_server }
      prove every from in 0..log.size { is_among(order, from) == same_operation(log, at, from) }
      prove are_from_operation(log, at, found[at])
    }
  }

  found
}

// A hint that the attempt's client got from its server, for any work, lengthens from the instant
// that it arrives. But it only binds once it's been known for the tolerance, since until then the
// attempt may really have left first. The last to end of all the hints may be too new to bind while
// an older one does, so each of the two needs its own listener.
fn from_server(log: [Attempt], by_client: [Client], tolerance: Span) -> List<Hints> {
  proved require clients.is_split(log, by_client)
  claim result.size == log.size
    and every at, hints in result { are_from_server(log, tolerance, at, hints) }

  var found = List.filled(log.size, Hints {})
  for index, client in by_client {
    invariant are_done(log, tolerance, by_client, index, found)

    // Only a named server's hints reach a client's other work, so the rest needn't be sorted.
    order = in_order(log, client.attempts.filter(at => log[at].server is not none))
    var at_once = Listener(0s), after_tolerance = Listener(tolerance)
    for k, at in order {
      invariant at_once.has_reached(log, order, k) and at_once.notice == 0s
      invariant after_tolerance.has_reached(log, order, k) and after_tolerance.notice == tolerance
      invariant are_done(log, tolerance, by_client, index, found)
      invariant every j in 0..k { are_from_server(log, tolerance, order[j], found[order[j]]) }

      found[at] = Hints {
        binding: after_tolerance.hear(log, order, k).same_server,
        lengthening: at_once.hear(log, order, k).same_server,
      }

      prove every from in 0..log.size {
        is_among(order, from) == (same_client(log, at, from) and log[from].server is not none)
      }

      prove are_from_server(log, tolerance, at, found[at])
    }
  }

  found
}

pub fn ignored(log: [Attempt], received: [Hints], tolerance: Span) -> List<Finding> {
  proved require are_strongest(log, tolerance, received)
  claim every at in 0..log.size {
    every from in 0..log.size {
      if binds(log, tolerance, at, from)
          and pause_end(log[from]) - log[at].start.micros() > tolerance.micros() {
        is_found(result, at, :hint)
      }
    }
  }

  claim every found in result {
    found.problem is :ignored_hint(id, early) and any from in 0..log.size {
      id == log[from].id and ignores_hint(log, found.at, from, early, tolerance)
    }
  }

  var findings = List<Finding>()
  for at, hints in received {
    from = hints.binding else continue
    early = log[from].hint_left(log[at].start)
    if early > tolerance {
      findings.push(Finding { at, problem: :ignored_hint(log[from].id, early) })
    }
  }

  findings
}

pub spec fn are_strongest(log: [Attempt], tolerance: Span, received: [Hints]) -> Bool {
  received.size == log.size and every at, hints in received {
    is_strongest(log, hints.binding, from => binds(log, tolerance, at, from))
      and is_strongest(log, hints.lengthening, from => lengthens(log, at, from))
  }
}
