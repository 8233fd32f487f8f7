// Checks that a server's requests to slow down were obeyed.
import ./attempts { Attempt }
import ./clients { Client }
import ./hearing { stronger }
import ./offenses { binds, ignores_hint, lengthens, pause_end }
import ./operations { Operation, is_grouped }
import ./policies { Span }
import ./violations { Finding, is_found }

// Of the hints that bind an attempt, and of those that lengthen its longest wait, the last to end.
// Each is given as the attempt that got it.
pub data Hints { binding: Size?, lengthening: Size? }

// Finds the hints for each attempt in the log.
pub fn find_all(
  log: [Attempt],
  grouped: [Operation],
  by_client: [Client],
  tolerance: Span,
) -> List<Hints> {
  proved require is_grouped(log, grouped), clients.is_split(log, by_client)
  claim are_strongest(log, tolerance, result)

  at_operation = hearing.by_operation(log, grouped)
  at_client = hearing.by_client(log, by_client, tolerance)
  List.filled_by(log.size, at => {
    own = at_operation[at]
    if log[at].server is none {
      return Hints { binding: own.any_server, lengthening: own.any_server }
    }

    own_binding = stronger(log, own.same_server, own.no_server)
    Hints {
      binding: stronger(log, own_binding, at_client.settled[at].same_server),
      lengthening: stronger(log, own.any_server, at_client.arrived[at].same_server),
    }
  })
}

pub fn ignored(log: [Attempt], received: [Hints], tolerance: Span) -> List<Finding> {
  proved require are_strongest(log, tolerance, received)
  claim every at in 0..log.size {
    every from in 0..log.size {
      if binds(log, tolerance, at, from)
          and pause_end(log[from]) - log[at].start.micros() > tolerance.micros() {
        is_found(result, at, :hint)
      }
    }
  }

  claim every found in result {
    found.problem is :ignored_hint(id, early) and any from in 0..log.size {
      id == log[from].id and ignores_hint(log, found.at, from, early, tolerance)
    }
  }

  var findings = List<Finding>()
  for at, hints in received {
    from = hints.binding else continue
    early = log[from].hint_left(log[at].start)
    if early > tolerance {
      findings.push(Finding { at, problem: :ignored_hint(log[from].id, early) })
    }
  }

  findings
}

pub spec fn are_strongest(log: [Attempt], tolerance: Span, received: [Hints]) -> Bool {
  received.size == log.size and every at, hints in received {
    hearing.is_strongest(log, hints.binding, from => binds(log, tolerance, at, from))
      and hearing.is_strongest(log, hints.lengthening, from => lengthens(log, at, from))
  }
}
