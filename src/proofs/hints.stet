part of hints

spec fn are_from_operation(log: [Attempt], at: Int, hints: Hints) -> Bool {
  is_strongest(log, hints.binding, from => {
    has_hint(log, at, from)
      and same_operation(log, at, from)
      and (log[at].server is none or log[from].server is none or log[at].server == log[from].server)
  })
    and is_strongest(log, hints.lengthening, from => {
      has_hint(log, at, from) and same_operation(log, at, from)
    })
}

spec fn are_from_server(log: [Attempt], tolerance: Span, at: Int, hints: Hints) -> Bool {
  is_strongest(log, hints.binding, from => {
    was_sent_away(log, at, from) and was_known_for(log, tolerance, at, from)
  }) and is_strongest(log, hints.lengthening, from => was_sent_away(log, at, from))
}

// The first `count` clients' attempts have their answers, and so do all that name no server.
spec fn are_done(
  log: [Attempt],
  tolerance: Span,
  by_client: [Client],
  count: Int,
  found: [Hints],
) -> Bool {
  found.size == log.size
    and (every at, hints in found {
      if log[at].server is none { hints == Hints {} }
    })
    and every i in 0..count {
      every at in by_client[i].attempts { are_from_server(log, tolerance, at, found[at]) }
    }
}
