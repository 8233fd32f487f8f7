part of hints

spec fn are_from_operation(log: [Attempt], at: Int, hints: Hints) -> Bool {
  is_strongest(log, hints.binding, from => {
    has_hint(log, at, from)
      and same_operation(log, at, from)
      and (log[at].server is none or log[from].server is none or log[at].server == log[from].server)
  })
    and is_strongest(log, hints.lengthening, from => {
      has_hint(log, at, from) and same_operation(log, at, from)
    })
}

// These are all of one client's attempts that name a server.
spec fn are_named_by_client(log: [Attempt], attempts: [Size]) -> Bool {
  every at in attempts {
    at < log.size and every other in 0..log.size {
      attempts.has(other) == (same_client(log, at, other) and log[other].server is not none)
    }
  }
}

spec fn is_from_server(log: [Attempt], notice: Span, at: Int, found: Size?) -> Bool {
  is_strongest(log, found, from => {
    was_sent_away(log, at, from) and was_known_for(log, notice, at, from)
  })
}
