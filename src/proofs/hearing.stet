part of hearing

pub spec fn is_among(attempts: [Size], at: Int) -> Bool {
  any other in attempts { other == at }
}

// It has been through the first `k` attempts, and has heard nothing that the last of them couldn't.
pub spec fn Listener.has_reached(self, log: [Attempt], order: [Size], k: Int) -> Bool {
  is_tracked(log, order, k, @pending.items(), @heard.hints)
    and @heard.sums_up(log)
    and is_heap(@pending.items(), (a, b) => log[a].end < log[b].end)
    and every from in @heard.hints { k > 0 and log[order[k - 1]].start - log[from].end >= @notice }
}

// It has the last to end of its hints, of each kind.
spec fn Strongest.sums_up(self, log: [Attempt]) -> Bool {
  is_strongest(log, @any_server, from => is_among(@hints, from))
    and is_strongest(
      log,
      @no_server,
      from => is_among(@hints, from) and log.get(from)?.server is none,
    )
    and (every server, best in @by_server {
      best < log.size and @hints.has(best) and log[best].server == server
    })
    and every from in @hints {
      from < log.size
        and if log[from].server is some(server) {
          @by_server.get(server) is some(best) and pause_end(log[from]) <= pause_end(log[best])
        }
    }
}

// The hints in the first `k` attempts are just those that are pending or have been heard.
spec fn is_tracked(log: [Attempt], order: [Size], k: Int, pending: [Size], heard: [Size]) -> Bool {
  (every from in pending { is_asker(log, order, k, from) })
    and (every from in heard { is_asker(log, order, k, from) })
    and every j in 0..k {
      log[order[j]].retry_after is none or pending.has(order[j]) or heard.has(order[j])
    }
}

spec fn is_asker(log: [Attempt], order: [Size], k: Int, from: Size) -> Bool {
  from < log.size and log[from].retry_after is not none and any j in 0..k { order[j] == from }
}

proof fn first_ends_first(log: [Attempt], heap: [Size]) {
  require every from in heap { from < log.size }
  require is_heap(heap, (a, b) => log[a].end < log[b].end)
  claim every from in heap { log[heap[0]].end <= log[from].end }

  if heap.size > 1 { first_ends_first(log, heap[..heap.size - 1]) }
}
