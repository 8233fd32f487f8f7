part of hearing

spec fn is_among(attempts: [Size], at: Int) -> Bool {
  any other in attempts { other == at }
}

// It has the last to end of these hints, of each kind.
spec fn Arrived.sums_up(self, log: [Attempt], landed: [Size]) -> Bool {
  is_strongest(log, @any_server, from => is_among(landed, from))
    and is_strongest(
      log,
      @no_server,
      from => is_among(landed, from) and log.get(from)?.server is none,
    )
    and (every server, best in @by_server {
      best < log.size and landed.has(best) and log[best].server == server
    })
    and every from in landed {
      from < log.size
        and if log[from].server is some(server) {
          @by_server.get(server) is some(best) and pause_end(log[from]) <= pause_end(log[best])
        }
    }
}

// The hints in the first `k` attempts are just those that are on their way or have landed.
spec fn is_tracked(
  log: [Attempt],
  order: [Size],
  k: Int,
  on_the_way: [Size],
  landed: [Size],
) -> Bool {
  (every from in on_the_way { is_asker(log, order, k, from) })
    and (every from in landed { is_asker(log, order, k, from) })
    and every j in 0..k {
      log[order[j]].retry_after is none or on_the_way.has(order[j]) or landed.has(order[j])
    }
}

spec fn is_asker(log: [Attempt], order: [Size], k: Int, from: Size) -> Bool {
  from < log.size and log[from].retry_after is not none and any j in 0..k { order[j] == from }
}

proof fn first_ends_first(log: [Attempt], heap: [Size]) {
  require every from in heap { from < log.size }
  require is_heap(heap, (a, b) => log[a].end < log[b].end)
  claim every from in heap { log[heap[0]].end <= log[from].end }

  if heap.size > 1 { first_ends_first(log, heap[..heap.size - 1]) }
}
