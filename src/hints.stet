// Checks that a server's requests to slow down were obeyed.
import ./attempts { Attempt }
import ./offenses { has_hint, ignores_hint, pause_end }
import ./operations { Operation, is_grouped, is_in_order, is_whole_operation }
import ./policies { Span }
import ./violations { Finding, is_found }

// What remained of the hint in attempt `from` when a later attempt started. It's negative if the
// hint had run out.
pub data Hint { from: Size, time_left: Duration }

// For each attempt in the log, finds the longest-lasting hint that its operation had received by
// the time it started.
pub fn find_all(log: [Attempt], grouped: [Operation]) -> List<Hint?> {
  proved require is_grouped(log, grouped)
  claim are_strongest(log, result)

  var hints = List<Hint?>.filled(log.size, none)
  for operation in grouped { find_in_operation(log, operation.attempts, edit hints) }

  hints
}

fn find_in_operation(log: [Attempt], order: [Size], edit hints: [Hint?]) {
  proved require is_whole_operation(log, order), is_in_order(log, order), hints.size == log.size
  claim every at in 0..log.size {
    if order.has(at) { is_strongest(log, at, hints[at]) } else { hints[at] == (old hints)[at] }
  }

  // Attempts can overlap, and a hint only arrives when its attempt ends.
  var on_the_way = Heap<Size>(), strongest: Hint? = none
  for k, at in order {
    // The attempts so far have their final answers.
    invariant every j in 0..k { is_strongest(log, order[j], hints[order[j]]) }
    invariant is_tracked(log, order, k, on_the_way.items(), strongest)
    invariant is_heap(on_the_way.items(), (a, b) => log[a].end < log[b].end)
    invariant if strongest is some(hint) { k > 0 and log[hint.from].end <= log[order[k - 1]].start }

    now = log[at].start
    strongest = strongest.map(hint => hint_at(log, hint.from, now))
    while on_the_way.peek() is some(from) and log[from].end <= now {
      decreases on_the_way.size
      invariant is_tracked(log, order, k, on_the_way.items(), strongest)
      invariant if strongest is some(hint) {
        log[hint.from].end <= now
          and hint.time_left.micros() == pause_end(log[hint.from]) - now.micros()
      }

      arrived = hint_at(log, from, now)
      if strongest is none or strongest is some(hint) and arrived.time_left > hint.time_left {
        strongest = arrived
      }

      on_the_way.pop((a, b) => log[a].end < log[b].end)
    }

    proof first_ends_first(log, on_the_way.items())
    prove every from in on_the_way.items() { log[from].end > now }  // The rest haven't arrived.
    prove every from in 0..log.size {
      has_hint(log, at, from)
        == ((any j in 0..k { order[j] == from })
          and log[from].end <= now
          and log[from].retry_after is not none)
    }

    prove is_strongest(log, at, strongest)
    hints[at] = strongest
    if log[at].retry_after is not none { on_the_way.push(at, (a, b) => log[a].end < log[b].end) }
  }
}

fn hint_at(log: [Attempt], from: Size, now: Moment) -> Hint {
  asked = log[from].retry_after else panic("only an attempt with a hint is kept")
  Hint { from, time_left: asked - (now - log[from].end) }
}

pub fn ignored(log: [Attempt], hints: [Hint?], tolerance: Span) -> List<Finding> {
  proved require are_strongest(log, hints)
  claim every at in 0..log.size {
    every from in 0..log.size {
      if has_hint(log, at, from)
          and pause_end(log[from]) - log[at].start.micros() > tolerance.micros() {
        is_found(result, at, :hint)
      }
    }
  }

  claim every found in result {
    found.problem is :ignored_hint(id, early) and any from in 0..log.size {
      id == log[from].id and ignores_hint(log, found.at, from, early, tolerance)
    }
  }

  var findings = List<Finding>()
  for at, found in hints {
    if found is some(hint) and hint.time_left > tolerance {
      findings.push(Finding { at, problem: :ignored_hint(log[hint.from].id, hint.time_left) })
    }
  }

  findings
}

pub spec fn are_strongest(log: [Attempt], hints: [Hint?]) -> Bool {
  hints.size == log.size and every at, hint in hints { is_strongest(log, at, hint) }
}

pub spec fn is_strongest(log: [Attempt], at: Int, found: Hint?) -> Bool {
  hint = found else return every from in 0..log.size { not has_hint(log, at, from) }
  has_hint(log, at, hint.from)
    and hint.time_left.micros() == pause_end(log[hint.from]) - log[at].start.micros()
    and every from in 0..log.size {
      if has_hint(log, at, from) { pause_end(log[from]) <= pause_end(log[hint.from]) }
    }
}

// Each hint in the first `k` attempts is still on its way, or ends no later than the strongest.
spec fn is_tracked(
  log: [Attempt],
  order: [Size],
  k: Int,
  on_the_way: [Size],
  strongest: Hint?,
) -> Bool {
  (every from in on_the_way { is_asker(log, order, k, from) })
    and (if strongest is some(hint) { is_asker(log, order, k, hint.from) })
    and every j in 0..k {
      log[order[j]].retry_after is none
        or on_the_way.has(order[j])
        or (strongest is some(hint) and pause_end(log[order[j]]) <= pause_end(log[hint.from]))
    }
}

spec fn is_asker(log: [Attempt], order: [Size], k: Int, from: Size) -> Bool {
  from < log.size and log[from].retry_after is not none and any j in 0..k { order[j] == from }
}

proof fn first_ends_first(log: [Attempt], heap: [Size]) {
  require every from in heap { from < log.size }
  require is_heap(heap, (a, b) => log[a].end < log[b].end)
  claim every from in heap { log[heap[0]].end <= log[from].end }

  if heap.size > 1 { first_ends_first(log, heap[..heap.size - 1]) }
}
