// Checks that a server's requests to slow down were obeyed.
import ./attempts { Attempt }
import ./operations { Operation }
import ./policies { Span }
import ./violations { Finding }

// What remained of the hint in attempt `from` when a later attempt started. It's negative if the
// hint had run out.
pub data Hint { from: Size, time_left: Duration }

// For each attempt in the log, finds the longest-lasting hint that its operation had received by
// the time it started.
pub fn find_all(log: [Attempt], grouped: [Operation]) -> List<Hint?> {
  var hints = List<Hint?>.filled(log.size, none)
  for operation in grouped {
    // Attempts can overlap, and a hint only arrives when its attempt ends.
    var on_the_way = Heap<Size>(), strongest: Hint? = none
    for at in operation.attempts {
      now = log[at].start
      strongest = strongest.map(hint => hint_at(log, hint.from, now))
      while on_the_way.peek() is some(from) and log[from].end <= now {
        decreases on_the_way.size

        arrived = hint_at(log, from, now)
        if strongest is none or strongest is some(hint) and arrived.time_left > hint.time_left {
          strongest = arrived
        }

        on_the_way.pop((a, b) => log[a].end < log[b].end)
      }

      hints[at] = strongest
      if log[at].retry_after is not none { on_the_way.push(at, (a, b) => log[a].end < log[b].end) }
    }
  }

  hints
}

fn hint_at(log: [Attempt], from: Size, now: Moment) -> Hint {
  asked = log[from].retry_after else panic("only an attempt with a hint is kept")
  Hint { from, time_left: asked - (now - log[from].end) }
}

pub fn ignored(log: [Attempt], hints: [Hint?], tolerance: Span) -> List<Finding> {
  var findings = List<Finding>()
  for at, found in hints {
    if found is some(hint) and hint.time_left > tolerance {
      findings.push(Finding { at, problem: :ignored_hint(log[hint.from].id, hint.time_left) })
    }
  }

  findings
}
