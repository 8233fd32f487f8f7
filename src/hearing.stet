// Works out which hints an operation or a client had heard when each of its attempts started.
import ./attempts { Attempt }
import ./clients { Client }
import ./offenses { pause_end }
import ./operations { Operation }

// The hint of each kind that ends last, given as the attempt that got it.
pub data Heard {
  any_server: Size? = none,
  no_server: Size? = none,    // Of the attempts that name no server.
  same_server: Size? = none,  // Of those that name this attempt's server.
}

pub fn by_operation(log: [Attempt], grouped: [Operation]) -> List<Heard> {
  var heard = List.filled(log.size, Heard {})
  for operation in grouped { listen(log, operation.attempts, edit heard) }

  heard
}

pub fn by_client(log: [Attempt], everyone: [Client]) -> List<Heard> {
  var heard = List.filled(log.size, Heard {})
  for client in everyone {
    // Only a named server's hints reach a client's other work, so the rest needn't be sorted.
    named = client.attempts.filter(at => log[at].server is not none)
    listen(log, clients.in_order(log, named), edit heard)
  }

  heard
}

// Fills in what each of these attempts had heard from the others.
fn listen(log: [Attempt], order: [Size], edit heard: [Heard]) {
  // Attempts can overlap, and a hint only arrives when its attempt ends.
  var on_the_way = Heap<Size>(), arrived = Arrived {}
  for at in order {
    while on_the_way.peek() is some(from) and log[from].end <= log[at].start {
      decreases on_the_way.size

      arrived.add(log, from)
      on_the_way.pop((a, b) => log[a].end < log[b].end)
    }

    heard[at] = arrived.heard_by(log[at])
    if log[at].retry_after is not none { on_the_way.push(at, (a, b) => log[a].end < log[b].end) }
  }
}

// The hints that end last, of those that have arrived so far.
type Arrived {
  any_server: Size? = none,
  no_server: Size? = none,
  by_server: Map<Text, Size> = Map(),
}

fn Arrived.add(edit self, log: [Attempt], from: Size) {
  if outlasts(log, from, @any_server) { @any_server = from }
  if log[from].server is some(server) {
    if outlasts(log, from, @by_server.get(server)) { @by_server[server] = from }
  } else if outlasts(log, from, @no_server) {
    @no_server = from
  }
}

fn Arrived.heard_by(self, attempt: Attempt) -> Heard {
  same_server = if attempt.server is some(server) { @by_server.get(server) } else { none }
  Heard { any_server: @any_server, no_server: @no_server, same_server }
}

// Returns whichever hint ends last, or the first if they end together.
pub fn stronger(log: [Attempt], first: Size?, second: Size?) -> Size? {
  if second is some(from) and outlasts(log, from, first) { second } else { first }
}

fn outlasts(log: [Attempt], from: Size, rival: Size?) -> Bool {
  other = rival else return true

  // From any earlier, what's left might not fit a Duration.
  now = max(log[from].end, log[other].end)
  log[from].hint_left(now) > log[other].hint_left(now)
}

// Of the hints that count, this one ends last. It's none if none of them counts.
pub spec fn is_strongest(log: [Attempt], found: Size?, counts: fn(Int) -> Bool) -> Bool {
  best = found else return every from in 0..log.size { not counts(from) }
  best < log.size and counts(best) and every from in 0..log.size {
    if counts(from) { pause_end(log[from]) <= pause_end(log[best]) }
  }
}
