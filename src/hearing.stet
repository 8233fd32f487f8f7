// Follows a run of attempts, and works out which of their hints each had heard when it started.
// hints.stet says what those hints mean for it.
import ./attempts { Attempt }
import ./offenses { pause_end, was_known_for }
import ./ordering { is_in_order }
import ./policies { Span }

part proofs/hearing

// The hint of each kind that ends last, given as the attempt that got it.
pub data Heard {
  any_server: Size?,
  no_server: Size?,    // Of the attempts that name no server.
  same_server: Size?,  // Of those that name this attempt's server.
}

// A hint arrives when its attempt ends. It's heard once it has been known for at least `notice`,
// and until then it's pending. Attempts can overlap, so several may be pending at once.
pub type Listener { pub readonly notice: Span, pending: Heap<Size>, heard: Strongest }

pub fn Listener.new(notice: Span) -> Listener {
  Listener { notice, pending: Heap(), heard: Strongest {} }
}

// Returns what the attempt at `order[k]` had heard from the others. Call it for each `k` in turn.
pub inline fn Listener.hear(edit self, log: [Attempt], order: [Size], k: Size) -> Heard {
  proved require is_in_order(log, order), k < order.size, every at in order { at < log.size }
  proved require @has_reached(log, order, k)
  claim @has_reached(log, order, k + 1) and @notice == old @notice
  claim has_heard(log, @notice, order[k], result, from => is_among(order, from))

  at = order[k]
  while @pending.peek() is some(from) and log[at].start - log[from].end >= @notice {
    decreases @pending.size
    invariant is_tracked(log, order, k, @pending.items(), @heard.hints) and @heard.sums_up(log)
    invariant is_heap(@pending.items(), (a, b) => log[a].end < log[b].end)
    invariant every other in @heard.hints { log[at].start - log[other].end >= @notice }

    @heard.add(log, from)
    @pending.pop((a, b) => log[a].end < log[b].end)
  }

  proof first_ends_first(log, @pending.items())

  // The rest haven't been known for long enough.
  prove every from in @pending.items() { log[at].start - log[from].end < @notice }
  prove every from in 0..log.size {
    is_among(@heard.hints, from)
      == (is_among(order, from) and was_known_for(log, @notice, at, from))
  } by {
    ordering.earlier_is_before(log, order, k, from)
  }

  if log[at].retry_after is not none { @pending.push(at, (a, b) => log[a].end < log[b].end) }
  @heard.for_attempt(log[at])
}

// Of the hints that have been added, those that end last.
type Strongest {
  any_server: Size? = none,
  no_server: Size? = none,
  by_server: Map<Text, Size> = Map(),
  hints: ProofOnly<List<Size>> = proof_only([]),  // All that have been added.
}

fn Strongest.add(edit self, log: [Attempt], from: Size) {
  proved require @sums_up(log), from < log.size
  claim @sums_up(log) and @hints == old @hints + [from]

  if outlasts(log, from, @any_server) { @any_server = from }
  if log[from].server is some(server) {
    edit best = @by_server.get_or_insert(server, from)
    if outlasts(log, from, best) { best = from }
  } else if outlasts(log, from, @no_server) {
    @no_server = from
  }

  @hints = proof_only(@hints + [from])
}

fn Strongest.for_attempt(self, attempt: Attempt) -> Heard {
  same_server = if attempt.server is some(server) { @by_server.get(server) } else { none }
  Heard { any_server: @any_server, no_server: @no_server, same_server }
}

// Returns whichever hint ends last, or the first if they end together.
pub fn stronger(log: [Attempt], first: Size?, second: Size?) -> Size? {
  if second is some(from) and outlasts(log, from, first) { second } else { first }
}

fn outlasts(log: [Attempt], from: Size, rival: Size?) -> Bool {
  claim result
    == if rival is some(other) { pause_end(log[from]) > pause_end(log[other]) } else { true }

  other = rival else return true

  // A hint may end after the last Moment, so this compares what's left once both have arrived.
  now = max(log[from].end, log[other].end)
  log[from].hint_left(now) > log[other].hint_left(now)
}

// Of the hints that count, this one ends last. It's none if none of them counts.
pub spec fn is_strongest(log: [Attempt], found: Size?, counts: fn(Int) -> Bool) -> Bool {
  best = found else return every from in 0..log.size { not counts(from) }
  best < log.size and counts(best) and every from in 0..log.size {
    if counts(from) { pause_end(log[from]) <= pause_end(log[best]) }
  }
}

// This is right for the hints that the attempt had heard from its peers.
pub spec fn has_heard(
  log: [Attempt],
  notice: Span,
  at: Int,
  heard: Heard,
  is_peer: fn(Int) -> Bool,
) -> Bool {
  is_strongest(
    log,
    heard.any_server,
    from => is_peer(from) and was_known_for(log, notice, at, from),
  )
    and is_strongest(log, heard.no_server, from => {
      is_peer(from) and was_known_for(log, notice, at, from) and log[from].server is none
    })
    and is_strongest(log, heard.same_server, from => {
      is_peer(from)
        and was_known_for(log, notice, at, from)
        and log[at].server is not none
        and log[from].server == log[at].server
    })
}
