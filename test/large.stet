// Audits large logs, in the shapes that would show up work that's quadratic or recursive.
import polite { Attempt, Budget, Options, Policy, Report, Span }
import random

const size = 390_000

const policy = Policy { layer: "0", max_attempts: 3, first_wait: 1s, growth: 1.01, jitter: :full }
const policies = [policy, Policy { ..policy, layer: "1" }, Policy { ..policy, layer: "2" }]

fn attempt(id: Str, client: Int, start_ms: Int, end_ms: Int) -> Attempt {
  Attempt {
    id,
    layer: "0",
    client: "client {client}",
    operation: "get",
    start: Moment.from_ms(start_ms),
    end: Moment.from_ms(end_ms),
    outcome: :transient,
  }
}

// Each request has 3, 9 and 27 attempts in its three layers.
fn storms() -> List<Attempt> {
  var log = List<Attempt>()
  for request in 0..size / 39 {
    for a in 0..3 {
      top = "{request}.{a}"
      start = request * 7 + a * 100
      log.push(attempt(top, request, start, start + 99))
      for b in 0..3 {
        middle = attempt("{top}.{b}", 0, start + b * 10, start + b * 10 + 9)
        log.push(Attempt { ..middle, parent: top, layer: "1" })
        for c in 0..3 {
          bottom = attempt("{top}.{b}.{c}", 0, start + b * 10 + c, start + b * 10 + c + 1)
          log.push(Attempt { ..bottom, parent: middle.id, layer: "2" })
        }
      }
    }
  }

  var rng = random.new(1)
  rng.shuffle(edit log)
  log
}

// One client tries each of its calls twice, at one server, and every reply has a hint.
fn flood(calls: Size) -> List<Attempt> {
  var log = List.filled_by(2 * calls, n => {
    Attempt {
      ..attempt("{n}", 0, n, n + 1),
      operation: "get {n / 2}",
      is_safe_to_repeat: true,
      retry_after: 1h,
      server: "s1",
    }
  })

  var rng = random.new(1)
  rng.shuffle(edit log)
  log
}

fn timed(name: Str, log: [Attempt], declared: [Policy] = policies, tolerance: Span = 0s) -> Report {
  start = Clock.monotonic()
  report = polite.audit(log, declared, Options { tolerance })
  Console.print("{name}: {log.size} attempts in {Clock.monotonic() - start}")
  report
}

fn confirm(holds: Bool) {
  if not holds { panic("the last report is wrong") }
}

fn main() {
  stormy = timed("shuffled storms", storms())
  confirm(stormy.violations.is_empty() and stormy.requests.size == size / 39)
  confirm(stormy.layers[2].total_factor() == 27.0)

  long = timed("one call, with overlapping hints", List.filled_by(size, n => {
    Attempt { ..attempt("{n}", 0, n, n + size / 2), retry_after: 1h }
  }))

  confirm(long.violations.count(found => found.problem is :ignored_hint(_, _)) == size / 2)

  deep = timed("one chain", List.filled_by(size, n => {
    Attempt { ..attempt("{n}", 0, 0, 1), parent: if n + 1 < size { "{n + 1}" } else { none } }
  }))

  confirm(deep.requests.size == 1 and deep.layers[0].worst_case == :astronomical)

  circle = timed("one circle", List.filled_by(size, n => {
    Attempt { ..attempt("{n}", 0, 0, 1), parent: "{(n + 1) % size}" }
  }))

  confirm(circle.orphans.size == size)

  // Each attempt in the tail repeats the one that's as far below attempt 0 in the circle. The two
  // just below it are one call, and overlap.
  tailed = timed("a circle with a tail", List.filled_by(size, n => {
    Attempt {
      ..attempt("{n}", 0, 0, 1),
      parent: if (n + 1) % (size / 2) == 0 { "0" } else { "{n + 1}" },
    }
  }))

  confirm(tailed.orphans.size == size and tailed.violations.size == size / 2 + 1)
  confirm(tailed.violations.count(found => found.problem is :unsafe_repeat(_)) == size / 2)
  confirm(tailed.violations.count(found => found.problem is :wait_too_short(_, _)) == 1)

  // Each route has a name of its own, and ends in the same charge. They're listed last to first.
  routes = timed("one request, with many routes", List.filled_by(size, n => {
    time = size - n / 2
    made = Attempt { ..attempt("{n}", 0, time, time), outcome: :success }
    if n % 2 == 0 {
      Attempt { ..made, parent: "lost", layer: "1", operation: "route {n}" }
    } else {
      Attempt { ..made, parent: "{n - 1}", layer: "2", operation: "charge" }
    }
  }))

  confirm(routes.violations.size == size / 2 - 1)
  confirm(routes.violations.all(found => found.problem == :unsafe_repeat("{size - 1}")))

  // Below its first attempt, each of two routes passes the same charge on all the way down.
  relayed = timed("two long routes", List.filled_by(size, n => {
    made = Attempt { ..attempt("{n}", 0, n % 2, n % 2), outcome: :success }
    if n < 2 {
      Attempt { ..made, parent: "lost", operation: "route {n}" }
    } else {
      Attempt { ..made, parent: "{n - 2}", operation: "charge" }
    }
  }))

  confirm(relayed.violations.size == size / 2 - 1)
  for n, found in relayed.violations { confirm(found.problem == :unsafe_repeat("{2 * n + 2}")) }

  for clients in [3, size / 3] {
    herd = timed("a herd of {clients}", List.filled_by(size, n => {
      attempt("{n}", n % clients, n / clients * 100, n / clients * 100)
    }))

    confirm(herd.in_step.size == 1 and herd.in_step[0].clients.size == clients)
    confirm(herd.in_step[0].waves.size == size / clients - 1)
    confirm(herd.clients.size == clients)
  }

  roaming = timed("one call, which tries many servers twice", List.filled_by(size, n => {
    Attempt { ..attempt("{n}", 0, n, n + 1), retry_after: 1h, server: "s{n % (size / 2)}" }
  }))

  confirm(roaming.violations.count(found => found.problem is :ignored_hint(_, _)) == size / 2)

  // The delays are 1 ms and 2 ms by turns.
  overlapping = List.filled_by(1_000_000, n => {
    Attempt { ..attempt("{n}", 0, n * 3 / 2, 2_000_000), is_safe_to_repeat: true }
  })

  hedging = Policy { ..policy, max_attempts: none, hedge_after: 2ms }
  hedged = timed("one call, which keeps hedging", overlapping, [hedging])
  confirm(hedged.violations.size == 500_000)
  confirm(hedged.violations.all(found => found.problem == :hedged_too_soon(1ms, 2ms)))

  budgeted = Policy { ..policy, budget: Budget { percent: 20, window: 1h } }
  flooded = timed("one client, server and window", flood(500_000), [budgeted])
  confirm(flooded.violations.count(found => found.problem is :ignored_hint(_, _)) == 999_999)
  confirm(flooded.violations.count(found => found.problem is :over_budget(_, _)) == 500_000)
  confirm(flooded.clients.size == 1 and flooded.clients[0].flagged == 999_999)

  // Every retry ignores its own call's hint. A first attempt is excused until 500 s after the first
  // hint arrived.
  excused = timed("many hints inside the tolerance", flood(500_000), tolerance: 500s)
  confirm(excused.violations.size == 500_000 + 249_999)
}
