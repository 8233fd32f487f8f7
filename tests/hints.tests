// Which attempts a hint binds, and whose waits it lengthens.
import polite { Attempt, Policy, Problem, Span, WaitRange }
import ./helpers { asking, by, problems, sent, three_tries, to, tried, under }

// Hints at an attempt's own operation.

const app = Policy { layer: "app", max_attempts: 3, first_wait: 100ms, jitter: :equal }

fn hint_then_wait(hint: Span, wait: Int) -> List<Attempt> {
  [asking(hint, tried("a", 0, 10)), tried("b", 10 + wait, 20 + wait)]
}

test "a retry before the hint runs out is flagged, even inside the random range" {
  expect problems(hint_then_wait(1s, 80), [app]) == [("b", :ignored_hint("a", 920ms))]
  expect problems(hint_then_wait(1s, 999), [app]) == [("b", :ignored_hint("a", 1ms))]
  expect problems(hint_then_wait(1s, 999), [app], 1ms) == []
}

test "a client may wait out the hint, and add its own wait to that" {
  expect problems(hint_then_wait(1s, each(1000, 1050, 1100)), [app]) == []
  expect problems(hint_then_wait(1s, 1101), [app])
    == [("b", :wait_too_long(1101ms, WaitRange { shortest: 50ms, longest: 1100ms }))]
}

test "a short hint doesn't excuse a wait below the policy's range" {
  expect problems(hint_then_wait(5ms, 5), [app])
    == [("b", :wait_too_short(5ms, WaitRange { shortest: 50ms, longest: 105ms }))]
}

test "a hint that has run out doesn't stretch later waits" {
  expect problems(hint_then_wait(1s, 1000) + [tried("c", 1221, 1230)], [app])
    == [("c", :wait_too_long(201ms, WaitRange { shortest: 100ms, longest: 200ms }))]
}

test "a later, shorter hint doesn't cancel a long one" {
  log = [asking(1s, tried("a", 0, 10)), asking(1ms, tried("b", 20, 30)), tried("c", 110, 120)]
  expect problems(log) == [("b", :ignored_hint("a", 990ms)), ("c", :ignored_hint("a", 900ms))]
}

test "a hint only binds once it has arrived" {
  log = [asking(1s, tried("a", 0, 50)), asking(9ms, tried("b", 10, 20)), tried("c", 25, 30)]
  expect problems(log).filter(((_, problem)) => problem is :ignored_hint(_, _))
    == [("c", :ignored_hint("b", 4ms))]
}

test "of two attempts at one instant, the first in the log came first" {
  (plain, hinted) = (tried("a", 5, 5), asking(15ms, tried("b", 5, 5)))
  expect problems([plain, hinted]) == []
  expect problems([hinted, plain]) == [("a", :ignored_hint("b", 15ms))]
}

test "a hint still holds when the caller retries" {
  expect problems([
    tried("a1", 0, 10),
    under("a1", "db", asking(1s, tried("d1", 1, 9))),
    tried("a2", 20, 30),
    under("a2", "db", tried("d2", 21, 29)),
  ]) == [("d2", :ignored_hint("d1", 988ms))]
}

test "it does so even when the parents loop" {
  expect problems([
    under("a1", "app", tried("a1", 0, 10)),
    under("a1", "db", asking(1s, tried("d1", 1, 9))),
    under("a1", "app", tried("a2", 20, 30)),
    under("a2", "db", tried("d2", 21, 29)),
  ])
    == [
      ("a2", :outlived_caller("a1", 20ms)),
      ("d2", :ignored_hint("d1", 988ms)),
      ("d2", :outlived_caller("a1", 19ms)),
    ]
}

test "a hint that outlasts the calendar is still exact" {
  forever = (1 << 60) * 1us
  expect problems(hint_then_wait(forever, 80), [app]) == [("b", :ignored_hint("a", forever - 80ms))]
}

// Hints from a named server.

fn too_long(waited: Duration, longest: Span) -> Problem {
  :wait_too_long(waited, WaitRange { shortest: 100ms, longest })
}

const a = asking(30s, sent("a", "get 1", 0, 10))
const b = sent("b", "get 2", 20)

test "a hint binds the client's other work at that server, from the instant that it's known" {
  expect problems([a, b], three_tries) == [("b", :ignored_hint("a", 29_990ms))]
  expect problems([a, Attempt { ..b, parent: "lost" }], three_tries)
    == [("b", :ignored_hint("a", 29_990ms))]
  expect problems([a, sent("b", "get 2", 10)], three_tries) == [("b", :ignored_hint("a", 30s))]
}

test "it doesn't bind other work elsewhere, or anyone else's" {
  expect problems([a, to("s2", b)], three_tries) == []
  expect problems([a, to(none, b)], three_tries) == []
  expect problems([to(none, a), b], three_tries) == []
  expect problems([to(none, a), to(none, b)], three_tries) == []
  expect problems([a, by("bob", b)], three_tries) == []
  expect problems([a, Attempt { ..b, layer: "db" }], three_tries) == []
}

test "nor work that's sent before it arrives or after it ends, allowing for the tolerance" {
  expect problems([a, sent("b", "get 2", each(9, 30_010))], three_tries) == []
  expect problems([a, b], three_tries, 29_990ms) == []
}

test "a retry may fail over at once, or wait out the hint first" {
  expect problems([a, to("s2", sent("a2", "get 1", each(110, 30_110)))], three_tries) == []
  expect problems([a, to("s2", sent("a2", "get 1", 30_111))], three_tries)
    == [("a2", too_long(30_101ms, 30_100ms))]
}

test "a retry is bound unless both attempts name servers, and those differ" {
  first = to(each(some("s1"), none), a)
  retry = to(each(some("s1"), none), sent("a2", "get 1", 110))
  expect problems([first, retry], three_tries) == [("a2", :ignored_hint("a", 29_900ms))]
}

test "failing over doesn't excuse a retry after a permanent error, or an unsafe repeat" {
  retry = to("s2", sent("a2", "get 1", 110))
  expect problems([Attempt { ..a, outcome: :permanent }, retry], three_tries)
    == [("a2", :after_permanent_error("a"))]
  expect problems(
    [Attempt { ..a, outcome: :unknown, is_safe_to_repeat: false }, retry],
    three_tries,
  ) == [("a2", :unsafe_repeat("a"))]
}

test "a hint from other work lengthens the wait of just the retries that it binds" {
  before: List<Attempt> = [sent("x1", "get 1", 0, 10), asking(1s, sent("y", "get 2", 20, 50))]
  expect problems(before + [sent("x2", "get 1", each(1050, 1150))], three_tries) == []
  expect problems(before + [sent("x2", "get 1", 1151)], three_tries)
    == [("x2", too_long(1141ms, 1140ms))]
  expect problems(before + [sent("x2", "get 1", 110)], three_tries)
    == [("x2", :ignored_hint("y", 940ms))]
  expect problems(before + [to("s2", sent("x2", "get 1", 1050))], three_tries)
    == [("x2", too_long(1040ms, 100ms))]
}

test "an attempt is flagged once, for the binding hint that ends last" {
  log = [
    to("s2", a),
    asking(2s, sent("c", "get 2", 0, 20)),
    asking(1s, sent("d", "get 3", 0, 30)),
    sent("a2", "get 1", 110),
  ]

  expect problems(log, three_tries) == [("a2", :ignored_hint("c", 1910ms))]
}

test "of two that end together, it's the one at its own operation, or else the first to arrive" {
  other = asking(1005ms, sent("y", "other", 0, 5))
  own = asking(1s, sent("a", "get", 0, 10))
  before: List<Attempt> = each([other, own], [own, other])
  retry = (before + [sent("b", "get", 110, 120)]).map(attempt => to("db", attempt))
  expect problems(retry, three_tries) == [("b", :ignored_hint("a", 900ms))]
  third = (before + [sent("b", "third", 110, 120)]).map(attempt => to("db", attempt))
  expect problems(third, three_tries) == [("b", :ignored_hint("y", 900ms))]
}

test "a call that fails over and comes back is still bound, even in another client's hands" {
  call = [a, to("s2", asking(1h, sent("a2", "get 1", 110))), by("bob", sent("a3", "get 1", 310))]
  expect problems(call.map(attempt => Attempt { ..attempt, parent: "lost" }), three_tries)
    == [("a3", :ignored_hint("a", 29_700ms))]
}

test "an empty name is a server like any other" {
  expect problems([to("", a), to("", b)], three_tries) == [("b", :ignored_hint("a", 29_990ms))]
  expect problems([to("", a), sent("a2", "get 1", 110)], three_tries) == []
}

// Attempts that start just as a hint arrives.

test "a hint doesn't bind other work that starts less than the tolerance after it arrived" {
  expect problems([a, sent("b", "other", each(10, 14), 20)], three_tries, 5ms) == []
}

test "it binds other work from then on" {
  expect problems([a, sent("b", "other", 15, 20)], three_tries, 5ms)
    == [("b", :ignored_hint("a", 29_995ms))]
  expect problems([a, sent("b", "other", 10, 20)], three_tries, 0s)
    == [("b", :ignored_hint("a", 30s))]
}

test "an attempt that's excused one hint is still held to the others" {
  z = asking(1s, sent("z", "third", 0, 2))
  expect problems([a, z, sent("b", "other", 12, 20)], three_tries, 5ms)
    == [("b", :ignored_hint("z", 990ms))]
}

test "a hint binds its own operation from the instant that it arrives" {
  jittered = Policy { ..three_tries[0], jitter: :full }
  expect problems([a, sent("b", "get 1", 12, 20)], [jittered], 5ms)
    == [("b", :ignored_hint("a", 29_998ms))]
}

test "an excused hint still lengthens the longest wait" {
  slow = asking(30s, sent("a", "get 1", 0, 500))
  expect problems(
    [slow, sent("b1", "other", 0, 10), sent("b2", "other", 502, 510)],
    three_tries,
    5ms,
  ) == []
}

test "a busy client that stops within the tolerance of each hint isn't accused" {
  var log = List<Attempt>()
  for burst in 0..100 {
    // It sends a request each millisecond, until 2 after the first one's reply asks for a pause.
    for n in 0..=12 {
      start = burst * 2000 + n
      made = sent("{start}", "get {start}", start, start + 10)
      log.push(if n == 0 { asking(1s, made) } else { made })
    }
  }

  expect problems(log, three_tries, 5ms) == []
  expect problems(log, three_tries, 0s).size == 300
}
