import polite { Attempt, Problem, Span, WaitRange }
import ./helpers { asking, by, problems, sent, three_tries, to }

fn found(log: [Attempt], tolerance: Span = 0s) -> List<(Text, Problem)> {
  problems(log, three_tries, tolerance)
}

fn too_long(waited: Duration, longest: Span) -> Problem {
  :wait_too_long(waited, WaitRange { shortest: 100ms, longest })
}

const a = asking(30s, sent("a", "get 1", 0, 10))
const b = sent("b", "get 2", 20)

test "a hint binds the client's other work at that server, from the instant that it's known" {
  expect found([a, b]) == [("b", :ignored_hint("a", 29_990ms))]
  expect found([a, Attempt { ..b, parent: "lost" }]) == [("b", :ignored_hint("a", 29_990ms))]
  expect found([a, sent("b", "get 2", 10)]) == [("b", :ignored_hint("a", 30s))]
}

test "it doesn't bind other work elsewhere, or anyone else's" {
  expect found([a, to("s2", b)]) == []
  expect found([a, to(none, b)]) == []
  expect found([to(none, a), b]) == []
  expect found([to(none, a), to(none, b)]) == []
  expect found([a, by("bob", b)]) == []
  expect found([a, Attempt { ..b, layer: "db" }]) == []
}

test "nor work that's sent before it arrives or after it ends, allowing for the tolerance" {
  expect found([a, sent("b", "get 2", each(9, 30_010))]) == []
  expect found([a, b], 29_990ms) == []
}

test "a retry may fail over at once, or wait out the hint first" {
  expect found([a, to("s2", sent("a2", "get 1", each(110, 30_110)))]) == []
  expect found([a, to("s2", sent("a2", "get 1", 30_111))]) == [("a2", too_long(30_101ms, 30_100ms))]
}

test "a retry is bound unless both attempts name servers, and those differ" {
  first = to(each(some("s1"), none), a)
  retry = to(each(some("s1"), none), sent("a2", "get 1", 110))
  expect found([first, retry]) == [("a2", :ignored_hint("a", 29_900ms))]
}

test "failing over doesn't excuse a retry after a permanent error, or an unsafe repeat" {
  retry = to("s2", sent("a2", "get 1", 110))
  expect found([Attempt { ..a, outcome: :permanent }, retry])
    == [("a2", :after_permanent_error("a"))]
  expect found([Attempt { ..a, outcome: :unknown, is_safe_to_repeat: false }, retry])
    == [("a2", :unsafe_repeat("a"))]
}

test "a hint from other work lengthens the wait of just the retries that it binds" {
  before: List<Attempt> = [sent("x1", "get 1", 0, 10), asking(1s, sent("y", "get 2", 20, 50))]
  expect found(before + [sent("x2", "get 1", each(1050, 1150))]) == []
  expect found(before + [sent("x2", "get 1", 1151)]) == [("x2", too_long(1141ms, 1140ms))]
  expect found(before + [sent("x2", "get 1", 110)]) == [("x2", :ignored_hint("y", 940ms))]
  expect found(before + [to("s2", sent("x2", "get 1", 1050))]) == [("x2", too_long(1040ms, 100ms))]
}

test "an attempt is flagged once, for the binding hint that ends last" {
  log = [
    to("s2", a),
    asking(2s, sent("c", "get 2", 0, 20)),
    asking(1s, sent("d", "get 3", 0, 30)),
    sent("a2", "get 1", 110),
  ]

  expect found(log) == [("a2", :ignored_hint("c", 1910ms))]
}

test "a call that fails over and comes back is still bound, even in another client's hands" {
  call = [a, to("s2", asking(1h, sent("a2", "get 1", 110))), by("bob", sent("a3", "get 1", 310))]
  expect found(call.map(attempt => Attempt { ..attempt, parent: "lost" }))
    == [("a3", :ignored_hint("a", 29_700ms))]
}

test "an empty name is a server like any other" {
  expect found([to("", a), to("", b)]) == [("b", :ignored_hint("a", 29_990ms))]
  expect found([to("", a), sent("a2", "get 1", 110)]) == []
}
