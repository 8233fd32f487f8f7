import polite { Attempt, Problem, Span, WaitRange }
import ./helpers { asking, by, problems, sent, three_tries, to }

fn too_long(waited: Duration, longest: Span) -> Problem {
  :wait_too_long(waited, WaitRange { shortest: 100ms, longest })
}

const a = asking(30s, sent("a", "get 1", 0, 10))
const b = sent("b", "get 2", 20)

test "a hint binds the client's other work at that server, from the instant that it's known" {
  expect problems([a, b], three_tries) == [("b", :ignored_hint("a", 29_990ms))]
  expect problems([a, Attempt { ..b, parent: "lost" }], three_tries)
    == [("b", :ignored_hint("a", 29_990ms))]
  expect problems([a, sent("b", "get 2", 10)], three_tries) == [("b", :ignored_hint("a", 30s))]
}

test "it doesn't bind other work elsewhere, or anyone else's" {
  expect problems([a, to("s2", b)], three_tries) == []
  expect problems([a, to(none, b)], three_tries) == []
  expect problems([to(none, a), b], three_tries) == []
  expect problems([to(none, a), to(none, b)], three_tries) == []
  expect problems([a, by("bob", b)], three_tries) == []
  expect problems([a, Attempt { ..b, layer: "db" }], three_tries) == []
}

test "nor work that's sent before it arrives or after it ends, allowing for the tolerance" {
  expect problems([a, sent("b", "get 2", each(9, 30_010))], three_tries) == []
  expect problems([a, b], three_tries, 29_990ms) == []
}

test "a retry may fail over at once, or wait out the hint first" {
  expect problems([a, to("s2", sent("a2", "get 1", each(110, 30_110)))], three_tries) == []
  expect problems([a, to("s2", sent("a2", "get 1", 30_111))], three_tries)
    == [("a2", too_long(30_101ms, 30_100ms))]
}

test "a retry is bound unless both attempts name servers, and those differ" {
  first = to(each(some("s1"), none), a)
  retry = to(each(some("s1"), none), sent("a2", "get 1", 110))
  expect problems([first, retry], three_tries) == [("a2", :ignored_hint("a", 29_900ms))]
}

test "failing over doesn't excuse a retry after a permanent error, or an unsafe repeat" {
  retry = to("s2", sent("a2", "get 1", 110))
  expect problems([Attempt { ..a, outcome: :permanent }, retry], three_tries)
    == [("a2", :after_permanent_error("a"))]
  expect problems(
    [Attempt { ..a, outcome: :unknown, is_safe_to_repeat: false }, retry],
    three_tries,
  ) == [("a2", :unsafe_repeat("a"))]
}

test "a hint from other work lengthens the wait of just the retries that it binds" {
  before: List<Attempt> = [sent("x1", "get 1", 0, 10), asking(1s, sent("y", "get 2", 20, 50))]
  expect problems(before + [sent("x2", "get 1", each(1050, 1150))], three_tries) == []
  expect problems(before + [sent("x2", "get 1", 1151)], three_tries)
    == [("x2", too_long(1141ms, 1140ms))]
  expect problems(before + [sent("x2", "get 1", 110)], three_tries)
    == [("x2", :ignored_hint("y", 940ms))]
  expect problems(before + [to("s2", sent("x2", "get 1", 1050))], three_tries)
    == [("x2", too_long(1040ms, 100ms))]
}

test "an attempt is flagged once, for the binding hint that ends last" {
  log = [
    to("s2", a),
    asking(2s, sent("c", "get 2", 0, 20)),
    asking(1s, sent("d", "get 3", 0, 30)),
    sent("a2", "get 1", 110),
  ]

  expect problems(log, three_tries) == [("a2", :ignored_hint("c", 1910ms))]
}

test "a call that fails over and comes back is still bound, even in another client's hands" {
  call = [a, to("s2", asking(1h, sent("a2", "get 1", 110))), by("bob", sent("a3", "get 1", 310))]
  expect problems(call.map(attempt => Attempt { ..attempt, parent: "lost" }), three_tries)
    == [("a3", :ignored_hint("a", 29_700ms))]
}

test "an empty name is a server like any other" {
  expect problems([to("", a), to("", b)], three_tries) == [("b", :ignored_hint("a", 29_990ms))]
  expect problems([to("", a), sent("a2", "get 1", 110)], three_tries) == []
}
