// Unsafe work that's passed on by more than one route.
import polite { Attempt, Outcome, Problem, parse_log }
import ./helpers { logged, payment_layers, problems, tried }

fn charge(id: Str, parent: Str, start: Int, end: Int, outcome: Outcome) -> Attempt {
  Attempt {
    ..tried(id, start, end, outcome),
    parent,
    layer: "pay",
    operation: "charge",
    is_safe_to_repeat: false,
  }
}

fn found(log: [Attempt]) -> List<(Text, Problem)> {
  problems(parse_log(log.map(attempt => logged(attempt)).join("")), payment_layers)
}

// A proxy logs c1 as transient, though k1 succeeded. So the fallback charges the card again.
const r = tried("r", 0, 900, :success)
const c1 = charge("c1", "r", 10, 50, :transient)
const k1 = charge("k1", "c1", 20, 40, :success)
const f = Attempt { ..tried("f", 200, 400, :success), parent: "r", layer: "api" }
const c2 = charge("c2", "f", 210, 300, :success)
const k2 = charge("k2", "c2", 220, 290, :success)

const charged_twice: List<(Text, Problem)> = [("k2", :unsafe_repeat("k1"))]

test "a charge that both routes pass on is flagged" {
  expect found([r, c1, Attempt { ..k1, outcome: each(:success, :unknown) }, f, c2, k2])
    == charged_twice
}

test "it's flagged if only the passed-on attempts are marked unsafe" {
  proxies = [c1, c2].map(proxy => Attempt { ..proxy, is_safe_to_repeat: true })
  expect found(proxies + [r, k1, f, k2]) == charged_twice
}

test "it isn't if the first is known to have done nothing" {
  expect found([r, c1, Attempt { ..k1, outcome: :transient }, f, c2, k2]) == []
}

test "if the first proxy succeeded too, each attempt repeats its like" {
  expect found([r, Attempt { ..c1, outcome: :success }, k1, f, c2, k2])
    == [("c2", :unsafe_repeat("c1")), ("k2", :unsafe_repeat("k1"))]
}
