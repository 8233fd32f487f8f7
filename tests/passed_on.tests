// Unsafe work that's passed on by more than one route.
import polite { Attempt, Outcome, Problem, parse_log }
import ./helpers { charge, logged, payment_layers, problems, tried, under }

fn problems_via_json(log: [Attempt]) -> List<(Text, Problem)> {
  problems(parse_log(log.map(attempt => logged(attempt)).join("")), payment_layers)
}

// A proxy logs c1 as transient, though k1 succeeded. So the fallback charges the card again.
const r = tried("r", 0, 900, :success)
const c1 = under("r", "pay", charge("c1", 10, 50, :transient))
const k1 = under("c1", "pay", charge("k1", 20, 40, :success))
const f = Attempt { ..tried("f", 200, 400, :success), parent: "r", layer: "api" }
const c2 = under("f", "pay", charge("c2", 210, 300, :success))
const k2 = under("c2", "pay", charge("k2", 220, 290, :success))

const charged_twice: List<(Text, Problem)> = [("k2", :unsafe_repeat("k1"))]

test "a charge that both routes pass on is flagged" {
  expect problems_via_json([r, c1, Attempt { ..k1, outcome: each(:success, :unknown) }, f, c2, k2])
    == charged_twice
}

test "it's flagged if only the passed-on attempts are marked unsafe" {
  proxies = [c1, c2].map(proxy => Attempt { ..proxy, is_safe_to_repeat: true })
  expect problems_via_json(proxies + [r, k1, f, k2]) == charged_twice
}

test "it isn't if the first is known to have done nothing" {
  expect problems_via_json([r, c1, Attempt { ..k1, outcome: :transient }, f, c2, k2]) == []
}

test "if the first proxy succeeded too, each attempt repeats its like" {
  expect problems_via_json([r, Attempt { ..c1, outcome: :success }, k1, f, c2, k2])
    == [("c2", :unsafe_repeat("c1")), ("k2", :unsafe_repeat("k1"))]
}

test "what a passed-on attempt says doesn't count for its parent" {
  expect problems_via_json([r, c1, k1, f, c2]) == []
}

// A route is a charge, and then each attempt that passes it on in turn.
data Hop { outcome: Outcome, is_safe_to_repeat: Bool }
type Route = List<Hop> where it.size <= 4
type Routes = List<Route> where it.size <= 4

// What r causes if it takes each route in turn.
fn take_routes(routes: [Route]) -> List<Attempt> {
  var log = List<Attempt>()
  for number, route in routes {
    log.push(Attempt { ..f, id: "{number}", operation: "route {number}" })
    for depth, hop in route {
      own = charge("{number}.{depth}", number * 100, number * 100 + 50, hop.outcome)
      made = under(log[log.size - 1].id, "pay", own)
      log.push(Attempt { ..made, is_safe_to_repeat: hop.is_safe_to_repeat })
    }
  }

  log
}

test "a charge is flagged just when one that was passed on as often may have been made" (
  routes: Routes,
) {
  // r is an original request, an orphan, or a circle, where passed-on work goes by its route.
  parent: Text? = each(none, "lost", "r")
  var expected = List<(Text, Problem)>()
  for number, route in routes {
    for depth in 0..route.size {
      if parent == "r" and depth > 0 { break }
      peers = routes.map(other => other.get(depth))
      first = peers.find_where(hop => hop?.outcome is some(:success | :unknown)) else continue
      if first < number and peers.any(hop => hop?.is_safe_to_repeat == false) {
        expected.push(("{number}.{depth}", :unsafe_repeat("{first}.{depth}")))
      }
    }
  }

  log = [Attempt { ..r, parent }] + take_routes(routes)
  expect problems_via_json(log) == expected
  expect problems_via_json(log.reversed()) == expected.reversed()
}
