// The repeats that no policy excuses: after a permanent error, and of unsafe work.
import polite { Attempt, Outcome, Policy, Problem, audit, parse_log }
import ./helpers { at_ms, charge, limited, logged, payment_layers, problems, tried, under }

// Repeats by the same route.

test "every retry after a permanent error is flagged, whatever the tolerance" {
  log = [tried("a", 0, 10, :permanent), tried("b", 10, 20), tried("c", 30, 40, :success)]
  expect problems(log, tolerance: each(0s, 1h))
    == [("b", :after_permanent_error("a")), ("c", :after_permanent_error("a"))]
}

test "an attempt that began before the permanent error arrived isn't blamed for it" {
  expect problems([tried("a", 0, 10, :permanent), tried("b", 9, 20)], tolerance: 1s) == []
}

test "an attempt that took no time comes before one that started with it" {
  expect problems([tried("b", 5, 9), tried("a", 5, 5, :permanent)])
    == [("b", :after_permanent_error("a"))]
}

test "an unsafe operation may only be repeated if it's known to have done nothing" {
  expect problems([charge("a", 0, 10), charge("b", 10, 20, :success)]) == []
  log = [charge("a", 0, 10, each(:unknown, :success)), charge("b", 20, 30), charge("c", 40, 50)]
  expect problems(log, tolerance: each(0s, 1h))
    == [("b", :unsafe_repeat("a")), ("c", :unsafe_repeat("a"))]
}

test "an outcome is unknown until its attempt ends" {
  log = [charge("a", 0, 50), charge("b", 10, 20), charge("c", 30, 40), charge("d", 50, 60)]
  expect problems(log, tolerance: 1s) == [("b", :unsafe_repeat("a")), ("c", :unsafe_repeat("a"))]
}

test "a safe operation may be repeated after a timeout" {
  expect problems([tried("a", 0, 10, :unknown), tried("b", 20, 30)]) == []
}

test "an operation is unsafe if either attempt says so" {
  is_first_safe = each(false, true)
  first = Attempt { ..charge("a", 0, 10, :unknown), is_safe_to_repeat: is_first_safe }
  second = Attempt { ..charge("b", 20, 30), is_safe_to_repeat: not is_first_safe }
  expect problems([first, second]) == [("b", :unsafe_repeat("a"))]
}

// The app retries, and each layer below it makes just one attempt each time.
fn repeated_from_above(first: Attempt, second: Attempt) -> List<Attempt> {
  [
    tried("a1", 0, 10),
    under("a1", "api", tried("b1", 1, 9)),
    under("b1", "db", first),
    tried("a2", 20, 30),
    under("a2", "api", tried("b2", 21, 29)),
    under("b2", "db", second),
  ]
}

test "a repeat is flagged when it comes from a retry two layers up" {
  expect problems(repeated_from_above(charge("c1", 2, 8, :unknown), charge("c2", 22, 28)))
    == [("c2", :unsafe_repeat("c1"))]
  expect problems(repeated_from_above(tried("c1", 2, 8, :permanent), tried("c2", 22, 28)))
    == [("c2", :after_permanent_error("c1"))]
}

test "the same operation for another request isn't a repeat" {
  expect problems([
    tried("a", 0, 10),
    under("a", "db", charge("c1", 2, 8, :unknown)),
    Attempt { ..tried("b", 20, 30), client: "bo" },
    under("b", "db", charge("c2", 22, 28)),
  ]) == []
}

test "orphans are flagged too" {
  parent = each("lost", "c1")
  log = [under(parent, "db", charge("c1", 2, 8, :unknown)), under(parent, "db", charge("c2", 8, 9))]
  if parent == "lost" {
    expect problems(log) == [("c2", :unsafe_repeat("c1"))]
  } else {
    expect problems(log) == [("c2", :unsafe_repeat("c1")), ("c2", :outlived_caller("c1", 1ms))]
  }
}

// The api retries, below an attempt that has itself or one of its own descendants as its parent.
fn below_circle(first: Attempt, second: Attempt) -> List<Attempt> {
  [
    under(each("a", "b1", "b2", "c1", "c2"), "app", tried("a", 0, 30)),
    under("a", "api", tried("b1", 1, 9)),
    under("b1", "db", first),
    under("a", "api", tried("b2", 21, 29)),
    under("b2", "db", second),
  ]
}

test "an unsafe repeat from a caller's retry is flagged when the parents loop" {
  expect problems(below_circle(charge("c1", 2, 8, :unknown), charge("c2", 22, 28)))
    == [("c2", :unsafe_repeat("c1"))]
}

test "so is a retry after a permanent error" {
  expect problems(below_circle(tried("c1", 2, 8, :permanent), tried("c2", 22, 28)))
    == [("c2", :after_permanent_error("c1"))]
}

test "an attempt's repeats are listed before its other problems, with a permanent error first" {
  log = [charge("a", 0, 10, :unknown), charge("b", 10, 20, :permanent), charge("c", 20, 30)]
  expect problems(log, [limited("app", 2)]) == [
    ("b", :unsafe_repeat("a")),
    ("c", :after_permanent_error("b")),
    ("c", :unsafe_repeat("a")),
    ("c", :too_many_attempts(3, 2)),
  ]
}

// Unsafe work that one request reaches by more than one route.

const provider_layers = ["app", "primary", "fallback", "card"].map(layer => {
  Policy { layer, max_attempts: 3, first_wait: 100ms, jitter: :full }
})

fn paying(id: Str, parent: Str, layer: Str, start: Int, end: Int, outcome: Outcome) -> Attempt {
  Attempt { ..under(parent, layer, tried(id, start, end, outcome)), operation: "pay" }
}

// The primary provider times out, and the fallback charges the card again.
const buy = Attempt { ..tried("buy", 0, 1000, :success), operation: "buy 17" }
const primary = paying("primary", "buy", "primary", 10, 300, :unknown)
const card1 = under("primary", "card", charge("card1", 20, 290, :unknown))
const fallback = paying("fallback", "buy", "fallback", 310, 600, :success)
const card2 = under("fallback", "card", charge("card2", 320, 590, :success))

const charged_twice: List<(Text, Problem)> = [("card2", :unsafe_repeat("card1"))]

fn safe(attempt: Attempt) -> Attempt { Attempt { ..attempt, is_safe_to_repeat: true } }

test "a fallback that charges the card again is flagged, whatever the tolerance" {
  earlier = Attempt { ..card1, outcome: each(:unknown, :success) }
  expect problems([buy, primary, earlier, fallback, card2], provider_layers, each(0s, 1h))
    == charged_twice
}

test "it's unsafe if either route says so" {
  expect problems([buy, primary, card1, fallback, safe(card2)], provider_layers) == charged_twice
  expect problems([buy, primary, safe(card1), fallback, card2], provider_layers) == charged_twice
}

test "it's flagged if the first charge is still running" {
  late = Attempt { ..card1, end: at_ms(400), outcome: :transient }
  expect problems([buy, primary, late, fallback, card2], provider_layers)
    == [("card1", :outlived_caller("primary", 100ms)), ("card2", :unsafe_repeat("card1"))]
}

test "it's flagged if a retry of the request takes the fallback" {
  log = [
    Attempt { ..buy, end: at_ms(300), outcome: :unknown },
    Attempt { ..buy, id: "again", start: at_ms(305) },
    primary,
    card1,
    Attempt { ..fallback, parent: "again" },
    card2,
  ]

  expect problems(log, provider_layers) == charged_twice
}

test "a repeat by both routes is flagged once" {
  card3 = under("fallback", "card", charge("card3", 595, 600, :success))
  expect problems([buy, primary, card1, fallback, card2, card3], provider_layers)
    == [("card2", :unsafe_repeat("card1")), ("card3", :unsafe_repeat("card1"))]
}

test "orphans are one request if they lead to the same missing id, or the same circle" {
  routes: List<Attempt> = [primary, card1, fallback, card2]
  expect problems(routes, provider_layers) == charged_twice
  expect problems([Attempt { ..buy, parent: "buy" }] + routes, provider_layers) == charged_twice

  // The two routes hang from different attempts in the circle.
  sell = Attempt { ..buy, id: "s", parent: "buy", operation: "sell" }
  circle: List<Attempt> = [Attempt { ..buy, parent: "s" }, sell]
  log = circle + [primary, card1, Attempt { ..fallback, parent: "s" }, card2]
  expect problems(log, provider_layers) == charged_twice
}

test "orphans that lead to different ones aren't" {
  routes = [primary, card1, Attempt { ..fallback, parent: "s" }, card2]
  circles = [Attempt { ..buy, parent: "buy" }, Attempt { ..buy, id: "s", parent: "s" }]
  expect problems(circles[..each(0..3)] + routes, provider_layers) == []
}

test "a fallback may follow a charge that's known to have done nothing" {
  earlier = Attempt { ..card1, outcome: each(:transient, :permanent), retry_after: each(none, 1h) }
  expect problems([buy, primary, earlier, fallback, card2], provider_layers) == []
}

test "safe work, other work and another request's work aren't repeats" {
  expect problems([buy, primary, safe(card1), fallback, safe(card2)], provider_layers) == []
  renamed = Attempt { ..card2, operation: "charge 18" }
  expect problems([buy, primary, card1, fallback, renamed], provider_layers) == []
  other = Attempt { ..buy, id: "s", operation: "buy 18" }
  moved = Attempt { ..fallback, parent: "s" }
  expect problems([buy, other, primary, card1, moved, card2], provider_layers) == []
}

test "a layer's counts still go by route" {
  card = audit([buy, primary, card1, fallback, card2], provider_layers).layers[3]
  expect card.layer == "card" and card.operations == 2 and card.attempts == 2
}

test "an attempt with its parent's layer and name is only passing the work on" {
  unsafe = Attempt { ..buy, is_safe_to_repeat: false }
  passed = Attempt { ..unsafe, id: "s", parent: "buy", start: at_ms(10), end: at_ms(900) }
  expect problems([unsafe, passed], provider_layers) == []
}

test "work that's passed on is matched by its own route and by others" {
  log = [
    buy,
    primary,
    card1,
    under("card1", "card", charge("d1", 30, 100, :unknown)),
    under("card1", "card", charge("d2", 110, 200, :unknown)),
    fallback,
    card2,
    under("card2", "card", charge("d3", 330, 580, :success)),
  ]

  expect problems(log, provider_layers) == [
    ("d2", :unsafe_repeat("d1")),
    ("card2", :unsafe_repeat("card1")),
    ("d3", :unsafe_repeat("d1")),
  ]
}

data Provider { hops: Hops, passes_on: Bool, outcome: Outcome }
type Hops = Int where 0 <= it <= 3
type Providers = List<Provider> where it.size <= 4

// A request tries each provider in turn. The charge is `hops` layers below that.
fn checkout(request: Str, order: Str, providers: [Provider]) -> List<Attempt> {
  var log = List<Attempt>()
  for number, provider in providers {
    name = "{request} {order} {number}"
    start = number * 100
    log.push(Attempt { ..paying(name, request, "primary", 0, 1000, :success), operation: name })
    for hop in 0..provider.hops {
      parent = log[log.size - 1].id
      log.push(paying("{name} hop {hop}", parent, "fallback", 0, 1000, :success))
    }

    for id in ["{name} charge", "{name} passed"][..if provider.passes_on { 2 } else { 1 }] {
      made = under(log[log.size - 1].id, "card", charge(id, start, start + 50, provider.outcome))
      log.push(Attempt { ..made, operation: "charge {order}" })
    }
  }

  log
}

test "a charge is flagged just when that request may already have charged that order" (
  providers: Providers,
) {
  var log = List<Attempt>(), expected = List<Text>()
  for client in ["ann", "bo"] {
    log.push(Attempt { ..buy, id: client, client })
    for order in ["17", "18"] {
      log.append(checkout(client, order, providers))
      for number, provider in providers {
        name = "{client} {order} {number}"
        charged = providers[..number].filter(earlier => earlier.outcome is :success | :unknown)
        if not charged.is_empty() { expected.push("{name} charge") }
        if provider.passes_on and charged.any(earlier => earlier.passes_on) {
          expected.push("{name} passed")
        }
      }
    }
  }

  found = problems(log, provider_layers)
  expect found.map(((id, _)) => id) == expected
  expect found.all(((_, problem)) => problem is :unsafe_repeat(_))
}

// Unsafe work that's passed on by more than one route.

fn problems_via_json(log: [Attempt]) -> List<(Text, Problem)> {
  problems(parse_log(log.map(attempt => logged(attempt)).join("")), payment_layers)
}

// A proxy logs c1 as transient, though k1 succeeded. So the fallback charges the card again.
const r = tried("r", 0, 900, :success)
const c1 = under("r", "pay", charge("c1", 10, 50, :transient))
const k1 = under("c1", "pay", charge("k1", 20, 40, :success))
const f = Attempt { ..tried("f", 200, 400, :success), parent: "r", layer: "api" }
const c2 = under("f", "pay", charge("c2", 210, 300, :success))
const k2 = under("c2", "pay", charge("k2", 220, 290, :success))

const passed_on_twice: List<(Text, Problem)> = [("k2", :unsafe_repeat("k1"))]

test "a charge that both routes pass on is flagged" {
  expect problems_via_json([r, c1, Attempt { ..k1, outcome: each(:success, :unknown) }, f, c2, k2])
    == passed_on_twice
}

test "it's flagged if only the passed-on attempts are marked unsafe" {
  proxies = [c1, c2].map(proxy => Attempt { ..proxy, is_safe_to_repeat: true })
  expect problems_via_json(proxies + [r, k1, f, k2]) == passed_on_twice
}

test "it isn't if the first is known to have done nothing" {
  expect problems_via_json([r, c1, Attempt { ..k1, outcome: :transient }, f, c2, k2]) == []
}

test "if the first proxy succeeded too, each attempt repeats its like" {
  expect problems_via_json([r, Attempt { ..c1, outcome: :success }, k1, f, c2, k2])
    == [("c2", :unsafe_repeat("c1")), ("k2", :unsafe_repeat("k1"))]
}

test "what a passed-on attempt says doesn't count for its parent" {
  expect problems_via_json([r, c1, k1, f, c2]) == []
}

test "an attempt only repeats one that was passed on as many times" {
  m1 = under("k1", "pay", charge("m1", 25, 35, :success))
  m2 = under("k2", "pay", charge("m2", 230, 280, :success))
  log = [r, f, c1, Attempt { ..k1, outcome: :transient }, m1, c2, k2]
  expect problems_via_json(log) == []
  expect problems_via_json(log + [m2]) == [("m2", :unsafe_repeat("m1"))]
}

// A route is a charge, and then each attempt that passes it on in turn.
data Hop { outcome: Outcome, is_safe_to_repeat: Bool }
type Route = List<Hop> where it.size <= 4
type Routes = List<Route> where it.size <= 4

// What r causes if it takes each route in turn.
fn take_routes(routes: [Route]) -> List<Attempt> {
  var log = List<Attempt>()
  for number, route in routes {
    log.push(Attempt { ..f, id: "{number}", operation: "route {number}" })
    for depth, hop in route {
      own = charge("{number}.{depth}", number * 100, number * 100 + 50, hop.outcome)
      made = under(log[log.size - 1].id, "pay", own)
      log.push(Attempt { ..made, is_safe_to_repeat: hop.is_safe_to_repeat })
    }
  }

  log
}

test "a charge is flagged just when one that was passed on as often may have been made" (
  routes: Routes,
) {
  // r is an original request, an orphan, or a circle, where passed-on work goes by its route.
  parent: Text? = each(none, "lost", "r")
  var expected = List<(Text, Problem)>()
  for number, route in routes {
    for depth in 0..route.size {
      if parent == "r" and depth > 0 { break }
      peers = routes.map(other => other.get(depth))
      first = peers.find_where(hop => hop?.outcome is some(:success | :unknown)) else continue
      if first < number and peers.any(hop => hop?.is_safe_to_repeat == false) {
        expected.push(("{number}.{depth}", :unsafe_repeat("{first}.{depth}")))
      }
    }
  }

  log = [Attempt { ..r, parent }] + take_routes(routes)
  expect problems_via_json(log) == expected
  expect problems_via_json(log.reversed()) == expected.reversed()
}
