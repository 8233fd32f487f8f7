// Unsafe work that one request reaches by more than one route.
import polite { Attempt, Outcome, Policy, Problem, audit }
import ./helpers { at_ms, charge, problems, tried, under }

fn usual(layer: Str) -> Policy {
  Policy { layer, max_attempts: 3, first_wait: 100ms, jitter: :full }
}

const policies = [usual("app"), usual("primary"), usual("fallback"), usual("card")]

fn paying(id: Str, parent: Str, layer: Str, start: Int, end: Int, outcome: Outcome) -> Attempt {
  Attempt { ..under(parent, layer, tried(id, start, end, outcome)), operation: "pay" }
}

// The primary provider times out, and the fallback charges the card again.
const r = Attempt { ..tried("r", 0, 1000, :success), operation: "buy 17" }
const p = paying("p", "r", "primary", 10, 300, :unknown)
const c1 = under("p", "card", charge("c1", 20, 290, :unknown))
const f = paying("f", "r", "fallback", 310, 600, :success)
const c2 = under("f", "card", charge("c2", 320, 590, :success))

const charged_twice: List<(Text, Problem)> = [("c2", :unsafe_repeat("c1"))]

fn safe(attempt: Attempt) -> Attempt { Attempt { ..attempt, is_safe_to_repeat: true } }

test "a fallback that charges the card again is flagged, whatever the tolerance" {
  first = Attempt { ..c1, outcome: each(:unknown, :success) }
  expect problems([r, p, first, f, c2], policies, each(0s, 1h)) == charged_twice
}

test "it's unsafe if either route says so" {
  expect problems([r, p, c1, f, safe(c2)], policies) == charged_twice
  expect problems([r, p, safe(c1), f, c2], policies) == charged_twice
}

test "it's flagged if the first charge is still running" {
  late = Attempt { ..c1, end: at_ms(400), outcome: :transient }
  expect problems([r, p, late, f, c2], policies)
    == [("c1", :outlived_caller("p", 100ms)), ("c2", :unsafe_repeat("c1"))]
}

test "it's flagged if a retry of the request takes the fallback" {
  log = [
    Attempt { ..r, end: at_ms(300), outcome: :unknown },
    Attempt { ..r, id: "again", start: at_ms(305) },
    p,
    c1,
    Attempt { ..f, parent: "again" },
    c2,
  ]

  expect problems(log, policies) == charged_twice
}

test "a repeat by both routes is flagged once" {
  expect problems([r, p, c1, f, c2, under("f", "card", charge("c3", 595, 600, :success))], policies)
    == [("c2", :unsafe_repeat("c1")), ("c3", :unsafe_repeat("c1"))]
}

test "orphans are one request if they lead to the same missing id, or the same circle" {
  expect problems([p, c1, f, c2], policies) == charged_twice
  expect problems([Attempt { ..r, parent: "r" }, p, c1, f, c2], policies) == charged_twice

  // The two routes hang from different attempts in the circle.
  circle = [Attempt { ..r, parent: "s" }, Attempt { ..r, id: "s", parent: "r", operation: "sell" }]
  expect problems(circle + [p, c1, Attempt { ..f, parent: "s" }, c2], policies) == charged_twice
}

test "orphans that lead to different ones aren't" {
  routes = [p, c1, Attempt { ..f, parent: "s" }, c2]
  circles = [Attempt { ..r, parent: "r" }, Attempt { ..r, id: "s", parent: "s" }]
  expect problems(circles[..each(0..3)] + routes, policies) == []
}

test "a fallback may follow a charge that's known to have done nothing" {
  first = Attempt { ..c1, outcome: each(:transient, :permanent), retry_after: each(none, 1h) }
  expect problems([r, p, first, f, c2], policies) == []
}

test "safe work, other work and another request's work aren't repeats" {
  expect problems([r, p, safe(c1), f, safe(c2)], policies) == []
  expect problems([r, p, c1, f, Attempt { ..c2, operation: "charge 18" }], policies) == []
  other = Attempt { ..r, id: "s", operation: "buy 18" }
  expect problems([r, other, p, c1, Attempt { ..f, parent: "s" }, c2], policies) == []
}

test "a layer's counts still go by route" {
  card = audit([r, p, c1, f, c2], policies).layers[3]
  expect card.layer == "card" and card.operations == 2 and card.attempts == 2
}

test "an attempt with its parent's layer and name is only passing the work on" {
  buy = Attempt { ..r, is_safe_to_repeat: false }
  passed = Attempt { ..buy, id: "s", parent: "r", start: at_ms(10), end: at_ms(900) }
  expect problems([buy, passed], policies) == []
}

test "work that's passed on is matched by its own route and by others" {
  log = [
    r,
    p,
    c1,
    under("c1", "card", charge("d1", 30, 100, :unknown)),
    under("c1", "card", charge("d2", 110, 200, :unknown)),
    f,
    c2,
    under("c2", "card", charge("d3", 330, 580, :success)),
  ]

  expect problems(log, policies)
    == [("d2", :unsafe_repeat("d1")), ("c2", :unsafe_repeat("c1")), ("d3", :unsafe_repeat("d1"))]
}

data Provider { hops: Hops, passes_on: Bool, outcome: Outcome }
type Hops = Int where 0 <= it <= 3
type Providers = List<Provider> where it.size <= 4

// A request tries each provider in turn. The charge is `hops` layers below that.
fn checkout(request: Str, order: Str, providers: [Provider]) -> List<Attempt> {
  var log = List<Attempt>()
  for number, provider in providers {
    name = "{request} {order} {number}"
    start = number * 100
    log.push(Attempt { ..paying(name, request, "primary", 0, 1000, :success), operation: name })
    for hop in 0..provider.hops {
      parent = log[log.size - 1].id
      log.push(paying("{name} hop {hop}", parent, "fallback", 0, 1000, :success))
    }

    for id in ["{name} charge", "{name} passed"][..if provider.passes_on { 2 } else { 1 }] {
      made = under(log[log.size - 1].id, "card", charge(id, start, start + 50, provider.outcome))
      log.push(Attempt { ..made, operation: "charge {order}" })
    }
  }

  log
}

test "a charge is flagged just when that request may already have charged that order" (
  providers: Providers,
) {
  var log = List<Attempt>(), expected = List<Text>()
  for client in ["ann", "bo"] {
    log.push(Attempt { ..r, id: client, client })
    for order in ["17", "18"] {
      log.append(checkout(client, order, providers))
      for number, provider in providers {
        name = "{client} {order} {number}"
        charged = providers[..number].filter(earlier => earlier.outcome is :success | :unknown)
        if not charged.is_empty() { expected.push("{name} charge") }
        if provider.passes_on and charged.any(earlier => earlier.passes_on) {
          expected.push("{name} passed")
        }
      }
    }
  }

  found = problems(log, policies)
  expect found.map(((id, _)) => id) == expected
  expect found.all(((_, problem)) => problem is :unsafe_repeat(_))
}
