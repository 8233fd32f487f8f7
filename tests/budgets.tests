import polite { Attempt, Budget, Percent, Policy, Problem, RetryCount, Verdict, audit, worst_case }
import ./helpers { asking, by, problems, sent, three_tries, to }

fn budgeted(percent: Percent, min_retries: RetryCount = 0, layer: Str = "app") -> List<Policy> {
  budget = Budget { percent, min_retries, window: 1s }
  three_tries.map(policy => if policy.layer == layer {
    Policy { ..policy, budget }
  } else {
    policy
  })
}

// A call that's retried once, 100 ms later.
fn twice(number: Int, start: Int) -> List<Attempt> {
  [
    sent("first {number}", "get {number}", start),
    sent("retry {number}", "get {number}", start + 100),
  ]
}

fn calls(count: Size) -> List<Attempt> {
  List.filled_by(count, n => n).flat_map(n => twice(n + 1, n))
}

fn over(number: Int, used: Int, allowed: Int) -> (Text, Problem) {
  ("retry {number}", :over_budget(used, allowed))
}

test "each retry past the budget is flagged, whatever its server or the tolerance" {
  server = each("s1", "s2")
  log = calls(10).map(made => if made.id.starts_with("retry") { to(server, made) } else { made })
  expect problems(log, budgeted(20, 1), each(0s, 1h))
    == List.filled_by(7, n => over(n + 4, n + 4, 3))
}

test "the percent is rounded down" {
  expect problems(calls(9), budgeted(20, 1)) == List.filled_by(7, n => over(n + 3, n + 3, 2))
}

test "a budget counts toward the verdict, and doesn't lower the worst case" {
  report = audit(calls(10), budgeted(20, 1))
  expect report.layers[0].worst_case == :at_most(3) and worst_case(budgeted(0)) == :at_most(9)
  expect report.clients
    == [Verdict { layer: "app", client: "ann", attempts: 20, retries: 10, flagged: 7 }]
  expect not report.clients[0].is_polite()
}

test "a retry stops counting after exactly one window" {
  expect problems(twice(1, 0) + twice(2, 1000), budgeted(0, 1)) == []
  expect problems(twice(1, 0) + twice(2, 999), budgeted(0, 1)) == [over(2, 2, 1)]
}

test "so does a first attempt" {
  expect problems([sent("a", "get 1", 1)] + twice(2, 900), budgeted(50)) == []
  expect problems([sent("a", "get 1", 0)] + twice(2, 900), budgeted(50)) == [over(2, 1, 0)]
}

test "each client has its own budget" {
  expect problems(twice(1, 0) + twice(2, 999).map(made => by("bob", made)), budgeted(0, 1)) == []
}

test "a retry that was over budget still uses it" {
  expect problems(twice(1, 0) + twice(2, 999) + twice(3, 1500), budgeted(0, 1))
    == [over(2, 2, 1), over(3, 2, 1)]
}

test "a first attempt at the same instant counts, even if it's later in the order" {
  expect problems(twice(1, 0) + [sent("b", "get 2", 100, 150)], budgeted(50)) == []
  expect problems(twice(1, 0) + [sent("b", "get 2", 101, 150)], budgeted(50)) == [over(1, 1, 0)]
}

test "retries at the same instant use the budget in the usual order" {
  expect problems(twice(2, 0) + twice(1, 0), budgeted(50)) == [over(1, 2, 1)]
  slow: List<Attempt> = [sent("first 2", "get 2", 0), sent("retry 2", "get 2", 100, 101)]
  expect problems(slow + twice(1, 0), budgeted(50)) == [over(2, 2, 1)]
}

test "work that's redone because its caller retried isn't a retry" {
  log = [
    sent("a1", "get 1", 0, 10),
    Attempt { ..sent("d1", "read", 5), layer: "db", parent: "a1" },
    sent("a2", "get 1", 110, 120),
    Attempt { ..sent("d2", "read", 115), layer: "db", parent: "a2" },
  ]

  expect problems(log, budgeted(0, layer: "db")) == []
}

test "orphans earn and use a budget too" {
  expect problems(calls(2).map(made => Attempt { ..made, parent: "lost" }), budgeted(50))
    == [over(2, 2, 1)]
}

test "being over budget comes after an attempt's other problems" {
  first = Attempt { ..asking(1s, sent("d1", "put", 0)), outcome: :permanent }
  running = Attempt { ..sent("d2", "put", 0, 5), outcome: :unknown, is_safe_to_repeat: false }
  call = [first, running, sent("d3", "put", 20)].map(made => Attempt {
    ..made,
    layer: "db",
    parent: "a",
  })

  policies =
    budgeted(0, layer: "db").map(policy => Policy { ..policy, max_attempts: 2, deadline: 10ms })
  last = problems(call + [sent("a", "get 1", 0, 10)], policies).filter(((id, _)) => id == "d3")
  expect last.size == 8 and last[7] == ("d3", :over_budget(2, 0))
}
