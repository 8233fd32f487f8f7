import polite { Attempt, Budget, Policy, Problem, Verdict, audit, wait_range }
import ./helpers { asking, problems, tried, under }

const app = Policy { layer: "app", max_attempts: 3, first_wait: 100ms, hedge_after: 50ms }
const no_retries = Budget { percent: 0, window: 1s }

// The hedge answers first, and the client cancels the attempt before it.
fn overtaken(start: Int) -> List<Attempt> {
  [tried("a", 0, 80, :unknown), tried("b", start, 80, :success)]
}

fn too_soon(id: Str, delay: Duration) -> (Text, Problem) { (id, :hedged_too_soon(delay, 50ms)) }

fn too_short(id: Str, waited: Duration, retry: Int) -> (Text, Problem) {
  (id, :wait_too_short(waited, wait_range(app, retry)))
}

test "a hedge that's on time is polite, and counts as a retry" {
  report = audit(overtaken(each(50, 79)), [app])
  expect report.violations == []
  expect report.clients
    == [Verdict { layer: "app", client: "ann", attempts: 2, retries: 1, flagged: 0 }]
  expect report.clients[0].is_polite()
}

test "without hedge_after, it's a wait that's too short" {
  expect problems(overtaken(50), [Policy { ..app, hedge_after: none }])
    == [too_short("b", -30ms, 1)]
}

test "a hedge that's too soon is flagged, allowing for the tolerance" {
  log = [tried("a", 0, 80), tried("b", 49, 200)]
  expect problems(log, [app]) == [too_soon("b", 49ms)]
  expect problems(log, [app], 1ms) == []
}

test "a retry isn't a hedge once the previous attempt has ended" {
  expect problems([tried("a", 0, 80), tried("b", 80, 200)], [app]) == [too_short("b", 0s, 1)]
  expect problems([tried("a", 0, 80), tried("b", 180, 200)], [app]) == []
}

test "hedges count toward the limit on attempts" {
  log = [tried("a", 0, 300), tried("b", 50, 300), tried("c", 100, 300), tried("d", 150, 300)]
  expect problems(log[..3], [app]) == []
  expect problems(log, [app]) == [("d", :too_many_attempts(4, 3))]
}

test "a delay runs from the previous attempt's start, whether or not an earlier one has ended" {
  log = [tried("a", 0, each(300, 99)), tried("b", 50, 300), tried("c", 99, 300)]
  expect problems(log, [app]) == [too_soon("c", 49ms)]
}

test "the wait after a hedge has grown, whether or not an earlier attempt is running" {
  (a, b) = (tried("a", 0, each(80, 500)), tried("b", 50, 90))
  expect problems([a, b, tried("c", 290, 290)], [app]) == []
  expect problems([a, b, tried("c", 190, 190)], [app]) == [too_short("c", 100ms, 2)]
}

test "a hedge counts toward the budget" {
  expect problems(overtaken(50), [Policy { ..app, budget: no_retries }])
    == [("b", :over_budget(1, 0))]
}

test "an overlap that the tolerance excuses as a wait is still excused" {
  jittered = Policy { ..app, jitter: :full }
  expect problems([tried("a", 0, 10), tried("b", 5, 20)], [jittered], 5ms) == []
  expect problems([tried("a", 0, 10), tried("b", 4, 20)], [jittered], 5ms) == [too_soon("b", 4ms)]
}

test "attempts may only start together if hedge_after is 0" {
  log = [tried("a", 0, 80), tried("b", 0, 80)]
  expect problems(log, [app]) == [too_soon("b", 0s)]
  expect problems(log, [Policy { ..app, hedge_after: 0s }]) == []
}

test "of two attempts that start together, one that takes no time comes first and isn't hedged" {
  expect problems([tried("a", 0, 80), tried("b", 0, 0)], [Policy { ..app, hedge_after: 0s }])
    == [too_short("a", 0s, 1)]
}

test "hedging too soon takes the wait's place among an attempt's violations" {
  strict = Policy { ..app, max_attempts: 1, deadline: 79ms, budget: no_retries }
  expect problems([tried("a", 0, 79), tried("b", 49, 80)], [strict]) == [
    ("b", :too_many_attempts(2, 1)),
    too_soon("b", 49ms),
    ("b", :past_deadline(1ms)),
    ("b", :over_budget(1, 0)),
  ]
}

test "being on time doesn't excuse an unsafe repeat, a permanent error or a hint" {
  unsafe = overtaken(50).map(attempt => Attempt { ..attempt, is_safe_to_repeat: false })
  expect problems(unsafe, [app]) == [("b", :unsafe_repeat("a"))]

  failed = asking(30ms, tried("a", 0, 80, :permanent))
  expect problems([failed, tried("b", 50, 300), tried("c", 100, 300)], [app])
    == [("c", :after_permanent_error("a")), ("c", :ignored_hint("a", 10ms))]
}

test "work has to stop when its caller is canceled for a hedge" {
  log = overtaken(50) + [under("a", "db", tried("d", 1, 90))]
  expect problems(log, [app, Policy { ..app, layer: "db" }]) == [("d", :outlived_caller("a", 10ms))]
}
