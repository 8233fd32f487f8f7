import polite { Attempt, Policy, Span, WaitRange }
import ./helpers { asking, problems, tried, under }

const app = Policy { layer: "app", max_attempts: 3, first_wait: 100ms, jitter: :equal }

fn hint_then_wait(hint: Span, wait: Int) -> List<Attempt> {
  [asking(hint, tried("a", 0, 10)), tried("b", 10 + wait, 20 + wait)]
}

test "a retry before the hint runs out is flagged, even inside the random range" {
  expect problems(hint_then_wait(1s, 80), [app]) == [("b", :ignored_hint("a", 920ms))]
  expect problems(hint_then_wait(1s, 999), [app]) == [("b", :ignored_hint("a", 1ms))]
  expect problems(hint_then_wait(1s, 999), [app], 1ms) == []
}

test "a client may wait out the hint, and add its own wait to that" {
  expect problems(hint_then_wait(1s, each(1000, 1050, 1100)), [app]) == []
  expect problems(hint_then_wait(1s, 1101), [app])
    == [("b", :wait_too_long(1101ms, WaitRange { shortest: 50ms, longest: 1100ms }))]
}

test "a short hint doesn't excuse a wait below the policy's range" {
  expect problems(hint_then_wait(5ms, 5), [app])
    == [("b", :wait_too_short(5ms, WaitRange { shortest: 50ms, longest: 105ms }))]
}

test "a hint that has run out doesn't stretch later waits" {
  expect problems(hint_then_wait(1s, 1000) + [tried("c", 1221, 1230)], [app])
    == [("c", :wait_too_long(201ms, WaitRange { shortest: 100ms, longest: 200ms }))]
}

test "a later, shorter hint doesn't cancel a long one" {
  log = [asking(1s, tried("a", 0, 10)), asking(1ms, tried("b", 20, 30)), tried("c", 110, 120)]
  expect problems(log) == [("b", :ignored_hint("a", 990ms)), ("c", :ignored_hint("a", 900ms))]
}

test "a hint only binds once it has arrived" {
  log = [asking(1s, tried("a", 0, 50)), asking(9ms, tried("b", 10, 20)), tried("c", 25, 30)]
  expect problems(log).filter(((_, problem)) => problem is :ignored_hint(_, _))
    == [("c", :ignored_hint("b", 4ms))]
}

test "of two attempts at one instant, the first in the log came first" {
  (plain, hinted) = (tried("a", 5, 5), asking(15ms, tried("b", 5, 5)))
  expect problems([plain, hinted]) == []
  expect problems([hinted, plain]) == [("a", :ignored_hint("b", 15ms))]
}

test "a hint still holds when the caller retries" {
  expect problems([
    tried("a1", 0, 10),
    under("a1", "db", asking(1s, tried("d1", 1, 9))),
    tried("a2", 20, 30),
    under("a2", "db", tried("d2", 21, 29)),
  ]) == [("d2", :ignored_hint("d1", 988ms))]
}

test "it does so even when the parents loop" {
  expect problems([
    under("a1", "app", tried("a1", 0, 10)),
    under("a1", "db", asking(1s, tried("d1", 1, 9))),
    under("a1", "app", tried("a2", 20, 30)),
    under("a2", "db", tried("d2", 21, 29)),
  ])
    == [
      ("a2", :outlived_caller("a1", 20ms)),
      ("d2", :ignored_hint("d1", 988ms)),
      ("d2", :outlived_caller("a1", 19ms)),
    ]
}

test "a hint that outlasts the calendar is still exact" {
  forever = (1 << 60) * 1us
  expect problems(hint_then_wait(forever, 80), [app]) == [("b", :ignored_hint("a", forever - 80ms))]
}
