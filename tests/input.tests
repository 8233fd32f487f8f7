// Logs and policies that an audit refuses.
import polite { Attempt, audit }
import ./helpers { lenient, tried }

fn audit_refusal(log: [Attempt], layers: [Str]) -> Text {
  _ = audit(log, layers.map(lenient)) catch e { return "{e}" }
  "accepted"
}

test "input that would need a guess is refused" {
  expect audit_refusal([tried("a", 0, 1), tried("a", 2, 3)], ["app"])
    == "two attempts have the id a"
  expect audit_refusal([tried("a", 1, 0)], ["app"]) == "attempt a ends before it starts"
  expect audit_refusal([tried("a", 0, 1)], ["api"]) == "layer app has no policy"
  expect audit_refusal([], ["app", "app"]) == "layer app has two policies"
  expect audit_refusal([tried("a", 0, 0)], ["app"]) == "accepted"
}

test "input with several faults is refused for its times, then its policies, and then its ids" {
  b = Attempt { ..tried("b", 0, 10), layer: "db" }
  log = [tried("a", 0, 10), tried("a", 110, 120), b, tried("c", 10, 0)]
  expect audit_refusal(log, ["app", "app"]) == "attempt c ends before it starts"
  expect audit_refusal(log[..3], ["app", "app"]) == "layer app has two policies"
  expect audit_refusal(log[..3], ["app"]) == "layer db has no policy"
  expect audit_refusal(log[..2], ["app"]) == "two attempts have the id a"
}
