// Policies whose JSON has a fraction of a millisecond.
import polite { Attempt, parse_log, parse_policies }
import ./helpers { at_ms, logged, problems, tried }

fn policy(settings: Str) -> Text { `[{"layer": "app", "max_attempts": 3, ` + settings + "}]" }

fn refusal(text: Str) -> Text {
  _ = parse_policies(text) catch e { return "{e}" }
  "accepted"
}

const reason =
  "must be a whole number of microseconds, since rounding could get a fair client flagged"

test "a first wait with a fraction of a microsecond is refused" {
  text = policy(`"jitter": "full", "first_wait_ms": ` + each("7.8125", "2009.9999999999998"))
  expect refusal(text) == `"[0].first_wait_ms": ` + reason
}

fn read_first_wait(ms: Str) -> Duration {
  parse_policies(policy(`"first_wait_ms": ` + ms))[0].first_wait
}

test read_first_wait {
  "7.812" => 7812us
  "2.01"  => 2010us
  "100.0" => 100ms
}

test "a retry that waits just what was written is accepted" {
  log = [tried("a", 0, 10), Attempt { ..tried("b", 12, 20), start: at_ms(10) + 2010us }]
  expect problems(log, parse_policies(policy(`"first_wait_ms": 2.01`))) == []
}

test "a log's hint may still have a fraction of a microsecond" {
  expect parse_log(logged(tried("a", 0, 10), [`"retry_after_ms": 7.8125`]))[0].retry_after == 7812us
}
