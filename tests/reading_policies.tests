// Reading policies from JSON.
import json
import polite { Attempt, Budget, Policy, parse_policies }
import ./helpers { at_ms, problems, tried }

test "policies have defaults, and their times are in milliseconds" {
  text = """
    [\{"layer": "app", "max_attempts": 3, "first_wait_ms": 100, "jitter": \{"added": 50}},
     \{"layer": "db", "first_wait_ms": 1000, "growth": 1.6, "max_wait_ms": 120000,
      "jitter": \{"spread": 20}, "deadline_ms": 600000}]
    """

  expect parse_policies(text) == [
    Policy { layer: "app", max_attempts: 3, first_wait: 100ms, jitter: :added(50ms) },
    Policy {
      layer: "db",
      max_attempts: none,
      first_wait: 1s,
      growth: 1.6,
      max_wait: 2m,
      jitter: :spread(20),
      deadline: 10m,
    },
  ]
}

test "a policy with a misspelled or impossible setting is refused" {
  setting = each(
    `"max_attempt":3`,
    `"max_attempts":0`,
    `"growth":0.5`,
    `"growth":1.234`,
    `"deadline_ms":-1`,
    `"hedge_after_ms":-1`,
    `"hedge_after":50`,
    `"jitter":{"spread":101}`,
  )

  expect parse_policies(`[{"layer":"app","first_wait_ms":1,` + setting + "}]") fails json.Error {
    ..,
  }
}

fn read_hedge_after(ms: Str) -> Duration? {
  parse_policies(`[{"layer":"app","first_wait_ms":1,"hedge_after_ms":` + ms + "}]")[0].hedge_after
}

test read_hedge_after {
  "50"   => 50ms
  "0"    => 0s
  "null" => none
}

fn read_budget(budget: Str) -> Budget? {
  parse_policies(`[{"layer":"app","first_wait_ms":1,"budget":` + budget + "}]")[0].budget
}

test "a policy may have a budget" {
  expect read_budget(`{"percent": 20, "window_ms": 1000}`)
    == Budget { percent: 20, min_retries: 0, window: 1s }
  expect read_budget(`{"percent": 0, "min_retries": 3, "window_ms": 0.5}`)
    == Budget { percent: 0, min_retries: 3, window: 500us }
  expect read_budget("null") is none
}

test "a budget with a missing, unknown or impossible setting is refused" {
  budget = each(
    `{"percent": 101, "window_ms": 1000}`,
    `{"percent": -1, "window_ms": 1000}`,
    `{"percent": 20.5, "window_ms": 1000}`,
    `{"percent": 20, "min_retries": -1, "window_ms": 1000}`,
    `{"percent": 20, "min_retries": 1.5, "window_ms": 1000}`,
    `{"percent": 20, "window_ms": 0}`,
    `{"window_ms": 1000}`,
    `{"percent": 20}`,
    `{"percent": 20, "window_ms": 1000, "burst": 5}`,
  )

  expect read_budget(budget) fails json.Error { .. }
}

// Lengths of time that have a fraction of a millisecond.

fn app_json(settings: Str) -> Text { `[{"layer": "app", "max_attempts": 3, ` + settings + "}]" }

fn policy_refusal(text: Str) -> Text {
  _ = parse_policies(text) catch e { return "{e}" }
  "accepted"
}

const inexact =
  "must be a whole number of microseconds, since rounding could get a fair client flagged"

test "a first wait with a fraction of a microsecond is refused" {
  text = app_json(`"jitter": "full", "first_wait_ms": ` + each("7.8125", "2009.9999999999998"))
  expect policy_refusal(text) == `"[0].first_wait_ms": ` + inexact
}

test "that's reported ahead of any other fault, even in an earlier policy" {
  text = """
    [\{"layer": "app", "max_attempts": 0, "first_wait_ms": 100},
     \{"layer": "db", "max_attempts": 3, "first_wait_ms": 7.8125}]
    """

  expect policy_refusal(text) == `"[1].first_wait_ms": ` + inexact
  expect policy_refusal(text.replace("7.8125", "100")).starts_with(`"[0].max_attempts": `)
}

fn read_first_wait(ms: Str) -> Duration {
  parse_policies(app_json(`"first_wait_ms": ` + ms))[0].first_wait
}

test read_first_wait {
  "7.812" => 7812us
  "2.01"  => 2010us
  "100.0" => 100ms
}

test "a retry that waits just what was written is accepted" {
  log = [tried("a", 0, 10), Attempt { ..tried("b", 12, 20), start: at_ms(10) + 2010us }]
  expect problems(log, parse_policies(app_json(`"first_wait_ms": 2.01`))) == []
}

const length_paths: List<Text> = [
  "first_wait_ms",
  "max_wait_ms",
  "jitter.added",
  "deadline_ms",
  "budget.window_ms",
  "hedge_after_ms",
]

// It has every setting, and the lengths of time are in the order of their paths.
fn with_lengths(lengths: [Duration]) -> Policy {
  Policy {
    layer: "app",
    max_attempts: Int.max_value(),
    first_wait: lengths[0],
    growth: 1.25,
    max_wait: lengths[1],
    jitter: :added(lengths[2]),
    deadline: lengths[3],
    budget: Budget { percent: 20, min_retries: 1, window: lengths[4] },
    hedge_after: lengths[5],
  }
}

// Two policies, of which the second has this length of time at `path`.
fn policies_with(path: Str, length: Duration) -> List<Policy> {
  lengths = length_paths.map(other => if other == path { length } else { 1s })
  [with_lengths(lengths.map(_ => 1s)), with_lengths(lengths)]
}

fn json_with(path: Str, ms: Str) -> Text {
  json.encode(policies_with(path, 4242ms)).replace("4242", ms)
}

test "every length of time may have three decimal places, and no more" {
  path = each(length_paths)
  expect parse_policies(json_with(path, "1000.001")) == policies_with(path, 1_000_001us)
  ms = each("1000.0005", "0.0005", "-0.0005", "1e-400", "1152921504606846.9755")
  expect policy_refusal(json_with(path, ms)) == "\"[1].{path}\": {inexact}"
}

test "a length of time that's wrong in another way is refused for that" {
  message =
    policy_refusal(json_with(each(length_paths), each("-1", "2e15", "1e30", "1e400", `"1.0005"`)))
  expect message.starts_with(`"[1].`) and not message.contains(inexact)
}

test "a length of time that's given twice is refused for that" {
  expect policy_refusal(app_json(`"first_wait_ms": 1, "first_wait_ms": 2`))
    == `"[0].first_wait_ms": appears twice`
}

type Micros = Int where 1 <= it <= 1 << 60
type Zeros = Int where 0 <= it <= 30

test "a length of time is read just as it's written, or else refused" (
  micros: Micros,
  zeros: Zeros,
) {
  path = each(length_paths)
  last_digit = each(0, 1, 9)
  rest = "0".repeat(zeros) + "{last_digit}"
  ms = each(
    "{micros / 1000}.{(micros % 1000).zero_pad(3)}{rest}",
    "{micros}.{rest}e-3",
    "0.{micros}{rest}E{"{micros}".size - 3}",
  )

  if last_digit == 0 {
    expect parse_policies(json_with(path, ms)) == policies_with(path, micros * 1us)
  } else {
    expect policy_refusal(json_with(path, ms)) == "\"[1].{path}\": {inexact}"
  }
}
