import json
import polite { Attempt, BadLine, Budget, Policy, parse_log, parse_policies }
import ./helpers { at_ms, log_refusal, tried }

const who = `"id":"b","layer":"db","client":"api-1","operation":"charge"`
const when = `"start":"1970-01-01T00:00:01Z","end":"1970-01-01T01:00:01.5+01:00"`

fn line(rest: Str) -> Text { "\{{who},{when},{rest}}" }

const plain = Attempt {
  id: "b",
  layer: "db",
  client: "api-1",
  operation: "charge",
  start: at_ms(1000),
  end: at_ms(1500),
  outcome: :unknown,
}

test "a log has an attempt on each line, and an operation is unsafe unless it says otherwise" {
  full = `"outcome":"transient","parent":"a","is_safe_to_repeat":true,"retry_after_ms":2.5,"host":7`
  expect parse_log(line(`"outcome":"unknown","parent":null`) + "\r\n\n" + line(full) + "\n") == [
    plain,
    Attempt {
      ..plain,
      outcome: :transient,
      parent: "a",
      is_safe_to_repeat: true,
      retry_after: 2500us,
    },
  ]
}

test "a line may name its server, and null names none" {
  expect parse_log(line(`"outcome":"unknown","server":"s1"`)) == [Attempt { ..plain, server: "s1" }]
  expect parse_log(line(`"outcome":"unknown","server":null`)) == [plain]
}

test "an attempt that's written as JSON reads back" {
  attempt = Attempt { ..tried("a\nb", 5, 9, :permanent), retry_after: 1us, server: "s1" }
  expect parse_log(json.encode(attempt)) == [attempt]
}

test "a bad line is refused with its number" {
  bad = each(
    Text("not json"),
    line(`"outcome":"maybe"`),
    line(`"outcome":"permanent","outcome":"success"`),
    line(`"outcome":"success","retry_after_ms":-1`),
    line(`"outcome":"success","server":7`),
    line(`"parent":"a"`),
  )

  expect parse_log(line(`"outcome":"success"`) + "\n\n" + bad) fails BadLine { line: 3, .. }
}

test "policies have defaults, and their times are in milliseconds" {
  text = """
    [\{"layer": "app", "max_attempts": 3, "first_wait_ms": 100, "jitter": \{"added": 50}},
     \{"layer": "db", "first_wait_ms": 1000, "growth": 1.6, "max_wait_ms": 120000,
      "jitter": \{"spread": 20}, "deadline_ms": 600000}]
    """

  expect parse_policies(text) == [
    Policy { layer: "app", max_attempts: 3, first_wait: 100ms, jitter: :added(50ms) },
    Policy {
      layer: "db",
      max_attempts: none,
      first_wait: 1s,
      growth: 1.6,
      max_wait: 2m,
      jitter: :spread(20),
      deadline: 10m,
    },
  ]
}

test "a policy with a misspelled or impossible setting is refused" {
  setting = each(
    `"max_attempt":3`,
    `"max_attempts":0`,
    `"growth":0.5`,
    `"growth":1.234`,
    `"deadline_ms":-1`,
    `"hedge_after_ms":-1`,
    `"hedge_after":50`,
    `"jitter":{"spread":101}`,
  )

  expect parse_policies(`[{"layer":"app","first_wait_ms":1,` + setting + "}]") fails json.Error {
    ..,
  }
}

fn read_hedge_after(ms: Str) -> Duration? {
  parse_policies(`[{"layer":"app","first_wait_ms":1,"hedge_after_ms":` + ms + "}]")[0].hedge_after
}

test read_hedge_after {
  "50"   => 50ms
  "0"    => 0s
  "null" => none
}

fn read_budget(budget: Str) -> Budget? {
  parse_policies(`[{"layer":"app","first_wait_ms":1,"budget":` + budget + "}]")[0].budget
}

test "a policy may have a budget" {
  expect read_budget(`{"percent": 20, "window_ms": 1000}`)
    == Budget { percent: 20, min_retries: 0, window: 1s }
  expect read_budget(`{"percent": 0, "min_retries": 3, "window_ms": 0.5}`)
    == Budget { percent: 0, min_retries: 3, window: 500us }
  expect read_budget("null") is none
}

test "a budget with a missing, unknown or impossible setting is refused" {
  budget = each(
    `{"percent": 101, "window_ms": 1000}`,
    `{"percent": -1, "window_ms": 1000}`,
    `{"percent": 20.5, "window_ms": 1000}`,
    `{"percent": 20, "min_retries": -1, "window_ms": 1000}`,
    `{"percent": 20, "min_retries": 1.5, "window_ms": 1000}`,
    `{"percent": 20, "window_ms": 0}`,
    `{"window_ms": 1000}`,
    `{"percent": 20}`,
    `{"percent": 20, "window_ms": 1000, "burst": 5}`,
  )

  expect read_budget(budget) fails json.Error { .. }
}

test "a refusal says which line and field are wrong" {
  var message = ""
  _ = parse_log("\n" + line(`"outcome":"success","retry_after_ms":"soon"`)) catch e {
    message = "{e}"
  }

  expect message.starts_with("line 2: ") and message.contains("retry_after_ms")
}

fn hinted(fields: Str) -> Text { line(`"outcome":"unknown",` + fields) }

test "a hint under the wrong name is refused, with the name to use" {
  bad = hinted(each(`"retry_after": 30`, `"retry_after": "30", "retry_after_ms": null`))
  text = line(`"outcome":"success"`) + "\n" + bad
  expect parse_log(text) fails BadLine { line: 2, .. }
  expect log_refusal(text) == `line 2: "retry_after": isn't read, so use retry_after_ms`
}

test "the raw header may be kept beside the hint, or be null" {
  expect parse_log(hinted(`"retry_after": "30", "retry_after_ms": 30000`))
    == [Attempt { ..plain, retry_after: 30s }]
  expect parse_log(hinted(`"retry_after": null`)) == [plain]
}

test "a line is refused just when it would lose a hint, however that's written" {
  name = each(`"retry_after"`, `"retry_after" `, `"retry\u005Fafter"`, `"\u0072etry_after"`)
  values = each(
    "",
    "null",
    "null|null",
    "0",
    "1e999",
    "false",
    `""`,
    `"null"`,
    `"Wed, 21 Oct 2026 07:28:00 GMT"`,
    "[]",
    `{"seconds":30}`,
    "30|null",
    "null|30",
  )
    .split('|')
    .filter(value => value != "")

  right = each("", "null", "0", "30000")

  // None of these is a hint, and nor is any a reason to refuse the line.
  other = each(
    Text(`"host":7,"host":8`),
    `"headers":{"retry_after":30},"note":"retry_after"`,
    `"x_retry_after":30,"retry_after_s":30,"note":"\"retry_after\":30 \ud800"`,
    `"deep":` + "[".repeat(200) + "]".repeat(200),
  )

  var fields = values.map(value => "{name}: {value}") + [other]
  if right != "" {
    fields.insert(each(0, fields.size), `"retry_after_ms":` + right)
  }

  text = hinted(fields.join(","))
  if right.to_int() is some(ms) {
    expect parse_log(text) == [Attempt { ..plain, retry_after: ms * 1ms }]
  } else if values.all(value => value == "null") {
    expect parse_log(text) == [plain]
  } else {
    expect log_refusal(text).starts_with("line 1: ")
      and log_refusal(text).contains("retry_after_ms")
  }
}
