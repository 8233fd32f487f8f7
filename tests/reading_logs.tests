// Reading a log from JSON Lines.
import json
import polite { Attempt, BadLine, audit, parse_log }
import ./helpers {
  asking, at_ms, by, charge, logged, payment_layers, problems, three_tries, to, tried,
}

const who = `"id":"b","layer":"db","client":"api-1","operation":"charge"`
const when = `"start":"1970-01-01T00:00:01Z","end":"1970-01-01T01:00:01.5+01:00"`

fn line(rest: Str) -> Text { "\{{who},{when},{rest}}" }

fn log_refusal(log: Str) -> Text {
  _ = parse_log(log) catch e { return "{e}" }
  "accepted"
}

const plain = Attempt {
  id: "b",
  layer: "db",
  client: "api-1",
  operation: "charge",
  start: at_ms(1000),
  end: at_ms(1500),
  outcome: :unknown,
}

test "a log has an attempt on each line, and an operation is unsafe unless it says otherwise" {
  full = `"outcome":"transient","parent":"a","is_safe_to_repeat":true,"retry_after_ms":2.5,"host":7`
  expect parse_log(line(`"outcome":"unknown","parent":null`) + "\r\n\n" + line(full) + "\n") == [
    plain,
    Attempt {
      ..plain,
      outcome: :transient,
      parent: "a",
      is_safe_to_repeat: true,
      retry_after: 2500us,
    },
  ]
}

test "a line may name its server, and null names none" {
  expect parse_log(line(`"outcome":"unknown","server":"s1"`)) == [Attempt { ..plain, server: "s1" }]
  expect parse_log(line(`"outcome":"unknown","server":null`)) == [plain]
}

test "an attempt that's written as JSON reads back" {
  attempt = Attempt { ..tried("a\nb", 5, 9, :permanent), retry_after: 1us, server: "s1" }
  expect parse_log(json.encode(attempt)) == [attempt]
}

test "a bad line is refused with its number" {
  bad = each(
    Text("not json"),
    line(`"outcome":"maybe"`),
    line(`"outcome":"permanent","outcome":"success"`),
    line(`"outcome":"success","retry_after_ms":-1`),
    line(`"outcome":"success","server":7`),
    line(`"parent":"a"`),
  )

  expect parse_log(line(`"outcome":"success"`) + "\n\n" + bad) fails BadLine { line: 3, .. }
}

test "a refusal says which line and field are wrong" {
  var message = ""
  _ = parse_log("\n" + line(`"outcome":"success","retry_after_ms":"soon"`)) catch e {
    message = "{e}"
  }

  expect message.starts_with("line 2: ") and message.contains("retry_after_ms")
}

test "a line with several faults is refused for a bad value, its hint, its parent and then its id" {
  nameless = tried("", 0, 10)
  fields: List<Text> = [`"parentId": "x"`, `"parent_id": "x"`, `"retry_after": 30`]
  undecided = logged(nameless, fields).replace(`"transient"`, `"maybe"`)
  expect log_refusal(undecided).starts_with(`line 1: "outcome": `)
  expect log_refusal(logged(nameless, fields)).starts_with(`line 1: "retry_after": `)
  expect log_refusal(logged(nameless, fields[..2])).starts_with(`line 1: "parentId": `)
  expect log_refusal(logged(nameless)).starts_with(`line 1: "id": `)
}

test "a log's hint may still have a fraction of a microsecond" {
  expect parse_log(logged(tried("a", 0, 10), [`"retry_after_ms": 7.8125`]))[0].retry_after == 7812us
}

// Hints under another name.

fn hinted(fields: Str) -> Text { line(`"outcome":"unknown",` + fields) }

test "a hint under the wrong name is refused, with the name to use" {
  bad = hinted(each(`"retry_after": 30`, `"retry_after": "30", "retry_after_ms": null`))
  text = line(`"outcome":"success"`) + "\n" + bad
  expect parse_log(text) fails BadLine { line: 2, .. }
  expect log_refusal(text) == `line 2: "retry_after": isn't read, so use retry_after_ms`
}

test "the raw header may be kept beside the hint, or be null" {
  expect parse_log(hinted(`"retry_after": "30", "retry_after_ms": 30000`))
    == [Attempt { ..plain, retry_after: 30s }]
  expect parse_log(hinted(`"retry_after": null`)) == [plain]
}

test "a line is refused just when it would lose a hint, however that's written" {
  name = each(`"retry_after"`, `"retry_after" `, `"retry\u005Fafter"`, `"\u0072etry_after"`)
  values = each(
    "",
    "null",
    "null|null",
    "0",
    "1e999",
    "false",
    `""`,
    `"null"`,
    `"Wed, 21 Oct 2026 07:28:00 GMT"`,
    "[]",
    `{"seconds":30}`,
    "30|null",
    "null|30",
  )
    .split('|')
    .filter(value => value != "")

  right = each("", "null", "0", "30000")

  // None of these is a hint, and nor is any a reason to refuse the line.
  other = each(
    Text(`"host":7,"host":8`),
    `"headers":{"retry_after":30},"note":"retry_after"`,
    `"x_retry_after":30,"retry_after_s":30,"note":"\"retry_after\":30 \ud800"`,
    `"deep":` + "[".repeat(200) + "]".repeat(200),
  )

  var fields = values.map(value => "{name}: {value}") + [other]
  if right != "" {
    fields.insert(each(0, fields.size), `"retry_after_ms":` + right)
  }

  text = hinted(fields.join(","))
  if right.to_int() is some(ms) {
    expect parse_log(text) == [Attempt { ..plain, retry_after: ms * 1ms }]
  } else if values.all(value => value == "null") {
    expect parse_log(text) == [plain]
  } else {
    expect log_refusal(text).starts_with("line 1: ")
      and log_refusal(text).contains("retry_after_ms")
  }
}

// Parents under another name.

const other_names: List<Text> = ["parent_id", "parentId", "parent_span_id", "parentSpanId"]

fn double_charge(parent_field: Str) -> Text {
  c1 = Attempt { ..by("s1", charge("c1", 10, 40, :success)), layer: "pay" }
  c2 = Attempt { ..by("s2", charge("c2", 160, 190, :success)), layer: "pay" }
  logged(tried("a", 0, 50, :unknown))
    + logged(tried("b", 150, 200, :success))
    + logged(c1, ["\"{parent_field}\": \"a\""])
    + logged(c2, ["\"{parent_field}\": \"b\""])
}

test "a double charge is flagged, or else its log is refused with the name to use" {
  expect problems(parse_log(double_charge("parent")), payment_layers)
    == [("c2", :unsafe_repeat("c1"))]
  name = each(other_names)
  expect log_refusal(double_charge(name)) == "line 3: \"{name}\": isn't read, so use parent"
}

const a = tried("a", 0, 10)

test "a parent's id needn't be text to be refused" {
  expect log_refusal(logged(a, [`"parent_id": 17`]))
    == `line 1: "parent_id": isn't read, so use parent`
}

test "a field that names no parent is skipped" {
  field =
    each(`"parent_id": null`, `"parent_id": ""`, `"parent_pid": 17`, `"tags": {"parent_id": "x"}`)
  expect parse_log(logged(a, [field])) == [a]
}

test "a line that has `parent` is taken at its word" {
  expect parse_log(logged(a, [`"parent_id": "x"`, `"parent": null`])) == [a]
  expect parse_log(logged(a, [`"parent_id": "x"`, `"parent": "p"`]))
    == [Attempt { ..a, parent: "p" }]
}

fn escaped(name: Str, at: Size) -> Text {
  name[..at] + `\u` + Int(name[at]).hex(4) + name[at + 1..]
}

test "a line is refused just when it would lose a parent, however that's written" {
  name = each(other_names)
  spelling = each(name, escaped(name, 0), escaped(name, 6))
  values = each(
    "",
    "null",
    `""`,
    `null|""`,
    `"x"`,
    `" "`,
    `"null"`,
    `"\ud800"`,
    "0",
    "1e999",
    "false",
    "[]",
    `{}`,
    `"x"|null`,
    `""|"x"`,
  )
    .split('|')
    .filter(value => value != "")

  // None of these is a parent, and nor is any a reason to refuse the line.
  other = each(
    Text(`"host":7,"host":8`),
    `"tags":{"parent":"x","parent_id":"x"},"note":"parent"`,
    `"parent_pid":1,"ParentId":"x","note":"\"parentId\":1 \ud800"`,
    `"deep":` + "[".repeat(200) + "]".repeat(200),
  )

  attempt = Attempt { ..a, retry_after: each(none, 1s) }
  fields = values.map(value => "\"{spelling}\" : {value}") + [other]
  if values.all(value => value is "null" | `""`) {
    expect parse_log(logged(attempt, fields)) == [attempt]
  } else {
    expect log_refusal(logged(attempt, fields)) == "line 1: \"{name}\": isn't read, so use parent"
  }

  expect parse_log(logged(attempt, fields + [`"p\u0061rent":null`])) == [attempt]
  child = Attempt { ..attempt, parent: "p" }
  expect parse_log(logged(child, fields)) == [child]
}

// Empty names, which some tracers write for none.

test "requests with an empty parent are original ones" {
  bought = [tried("a", 0, 10, :success), by("bob", tried("b", 20, 30, :success))]
  text =
    bought.map(made => logged(Attempt { ..made, parent: "", is_safe_to_repeat: false })).join("")
  report = audit(parse_log(text), three_tries)
  expect report.violations == [] and report.orphans == [] and report.requests.size == 2
}

test "an empty parent is taken at its word, even beside one under another name" {
  first = tried("a", 0, 10)
  expect parse_log(logged(first, [`"parent_id": "x"`, `"parent": ""`])) == [first]
}

test "a line with an empty id is refused" {
  expect log_refusal(logged(tried("a", 0, 10)) + logged(tried("", 110, 120)))
    == `line 2: "id": can't be empty, since nothing could name it as a parent`
}

const asker = asking(30s, tried("a", 0, 10))
const retry = to("", tried("b", 110, 120))

test "a retry with an empty server isn't failing over" {
  expect problems(parse_log(logged(to("db", asker)) + logged(retry)), three_tries)
    == [("b", :ignored_hint("a", 29_900ms))]
}

test "a hint from an empty server doesn't bind other work" {
  text = logged(to("", asker)) + logged(Attempt { ..retry, operation: "other" })
  expect problems(parse_log(text), three_tries) == []
}

test "an attempt that isn't read from JSON may have an empty id or parent" {
  child = Attempt { ..asker, parent: "", layer: "db" }
  expect audit([child], three_tries).orphans.map(orphan => orphan.reason) == [:missing_ancestor("")]
  expect audit([tried("", 0, 10), child], three_tries).requests.values() == [["", "a"]]
}

test "each name is read as it's written, except an empty id, parent or server" (drawn: Text) {
  names: List<Text> = ["", " ", drawn]
  (id, parent, server, other) = (each(names), each(names), each(names), each(names))
  written = Attempt { ..asker, id, parent, server, layer: other, client: other, operation: other }
  if id == "" {
    expect log_refusal(logged(written)).starts_with(`line 1: "id": `)
    return
  }

  found = parse_log(logged(written))[0]
  expect found.parent != "" and found.server != ""
  expect Attempt { ..found, parent: found.parent else "", server: found.server else "" } == written
}
