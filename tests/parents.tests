// Logs that give a parent under another name.
import polite { Attempt, parse_log }
import ./helpers { by, charge, logged, payment_layers, problems, log_refusal, tried }

const other_names: List<Text> = ["parent_id", "parentId", "parent_span_id", "parentSpanId"]

fn double_charge(parent_field: Str) -> Text {
  c1 = Attempt { ..by("s1", charge("c1", 10, 40, :success)), layer: "pay" }
  c2 = Attempt { ..by("s2", charge("c2", 160, 190, :success)), layer: "pay" }
  logged(tried("a", 0, 50, :unknown))
    + logged(tried("b", 150, 200, :success))
    + logged(c1, ["\"{parent_field}\": \"a\""])
    + logged(c2, ["\"{parent_field}\": \"b\""])
}

test "a double charge is flagged, or else its log is refused with the name to use" {
  expect problems(parse_log(double_charge("parent")), payment_layers)
    == [("c2", :unsafe_repeat("c1"))]
  name = each(other_names)
  expect log_refusal(double_charge(name)) == "line 3: \"{name}\": isn't read, so use parent"
}

const a = tried("a", 0, 10)

test "a parent's id needn't be text to be refused" {
  expect log_refusal(logged(a, [`"parent_id": 17`]))
    == `line 1: "parent_id": isn't read, so use parent`
}

test "a field that names no parent is skipped" {
  field =
    each(`"parent_id": null`, `"parent_id": ""`, `"parent_pid": 17`, `"tags": {"parent_id": "x"}`)
  expect parse_log(logged(a, [field])) == [a]
}

test "a line that has `parent` is taken at its word" {
  expect parse_log(logged(a, [`"parent_id": "x"`, `"parent": null`])) == [a]
  expect parse_log(logged(a, [`"parent_id": "x"`, `"parent": "p"`]))
    == [Attempt { ..a, parent: "p" }]
}

fn escaped(name: Str, at: Size) -> Text {
  name[..at] + `\u` + Int(name[at]).hex(4) + name[at + 1..]
}

test "a line is refused just when it would lose a parent, however that's written" {
  name = each(other_names)
  spelling = each(name, escaped(name, 0), escaped(name, 6))
  values = each(
    "",
    "null",
    `""`,
    `null|""`,
    `"x"`,
    `" "`,
    `"null"`,
    `"\ud800"`,
    "0",
    "1e999",
    "false",
    "[]",
    `{}`,
    `"x"|null`,
    `""|"x"`,
  )
    .split('|')
    .filter(value => value != "")

  // None of these is a parent, and nor is any a reason to refuse the line.
  other = each(
    Text(`"host":7,"host":8`),
    `"tags":{"parent":"x","parent_id":"x"},"note":"parent"`,
    `"parent_pid":1,"ParentId":"x","note":"\"parentId\":1 \ud800"`,
    `"deep":` + "[".repeat(200) + "]".repeat(200),
  )

  attempt = Attempt { ..a, retry_after: each(none, 1s) }
  fields = values.map(value => "\"{spelling}\" : {value}") + [other]
  if values.all(value => value is "null" | `""`) {
    expect parse_log(logged(attempt, fields)) == [attempt]
  } else {
    expect log_refusal(logged(attempt, fields)) == "line 1: \"{name}\": isn't read, so use parent"
  }

  expect parse_log(logged(attempt, fields + [`"p\u0061rent":null`])) == [attempt]
  child = Attempt { ..attempt, parent: "p" }
  expect parse_log(logged(child, fields)) == [child]
}
