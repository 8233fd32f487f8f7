// Logs that give a parent under another name.
import polite { Attempt, parse_log }
import ./helpers { logged, payment_layers, problems, refusal, tried }

const other_names: List<Text> = ["parent_id", "parentId", "parent_span_id", "parentSpanId"]

fn charge(id: Str, client: Str, start: Int, end: Int) -> Attempt {
  Attempt {
    ..tried(id, start, end, :success),
    layer: "pay",
    client,
    operation: "charge",
    is_safe_to_repeat: false,
  }
}

fn double_charge(parent_field: Str) -> Text {
  logged(tried("a", 0, 50, :unknown))
    + logged(tried("b", 150, 200, :success))
    + logged(charge("c1", "s1", 10, 40), ["\"{parent_field}\": \"a\""])
    + logged(charge("c2", "s2", 160, 190), ["\"{parent_field}\": \"b\""])
}

test "a double charge is flagged, or else its log is refused with the name to use" {
  expect problems(parse_log(double_charge("parent")), payment_layers)
    == [("c2", :unsafe_repeat("c1"))]
  name = each(other_names)
  expect refusal(double_charge(name)) == "line 3: \"{name}\": isn't read, so use parent"
}

const a = tried("a", 0, 10)

test "a parent's id needn't be text to be refused" {
  expect refusal(logged(a, [`"parent_id": 17`])) == `line 1: "parent_id": isn't read, so use parent`
}

test "a field that names no parent is skipped" {
  field =
    each(`"parent_id": null`, `"parent_id": ""`, `"parent_pid": 17`, `"tags": {"parent_id": "x"}`)
  expect parse_log(logged(a, [field])) == [a]
}

test "a line that has `parent` is taken at its word" {
  expect parse_log(logged(a, [`"parent_id": "x"`, `"parent": null`])) == [a]
  expect parse_log(logged(a, [`"parent_id": "x"`, `"parent": "p"`]))
    == [Attempt { ..a, parent: "p" }]
}
