// Reads logs and policies from JSON.
import json
import ./attempts { Attempt }
import ./policies { Policy }

// The line is counted from 1.
pub data BadLine { line: Int, error: json.Error }

BadLine is Shown {
  fn text(self) -> Text { "line {@line}: {@error}" }
}

pub fn parse_log(text: Str) -> List<Attempt> fails BadLine {
  var log = List<Attempt>()
  for index, line in text.lines() {
    if line.is_blank() { continue }
    log.push(parse_attempt(line) catch error { fail BadLine { line: index + 1, error } })
  }

  log
}

fn parse_attempt(line: Str) -> Attempt fails json.Error {
  var attempt = json.decode_strict<Attempt>(line, ignores_unknown_names: true)
  if attempt.retry_after is none and find_lost_hint(line) is some(name) {
    fail field_error(name, "isn't read, so use retry_after_ms")
  }

  if attempt.parent is none and find_lost_parent(line) is some(name) {
    fail field_error(name, "isn't read, so use parent")
  }

  if attempt.id == "" {
    fail field_error("id", "can't be empty, since nothing could name it as a parent")
  }

  // Some tracers write an empty name for none.
  if attempt.parent == "" { attempt.parent = none }
  if attempt.server == "" { attempt.server = none }
  attempt
}

// The name is always one of this module's, so a log may show it.
fn field_error(name: Str, reason: LogLine) -> json.Error {
  json.Error { path: name, reason }.with_logged_path("{name}")
}

// A lone `retry_after` is refused and not read, since its unit isn't known.
fn find_lost_hint(line: Str) -> Text? fails json.Error {
  // The quotes keep `retry_after_ms` from being a clue.
  parsed = try parse_if_suspect(line, [`"retry_after"`])
  find_field(parsed.root(), ["retry_after"], value => value.has_value())
}

const other_parent_names: List<Str> = ["parent_id", "parentId", "parent_span_id", "parentSpanId"]

// Skipping such a field would make the attempt an original request, which hides its repeats.
fn find_lost_parent(line: Str) -> Text? fails json.Error {
  parsed = try parse_if_suspect(line, other_parent_names)
  if parsed.root().get("parent") is not none { return none }  // Even a null is taken at its word.
  find_field(parsed.root(), other_parent_names, value => {
    value.has_value() and value.as_text() != ""
  })
}

// Only decoding decides whether a field may be repeated or deeply nested, as an unknown one may.
const any_fields = json.Options { allow_duplicates: true, keep_deeper_raw: true }

// Parsing every line again would double the time. So this returns none unless the line has one of
// the clues to a field's name, or an escape, which could spell that name too.
fn parse_if_suspect(line: Str, clues: [Str]) -> json.Doc? fails json.Error {
  if not clues.any(clue => line.contains(clue)) and not line.contains(`\u`) { return none }
  json.parse_with(line, any_fields)
}

// Returns the name of the first field that has one of these names, and a value that matters.
fn find_field(object: json.Node, names: [Str], matters: fn(json.Node) -> Bool) -> Text?
    fails json.Error {
  for field in object.entries() {
    if names.has(field.name) and matters(field.value) { return field.name }
  }

  none
}

// An unknown field is refused, since a misspelled limit would otherwise never be checked.
pub fn parse_policies(text: Str) -> List<Policy> fails json.Error {
  // This comes first, or a tiny window would be rounded, and then refused for being zero.
  parsed = json.parse_with(text, any_fields)
  if parsed.root().value() is :list(declared) {
    for policy in declared {
      refuse_inexact_lengths(policy)
      refuse_inexact_lengths(policy.at("jitter"))
      refuse_inexact_lengths(policy.at("budget"))
    }
  }

  json.decode_strict<List<Policy>>(text)
}

// Decoding would drop a fraction of a microsecond. Any other fault is left for it to report.
fn refuse_inexact_lengths(settings: json.Node) fails json.Error {
  :object(fields) = settings.value() else return
  for field in fields {
    if names_length(field.name) and has_partial_microsecond(field.value) {
      fail settings.at(field.name).error(
        "must be a whole number of microseconds, since rounding could get a fair client flagged"
      )
    }
  }
}

// A length of time is known by its name alone. The jitter `added` is the only one without `_ms`,
// since JSON gives it its case's name. A new one would be missed, and silently rounded, unless its
// name ends in `_ms` or is added here, and `parse_policies` looks in the object that holds it.
fn names_length(name: Str) -> Bool { name.ends_with("_ms") or name == "added" }

fn has_partial_microsecond(length: json.Node) -> Bool {
  ms = length.as_float() else return false
  if ms.abs() > 9e15 { return false }  // No Duration is this long, and it may not fit an Int.

  _ = length.decimal(Int.min_value(), Int.max_value(), places: 3) catch _ { return true }
  false
}
