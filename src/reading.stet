// Reads logs and policies from JSON.
import json
import ./attempts { Attempt }
import ./policies { Policy }

// The line is counted from 1.
pub data BadLine { line: Int, error: json.Error }

BadLine is Shown {
  fn text(self) -> Text { "line {@line}: {@error}" }
}

pub fn parse_log(text: Str) -> List<Attempt> fails BadLine {
  var log = List<Attempt>()
  for index, line in text.lines() {
    if line.is_blank() { continue }
    log.push(parse_attempt(line) catch error { fail BadLine { line: index + 1, error } })
  }

  log
}

// A lone `retry_after` is refused and not read, since its unit isn't known.
fn parse_attempt(line: Str) -> Attempt fails json.Error {
  var attempt = json.decode_strict<Attempt>(line, ignores_unknown_names: true)
  if attempt.retry_after is none and has_misnamed_hint(line) {
    error = json.Error { path: "retry_after", reason: "isn't read, so use retry_after_ms" }
    fail error.with_logged_path("retry_after")
  }

  if attempt.parent is none { refuse_misnamed_parent(line) }
  if attempt.id == "" {
    error = json.Error {
      path: "id",
      reason: "can't be empty, since nothing could name it as a parent",
    }

    fail error.with_logged_path("id")
  }

  // Some tracers write an empty name for none.
  if attempt.parent == "" { attempt.parent = none }
  if attempt.server == "" { attempt.server = none }
  attempt
}

// Only decoding decides whether a field may be repeated or deeply nested, as an unknown one may.
const any_fields = json.Options { allow_duplicates: true, keep_deeper_raw: true }

fn has_misnamed_hint(line: Str) -> Bool fails json.Error {
  // Parsing every line again would double the time. An escape could spell the name too.
  if not line.contains(`"retry_after"`) and not line.contains(`\u`) { return false }

  parsed = json.parse_with(line, any_fields)
  parsed.root().entries().any(field => field.name == "retry_after" and field.value.has_value())
}

const other_parent_names: List<Text> = ["parent_id", "parentId", "parent_span_id", "parentSpanId"]

// Skipping such a field would make the attempt an original request, which hides its repeats.
fn refuse_misnamed_parent(line: Str) fails json.Error {
  if not other_parent_names.any(name => line.contains(name)) and not line.contains(`\u`) { return }

  parsed = json.parse_with(line, any_fields)
  if parsed.root().get("parent") is not none { return }  // Even a null is taken at its word.
  for field in parsed.root().entries() {
    if other_parent_names.has(field.name)
        and field.value.has_value()
        and field.value.as_text() != "" {
      // An error only shows a name that was looked up.
      fail parsed.at(field.name).error("isn't read, so use parent")
    }
  }
}

// An unknown field is refused, since a misspelled limit would otherwise never be checked.
pub fn parse_policies(text: Str) -> List<Policy> fails json.Error {
  // This comes first, or a tiny window would be rounded, and then refused for being zero.
  parsed = json.parse_with(text, any_fields)
  if parsed.root().value() is :list(declared) {
    for policy in declared {
      refuse_inexact_lengths(policy)
      refuse_inexact_lengths(policy.at("jitter"))
      refuse_inexact_lengths(policy.at("budget"))
    }
  }

  json.decode_strict<List<Policy>>(text)
}

// Decoding would drop a fraction of a microsecond. Any other fault is left for it to report.
fn refuse_inexact_lengths(settings: json.Node) fails json.Error {
  :object(fields) = settings.value() else return
  for field in fields {
    is_length = field.name.ends_with("_ms") or field.name == "added"
    if is_length and has_partial_microsecond(field.value) {
      fail settings.at(field.name).error(
        "must be a whole number of microseconds, since rounding could get a fair client flagged"
      )
    }
  }
}

fn has_partial_microsecond(length: json.Node) -> Bool {
  ms = length.as_float() else return false
  if ms.abs() > 9e15 { return false }  // No Duration is this long, and it may not fit an Int.

  _ = length.decimal(Int.min_value(), Int.max_value(), places: 3) catch _ { return true }
  false
}
