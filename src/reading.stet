// Reads logs and policies from JSON.
import json
import ./attempts { Attempt }
import ./policies { Policy }

// The line is counted from 1.
pub data BadLine { line: Int, error: json.Error }

BadLine is Shown {
  fn text(self) -> Text { "line {@line}: {@error}" }
}

pub fn parse_log(text: Str) -> List<Attempt> fails BadLine {
  var log = List<Attempt>()
  for index, line in text.lines() {
    if line.is_blank() { continue }
    log.push(parse_attempt(line) catch error { fail BadLine { line: index + 1, error } })
  }

  log
}

// A lone `retry_after` is refused and not read, since its unit isn't known.
fn parse_attempt(line: Str) -> Attempt fails json.Error {
  attempt = json.decode_strict<Attempt>(line, ignores_unknown_names: true)
  if attempt.retry_after is none and has_misnamed_hint(line) {
    error = json.Error { path: "retry_after", reason: "isn't read, so use retry_after_ms" }
    fail error.with_logged_path("retry_after")
  }

  attempt
}

fn has_misnamed_hint(line: Str) -> Bool fails json.Error {
  // Parsing every line again would double the time. An escape could spell the name too.
  if not line.contains(`"retry_after"`) and not line.contains(`\u`) { return false }

  // Unknown fields may be repeated or deeply nested, so those mustn't fail here.
  parsed = json.parse_with(line, json.Options { allow_duplicates: true, keep_deeper_raw: true })
  parsed.root().entries().any(field => field.name == "retry_after" and field.value.has_value())
}

// An unknown field is refused, since a misspelled limit would otherwise never be checked.
pub fn parse_policies(text: Str) -> List<Policy> fails json.Error {
  json.decode_strict<List<Policy>>(text)
}
