// Reads logs and policies from JSON.
import json
import ./attempts { Attempt }
import ./policies { Policy }

// The line is counted from 1.
pub data BadLine { line: Int, error: json.Error }

BadLine is Shown {
  fn text(self) -> Text { "line {@line}: {@error}" }
}

pub fn parse_log(text: Str) -> List<Attempt> fails BadLine {
  var log = List<Attempt>()
  for index, line in text.lines() {
    if line.is_blank() { continue }
    attempt = json.decode_strict<Attempt>(line, ignores_unknown_names: true) catch error {
      fail BadLine { line: index + 1, error }
    }

    log.push(attempt)
  }

  log
}

// An unknown field is refused, since a misspelled limit would otherwise never be checked.
pub fn parse_policies(text: Str) -> List<Policy> fails json.Error {
  json.decode_strict<List<Policy>>(text)
}
