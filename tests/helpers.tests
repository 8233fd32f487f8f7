import json
import polite { Attempt, AttemptLimit, Options, Outcome, Policy, Problem, Span, audit }

pub fn at_ms(ms: Int) -> Moment { Moment.epoch() + ms * 1ms }

// Ann's attempt at an original request, which is safe to repeat. Times are in milliseconds.
pub fn tried(id: Str, start: Int, end: Int, outcome: Outcome = :transient) -> Attempt {
  Attempt {
    id,
    layer: "app",
    client: "ann",
    operation: "get",
    start: at_ms(start),
    end: at_ms(end),
    outcome,
    is_safe_to_repeat: true,
  }
}

// Like `tried`, for a named operation, sent to server s1. It takes no time, unless it's given an
// end.
pub fn sent(id: Str, operation: Str, start: Int, end: Int? = none) -> Attempt {
  Attempt { ..tried(id, start, end else start), operation, server: "s1" }
}

// Like `tried`, for a charge, which isn't safe to repeat.
pub fn charge(id: Str, start: Int, end: Int, outcome: Outcome = :transient) -> Attempt {
  Attempt { ..tried(id, start, end, outcome), operation: "charge", is_safe_to_repeat: false }
}

pub fn by(client: Str, attempt: Attempt) -> Attempt { Attempt { ..attempt, client } }

pub fn to(server: Str?, attempt: Attempt) -> Attempt { Attempt { ..attempt, server } }

pub fn asking(retry_after: Span, attempt: Attempt) -> Attempt { Attempt { ..attempt, retry_after } }

// The same attempt, made by a lower layer as it serves `parent`.
pub fn under(parent: Str, layer: Str, attempt: Attempt) -> Attempt {
  Attempt { ..attempt, parent, layer, client: "{layer}-1" }
}

// Allows any number of attempts, with any waits of up to an hour.
pub fn lenient(layer: Str) -> Policy {
  Policy { layer, max_attempts: none, first_wait: 1h, growth: 1.0, jitter: :full }
}

// Allows any waits, as `lenient` does, but only this many attempts.
pub fn limited(layer: Str, max_attempts: AttemptLimit?) -> Policy {
  Policy { ..lenient(layer), max_attempts }
}

pub const lenient_layers = [lenient("app"), lenient("api"), lenient("db")]

pub const three_tries =
  ["app", "db"].map(layer => Policy { layer, max_attempts: 3, first_wait: 100ms })

pub const payment_layers = ["app", "api", "pay"].map(layer => Policy { ..three_tries[0], layer })

// Audits a log, and returns each problem with its attempt's id.
pub fn problems(
  log: [Attempt],
  policies: [Policy] = lenient_layers,
  tolerance: Span = 0s,
) -> List<(Text, Problem)> {
  audit(log, policies, Options { tolerance }).violations
    .map(found => (found.attempt, found.problem))
}

// The attempt as a line of a log, with more fields that are given as JSON.
pub fn logged(attempt: Attempt, fields: [Text] = []) -> Text {
  json.encode(attempt).trim_suffix("}") + fields.map(field => ",{field}").join("") + "}\n"
}
