// Compares whole audits with a slow model that's written from the rules, and shares no code with
// the package.
import polite { Attempt, Options, Outcome, Policy, Problem, audit }
import random
import ./helpers { at_ms }

// Every layer waits 1 to 2 ms, then 2 to 4 ms, and 3 to 6 ms from then on.
const app = Policy {
  layer: "app",
  max_attempts: 3,
  first_wait: 2ms,
  max_wait: 6ms,
  jitter: :equal,
  deadline: 15ms,
}

const policies = [app, Policy { ..app, layer: "db", max_attempts: 2, deadline: none }]

// Has few names and times, so that repeats and ties are common. A parent may be anywhere or
// nowhere.
fn tangled_log(size: Size, seed: Int) -> List<Attempt> {
  var rng = random.new(seed)
  List.filled_by(size, at => {
    start = rng.below(20)
    parent = if rng.below(6) == 0 { rng.below(size + 1) } else { rng.below(at / 2 + 1) }
    Attempt {
      id: "{at}",
      parent: if at == 0 or rng.below(4) == 0 { none } else { "{parent}" },
      layer: if rng.below(4) == 0 { "db" } else { "app" },
      client: if rng.below(4) == 0 { "bo" } else { "ann" },
      operation: if rng.below(6) == 0 { "put" } else { "get" },
      start: at_ms(start),
      end: at_ms(start + rng.below(5)),
      outcome: Outcome.all[rng.below(4)],
      is_safe_to_repeat: rng.below(5) > 0,
      retry_after: if rng.below(3) == 0 { rng.below(9) * 1ms } else { none },
    }
  })
}

// The attempt and those above it, nearest first. It's none if they never end.
fn chain(log: [Attempt], attempt: Attempt) -> List<Attempt>? {
  var found: List<Attempt> = [attempt]
  while log.first_where(other => found[found.size - 1].parent == other.id) is some(parent) {
    if found.size > log.size { return none }
    found.push(parent)
  }

  found
}

// Two attempts at one operation have the same path.
fn path(log: [Attempt], attempt: Attempt) -> Text {
  steps = chain(log, attempt) else [attempt]
  top = steps[steps.size - 1]
  origin = if top.parent is some(id) { "parent {id}" } else { "client {top.client}" }
  steps.map(step => "{step.layer} {step.operation}").join("/") + "/" + origin
}

// A problem's kind, with its number or its time in milliseconds.
fn summary(problem: Problem) -> Text {
  match problem {
    :too_many_attempts(number, _) => "many {number}"
    :wait_too_short(waited, _) => "short {waited.ms()}"
    :wait_too_long(waited, _) => "long {waited.ms()}"
    :past_deadline(overrun) => "late {overrun.ms()}"
    :ignored_hint(_, too_soon_by) => "hint {too_soon_by.ms()}"
    :outlived_caller(_, overrun) => "outlived {overrun.ms()}"
    :after_permanent_error(_) => "permanent"
    :unsafe_repeat(_) => "unsafe"
  }
}

fn model_problems(log: [Attempt], paths: [Text], at: Size, tolerance: Duration) -> List<Text> {
  this = log[at]
  var same = List<Attempt>(), before = List<Attempt>(), found = List<Text>()
  for index, other in log {
    if paths[index] != paths[at] { continue }
    same.push(other)
    if (other.start, other.end, index) < (this.start, this.end, at) { before.push(other) }
  }

  ended = before.filter(other => other.end <= this.start)
  if ended.any(other => other.outcome == :permanent) { found.push("permanent") }
  harmless = ended.count(other => other.outcome == :transient or other.outcome == :permanent)
  if harmless < before.size and same.any(other => not other.is_safe_to_repeat) {
    found.push("unsafe")
  }

  quiet_until = ended.filter_map(other => other.end + try other.retry_after).max()
  if quiet_until is some(time) and time - this.start > tolerance {
    found.push("hint {(time - this.start).ms()}")
  }

  call = before.filter(other => other.parent == this.parent).sorted_by(a => (a.start, a.end))
  if call.size >= (if this.layer == "app" { 3 } else { 2 }) { found.push("many {call.size + 1}") }
  late = this.end - (call.first()?.start else this.start) - 15ms
  if this.layer == "app" and late > tolerance { found.push("late {late.ms()}") }
  if call.last() is some(previous) {
    waited = this.start - previous.end
    base = min(call.size, 3) * 2ms
    held = max((quiet_until else previous.end) - previous.end, 0s)
    if waited + tolerance < base / 2 { found.push("short {waited.ms()}") }
    if waited - tolerance > base + held { found.push("long {waited.ms()}") }
  }

  callers = chain(log, this) else [this]
  for gave_up in callers[1..]
      .filter(a => a.outcome != :success)
      .map(a => a.end)
      .sorted()
      .first_items(1) {
    if this.end - gave_up > tolerance { found.push("outlived {(this.end - gave_up).ms()}") }
  }

  found.sorted()
}

type LogSize = Int where 0 <= it <= 24

test "the violations are the model's" (size: LogSize, seed: Int, is_tolerant: Bool) {
  log = tangled_log(size, seed)
  paths = log.map(attempt => path(log, attempt))
  tolerance = if is_tolerant { 1ms } else { 0s }
  violations = audit(log, policies, Options { tolerance }).violations
  for at, attempt in log {
    found = violations.filter(v => v.attempt == attempt.id).map(v => summary(v.problem)).sorted()
    expect found == model_problems(log, paths, at, tolerance)
  }
}

test "the requests, orphans and loads are the model's" (size: LogSize, seed: Int) {
  log = tangled_log(size, seed)
  report = audit(log, policies)
  var attributed = List<Attempt>()
  for attempt in log {
    top = (chain(log, attempt) else [attempt]).last() else panic("a chain has its own attempt")
    expect report.orphans.count(orphan => orphan.attempt == attempt.id)
      == Int(top.parent is not none)
    if top.parent is none { attributed.push(attempt) }
    for request, ids in report.requests {
      is_its_own = top.parent is none
        and (request.client, request.layer, request.operation)
          == (top.client, top.layer, top.operation)
      expect ids.count(id => id == attempt.id) == Int(is_its_own)
    }
  }

  expect report.layers.sum(load => load.attempts) == attributed.size
  for load in report.layers {
    attempts = attributed.filter(attempt => attempt.layer == load.layer)
    by_path = attempts.group_by(attempt => path(log, attempt))
    expect load.attempts == attempts.size and load.operations == by_path.size
    expect load.peak == by_path.values().map(same => same.size).max()
    expect load.calls == attempts.group_by(a => (path(log, a), a.parent else "")).size
  }
}
