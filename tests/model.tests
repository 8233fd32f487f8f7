// Compares whole audits with a slow model that's written from the rules, and shares no code with
// the package.
import polite {
  Attempt, Bound, Budget, Factor, Jitter, Options, Orphan, Outcome, Policy, Problem, Request,
  Verdict, WaitRange, audit,
}
import random { Rng }
import ./helpers { at_ms }

// Every time here is a whole number of milliseconds, so the model has nothing to round.
fn drawn_policy(edit rng: Rng, layer: Str) -> Policy {
  jitters = [Jitter.exact, :full, :equal, :spread(50), :added(1ms), :decorrelated]
  Policy {
    layer,
    max_attempts: if rng.below(4) == 0 { none } else { 1 + rng.below(4) },
    first_wait: rng.below(3) * 2ms,
    growth: Factor.units(100 + rng.below(3) * 100),
    max_wait: if rng.below(3) == 0 { none } else { rng.below(5) * 2ms },
    jitter: jitters[rng.below(jitters.size)],
    deadline: if rng.below(3) == 0 { none } else { rng.below(20) * 1ms },
    budget: if rng.below(3) == 0 { none } else { drawn_budget(edit rng) },
    hedge_after: if rng.below(2) == 0 { none } else { rng.below(6) * 1ms },
  }
}

fn drawn_budget(edit rng: Rng) -> Budget {
  Budget {
    percent: rng.below(11) * 10,
    min_retries: rng.below(3),
    window: (1 + rng.below(12)) * 1ms,
  }
}

fn drawn_policies(edit rng: Rng) -> List<Policy> {
  var policies: List<Policy> = ["app", "db", "unused"].map(layer => drawn_policy(edit rng, layer))
  rng.shuffle(edit policies)
  policies
}

fn policy_of(policies: [Policy], attempt: Attempt) -> Policy {
  policies.first_where(policy => policy.layer == attempt.layer) else panic("each layer has one")
}

// Has few names and times, so that repeats and ties are common. A parent may be anywhere or
// nowhere.
fn tangled_log(edit rng: Rng, size: Size) -> List<Attempt> {
  naming = rng.below(4)  // How many attempts in three name their servers.
  var log = List.filled_by(size, at => {
    start = rng.below(20)
    parent = if rng.below(6) == 0 { rng.below(size + 1) } else { rng.below(at / 2 + 1) }
    Attempt {
      id: "{at}",
      parent: if at == 0 or rng.below(4) == 0 { none } else { "{parent}" },
      layer: if rng.below(4) == 0 { "db" } else { "app" },
      client: if rng.below(4) == 0 { "bo" } else { "ann" },
      operation: if rng.below(6) == 0 { "put" } else { "get" },
      start: at_ms(start),
      end: at_ms(start + rng.below(5)),
      outcome: Outcome.all[rng.below(4)],
      is_safe_to_repeat: rng.below(5) > 0,
      retry_after: if rng.below(3) == 0 { rng.below(9) * 1ms } else { none },
      server: if rng.below(3) < naming { "s{rng.below(2)}" } else { none },
    }
  })

  rng.shuffle(edit log)
  log
}

// The attempt and those above it, nearest first. If they never end, it's one longer than the log.
fn climb(log: [Attempt], attempt: Attempt) -> List<Attempt> {
  var found: List<Attempt> = [attempt]
  while log.first_where(other => found[found.size - 1].parent == other.id) is some(parent) {
    if found.size > log.size { break }
    found.push(parent)
  }

  found
}

// The same, or none if they never end.
fn chain(log: [Attempt], attempt: Attempt) -> List<Attempt>? {
  steps = climb(log, attempt)
  if steps.size > log.size { none } else { steps }
}

// Those above the attempt, as far as the first that the climb meets twice.
fn callers(log: [Attempt], attempt: Attempt) -> List<Attempt> {
  steps = climb(log, attempt)
  last = steps.find_where(step => steps.count(other => other.id == step.id) > 1)
  copy steps[1..(last else (steps.size - 1)) + 1]
}

// Two attempts at one operation have the same path.
fn path(log: [Attempt], attempt: Attempt) -> Text {
  steps = climb(log, attempt)
  top = steps[steps.size - 1]
  origin = if top.parent is some(id) { "parent {id}" } else { "client {top.client}" }
  steps.map(step => "{step.layer} {step.operation}").join("/") + "/" + origin
}

// An attempt's original request, or else the missing id or the circle that its parents lead to.
fn origin(log: [Attempt], attempt: Attempt) -> Text {
  steps = climb(log, attempt)
  top = steps[steps.size - 1]
  if steps.size > log.size {
    return "circle {Set.of(climb(log, top).map(step => step.id)).keys().sorted()}"
  }

  if top.parent is some(id) { "parent {id}" } else { "{top.client} {top.layer} {top.operation}" }
}

fn has_same_name(a: Attempt, b: Attempt) -> Bool {
  a.layer == b.layer and a.operation == b.operation
}

// Two attempts are the same work, for unsafe repeats, if this is the same.
fn work(log: [Attempt], attempt: Attempt) -> Text {
  parent = log.first_where(other => attempt.parent == other.id and has_same_name(attempt, other))
    else return "{attempt.layer} {attempt.operation} for {origin(log, attempt)}"
  if chain(log, attempt) is none {
    "passed on by {path(log, attempt)}"
  } else {
    "passed on from {work(log, parent)}"
  }
}

fn base_wait(policy: Policy, retry: Int) -> Duration {
  grown = policy.first_wait * (policy.growth.units / 100).pow(retry - 1)
  min(grown, policy.max_wait else grown)
}

fn model_range(policy: Policy, retry: Int) -> (Duration, Duration) {
  base = base_wait(policy, retry)
  match policy.jitter {
    :exact => (base, base)
    :full => (0s, base)
    :equal => (base / 2, base)
    :spread(percent) => (base - base * percent / 100, base + base * percent / 100)
    :added(extra) => (base, base + extra)
    :decorrelated => (base_wait(policy, 1), base_wait(policy, retry + 1))
  }
}

// The ways that one problem may be reported. There are several if other attempts tie for the blame,
// and none if there's no problem.
type Choices = List<Problem>

fn hint_ends(attempt: Attempt) -> Moment? { attempt.end + try attempt.retry_after }

// The earlier attempts that have the same key as this one.
fn earlier_with(log: [Attempt], keys: [Text], at: Size) -> List<Attempt> {
  var before = List<Attempt>()
  for index, other in log {
    is_earlier = (other.start, other.end, index) < (log[at].start, log[at].end, at)
    if is_earlier and keys[index] == keys[at] { before.push(other) }
  }

  before
}

fn is_retry(log: [Attempt], paths: [Text], at: Size) -> Bool {
  earlier_with(log, paths, at).any(other => other.parent == log[at].parent)
}

fn has_same_client(a: Attempt, b: Attempt) -> Bool { a.layer == b.layer and a.client == b.client }

fn budget_problems(log: [Attempt], paths: [Text], at: Size, policy: Policy) -> Choices {
  budget = policy.budget else return []
  if not is_retry(log, paths, at) { return [] }
  this = log[at]
  var firsts = 0, used = 0
  for index, other in log {
    if has_same_client(this, other) and this.start - budget.window < other.start <= this.start {
      if not is_retry(log, paths, index) {
        firsts += 1
      } else if (other.start, other.end, index) <= (this.start, this.end, at) {
        used += 1
      }
    }
  }

  allowed = budget.min_retries + firsts * budget.percent / 100
  if used > allowed { [:over_budget(used, allowed)] } else { [] }
}

// `before` has the operation's earlier attempts.
fn permanent_error_problems(this: Attempt, before: [Attempt]) -> Choices {
  failed = before.filter(other => other.outcome == :permanent and other.end <= this.start)
  failed
    .filter(other => other.end == failed.map(a => a.end).min())
    .map(other => Problem.after_permanent_error(other.id))
}

fn unsafe_problems(log: [Attempt], works: [Text], at: Size) -> Choices {
  same = List.filled_by(log.size, index => index).filter(index => works[index] == works[at])
  if same.all(index => log[index].is_safe_to_repeat) { return [] }
  earlier_with(log, works, at)
    .filter(other => other.end > log[at].start or other.outcome is :success | :unknown)
    .map(other => Problem.unsafe_repeat(other.id))
}

// `call` has the call's earlier attempts, in order.
fn pacing_problems(
  this: Attempt,
  call: [Attempt],
  policy: Policy,
  quiet_until: Moment?,
  tolerance: Duration,
) -> List<Problem> {
  var found = List<Problem>()
  if policy.max_attempts is some(limit) and call.size >= limit {
    found.push(:too_many_attempts(call.size + 1, limit))
  }

  if policy.deadline is some(deadline) {
    late = this.end - (call.first()?.start else this.start) - deadline
    if late > tolerance { found.push(:past_deadline(late)) }
  }

  if call.last() is some(previous) {
    waited = this.start - previous.end
    (shortest, longest) = model_range(policy, call.size)
    held = max((quiet_until else previous.end) - previous.end, 0s)
    allowed = WaitRange { shortest, longest: longest + held }
    is_short = waited + tolerance < shortest
    if policy.hedge_after is some(least) and this.start < previous.end {
      delay = this.start - previous.start
      if delay + tolerance < least and is_short { found.push(:hedged_too_soon(delay, least)) }
    } else {
      if is_short { found.push(:wait_too_short(waited, allowed)) }
      if waited - tolerance > longest + held { found.push(:wait_too_long(waited, allowed)) }
    }
  }

  found
}

fn model_problems(
  log: [Attempt],
  paths: [Text],
  works: [Text],
  at: Size,
  policy: Policy,
  tolerance: Duration,
) -> List<Choices> {
  this = log[at]
  before = earlier_with(log, paths, at)
  var found: List<Choices> = [
    permanent_error_problems(this, before),
    unsafe_problems(log, works, at),
  ]
  own = before.filter(other => other.end <= this.start)
  from_server = earlier_with(log, log.map(attempt => "{attempt.layer} {attempt.client}"), at)
    .filter(
      other => other.end <= this.start and this.server is not none and other.server == this.server
    )
  settled = from_server.filter(other => other.end + tolerance <= this.start)
  binding = settled + own.filter(
    other => this.server is none or other.server is none or other.server == this.server
  )
  if binding.filter_map(hint_ends).max() is some(time) and time - this.start > tolerance {
    askers = binding.filter(other => hint_ends(other) == time)
    found.push(askers.map(other => Problem.ignored_hint(other.id, time - this.start)))
  }

  quiet_until = (from_server + own).filter_map(hint_ends).max()
  call = before.filter(other => other.parent == this.parent).sorted_by(a => (a.start, a.end))
  for problem in pacing_problems(this, call, policy, quiet_until, tolerance) {
    found.push([problem])
  }

  quitters = callers(log, this).filter(caller => caller.outcome != :success)
  if quitters.map(caller => caller.end).min() is some(time) and this.end - time > tolerance {
    earliest = quitters.filter(caller => caller.end == time)
    found.push(earliest.map(caller => Problem.outlived_caller(caller.id, this.end - time)))
  }

  found.push(budget_problems(log, paths, at, policy))
  found.filter(choices => not choices.is_empty())
}

// Counts the attempts of clients that always wait the least, or hedge if that's sooner. None is
// unlimited.
fn model_worst_case(policies: [Policy]) -> Int? {
  var total = 1
  for policy in policies {
    var attempts = 1, elapsed = 0s
    while policy.max_attempts != attempts {
      var starts = List<Duration>()
      retried = elapsed + model_range(policy, attempts).0
      if retried <= (policy.deadline else retried) { starts.push(retried) }
      if policy.hedge_after is some(delay) {
        has_ended = policy.deadline is some(deadline) and elapsed + delay >= deadline
        if not has_ended { starts.push(elapsed + delay) }
      }

      elapsed = starts.min() else break
      if attempts > 25 { return none }  // No limit or deadline that's drawn allows this many.
      attempts += 1
    }

    total *= attempts
  }

  total
}

type LogSize = Int where 0 <= it <= 24
type Tolerance = Int where 0 <= it <= 2

test "the violations are the model's" (size: LogSize, seed: Int, tolerance_ms: Tolerance) {
  var rng = random.new(seed)
  log = tangled_log(edit rng, size)
  policies = drawn_policies(edit rng)
  paths = log.map(attempt => path(log, attempt))
  works = log.map(attempt => work(log, attempt))
  tolerance = tolerance_ms * 1ms
  violations = audit(log, policies, Options { tolerance }).violations
  expect violations == log.flat_map(attempt => violations.filter(v => v.attempt == attempt.id))
  for at, attempt in log {
    found = violations.filter(v => v.attempt == attempt.id)
    expected = model_problems(log, paths, works, at, policy_of(policies, attempt), tolerance)
    expect found.size == expected.size
    expect found.all(v => v.layer == attempt.layer and v.client == attempt.client)
    for choices in expected { expect found.count(v => choices.has(v.problem)) == 1 }
  }
}

test "no repeat is hidden, whatever parent the original requests are given" (
  size: LogSize,
  seed: Int,
) {
  var rng = random.new(seed)
  log = tangled_log(edit rng, size)
  policies = drawn_policies(edit rng)
  wrong = "{rng.below(size + 1)}"
  damaged = log.map(attempt => Attempt { ..attempt, parent: attempt.parent else wrong })
  found = audit(damaged, policies).violations
  paths = log.map(attempt => path(log, attempt))
  for violation in audit(log, policies).violations {
    at = log.find_where(attempt => attempt.id == violation.attempt) else panic("it's in the log")
    own = found.filter(v => v.attempt == violation.attempt)

    // A request with its new parent's name now passes that work on once more than other routes do.
    is_passed_on = log.any(parent => parent.id == wrong and has_same_name(parent, log[at]))
      and (chain(log, log[at])?.last() is some(top)
        and top.parent is none
        and has_same_name(top, log[at]))

    // Passed-on work that's now in or below a circle only matches by route.
    is_circled = log.any(parent => log[at].parent == parent.id and has_same_name(parent, log[at]))
      and chain(damaged, damaged[at]) is none
    match violation.problem {
      :after_permanent_error(_) => expect own.any(v => v.problem is :after_permanent_error(_))
      :unsafe_repeat(_)
        if (is_passed_on or is_circled) and unsafe_problems(log, paths, at).is_empty() => {}
      :unsafe_repeat(_) => expect own.any(v => v.problem is :unsafe_repeat(_))
      :ignored_hint(_, _) => expect own.any(v => v.problem is :ignored_hint(_, _))
      else => {}
    }
  }
}

test "the requests, orphans and loads are the model's" (size: LogSize, seed: Int) {
  var rng = random.new(seed)
  log = tangled_log(edit rng, size)
  policies = drawn_policies(edit rng)
  var requests = Map<Request, List<Text>>(), orphans = List<Orphan>(), attributed = List<Attempt>()
  for attempt in log {
    top = chain(log, attempt)?.last() else {
      orphans.push(Orphan { attempt: attempt.id, reason: :parents_loop })
      continue
    }

    if top.parent is some(id) {
      orphans.push(Orphan { attempt: attempt.id, reason: :missing_ancestor(id) })
    } else {
      request = Request { client: top.client, layer: top.layer, operation: top.operation }
      requests.get_or_insert(request, []).push(attempt.id)
      attributed.push(attempt)
    }
  }

  report = audit(log, policies)
  expect report.requests == requests and report.orphans == orphans
  expect report.layers.map(load => load.layer)
    == policies.map(policy => policy.layer).filter(layer => attributed.any(a => a.layer == layer))
  for load in report.layers {
    attempts = attributed.filter(attempt => attempt.layer == load.layer)
    by_path = attempts.group_by(attempt => path(log, attempt))
    expect load.attempts == attempts.size and load.operations == by_path.size
    expect load.peak == by_path.values().map(same => same.size).max()
    expect load.calls == attempts.group_by(a => (path(log, a), a.parent else "")).size

    chains = attempts.map(a => (chain(log, a) else panic("it isn't an orphan")).reversed())
    bounds = chains.map(steps => model_worst_case(steps.map(step => policy_of(policies, step))))
    worst = if bounds.has(none) { none } else { bounds.filter_map(bound => bound).max() }
    expect load.worst_case == if worst is some(most) { Bound.at_most(most) } else { :unlimited }
    expect chains.map(steps => steps.map(step => step.layer)).find(load.worst_chain) is some(index)
      and bounds[index] == worst
  }
}

test "the verdicts are the model's" (size: LogSize, seed: Int) {
  var rng = random.new(seed)
  log = tangled_log(edit rng, size)
  report = audit(log, drawn_policies(edit rng))
  paths = log.map(attempt => path(log, attempt))
  var expected = List<Verdict>()
  for first, attempt in log {
    own = List.filled_by(size, at => at).filter(at => has_same_client(log[at], attempt))
    if own[0] != first { continue }
    verdict = Verdict {
      layer: attempt.layer,
      client: attempt.client,
      attempts: own.size,
      retries: own.count(at => is_retry(log, paths, at)),
      flagged: own.count(at => report.violations.any(v => v.attempt == log[at].id)),
    }

    expected.insert(expected.count(other => other.flagged >= verdict.flagged), verdict)
  }

  expect report.clients == expected
}
