// Runs three layers of clients that keep to their policies, with servers that fail at random.
import polite { Attempt, Factor, Policy, audit, worst_case }
import random { Rng }

type Few = Int where 1 <= it <= 4
type Style = exact | full | equal | spread | added | decorrelated
data Plan { attempts: Few, first_ms: Few, growth: Few, style: Style, deadline_ms: u8? }

const cap = 20ms

fn policy_for(layer: Size, plan: Plan) -> Policy {
  Policy {
    layer: "{layer}",
    max_attempts: plan.attempts,
    first_wait: plan.first_ms * 1ms,
    growth: Factor.units(plan.growth * 100),
    max_wait: cap,
    jitter: match plan.style {
      :exact => :exact
      :full => :full
      :equal => :equal
      :spread => :spread(25)
      :added => :added(3ms)
      :decorrelated => :decorrelated
    },
    deadline: plan.deadline_ms.map(ms => Int(ms) * 1ms),
  }
}

// Favors the two ends, where a mistake would show.
fn between(edit rng: Rng, low: Duration, high: Duration) -> Duration {
  match rng.below(3) {
    0 => low
    1 => high
    else => low + rng.below((high - low).micros() + 1) * 1us
  }
}

// These are the formulas as clients usually write them.
fn draw_wait(edit rng: Rng, plan: Plan, retry: Int, previous: Duration) -> Duration {
  base = min(plan.first_ms * 1ms * plan.growth.pow(retry - 1), cap)
  match plan.style {
    :exact => base
    :full => between(edit rng, 0s, base)
    :equal => base / 2 + between(edit rng, 0s, base / 2)
    :spread => base + between(edit rng, -base / 4, base / 4)
    :added => base + between(edit rng, 0s, 3ms)
    :decorrelated => min(between(edit rng, plan.first_ms * 1ms, previous * plan.growth), cap)
  }
}

type World {
  plans: List<Plan>,
  rng: Rng,
  log: List<Attempt> = [],
  now: Moment = Moment.epoch(),
  quiet_until: [Moment; 3] = [Moment.epoch(); 3],
}

// Makes one call, and returns whether it succeeded. It never runs past `patience`.
fn World.call(edit self, layer: Size, parent: Text?, patience: Moment) -> Bool {
  plan = @plans[layer]
  stop = if plan.deadline_ms is some(ms) { min(patience, @now + Int(ms) * 1ms) } else { patience }
  var wait = plan.first_ms * 1ms
  for number in 1..=plan.attempts {
    if number > 1 { wait = draw_wait(edit @rng, plan, number - 1, wait) }
    start = max(if number > 1 { @now + wait } else { @now }, @quiet_until[layer])
    if start > stop { return false }

    id = "{parent else ""}.{number}"
    @now = start
    is_success = if layer < 2 { @call(layer + 1, id, stop) } else { @rng.below(30) == 0 }
    @now = min(@now + @rng.below(2) * 1ms, stop)
    retry_after = if @rng.below(5) == 0 { some(@rng.below(30) * 1ms) } else { none }
    if retry_after is some(hint) { @quiet_until[layer] = @now + hint }
    @log.push(Attempt {
      id,
      parent,
      layer: "{layer}",
      client: "c",
      operation: "get",
      start,
      end: @now,
      outcome: if is_success { :success } else if @now == stop { :unknown } else { :transient },
      is_safe_to_repeat: true,
      retry_after,
    })

    if is_success { return true }
  }

  false
}

test "they're never accused, and never exceed the worst case" (plans: [Plan; 3], seed: Int) {
  var world = World { plans: copy plans[..], rng: random.new(seed) }
  _ = world.call(0, none, Moment.epoch() + 1h)
  policies = List.filled_by(3, layer => policy_for(layer, plans[layer]))
  report = audit(world.log, policies)
  expect report.violations == [] and report.orphans == [] and report.requests.size == 1
  for layer, load in report.layers {
    expect load.worst_case == worst_case(policies[..layer + 1])
    expect load.worst_case is :at_most(most) and load.peak <= most
  }
}
