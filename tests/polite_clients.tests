// Runs layers of clients that keep to their policies, with servers that fail at random.
import polite { Attempt, Factor, Policy, audit, worst_case }
import random { Rng }

type Few = Int where 1 <= it <= 4
type Style = exact | full | equal | spread | added | decorrelated
data Plan { attempts: Few, first_ms: Few, growth: Few, style: Style, deadline_ms: u8? }

const cap = 20ms

fn policy_for(layer: Size, plan: Plan) -> Policy {
  Policy {
    layer: "{layer}",
    max_attempts: plan.attempts,
    first_wait: plan.first_ms * 1ms,
    growth: Factor.units(plan.growth * 100),
    max_wait: cap,
    jitter: match plan.style {
      :exact => :exact
      :full => :full
      :equal => :equal
      :spread => :spread(25)
      :added => :added(3ms)
      :decorrelated => :decorrelated
    },
    deadline: plan.deadline_ms.map(ms => Int(ms) * 1ms),
  }
}

// Favors the two ends, where a mistake would show.
fn between(edit rng: Rng, low: Duration, high: Duration) -> Duration {
  match rng.below(3) {
    0 => low
    1 => high
    else => low + rng.below((high - low).micros() + 1) * 1us
  }
}

// These are the formulas as clients usually write them.
fn draw_wait(edit rng: Rng, plan: Plan, retry: Int, previous: Duration) -> Duration {
  base = min(plan.first_ms * 1ms * plan.growth.pow(retry - 1), cap)
  match plan.style {
    :exact => base
    :full => between(edit rng, 0s, base)
    :equal => base / 2 + between(edit rng, 0s, base / 2)
    :spread => base + between(edit rng, -base / 4, base / 4)
    :added => base + between(edit rng, 0s, 3ms)
    :decorrelated => min(between(edit rng, plan.first_ms * 1ms, previous * plan.growth), cap)
  }
}

// Something that a client does. Each attempt at it does the tasks below, one after another.
data Task { layer: Size, name: Text, below: List<Size> }

type World {
  plans: List<Plan>,
  tasks: List<Task>,
  rng: Rng,
  log: List<Attempt> = [],
  now: Moment = Moment.epoch(),
  client: Text = "c",
  quiet_until: Map<Size, Moment> = Map(),  // These two are by task, for the current request.
  tries: Map<Size, Int> = Map(),
}

// Makes one call, and returns whether it succeeded. It never runs past `patience`.
fn World.call(edit self, index: Size, parent: Text?, patience: Moment) -> Bool {
  task = @tasks[index]
  plan = @plans[task.layer]
  stop = if plan.deadline_ms is some(ms) { min(patience, @now + Int(ms) * 1ms) } else { patience }
  var wait = plan.first_ms * 1ms
  for number in 1..=plan.attempts {
    if number > 1 { wait = draw_wait(edit @rng, plan, number - 1, wait) }
    start = max(if number > 1 { @now + wait } else { @now }, @quiet_until.get(index) else @now)
    if start > stop { return false }

    id = "{parent else @client}/{index}.{number}"
    @tries.increment(index)
    @now = start
    var is_success = not task.below.is_empty() or @rng.below(30) == 0
    for next in task.below {
      if not @call(next, id, stop) { is_success = false }
    }

    @now = min(@now + @rng.below(2) * 1ms, stop)
    retry_after = if @rng.below(5) == 0 { some(@rng.below(30) * 1ms) } else { none }
    if retry_after is some(hint) { @quiet_until[index] = @now + hint }
    @log.push(Attempt {
      id,
      parent,
      layer: "{task.layer}",
      client: if parent is none { @client } else { "server {@rng.below(2)}" },
      operation: task.name,
      start,
      end: @now,
      outcome: if is_success { :success } else if @now == stop { :unknown } else { :transient },
      is_safe_to_repeat: true,
      retry_after,
    })

    if is_success { return true }
  }

  false
}

test "they're never accused, and never exceed the worst case" (plans: [Plan; 3], seed: Int) {
  tasks = List.filled_by(3, layer => {
    Task { layer, name: "get", below: if layer < 2 { [layer + 1] } else { [] } }
  })

  var world = World { plans: copy plans[..], tasks, rng: random.new(seed) }
  _ = world.call(0, none, Moment.epoch() + 1h)
  policies = List.filled_by(3, layer => policy_for(layer, plans[layer]))
  report = audit(world.log, policies)
  expect report.violations == [] and report.orphans == [] and report.requests.size == 1
  for layer, load in report.layers {
    expect load.worst_case == worst_case(policies[..layer + 1])
    expect load.worst_case is :at_most(most) and load.peak <= most
  }
}

// A tree in which a layer may be reached by several chains, or call itself. Cousins share names.
fn drawn_tasks(edit rng: Rng) -> List<Task> {
  var tasks: List<Task> = [Task { layer: rng.below(3), name: "get", below: [] }]
  for index in 1..7 {
    edit above = tasks[rng.below(min(index, 3))]
    name = "step {above.below.size}"
    above.below.push(index)
    tasks.push(Task { layer: rng.below(3), name, below: [] })
  }

  tasks
}

test "nor when several requests overlap, fan out and take different routes" (
  plans: [Plan; 3],
  seed: Int,
) {
  var rng = random.new(seed)
  tasks = drawn_tasks(edit rng)
  var log = List<Attempt>(), peaks = [0; 3]
  for client in ["ann", "bo", "cy"] {
    var world = World { plans: copy plans[..], tasks, rng: random.new(rng.below(1000)), client }
    _ = world.call(0, none, Moment.epoch() + rng.below(400) * 1ms)
    for index, count in world.tries {
      peaks[tasks[index].layer] = max(peaks[tasks[index].layer], count)
    }

    log.append(world.log)
  }

  // This shuffles the log, but attempts with the same times have only their order to go by.
  var together = log.group_by(attempt => (attempt.start, attempt.end)).values()
  rng.shuffle(edit together)
  log = together.flat_map(attempts => attempts)

  policies = List.filled_by(3, layer => policy_for(layer, plans[layer]))
  report = audit(log, policies)
  expect report.violations == [] and report.orphans == [] and report.requests.size == 3
  expect report.layers.map(load => load.peak) == peaks.filter(peak => peak > 0)
  for load in report.layers {
    chain = load.worst_chain.map(layer => policies[layer.to_int() else panic("it's a number")])
    expect load.worst_case == worst_case(chain)
    expect load.worst_case is :at_most(most) and load.peak <= most
  }
}
