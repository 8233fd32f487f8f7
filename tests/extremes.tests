// The proofs say nothing about a call that panics, so this audits the ends of every range.
import polite { Attempt, Budget, Factor, Jitter, Options, Outcome, Policy, audit }
import random { Rng }

const longest = (1 << 60) * 1us

fn far_span(edit rng: Rng) -> Duration {
  [0s, 1us, 1s, longest / 2, longest - 1us, longest][rng.below(6)]
}

fn far_moment(edit rng: Rng) -> Moment {
  Moment.epoch() + far_span(edit rng) * (rng.below(2) * 2 - 1)
}

fn far_budget(edit rng: Rng) -> Budget {
  Budget {
    percent: rng.below(2) * 100,
    min_retries: rng.below(2) * Int.max_value(),
    window: max(far_span(edit rng), 1us),
  }
}

fn far_policy(edit rng: Rng, layer: Str) -> Policy {
  jitters = [Jitter.exact, :full, :equal, :spread(100), :added(longest), :decorrelated]
  Policy {
    layer,
    max_attempts: [none, some(1), some(Int.max_value())][rng.below(3)],
    first_wait: far_span(edit rng),
    growth: Factor.units([100, 150, Int.max_value()][rng.below(3)]),
    max_wait: if rng.below(2) == 0 { none } else { far_span(edit rng) },
    jitter: jitters[rng.below(jitters.size)],
    deadline: if rng.below(2) == 0 { none } else { far_span(edit rng) },
    budget: if rng.below(2) == 0 { none } else { far_budget(edit rng) },
    hedge_after: if rng.below(2) == 0 { none } else { far_span(edit rng) },
  }
}

test "an audit finishes with the earliest and latest times, and the largest limits" (seed: Int) {
  var rng = random.new(seed)
  policies = ["0", "1"].map(layer => far_policy(edit rng, layer))
  log = List.filled_by(16, at => {
    (a, b) = (far_moment(edit rng), far_moment(edit rng))
    Attempt {
      id: "{at}",
      parent: if rng.below(2) == 0 { none } else { "{rng.below(4)}" },
      layer: "{rng.below(2)}",
      client: "{rng.below(2)}",
      operation: "get",
      start: min(a, b),
      end: max(a, b),
      server: if rng.below(3) == 0 { none } else { "{rng.below(2)}" },
      outcome: Outcome.all[rng.below(4)],
      retry_after: if rng.below(2) == 0 { none } else { far_span(edit rng) },
    }
  })

  (tolerance, step_window) = (far_span(edit rng), far_span(edit rng))
  report = audit(log, policies, Options { tolerance, step_window, step_clients: 2 })
  expect report.requests.values().sum(ids => ids.size) + report.orphans.size == log.size
  expect report.violations.all(violation => "{violation}".starts_with("{violation.attempt} ("))
}
