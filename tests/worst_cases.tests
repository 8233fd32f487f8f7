import polite { Attempt, AttemptLimit, Bound, Jitter, Policy, Span, wait_range, worst_case }
import ./helpers { limited, problems, tried }

test "three layers of three attempts permit twenty-seven" {
  expect worst_case([limited("app", 3), limited("app", 3), limited("app", 3)]) == :at_most(27)
  expect worst_case([limited("app", 2), limited("app", 1), limited("app", 5)]) == :at_most(10)
  expect worst_case([]) == :at_most(1)
}

test "a huge or endless worst case says so" {
  huge = limited("app", 1 << 32)
  expect worst_case([huge, huge, limited("app", 1)]) == :astronomical
  expect worst_case([huge, huge, limited("app", none)]) == :unlimited
  expect worst_case([limited("app", none), limited("app", 2)]) == :unlimited
}

// The waits are 100, 200, 400, 400 ms and so on.
fn within_deadline(max_attempts: AttemptLimit?, jitter: Jitter, deadline: Span) -> Bound {
  worst_case([
    Policy { layer: "app", max_attempts, first_wait: 100ms, max_wait: 400ms, jitter, deadline },
  ])
}

test within_deadline {
  9, :exact, 0s        => :at_most(1)
  9, :exact, 299ms     => :at_most(2)
  9, :exact, 300ms     => :at_most(3)
  9, :equal, 350ms     => :at_most(4)
  9, :exact, 1h        => :at_most(9)
  9, :full, 0s         => :at_most(9)
  none, :exact, 1500ms => :at_most(6)
  none, :exact, 1000h  => :at_most(9_000_002)
  none, :full, 1s      => :unlimited
}

type Few = Int where 1 <= it <= 12

test "the fastest polite client makes exactly the worst case's attempts" (
  limit: Few?,
  first_ms: Few,
  cap_ms: Few,
  deadline_ms: u8,
) {
  policy = Policy {
    layer: "app",
    max_attempts: limit,
    first_wait: 2ms * first_ms,
    max_wait: 8ms * cap_ms,
    jitter: :equal,
    deadline: 1ms * deadline_ms,
  }

  :at_most(most) = worst_case([policy]) else panic("the deadline is a limit")
  var log = List<Attempt>(), now = 0
  for number in 1..=most + 1 {
    log.push(tried("a{number}", now, now))
    now += wait_range(policy, number).shortest.ms()
  }

  expect problems(log[..most], [policy]) == []
  expect problems(log, [policy]) != []
}

// The waits are 100, 200, 400 ms and so on.
fn hedging(max_attempts: AttemptLimit?, hedge_after: Span, deadline: Span?) -> Bound {
  worst_case([Policy { layer: "app", max_attempts, first_wait: 100ms, hedge_after, deadline }])
}

test hedging {
  3, 50ms, none      => :at_most(3)
  3, 50ms, 1s        => :at_most(3)
  9, 50ms, 50ms      => :at_most(1)
  9, 50ms, 100ms     => :at_most(2)
  9, 50ms, 100_001us => :at_most(3)
  9, 100ms, 100ms    => :at_most(2)
  9, 150ms, 250ms    => :at_most(2)
  9, 150ms, 251ms    => :at_most(3)
  9, 1h, 300ms       => :at_most(3)
  none, 50ms, 1h     => :at_most(72_000)
  none, 0s, 0s       => :at_most(1)
  none, 0s, 1us      => :unlimited
}

// Searches for the longest call that begins with `log` and has no violation. Times are in
// microseconds, so that none is skipped.
fn longest_polite_call(policy: Policy, log: [Attempt], from: Int, deadline: Int) -> Int {
  var most = log.size
  for start in from..=deadline {
    for end in start..=deadline {
      next = Attempt {
        ..tried("{log.size}", 0, 0),
        start: Moment.epoch() + start * 1us,
        end: Moment.epoch() + end * 1us,
      }

      longer = log + [next]
      if problems(longer, [policy]) != [] { continue }
      most = max(most, longest_polite_call(policy, longer, start, deadline))
      if most == policy.max_attempts { return most }
    }
  }

  most
}

test "the worst case is the most attempts that any mix of waits and hedges gets away with" {
  deadline = each(0..=5)
  policy = Policy {
    layer: "app",
    max_attempts: 5,
    first_wait: each(0..=2) * 1us,
    growth: each(1.0, 2.0),
    deadline: deadline * 1us,
    hedge_after: each(0..=3) * 1us,
  }

  expect worst_case([policy]) == :at_most(longest_polite_call(policy, [], 0, deadline))
}
