// Works out which waits a policy allows before each retry.
import ./policies { Growth, Jitter, Policy, Span }

// Both ends are allowed.
pub data WaitRange { shortest: Duration, longest: Duration } where 0s <= shortest <= longest

// The range for each retry, up to the one where the waits stop growing. Since they grow by at least
// 1%, that's a few thousand at most.
pub type Schedule { pub readonly ranges: List<WaitRange> } where ranges.size >= 1

pub fn Schedule.new(policy: Policy) -> Schedule {
  cap = fine(policy.max_wait else longest_duration)
  first = min(fine(policy.first_wait), cap)
  var base = Base { low: first, high: first }, ranges = List<WaitRange>()
  loop {
    decreases (cap - base.low) + (cap - base.high)

    next = base.grown(policy.growth, cap)
    ranges.push(with_jitter(policy.jitter, first, base, next))
    if next == base { return Schedule { ranges } }
    base = next
  }
}

// Retry 1 is a call's second attempt.
pub fn Schedule.before_retry(self, retry: Int) -> WaitRange {
  require retry >= 1

  @ranges[min(retry, @ranges.size) - 1]
}

// Base waits are counted in millionths of a microsecond, since rounding each to a microsecond would
// add up to an error that a user could see.
const fine_per_micro: i128 = 1_000_000
const longest_duration = (1 << 60) * 1us

type Fine = i128 where 0 <= it <= 1_152_921_504_606_846_976_000_000  // The longest Duration.

fn fine(span: Span) -> Fine { i128(span.micros()) * fine_per_micro }

// The exact base wait is somewhere from low to high. Everything is rounded outward, so that
// rounding never puts a fair wait outside its range.
data Base { low: Fine, high: Fine } where low <= high

fn Base.grown(self, growth: Growth, cap: Fine) -> Base {
  require @high <= cap
  claim @low <= result.low and @high <= result.high <= cap

  // A product that overflows is far above any cap.
  low = i128(@low).checked_mul(growth.units) else return Base { low: cap, high: cap }
  high = i128(@high).checked_mul(growth.units)
    else return Base { low: min(low / 100, cap), high: cap }
  Base { low: min(low / 100, cap), high: min(divide_up(high, 100), cap) }
}

fn with_jitter(jitter: Jitter, first: Fine, base: Base, next: Base) -> WaitRange {
  require first <= next.high

  match jitter {
    :exact => enclosing(base.low, base.high)
    :full => enclosing(0, base.high)
    :equal => enclosing(base.low / 2, base.high)
    :spread(percent) =>
      enclosing(base.low * (100 - percent) / 100, divide_up(base.high * (100 + percent), 100))
    :added(extra) => enclosing(base.low, base.high + fine(extra))
    :decorrelated => enclosing(first, next.high)
  }
}

// Rounds two fine counts outward to microseconds.
fn enclosing(low: Fine, high: i128) -> WaitRange {
  require low <= high <= 1 << 82

  WaitRange {
    shortest: Int(low / fine_per_micro) * 1us,
    longest: Int(divide_up(high, fine_per_micro)) * 1us,
  }
}

fn divide_up(n: i128, divisor: i128) -> i128 {
  require n >= 0, divisor >= 1

  n / divisor + Int(n % divisor != 0)
}
