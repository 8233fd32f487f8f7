// Works out which waits a policy allows before each retry.
import ./policies { Growth, Jitter, Policy, Span }
import ./ranges as exact { base_rounded_down, base_rounded_up, longest_wait, shortest_wait }

// Both ends are allowed.
pub data WaitRange { shortest: Duration, longest: Duration } where 0s <= shortest <= longest

// The range for each retry, up to the one where the waits stop growing. Since they grow by at least
// 1%, that's a few thousand at most.
pub type Schedule { pub readonly ranges: List<WaitRange> } where ranges.size >= 1

pub fn Schedule.new(policy: Policy) -> Schedule {
  claim is_schedule_of(policy, result)

  cap = fine(policy.max_wait else longest_duration)
  first = min(fine(policy.first_wait), cap)
  var base = Base { low: first, high: first }, ranges = List<WaitRange>()
  loop {
    decreases (cap - base.low) + (cap - base.high)
    invariant is_base_after(policy, ranges.size, base)
    invariant every index, range in ranges { is_range_of(policy, index + 1, range) }

    next = base.grown(policy.growth, cap)
    prove is_base_after(policy, ranges.size + 1, next)
    range = with_jitter(policy.jitter, first, base, next)
    prove is_range_of(policy, ranges.size + 1, range) by {
      unfold shortest_wait(policy, ranges.size + 1)
      unfold longest_wait(policy, ranges.size + 1)
    }

    ranges.push(range)
    if next == base { return Schedule { ranges } }
    base = next
  }
}

// Retry 1 is a call's second attempt.
pub fn Schedule.before_retry(self, retry: Int) -> WaitRange {
  require retry >= 1

  @ranges[min(retry, @ranges.size) - 1]
}

// Base waits are counted in millionths of a microsecond, since rounding each to a microsecond would
// add up to an error that a user could see.
const fine_per_micro: i128 = 1_000_000
const longest_duration = (1 << 60) * 1us

type Fine = i128 where 0 <= it <= 1_152_921_504_606_846_976_000_000  // The longest Duration.

fn fine(span: Span) -> Fine { i128(span.micros()) * fine_per_micro }

// The exact base wait is somewhere from low to high. Everything is rounded outward, so that
// rounding never puts a fair wait outside its range.
data Base { low: Fine, high: Fine } where low <= high

fn Base.grown(self, growth: Growth, cap: Fine) -> Base {
  require @high <= cap
  claim @low <= result.low and @high <= result.high <= cap
  claim result.low == min(@low * growth.units / 100, cap)
  claim result.high == min((@high * growth.units + 99) / 100, cap)

  // A product that overflows is far above any cap.
  low = i128(@low).checked_mul(growth.units) else return Base { low: cap, high: cap }
  high = i128(@high).checked_mul(growth.units)
    else return Base { low: min(low / 100, cap), high: cap }
  Base { low: min(low / 100, cap), high: min(divide_up(high, 100), cap) }
}

fn with_jitter(jitter: Jitter, first: Fine, base: Base, next: Base) -> WaitRange {
  require first <= next.high

  match jitter {
    :exact => enclosing(base.low, base.high)
    :full => enclosing(0, base.high)
    :equal => enclosing(base.low / 2, base.high)
    :spread(percent) =>
      enclosing(base.low * (100 - percent) / 100, divide_up(base.high * (100 + percent), 100))
    :added(extra) => enclosing(base.low, base.high + fine(extra))
    :decorrelated => enclosing(first, next.high)
  }
}

// Rounds two fine counts outward to microseconds.
fn enclosing(low: Fine, high: i128) -> WaitRange {
  require low <= high <= 1 << 82
  claim result.shortest.micros() == low / 1_000_000
  claim result.longest.micros() == min((high + 999_999) / 1_000_000, exact.longest_micros)

  WaitRange {
    shortest: Int(low / fine_per_micro) * 1us,
    longest: Int(divide_up(high, fine_per_micro)) * 1us,
  }
}

fn divide_up(n: i128, divisor: i128) -> i128 {
  require n >= 0, divisor >= 1

  n / divisor + Int(n % divisor != 0)
}

// It has the policy's ranges, as far as the retry after which they stay the same.
pub spec fn is_schedule_of(policy: Policy, schedule: Schedule) -> Bool {
  steady = schedule.ranges.size
  (every index, range in schedule.ranges { is_range_of(policy, index + 1, range) })
    and base_rounded_down(policy, steady) == base_rounded_down(policy, steady - 1)
    and base_rounded_up(policy, steady) == base_rounded_up(policy, steady - 1)
}

pub spec fn is_range_of(policy: Policy, retry: Int, range: WaitRange) -> Bool {
  range.shortest.micros() == shortest_wait(policy, retry)
    and range.longest.micros() == longest_wait(policy, retry)
}

spec fn is_base_after(policy: Policy, growths: Int, base: Base) -> Bool {
  base.low == base_rounded_down(policy, growths) and base.high == base_rounded_up(policy, growths)
}

pub proof fn covers_retry(policy: Policy, schedule: Schedule, retry: Int) {
  require is_schedule_of(policy, schedule), retry >= 1
  claim is_range_of(policy, retry, schedule.ranges[min(retry, schedule.ranges.size) - 1])

  if retry > schedule.ranges.size { exact.stays_steady(policy, schedule.ranges.size, retry) }
}
