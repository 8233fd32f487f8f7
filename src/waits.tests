import big { Nat }
import ./policies { Factor, Percent }

const doubling = Policy { layer: "api", max_attempts: 9, first_wait: 100ms, max_wait: 1s }

fn range_of(policy: Policy, retry: Int) -> (Duration, Duration) {
  range = Schedule(policy).before_retry(retry)
  (range.shortest, range.longest)
}

test "waits grow until they reach the cap, and stay there" {
  waits = [1, 2, 3, 4, 5, 6, 1_000_000].map(retry => range_of(doubling, retry).1)
  expect waits == [100ms, 200ms, 400ms, 800ms, 1s, 1s, 1s]
}

fn third_range(jitter: Jitter) -> (Duration, Duration) {
  range_of(Policy { ..doubling, jitter }, 3)
}

test third_range {
  :exact        => (400ms, 400ms)
  :full         => (0s, 400ms)
  :equal        => (200ms, 400ms)
  :spread(20)   => (320ms, 480ms)
  :added(1s)    => (400ms, 1400ms)
  :decorrelated => (100ms, 800ms)
}

test "jitter may go past the cap" {
  expect range_of(Policy { ..doubling, jitter: :spread(20) }, 8) == (800ms, 1200ms)
}

test "a cap below the first wait shortens that too" {
  expect range_of(Policy { ..doubling, max_wait: 30ms }, 1) == (30ms, 30ms)
}

test "a wait between two microseconds may be rounded either way" {
  expect range_of(Policy { ..doubling, first_wait: 5us, growth: 1.5 }, 2) == (7us, 8us)
}

test "waits with no cap end at the longest Duration" {
  growth = each(Factor.units(101), Factor.units(200), Factor.units(Int.max_value()))
  policy = Policy { ..doubling, first_wait: 1us, growth, max_wait: none, jitter: :spread(100) }
  expect range_of(policy, 1_000_000) == (0s, longest_duration)
  expect Schedule(policy).ranges.size < 5_000
}

type SmallGrowth = Int where 100 <= it <= 300
type EarlyRetry = Int where 1 <= it <= 16

fn nat(n: Int) -> Nat { Nat.from_u64(u64(n)) }

test "a range holds the exact one, and is hardly wider" (
  micros: u32,
  growth: SmallGrowth,
  spread: Percent,
  retry: EarlyRetry,
) {
  (shortest, longest) = range_of(
    Policy {
      layer: "api",
      max_attempts: none,
      first_wait: Int(micros) * 1us,
      growth: Factor.units(growth),
      jitter: :spread(spread),
    },
    retry,
  )

  // Everything is multiplied by 100 for each percentage, so that nothing has to be divided.
  base = nat(micros).mul(nat(growth).pow(retry - 1))
  scale = nat(100).pow(retry)
  (low, high) = (base.mul(nat(100 - spread)), base.mul(nat(100 + spread)))
  expect nat(shortest.micros()).mul(scale).compare(low) <= 0
  expect nat(shortest.micros() + 20).mul(scale).compare(low) > 0
  expect nat(longest.micros()).mul(scale).compare(high) >= 0
  expect nat(longest.micros()).mul(scale).compare(high.add(nat(20).mul(scale))) < 0
}
