// The waits that a policy allows, in exact arithmetic and as they're rounded. Only claims use
// these, and they share no code with the audit. Retry 1 is a call's second attempt.
import ./policies { Policy }

part proofs/ranges

// The random range as README.md gives it, with no rounding. Both sides of each comparison are
// multiplied by 100 for each time that the wait has grown, so that nothing is divided.
pub spec fn is_in_range(policy: Policy, retry: Int, wait: Duration) -> Bool {
  require retry >= 1

  scale = scale_after(retry - 1)
  base = exact_base(policy, retry - 1)
  waited = wait.micros() * scale
  match policy.jitter {
    :exact => waited == base
    :full => 0 <= waited <= base
    :equal => base <= 2 * waited and waited <= base
    :spread(percent) => base * (100 - percent) <= 100 * waited <= base * (100 + percent)
    :added(extra) => base <= waited <= base + extra.micros() * scale
    :decorrelated =>
      exact_base(policy, 0) <= wait.micros() and 100 * waited <= exact_base(policy, retry)
  }
}

// The base wait in microseconds after it has grown this many times, multiplied by their scale.
spec fn exact_base(policy: Policy, growths: Int) -> Int {
  require growths >= 0

  grown = policy.first_wait.micros() * policy.growth.units.power(growths)
  if policy.max_wait is some(cap) { min(grown, cap.micros() * scale_after(growths)) } else { grown }
}

spec fn scale_after(growths: Int) -> Int {
  require growths >= 0

  100.power(growths)
}

// The range that's reported, in microseconds. `rounding_is_outward` shows that it holds the exact
// one.
pub spec fn shortest_wait(policy: Policy, retry: Int) -> Int {
  opaque

  claim 0 <= result <= longest_micros

  base = base_rounded_down(policy, retry - 1)
  fine = match policy.jitter {
    :exact | :added(_) => base
    :full => 0
    :equal => base / 2
    :spread(percent) => base * (100 - percent) / 100
    :decorrelated => base_rounded_down(policy, 0)
  }

  fine / 1_000_000
}

pub spec fn longest_wait(policy: Policy, retry: Int) -> Int {
  opaque

  claim result >= 0

  base = base_rounded_up(policy, retry - 1)
  fine = match policy.jitter {
    :exact | :full | :equal => base
    :spread(percent) => (base * (100 + percent) + 99) / 100
    :added(extra) => base + extra.micros() * 1_000_000
    :decorrelated => base_rounded_up(policy, retry)
  }

  min((fine + 999_999) / 1_000_000, longest_micros)
}

pub const longest_micros = 1 << 60  // No Duration is longer.

// These three are in millionths of a microsecond.
pub spec fn base_rounded_down(policy: Policy, growths: Int) -> Int {
  decreases growths
  claim 0 <= result <= cap_of(policy)

  if growths <= 0 {
    return min(policy.first_wait.micros() * 1_000_000, cap_of(policy))
  }

  min(base_rounded_down(policy, growths - 1) * policy.growth.units / 100, cap_of(policy))
}

pub spec fn base_rounded_up(policy: Policy, growths: Int) -> Int {
  decreases growths
  claim 0 <= result <= cap_of(policy)

  if growths <= 0 {
    return min(policy.first_wait.micros() * 1_000_000, cap_of(policy))
  }

  min((base_rounded_up(policy, growths - 1) * policy.growth.units + 99) / 100, cap_of(policy))
}

pub spec fn cap_of(policy: Policy) -> Int {
  1_000_000 * if policy.max_wait is some(cap) { cap.micros() } else { longest_micros }
}
