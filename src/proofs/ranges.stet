part of ranges

// Rule 1 rests on this. A wait in the exact range is in the rounded one too.
pub proof fn rounding_is_outward(policy: Policy, retry: Int, wait: Duration) {
  require retry >= 1, is_in_range(policy, retry, wait)
  claim shortest_wait(policy, retry) <= wait.micros() <= longest_wait(policy, retry)

  unfold shortest_wait(policy, retry)
  unfold longest_wait(policy, retry)
  rounded_down_is_below(policy, retry - 1)
  rounded_up_is_above(policy, retry - 1)
  scale = scale_after(retry - 1)
  base = exact_base(policy, retry - 1)
  low = base_rounded_down(policy, retry - 1)
  high = base_rounded_up(policy, retry - 1)
  waited = wait.micros() * 1_000_000
  if policy.jitter is :decorrelated {
    rounded_up_is_above(policy, retry)
    prove scale_after(retry) == 100 * scale
    if base_rounded_up(policy, retry) < 1_000_000 * longest_micros {
      cancel(waited, base_rounded_up(policy, retry), scale_after(retry))
    }
  } else if policy.jitter is :spread(percent) {
    scale_up(low * scale, base * 1_000_000, 100 - percent)
    cancel(low * (100 - percent), 100 * waited, scale)
    if high < 1_000_000 * longest_micros {
      scale_up(base * 1_000_000, high * scale, 100 + percent)
      cancel(100 * waited, high * (100 + percent), scale)
    }

    scale_up(100, 100 + percent, high)
  } else if policy.jitter is :added(extra) {
    cancel(low, waited, scale)
    if high < 1_000_000 * longest_micros {
      cancel(waited, high + extra.micros() * 1_000_000, scale)
    }
  } else {
    if policy.jitter is :exact { cancel(low, waited, scale) }
    if policy.jitter is :equal { cancel(low, 2 * waited, scale) }
    if policy.jitter is :full { cancel(0, waited, scale) }
    if high < 1_000_000 * longest_micros { cancel(waited, high, scale) }
  }
}

spec fn uncapped(policy: Policy, growths: Int) -> Int {
  require growths >= 0

  1_000_000 * policy.first_wait.micros() * policy.growth.units.power(growths)
}

proof fn rounded_down_is_below(policy: Policy, growths: Int) {
  require growths >= 0
  decreases growths
  claim base_rounded_down(policy, growths) * scale_after(growths) <= uncapped(policy, growths)
  claim base_rounded_down(policy, growths) * scale_after(growths)
    <= exact_base(policy, growths) * 1_000_000

  if growths > 0 {
    rounded_down_is_below(policy, growths - 1)
    before = base_rounded_down(policy, growths - 1)
    scale = scale_after(growths - 1)
    prove scale_after(growths) == 100 * scale
    prove uncapped(policy, growths) == uncapped(policy, growths - 1) * policy.growth.units
    scale_up(before * scale, uncapped(policy, growths - 1), policy.growth.units)
  }
}

proof fn rounded_up_is_above(policy: Policy, growths: Int) {
  require growths >= 0
  decreases growths
  claim base_rounded_up(policy, growths) == cap_of(policy)
    or uncapped(policy, growths) <= base_rounded_up(policy, growths) * scale_after(growths)
  claim base_rounded_up(policy, growths) == 1_000_000 * longest_micros
    or exact_base(policy, growths) * 1_000_000
      <= base_rounded_up(policy, growths) * scale_after(growths)

  if growths > 0 {
    rounded_up_is_above(policy, growths - 1)
    before = base_rounded_up(policy, growths - 1)
    scale = scale_after(growths - 1)
    if base_rounded_up(policy, growths) < cap_of(policy) {
      scale_up(uncapped(policy, growths - 1), before * scale, policy.growth.units)
    }
  }
}

proof fn scale_up(a: Int, b: Int, factor: Int) {
  require a <= b, factor >= 0
  claim a * factor <= b * factor
}

proof fn cancel(a: Int, b: Int, factor: Int) {
  require a * factor <= b * factor, factor > 0
  claim a <= b
}

// Once the base wait has stopped growing, every later retry has the same range.
pub proof fn stays_steady(policy: Policy, steady: Int, retry: Int) {
  require 1 <= steady <= retry
  require base_rounded_down(policy, steady) == base_rounded_down(policy, steady - 1)
  require base_rounded_up(policy, steady) == base_rounded_up(policy, steady - 1)
  claim shortest_wait(policy, retry) == shortest_wait(policy, steady)
  claim longest_wait(policy, retry) == longest_wait(policy, steady)

  base_stays_steady(policy, steady, retry)
}

proof fn base_stays_steady(policy: Policy, steady: Int, retry: Int) {
  require 1 <= steady <= retry
  require base_rounded_down(policy, steady) == base_rounded_down(policy, steady - 1)
  require base_rounded_up(policy, steady) == base_rounded_up(policy, steady - 1)
  decreases retry
  claim base_rounded_down(policy, retry) == base_rounded_down(policy, steady)
    and base_rounded_down(policy, retry - 1) == base_rounded_down(policy, steady)
  claim base_rounded_up(policy, retry) == base_rounded_up(policy, steady)
    and base_rounded_up(policy, retry - 1) == base_rounded_up(policy, steady)

  if retry > steady { base_stays_steady(policy, steady, retry - 1) }
}
