// Works out the most attempts that policies permit.
import ./policies { Policy, Span }
import ./ranges { shortest_wait }
import ./waits { Schedule }

// A bound is astronomical if it has a limit that doesn't fit in an Int.
pub type Bound = at_most(Int) | astronomical | unlimited

Bound is Shown {
  fn text(self) -> Text {
    match self {
      :at_most(n) => "{n}"
      :astronomical => "over {Int.max_value()}"
      :unlimited => "unlimited"
    }
  }
}

// A key that sorts bounds from the lowest to the highest.
internal fn Bound.rank(self) -> (Int, Int) {
  match self {
    :at_most(n) => (0, n)
    :astronomical => (1, 0)
    :unlimited => (2, 0)
  }
}

// Each attempt that one layer makes lets the next layer make all of its own.
pub fn product(above: Bound, below: Bound) -> Bound {
  claim (result is :unlimited) == (above is :unlimited or below is :unlimited)
  claim if above is :at_most(a) and below is :at_most(b) and a >= 0 and b >= 0 {
    if a * b <= Int.max_value() {
      result is :at_most(n) and n == a * b
    } else {
      result is :astronomical
    }
  }

  claim if result is :at_most(_) { above is :at_most(_) and below is :at_most(_) }

  if above is :unlimited or below is :unlimited { return :unlimited }
  if above is :at_most(a) and below is :at_most(b) and a.checked_mul(b) is some(n) {
    return :at_most(n)
  }

  :astronomical
}

// The most attempts that one call can make. That's fewer than `max_attempts` if even the shortest
// waits and hedges don't leave room for them all before the deadline.
pub fn of_call(policy: Policy) -> Bound {
  claim result is :unlimited or result is :at_most(most) and most >= 1
  claim every attempts: Int {
    if attempts >= 1 { allows(result, attempts) == permits(policy, attempts) }
  }

  by_count = policy.max_attempts
  by_time = policy.deadline.map(deadline => attempts_within(policy, deadline)) else none
  if by_count is some(count) and by_time is some(fitting) { return :at_most(min(count, fitting)) }
  :at_most((by_count else by_time) else return :unlimited)
}

// Supposes that each retry comes as soon as it may. Returns none if they needn't take any time.
fn attempts_within(policy: Policy, deadline: Span) -> Int? {
  claim if result is some(most) { most >= 1 }
  claim every attempts: Int {
    if attempts >= 1 {
      (least_time(policy, attempts) <= deadline.micros()) == (attempts <= (result else attempts))
    }
  }

  schedule = Schedule(policy)
  var time_left: Duration = deadline
  for index, range in schedule.ranges {
    invariant 0 <= time_left.micros() == deadline.micros() - earliest_start(policy, index + 1)
    invariant least_time(policy, index + 1) <= deadline.micros()

    pace = quickest_pace(policy, range.shortest)
    prove earliest_start(policy, index + 2) == earliest_start(policy, index + 1) + pace.gap.micros()
    prove least_time(policy, index + 2) == max(
      least_time(policy, index + 1),
      earliest_start(policy, index + 2) + pace.overlap.micros(),
    )
    if pace.gap + pace.overlap > time_left { return index + 1 }
    time_left -= pace.gap
  }

  steady = quickest_pace(policy, schedule.ranges[schedule.ranges.size - 1].shortest)
  prove every attempts: Int {
    if attempts > schedule.ranges.size {
      least_time(policy, attempts) == max(
        least_time(policy, schedule.ranges.size),
        earliest_start(policy, schedule.ranges.size + 1)
          + (attempts - schedule.ranges.size - 1) * steady.gap.micros()
          + steady.overlap.micros(),
      )
    }
  } by {
    time_grows_steadily(policy, schedule, attempts)
  }

  if steady.gap == 0s { return none }
  schedule.ranges.size + 1 + (time_left - steady.overlap) / steady.gap
}

// A retry starts `gap` after the previous attempt did, which then runs for `overlap` more.
data Pace { gap: Duration, overlap: Duration }

// A client can wait after an attempt that took no time, or hedge one that's just about to end.
fn quickest_pace(policy: Policy, shortest: Duration) -> Pace {
  if policy.hedge_after is some(delay) and delay < shortest {
    Pace { gap: delay, overlap: 1us }
  } else {
    Pace { gap: shortest, overlap: 0s }
  }
}

pub spec fn allows(bound: Bound, attempts: Int) -> Bool {
  if bound is :at_most(most) { attempts <= most } else { true }
}

// A call can make this many attempts without breaking its policy.
pub spec fn permits(policy: Policy, attempts: Int) -> Bool {
  (if policy.max_attempts is some(limit) { attempts <= limit })
    and if policy.deadline is some(deadline) { least_time(policy, attempts) <= deadline.micros() }
}

// How soon this many attempts can all have ended, in microseconds. An attempt that's hedged has to
// outlast the start of its hedge.
pub spec fn least_time(policy: Policy, attempts: Int) -> Int {
  decreases attempts
  claim result >= 0

  if attempts <= 1 { return 0 }
  is_hedged = least_gap(policy, attempts - 1) < shortest_wait(policy, attempts - 1)
  max(
    least_time(policy, attempts - 1),
    earliest_start(policy, attempts) + if is_hedged { 1 } else { 0 },
  )
}

// How long after a call began its attempt with this number can start.
pub spec fn earliest_start(policy: Policy, number: Int) -> Int {
  decreases number
  claim result >= 0

  if number <= 1 {
    0
  } else {
    earliest_start(policy, number - 1) + least_gap(policy, number - 1)
  }
}

spec fn least_gap(policy: Policy, retry: Int) -> Int {
  wait = shortest_wait(policy, retry)
  if policy.hedge_after is some(delay) { min(wait, delay.micros()) } else { wait }
}

proof fn time_grows_steadily(policy: Policy, schedule: Schedule, attempts: Int) {
  require waits.is_schedule_of(policy, schedule), attempts > schedule.ranges.size
  decreases attempts

  spec steady = schedule.ranges.size
  spec gap = least_gap(policy, steady)
  spec overlap = if gap < shortest_wait(policy, steady) { 1 } else { 0 }

  claim earliest_start(policy, attempts)
    == earliest_start(policy, steady + 1) + (attempts - steady - 1) * gap
  claim least_time(policy, attempts)
    == max(least_time(policy, steady), earliest_start(policy, attempts) + overlap)

  if attempts > schedule.ranges.size + 1 {
    time_grows_steadily(policy, schedule, attempts - 1)
    waits.covers_retry(policy, schedule, attempts - 1)
  }
}
