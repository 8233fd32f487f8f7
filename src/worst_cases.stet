// Works out the most attempts that policies permit.
import ./policies { Policy, Span }
import ./ranges { shortest_wait }
import ./waits { Schedule }

// A bound is astronomical if it has a limit that doesn't fit in an Int.
pub type Bound = at_most(Int) | astronomical | unlimited

Bound is Shown {
  fn text(self) -> Text {
    match self {
      :at_most(n) => "{n}"
      :astronomical => "over {Int.max_value()}"
      :unlimited => "unlimited"
    }
  }
}

// A key that sorts bounds from the lowest to the highest.
internal fn Bound.rank(self) -> (Int, Int) {
  match self {
    :at_most(n) => (0, n)
    :astronomical => (1, 0)
    :unlimited => (2, 0)
  }
}

// Each attempt that one layer makes lets the next layer make all of its own.
pub fn product(above: Bound, below: Bound) -> Bound {
  claim (result is :unlimited) == (above is :unlimited or below is :unlimited)
  claim if above is :at_most(a) and below is :at_most(b) and a >= 0 and b >= 0 {
    if a * b <= Int.max_value() {
      result is :at_most(n) and n == a * b
    } else {
      result is :astronomical
    }
  }

  claim if result is :at_most(_) { above is :at_most(_) and below is :at_most(_) }

  if above is :unlimited or below is :unlimited { return :unlimited }
  if above is :at_most(a) and below is :at_most(b) and a.checked_mul(b) is some(n) {
    return :at_most(n)
  }

  :astronomical
}

// The most attempts that one call can make. That's fewer than `max_attempts` if even the shortest
// waits don't leave room for them all before the deadline.
pub fn of_call(policy: Policy) -> Bound {
  claim result is :unlimited or result is :at_most(most) and most >= 1
  claim every attempts: Int {
    if attempts >= 1 { allows(result, attempts) == permits(policy, attempts) }
  }

  by_count = policy.max_attempts
  by_time = policy.deadline.map(deadline => attempts_within(policy, deadline)) else none
  if by_count is some(count) and by_time is some(fitting) { return :at_most(min(count, fitting)) }
  :at_most((by_count else by_time) else return :unlimited)
}

// Supposes that attempts take no time. Returns none if the waits needn't take any either.
fn attempts_within(policy: Policy, deadline: Span) -> Int? {
  claim if result is some(most) { most >= 1 }
  claim every attempts: Int {
    if attempts >= 1 {
      (least_time(policy, attempts) <= deadline.micros()) == (attempts <= (result else attempts))
    }
  }

  schedule = Schedule(policy)
  var time_left: Duration = deadline
  for index, range in schedule.ranges {
    invariant 0 <= time_left.micros() == deadline.micros() - least_time(policy, index + 1)

    prove least_time(policy, index + 2) == least_time(policy, index + 1) + range.shortest.micros()
    if range.shortest > time_left { return index + 1 }
    time_left -= range.shortest
  }

  steady_wait = schedule.ranges[schedule.ranges.size - 1].shortest
  prove every attempts: Int {
    if attempts > schedule.ranges.size {
      least_time(policy, attempts)
        == least_time(policy, schedule.ranges.size + 1)
          + (attempts - schedule.ranges.size - 1) * steady_wait.micros()
    }
  } by {
    time_grows_steadily(policy, schedule, attempts)
  }

  if steady_wait == 0s { none } else { schedule.ranges.size + 1 + time_left / steady_wait }
}

pub spec fn allows(bound: Bound, attempts: Int) -> Bool {
  if bound is :at_most(most) { attempts <= most } else { true }
}

// A call can make this many attempts without breaking its policy.
pub spec fn permits(policy: Policy, attempts: Int) -> Bool {
  (if policy.max_attempts is some(limit) { attempts <= limit })
    and if policy.deadline is some(deadline) { least_time(policy, attempts) <= deadline.micros() }
}

// The shortest waits between this many attempts, in microseconds.
pub spec fn least_time(policy: Policy, attempts: Int) -> Int {
  decreases attempts
  claim result >= 0

  if attempts <= 1 {
    0
  } else {
    least_time(policy, attempts - 1) + shortest_wait(policy, attempts - 1)
  }
}

proof fn time_grows_steadily(policy: Policy, schedule: Schedule, attempts: Int) {
  require waits.is_schedule_of(policy, schedule), attempts > schedule.ranges.size
  decreases attempts
  claim least_time(policy, attempts)
    == least_time(policy, schedule.ranges.size + 1)
      + (attempts - schedule.ranges.size - 1)
        * schedule.ranges[schedule.ranges.size - 1].shortest.micros()

  if attempts > schedule.ranges.size + 1 {
    time_grows_steadily(policy, schedule, attempts - 1)
    waits.covers_retry(policy, schedule, attempts - 1)
  }
}
