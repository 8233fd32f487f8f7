// Works out the most attempts that policies permit.
import ./policies { Policy }
import ./waits { Schedule }

// A bound is astronomical if it has a limit that doesn't fit in an Int.
pub type Bound = at_most(Int) | astronomical | unlimited

Bound is Shown {
  fn text(self) -> Text {
    match self {
      :at_most(n) => "{n}"
      :astronomical => "over {Int.max_value()}"
      :unlimited => "unlimited"
    }
  }
}

// A key that sorts bounds from the lowest to the highest.
internal fn Bound.rank(self) -> (Int, Int) {
  match self {
    :at_most(n) => (0, n)
    :astronomical => (1, 0)
    :unlimited => (2, 0)
  }
}

// Each attempt that one layer makes lets the next layer make all of its own.
pub fn product(above: Bound, below: Bound) -> Bound {
  claim (result is :unlimited) == (above is :unlimited or below is :unlimited)
  claim if above is :at_most(a) and below is :at_most(b) and a >= 0 and b >= 0 {
    if a * b <= Int.max_value() {
      result is :at_most(n) and n == a * b
    } else {
      result is :astronomical
    }
  }

  claim if result is :at_most(_) { above is :at_most(_) and below is :at_most(_) }

  if above is :unlimited or below is :unlimited { return :unlimited }
  if above is :at_most(a) and below is :at_most(b) and a.checked_mul(b) is some(n) {
    return :at_most(n)
  }

  :astronomical
}

// The most attempts that one call can make. That's fewer than `max_attempts` if even the shortest
// waits don't leave room for them all before the deadline.
pub fn of_call(policy: Policy) -> Bound {
  by_count = policy.max_attempts
  by_time = policy.deadline.map(deadline => attempts_within(Schedule(policy), deadline)) else none
  if by_count is some(count) and by_time is some(fitting) { return :at_most(min(count, fitting)) }
  :at_most((by_count else by_time) else return :unlimited)
}

// Supposes that attempts take no time. Returns none if the waits needn't take any either.
fn attempts_within(schedule: Schedule, deadline: Duration) -> Int? {
  var time_left = deadline
  for index, range in schedule.ranges {
    if range.shortest > time_left { return index + 1 }
    time_left -= range.shortest
  }

  steady_wait = schedule.ranges[schedule.ranges.size - 1].shortest
  if steady_wait == 0s { none } else { schedule.ranges.size + 1 + time_left / steady_wait }
}
