import polite { Attempt, Policy, Violation, WaitRange, audit, wait_range }
import ./helpers { lenient, problems, three_tries, tried, under }

// Waits 50 to 100 ms, and then 100 to 200 ms.
const app = Policy { layer: "app", max_attempts: 3, first_wait: 100ms, jitter: :equal }
const first_range = WaitRange { shortest: 50ms, longest: 100ms }

// Attempts a1, a2 and so on, which each take 10 ms and have these waits between them.
fn waiting(waits: [Int]) -> List<Attempt> {
  var log: List<Attempt> = [tried("a1", 0, 10)], end = 10
  for index, wait in waits {
    log.push(tried("a{index + 2}", end + wait, end + wait + 10))
    end += wait + 10
  }

  log
}

test "every wait inside the random range is accepted" {
  for first in 50..=100 {
    for second in [100, 101, 150, 200] { expect problems(waiting([first, second]), [app]) == [] }
  }
}

test "a wait just outside the range is flagged" {
  expect wait_range(app, 1) == first_range
  expect problems(waiting([49]), [app]) == [("a2", :wait_too_short(49ms, first_range))]
  expect problems(waiting([101]), [app]) == [("a2", :wait_too_long(101ms, first_range))]
}

test "a wait that doesn't grow is flagged" {
  expect problems(waiting([60, 60]), [app]) == [("a3", :wait_too_short(60ms, wait_range(app, 2)))]
}

test "a retry that overlaps the attempt before it is too soon, even with full jitter" {
  expect problems(waiting([-1])) == [("a2", :wait_too_short(-1ms, wait_range(lenient("app"), 1)))]
}

test "the tolerance widens the range at both ends" {
  expect problems(waiting([45, 205]), [app], 5ms) == []
  expect problems(waiting([44, 206]), [app], 5ms).size == 2
}

test "a large tolerance excuses not waiting at all" {
  log = waiting([0, 0])
  expect problems(log, three_tries, 200ms) == []
  expect problems(log, three_tries, 199ms)
    == [("a3", :wait_too_short(0s, WaitRange { shortest: 200ms, longest: 200ms }))]
}

test "a log that begins in the middle of a call can get its client accused" {
  log = [tried("a", 0, 0), tried("b", 100, 100), tried("c", 300, 300)]
  expect problems(log, three_tries) == []
  expect problems(log[1..], three_tries)
    == [("c", :wait_too_long(200ms, WaitRange { shortest: 100ms, longest: 100ms }))]
}

test "each attempt past the limit is flagged" {
  expect problems(waiting([50, 100, 200, 400]), [app])
    == [("a4", :too_many_attempts(4, 3)), ("a5", :too_many_attempts(5, 3))]
}

test "attempts are counted in order of time, and reported in the log's order" {
  expect problems(waiting([50, 100, 200, 400]).reversed(), [app])
    == [("a5", :too_many_attempts(5, 3)), ("a4", :too_many_attempts(4, 3))]
}

test "a call has to be over by its deadline" {
  log = waiting([50, 100])
  expect problems(log, [Policy { ..app, deadline: 180ms }]) == []
  expect problems(log, [Policy { ..app, deadline: 179ms }]) == [("a3", :past_deadline(1ms))]
  expect problems(log, [Policy { ..app, deadline: 179ms }], 1ms) == []
  expect problems(log[..1], [Policy { ..app, deadline: 4ms }]) == [("a1", :past_deadline(6ms))]
}

const once = Policy { ..lenient("db"), max_attempts: 1, deadline: 5ms }

test "the count and the deadline start again when the caller retries" {
  log = waiting([50])
    + [under("a1", "db", tried("d1", 1, 2)), under("a2", "db", tried("d2", 61, 62))]
  expect problems(log, [app, once]) == []
}

test "different operations for one parent aren't retries" {
  other = Attempt { ..under("a1", "db", tried("d2", 3, 4)), operation: "put" }
  expect problems([tried("a1", 0, 10), under("a1", "db", tried("d1", 1, 2)), other], [app, once])
    == []
}

test "a retry counts when another client takes it over, and in an orphan" {
  parent = each("a1", "lost")
  second = Attempt { ..under(parent, "db", tried("d2", 3, 4)), client: "db-2" }
  log = [tried("a1", 0, 10), under(parent, "db", tried("d1", 1, 2)), second]
  expect audit(log, [app, once]).violations
    == [Violation { attempt: "d2", layer: "db", client: "db-2", problem: :too_many_attempts(2, 1) }]
}
