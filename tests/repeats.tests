import polite { Attempt }
import ./helpers { charge, limited, problems, tried, under }

test "every retry after a permanent error is flagged, whatever the tolerance" {
  log = [tried("a", 0, 10, :permanent), tried("b", 10, 20), tried("c", 30, 40, :success)]
  expect problems(log, tolerance: each(0s, 1h))
    == [("b", :after_permanent_error("a")), ("c", :after_permanent_error("a"))]
}

test "an attempt that began before the permanent error arrived isn't blamed for it" {
  expect problems([tried("a", 0, 10, :permanent), tried("b", 9, 20)], tolerance: 1s) == []
}

test "an attempt that took no time comes before one that started with it" {
  expect problems([tried("b", 5, 9), tried("a", 5, 5, :permanent)])
    == [("b", :after_permanent_error("a"))]
}

test "an unsafe operation may only be repeated if it's known to have done nothing" {
  expect problems([charge("a", 0, 10), charge("b", 10, 20, :success)]) == []
  log = [charge("a", 0, 10, each(:unknown, :success)), charge("b", 20, 30), charge("c", 40, 50)]
  expect problems(log, tolerance: each(0s, 1h))
    == [("b", :unsafe_repeat("a")), ("c", :unsafe_repeat("a"))]
}

test "an outcome is unknown until its attempt ends" {
  log = [charge("a", 0, 50), charge("b", 10, 20), charge("c", 30, 40), charge("d", 50, 60)]
  expect problems(log, tolerance: 1s) == [("b", :unsafe_repeat("a")), ("c", :unsafe_repeat("a"))]
}

test "a safe operation may be repeated after a timeout" {
  expect problems([tried("a", 0, 10, :unknown), tried("b", 20, 30)]) == []
}

test "an operation is unsafe if either attempt says so" {
  is_first_safe = each(false, true)
  first = Attempt { ..charge("a", 0, 10, :unknown), is_safe_to_repeat: is_first_safe }
  second = Attempt { ..charge("b", 20, 30), is_safe_to_repeat: not is_first_safe }
  expect problems([first, second]) == [("b", :unsafe_repeat("a"))]
}

// The app retries, and each layer below it makes just one attempt each time.
fn repeated_from_above(first: Attempt, second: Attempt) -> List<Attempt> {
  [
    tried("a1", 0, 10),
    under("a1", "api", tried("b1", 1, 9)),
    under("b1", "db", first),
    tried("a2", 20, 30),
    under("a2", "api", tried("b2", 21, 29)),
    under("b2", "db", second),
  ]
}

test "a repeat is flagged when it comes from a retry two layers up" {
  expect problems(repeated_from_above(charge("c1", 2, 8, :unknown), charge("c2", 22, 28)))
    == [("c2", :unsafe_repeat("c1"))]
  expect problems(repeated_from_above(tried("c1", 2, 8, :permanent), tried("c2", 22, 28)))
    == [("c2", :after_permanent_error("c1"))]
}

test "the same operation for another request isn't a repeat" {
  expect problems([
    tried("a", 0, 10),
    under("a", "db", charge("c1", 2, 8, :unknown)),
    Attempt { ..tried("b", 20, 30), client: "bo" },
    under("b", "db", charge("c2", 22, 28)),
  ]) == []
}

test "orphans are flagged too" {
  parent = each("lost", "c1")
  log = [under(parent, "db", charge("c1", 2, 8, :unknown)), under(parent, "db", charge("c2", 8, 9))]
  if parent == "lost" {
    expect problems(log) == [("c2", :unsafe_repeat("c1"))]
  } else {
    expect problems(log) == [("c2", :unsafe_repeat("c1")), ("c2", :outlived_caller("c1", 1ms))]
  }
}

// The api retries, below an attempt that has itself or one of its own descendants as its parent.
fn below_circle(first: Attempt, second: Attempt) -> List<Attempt> {
  [
    under(each("a", "b1", "b2", "c1", "c2"), "app", tried("a", 0, 30)),
    under("a", "api", tried("b1", 1, 9)),
    under("b1", "db", first),
    under("a", "api", tried("b2", 21, 29)),
    under("b2", "db", second),
  ]
}

test "an unsafe repeat from a caller's retry is flagged when the parents loop" {
  expect problems(below_circle(charge("c1", 2, 8, :unknown), charge("c2", 22, 28)))
    == [("c2", :unsafe_repeat("c1"))]
}

test "so is a retry after a permanent error" {
  expect problems(below_circle(tried("c1", 2, 8, :permanent), tried("c2", 22, 28)))
    == [("c2", :after_permanent_error("c1"))]
}

test "an attempt's repeats are listed before its other problems, with a permanent error first" {
  log = [charge("a", 0, 10, :unknown), charge("b", 10, 20, :permanent), charge("c", 20, 30)]
  expect problems(log, [limited("app", 2)]) == [
    ("b", :unsafe_repeat("a")),
    ("c", :after_permanent_error("b")),
    ("c", :unsafe_repeat("a")),
    ("c", :too_many_attempts(3, 2)),
  ]
}
