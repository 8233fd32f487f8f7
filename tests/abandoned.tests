import ./helpers { problems, tried, under }

test "work that's still running when its caller gives up is flagged" {
  log = [
    tried("a", 0, 100, each(:unknown, :transient, :permanent)),
    under("a", "api", tried("b", 10, 130)),
  ]

  expect problems(log) == [("b", :outlived_caller("a", 30ms))]
  expect problems(log, tolerance: 30ms) == []
}

test "so is a retry that starts afterward, but not work that stops in time" {
  log = [
    tried("a", 0, 100, :unknown),
    under("a", "api", tried("b1", 10, 100)),
    under("a", "api", tried("b2", 150, 160)),
  ]

  expect problems(log) == [("b2", :outlived_caller("a", 60ms))]
}

test "the first caller to give up counts, however far above it is" {
  expect problems([
    under("b", "db", tried("c", 120, 140)),
    under("a", "api", tried("b", 10, 150, each(:success, :unknown))),
    tried("a", 0, 100, :unknown),
  ]) == [("c", :outlived_caller("a", 40ms)), ("b", :outlived_caller("a", 50ms))]

  expect problems([
    tried("a", 0, 100, :unknown),
    under("a", "api", tried("b", 10, 50, :unknown)),
    under("b", "db", tried("c", 20, 140)),
  ]) == [("c", :outlived_caller("b", 90ms))]
}

test "work may go on in the background after a success" {
  expect problems([tried("a", 0, 100, :success), under("a", "api", tried("b", 90, 900))]) == []
}

test "an orphan's work is held to the callers that the log does have" {
  log = [under("lost", "api", tried("b", 0, 50, :unknown)), under("b", "db", tried("c", 1, 60))]
  expect problems(log) == [("c", :outlived_caller("b", 10ms))]
}

test "work below a circle of parents is held to its callers, up to the first in the circle" {
  expect problems([
    under("b", "app", tried("a", 0, 100, :unknown)),
    under("a", "api", tried("b", 10, 20, :unknown)),
    under("a", "db", tried("c", 30, 130)),
  ]) == [("c", :outlived_caller("a", 30ms))]
}
