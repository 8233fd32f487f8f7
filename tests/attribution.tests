import polite { Attempt, Orphan, Request, audit }
import ./helpers { lenient_layers, tried, under }

const anns = Request { client: "ann", layer: "app", operation: "get" }

test "a request has its retries and all the work below them, in any order" {
  report = audit(
    [
      under("b", "db", tried("c", 1, 2)),
      tried("a2", 20, 30),
      under("a1", "api", tried("b", 1, 9)),
      tried("a1", 0, 10),
    ],
    lenient_layers,
  )

  expect report.requests == Map.of_pairs([(anns, ["c", "a2", "b", "a1"])])
  expect report.orphans.is_empty()
}

test "another client, layer or operation is another request" {
  report = audit(
    [
      tried("a", 0, 1),
      Attempt { ..tried("b", 0, 1), client: "bo" },
      Attempt { ..tried("c", 0, 1), layer: "api" },
      Attempt { ..tried("d", 0, 1), operation: "put" },
    ],
    lenient_layers,
  )

  expect report.requests.values() == [["a"], ["b"], ["c"], ["d"]]
}

test "everything below a missing parent is an orphan" {
  log = [
    under("lost", "api", tried("b", 0, 9)),
    under("b", "db", tried("c", 1, 2)),
    tried("a", 0, 1),
  ]
  report = audit(log, lenient_layers)
  expect report.requests.values() == [["a"]]
  expect report.orphans == [
    Orphan { attempt: "b", reason: :missing_ancestor("lost") },
    Orphan { attempt: "c", reason: :missing_ancestor("lost") },
  ]
}

test "everything in or below a circle of parents is an orphan" {
  log = [("a", "b"), ("b", "a"), ("c", "b"), ("d", "d")].map(
    ((id, parent)) => under(parent, "api", tried(id, 0, 1))
  )
  report = audit(log, lenient_layers)
  expect report.requests.is_empty()
  expect report.orphans == log.map(attempt => Orphan { attempt: attempt.id, reason: :parents_loop })
}

test "an empty log has nothing to report" {
  report = audit([], [])
  expect report.requests.is_empty() and report.orphans.is_empty()
}
