import polite { Attempt, LayerLoad, audit }
import ./helpers { lenient, limited, tried, under }

const three_layers = [limited("app", 3), limited("api", 3), limited("db", 3)]

test "three layers turn one request into twenty-seven" {
  var log = List<Attempt>()
  for a in 0..3 {
    log.push(tried("{a}", a * 100, a * 100 + 99))
    for b in 0..3 {
      start = a * 100 + b * 10
      log.push(under("{a}", "api", tried("{a}{b}", start, start + 9)))
      for c in 0..3 {
        log.push(under("{a}{b}", "db", tried("{a}{b}{c}", start + c, start + c + 1)))
      }
    }
  }

  report = audit(log, three_layers)
  expect report.violations == [] and report.requests.size == 1
  expect report.layers.map(load => load.own_factor()) == [3.0, 3.0, 3.0]
  expect report.layers.map(load => load.total_factor()) == [3.0, 9.0, 27.0]
  expect report.layers[2] == LayerLoad {
    layer: "db",
    operations: 1,
    calls: 9,
    attempts: 27,
    peak: 27,
    worst_case: :at_most(27),
    worst_chain: ["app", "api", "db"],
  }
}

test "fanning out isn't multiplication" {
  reads =
    ["x", "y", "z"].map(key => Attempt { ..under("a", "db", tried(key, 1, 2)), operation: key })
  db = audit(reads + [tried("a", 0, 9), Attempt { ..reads[0], id: "x2" }], three_layers).layers[1]
  expect (db.operations, db.calls, db.attempts, db.peak) == (3, 3, 4, 2)
}

test "a layer with several callers has the worst of their chains" {
  log = [
    tried("a", 0, 9),
    under("a", "db", tried("d1", 1, 2)),
    under("a", "api", tried("b1", 3, 8)),
    under("b1", "api", tried("b2", 4, 7)),
    under("b2", "db", tried("d2", 5, 6)),
  ]

  db = audit(log, [limited("db", 5), limited("api", 3), limited("app", 2)]).layers[0]
  expect db.worst_case == :at_most(90) and db.worst_chain == ["app", "api", "api", "db"]
  expect audit(log, [limited("db", 5), lenient("api"), limited("app", 2)]).layers[0].worst_case
    == :unlimited
}

test "orphans and layers that nothing reached aren't measured" {
  log = [
    tried("a", 0, 9),
    under("lost", "api", tried("b", 1, 8)),
    under("b", "db", tried("c", 2, 3)),
  ]
  expect audit(log, three_layers).layers.map(load => load.layer) == ["app"]
}

test "a chain that's too large to count is worse than any that can be counted" {
  log = [tried("a", 0, 9), under("a", "app", tried("b", 1, 8))]
  app = audit(log, [limited("app", 1 << 32)]).layers[0]
  expect app.worst_case == :astronomical and app.worst_chain == ["app", "app"]
}
