import polite { Attempt, audit }
import ./helpers { by, sent, three_tries }

// Each row has a layer, a client, its attempts, retries and flagged attempts, and if it's polite.
fn rows(log: [Attempt]) -> List<Text> {
  audit(log, three_tries).clients
    .map(v => "{v.layer} {v.client} {v.attempts} {v.retries} {v.flagged} {v.is_polite()}")
}

test "each client has a verdict, with the most flagged first, and then in the log's order" {
  log = [
    by("zoe", sent("z", "get 1", 500)),
    sent("a", "get 1", 0),
    by("bob", Attempt { ..sent("b1", "get 1", 0), outcome: :permanent }),
    by("bob", sent("b2", "get 1", 20)),
    by("bob", Attempt { ..sent("d", "get 1", 0), layer: "db", parent: "lost" }),
  ]

  expect audit(log, three_tries).violations.map(found => found.attempt) == ["b2", "b2"]
  expect rows(log)
    == ["app bob 2 1 1 false", "app zoe 1 0 0 true", "app ann 1 0 0 true", "db bob 1 0 0 true"]
}

test "an empty log has no verdicts" { expect rows([]) == [] }

test "a client in a group in step can be polite" {
  log = ["ann", "bob", "zoe"].flat_map(client => {
    [0, 100, 300].map(ms => by(client, sent("{client} {ms}", "get 1", ms)))
  })

  expect audit(log, three_tries).in_step.size == 1
  expect rows(log) == ["app ann 3 2 0 true", "app bob 3 2 0 true", "app zoe 3 2 0 true"]
}

test "if a call changes hands, a retry counts for the client that made it" {
  call = [sent("a", "read", 0), by("bob", sent("b", "read", 20))]
  expect rows(call.map(attempt => Attempt { ..attempt, parent: "lost" }))
    == ["app bob 1 1 1 false", "app ann 1 0 0 true"]
}
