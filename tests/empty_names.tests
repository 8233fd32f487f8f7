// Logs that write an empty name for none.
import polite { Attempt, audit, parse_log }
import ./helpers { asking, by, logged, problems, log_refusal, three_tries, to, tried }

test "requests with an empty parent are original ones" {
  bought = [tried("a", 0, 10, :success), by("bob", tried("b", 20, 30, :success))]
  text =
    bought.map(made => logged(Attempt { ..made, parent: "", is_safe_to_repeat: false })).join("")
  report = audit(parse_log(text), three_tries)
  expect report.violations == [] and report.orphans == [] and report.requests.size == 2
}

test "an empty parent is taken at its word, even beside one under another name" {
  first = tried("a", 0, 10)
  expect parse_log(logged(first, [`"parent_id": "x"`, `"parent": ""`])) == [first]
}

test "a line with an empty id is refused" {
  expect log_refusal(logged(tried("a", 0, 10)) + logged(tried("", 110, 120)))
    == `line 2: "id": can't be empty, since nothing could name it as a parent`
}

const a = asking(30s, tried("a", 0, 10))
const b = to("", tried("b", 110, 120))

test "a retry with an empty server isn't failing over" {
  expect problems(parse_log(logged(to("db", a)) + logged(b)), three_tries)
    == [("b", :ignored_hint("a", 29_900ms))]
}

test "a hint from an empty server doesn't bind other work" {
  text = logged(to("", a)) + logged(Attempt { ..b, operation: "other" })
  expect problems(parse_log(text), three_tries) == []
}

test "an attempt that isn't read from JSON may have an empty id or parent" {
  child = Attempt { ..a, parent: "", layer: "db" }
  expect audit([child], three_tries).orphans.map(orphan => orphan.reason) == [:missing_ancestor("")]
  expect audit([tried("", 0, 10), child], three_tries).requests.values() == [["", "a"]]
}

test "each name is read as it's written, except an empty id, parent or server" (drawn: Text) {
  names: List<Text> = ["", " ", drawn]
  (id, parent, server, other) = (each(names), each(names), each(names), each(names))
  written = Attempt { ..a, id, parent, server, layer: other, client: other, operation: other }
  if id == "" {
    expect log_refusal(logged(written)).starts_with(`line 1: "id": `)
    return
  }

  found = parse_log(logged(written))[0]
  expect found.parent != "" and found.server != ""
  expect Attempt { ..found, parent: found.parent else "", server: found.server else "" } == written
}
