// Attempts that start just as a hint arrives.
import polite { Attempt, Policy }
import ./helpers { asking, problems, sent, three_tries }

const a = asking(30s, sent("a", "get", 0, 10))

test "a hint doesn't bind other work that starts less than the tolerance after it arrived" {
  expect problems([a, sent("b", "other", each(10, 14), 20)], three_tries, 5ms) == []
}

test "it binds other work from then on" {
  expect problems([a, sent("b", "other", 15, 20)], three_tries, 5ms)
    == [("b", :ignored_hint("a", 29_995ms))]
  expect problems([a, sent("b", "other", 10, 20)], three_tries, 0s)
    == [("b", :ignored_hint("a", 30s))]
}

test "an attempt that's excused one hint is still held to the others" {
  z = asking(1s, sent("z", "third", 0, 2))
  expect problems([a, z, sent("b", "other", 12, 20)], three_tries, 5ms)
    == [("b", :ignored_hint("z", 990ms))]
}

test "a hint binds its own operation from the instant that it arrives" {
  jittered = Policy { ..three_tries[0], jitter: :full }
  expect problems([a, sent("b", "get", 12, 20)], [jittered], 5ms)
    == [("b", :ignored_hint("a", 29_998ms))]
}

test "an excused hint still lengthens the longest wait" {
  slow = asking(30s, sent("a", "get", 0, 500))
  expect problems(
    [slow, sent("b1", "other", 0, 10), sent("b2", "other", 502, 510)],
    three_tries,
    5ms,
  ) == []
}

test "a busy client that stops within the tolerance of each hint isn't accused" {
  var log = List<Attempt>()
  for burst in 0..100 {
    // It sends a request each millisecond, until 2 after the first one's reply asks for a pause.
    for n in 0..=12 {
      start = burst * 2000 + n
      made = sent("{start}", "get {start}", start, start + 10)
      log.push(if n == 0 { asking(1s, made) } else { made })
    }
  }

  expect problems(log, three_tries, 5ms) == []
  expect problems(log, three_tries, 0s).size == 300
}
