import polite { Bound, Problem, WaitRange }

const allowed = WaitRange { shortest: 50ms, longest: 100ms }

fn worded(problem: Problem) -> Text { "{problem}" }

test worded {
  :too_many_attempts(4, 3)       => "is attempt 4, and the limit is 3"
  :wait_too_short(-2ms, allowed) => "began 2ms before the previous attempt ended"
  :wait_too_short(9ms, allowed)  => "waited 9ms, and the least is 50ms"
  :wait_too_long(2s, allowed)    => "waited 2s, and the most is 100ms"
  :hedged_too_soon(49ms, 50ms)   => "hedged after 49ms, and the least is 50ms"
  :past_deadline(1ms)            => "ended 1ms after the deadline"
  :ignored_hint("a", 1s)         => "came 1s sooner than the reply to a asked"
  :outlived_caller("a", 1s)      => "ended 1s after a gave up"
  :after_permanent_error("a")    => "retried after a got a permanent error"
  :unsafe_repeat("a")            => "repeated an unsafe operation that a may have done"
  :over_budget(4, 3)             => "is retry 4 in its window, and the budget allows 3"
}

expect [Bound.at_most(27), :astronomical, :unlimited].map(bound => "{bound}")
  == ["27", "over 9223372036854775807", "unlimited"]
