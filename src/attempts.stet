// What the log records about each attempt.
import json { Json }
import ./policies { Span }

pub type Outcome =
  | success
  // It failed and did nothing, and may work later, as with a 429 or a refused connection.
  | transient
  | permanent  // It failed and did nothing, and won't work later, as with a 400.
  | unknown    // It may have taken effect, as with a timeout, a cancellation or a lost reply.

// One try at an operation, as the client that made it saw it.
pub data Attempt {
  id: Text,
  // The attempt that the client was serving, or none for an original request.
  parent: Text? = none,
  layer: Text,  // Names the policy that the client follows.
  client: Text,
  // What's being done, such as "charge order 17". Every repeat has the same name, and anything else
  // that's done for the same parent has another, as does each of a client's original requests.
  // Unsafe work needs a name that nothing else has in that layer of the whole request.
  operation: Text,
  start: Moment,
  end: Moment,
  outcome: Outcome,
  is_safe_to_repeat: Bool = false,
  retry_after: Span? = none,  // How long the server asked to be left alone, counted from `end`.
  server: Text? = none,       // Where it was sent. This only decides which hints apply.
}

pub Attempt is Json { retry_after as "retry_after_ms" }

internal fn Attempt.may_have_taken_effect(self) -> Bool { @outcome is :success | :unknown }

// What remains of its hint at a time after it ended. That's negative if the hint has run out.
internal fn Attempt.hint_left(self, now: Moment) -> Duration {
  asked = @retry_after else panic("only an attempt with a hint is kept")
  asked - (now - @end)
}
