// What a layer declares about its retries.
import json { Json }
import time

// A length of time that isn't negative. In JSON it's a number of milliseconds.
pub type Span = time.Milliseconds where it >= 0s

pub type AttemptLimit = Int where it >= 1
pub type Percent = Int where 0 <= it <= 100
pub type Growth = Factor where it >= 1.0
pub type Factor = Decimal(2)

// How a client turns a base wait into a random one.
pub type Jitter =
  | exact            // The base wait itself.
  | full             // From nothing to the base wait.
  | equal            // From half of the base wait to all of it.
  | spread(Percent)  // The base wait, give or take this much of it.
  | added(Span)      // The base wait, plus up to this long.
  | decorrelated     // From the first wait to the next retry's base wait.

pub type RetryCount = Int where it >= 0
pub type Window = time.Milliseconds where it > 0s

// Within a window, each client may retry `min_retries` times, plus a percent of its first attempts.
pub data Budget { percent: Percent, min_retries: RetryCount = 0, window: Window }

pub Budget is Json { window as "window_ms" }

// The base wait is `first_wait` before the first retry, and is multiplied by `growth` for each one
// after that, until it reaches `max_wait`. Jitter is applied last, so it may go past `max_wait`.
pub data Policy {
  layer: Text,
  max_attempts: AttemptLimit?,  // This counts the first attempt, and is none if there's no limit.
  first_wait: Span,
  growth: Growth = 2.0,
  max_wait: Span? = none,
  jitter: Jitter = :exact,
  deadline: Span? = none,  // How long a call may take, with all of its attempts and waits.
  budget: Budget? = none,  // Each client has its own, across all of its calls and servers.
  // How long an attempt has to have run before the next may start beside it. None forbids that.
  hedge_after: Span? = none,
}

// Give a new length of time a name that ends in `_ms`, which is how reading.stet knows to check it.
pub Policy is Json {
  first_wait as "first_wait_ms"
  max_wait as "max_wait_ms"
  deadline as "deadline_ms"
  hedge_after as "hedge_after_ms"
}
