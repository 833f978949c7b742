// The team's older breaker. old_breaker.go answers the port, from legacy/breaker.go.
import ./settings { Millis, Settings }
import ./state { State }

pub foreign type OldBreaker

// Each operation sets the breaker's clock to `now`, which must never go backward.
pub port Legacy {
  OldBreaker.new(settings: Settings) -> OldBreaker
  OldBreaker.state(edit self, now: Millis) -> State

  // Returns whether the call is admitted.
  OldBreaker.start(edit self, call: Int, now: Millis) -> Bool

  // Reports the reply to a call that was admitted, and returns the state after it.
  OldBreaker.finish(edit self, call: Int, succeeded: Bool, now: Millis) -> State
}
