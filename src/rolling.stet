// The old breaker's rolling failure counts, which the replacement keeps. rolling.go answers the
// port, from legacy/window.go.
import ./settings { Millis, Period, Positive }

pub data Counts { successes: Size, failures: Size }

pub foreign type Window

pub port Rolling {
  Window.new(bucket_ms: Period, buckets: Positive) -> Window

  // Adds one result, and returns the counts that are in the window now.
  Window.record(edit self, succeeded: Bool, now: Millis) -> Counts
  Window.reset(edit self)
}
