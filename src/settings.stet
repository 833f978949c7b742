// The numbers that both breakers are given.
import cli

// The most milliseconds that Go's time.Duration holds, which is about 292 years.
pub const max_millis = 9_223_372_036_854

// A reading of the supplied clock, which starts at 0.
pub type Millis = Int where 0 <= it <= max_millis
pub type Period = Int where 1 <= it <= max_millis
pub type Positive = Int where it >= 1
pub type Percent = Int where 1 <= it <= 100

pub data Settings {
  min_results: Positive = 4,      // results that the window needs before the breaker may open
  failure_percent: Percent = 50,  // share of those results that must be failures
  bucket_ms: Period = 200,        // width of each of the window's buckets
  buckets: Positive = 10,         // buckets in the window
  cool_down_ms: Period = 1000,    // time from opening until trial calls are let through
  max_trials: Positive = 2,       // trial calls that may be outstanding at once
  trials_to_close: Positive = 2,  // successful trials that close the breaker
}

pub Settings is cli.Cli

// The Go window only gives counts, so this repeats its rule for when a result expires.
pub fn Settings.is_in_window(self, result_at: Millis, now: Millis) -> Bool {
  now / @bucket_ms - result_at / @bucket_ms < @buckets
}
