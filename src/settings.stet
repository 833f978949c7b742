// The numbers that both breakers are given.

// The most milliseconds that Go's time.Duration holds, which is about 292 years.
pub const max_millis = 9_223_372_036_854

// A reading of the supplied clock, which starts at 0.
pub type Millis = Int where 0 <= it <= max_millis
pub type Period = Int where 1 <= it <= max_millis
pub type Positive = Int where it >= 1
