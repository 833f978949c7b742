// These tests call the real Go code, with the default settings.

// Returns a breaker that opened at 0 ms, while calls 1 and 2 were outstanding.
fn opened() -> OldBreaker {
  var breaker = OldBreaker.new(Settings {})
  for call in 1..=6 { expect breaker.start(call, 0) }
  for call in 3..=5 { expect breaker.finish(call, false, 0) == :closed }
  expect breaker.finish(6, false, 0) == :open
  breaker
}

test "it opens when half of the results are failures, and not below that" {
  var breaker = OldBreaker.new(Settings {})
  for call, succeeded in [true, true, true, false, false] {
    expect breaker.start(call, 0)
    expect breaker.finish(call, succeeded, 0) == :closed
  }

  expect breaker.start(9, 0)
  expect breaker.finish(9, false, 0) == :open
}

test "it refuses calls until the cool-down ends, and then admits two trials" {
  var breaker = opened()
  expect not breaker.start(10, 999) and breaker.state(999) == :open
  expect breaker.state(1000) == :half_open
  expect breaker.start(11, 1000) and breaker.start(12, 1000) and not breaker.start(13, 1000)
}

test "two successful trials close it, with an empty window" {
  var breaker = opened()
  expect breaker.start(10, 1000) and breaker.start(11, 1000)
  expect breaker.finish(10, true, 1000) == :half_open
  expect breaker.finish(11, true, 1000) == :closed
  expect breaker.start(12, 1000)
  expect breaker.finish(12, false, 1000) == :closed
}

test "a failed trial reopens it, and the other trial keeps its place" {
  var breaker = opened()
  expect breaker.start(10, 1000) and breaker.start(11, 1000)
  expect breaker.finish(10, false, 1000) == :open
  expect breaker.start(12, 2000) and not breaker.start(13, 2000)
}

test "its flaw: slow replies from before it opened close it, with no trial at all" {
  var breaker = opened()
  expect breaker.finish(1, true, 1500) == :half_open
  expect breaker.finish(2, true, 1500) == :closed
}
