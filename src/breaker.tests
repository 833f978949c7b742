// These tests use the default settings, and the real Go window.

fn Breaker.admit(edit self, now: Millis) -> Ticket { @start(now) else panic("a call was refused") }

// Makes a call that replies at once.
fn Breaker.call(edit self, succeeded: Bool, now: Millis) { @finish(@admit(now), succeeded, now) }

fn Breaker.trip(edit self, now: Millis) {
  for _ in 0..4 { @call(false, now) }
  expect @state(now) == :open
}

test "it opens, cools down, probes and closes with an empty window" {
  var breaker = Breaker.new(Settings {})
  breaker.trip(0)
  expect breaker.start(999) is none
  breaker.call(true, 1000)
  expect breaker.state(1000) == :half_open
  breaker.call(true, 1000)
  for _ in 0..3 { breaker.call(false, 1000) }
  expect breaker.state(1000) == :closed
}

test "results that have left the window don't help to open it" {
  var breaker = Breaker.new(Settings {})
  for _ in 0..3 { breaker.call(false, 199) }
  breaker.call(false, 2000)
  expect breaker.state(2000) == :closed
}

test "a slow reply from before it opened is no trial, whatever its result" {
  var breaker = Breaker.new(Settings { trials_to_close: 1 })
  slow = breaker.admit(0)
  breaker.trip(0)
  breaker.finish(slow, each(true, false), 1500)
  expect breaker.state(1500) == :half_open
}

test "slow failures from before it opened can't open it again once it has closed" {
  var breaker = Breaker.new(Settings {})
  slow = List.filled_by(4, _ => breaker.admit(0))
  breaker.trip(0)
  for _ in 0..2 { breaker.call(true, 1000) }
  for ticket in take slow { breaker.finish(ticket, false, 1500) }
  expect breaker.state(1500) == :closed
}

test "a trial from an earlier round holds its place, and then doesn't count" {
  var breaker = Breaker.new(Settings { trials_to_close: 1 })
  breaker.trip(0)
  slow = breaker.admit(1000)
  breaker.call(false, 1000)
  _waiting = breaker.admit(2000)
  expect breaker.start(2000) is none

  breaker.finish(slow, true, 2100)
  expect breaker.state(2100) == :half_open
  expect breaker.start(2100) is not none
}
