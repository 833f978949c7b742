// These tests call the real Go code.
import ./settings { max_millis }

test "results expire a bucket at a time" {
  var window = Window.new(100, 3)
  expect window.record(false, 0) == Counts { successes: 0, failures: 1 }
  expect window.record(true, 99) == Counts { successes: 1, failures: 1 }
  expect window.record(false, 299) == Counts { successes: 1, failures: 2 }
  expect window.record(true, 300) == Counts { successes: 1, failures: 1 }
}

test "the largest times and sizes don't overflow in Go" {
  var wide = Window.new(max_millis, Int.max_value()), narrow = Window.new(1, 1)
  _ = wide.record(false, 0)
  _ = narrow.record(false, 0)
  expect wide.record(true, max_millis) == Counts { successes: 1, failures: 1 }
  expect narrow.record(true, max_millis) == Counts { successes: 1, failures: 0 }
}

type Small = Int where 1 <= it <= 4
type Action = record(Bool) | wait(Small) | reset

test "the window agrees with a plain list of results" (
  width: Small,
  buckets: Small,
  actions: List<Action>,
) {
  var window = Window.new(width, buckets), results = List<(Int, Bool)>(), now = 0
  for action in actions {
    match action {
      :wait(ms) => now += ms
      :reset => {
        window.reset()
        results.clear()
      }
      :record(succeeded) => {
        results.push((now, succeeded))
        recent = results.filter(((at, _)) => at / width > now / width - buckets)
        expect window.record(succeeded, now)
          == Counts { successes: recent.count(r => r.1), failures: recent.count(r => not r.1) }
      }
    }
  }
}
