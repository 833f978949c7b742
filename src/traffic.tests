import ./settings { Settings }
import ./shadow

test "a made-up trace is valid, reads back the same, and answers every call" (
  seed: Int,
  calls: u8,
) {
  events = make_up(seed, calls)
  expect trace.parse(trace.format(events)) == events
  expect events.count(event => event.action == :start) == calls and events.size == 2 * Int(calls)
}

test "a seed always gives the same trace, and another seed doesn't" {
  expect make_up(7, 50) == make_up(7, 50) and make_up(7, 50) != make_up(8, 50)
}

test "most seeds lead the breakers to disagree" {
  disputed = List.filled_by(40, seed => {
    shadow.run(Settings {}, make_up(seed, default_calls)).any(step => step.is_disagreement())
  })

  expect disputed.count(is_disputed => is_disputed) > 20
}
