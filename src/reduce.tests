import ./samples { busy_trace, disagreements, late_replies, small_settings }
import ./traffic

test "bystanders, and replies that don't matter, are dropped" {
  events = trace.parse("""
    0 start 1
    1 start 2
    2 start 3
    3 start 4
    4 fail 3
    5 fail 4
    6 start 5
    1500 ok 1
    1501 start 6
    1502 start 7
    1503 ok 2
    """)
  settings = Settings { min_results: 1, max_trials: 1, trials_to_close: 1 }
  found = disagreements(settings, shadow.run(settings, events))
  expect found.map(one => trace.format(one.reduced))
    == ["0 start 1\n3 start 4\n5 fail 4\n1500 ok 1\n1501 start 6\n1502 start 7\n"]
}

fn is_subsequence(part: [Event], whole: [Event]) -> Bool {
  var matched = 0
  for event in whole {
    if part.get(matched) == event { matched += 1 }
  }

  matched == part.size
}

// `late` has the replies that were late for the old breaker in the run of all the events.
pub fn check_reduction(settings: Settings, events: [Event], late: Set<Event>, found: Disagreement) {
  Disagreement { step, reduced, .. } = found
  expect is_subsequence(reduced, events)
  replayed = shadow.run(settings, trace.parse(trace.format(reduced)))
  expect replayed.last() == step

  // The breakers differ only over late replies, so there has to be one.
  expect replayed.any(earlier => earlier.legacy.part == :late_reply)
  expect late.has_all(late_replies(replayed))

  for dropped in reduced[..reduced.size - 1] {
    rest = reduced.filter(event => {
      if dropped.action == :start { event.call != dropped.call } else { event != dropped }
    })

    without = shadow.run(settings, rest)
    expect without.last() != step or not late.has_all(late_replies(without))
  }
}

test "each disagreement gets a trace that shows it, with real late replies and nothing to spare" {
  set_time_limit(120s)
  var total = 0
  for seed in 0..60 {
    settings = small_settings(u32(seed))
    events = busy_trace(u32(seed), 100)
    steps = shadow.run(settings, events)
    found = disagreements(settings, steps)
    expect found.map(one => one.step) == steps.filter(step => {
      (step.legacy.part, step.replacement.part) is (:admitted, :refused) | (:refused, :admitted)
    })

    for one in found { check_reduction(settings, events, late_replies(steps), one) }
    total += found.size
  }

  expect total >= 100
}

test "a disagreement that's reduced alone keeps the same rules" {
  set_time_limit(120s)
  var total = 0
  for seed in 60..90 {
    settings = small_settings(u32(seed))
    events = busy_trace(u32(seed), 100)
    steps = shadow.run(settings, events)
    index = steps.find_last_where(step => step.is_disagreement()) else continue
    var reducer = Reducer.new(settings, steps[..index])
    found = try reducer.follow(steps[index])
    expect found.step == steps[index]
    check_reduction(settings, events, late_replies(steps), found)
    total += 1
  }

  expect total >= 10
}

test "seed 19 doesn't blame call 34, which both breakers refused" {
  steps = shadow.run(Settings {}, traffic.make_up(19, traffic.default_calls))
  found = disagreements(Settings {}, steps)
  expect found[..2].map(one => one.step.at) == [8519, 8579]
  for one in found {
    expect not one.replay.any(step => step.legacy.part == :late_reply and step.event?.call == 34)
  }
}
