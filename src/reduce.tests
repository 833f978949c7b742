import random
import ./old_breaker { Legacy }
import ./samples { busy_trace, disagreements, small_settings }
import ./traffic

test "bystanders, and replies that don't matter, are dropped" {
  events = trace.parse("""
    0 start 1
    1 start 2
    2 start 3
    3 start 4
    4 fail 3
    5 fail 4
    6 start 5
    1500 ok 1
    1501 start 6
    1502 start 7
    1503 ok 2
    """)
  settings = Settings { min_results: 1, max_trials: 1, trials_to_close: 1 }
  found = disagreements(settings, shadow.run(settings, events))
  expect found.map(one => trace.format(one.reduced))
    == ["0 start 1\n3 start 4\n5 fail 4\n1500 ok 1\n1501 start 6\n1502 start 7\n"]
}

fn is_subsequence(part: [Event], whole: [Event]) -> Bool {
  var matched = 0
  for event in whole {
    if part.get(matched) == event { matched += 1 }
  }

  matched == part.size
}

fn late_replies(steps: [Step]) -> Set<Event> {
  Set.of(steps.filter(step => step.legacy.part == :late_reply).filter_map(step => step.event))
}

// `late` has the replies that were late for the old breaker in the run of all the events.
fn check_reduction(settings: Settings, events: [Event], late: Set<Event>, found: Disagreement) {
  Disagreement { step, reduced, .. } = found
  expect is_subsequence(reduced, events)
  replayed = shadow.run(settings, trace.parse(trace.format(reduced)))
  expect replayed.last() == step

  // The breakers differ only over late replies, so there has to be one.
  expect replayed.any(earlier => earlier.legacy.part == :late_reply)
  expect late.has_all(late_replies(replayed))

  for dropped in reduced[..reduced.size - 1] {
    rest = reduced.filter(event => {
      if dropped.action == :start { event.call != dropped.call } else { event != dropped }
    })

    without = shadow.run(settings, rest)
    expect without.last() != step or not late.has_all(late_replies(without))
  }
}

test "each disagreement gets a trace that shows it, with real late replies and nothing to spare" {
  set_time_limit(120s)
  var total = 0
  for seed in 0..60 {
    settings = small_settings(u32(seed))
    events = busy_trace(u32(seed), 100)
    steps = shadow.run(settings, events)
    found = disagreements(settings, steps)
    expect found.map(one => one.step) == steps.filter(step => {
      (step.legacy.part, step.replacement.part) is (:admitted, :refused) | (:refused, :admitted)
    })

    for one in found { check_reduction(settings, events, late_replies(steps), one) }
    total += found.size
  }

  expect total >= 100
}

test "a disagreement that's reduced alone keeps the same rules" {
  set_time_limit(120s)
  var total = 0
  for seed in 60..90 {
    settings = small_settings(u32(seed))
    events = busy_trace(u32(seed), 100)
    steps = shadow.run(settings, events)
    index = steps.find_last_where(step => step.is_disagreement()) else continue
    var reducer = Reducer.after(settings, steps[..index])
    found = try reducer.follow(steps[index])
    expect found.step == steps[index]
    check_reduction(settings, events, late_replies(steps), found)
    total += 1
  }

  expect total >= 10
}

test "a cause that's far back in the trace is found" {
  // The old breaker closes on call 1's reply. The new one waits for call 3, which never replies.
  outage = "0 start 1\n1 start 2\n2 fail 2\n"
  recovery = "1500 ok 1\n1501 start 3\n1502 start 4\n"
  refused = List.filled_by(200, index => "{index + 10} start {index + 10}\n").join("")
  settings = Settings { min_results: 1, max_trials: 1, trials_to_close: 1 }
  events = trace.parse("{outage}{refused}{recovery}")
  found = disagreements(settings, shadow.run(settings, events))
  expect found.map(one => trace.format(one.reduced)) == [outage + recovery]
}

test "seed 19 doesn't blame call 34, which both breakers refused" {
  steps = shadow.run(Settings {}, traffic.make_up(19, traffic.default_calls))
  found = disagreements(Settings {}, steps)
  expect found[..2].map(one => one.step.at) == [8519, 8579]
  for one in found {
    expect not one.replay.any(step => step.legacy.part == :late_reply and step.event?.call == 34)
  }
}

// This is what keeps long traces quick to reduce.
test "an attempt goes on without a falsely late call, unless the disagreement needs it" {
  settings = Settings { min_results: 1, max_trials: 1, trials_to_close: 1 }
  events = trace.parse("""
    0 start 1
    0 start 2
    0 start 3
    1 fail 2
    2 ok 3
    1500 ok 1
    1501 start 4
    """)
  start = Event { at: 1502, action: :start, call: 5 }
  step = try shadow.run(settings, events + [start]).last()
  decider = Set.of([Event { at: 1500, action: :ok, call: 1 }])
  bystander = Set.of([Event { at: 2, action: :ok, call: 3 }])
  expect Goal { settings, step, start, late: decider }.attempt(events)
    == events.filter(event => event.call != 3)
  expect Goal { settings, step, start, late: bystander }.attempt(events) is none
}

// Replays a reduced trace that much earlier, and compares it with the full run by call numbers.
fn holds_earlier(settings: Settings, late: Set<Event>, found: Disagreement, amount: Int) -> Bool {
  moved = found.reduced.map(event => Event { ..event, at: event.at - amount })
  replayed = shadow.run(settings, moved)
  last = replayed.last() else return false
  (last.legacy, last.replacement) == (found.step.legacy, found.step.replacement)
    and late_replies(replayed).all(reply => late.any(real => real.call == reply.call))
}

// Returns whether a replay that much earlier gives just the columns that its block shows.
fn reads_alike_earlier(settings: Settings, found: Disagreement, amount: Int) -> Bool {
  moved = found.reduced.map(event => Event { ..event, at: event.at - amount })
  shadow.run(settings, moved).map(step => (step.at + amount, step.legacy, step.replacement))
    == found.replay.map(step => (Int(step.at), step.legacy, step.replacement))
}

test "a reduced trace moves to 0 ms if it reads alike there, and otherwise by whole buckets" {
  set_time_limit(120s)
  var to_zero = 0, by_buckets = 0
  for seed in 90..130 {
    settings = small_settings(u32(seed))
    steps = shadow.run(settings, busy_trace(u32(seed), 100))
    late = late_replies(steps)
    for found in disagreements(settings, steps, from_zero: true) {
      amount = try found.moved_by
      first = found.reduced[0].at
      expect holds_earlier(settings, late, found, amount)
      expect reads_alike_earlier(settings, found, amount)
      if reads_alike_earlier(settings, found, first) {
        expect amount == first
        to_zero += 1
      } else {
        expect amount % settings.bucket_ms == 0 and 0 < first - amount < settings.bucket_ms
        by_buckets += 1
      }
    }
  }

  expect to_zero >= 100 and by_buckets >= 5
}

test "a reduced trace doesn't move to 0 ms if that would make up a late reply" {
  settings = Settings { min_results: 2, bucket_ms: 3, buckets: 1, cool_down_ms: 1, max_trials: 3 }
  events = trace.parse("""
    4 start 2
    6 fail 2
    8 start 4
    8 start 6
    8 ok 6
    9 start 9
    10 ok 4
    12 start 11
    14 start 12
    15 ok 11
    15 fail 9
    16 fail 12
    16 start 16
    """)
  steps = shadow.run(settings, events)
  found = try disagreements(settings, steps, from_zero: true).last()
  expect found.reduced == events and found.moved_by == 3

  // The disagreement itself would survive.
  at_zero = shadow.run(settings, events.map(event => event.later_by(-4)))
  expect at_zero.last() == found.step.later_by(-4)
  expect not holds_earlier(settings, late_replies(steps), found, 4)
}

test "a reduced trace doesn't move to 0 ms if it would keep both rules by other steps" {
  settings = Settings {
    min_results: 2,
    failure_percent: 34,
    bucket_ms: 2,
    buckets: 2,
    cool_down_ms: 1,
    max_trials: 1,
  }

  events = trace.parse("""
    3 start 1
    3 start 2
    5 start 3
    5 fail 1
    6 fail 3
    8 start 9
    11 ok 9
    11 ok 2
    12 start 13
    16 start 17
    18 ok 13
    19 start 20
    21 fail 20
    22 fail 17
    22 start 24
    """)
  steps = shadow.run(settings, events)
  found = try disagreements(settings, steps, from_zero: true).last()
  expect found.reduced == events and found.moved_by == 2
  expect holds_earlier(settings, late_replies(steps), found, 3)
  expect not reads_alike_earlier(settings, found, 3)
}

test "a block whose new breaker would open a reply sooner from 0 ms moves by whole buckets" {
  events = trace.parse("""
    83480 start 834
    83575 start 835
    83580 ok 834
    83667 ok 835
    84086 start 839
    85038 start 850
    85171 fail 850
    85212 start 851
    85292 fail 851
    86307 start 867
    86389 ok 867
    86413 start 869
    86513 ok 839
    86519 start 870
    87953 start 882
    88037 start 883
    88087 fail 882
    88129 fail 883
    88295 ok 869
    88963 ok 870
    89052 start 892
    90458 start 909
    90658 start 911
    90685 ok 911
    90708 ok 892
    90742 start 913
    90742 start 914
    90794 ok 914
    90857 fail 913
    92477 start 932
    92498 fail 932
    92600 start 933
    92651 fail 933
    92723 start 934
    92742 fail 934
    93610 start 944
    93741 fail 944
    93775 start 946
    93800 start 947
    93807 ok 946
    93828 ok 947
    94072 start 949
    """)
  expect amount_to_move(Settings {}, events, shadow.run(Settings {}, events)) == 83400
}

// Ten calls a second. They're slow for a second, then fail at once for a while, and then succeed.
fn outage(seed: Int, seconds: Int) -> Trace {
  var rng = random.new(seed), events = List<Event>()
  for call in 0..10 * (seconds + 4) {
    at = call * 100
    is_down = 10 <= call < 10 + 10 * seconds
    took = if call < 10 { rng.between(1500, 5000) } else { rng.between(1, 5) }
    events.push(Event { at, action: :start, call })
    events.push(Event { at: at + took, action: if is_down { :fail } else { :ok }, call })
  }

  events.sorted_by(event => event.at)
}

test "a long outage is reduced to a short trace, for the cost of ten replays" {
  set_time_limit(120s)
  var total = 0
  for seed in 0..60 {
    events = outage(seed, 40)
    steps = shadow.run(Settings {}, events)

    // In its last second, one breaker admits a trial, and then the other.
    for index, step in steps {
      if not (40_000 <= step.at < 41_100 and step.is_disagreement()) { continue }

      var reducer = Reducer.after(Settings {}, steps[..index])
      asked = Legacy.start.calls.size
      found = try reducer.follow(step)
      expect Legacy.start.calls.size - asked <= 5 * events.size
      expect found.reduced.size <= 40
      check_reduction(Settings {}, events, late_replies(steps), found)
      total += 1
    }
  }

  expect total >= 6
}
