import ./block { Block }
import ./disagreement { Disagreement }
import ./samples { blocks, busy_trace, late_replies, small_settings }

// A plain model of `keeps_steps`, which compares just the times and the columns that a block shows.
fn model_keeps_steps(settings: Settings, found: Disagreement, amount: Int) -> Bool {
  moved = found.reduced.map(event => Event { ..event, at: event.at - amount })
  shadow.run(settings, moved).map(step => (step.at + amount, step.legacy, step.replacement))
    == found.replay.map(step => (Int(step.at), step.legacy, step.replacement))
}

test "a reduced trace moves to 0 ms if it keeps its steps there, and otherwise by whole buckets" {
  set_time_limit(120s)
  var to_zero = 0, by_buckets = 0
  for seed in 90..130 {
    settings = small_settings(u32(seed))
    steps = shadow.run(settings, busy_trace(u32(seed), 100))
    for block in blocks(settings, steps, from_zero: true) {
      found = block.found
      amount = try block.moved_by
      first = found.reduced[0].at
      expect model_keeps_steps(settings, found, amount)
      if model_keeps_steps(settings, found, first) {
        expect amount == first
        to_zero += 1
      } else {
        expect amount % settings.bucket_ms == 0 and 0 < first - amount < settings.bucket_ms
        by_buckets += 1
      }
    }
  }

  expect to_zero >= 100 and by_buckets >= 5
}

// The calls whose replies are late for the old breaker. Moving a trace doesn't renumber its calls.
fn late_calls(steps: [Step]) -> Set<Int> { Set.of(late_replies(steps).map(reply => reply.call)) }

test "a reduced trace doesn't move to 0 ms if that would make up a late reply" {
  settings = Settings { min_results: 2, bucket_ms: 3, buckets: 1, cool_down_ms: 1, max_trials: 3 }
  events = trace.parse("""
    4 start 2
    6 fail 2
    8 start 4
    8 start 6
    8 ok 6
    9 start 9
    10 ok 4
    12 start 11
    14 start 12
    15 ok 11
    15 fail 9
    16 fail 12
    16 start 16
    """)
  steps = shadow.run(settings, events)
  Block { found, moved_by } = try blocks(settings, steps, from_zero: true).last()
  expect found.reduced == events and moved_by == 3

  // The disagreement itself would survive.
  at_zero = shadow.run(settings, events.map(event => event.later_by(-4)))
  expect at_zero.last() == found.step.later_by(-4)
  expect not late_calls(steps).has_all(late_calls(at_zero))
}

test "a reduced trace doesn't move to 0 ms if it would reach its disagreement by other steps" {
  settings = Settings {
    min_results: 2,
    failure_percent: 34,
    bucket_ms: 2,
    buckets: 2,
    cool_down_ms: 1,
    max_trials: 1,
  }

  events = trace.parse("""
    3 start 1
    3 start 2
    5 start 3
    5 fail 1
    6 fail 3
    8 start 9
    11 ok 9
    11 ok 2
    12 start 13
    16 start 17
    18 ok 13
    19 start 20
    21 fail 20
    22 fail 17
    22 start 24
    """)
  steps = shadow.run(settings, events)
  Block { found, moved_by } = try blocks(settings, steps, from_zero: true).last()
  expect found.reduced == events and moved_by == 2

  // The disagreement would survive, and no late reply would be made up.
  at_zero = shadow.run(settings, events.map(event => event.later_by(-3)))
  expect at_zero.last() == found.step.later_by(-3)
  expect late_calls(steps).has_all(late_calls(at_zero))
  expect not model_keeps_steps(settings, found, 3)
}

test "a block whose new breaker would open a reply sooner from 0 ms moves by whole buckets" {
  events = trace.parse("""
    83480 start 834
    83575 start 835
    83580 ok 834
    83667 ok 835
    84086 start 839
    85038 start 850
    85171 fail 850
    85212 start 851
    85292 fail 851
    86307 start 867
    86389 ok 867
    86413 start 869
    86513 ok 839
    86519 start 870
    87953 start 882
    88037 start 883
    88087 fail 882
    88129 fail 883
    88295 ok 869
    88963 ok 870
    89052 start 892
    90458 start 909
    90658 start 911
    90685 ok 911
    90708 ok 892
    90742 start 913
    90742 start 914
    90794 ok 914
    90857 fail 913
    92477 start 932
    92498 fail 932
    92600 start 933
    92651 fail 933
    92723 start 934
    92742 fail 934
    93610 start 944
    93741 fail 944
    93775 start 946
    93800 start 947
    93807 ok 946
    93828 ok 947
    94072 start 949
    """)
  expect amount_to_move(Settings {}, events, shadow.run(Settings {}, events)) == 83400
}
