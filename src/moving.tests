import server/scenarios { CommandResult, run_command }
import ./block { Block }
import ./disagreement { Disagreement }
import ./main { check_replay, hasty, slow_success, with_tool }
import ./samples { blocks, busy_trace, late_replies, small_settings }

// A plain model of `keeps_steps`, which compares just the times and the columns that a block shows.
fn model_keeps_steps(settings: Settings, found: Disagreement, amount: Int) -> Bool {
  moved = found.reduced.map(event => Event { ..event, at: event.at - amount })
  shadow.run(settings, moved).map(step => (step.at + amount, step.legacy, step.replacement))
    == found.replay.map(step => (Int(step.at), step.legacy, step.replacement))
}

test "a reduced trace moves to 0 ms if it keeps its steps there, and otherwise by whole buckets" {
  set_time_limit(120s)
  var to_zero = 0, by_buckets = 0
  for seed in 90..130 {
    settings = small_settings(u32(seed))
    steps = shadow.run(settings, busy_trace(u32(seed), 100))
    for block in blocks(settings, steps, from_zero: true) {
      found = block.found
      amount = try block.moved_by
      first = found.reduced[0].at
      expect model_keeps_steps(settings, found, amount)
      if model_keeps_steps(settings, found, first) {
        expect amount == first
        to_zero += 1
      } else {
        expect amount % settings.bucket_ms == 0 and 0 < first - amount < settings.bucket_ms
        by_buckets += 1
      }
    }
  }

  expect to_zero >= 100 and by_buckets >= 5
}

// The calls whose replies are late for the old breaker. Moving a trace doesn't renumber its calls.
fn late_calls(steps: [Step]) -> Set<Int> { Set.of(late_replies(steps).map(reply => reply.call)) }

test "a reduced trace doesn't move to 0 ms if that would make up a late reply" {
  settings = Settings { min_results: 2, bucket_ms: 3, buckets: 1, cool_down_ms: 1, max_trials: 3 }
  events = trace.parse("""
    4 start 2
    6 fail 2
    8 start 4
    8 start 6
    8 ok 6
    9 start 9
    10 ok 4
    12 start 11
    14 start 12
    15 ok 11
    15 fail 9
    16 fail 12
    16 start 16
    """)
  steps = shadow.run(settings, events)
  Block { found, moved_by } = try blocks(settings, steps, from_zero: true).last()
  expect found.reduced == events and moved_by == 3

  // The disagreement itself would survive.
  at_zero = shadow.run(settings, events.map(event => event.later_by(-4)))
  expect at_zero.last() == found.step.later_by(-4)
  expect not late_calls(steps).has_all(late_calls(at_zero))
}

test "a reduced trace doesn't move to 0 ms if it would reach its disagreement by other steps" {
  settings = Settings {
    min_results: 2,
    failure_percent: 34,
    bucket_ms: 2,
    buckets: 2,
    cool_down_ms: 1,
    max_trials: 1,
  }

  events = trace.parse("""
    3 start 1
    3 start 2
    5 start 3
    5 fail 1
    6 fail 3
    8 start 9
    11 ok 9
    11 ok 2
    12 start 13
    16 start 17
    18 ok 13
    19 start 20
    21 fail 20
    22 fail 17
    22 start 24
    """)
  steps = shadow.run(settings, events)
  Block { found, moved_by } = try blocks(settings, steps, from_zero: true).last()
  expect found.reduced == events and moved_by == 2

  // The disagreement would survive, and no late reply would be made up.
  at_zero = shadow.run(settings, events.map(event => event.later_by(-3)))
  expect at_zero.last() == found.step.later_by(-3)
  expect late_calls(steps).has_all(late_calls(at_zero))
  expect not model_keeps_steps(settings, found, 3)
}

test "a block whose new breaker would open a reply sooner from 0 ms moves by whole buckets" {
  events = trace.parse("""
    83480 start 834
    83575 start 835
    83580 ok 834
    83667 ok 835
    84086 start 839
    85038 start 850
    85171 fail 850
    85212 start 851
    85292 fail 851
    86307 start 867
    86389 ok 867
    86413 start 869
    86513 ok 839
    86519 start 870
    87953 start 882
    88037 start 883
    88087 fail 882
    88129 fail 883
    88295 ok 869
    88963 ok 870
    89052 start 892
    90458 start 909
    90658 start 911
    90685 ok 911
    90708 ok 892
    90742 start 913
    90742 start 914
    90794 ok 914
    90857 fail 913
    92477 start 932
    92498 fail 932
    92600 start 933
    92651 fail 933
    92723 start 934
    92742 fail 934
    93610 start 944
    93741 fail 944
    93775 start 946
    93800 start 947
    93807 ok 946
    93828 ok 947
    94072 start 949
    """)
  expect amount_to_move(Settings {}, events, shadow.run(Settings {}, events)) == 83400
}

// The rest run the command with `--from-zero`.

test "a real log's reduced trace starts at 0 ms on request, and its timelines don't move"
    with scenarios {
  input = trace.format(trace.parse(slow_success).map(event => event.later_by(1799251200037)))
  printed = """
    State timelines
               ms  old        new        after
                0  closed     closed
    1799251200447  open       open       call 6 failed
    1799251201447  half-open  half-open  a cool-down ended
    1799251201547  closed     half-open  call 2 succeeded, late
    1799251201647  closed     open       call 7 failed

    # Disagreement 1: call 8 at 1700 ms
    # Old admitted it while closed, and new refused it while open.
    # Add 1799251200037 ms for the full run's times.
    # reduced trace  #  old                     new
    0 start 1        #  admitted                admitted
    10 start 2       #  admitted                admitted
    100 start 3      #  admitted                admitted
    110 fail 3       #  reply                   reply
    200 start 4      #  admitted                admitted
    210 fail 4       #  reply                   reply
    300 start 5      #  admitted                admitted
    310 fail 5       #  reply                   reply
    400 start 6      #  admitted                admitted
    410 fail 6       #  reply, now open         reply, now open
    # 1410           #  now half-open           now half-open
    1500 ok 1        #  late reply              late reply
    1510 ok 2        #  late reply, now closed  late reply
    1600 start 7     #  admitted                admitted
    1610 fail 7      #  reply                   reply, now open
    1700 start 8     #  admitted                refused

    Of 8 calls, old admitted 8 and new admitted 7. They disagreed about 1.

    """
  check_replay("--from-zero", input, printed)
}

test "one disagreement starts at 0 ms on request, and keeps its number" with scenarios {
  input = """
    40 start 1
    90 ok 1
    52345 start 2
    52400 start 3
    52450 fail 3
    53600 fail 2
    53700 start 4
    53750 start 5
    53800 ok 4
    53900 ok 5
    """
  printed = """
    # Disagreement 2: call 5 at 1405 ms
    # Old refused it while open, and new admitted it while half-open.
    # Add 52345 ms for the full run's times.
    # reduced trace  #  old                   new
    0 start 2        #  admitted              admitted
    55 start 3       #  admitted              admitted
    105 fail 3       #  reply, now open       reply, now open
    # 1105           #  now half-open         now half-open
    1255 fail 2      #  late reply, now open  late reply
    1405 start 5     #  refused               admitted

    """
  check_replay("--from-zero {hasty} --disagreement 2", input, printed)
}

test "each block is moved by its own amount" with scenarios {
  input = """
    7013 start 1
    8113 start 2
    8153 start 3
    8303 start 4
    8453 fail 3
    9553 fail 1
    9593 start 5
    9743 ok 5
    10843 start 6
    10993 start 7
    11033 fail 2
    11073 start 8
    """
  printed = """
    State timelines
       ms  old        new        after
        0  closed     closed
     8453  open       open       call 3 failed
     9453  half-open  half-open  a cool-down ended
     9553  open       half-open  call 1 failed, late
     9743  open       closed     call 5 succeeded
    10553  half-open  closed     a cool-down ended
    11033  open       closed     call 2 failed, late

    # Disagreement 1: call 5 at 2580 ms
    # Old refused it while open, and new admitted it while half-open.
    # Add 7013 ms for the full run's times.
    # reduced trace  #  old                   new
    0 start 1        #  admitted              admitted
    1140 start 3     #  admitted              admitted
    1440 fail 3      #  reply, now open       reply, now open
    # 2440           #  now half-open         now half-open
    2540 fail 1      #  late reply, now open  late reply
    2580 start 5     #  refused               admitted

    # Disagreement 2: call 8 at 2960 ms
    # Old refused it while open, and new admitted it while closed.
    # Add 8113 ms for the full run's times.
    # reduced trace  #  old                   new
    0 start 2        #  admitted              admitted
    40 start 3       #  admitted              admitted
    340 fail 3       #  reply, now open       reply, now open
    # 1340           #  now half-open         now half-open
    1480 start 5     #  admitted              admitted
    1630 ok 5        #  reply, now closed     reply, now closed
    2920 fail 2      #  late reply, now open  late reply
    2960 start 8     #  refused               admitted

    Of 8 calls, old admitted 6 and new admitted 8. They disagreed about 2.

    """
  check_replay("--from-zero {hasty}", input, printed)
}

test "a block that already starts at 0 ms still gives its amount" with scenarios {
  printed = """
    # Disagreement 1: call 8 at 1700 ms
    # Old admitted it while closed, and new refused it while open.
    # Add 0 ms for the full run's times.
    # reduced trace  #  old                     new
    0 start 1        #  admitted                admitted
    10 start 2       #  admitted                admitted
    100 start 3      #  admitted                admitted
    110 fail 3       #  reply                   reply
    200 start 4      #  admitted                admitted
    210 fail 4       #  reply                   reply
    300 start 5      #  admitted                admitted
    310 fail 5       #  reply                   reply
    400 start 6      #  admitted                admitted
    410 fail 6       #  reply, now open         reply, now open
    # 1410           #  now half-open           now half-open
    1500 ok 1        #  late reply              late reply
    1510 ok 2        #  late reply, now closed  late reply
    1600 start 7     #  admitted                admitted
    1610 fail 7      #  reply                   reply, now open
    1700 start 8     #  admitted                refused

    """
  check_replay("--from-zero --disagreement 1", slow_success, printed)
}

test "with no disagreement, there's nothing to move" with scenarios {
  input = """
    1799251200037 start 1
    1799251200087 fail 1
    1799251200137 start 2
    1799251201137 start 3
    1799251201187 ok 3
    """
  printed = """
    State timelines
               ms  old        new        after
                0  closed     closed
    1799251200087  open       open       call 1 failed
    1799251201087  half-open  half-open  a cool-down ended
    1799251201187  closed     closed     call 3 succeeded

    Of 3 calls, old admitted 2 and new admitted 2. They disagreed about 0.

    """
  check_replay("--from-zero {hasty}", input, printed, exit_code: 0)
}

test "a block that would lose its disagreement at 0 ms moves by whole buckets" with scenarios {
  // The failures share a bucket, and wouldn't if they were at 190 and 210 ms.
  options = "--min-results 2 --buckets 1"
  input = """
    1799251200037 start 1
    1799251200207 start 2
    1799251200217 start 3
    1799251200227 fail 2
    1799251200247 fail 3
    1799251201300 fail 1
    1799251201400 start 4
    """
  printed = """
    # Disagreement 1: call 4 at 1400 ms
    # Old refused it while open, and new admitted it while half-open.
    # Add 1799251200000 ms for the full run's times.
    # reduced trace  #  old                   new
    37 start 1       #  admitted              admitted
    207 start 2      #  admitted              admitted
    217 start 3      #  admitted              admitted
    227 fail 2       #  reply                 reply
    247 fail 3       #  reply, now open       reply, now open
    # 1247           #  now half-open         now half-open
    1300 fail 1      #  late reply, now open  late reply
    1400 start 4     #  refused               admitted

    """
  with_tool(() => {
    expect run_command("replay - {options} --from-zero --disagreement 1", input: input)
      == CommandResult { exit_code: 1, stdout: printed }
    expect run_command("replay - {options} --from-zero", input: input).stdout.contains(printed)

    replayed = run_command("replay - {options} --disagreement 1", input: printed)
    expect replayed.stdout.lines()[..2] == printed.lines()[..2]
  })
}

test "a block that would take other steps from 0 ms moves by whole buckets" with scenarios {
  input = """
    6300 start 3
    6400 start 4
    6500 start 5
    7500 fail 4
    7600 ok 3
    8600 start 6
    8700 ok 5
    8800 start 7
    8900 ok 6
    9000 fail 7
    9200 start 9
    9300 fail 9
    9800 start 10
    """
  printed = """
    # Disagreement 2: call 10 at 3800 ms
    # Old refused it while open, and new admitted it while closed.
    # Add 6000 ms for the full run's times.
    # reduced trace  #  old                     new
    300 start 3      #  admitted                admitted
    400 start 4      #  admitted                admitted
    500 start 5      #  admitted                admitted
    1500 fail 4      #  reply                   reply
    1600 ok 3        #  reply, now open         reply, now open
    # 2600           #  now half-open           now half-open
    2600 start 6     #  admitted                admitted
    2700 ok 5        #  late reply, now closed  late reply
    2800 start 7     #  admitted                refused
    2900 ok 6        #  reply                   reply, now closed
    3000 fail 7      #  reply                   -
    3200 start 9     #  admitted                admitted
    3300 fail 9      #  reply, now open         reply
    3800 start 10    #  refused                 admitted

    """
  options = "--min-results 2 --bucket-ms 1000 --buckets 1 --max-trials 1 --trials-to-close 1"
  check_replay("{options} --disagreement 2 --from-zero", input, printed)
}
