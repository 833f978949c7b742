import server/scenarios
import ./main { check_replay, hasty }
import ./samples { busy_trace, disagreements, late_replies, small_settings }
import ./traffic

test "bystanders, and replies that don't matter, are dropped" {
  events = trace.parse("""
    0 start 1
    1 start 2
    2 start 3
    3 start 4
    4 fail 3
    5 fail 4
    6 start 5
    1500 ok 1
    1501 start 6
    1502 start 7
    1503 ok 2
    """)
  settings = Settings { min_results: 1, max_trials: 1, trials_to_close: 1 }
  found = disagreements(settings, shadow.run(settings, events))
  expect found.map(one => trace.format(one.reduced))
    == ["0 start 1\n3 start 4\n5 fail 4\n1500 ok 1\n1501 start 6\n1502 start 7\n"]
}

fn is_subsequence(part: [Event], whole: [Event]) -> Bool {
  var matched = 0
  for event in whole {
    if part.get(matched) == event { matched += 1 }
  }

  matched == part.size
}

// `late` has the replies that were late for the old breaker in the run of all the events.
pub fn check_reduction(settings: Settings, events: [Event], late: Set<Event>, found: Disagreement) {
  Disagreement { step, reduced, .. } = found
  expect is_subsequence(reduced, events)
  replayed = shadow.run(settings, trace.parse(trace.format(reduced)))
  expect replayed.last() == step

  // The breakers differ only over late replies, so there has to be one.
  expect replayed.any(earlier => earlier.legacy.part == :late_reply)
  expect late.has_all(late_replies(replayed))

  for dropped in reduced[..reduced.size - 1] {
    rest = reduced.filter(event => {
      if dropped.action == :start { event.call != dropped.call } else { event != dropped }
    })

    without = shadow.run(settings, rest)
    expect without.last() != step or not late.has_all(late_replies(without))
  }
}

test "each disagreement gets a trace that shows it, with real late replies and nothing to spare" {
  set_time_limit(120s)
  var total = 0
  for seed in 0..60 {
    settings = small_settings(u32(seed))
    events = busy_trace(u32(seed), 100)
    steps = shadow.run(settings, events)
    found = disagreements(settings, steps)
    expect found.map(one => one.step) == steps.filter(step => {
      (step.legacy.part, step.replacement.part) is (:admitted, :refused) | (:refused, :admitted)
    })

    for one in found { check_reduction(settings, events, late_replies(steps), one) }
    total += found.size
  }

  expect total >= 100
}

test "a disagreement that's reduced alone keeps the same rules" {
  set_time_limit(120s)
  var total = 0
  for seed in 60..90 {
    settings = small_settings(u32(seed))
    events = busy_trace(u32(seed), 100)
    steps = shadow.run(settings, events)
    index = steps.find_last_where(step => step.is_disagreement()) else continue
    var reducer = Reducer.new(settings, steps[..index])
    found = try reducer.follow(steps[index])
    expect found.step == steps[index]
    check_reduction(settings, events, late_replies(steps), found)
    total += 1
  }

  expect total >= 10
}

test "seed 19 doesn't blame call 34, which both breakers refused" {
  steps = shadow.run(Settings {}, traffic.make_up(19, traffic.default_calls))
  found = disagreements(Settings {}, steps)
  expect found[..2].map(one => one.step.at) == [8519, 8579]
  for one in found {
    expect not one.replay.any(step => step.legacy.part == :late_reply and step.event?.call == 34)
  }
}

// The rest run the command on traces in which a careless cut would make up a late reply.

test "the success of a call that the old breaker refused isn't shown as late" with scenarios {
  input = """
    0 start 1
    100 start 2
    200 fail 2
    1300 start 3
    1400 start 4
    1500 fail 1
    1600 ok 3
    1800 ok 4
    1900 start 5
    """
  printed = """
    State timelines
      ms  old        new        after
       0  closed     closed
     200  open       open       call 2 failed
    1200  half-open  half-open  a cool-down ended
    1500  open       half-open  call 1 failed, late
    1600  open       closed     call 3 succeeded, late for old

    # Disagreement 1: call 5 at 1900 ms
    # Old refused it while open, and new admitted it while closed.
    # reduced trace  #  old                   new
    0 start 1        #  admitted              admitted
    100 start 2      #  admitted              admitted
    200 fail 2       #  reply, now open       reply, now open
    # 1200           #  now half-open         now half-open
    1300 start 3     #  admitted              admitted
    1500 fail 1      #  late reply, now open  late reply
    1600 ok 3        #  late reply            reply, now closed
    1900 start 5     #  refused               admitted

    Of 5 calls, old admitted 3 and new admitted 4. They disagreed about 1.

    """
  check_replay("{hasty} --max-trials 1", input, printed)
}

test "the failure of a call that the old breaker refused isn't shown as late" with scenarios {
  input = """
    0 start 1
    500 fail 1
    600 start 2
    1700 start 3
    2200 start 4
    2700 start 5
    3800 fail 4
    4900 fail 3
    5000 fail 5
    5100 start 6
    """
  printed = """
    State timelines
      ms  old        new        after
       0  closed     closed
     500  open       open       call 1 failed
    1500  half-open  half-open  a cool-down ended
    3800  open       open       call 4 failed
    4800  half-open  half-open  a cool-down ended
    4900  open       half-open  call 3 failed, late

    # Disagreement 1: call 6 at 5100 ms
    # Old refused it while open, and new admitted it while half-open.
    # reduced trace  #  old                   new
    1700 start 3     #  admitted              admitted
    2200 start 4     #  admitted              admitted
    3800 fail 4      #  reply, now open       reply, now open
    # 4800           #  now half-open         now half-open
    4900 fail 3      #  late reply, now open  late reply
    5100 start 6     #  refused               admitted

    Of 6 calls, old admitted 3 and new admitted 4. They disagreed about 1.

    """
  check_replay(hasty, input, printed)
}

test "a success that the old breaker heard in time isn't shown as late" with scenarios {
  input = """
    0 start 1
    100 start 2
    300 start 3
    800 ok 3
    1000 start 4
    1500 fail 2
    2600 start 5
    3700 ok 1
    3800 fail 4
    4000 ok 5
    4100 start 6
    """
  printed = """
    State timelines
      ms  old        new        after
       0  closed     closed
    1500  open       open       call 2 failed
    2500  half-open  half-open  a cool-down ended
    3700  closed     half-open  call 1 succeeded, late
    4000  open       closed     call 5 succeeded

    # Disagreement 1: call 6 at 4100 ms
    # Old refused it while open, and new admitted it while closed.
    # reduced trace  #  old                     new
    0 start 1        #  admitted                admitted
    100 start 2      #  admitted                admitted
    300 start 3      #  admitted                admitted
    800 ok 3         #  reply                   reply
    1000 start 4     #  admitted                admitted
    1500 fail 2      #  reply, now open         reply, now open
    # 2500           #  now half-open           now half-open
    2600 start 5     #  admitted                admitted
    3700 ok 1        #  late reply, now closed  late reply
    3800 fail 4      #  late reply              late reply
    4000 ok 5        #  reply, now open         reply, now closed
    4100 start 6     #  refused                 admitted

    Of 6 calls, old admitted 5 and new admitted 6. They disagreed about 1.

    """
  check_replay("--min-results 2 --trials-to-close 1", input, printed)
}

test "a failure that the old breaker heard in time isn't shown as late" with scenarios {
  input = """
    0 start 1
    100 ok 1
    600 start 2
    700 start 3
    1200 fail 2
    2300 fail 3
    2800 start 4
    3900 start 5
    4400 fail 4
    5500 fail 5
    5700 start 6
    """
  printed = """
    State timelines
      ms  old        new        after
       0  closed     closed
    1200  open       open       call 2 failed
    2200  half-open  half-open  a cool-down ended
    2300  open       half-open  call 3 failed, late
    3300  half-open  half-open  a cool-down ended
    4400  half-open  open       call 4 failed
    5400  half-open  half-open  a cool-down ended
    5500  open       half-open  call 5 failed, late for new

    # Disagreement 1: call 4 at 2800 ms
    # Old refused it while open, and new admitted it while half-open.
    # reduced trace  #  old                   new
    0 start 1        #  admitted              admitted
    100 ok 1         #  reply                 reply
    600 start 2      #  admitted              admitted
    700 start 3      #  admitted              admitted
    1200 fail 2      #  reply, now open       reply, now open
    # 2200           #  now half-open         now half-open
    2300 fail 3      #  late reply, now open  late reply
    2800 start 4     #  refused               admitted

    # Disagreement 2: call 6 at 5700 ms
    # Old refused it while open, and new admitted it while half-open.
    # reduced trace  #  old                   new
    0 start 1        #  admitted              admitted
    100 ok 1         #  reply                 reply
    600 start 2      #  admitted              admitted
    700 start 3      #  admitted              admitted
    1200 fail 2      #  reply, now open       reply, now open
    # 2200           #  now half-open         now half-open
    2300 fail 3      #  late reply, now open  late reply
    2800 start 4     #  refused               admitted
    # 3300           #  now half-open         -
    3900 start 5     #  admitted              admitted
    4400 fail 4      #  -                     reply, now open
    # 5400           #  -                     now half-open
    5500 fail 5      #  reply, now open       late reply
    5700 start 6     #  refused               admitted

    Of 6 calls, old admitted 4 and new admitted 6. They disagreed about 2.

    """
  check_replay("--min-results 2", input, printed)
}
