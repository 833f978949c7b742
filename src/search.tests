import random
import server/scenarios
import ./main { check_command }
import ./old_breaker { Legacy }
import ./reduce { Reducer, check_reduction }
import ./samples { disagreements, late_replies }

test "a cause that's far back in the trace is found" {
  // The old breaker closes on call 1's reply. The new one waits for call 3, which never replies.
  outage = "0 start 1\n1 start 2\n2 fail 2\n"
  recovery = "1500 ok 1\n1501 start 3\n1502 start 4\n"
  refused = List.filled_by(200, index => "{index + 10} start {index + 10}\n").join("")
  settings = Settings { min_results: 1, max_trials: 1, trials_to_close: 1 }
  events = trace.parse("{outage}{refused}{recovery}")
  found = disagreements(settings, shadow.run(settings, events))
  expect found.map(one => trace.format(one.reduced)) == [outage + recovery]
}

// This is what keeps long traces quick to reduce.
test "an attempt goes on without a falsely late call, unless the disagreement needs it" {
  settings = Settings { min_results: 1, max_trials: 1, trials_to_close: 1 }
  events = trace.parse("""
    0 start 1
    0 start 2
    0 start 3
    1 fail 2
    2 ok 3
    1500 ok 1
    1501 start 4
    """)
  start = Event { at: 1502, action: :start, call: 5 }
  step = try shadow.run(settings, events + [start]).last()
  decider = Set.of([Event { at: 1500, action: :ok, call: 1 }])
  bystander = Set.of([Event { at: 2, action: :ok, call: 3 }])
  expect Goal { settings, step, late: decider }.attempt(events)
    == events.filter(event => event.call != 3)
  expect Goal { settings, step, late: bystander }.attempt(events) is none
}

// Ten calls a second. They're slow for a second, then fail at once for a while, and then succeed.
fn outage(seed: Int, seconds: Int) -> Trace {
  var rng = random.new(seed), events = List<Event>()
  for call in 0..10 * (seconds + 4) {
    at = call * 100
    is_down = 10 <= call < 10 + 10 * seconds
    took = if call < 10 { rng.between(1500, 5000) } else { rng.between(1, 5) }
    events.push(Event { at, action: :start, call })
    events.push(Event { at: at + took, action: if is_down { :fail } else { :ok }, call })
  }

  events.sorted_by(event => event.at)
}

test "a long outage is reduced to a short trace, for the cost of ten replays" {
  set_time_limit(120s)
  var total = 0
  for seed in 0..60 {
    events = outage(seed, 40)
    steps = shadow.run(Settings {}, events)

    // In its last second, one breaker admits a trial, and then the other.
    for index, step in steps {
      if not (40_000 <= step.at < 41_100 and step.is_disagreement()) { continue }

      var reducer = Reducer.new(Settings {}, steps[..index])
      asked = Legacy.start.calls.size
      found = try reducer.follow(step)

      // The cost is counted in the calls that the old breaker is asked about. One replay asks about
      // each of the trace's calls once.
      one_replay = events.count(event => event.action == :start)
      expect Legacy.start.calls.size - asked <= 10 * one_replay
      expect found.reduced.size <= 40
      check_reduction(Settings {}, events, late_replies(steps), found)
      total += 1
    }
  }

  expect total >= 6
}

// Many traces would show each of these disagreements with nothing to spare. The tests fix which one
// the search finds, so that a change to its stages or their order doesn't go unnoticed.
test "the events that are kept of seed 2's disagreement 17 don't change" with scenarios {
  printed = """
    # Disagreement 17: call 79 at 7897 ms
    # Old refused it while half-open, and new admitted it while closed.
    # reduced trace  #  old                new
    755 start 7      #  admitted           admitted
    988 start 11     #  admitted           admitted
    1142 start 13    #  admitted           admitted
    1314 start 15    #  admitted           admitted
    1389 start 16    #  admitted           admitted
    1422 start 17    #  admitted           admitted
    1440 fail 17     #  reply              reply
    1454 start 18    #  admitted           admitted
    1458 fail 15     #  reply              reply
    1472 fail 16     #  reply              reply
    1528 fail 18     #  reply, now open    reply, now open
    # 2528           #  now half-open      now half-open
    2592 start 28    #  admitted           admitted
    2616 ok 28       #  reply              reply
    2653 start 29    #  admitted           admitted
    2717 ok 29       #  reply, now closed  reply, now closed
    2777 start 30    #  admitted           admitted
    2825 ok 13       #  late reply         late reply
    2836 ok 7        #  late reply         late reply
    2868 ok 30       #  reply              reply
    3427 start 36    #  admitted           admitted
    3476 start 37    #  admitted           admitted
    3551 fail 36     #  reply              reply
    3588 fail 37     #  reply              reply
    3641 start 38    #  admitted           admitted
    3694 ok 11       #  late reply         late reply
    3725 fail 38     #  reply              reply, now open
    3905 start 40    #  admitted           refused
    3946 fail 40     #  reply, now open    -
    # 4725           #  -                  now half-open
    4752 start 49    #  refused            admitted
    4856 fail 49     #  -                  reply, now open
    # 4946           #  now half-open      -
    5079 start 53    #  admitted           refused            full run: both refused
    5089 fail 53     #  reply, now open    -
    # 5856           #  -                  now half-open
    5861 start 61    #  refused            admitted
    6021 start 62    #  refused            admitted
    # 6089           #  now half-open      -
    6101 ok 62       #  -                  reply
    6505 start 67    #  admitted           admitted
    7499 start 76    #  admitted           refused            full run: both refused; replied before call 79
    7866 ok 61       #  -                  reply, now closed
    7897 start 79    #  refused            admitted

    """
  check_command("run --seed 2 --disagreement 17", printed)
}

test "the events that are kept of seed 30's disagreement 9 don't change" with scenarios {
  printed = """
    # Disagreement 9: call 80 at 7550 ms
    # Old refused it while open, and new admitted it while half-open.
    # reduced trace  #  old                     new
    2926 start 28    #  admitted                admitted
    2951 start 29    #  admitted                admitted
    2988 ok 28       #  reply                   reply
    3094 ok 29       #  reply                   reply
    3213 start 32    #  admitted                admitted
    3914 start 37    #  admitted                admitted
    4055 fail 37     #  reply                   reply
    4132 start 39    #  admitted                admitted
    4181 fail 39     #  reply, now open         reply, now open
    # 5181           #  now half-open           now half-open
    5241 start 55    #  admitted                admitted
    5282 ok 55       #  reply                   reply
    5484 ok 32       #  late reply, now closed  late reply
    6123 start 64    #  admitted                admitted
    6141 fail 64     #  reply                   reply, now open
    6321 start 65    #  admitted                refused          full run: both admitted
    6346 fail 65     #  reply                   -
    6491 start 66    #  admitted                refused          full run: only new admitted
    6509 fail 66     #  reply                   -
    6672 start 67    #  admitted                refused          full run: both refused
    6789 fail 67     #  reply, now open         -
    # 7141           #  -                       now half-open
    7550 start 80    #  refused                 admitted

    """
  check_command("run --seed 30 --disagreement 9", printed)
}

test "the events that are kept of 1,000 calls' disagreement 156 don't change" with scenarios {
  printed = """
    # Disagreement 156: call 949 at 8148 ms
    # Old refused it while open, and new admitted it while closed.
    # Add 85924 ms for the full run's times.
    # reduced trace  #  old                   new
    0 start 863      #  admitted              admitted
    59 ok 863        #  reply                 reply
    674 start 871    #  admitted              admitted
    1343 start 877   #  admitted              admitted
    1355 fail 877    #  reply                 reply
    1514 start 879   #  admitted              admitted
    1586 fail 879    #  reply                 reply
    1694 start 880   #  admitted              admitted
    1755 fail 880    #  reply, now open       reply, now open
    # 2755           #  now half-open         now half-open
    2889 start 889   #  admitted              admitted
    2902 start 890   #  admitted              admitted
    2933 fail 871    #  late reply, now open  late reply
    2966 ok 889      #  late reply            reply
    3026 ok 890      #  late reply            reply, now closed
    # 3933           #  now half-open         -
    5300 start 918   #  admitted              admitted
    7620 fail 918    #  reply, now open       reply
    8148 start 949   #  refused               admitted

    """
  check_command("run --seed 1 --calls 1000 --disagreement 156 --from-zero", printed)
}
