import server/scenarios
import ./main { check_command, check_replay, hasty, slow_success, two_splits }
import ./rolling { Window }
import ./samples { busy_trace, small_settings }
import ./settings { Millis }
import ./traffic

// A slow model of the splits, which looks back or ahead through the run for each thing it needs.
fn model_splits(settings: Settings, steps: [Step]) -> List<Split> {
  var found = List<Split>(), under_way: Int? = none
  for index, step in steps {
    if step.event is none { continue }
    states = (step.legacy.state, step.replacement.state)
    if under_way is some(from) {
      if states is (:closed, :closed) {
        found.push(model_split(settings, steps, from, index))
        under_way = none
      }
    } else if states.0 != states.1 or is_only_old(step) or is_only_new(step) {
      under_way = index
    }
  }

  if under_way is some(from) { found.push(model_split(settings, steps, from, steps.size)) }
  found
}

fn is_only_old(step: Step) -> Bool {
  step.legacy.part == :admitted and step.replacement.part == :refused
}

fn is_only_new(step: Step) -> Bool {
  step.legacy.part == :refused and step.replacement.part == :admitted
}

fn model_split(settings: Settings, steps: [Step], from: Int, until: Int) -> Split {
  Split {
    from,
    until,
    late: model_late(settings, steps, from),
    first_disagreement: steps[..from].count(step => is_only_old(step) or is_only_new(step)) + 1,
    last_disagreement: steps[..until].count(step => is_only_old(step) or is_only_new(step)),
    only_old: model_outcomes(steps, steps[from..until].filter(is_only_old)),
    only_new: model_outcomes(steps, steps[from..until].filter(is_only_new)),
  }
}

fn model_outcomes(steps: [Step], starts: [Step]) -> Outcomes {
  calls = starts.filter_map(step => step.event?.call)
  events = steps.filter_map(step => step.event).filter(event => calls.has(event.call))
  ok = events.count(event => event.action == :ok)
  failed = events.count(event => event.action == :fail)
  Outcomes { ok, failed, unanswered: calls.size - ok - failed }
}

fn model_late(settings: Settings, steps: [Step], from: Int) -> List<Event> {
  state = steps[from - 1].legacy.state
  entered = (steps[..from].find_last_where(step => step.legacy.state != state) else -1) + 1
  steps[entered + 1..from + 1]
    .filter(step => step.legacy.part == :late_reply)
    .filter_map(step => step.event)
    .filter(reply => state == :half_open or go_window_keeps(settings, reply.at, steps[from].at))
}

// Asks the real Go window whether it still has a result that it got at `then`.
fn go_window_keeps(settings: Settings, then: Millis, now: Millis) -> Bool {
  var window = Window.new(settings.bucket_ms, settings.buckets)
  _ = window.record(true, then)
  window.record(false, now).successes == 1
}

fn check_splits(settings: Settings, events: [Event]) -> List<Split> {
  steps = shadow.run(settings, events)
  found = splits(settings, steps)
  expect found == model_splits(settings, steps)
  found
}

test "the splits of busy traces match a model" {
  var found = List<Split>()
  for seed in 0..400 {
    found.append(check_splits(small_settings(u32(seed)), busy_trace(u32(seed), 200)))
  }

  expect found.count(split => split.late.is_empty()) >= 10
  expect found.count(split => split.late.size > 1) >= 10
  expect found.count(split => split.last_disagreement < split.first_disagreement) >= 10
  expect found.count(split => split.only_old.unanswered + split.only_new.unanswered > 0) >= 10
}

test "the splits of made-up traffic match the model" (seed: Int) {
  _ = check_splits(Settings {}, traffic.make_up(seed, traffic.default_calls))
}

test "a late reply that closed the old breaker isn't in its window" {
  // Call 1 closes the old breaker and call 5 the new one, and so only the old window gets call 5.
  events = trace.parse("""
    0 start 1
    0 start 2
    0 start 3
    0 fail 2
    0 fail 3
    1000 ok 1
    1000 start 5
    1000 ok 5
    1000 start 6
    1000 fail 6
    """)
  found = check_splits(Settings { min_results: 2, trials_to_close: 1 }, events)
  expect found.map(split => trace.format(split.late)) == ["1000 ok 1\n", ""]
}

// Goes call by call, and millisecond by millisecond.
fn model_totals(events: [Event], steps: [Step], side: fn(Step) -> Seen) -> Totals {
  states = List.filled_by(events.last()?.at else 0, ms => {
    if steps.last_where(step => step.at <= ms) is some(step) {
      side(step).state
    } else {
      State.closed
    }
  })

  Totals {
    admitted_failed: model_outcomes(
      steps,
      steps.filter(step => side(step).part == :admitted),
    ).failed,
    refused_ok: model_outcomes(steps, steps.filter(step => side(step).part == :refused)).ok,
    open_ms: states.count(state => state == :open),
    half_open_ms: states.count(state => state == :half_open),
  }
}

test "each breaker's totals match a model" (seed: u32) {
  events = busy_trace(seed, 150)
  steps = shadow.run(small_settings(seed), events)
  expect totals(steps, step => step.legacy) == model_totals(events, steps, step => step.legacy)
  expect totals(steps, step => step.replacement)
    == model_totals(events, steps, step => step.replacement)
}

// The rest run the command with `--overview`.

test "an overview names the late replies that closed the old breaker" with scenarios {
  printed = """
    Split 1: 1510 ms to the end
    Late replies: 1500 ok 1, 1510 ok 2
    Disagreements: 1
    Only old admitted: 0 ok, 1 failed, 0 unanswered
    Only new admitted: 0 ok, 0 failed, 0 unanswered

    Old: admitted 6 failed, refused 0 ok, open 1,000 ms, half-open 100 ms
    New: admitted 5 failed, refused 0 ok, open 1,100 ms, half-open 200 ms

    Of 8 calls, old admitted 8 and new admitted 7. They disagreed about 1.

    """
  check_replay("--overview", slow_success, printed)
}

test "an overview names only the late replies that are still in the window" with scenarios {
  input = """
    0 start 1
    0 start 2
    0 start 3
    0 start 4
    100 start 5
    100 start 6
    100 start 7
    100 start 8
    150 fail 5
    150 fail 6
    150 fail 7
    150 fail 8
    600 fail 4
    1200 start 9
    1200 start 10
    1300 ok 9
    1300 ok 10
    1590 fail 1
    1600 fail 2
    1700 ok 3
    1750 start 11
    1750 start 12
    1800 fail 11
    1810 ok 12
    1900 start 13
    1950 ok 13
    """
  printed = """
    Split 1: 1810 ms to the end
    Late replies: 1600 fail 2, 1700 ok 3
    Disagreements: 1
    Only old admitted: 0 ok, 0 failed, 0 unanswered
    Only new admitted: 1 ok, 0 failed, 0 unanswered

    Old: admitted 8 failed, refused 1 ok, open 1,140 ms, half-open 150 ms
    New: admitted 8 failed, refused 0 ok, open 1,000 ms, half-open 150 ms

    Of 13 calls, old admitted 12 and new admitted 13. They disagreed about 1.

    """
  check_replay("--overview --buckets 2", input, printed)
}

test "each split has its own disagreements, and one can begin with no late reply" with scenarios {
  printed = """
    Split 1: 1300 ms to 2800 ms
    Late replies: 1300 fail 1
    Disagreements: 1 to 2
    Only old admitted: 0 ok, 0 failed, 0 unanswered
    Only new admitted: 0 ok, 1 failed, 1 unanswered

    Split 2: 4200 ms to 4300 ms
    Late replies: none
    Disagreements: 3
    Only old admitted: 1 ok, 0 failed, 0 unanswered
    Only new admitted: 0 ok, 0 failed, 0 unanswered

    Old: admitted 3 failed, refused 0 ok, open 3,000 ms, half-open 900 ms
    New: admitted 4 failed, refused 1 ok, open 3,000 ms, half-open 900 ms

    Of 8 calls, old admitted 6 and new admitted 7. They disagreed about 3.

    """
  check_replay("--overview {hasty}", two_splits, printed)
}

test "a split can pass with no disagreement, and then the exit code is 0" with scenarios {
  input = """
    0 start 1
    0 start 2
    0 start 3
    0 start 4
    100 fail 4
    200 start 5
    250 ok 5
    1200 ok 1
    1300 start 6
    1400 fail 6
    2000 ok 2
    2400 ok 3
    2500 start 7
    2600 ok 7
    2700 start 8
    2800 ok 8
    """
  printed = """
    Split 1: 2600 ms to 2800 ms
    Late replies: 2400 ok 3
    Disagreements: none
    Only old admitted: 0 ok, 0 failed, 0 unanswered
    Only new admitted: 0 ok, 0 failed, 0 unanswered

    Old: admitted 2 failed, refused 1 ok, open 2,000 ms, half-open 500 ms
    New: admitted 2 failed, refused 1 ok, open 2,000 ms, half-open 700 ms

    Of 8 calls, old admitted 7 and new admitted 7. They disagreed about 0.

    """
  check_replay("--overview --min-results 1", input, printed, exit_code: 0)
}

test "the overview of seed 19 names the replies that decided the full run" with scenarios {
  printed = """
    Split 1: 8393 ms to 9705 ms
    Late replies: 7397 ok 61, 7660 ok 60
    Disagreements: 1 to 7
    Only old admitted: 2 ok, 2 failed, 0 unanswered
    Only new admitted: 2 ok, 1 failed, 0 unanswered

    Old: admitted 20 failed, refused 20 ok, open 4,000 ms, half-open 797 ms
    New: admitted 19 failed, refused 20 ok, open 4,000 ms, half-open 1,064 ms

    Of 100 calls, old admitted 58 and new admitted 57. They disagreed about 7.

    """
  check_command("run --seed 19 --overview", printed)
}

test "the overview of an empty trace has just the totals and the summary" with scenarios {
  printed = """
    Old: admitted 0 failed, refused 0 ok, open 0 ms, half-open 0 ms
    New: admitted 0 failed, refused 0 ok, open 0 ms, half-open 0 ms

    Of 0 calls, old admitted 0 and new admitted 0. They disagreed about 0.

    """
  check_replay("--overview", "", printed, exit_code: 0)
}
