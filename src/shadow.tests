import ./samples { busy_trace, small_settings }
import ./traffic

fn both(step: Step) -> Text {
  [step.legacy, step.replacement].map(seen => "{seen.part} {seen.state.label}").join(", ")
}

test "a slow success closes the old breaker alone" {
  events = trace.parse("""
    0 start 1
    0 start 2
    10 fail 2
    20 start 3
    30 ok 3
    1500 ok 1
    1500 start 4
    1500 start 5
    """)
  settings = Settings { min_results: 1, max_trials: 1, trials_to_close: 1 }
  steps = run(settings, events)
  expect steps.map(step => "{step.at}: {both(step)}") == [
    "0: admitted closed, admitted closed",
    "0: admitted closed, admitted closed",
    "10: reply open, reply open",
    "20: refused open, refused open",
    "30: idle open, idle open",
    "1010: idle half-open, idle half-open",
    "1500: late_reply closed, late_reply half-open",
    "1500: admitted closed, admitted half-open",
    "1500: admitted closed, refused half-open",
  ]

  expect steps.filter(step => step.is_disagreement()) == [steps[8]]
}

test "a cool-down that ends beyond the clock's range never ends" {
  last = settings.max_millis
  events = trace.parse("1 start 1\n1 fail 1\n{last} start 2")
  steps = run(Settings { min_results: 1, cool_down_ms: last }, events)
  expect steps.size == 3 and both(steps[2]) == "refused open, refused open"
}

// A plain breaker, which shares no code with the real ones.
data Call { call: Int, is_trial: Bool, is_late: Bool }

data Model {
  settings: Settings,
  heeds_late_replies: Bool,
  state: State = :closed,
  opened_at: Int = 0,
  passed: Int = 0,
  results: List<Event> = [],
  calls: List<Call> = [],
}

fn Model.step(edit self, now: Int, given: Event?) -> Seen {
  if @state == :open and now >= @opened_at + @settings.cool_down_ms { @state = :half_open }
  event = given else return Seen { part: :idle, state: @state }
  part = if event.action == :start { @start(event.call) } else { @finish(event) }
  Seen { part, state: @state }
}

fn Model.start(edit self, call: Int) -> Part {
  is_trial = @state == :half_open
  is_full = @calls.count(other => other.is_trial) == @settings.max_trials
  if @state == :open or (is_trial and is_full) { return :refused }
  @calls.push(Call { call, is_trial, is_late: false })
  :admitted
}

fn Model.finish(edit self, event: Event) -> Part {
  index = @calls.find_where(call => call.call == event.call) else return :idle
  is_late = @calls.remove(index).is_late
  if @heeds_late_replies or not is_late { @judge(event) }
  if is_late { :late_reply } else { :reply }
}

fn Model.judge(edit self, event: Event) {
  var opens = false
  if @state == :closed {
    @results.push(event)
    width = @settings.bucket_ms
    recent = @results.filter(other => event.at / width - other.at / width < @settings.buckets)
    percent = 100 * recent.count(other => other.action == :fail) / recent.size
    opens = recent.size >= @settings.min_results and percent >= @settings.failure_percent
  } else if @state == :half_open {
    opens = event.action == :fail
    @passed += 1
    if @passed == @settings.trials_to_close { @state = :closed }
  }

  if opens {
    @state = :open
    @opened_at = event.at
    @passed = 0
    @results.clear()
    for edit call in @calls { call.is_late = true }
  }
}

fn check_against_models(settings: Settings, events: [Event]) {
  var legacy = Model { settings, heeds_late_replies: true }
  var replacement = Model { settings, heeds_late_replies: false }
  steps = run(settings, events)
  expect steps.filter_map(step => step.event) == events
  for step in steps {
    // No cool-down's end is passed over.
    for model in [legacy, replacement] {
      expect model.state != :open or step.at <= model.opened_at + settings.cool_down_ms
    }

    expect step.legacy == legacy.step(step.at, step.event)
    expect step.replacement == replacement.step(step.at, step.event)
  }
}

test "both breakers match a model, and differ only in heeding late replies" (seed: u32) {
  check_against_models(small_settings(seed), busy_trace(seed, 150))
}

test "both breakers match the model over centuries" (seed: u32) {
  scale = settings.max_millis / 300  // A busy trace of this size lasts at most 300 ms.
  small = small_settings(seed)
  check_against_models(
    Settings {
      ..small,
      bucket_ms: small.bucket_ms * scale,
      cool_down_ms: small.cool_down_ms * scale,
    },
    busy_trace(seed, 150).map(event => Event { ..event, at: event.at * scale }),
  )
}

test "both breakers match the model at every failure percentage" {
  percent = each(1..=100)
  settings = Settings { ..small_settings(u32(percent)), failure_percent: percent, buckets: 20 }
  check_against_models(settings, busy_trace(u32(percent), 150))
}

// The rules in NOTES.md about the breakers themselves, by how each can be broken.
type Breach =
  | opened_on_too_few
  | too_many_trials
  | closed_without_trials
  | admitted_in_cool_down
  | refused_while_closed

// Lists the rules that one breaker was seen to break, with no model of how it decides. A result is
// a reply that came while it was closed, since it last closed, and is still in the window. A late
// reply is only one if `counts_late` says so.
fn audit(
  settings: Settings,
  steps: [Step],
  side: fn(Step) -> Seen,
  counts_late: Bool,
) -> Set<Breach> {
  var before = State.closed, opened_at = 0, passed = 0, result_times = List<Int>()
  var trials = Set<Int>(), made_since_opening = Set<Int>(), breaches = Set<Breach>()
  for step in steps {
    Seen { part, state } = side(step)
    if step.event is some(event) {
      if part == :admitted {
        is_cooling = before != :closed and step.at < opened_at + settings.cool_down_ms
        if is_cooling { breaches.add(:admitted_in_cool_down) }
        made_since_opening.add(event.call)
        if before != :closed { trials.add(event.call) }
      } else if part == :refused {
        if before == :closed { breaches.add(:refused_while_closed) }
      } else if part != :idle {
        is_late = not made_since_opening.has(event.call)
        was_trial = trials.swap_remove(event.call)
        if before == :closed and (counts_late or not is_late) { result_times.push(step.at) }
        if event.action == :ok and was_trial and not is_late { passed += 1 }
      }
    }

    if trials.size > settings.max_trials { breaches.add(:too_many_trials) }
    if before == :closed and state != :closed {
      window_start = (step.at / settings.bucket_ms + 1 - settings.buckets) * settings.bucket_ms
      results = result_times.count(at => at >= window_start)
      if results < settings.min_results { breaches.add(:opened_on_too_few) }
    }

    if before != :open and state == :open {
      opened_at = step.at
      passed = 0
      made_since_opening.clear()
    }

    if before != :closed and state == :closed {
      result_times.clear()
      if passed < settings.trials_to_close { breaches.add(:closed_without_trials) }
    }

    before = state
  }

  breaches
}

test "both keep their limits, and only the old one ever closes without trials" {
  var early_closings = 0
  for seed in 0..200 {
    settings = small_settings(u32(seed))
    steps = run(settings, busy_trace(u32(seed), 150))
    expect audit(settings, steps, step => step.replacement, counts_late: false).is_empty()
    var by_legacy = audit(settings, steps, step => step.legacy, counts_late: true)
    if by_legacy.swap_remove(:closed_without_trials) { early_closings += 1 }
    expect by_legacy.is_empty()
  }

  expect early_closings >= 20
}

test "both keep their limits on made-up traffic, with the default settings" (seed: Int) {
  steps = run(Settings {}, traffic.make_up(seed, traffic.default_calls))
  expect audit(Settings {}, steps, step => step.replacement, counts_late: false).is_empty()
  expect audit(Settings {}, steps, step => step.legacy, counts_late: true)
    .all(breach => breach == :closed_without_trials)
}

test "the audit doesn't count a result that has left the window" {
  settings = Settings { min_results: 2, bucket_ms: 10, buckets: 3 }
  steps = run(settings, trace.parse("0 start 1\n0 start 2\n9 fail 1\n29 fail 2"))
  expect audit(settings, steps, step => step.replacement, counts_late: false).is_empty()
  expect audit(
    Settings { ..settings, buckets: 2 },
    steps,
    step => step.replacement,
    counts_late: false,
  ) == Set.of([Breach.opened_on_too_few])
}

test "the audit doesn't count a late reply, unless it's told to" {
  // Trial 5 closes both breakers. The late failures of calls 1 and 2 then open the old one.
  events = trace.parse("""
    0 start 1
    0 start 2
    0 start 3
    0 start 4
    0 fail 3
    0 fail 4
    1000 start 5
    1000 ok 5
    1100 fail 1
    1100 fail 2
    """)
  settings = Settings { min_results: 2, trials_to_close: 1 }
  steps = run(settings, events)
  expect audit(settings, steps, step => step.legacy, counts_late: true).is_empty()
  expect audit(settings, steps, step => step.legacy, counts_late: false)
    == Set.of([Breach.opened_on_too_few])
}

test "the audit sees a trial too many, a short cool-down and a refusal while closed" {
  settings = Settings { min_results: 1 }
  steps = run(settings, trace.parse("0 start 1\n0 fail 1\n1000 start 2\n1000 start 3"))
  stricter = Settings { ..settings, max_trials: 1, cool_down_ms: 1001 }
  expect audit(stricter, steps, step => step.legacy, counts_late: true)
    == Set.of([Breach.too_many_trials, :admitted_in_cool_down])
  expect audit(settings, steps, _ => Seen { part: :refused, state: :closed }, counts_late: true)
    == Set.of([Breach.refused_while_closed])
}

// README.md gives this as a limit of the program.
test "the answer depends on where a trace's times fall among the buckets" {
  events = traffic.make_up(3, traffic.default_calls)
  later = events.map(event => event.later_by(50))
  expect run(Settings {}, events).count(step => step.is_disagreement()) == 19
  expect run(Settings {}, later).count(step => step.is_disagreement()) == 0
}
