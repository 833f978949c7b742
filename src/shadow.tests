import ./samples { busy_trace, small_settings }

const slow_success = """
  0 start 1
  0 start 2
  10 fail 2
  20 start 3
  30 ok 3
  1500 ok 1
  1500 start 4
  1500 start 5
  """

fn both(step: Step) -> Text {
  [step.legacy, step.replacement].map(seen => "{seen.part} {seen.state.label}").join(", ")
}

test "a slow success closes the old breaker alone" {
  settings = Settings { min_results: 1, max_trials: 1, trials_to_close: 1 }
  steps = run(settings, trace.parse(slow_success))
  expect steps.map(step => "{step.at}: {both(step)}") == [
    "0: admitted closed, admitted closed",
    "0: admitted closed, admitted closed",
    "10: reply open, reply open",
    "20: refused open, refused open",
    "30: idle open, idle open",
    "1010: idle half-open, idle half-open",
    "1500: late_reply closed, late_reply half-open",
    "1500: admitted closed, admitted half-open",
    "1500: admitted closed, refused half-open",
  ]

  expect steps.filter(step => step.is_disagreement()) == [steps[8]]
}

test "a cool-down that ends beyond the clock's range never ends" {
  last = settings.max_millis
  events = trace.parse("1 start 1\n1 fail 1\n{last} start 2")
  steps = run(Settings { min_results: 1, cool_down_ms: last }, events)
  expect steps.size == 3 and both(steps[2]) == "refused open, refused open"
}

// A plain breaker, which shares no code with the real ones.
data Call { call: Int, is_trial: Bool, is_late: Bool }

data Model {
  settings: Settings,
  heeds_late_replies: Bool,
  state: State = :closed,
  opened_at: Int = 0,
  passed: Int = 0,
  results: List<Event> = [],
  calls: List<Call> = [],
}

fn Model.step(edit self, now: Int, given: Event?) -> Seen {
  if @state == :open and now >= @opened_at + @settings.cool_down_ms { @state = :half_open }
  event = given else return Seen { part: :idle, state: @state }
  part = if event.action == :start { @start(event.call) } else { @finish(event) }
  Seen { part, state: @state }
}

fn Model.start(edit self, call: Int) -> Part {
  is_trial = @state == :half_open
  is_full = @calls.count(other => other.is_trial) == @settings.max_trials
  if @state == :open or (is_trial and is_full) { return :refused }
  @calls.push(Call { call, is_trial, is_late: false })
  :admitted
}

fn Model.finish(edit self, event: Event) -> Part {
  index = @calls.find_where(call => call.call == event.call) else return :idle
  is_late = @calls.remove(index).is_late
  if @heeds_late_replies or not is_late { @judge(event) }
  if is_late { :late_reply } else { :reply }
}

fn Model.judge(edit self, event: Event) {
  var opens = false
  if @state == :closed {
    @results.push(event)
    width = @settings.bucket_ms
    recent = @results.filter(other => event.at / width - other.at / width < @settings.buckets)
    percent = 100 * recent.count(other => other.action == :fail) / recent.size
    opens = recent.size >= @settings.min_results and percent >= @settings.failure_percent
  } else if @state == :half_open {
    opens = event.action == :fail
    @passed += 1
    if @passed == @settings.trials_to_close { @state = :closed }
  }

  if opens {
    @state = :open
    @opened_at = event.at
    @passed = 0
    @results.clear()
    for edit call in @calls { call.is_late = true }
  }
}

test "both breakers match a model, and differ only in heeding late replies" (seed: u32) {
  settings = small_settings(seed)
  events = busy_trace(seed, 150)
  var legacy = Model { settings, heeds_late_replies: true }
  var replacement = Model { settings, heeds_late_replies: false }
  steps = run(settings, events)
  expect steps.filter_map(step => step.event) == events
  for step in steps {
    // No cool-down's end is passed over.
    for model in [legacy, replacement] {
      expect model.state != :open or step.at <= model.opened_at + settings.cool_down_ms
    }

    expect step.legacy == legacy.step(step.at, step.event)
    expect step.replacement == replacement.step(step.at, step.event)
  }
}

// Checks the rules in NOTES.md from what one breaker was seen to do, with no model of how it
// decides. Returns false if it ever closed without enough successful trials since it last opened.
fn audit(settings: Settings, steps: [Step], side: fn(Step) -> Seen) -> Bool {
  var before = State.closed, opened_at = 0, results = 0, passed = 0, closed_on_trials = true
  var trials = Set<Int>(), made_since_opening = Set<Int>()
  for step in steps {
    Seen { part, state } = side(step)
    if step.event is some(event) {
      if part == :admitted {
        expect before == :closed or step.at >= opened_at + settings.cool_down_ms
        made_since_opening.add(event.call)
        if before != :closed { trials.add(event.call) }
      } else if part == :refused {
        expect before != :closed
      } else if part != :idle {
        results += 1
        _ = trials.swap_remove(event.call)
        if event.action == :ok and made_since_opening.has(event.call) { passed += 1 }
      }
    }

    expect trials.size <= settings.max_trials
    if before == :closed and state != :closed { expect results >= settings.min_results }
    if before != :open and state == :open {
      opened_at = step.at
      passed = 0
      made_since_opening.clear()
    }

    if before != :closed and state == :closed {
      results = 0
      if passed < settings.trials_to_close { closed_on_trials = false }
    }

    before = state
  }

  closed_on_trials
}

test "both keep their limits, and only the old one ever closes without trials" {
  var early_closings = 0
  for seed in 0..200 {
    settings = small_settings(u32(seed))
    steps = run(settings, busy_trace(u32(seed), 150))
    expect audit(settings, steps, step => step.replacement)
    if not audit(settings, steps, step => step.legacy) { early_closings += 1 }
  }

  expect early_closings >= 20
}
