// Cuts a trace down to what it takes to show a disagreement.
import ./settings { Settings }
import ./shadow { Step, events_of }
import ./trace { Event, Trace, can_precede, has_start, is_in_order, is_valid }

// `reduced` ends with the start of the disputed call, which each breaker treats just as it did in
// `step`. That's no longer so if any one of its other calls or replies is left out.
pub type Disagreement {
  pub readonly step: Step,
  pub readonly reduced: Trace,
  pub readonly replay: List<Step>,  // what the breakers do with the reduced trace
}
  claim is_valid(@reduced) and @step.event is not none
  claim events_of(@replay) == @reduced and @replay.last() == @step

// Replays the reduced trace, since the search for it takes on trust that the Go code always gives
// the same answers.
fn Disagreement.confirm(settings: Settings, step: Step, take reduced: Trace) -> Disagreement {
  proved require is_valid(reduced) and step.event is not none
  claim result.step == step and result.reduced == old reduced and was_replayed(settings, result)

  replay = shadow.run(settings, reduced)
  if replay.last() != step { panic("a reduced trace doesn't show its disagreement") }
  Disagreement { step, reduced, replay }
}

spec fn was_replayed(settings: Settings, found: Disagreement) -> Bool {
  any shadow.run(used, events) returned steps {
    used == settings and events == found.reduced and steps == found.replay
  }
}

// The steps at which one breaker admitted a call and the other refused it.
pub spec fn disputes(steps: [Step]) -> [Step] {
  steps.filter(step => {
    (step.legacy.part, step.replacement.part) is (:admitted, :refused) | (:refused, :admitted)
  })
}

// Finds every disagreement in the steps of a shadow run, and reduces the trace for each.
pub fn disagreements(settings: Settings, steps: [Step]) -> List<Disagreement> {
  proved require is_valid(events_of(steps)), every step in steps { step.answers_only_starts() }

  // Each one is found once, in order, and nothing else is.
  claim result.map(one => one.step) == disputes(steps)
  claim every one in result { was_replayed(settings, one) }

  // Reducing makes up no event.
  claim every one in result { is_drawn_from(one.reduced, events_of(steps)) }

  var found = List<Disagreement>(), history = List<Event>()

  // Disagreements come in runs with one cause. So the last one's reduced trace, and all that has
  // happened since, often shows the next one too.
  var guess = List<Event>()
  for index, step in steps {
    // What's been found is all that was disputed so far.
    invariant found.map(one => one.step) == disputes(steps[..index])
    invariant history == events_of(steps[..index])
    invariant is_in_order(guess) and is_drawn_from(guess, history)

    event = step.event else continue
    proof next_event_fits(steps, index, event)
    if step.is_disagreement() {
      guess = reduce(history, guess, Goal { settings, step, start: event })
      found.push(Disagreement.confirm(settings, step, guess + [event]))
    }

    history.push(event)
    guess.push(event)
  }

  found
}

// In a run of a valid trace, each event can follow any of those before it.
proof fn next_event_fits(steps: [Step], index: Int, event: Event) {
  require is_valid(events_of(steps)), 0 <= index < steps.size and steps[index].event == event

  spec history = events_of(steps[..index])
  claim is_valid(history) and every earlier in history { can_precede(earlier, event) }
  claim is_drawn_from(history + [event], events_of(steps))

  trace.prefix_is_valid(events_of(steps), history.size)
}

spec fn is_drawn_from(part: [Event], whole: [Event]) -> Bool {
  every event in part { whole.has(event) }
}

// The step that a reduced trace has to end in, and the start of its disputed call.
data Goal { settings: Settings, step: Step, start: Event }

spec fn Goal.can_follow(self, events: [Event]) -> Bool {
  @start.action == :start
    and is_valid(events)
    and every event in events { can_precede(event, @start) }
}

fn Goal.is_met_after(self, events: [Event]) -> Bool {
  proved require @can_follow(events)

  shadow.run(@settings, events + [@start]).last() == @step
}

// Shrinks the guess or the latest part of the history, if one of them meets the goal. Starting
// from the whole history each time would make a long trace take quadratic time.
fn reduce(history: [Event], guess: [Event], goal: Goal) -> Trace {
  proved require goal.can_follow(history), is_in_order(guess), is_drawn_from(guess, history)
  claim goal.can_follow(result) and is_drawn_from(result, history)

  by_guess = without_orphans(guess)
  if goal.is_met_after(by_guess) { return shrink(by_guess, goal) }

  var size = 64
  while size < history.size {
    latest = without_orphans(history.last_items(size))
    if goal.is_met_after(latest) { return shrink(latest, goal) }
    size *= 2
  }

  shrink(history, goal)
}

// Returns a part of `events` that meets the goal, as the whole does, and that doesn't without any
// one of its calls or replies. It tries dropping long runs of events first, then shorter ones.
fn shrink(events: [Event], goal: Goal) -> Trace {
  proved require goal.can_follow(events)
  claim goal.can_follow(result) and is_drawn_from(result, events)

  var kept = copy events
  var run = kept.size / 2
  while run > 1 {
    kept = drop_runs(kept, run, goal)
    run = min(run, kept.size) / 2
  }

  // Dropping one event can make an earlier one needless, so go on until a pass drops nothing.
  loop {
    size = kept.size
    kept = drop_runs(kept, 1, goal)
    if kept.size == size { return kept }
  }
}

// Tries leaving out each run of that many events in turn.
fn drop_runs(take events: Trace, run: Int, goal: Goal) -> Trace {
  proved require run > 0 and goal.can_follow(events)
  claim goal.can_follow(result) and is_drawn_from(result, old events)

  var kept = events, from = 0
  while from < kept.size {
    candidate = without_orphans(kept[..from] + kept[min(from + run, kept.size)..])
    if goal.is_met_after(candidate) { kept = candidate } else { from += run }
  }

  kept
}

// Leaves out the replies whose calls don't start, so that what's left is a valid trace.
fn without_orphans(events: [Event]) -> Trace {
  proved require is_in_order(events)
  claim is_valid(result) and is_drawn_from(result, events)

  started = Set.of(events.filter(event => event.action == :start).map(event => event.call))
  prove every call: Int { started.has(call) == has_start(events, call) }
  events.filter(event => started.has(event.call))
}
