// Cuts a trace down to what it takes to show a disagreement.
import ./settings { Settings }
import ./shadow { Step, events_of }
import ./trace { Event, Trace, can_precede, has_start, is_in_order, is_valid }

// `reduced` ends with the start of the disputed call, which each breaker treats just as it did in
// `step`. That's no longer so if any one of its other calls or replies is left out.
pub type Disagreement {
  pub readonly step: Step,
  pub readonly reduced: Trace,
  pub readonly replay: List<Step>,  // what the breakers do with the reduced trace
}
  claim is_valid(@reduced) and @step.event is not none
  claim events_of(@replay) == @reduced and @replay.last() == @step

// Replays the reduced trace, since the search for it takes on trust that the Go code always gives
// the same answers.
fn Disagreement.confirm(settings: Settings, step: Step, take reduced: Trace) -> Disagreement {
  proved require is_valid(reduced) and step.event is not none
  claim result.step == step and result.reduced == old reduced and was_replayed(settings, result)

  replay = shadow.run(settings, reduced)
  if replay.last() != step { panic("a reduced trace doesn't show its disagreement") }
  Disagreement { step, reduced, replay }
}

pub spec fn was_replayed(settings: Settings, found: Disagreement) -> Bool {
  any shadow.run(used, events) returned steps {
    used == settings and events == found.reduced and steps == found.replay
  }
}

// One breaker admitted a call, and the other refused it.
pub spec fn is_disputed(step: Step) -> Bool {
  (step.legacy.part, step.replacement.part) is (:admitted, :refused) | (:refused, :admitted)
}

// Follows the steps of a shadow run, and reduces the trace for each disagreement as it comes.
pub type Reducer {
  pub readonly settings: Settings,
  pub readonly history: Trace = [],

  // Disagreements come in runs with one cause. So the last one's reduced trace, and all that has
  // happened since, often shows the next one too.
  guess: List<Event> = [],
}
  claim is_valid(@history) and is_in_order(@guess) and is_drawn_from(@guess, @history)

pub fn Reducer.new(settings: Settings) -> Reducer { Reducer { settings } }

// Takes the run's next step, and returns its disagreement if it has one.
pub fn Reducer.follow(edit self, step: Step) -> Disagreement? {
  proved require step.answers_only_starts() and is_valid(@history + events_of([step]))

  claim @history == old @history + events_of([step]) and @settings == old @settings
  claim (result is not none) == is_disputed(step)
  claim if result is some(found) { found.step == step and was_replayed(@settings, found) }

  // Reducing makes up no event.
  claim if result is some(found) { is_drawn_from(found.reduced, @history) }

  event = try step.event
  var found: Disagreement? = none
  if step.is_disagreement() {
    @guess = reduce(@history, @guess, Goal { settings: @settings, step, start: event })
    found = Disagreement.confirm(@settings, step, @guess + [event])
  }

  @history.push(event)
  @guess.push(event)
  found
}

pub spec fn is_drawn_from(part: [Event], whole: [Event]) -> Bool {
  every event in part { whole.has(event) }
}

// The step that a reduced trace has to end in, and the start of its disputed call.
data Goal { settings: Settings, step: Step, start: Event }

spec fn Goal.can_follow(self, events: [Event]) -> Bool {
  @start.action == :start
    and is_valid(events)
    and every event in events { can_precede(event, @start) }
}

fn Goal.is_met_after(self, events: [Event]) -> Bool {
  proved require @can_follow(events)

  shadow.run(@settings, events + [@start]).last() == @step
}

// Shrinks the guess or the latest part of the history, if one of them meets the goal. Starting
// from the whole history each time would make a long trace take quadratic time.
fn reduce(history: [Event], guess: [Event], goal: Goal) -> Trace {
  proved require goal.can_follow(history), is_in_order(guess), is_drawn_from(guess, history)
  claim goal.can_follow(result) and is_drawn_from(result, history)

  by_guess = without_orphans(guess)
  if goal.is_met_after(by_guess) { return shrink(by_guess, goal) }

  var size = 64
  while size < history.size {
    latest = without_orphans(history.last_items(size))
    if goal.is_met_after(latest) { return shrink(latest, goal) }
    size *= 2
  }

  shrink(history, goal)
}

// Returns a part of `events` that meets the goal, as the whole does, and that doesn't without any
// one of its calls or replies. It tries dropping long runs of events first, then shorter ones.
fn shrink(events: [Event], goal: Goal) -> Trace {
  proved require goal.can_follow(events)
  claim goal.can_follow(result) and is_drawn_from(result, events)

  var kept = copy events
  var run = kept.size / 2
  while run > 1 {
    kept = drop_runs(kept, run, goal)
    run = min(run, kept.size) / 2
  }

  // Dropping one event can make an earlier one needless, so go on until a pass drops nothing.
  loop {
    size = kept.size
    kept = drop_runs(kept, 1, goal)
    if kept.size == size { return kept }
  }
}

// Tries leaving out each run of that many events in turn.
fn drop_runs(take events: Trace, run: Int, goal: Goal) -> Trace {
  proved require run > 0 and goal.can_follow(events)
  claim goal.can_follow(result) and is_drawn_from(result, old events)

  var kept = events, from = 0
  while from < kept.size {
    candidate = without_orphans(kept[..from] + kept[min(from + run, kept.size)..])
    if goal.is_met_after(candidate) { kept = candidate } else { from += run }
  }

  kept
}

// Leaves out the replies whose calls don't start, so that what's left is a valid trace.
fn without_orphans(events: [Event]) -> Trace {
  proved require is_in_order(events)
  claim is_valid(result) and is_drawn_from(result, events)

  started = Set.of(events.filter(event => event.action == :start).map(event => event.call))
  prove every call: Int { started.has(call) == has_start(events, call) }
  events.filter(event => started.has(event.call))
}
