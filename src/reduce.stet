// Cuts a trace down to what it takes to show a disagreement.
import ./settings { Settings }
import ./shadow { Step, events_of }
import ./trace { Event, Trace }

// `reduced` ends with the start of the disputed call, which each breaker treats just as it did in
// `step`. That's no longer so if any one of its other calls or replies is left out.
pub type Disagreement {
  pub readonly step: Step,
  pub readonly reduced: Trace,
  pub readonly replay: List<Step>,  // what the breakers do with the reduced trace
}
  claim events_of(@replay) == @reduced and @replay.last() == @step

// Replays the reduced trace, since the search for it takes on trust that the Go code always gives
// the same answers.
fn Disagreement.confirm(settings: Settings, step: Step, take reduced: Trace) -> Disagreement {
  claim result.step == step and result.reduced == old reduced and was_replayed(settings, result)

  replay = shadow.run(settings, reduced)
  if replay.last() != step { panic("a reduced trace doesn't show its disagreement") }
  Disagreement { step, reduced, replay }
}

spec fn was_replayed(settings: Settings, found: Disagreement) -> Bool {
  any shadow.run(used, events) returned steps {
    used == settings and events == found.reduced and steps == found.replay
  }
}

// The steps at which one breaker admitted a call and the other refused it.
pub spec fn disputes(steps: [Step]) -> [Step] {
  steps.filter(step => {
    (step.legacy.part, step.replacement.part) is (:admitted, :refused) | (:refused, :admitted)
  })
}

// Finds every disagreement in the steps of a shadow run, and reduces the trace for each.
pub fn disagreements(settings: Settings, steps: [Step]) -> List<Disagreement> {
  proved require every step in steps { step.answers_only_starts() }

  // Each one is found once, in order, and nothing else is.
  claim result.map(one => one.step) == disputes(steps)
  claim every one in result { was_replayed(settings, one) }

  var found = List<Disagreement>(), history = List<Event>()

  // Disagreements come in runs with one cause. So the last one's reduced trace, and all that has
  // happened since, often shows the next one too.
  var guess = List<Event>()
  for index, step in steps {
    invariant found.map(one => one.step) == disputes(steps[..index])
    invariant every one in found { was_replayed(settings, one) }

    event = step.event else continue
    if step.is_disagreement() {
      guess = reduce(history, guess, kept => shadow.run(settings, kept + [event]).last() == step)
      found.push(Disagreement.confirm(settings, step, guess + [event]))
    }

    history.push(event)
    guess.push(event)
  }

  found
}

// Shrinks the guess or the latest part of the history, if one of them passes the test. Starting
// from the whole history each time would make a long trace take quadratic time.
fn reduce(history: [Event], guess: [Event], passes: fn([Event]) -> Bool) -> Trace {
  by_guess = without_orphans(guess)
  if passes(by_guess) { return shrink(by_guess, passes) }

  var size = 64
  while size < history.size {
    latest = without_orphans(history.last_items(size))
    if passes(latest) { return shrink(latest, passes) }
    size *= 2
  }

  shrink(history, passes)
}

// Returns a part of `events` that passes the test, as the whole does, and that doesn't pass without
// any one of its calls or replies. It tries dropping long runs of events first, then shorter ones.
fn shrink(events: [Event], passes: fn([Event]) -> Bool) -> Trace {
  var kept = copy events
  var run = kept.size / 2
  while run > 1 {
    kept = drop_runs(kept, run, passes)
    run = min(run, kept.size) / 2
  }

  // Dropping one event can make an earlier one needless, so go on until a pass drops nothing.
  loop {
    size = kept.size
    kept = drop_runs(kept, 1, passes)
    if kept.size == size { return kept }
  }
}

// Tries leaving out each run of that many events in turn.
fn drop_runs(take events: Trace, run: Int, passes: fn([Event]) -> Bool) -> Trace {
  var kept = events, from = 0
  while from < kept.size {
    candidate = without_orphans(kept[..from] + kept[min(from + run, kept.size)..])
    if passes(candidate) { kept = candidate } else { from += run }
  }

  kept
}

// Leaves out the replies whose calls don't start, so that what's left is a valid trace.
fn without_orphans(events: [Event]) -> Trace {
  started = Set.of(events.filter(event => event.action == :start).map(event => event.call))
  events.filter(event => started.has(event.call))
}
