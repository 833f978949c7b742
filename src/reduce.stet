// Cuts a trace down to what it takes to show a disagreement.
import ./deciding
import ./settings { Settings }
import ./shadow { Step, events_of, is_disputed, late_for_old, late_replies_in }
import ./trace { Event, Trace, can_precede, has_start, is_drawn_from, is_in_order, is_valid }

// `reduced` ends with the start of the disputed call, which each breaker treats just as it did in
// `step`, and each of its replies that's late for the old breaker was so in the full run. One or
// the other no longer holds if any one of its other calls or replies is left out.
pub type Disagreement {
  pub readonly step: Step,
  pub readonly reduced: Trace,
  pub readonly replay: List<Step>,  // what the breakers do with the reduced trace
}
  claim is_valid(@reduced) and @step.event is not none
  claim events_of(@replay) == @reduced and @replay.last() == @step

// Replays the reduced trace, since the search for it takes on trust that the Go code always gives
// the same answers.
fn Disagreement.confirm(goal: Goal, take reduced: Trace) -> Disagreement {
  proved require is_valid(reduced) and goal.step.event is not none
  claim result.step == goal.step and result.reduced == old reduced
  claim was_replayed(goal.settings, result)
  claim every reply in late_for_old(result.replay) { goal.late.has(reply) }

  replay = shadow.run(goal.settings, reduced)
  if replay.last() != goal.step { panic("a reduced trace doesn't show its disagreement") }
  if not goal.falsely_late(replay).is_empty() { panic("a reduced trace makes up a late reply") }
  Disagreement { step: goal.step, reduced, replay }
}

pub spec fn was_replayed(settings: Settings, found: Disagreement) -> Bool {
  any shadow.run(used, events) returned steps {
    used == settings and events == found.reduced and steps == found.replay
  }
}

// Follows the steps of a shadow run, and reduces the trace for each disagreement as it comes.
pub type Reducer {
  pub readonly settings: Settings,
  pub readonly history: Trace = [],
  pub readonly late: Set<Event> = Set(),  // the replies in it that were late for the old breaker

  // Disagreements come in runs with one cause. So the last one's reduced trace, and all that has
  // happened since, often shows the next one too.
  guess: List<Event> = [],
}
  claim is_valid(@history) and is_in_order(@guess) and is_drawn_from(@guess, @history)

pub fn Reducer.new(settings: Settings) -> Reducer { Reducer { settings } }

// Joins a run after these first steps of it, and reduces none of their disagreements.
pub fn Reducer.after(settings: Settings, steps: [Step]) -> Reducer {
  proved require is_valid(events_of(steps))
  claim result.settings == settings and result.history == events_of(steps)
  claim every reply: Event { result.late.has(reply) == late_for_old(steps).has(reply) }

  Reducer {
    settings,
    history: steps.filter_map(step => step.event),
    late: Set.of(late_replies_in(steps)),
  }
}

// Takes the run's next step, and returns its disagreement if it has one.
pub fn Reducer.follow(edit self, step: Step) -> Disagreement? {
  proved require step.answers_only_starts() and is_valid(@history + events_of([step]))

  claim @history == old @history + events_of([step]) and @settings == old @settings
  claim (result is not none) == is_disputed(step)
  claim if result is some(found) { found.step == step and was_replayed(@settings, found) }

  // Reducing makes up no event.
  claim if result is some(found) { is_drawn_from(found.reduced, @history) }

  // Nor does it make a reply late for the old breaker.
  claim if result is some(found) {
    every reply in late_for_old(found.replay) { @late.has(reply) }
  }

  claim every reply: Event {
    @late.has(reply) == ((old @late).has(reply) or late_for_old([step]).has(reply))
  }

  event = try step.event
  var found: Disagreement? = none
  if step.is_disagreement() {
    goal = Goal { settings: @settings, step, start: event, late: @late }
    @guess = reduce(@history, @guess, goal)
    found = Disagreement.confirm(goal, @guess + [event])
  }

  if step.legacy.part == :late_reply { @late.add(event) }
  @history.push(event)
  @guess.push(event)
  found
}

// The step that a reduced trace has to end in, and the start of its disputed call. Only the replies
// in `late` may be late for the old breaker on the way.
data Goal { settings: Settings, step: Step, start: Event, late: read Set<Event> }

spec fn Goal.can_follow(self, events: [Event]) -> Bool {
  @start.action == :start
    and is_valid(events)
    and every event in events { can_precede(event, @start) }
}

// The replies that are late for the old breaker in this replay, and weren't in the full run.
fn Goal.falsely_late(self, replay: [Step]) -> List<Event> {
  late_replies_in(replay).filter(reply => not @late.has(reply))
}

// Returns `events` if they meet the goal. If they only miss it by falsely late replies, it tries
// again without those calls. Most cuts in a long trace make some bystander's reply late, so giving
// up on them all would make reducing many times slower.
fn Goal.attempt(self, take events: Trace) -> Trace? {
  proved require @can_follow(events)
  claim if result is some(met) { @can_follow(met) and is_drawn_from(met, old events) }

  var kept = events
  loop {
    replay = shadow.run(@settings, kept[..] + [@start])
    if replay.last() != @step { return none }
    blamed = Set.of(@falsely_late(replay).map(reply => reply.call))
    if blamed.is_empty() { return kept }
    kept = kept.filter(event => not blamed.has(event.call))
  }
}

// `shrink` is quick on a trace of this many events, whatever they are.
const short_trace = 64

// Like `attempt`, but it also makes the big cuts in a long trace that `shrink` would take minutes
// over. Almost any run of events that's left out of a full window, or of a long outage, makes a
// breaker open at another time.
fn Goal.rough_cut(self, events: [Event]) -> Trace? {
  proved require @can_follow(events)
  claim if result is some(met) { @can_follow(met) and is_drawn_from(met, events) }

  if events.size <= short_trace { return @attempt(events) }

  replay = shadow.run(@settings, events + [@start])
  if replay.last() != @step { return none }

  calls = deciding.calls(@settings, replay)
  thinned = @attempt(of_calls(events, calls))

  // Leaving out the falsely late calls can take dozens of long replays, so start further back.
  if thinned is none and not @falsely_late(replay).is_empty() { return none }

  kept = thinned else events
  parting = replay.filter(step => step.event is not none).find_where(step => has_one_closed(step))
  split_at = parting else return kept
  @skip_ahead(events, split_at + 1, calls, kept.size / 2) else kept
}

// Once just one breaker is closed, the two stay apart through any pause. So this tries going
// straight from the events before `parted` to the last few, in fewer than `limit` events all told.
fn Goal.skip_ahead(self, events: [Event], parted: Size, calls: Set<Int>, limit: Int) -> Trace? {
  proved require @can_follow(events)
  claim if result is some(met) { @can_follow(met) and is_drawn_from(met, events) }

  // A trial whose reply was skipped would hold its place for good.
  rest = events[parted..]
  beginning = of_calls(events[..parted], calls.difference(Set.of(rest.map(event => event.call))))

  // The ending has to open the closed breaker at just the right time. That can take calls that are
  // close together, or only the deciding ones, which are further apart.
  endings = [of_calls(rest, calls), copy rest]
  for size in 1..limit - beginning.size {
    for ending in endings {
      if size > ending.size or ending[ending.size - size].action != :start { continue }
      candidate = without_orphans(beginning[..] + ending.last_items(size))
      if @attempt(candidate) is some(met) { return met }
    }
  }

  none
}

fn has_one_closed(step: Step) -> Bool {
  (step.legacy.state == :closed) != (step.replacement.state == :closed)
}

fn of_calls(events: [Event], calls: Set<Int>) -> List<Event> {
  events.filter(event => calls.has(event.call))
}

// Shrinks the guess or the latest part of the history, if one of them meets the goal. Starting
// from the whole history each time would make a long trace take quadratic time.
fn reduce(history: [Event], guess: [Event], goal: Goal) -> Trace {
  proved require goal.can_follow(history), is_in_order(guess), is_drawn_from(guess, history)
  claim goal.can_follow(result) and is_drawn_from(result, history)

  if goal.rough_cut(without_orphans(guess)) is some(by_guess) { return shrink(by_guess, goal) }

  var size = short_trace
  while size < history.size {
    latest = without_orphans(history.last_items(size))
    if goal.rough_cut(latest) is some(by_latest) { return shrink(by_latest, goal) }
    size *= 2
  }

  by_all = goal.rough_cut(history) else panic("a run that's replayed goes another way")
  shrink(by_all, goal)
}

// Returns a part of `events` that meets the goal, as the whole does, and that doesn't without any
// one of its calls or replies. It tries dropping long runs of events first, then shorter ones.
fn shrink(events: [Event], goal: Goal) -> Trace {
  proved require goal.can_follow(events)
  claim goal.can_follow(result) and is_drawn_from(result, events)

  var kept = copy events
  var run = kept.size / 2
  while run > 1 {
    kept = drop_runs(kept, run, goal)
    run = min(run, kept.size) / 2
  }

  // Dropping one event can make an earlier one needless, so go on until a pass drops nothing.
  loop {
    size = kept.size
    kept = drop_runs(kept, 1, goal)
    if kept.size == size { return kept }
  }
}

// Tries leaving out each run of that many events in turn.
fn drop_runs(take events: Trace, run: Int, goal: Goal) -> Trace {
  proved require run > 0 and goal.can_follow(events)
  claim goal.can_follow(result) and is_drawn_from(result, old events)

  var kept = events, from = 0
  while from < kept.size {
    candidate = without_orphans(kept[..from] + kept[min(from + run, kept.size)..])
    if goal.attempt(candidate) is some(shorter) { kept = shorter } else { from += run }
  }

  kept
}

// Leaves out the replies whose calls don't start, so that what's left is a valid trace.
fn without_orphans(events: [Event]) -> Trace {
  proved require is_in_order(events)
  claim is_valid(result) and is_drawn_from(result, events)

  started = Set.of(events.filter(event => event.action == :start).map(event => event.call))
  prove every call: Int { started.has(call) == has_start(events, call) }
  of_calls(events, started)
}
