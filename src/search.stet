// Searches for a short trace that ends in a given disagreement.
import ./deciding
import ./settings { Settings }
import ./shadow { Step, late_replies_in }
import ./trace { Event, Trace, can_precede, has_start, is_drawn_from, is_in_order, is_valid }

// The step that a reduced trace has to end in, and the start of its disputed call. Only the replies
// in `late` may be late for the old breaker on the way.
pub data Goal { settings: Settings, step: Step, start: Event, late: read Set<Event> }

pub spec fn Goal.can_follow(self, events: [Event]) -> Bool {
  @start.action == :start
    and is_valid(events)
    and every event in events { can_precede(event, @start) }
}

// The replies that are late for the old breaker in this replay, and weren't in the full run.
pub fn Goal.falsely_late(self, replay: [Step]) -> List<Event> {
  late_replies_in(replay).filter(reply => not @late.has(reply))
}

// Returns `events` if they meet the goal. If they only miss it by falsely late replies, it tries
// again without those calls. Most cuts in a long trace make some bystander's reply late, so giving
// up on them all would make reducing many times slower.
fn Goal.attempt(self, take events: Trace) -> Trace? {
  proved require @can_follow(events)
  claim if result is some(met) { @can_follow(met) and is_drawn_from(met, old events) }

  var kept = events
  loop {
    replay = shadow.run(@settings, kept[..] + [@start])
    if replay.last() != @step { return none }
    blamed = Set.of(@falsely_late(replay).map(reply => reply.call))
    if blamed.is_empty() { return kept }
    kept = kept.filter(event => not blamed.has(event.call))
  }
}

// `shrink` is quick on a trace of this many events, whatever they are.
const short_trace = 64

// Like `attempt`, but it also makes the big cuts in a long trace that `shrink` would take minutes
// over. Almost any run of events that's left out of a full window, or of a long outage, makes a
// breaker open at another time.
fn Goal.rough_cut(self, events: [Event]) -> Trace? {
  proved require @can_follow(events)
  claim if result is some(met) { @can_follow(met) and is_drawn_from(met, events) }

  if events.size <= short_trace { return @attempt(events) }

  replay = shadow.run(@settings, events + [@start])
  if replay.last() != @step { return none }

  calls = deciding.calls(@settings, replay)
  thinned = @attempt(of_calls(events, calls))

  // Leaving out the falsely late calls can take dozens of long replays, so start further back.
  if thinned is none and not @falsely_late(replay).is_empty() { return none }

  kept = thinned else events
  parting = replay.filter(step => step.event is not none).find_where(step => has_one_closed(step))
  split_at = parting else return kept
  @skip_ahead(events, split_at + 1, calls, kept.size / 2) else kept
}

// Once just one breaker is closed, the two stay apart through any pause. So this tries going
// straight from the events before `parted` to the last few, in fewer than `limit` events all told.
fn Goal.skip_ahead(self, events: [Event], parted: Size, calls: Set<Int>, limit: Int) -> Trace? {
  proved require @can_follow(events)
  claim if result is some(met) { @can_follow(met) and is_drawn_from(met, events) }

  // A trial whose reply was skipped would hold its place for good.
  rest = events[parted..]
  beginning = of_calls(events[..parted], calls.difference(Set.of(rest.map(event => event.call))))

  // The ending has to open the closed breaker at just the right time. That can take calls that are
  // close together, or only the deciding ones, which are further apart.
  endings = [of_calls(rest, calls), copy rest]
  for size in 1..limit - beginning.size {
    for ending in endings {
      if size > ending.size or ending[ending.size - size].action != :start { continue }
      candidate = without_orphans(beginning[..] + ending.last_items(size))
      if @attempt(candidate) is some(met) { return met }
    }
  }

  none
}

fn has_one_closed(step: Step) -> Bool {
  (step.legacy.state == :closed) != (step.replacement.state == :closed)
}

fn of_calls(events: [Event], calls: Set<Int>) -> List<Event> {
  events.filter(event => calls.has(event.call))
}

// Shrinks the guess or the latest part of the history, if one of them meets the goal. Starting
// from the whole history each time would make a long trace take quadratic time.
pub fn reduce(history: [Event], guess: [Event], goal: Goal) -> Trace {
  proved require goal.can_follow(history), is_in_order(guess), is_drawn_from(guess, history)
  claim goal.can_follow(result) and is_drawn_from(result, history)

  if goal.rough_cut(without_orphans(guess)) is some(by_guess) { return shrink(by_guess, goal) }

  var size = short_trace
  while size < history.size {
    latest = without_orphans(history.last_items(size))
    if goal.rough_cut(latest) is some(by_latest) { return shrink(by_latest, goal) }
    size *= 2
  }

  by_all = goal.rough_cut(history) else panic("a run that's replayed goes another way")
  shrink(by_all, goal)
}

// Returns a part of `events` that meets the goal, as the whole does, and that doesn't without any
// one of its calls or replies. It tries dropping long runs of events first, then shorter ones.
fn shrink(events: [Event], goal: Goal) -> Trace {
  proved require goal.can_follow(events)
  claim goal.can_follow(result) and is_drawn_from(result, events)

  var kept = copy events
  var run = kept.size / 2
  while run > 1 {
    kept = drop_runs(kept, run, goal)
    run = min(run, kept.size) / 2
  }

  // Dropping one event can make an earlier one needless, so go on until a pass drops nothing.
  loop {
    size = kept.size
    kept = drop_runs(kept, 1, goal)
    if kept.size == size { return kept }
  }
}

// Tries leaving out each run of that many events in turn.
fn drop_runs(take events: Trace, run: Int, goal: Goal) -> Trace {
  proved require run > 0 and goal.can_follow(events)
  claim goal.can_follow(result) and is_drawn_from(result, old events)

  var kept = events, from = 0
  while from < kept.size {
    candidate = without_orphans(kept[..from] + kept[min(from + run, kept.size)..])
    if goal.attempt(candidate) is some(shorter) { kept = shorter } else { from += run }
  }

  kept
}

// Leaves out the replies whose calls don't start, so that what's left is a valid trace.
fn without_orphans(events: [Event]) -> Trace {
  proved require is_in_order(events)
  claim is_valid(result) and is_drawn_from(result, events)

  started = Set.of(events.filter(event => event.action == :start).map(event => event.call))
  prove every call: Int { started.has(call) == has_start(events, call) }
  of_calls(events, started)
}
