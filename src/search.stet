// Searches for a short trace that ends in a given disagreement. The search has four stages:
//
// 1. `look_back` picks a part of the history that shows the disagreement. Starting from all of it
//    each time would make a long run take quadratic time.
// 2. `Goal.thin_out` keeps just the calls that decided what the breakers did. That's for a busy
//    log, where a full window has thousands of results and only a few are needed.
// 3. `Goal.skip_middle` joins the point where the breakers parted to the last few events. That's
//    for a long outage, where every trial is a deciding call and thinning leaves them all.
// 4. `shrink` drops events until none can go, so that the trace has nothing to spare.
//
// Stages 2 and 3 are only there for speed, and a short trace skips them. Stage 4 alone would take
// minutes over a long one, since almost any run of events that it leaves out makes a breaker open
// at another time. Every cut is replayed before it's used, so a wrong guess only costs time.
import ./deciding
import ./settings { Settings }
import ./shadow { Step, late_replies_in }
import ./trace { Event, Trace, can_precede, has_start, is_drawn_from, is_in_order, is_valid }

// `shrink` is quick on a trace of this many events, whatever they are.
const short_trace = 64

// Some events meet the goal if, with the disputed call's start after them, their replay ends in
// `step`. Only the replies in `late` may be late for the old breaker on the way.
pub data Goal { settings: Settings, step: Step, late: read Set<Event> }

// The events and the disputed call's start make a valid trace.
pub spec fn Goal.can_follow(self, events: [Event]) -> Bool {
  @step.event is some(start)
    and start.action == :start
    and is_valid(events)
    and every event in events { can_precede(event, start) }
}

// Returns events that meet the goal with nothing to spare. `history` has all the events before the
// disputed call, and `guess` is a part of it that's worth trying first.
pub fn reduce(history: [Event], guess: [Event], goal: Goal) -> Trace {
  proved require goal.can_follow(history), is_in_order(guess), is_drawn_from(guess, history)
  claim goal.can_follow(result) and is_drawn_from(result, history)

  shrink(look_back(history, guess, goal), goal)
}

// Tries the guess, and then the latest part of the history, going twice as far back each time.
// Returns the rough cut of the first that has one.
fn look_back(history: [Event], guess: [Event], goal: Goal) -> Trace {
  proved require goal.can_follow(history), is_in_order(guess), is_drawn_from(guess, history)
  claim goal.can_follow(result) and is_drawn_from(result, history)

  if goal.rough_cut(without_orphans(guess)) is some(by_guess) { return by_guess }

  var size = short_trace
  while size < history.size {
    latest = without_orphans(history.last_items(size))
    if goal.rough_cut(latest) is some(by_latest) { return by_latest }
    size *= 2
  }

  goal.rough_cut(history) else panic("a run that's replayed goes another way")
}

// Returns a part of `events` that meets the goal, after stages 2 and 3 if it's a long trace. It's
// none if they don't show the disagreement, or if finding such a part would be slow.
fn Goal.rough_cut(self, events: [Event]) -> Trace? {
  proved require @can_follow(events)
  claim if result is some(met) { @can_follow(met) and is_drawn_from(met, events) }

  if events.size <= short_trace { return @attempt(events) }

  replay = try @replay(events)
  calls = deciding.calls(@settings, replay)
  thinned = try @thin_out(events, replay, calls)

  // Each length that a skip tries costs a replay or two. So it only looks for one that halves the
  // trace, which keeps a search that finds nothing cheap beside the shrinking that follows.
  @skip_middle(events, replay, calls, limit: thinned.size / 2) else thinned
}

// Returns the events of the deciding `calls` if they meet the goal, or else all of `events` if they
// do. It doesn't take falsely late calls out of the whole, as `attempt` would, since that can take
// dozens of long replays.
fn Goal.thin_out(self, events: [Event], replay: [Step], calls: Set<Int>) -> Trace? {
  proved require @can_follow(events)
  claim if result is some(met) { @can_follow(met) and is_drawn_from(met, events) }

  if @attempt(of_calls(events, calls)) is some(thinned) { return thinned }
  if @falsely_late(replay).is_empty() { copy events } else { none }
}

// Once just one breaker is closed, the two stay apart through any pause. So this tries going
// straight from the event that parted them to the last few, in fewer than `limit` events all told.
fn Goal.skip_middle(self, events: [Event], replay: [Step], calls: Set<Int>, limit: Int) -> Trace? {
  proved require @can_follow(events)
  claim if result is some(met) { @can_follow(met) and is_drawn_from(met, events) }

  parting = try replay.filter(step => step.event is not none).find_where(has_one_closed)
  rest = events[parting + 1..]

  // A trial whose reply was skipped would hold its place for good.
  finished = calls.difference(Set.of(rest.map(event => event.call)))
  beginning = of_calls(events[..parting + 1], finished)

  // The ending has to open the closed breaker at just the right time. That can take calls that are
  // close together, or only the deciding ones, which are further apart.
  endings = [of_calls(rest, calls), copy rest]
  for size in 1..limit - beginning.size {
    for ending in endings {
      if size > ending.size or ending[ending.size - size].action != :start { continue }
      candidate = without_orphans(beginning[..] + ending.last_items(size))
      if @attempt(candidate) is some(met) { return met }
    }
  }

  none
}

fn has_one_closed(step: Step) -> Bool {
  (step.legacy.state == :closed) != (step.replacement.state == :closed)
}

// Returns a part of `events` that meets the goal, as the whole does, and that doesn't without any
// one of its calls or replies. It tries dropping long runs of events first, then shorter ones.
fn shrink(events: [Event], goal: Goal) -> Trace {
  proved require goal.can_follow(events)
  claim goal.can_follow(result) and is_drawn_from(result, events)

  var kept = copy events
  var run = kept.size / 2
  while run > 1 {
    kept = drop_runs(kept, run, goal)
    run = min(run, kept.size) / 2
  }

  // Dropping one event can make an earlier one needless, so go on until a pass drops nothing.
  loop {
    size = kept.size
    kept = drop_runs(kept, 1, goal)
    if kept.size == size { return kept }
  }
}

// Tries leaving out each run of that many events in turn.
fn drop_runs(take events: Trace, run: Int, goal: Goal) -> Trace {
  proved require run > 0 and goal.can_follow(events)
  claim goal.can_follow(result) and is_drawn_from(result, old events)

  var kept = events, from = 0
  while from < kept.size {
    candidate = without_orphans(kept[..from] + kept[min(from + run, kept.size)..])
    if goal.attempt(candidate) is some(shorter) { kept = shorter } else { from += run }
  }

  kept
}

// Returns `events` if they meet the goal. If they only miss it by falsely late replies, it tries
// again without those calls. Most cuts in a long trace make some bystander's reply late, so giving
// up on them all would make reducing many times slower.
fn Goal.attempt(self, take events: Trace) -> Trace? {
  proved require @can_follow(events)
  claim if result is some(met) { @can_follow(met) and is_drawn_from(met, old events) }

  var kept = events
  loop {
    replay = try @replay(kept)
    blamed = Set.of(@falsely_late(replay).map(reply => reply.call))
    if blamed.is_empty() { return kept }
    kept = kept.filter(event => not blamed.has(event.call))
  }
}

// Replays the events and then the disputed call's start. It's none unless that ends in `step`.
fn Goal.replay(self, events: [Event]) -> List<Step>? {
  proved require @can_follow(events)

  start = @step.event else panic("a disagreement is about a call's start")
  steps = shadow.run(@settings, events + [start])
  if steps.last() == @step { steps } else { none }
}

// The replies that are late for the old breaker in this replay, and weren't in the full run.
pub fn Goal.falsely_late(self, replay: [Step]) -> List<Event> {
  late_replies_in(replay).filter(reply => not @late.has(reply))
}

fn of_calls(events: [Event], calls: Set<Int>) -> List<Event> {
  events.filter(event => calls.has(event.call))
}

// Leaves out the replies whose calls don't start, so that what's left is a valid trace.
fn without_orphans(events: [Event]) -> Trace {
  proved require is_in_order(events)
  claim is_valid(result) and is_drawn_from(result, events)

  started = Set.of(events.filter(event => event.action == :start).map(event => event.call))
  prove every call: Int { started.has(call) == has_start(events, call) }
  of_calls(events, started)
}
