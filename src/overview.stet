// Works out where the breakers parted in a run, and how each of them served its callers.
import ./settings { Millis, Settings }
import ./shadow { Seen, Step }
import ./state { State }
import ./trace { Action, Event }

// Counts calls by their reply in the trace.
pub data Outcomes { ok: Size, failed: Size, unanswered: Size }

// A stretch of a run, from where the breakers part until both are closed again.
pub data Split {
  from: Size,               // the index of its first step
  until: Size,              // the index of the step that ends it, or else the run's size
  late: List<Event>,        // the late replies that the old breaker was counting as it began
  first_disagreement: Int,  // numbered as in the full report
  last_disagreement: Int,   // one less than the first, if it has none
  only_old: Outcomes,       // the calls that only the old breaker admitted
  only_new: Outcomes,
}

pub fn splits(settings: Settings, steps: [Step]) -> List<Split> {
  replies = replies_by_call(steps)
  var found = List<Split>(), until = 0, numbered = 0

  // The old breaker's state before each step, and the late replies that it has counted in that
  // state. It starts its count again whenever its state changes.
  var state = State.closed, counted = List<Event>()
  for index, step in steps {
    if step.event is some(event) {
      if step.legacy.part == :late_reply and state != :open { counted.push(event) }
      if index >= until and parts_breakers(step) {
        // These are dropped for good, so that a later split doesn't go through them again.
        if state == :closed {
          counted.retain(reply => is_in_window(settings, reply, event.at))
        }

        split = split_from(steps, index, counted, numbered, replies)
        until = split.until
        numbered = split.last_disagreement
        found.push(split)
      }
    }

    if step.legacy.state != state { counted.clear() }
    state = step.legacy.state
  }

  found
}

fn parts_breakers(step: Step) -> Bool {
  step.legacy.state != step.replacement.state or step.is_disagreement()
}

fn leaves_both_closed(step: Step) -> Bool {
  step.legacy.state == :closed and step.replacement.state == :closed
}

// The Go window only gives counts, so this repeats its rule for when a result expires.
fn is_in_window(settings: Settings, reply: Event, now: Millis) -> Bool {
  now / settings.bucket_ms - reply.at / settings.bucket_ms < settings.buckets
}

// Returns the split that begins at the step `from`, which comes after `numbered` disagreements.
fn split_from(
  steps: [Step],
  from: Size,
  late: [Event],
  numbered: Int,
  replies: Map<Int, Action>,
) -> Split {
  var until = from + 1
  while until < steps.size and not leaves_both_closed(steps[until]) { until += 1 }

  disputed = steps[from..until].filter(step => step.is_disagreement())
  Split {
    from,
    until,
    late,
    first_disagreement: numbered + 1,
    last_disagreement: numbered + disputed.size,
    only_old: outcomes(disputed.filter(step => step.legacy.part == :admitted), replies),
    only_new: outcomes(disputed.filter(step => step.replacement.part == :admitted), replies),
  }
}

fn replies_by_call(steps: [Step]) -> Map<Int, Action> {
  replies = steps.filter_map(step => step.event).filter(event => event.action != :start)
  Map.of(replies, reply => (reply.call, reply.action))
}

fn outcomes(starts: [Step], replies: Map<Int, Action>) -> Outcomes {
  var ok = 0, failed = 0, unanswered = 0
  for step in starts {
    start = step.event else panic("a disagreement is about a call's start")
    match replies.get(start.call) {
      some(:ok) => ok += 1
      some(:fail) => failed += 1
      some(:start) => panic("a start is no reply")
      none => unanswered += 1
    }
  }

  Outcomes { ok, failed, unanswered }
}

// How one breaker served its callers over a whole run.
pub data Totals {
  admitted_failed: Int = 0,
  refused_ok: Int = 0,
  open_ms: Int = 0,
  half_open_ms: Int = 0,
}

pub fn totals(steps: [Step], side: fn(Step) -> Seen) -> Totals {
  var sum = Totals {}, state = State.closed, since = 0
  for step in steps {
    match state {
      :closed => {}
      :open => sum.open_ms += step.at - since
      :half_open => sum.half_open_ms += step.at - since
    }

    // A breaker is idle at a reply exactly when it refused the call.
    seen = side(step)
    if step.event?.action == :fail and seen.part != :idle { sum.admitted_failed += 1 }
    if step.event?.action == :ok and seen.part == :idle { sum.refused_ok += 1 }
    state = seen.state
    since = step.at
  }

  sum
}
