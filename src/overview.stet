// Works out where the breakers parted in a run, and how each of them served its callers.
import ./settings { Settings }
import ./shadow { Seen, Step, is_disputed }
import ./state { State }
import ./trace { Action, Event }

// Counts calls by their reply in the trace.
pub data Outcomes { ok: Size, failed: Size, unanswered: Size }

// A stretch of a run, from where the breakers part until both are closed again.
pub data Split {
  from: Size,               // the index of its first step
  until: Size,              // the index of the step that ends it, or else the run's size
  late: List<Event>,        // the late replies that the old breaker was counting as it began
  first_disagreement: Int,  // numbered as in the full report
  last_disagreement: Int,   // one less than the first, if it has none
  only_old: Outcomes,       // the calls that only the old breaker admitted
  only_new: Outcomes,
}

spec fn Outcomes.total(self) -> Int { @ok + @failed + @unanswered }

spec fn count_disputes(steps: [Step]) -> Int { steps.count(step => is_disputed(step)) }

spec fn count_only_lines(found: [Split]) -> Int {
  found.sum(split => split.only_old.total() + split.only_new.total())
}

spec fn are_apart(found: [Split]) -> Bool {
  every j in 0..found.size {
    every i in 0..j { found[i].until <= found[j].from }
  }
}

spec fn covers(found: [Split], index: Int) -> Bool {
  any split in found { split.from <= index < split.until }
}

// It has the numbers of the disagreements among its steps, and counts each of them once, for the
// breaker that admitted the call.
spec fn Split.counts_its_own(self, steps: [Step]) -> Bool {
  @from < @until <= steps.size
    and @first_disagreement == count_disputes(steps[..@from]) + 1
    and @last_disagreement == count_disputes(steps[..@until])
    and @only_old.total()
      == steps[@from..@until].count(step => is_disputed(step) and step.legacy.part == :admitted)
    and @only_new.total()
      == steps[@from..@until].count(step => is_disputed(step) and step.legacy.part == :refused)
}

// The reply was late for the old breaker, and reached it while it wasn't open.
spec fn was_heeded_late(steps: [Step], reply: Event) -> Bool {
  any index in 0..steps.size {
    steps[index].event == reply
      and steps[index].legacy.part == :late_reply
      and (index == 0 or steps[index - 1].legacy.state != :open)
  }
}

pub fn splits(settings: Settings, steps: [Step]) -> List<Split> {
  proved require every step in steps { step.answers_only_starts() }

  // Every disagreement belongs to exactly one split.
  claim are_apart(result)
  claim every index in 0..steps.size {
    if is_disputed(steps[index]) { covers(result, index) }
  }

  // It's counted once there, so that none is lost from the whole.
  claim every split in result { split.counts_its_own(steps) }
  claim count_only_lines(result) == count_disputes(steps)

  // No reply is blamed that came in time, or that the old breaker never heard or ignored.
  claim every split in result {
    every reply in split.late { was_heeded_late(steps, reply) }
  }

  replies = replies_by_call(steps)
  var found = List<Split>(), until = 0, numbered = 0

  // The old breaker's state before each step, and the late replies that it has counted in that
  // state. It starts its count again whenever its state changes.
  var state = State.closed, counted = List<Event>()
  for index, step in steps {
    // The splits so far have all the disagreements before `until`, and there's been none since.
    invariant 0 <= until <= steps.size and numbered == count_disputes(steps[..until])
    invariant index <= until or numbered == count_disputes(steps[..index])
    invariant count_only_lines(found) == numbered and are_apart(found)
    invariant every split in found { split.until <= until and split.counts_its_own(steps) }
    invariant every earlier in 0..max(index, until) {
      if is_disputed(steps[earlier]) { covers(found, earlier) }
    }

    invariant index == 0 or state == steps[index - 1].legacy.state
    invariant every reply in counted { was_heeded_late(steps, reply) }

    if step.event is some(event) {
      if step.legacy.part == :late_reply and state != :open { counted.push(event) }
      if index >= until and parts_breakers(step) {
        // These are dropped for good, so that a later split doesn't go through them again.
        if state == :closed {
          counted.retain(reply => settings.is_in_window(reply.at, event.at))
        }

        split = split_from(steps, index, counted, numbered, replies)
        until = split.until
        numbered = split.last_disagreement
        found.push(split)
      }
    }

    if step.legacy.state != state { counted.clear() }
    state = step.legacy.state
  }

  found
}

fn parts_breakers(step: Step) -> Bool {
  step.legacy.state != step.replacement.state or step.is_disagreement()
}

fn leaves_both_closed(step: Step) -> Bool {
  step.legacy.state == :closed and step.replacement.state == :closed
}

// Returns the split that begins at the step `from`, which comes after `numbered` disagreements.
fn split_from(
  steps: [Step],
  from: Size,
  late: [Event],
  numbered: Int,
  replies: Map<Int, Action>,
) -> Split {
  proved require every step in steps { step.answers_only_starts() }
  proved require from < steps.size and numbered == count_disputes(steps[..from])
  claim result.from == from and result.late == late and result.counts_its_own(steps)
  claim result.only_old.total() + result.only_new.total() == result.last_disagreement - numbered

  var until = from + 1
  while until < steps.size and not leaves_both_closed(steps[until]) { until += 1 }

  disputed = steps[from..until].filter(step => step.is_disagreement())
  Split {
    from,
    until,
    late,
    first_disagreement: numbered + 1,
    last_disagreement: numbered + disputed.size,
    only_old: outcomes(disputed.filter(step => step.legacy.part == :admitted), replies),
    only_new: outcomes(disputed.filter(step => step.replacement.part == :admitted), replies),
  }
}

fn replies_by_call(steps: [Step]) -> Map<Int, Action> {
  replies = steps.filter_map(step => step.event).filter(event => event.action != :start)
  Map.of(replies, reply => (reply.call, reply.action))
}

fn outcomes(starts: [Step], replies: Map<Int, Action>) -> Outcomes {
  claim result.total() == starts.size

  var ok = 0, failed = 0, unanswered = 0
  for step in starts {
    start = step.event else panic("a disagreement is about a call's start")
    match replies.get(start.call) {
      some(:ok) => ok += 1
      some(:fail) => failed += 1
      some(:start) => panic("a start is no reply")
      none => unanswered += 1
    }
  }

  Outcomes { ok, failed, unanswered }
}

// How one breaker served its callers over a whole run.
pub data Totals {
  admitted_failed: Int = 0,
  refused_ok: Int = 0,
  open_ms: Int = 0,
  half_open_ms: Int = 0,
}

pub fn totals(steps: [Step], side: fn(Step) -> Seen) -> Totals {
  var sum = Totals {}, state = State.closed, since = 0
  for step in steps {
    match state {
      :closed => {}
      :open => sum.open_ms += step.at - since
      :half_open => sum.half_open_ms += step.at - since
    }

    // A breaker is idle at a reply exactly when it refused the call.
    seen = side(step)
    if step.event?.action == :fail and seen.part != :idle { sum.admitted_failed += 1 }
    if step.event?.action == :ok and seen.part == :idle { sum.refused_ok += 1 }
    state = seen.state
    since = step.at
  }

  sum
}
