// A disagreement with its reduced trace. The only way to get one is to confirm it by a replay.
import ./search { Goal }
import ./settings { Settings }
import ./shadow { Step, events_of, late_for_old }
import ./trace { Trace, is_valid }

// `reduced` ends with the start of the disputed call, which each breaker treats just as it did in
// `step`, and each of its replies that's late for the old breaker was so in the full run. One or
// the other no longer holds if any one of its other calls or replies is left out.
pub type Disagreement {
  pub readonly step: Step,
  pub readonly reduced: Trace,
  pub readonly replay: List<Step>,  // what the breakers do with the reduced trace
}
  claim is_valid(@reduced) and @step.event is not none
  claim events_of(@replay) == @reduced and @replay.last() == @step

// Replays the reduced trace, since the search for it takes on trust that the Go code always gives
// the same answers.
pub fn Disagreement.confirm(goal: Goal, take reduced: Trace) -> Disagreement {
  proved require is_valid(reduced) and goal.step.event is not none
  claim result.step == goal.step and result.reduced == old reduced
  claim was_replayed(goal.settings, result)
  claim every reply in late_for_old(result.replay) { goal.late.has(reply) }

  replay = shadow.run(goal.settings, reduced)
  if replay.last() != goal.step { panic("a reduced trace doesn't show its disagreement") }
  if not goal.falsely_late(replay).is_empty() { panic("a reduced trace makes up a late reply") }
  Disagreement { step: goal.step, reduced, replay }
}

pub spec fn was_replayed(settings: Settings, found: Disagreement) -> Bool {
  any shadow.run(used, events) returned steps {
    used == settings and events == found.reduced and steps == found.replay
  }
}
