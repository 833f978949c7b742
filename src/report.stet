// Words what the breakers did.
import unicode
import ./reduce { Disagreement }
import ./shadow { Seen, Step }
import ./state { State }

// Shows both breakers' states side by side, with a row for each step that changed either.
pub fn timelines(steps: [Step]) -> Text {
  var rows: List<List<Text>> = [["ms", "old", "new", "after"], ["0", "closed", "closed"]]
  var before = (State.closed, State.closed)
  for step in steps {
    states = (step.legacy.state, step.replacement.state)
    if states != before {
      rows.push(["{step.at}", states.0.label, states.1.label, cause(step)])
    }

    before = states
  }

  "State timelines\n{unicode.format_table(rows, [:right])}"
}

fn cause(step: Step) -> Text {
  event = step.event else return "a cool-down ended"
  what = match event.action {
    :start => "started"
    :ok => "succeeded"
    :fail => "failed"
  }

  late = lateness(step.legacy.part == :late_reply, step.replacement.part == :late_reply)
  "call {event.call} {what}{late}"
}

table lateness(for_old: Bool, for_new: Bool) -> Str {
  true  | true  => ", late"
  true  | false => ", late for old"
  false | true  => ", late for new"
  false | false => ""
}

// Shows the reduced trace, with what each breaker does at every step. All but the events is in
// comments, so the whole text can be replayed.
pub fn disagreement(number: Int, found: Disagreement) -> Text {
  step = found.step
  disputed = step.event else panic("a disagreement is about a call's start")
  var rows: List<List<Text>> = [["# reduced trace", "#", "old", "new"]]
  var before = (State.closed, State.closed)
  for shown in found.replay {
    line = shown.event?.line() else "# {shown.at}"
    rows.push([line, "#", reaction(shown.legacy, before.0), reaction(shown.replacement, before.1)])
    before = (shown.legacy.state, shown.replacement.state)
  }

  """
    # Disagreement {number}: call {disputed.call} at {step.at} ms
    # Old {verdict(step.legacy)}, and new {verdict(step.replacement)}.
    {unicode.format_table(rows, [])}
    """
}

fn verdict(seen: Seen) -> Text { "{seen.part.label} it while {seen.state.label}" }

fn reaction(seen: Seen, before: State) -> Text {
  if seen.state == before { return seen.part.label }
  change = "now {seen.state.label}"
  if seen.part == :idle { change } else { "{seen.part.label}, {change}" }
}

pub fn summary(steps: [Step]) -> Text {
  calls = steps.count(step => step.legacy.part is :admitted | :refused)
  by_old = steps.count(step => step.legacy.part == :admitted).with_commas()
  by_new = steps.count(step => step.replacement.part == :admitted).with_commas()
  disagreements = steps.count(step => step.is_disagreement()).with_commas()
  admissions = "old admitted {by_old} and new admitted {by_new}"
  "Of {calls.with_noun("call", "calls")}, {admissions}. They disagreed about {disagreements}.\n"
}
