// Words what the breakers did.
import unicode
import ./shadow { Step }
import ./state { State }

// Shows both breakers' states side by side, with a row for each step that changed either.
pub fn timelines(steps: [Step]) -> Text {
  var rows: List<List<Text>> = [["ms", "old", "new", "after"], ["0", "closed", "closed"]]
  var before = (State.closed, State.closed)
  for step in steps {
    states = (step.legacy.state, step.replacement.state)
    if states != before {
      rows.push(["{step.at}", states.0.label, states.1.label, cause(step)])
    }

    before = states
  }

  "State timelines\n{unicode.format_table(rows, [:right])}"
}

fn cause(step: Step) -> Text {
  event = step.event else return "a cool-down ended"
  what = match event.action {
    :start => "started"
    :ok => "succeeded"
    :fail => "failed"
  }

  "call {event.call} {what}{lateness(step.legacy.part == :late_reply, step.replacement.part == :late_reply)}"
}

table lateness(for_old: Bool, for_new: Bool) -> Str {
  true  | true  => ", late"
  true  | false => ", late for old"
  false | true  => ", late for new"
  false | false => ""
}

pub fn summary(steps: [Step]) -> Text {
  calls = steps.count(step => step.legacy.part is :admitted | :refused)
  by_old = steps.count(step => step.legacy.part == :admitted)
  by_new = steps.count(step => step.replacement.part == :admitted)
  disagreements = steps.count(step => step.is_disagreement())
  "Of {calls.with_noun("call", "calls")}, old admitted {by_old} and new admitted {by_new}. They disagreed about {disagreements}.\n"
}
