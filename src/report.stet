// Words what the breakers did.
import unicode
import ./block { Block }
import ./notes { FullRun, Notes }
import ./overview { Outcomes, Split, Totals }
import ./shadow { Seen, Step }
import ./state { State }

// Shows both breakers' states side by side, with a row for each step that changed either.
pub fn timelines(steps: [Step]) -> Text {
  var rows: List<List<Text>> = [["ms", "old", "new", "after"], ["0", "closed", "closed"]]
  var before = (State.closed, State.closed)
  for step in steps {
    states = (step.legacy.state, step.replacement.state)
    if states != before {
      rows.push(["{step.at}", states.0.label, states.1.label, cause(step)])
    }

    before = states
  }

  "State timelines\n{unicode.format_table(rows, [:right])}"
}

fn cause(step: Step) -> Text {
  event = step.event else return "a cool-down ended"
  what = match event.action {
    :start => "started"
    :ok => "succeeded"
    :fail => "failed"
  }

  late = lateness(step.legacy.part == :late_reply, step.replacement.part == :late_reply)
  "call {event.call} {what}{late}"
}

table lateness(for_old: Bool, for_new: Bool) -> Str {
  true  | true  => ", late"
  true  | false => ", late for old"
  false | true  => ", late for new"
  false | false => ""
}

// Shows the reduced trace, with what each breaker does at every step. All but the events is in
// comments, so the whole text can be replayed. `full_run` ends with the disagreement's step.
pub fn disagreement(number: Int, block: Block, full_run: FullRun) -> Text {
  Block { found, moved_by } = block
  step = found.step
  disputed = step.event else panic("a disagreement is about a call's start")
  amount = moved_by else 0
  var rows: List<List<Text>> = [["# reduced trace", "#", "old", "new"]]
  var before = (State.closed, State.closed)
  for index, shown in found.replay.map(unmoved => unmoved.later_by(-amount)) {
    line = shown.event?.line() else "# {shown.at}"
    var row: List<Text> = [
      line,
      "#",
      reaction(shown.legacy, before.0),
      reaction(shown.replacement, before.1),
    ]
    remarks = in_words(full_run.notes_on(found.replay, index), disputed.call)
    if not remarks.is_empty() { row.push("full run: {remarks.join("; ")}") }
    rows.push(row)
    before = (shown.legacy.state, shown.replacement.state)
  }

  move = if moved_by is none { "" } else { "# Add {amount} ms for the full run's times.\n" }
  """
    # Disagreement {number}: call {disputed.call} at {step.at - amount} ms
    # Old {verdict(step.legacy)}, and new {verdict(step.replacement)}.
    {move}{unicode.format_table(rows, [])}
    """
}

fn in_words(due: Notes, disputed_call: Int) -> List<Text> {
  var remarks = List<Text>()
  if due.answers is some(real) { remarks.push(who_admitted(real.by_old, real.by_new)) }
  if due.had_replied { remarks.push("replied before call {disputed_call}") }
  if due.old_ignored_it { remarks.push("old ignored it") }
  remarks
}

table who_admitted(by_old: Bool, by_new: Bool) -> Str {
  true  | true  => "both admitted"
  true  | false => "only old admitted"
  false | true  => "only new admitted"
  false | false => "both refused"
}

fn verdict(seen: Seen) -> Text { "{seen.part.label} it while {seen.state.label}" }

fn reaction(seen: Seen, before: State) -> Text {
  if seen.state == before { return seen.part.label }
  change = "now {seen.state.label}"
  if seen.part == :idle { change } else { "{seen.part.label}, {change}" }
}

// Shows each of the run's splits, then both breakers' totals, and then the summary.
pub fn overview_of(steps: [Step], splits: [Split]) -> Text {
  var blocks = ""
  for index, split in splits { blocks.add("{split_block(index + 1, split, steps)}\n") }

  """
    {blocks}Old: {service(overview.totals(steps, step => step.legacy))}
    New: {service(overview.totals(steps, step => step.replacement))}

    {summary(steps)}
    """
}

fn split_block(number: Int, split: Split, steps: [Step]) -> Text {
  end = if steps.get(split.until) is some(step) { "{step.at} ms" } else { "the end" }
  late = if split.late.is_empty() {
    "none"
  } else {
    split.late.map(reply => reply.line()).join(", ")
  }

  """
    Split {number}: {steps[split.from].at} ms to {end}
    Late replies: {late}
    Disagreements: {numbers(split.first_disagreement, split.last_disagreement)}
    Only old admitted: {by_reply(split.only_old)}
    Only new admitted: {by_reply(split.only_new)}

    """
}

fn numbers(first: Int, last: Int) -> Text {
  if last < first { "none" } else if last == first { "{first}" } else { "{first} to {last}" }
}

fn by_reply(calls: Outcomes) -> Text {
  Outcomes { ok, failed, unanswered } = calls
  "{ok.with_commas()} ok, {failed.with_commas()} failed, {unanswered.with_commas()} unanswered"
}

fn service(totals: Totals) -> Text {
  Totals { admitted_failed, refused_ok, open_ms, half_open_ms } = totals
  calls = "admitted {admitted_failed.with_commas()} failed, refused {refused_ok.with_commas()} ok"
  "{calls}, open {open_ms.with_commas()} ms, half-open {half_open_ms.with_commas()} ms"
}

pub fn summary(steps: [Step]) -> Text {
  calls = steps.count(step => step.legacy.part is :admitted | :refused)
  by_old = steps.count(step => step.legacy.part == :admitted).with_commas()
  by_new = steps.count(step => step.replacement.part == :admitted).with_commas()
  disagreements = steps.count(step => step.is_disagreement()).with_commas()
  admissions = "old admitted {by_old} and new admitted {by_new}"
  "Of {calls.with_noun("call", "calls")}, {admissions}. They disagreed about {disagreements}.\n"
}
