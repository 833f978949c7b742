// Leaving out events can change what the breakers do with the rest. This finds the rows of a
// reduced trace that would tell a false story about the full run.
import ./shadow { Step, is_disputed }
import ./trace { Event }

// Which breakers admitted a call.
pub data Answers { by_old: Bool, by_new: Bool }

// What one row has to say about the full run.
pub data Notes {
  answers: Answers? = none,  // the real ones, for a disagreement that didn't happen as it's shown
  had_replied: Bool = false,  // this call's reply is left out, but came before the disputed call
  old_ignored_it: Bool = false,  // the old breaker heeds this late reply, but was really open
}

// What the notes need to know about the full run's steps so far.
pub type FullRun {
  pub readonly steps: ProofOnly<List<Step>> = proof_only([]),
  is_old_open: Bool = false,
  admitted_by_old: Set<Int> = Set(),
  admitted_by_new: Set<Int> = Set(),
  replied: Set<Int> = Set(),
  ignored: Set<Event> = Set(),  // the late replies that reached the old breaker while it was open
}
  claim @is_old_open == finds_old_open(@steps, @steps.size)
  claim every call: Int { @admitted_by_old.has(call) == old_admitted(@steps, call) }
  claim every call: Int { @admitted_by_new.has(call) == new_admitted(@steps, call) }
  claim every call: Int { @replied.has(call) == has_reply(@steps, call) }
  claim every reply: Event { @ignored.has(reply) == was_ignored(@steps, reply) }

// The old breaker was open just before this step.
spec fn finds_old_open(steps: [Step], index: Int) -> Bool {
  0 < index <= steps.size and steps[index - 1].legacy.state == :open
}

spec fn old_admitted(steps: [Step], call: Int) -> Bool {
  any step in steps { step.event?.call == call and step.legacy.part == :admitted }
}

spec fn new_admitted(steps: [Step], call: Int) -> Bool {
  any step in steps {
    step.event?.call == call and step.replacement.part == :admitted
  }
}

spec fn has_reply(steps: [Step], call: Int) -> Bool {
  any step in steps {
    step.event is some(event) and event.call == call and event.action != :start
  }
}

spec fn was_ignored(steps: [Step], reply: Event) -> Bool {
  any index in 0..steps.size {
    steps[index].event == reply
      and steps[index].legacy.part == :late_reply
      and finds_old_open(steps, index)
  }
}

pub fn FullRun.new(steps: [Step] = []) -> FullRun {
  claim result.steps == steps

  var full_run = FullRun {}
  for step in steps { full_run.follow(step) }

  full_run
}

pub fn FullRun.follow(edit self, step: Step) {
  claim @steps == old @steps + [step]

  if step.event is some(event) {
    if step.legacy.part == :admitted { @admitted_by_old.add(event.call) }
    if step.replacement.part == :admitted { @admitted_by_new.add(event.call) }
    if event.action != :start { @replied.add(event.call) }
    if step.legacy.part == :late_reply and @is_old_open { @ignored.add(event) }
  }

  @is_old_open = step.legacy.state == :open
  @steps = proof_only(@steps + [step])
}

// `block` is the replay of a reduced trace. The run has to have been followed as far as the start
// of its disputed call, and no further.
pub fn FullRun.notes_on(self, block: [Step], row: Size) -> Notes {
  require row < block.size

  // A disagreement is noted unless it happened just so, and the note has the real answers.
  claim (result.answers is not none)
    == (block[row].event is some(start)
      and start.action == :start
      and is_disputed(block[row])
      and (old_admitted(@steps, start.call) != (block[row].legacy.part == :admitted)
        or new_admitted(@steps, start.call) != (block[row].replacement.part == :admitted)))

  claim if result.answers is some(real) {
    block[row].event is some(start)
      and real.by_old == old_admitted(@steps, start.call)
      and real.by_new == new_admitted(@steps, start.call)
  }

  claim result.had_replied
    == (block[row].event is some(start)
      and start.action == :start
      and not has_reply(block, start.call)
      and has_reply(@steps, start.call))

  claim result.old_ignored_it
    == (block[row].event is some(reply)
      and reply.action != :start
      and block[row].legacy.part == :late_reply
      and not finds_old_open(block, row)
      and was_ignored(@steps, reply))

  shown = block[row]
  event = shown.event else return Notes {}
  if event.action != :start {
    is_heeded = shown.legacy.part == :late_reply and block.get(row - 1)?.legacy.state != :open
    return Notes { old_ignored_it: is_heeded and @ignored.has(event) }
  }

  call = event.call
  real = Answers { by_old: @admitted_by_old.has(call), by_new: @admitted_by_new.has(call) }
  is_answered = block.any(step => step.event?.call == call and step.event?.action != :start)
  Notes {
    answers: if is_misleading(shown, real) { real } else { none },
    had_replied: @replied.has(call) and not is_answered,
  }
}

fn is_misleading(shown: Step, real: Answers) -> Bool {
  match (shown.legacy.part, shown.replacement.part) {
    (:admitted, :refused) => real != Answers { by_old: true, by_new: false }
    (:refused, :admitted) => real != Answers { by_old: false, by_new: true }
    else => false
  }
}
