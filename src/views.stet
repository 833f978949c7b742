// Prints a run in one of three views: the full report, one disagreement, or the overview. Each
// returns the exit code, which is 1 if the breakers disagreed about any call, and otherwise 0.
import io
import ./block { Block, Follower }
import ./disagreement { Disagreement }
import ./notes { FullRun }
import ./overview
import ./report
import ./search
import ./settings { Positive, Settings }
import ./shadow { Step, events_of, is_disputed, late_for_old }
import ./trace { is_drawn_from }

pub data NoSuchDisagreement { number: Int, total: Int }

pub fn print_full_report(settings: Settings, steps: [Step], from_zero: Bool) -> u8 {
  proved require trace.is_valid(events_of(steps))
  proved require every step in steps { step.answers_only_starts() }

  // Every disagreement in the run is printed, and the exit code says whether there was one.
  claim if succeeds {
    result == (if disputes(steps).is_empty() { 0 } else { 1 })
      and print_disagreements(settings, steps, from_zero) returned _
  }

  io.write_stdout(report.timelines(steps))
  printed = print_disagreements(settings, steps, from_zero)
  io.write_stdout("\n{report.summary(steps)}")
  if printed == 0 { 0 } else { 1 }
}

// Returns how many there were.
fn print_disagreements(settings: Settings, steps: [Step], from_zero: Bool) -> Int {
  proved require trace.is_valid(events_of(steps))
  proved require every step in steps { step.answers_only_starts() }

  // Each one is printed once, in order, and nothing else is.
  claim if succeeds {
    result == disputes(steps).size and print_disagreement.calls.size == result
  }

  claim before print_disagreement(number, block, _) {
    number == print_disagreement.calls.size + 1
      and disputes(steps).get(number - 1) == block.found.step
  }

  claim before report.disagreement(_, block, full_run) {
    block.keeps_rules(settings, steps, from_zero) and block.can_be_noted_by(full_run, steps)
  }

  // Reducing can take minutes, so whatever has been found is printed before it goes on.
  claim before search.reduce(_, _, _) {
    every Disagreement.confirm returned found { was_printed(found) }
  }

  var follower = Follower.new(settings, from_zero), printed = 0
  for index, step in steps {
    // What's been printed is all that was disputed so far.
    invariant printed == print_disagreement.calls.size and printed == disputes(steps[..index]).size
    invariant follower.reducer.settings == settings and follower.from_zero == from_zero
    invariant follower.full_run.steps == steps[..index]
    invariant every Disagreement.confirm returned found { was_printed(found) }

    proof first_steps_fit(steps, index + 1)
    prove disputes(steps)
      == disputes(steps[..index]) + disputes([step]) + disputes(steps[index + 1..])
    block = follower.follow(step) else continue
    printed += 1
    print_disagreement(printed, block, follower.full_run)
  }

  printed
}

fn print_disagreement(number: Int, block: Block, full_run: FullRun) {
  claim if succeeds { was_printed(block.found) }

  io.write_stdout("\n{report.disagreement(number, block, full_run)}")
}

// Prints one disagreement, by its number in the full report.
pub fn print_alone(settings: Settings, steps: [Step], number: Positive, from_zero: Bool) -> u8 {
  proved require trace.is_valid(events_of(steps))
  proved require every step in steps { step.answers_only_starts() }

  claim before report.disagreement(shown, block, _) {
    shown == number and disputes(steps).get(number - 1) == block.found.step
  }

  claim before report.disagreement(_, block, full_run) {
    block.keeps_rules(settings, steps, from_zero) and block.can_be_noted_by(full_run, steps)
  }

  claim if succeeds {
    any report.disagreement returned text { io.write_stdout(text) returned _ }
  }

  // No other is reduced.
  claim search.reduce.calls.size <= 1

  index = find_disagreement(steps, number)
  proof first_steps_fit(steps, index)
  proof first_steps_fit(steps, index + 1)
  var follower = Follower.new(settings, from_zero, earlier: steps[..index])
  block = follower.follow(steps[index]) else panic("a disputed step has a disagreement")
  io.write_stdout(report.disagreement(number, block, follower.full_run))
  1
}

// Returns the index of its step.
fn find_disagreement(steps: [Step], number: Positive) -> Int {
  proved require every step in steps { step.answers_only_starts() }
  claim succeeds == (number <= disputes(steps).size)
  claim if succeeds {
    0 <= result < steps.size and disputes(steps).get(number - 1) == steps[result]
  }

  var total = 0
  for index, step in steps {
    invariant total == disputes(steps[..index]).size and total < number

    prove disputes(steps)
      == disputes(steps[..index]) + disputes([step]) + disputes(steps[index + 1..])
    if step.is_disagreement() { total += 1 }
    if total == number { return index }
  }

  fail NoSuchDisagreement { number, total }
}

pub fn print_overview(settings: Settings, steps: [Step]) -> u8 {
  proved require every step in steps { step.answers_only_starts() }
  claim if succeeds {
    result == if disputes(steps).is_empty() { 0 } else { 1 }
  }

  claim search.reduce never called

  io.write_stdout(report.overview_of(steps, overview.splits(settings, steps)))
  if steps.any(step => step.is_disagreement()) { 1 } else { 0 }
}

spec fn disputes(steps: [Step]) -> [Step] { steps.filter(step => is_disputed(step)) }

spec fn was_printed(found: Disagreement) -> Bool {
  any report.disagreement(_, worded, _) returned text {
    worded.found == found and io.write_stdout("\n{text}") returned _
  }
}

// A run's first steps make a valid trace, and their events and late replies are the whole run's
// too.
proof fn first_steps_fit(steps: [Step], size: Int) {
  require trace.is_valid(events_of(steps)), 0 <= size <= steps.size

  spec so_far = events_of(steps[..size])
  claim trace.is_valid(so_far) and is_drawn_from(so_far, events_of(steps))
  claim is_drawn_from(late_for_old(steps[..size]), late_for_old(steps))

  trace.prefix_is_valid(events_of(steps), so_far.size)
}
