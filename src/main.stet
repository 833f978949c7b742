// Exits with 0 if the breakers agree about every call, 1 if they don't, and 2 for any trouble.
import cli
import io
import system
import ./block { Block, Follower }
import ./breaker { Breaker }
import ./disagreement { Disagreement }
import ./notes { FullRun }
import ./overview
import ./report
import ./rolling { Window }
import ./search
import ./settings { Positive, Settings }
import ./shadow { Step, events_of, is_disputed, late_for_old }
import ./trace { Event, InvalidLine, Trace, is_drawn_from }
import ./traffic

// Nothing but a reply touches the replacement's window, once it's made.
claim never uses Window.new except [Breaker.new]
claim never uses Window.record except [Breaker.finish]
claim never uses Window.reset except [Breaker.finish]

// Nor does anything else open the replacement.
claim never uses Breaker.open except [Breaker.finish]

// Gives the old Go circuit breaker and its replacement the same trace, and compares them.
type Command =
  | run(Traffic, Settings, View)                   // compare them on a made-up trace
  | replay(trace: cli.FileOrDash, Settings, View)  // compare them on a file's trace, or - for stdin
  | trace(Traffic)                                 // print a made-up trace, to edit and replay

data Traffic {
  seed: Int = 1,                       // chooses the trace
  calls: u32 = traffic.default_calls,  // calls in the trace
}

// How to depart from the full report.
data View {
  overview: Bool,           // print just where the breakers part, and their totals
  disagreement: Positive?,  // print just the disagreement with this number
  from_zero: Bool,          // move each reduced trace's times back to 0 ms, or near it
}
  where not overview or not from_zero, "--overview can't be used with --from-zero",
    not overview or disagreement is none, "--overview can't be used with --disagreement"

Command is cli.Cli

data NoSuchDisagreement { number: Int, total: Int }

fn read_trace(file: cli.FileOrDash) -> Trace {
  claim if succeeds { trace.is_valid(result) }

  reader = io.reader_or_stdin(file.path())
  trace.parse(reader.read_all())
}

fn compare(settings: Settings, events: [Event], from_zero: Bool) -> u8 {
  proved require trace.is_valid(events)

  // Every disagreement in the run is printed, and the exit code says whether there was one.
  claim if succeeds {
    any shadow.run(used, given) returned run {
      used == settings
        and given == events
        and result == (if disputes(run).is_empty() { 0 } else { 1 })
        and print_disagreements(settings, run, from_zero) returned _
    }
  }

  steps = shadow.run(settings, events)
  io.write_stdout(report.timelines(steps))
  printed = print_disagreements(settings, steps, from_zero)
  io.write_stdout("\n{report.summary(steps)}")
  if printed == 0 { 0 } else { 1 }
}

// Returns how many there were.
fn print_disagreements(settings: Settings, steps: [Step], from_zero: Bool) -> Int {
  proved require trace.is_valid(events_of(steps))
  proved require every step in steps { step.answers_only_starts() }

  // Each one is printed once, in order, and nothing else is.
  claim if succeeds {
    result == disputes(steps).size and print_disagreement.calls.size == result
  }

  claim before print_disagreement(number, block, _) {
    number == print_disagreement.calls.size + 1
      and disputes(steps).get(number - 1) == block.found.step
  }

  claim before report.disagreement(_, block, full_run) {
    block.keeps_rules(settings, steps, from_zero) and block.can_be_noted_by(full_run, steps)
  }

  // Reducing can take minutes, so whatever has been found is printed before it goes on.
  claim before search.reduce(_, _, _) {
    every Disagreement.confirm returned found { was_printed(found) }
  }

  var follower = Follower.new(settings, from_zero), printed = 0
  for index, step in steps {
    // What's been printed is all that was disputed so far.
    invariant printed == print_disagreement.calls.size and printed == disputes(steps[..index]).size
    invariant follower.reducer.settings == settings and follower.from_zero == from_zero
    invariant follower.full_run.steps == steps[..index]
    invariant every Disagreement.confirm returned found { was_printed(found) }

    proof first_steps_fit(steps, index + 1)
    block = follower.follow(step) else continue
    prove disputes(steps) == disputes(steps[..index]) + [step] + disputes(steps[index + 1..])
    printed += 1
    print_disagreement(printed, block, follower.full_run)
  }

  printed
}

spec fn disputes(steps: [Step]) -> [Step] { steps.filter(step => is_disputed(step)) }

spec fn was_printed(found: Disagreement) -> Bool {
  any report.disagreement(_, worded, _) returned text {
    worded.found == found and io.write_stdout("\n{text}") returned _
  }
}

fn print_disagreement(number: Int, block: Block, full_run: FullRun) {
  claim if succeeds { was_printed(block.found) }

  io.write_stdout("\n{report.disagreement(number, block, full_run)}")
}

// Returns the exit code.
fn print_overview(settings: Settings, steps: [Step]) -> u8 {
  proved require every step in steps { step.answers_only_starts() }
  claim if succeeds {
    result == if disputes(steps).is_empty() { 0 } else { 1 }
  }

  claim search.reduce never called

  io.write_stdout(report.overview_of(steps, overview.splits(settings, steps)))
  if steps.any(step => step.is_disagreement()) { 1 } else { 0 }
}

// Prints one disagreement, by its number in the full report.
fn print_alone(settings: Settings, steps: [Step], number: Positive, from_zero: Bool) {
  proved require trace.is_valid(events_of(steps))
  proved require every step in steps { step.answers_only_starts() }

  claim before report.disagreement(shown, block, _) {
    shown == number and disputes(steps).get(number - 1) == block.found.step
  }

  claim before report.disagreement(_, block, full_run) {
    block.keeps_rules(settings, steps, from_zero) and block.can_be_noted_by(full_run, steps)
  }

  claim if succeeds {
    any report.disagreement returned text { io.write_stdout(text) returned _ }
  }

  // No other is reduced.
  claim search.reduce.calls.size <= 1

  index = find_disagreement(steps, number)
  proof first_steps_fit(steps, index)
  proof first_steps_fit(steps, index + 1)
  var follower = Follower.new(settings, from_zero, earlier: steps[..index])
  block = follower.follow(steps[index]) else panic("a disputed step has a disagreement")
  io.write_stdout(report.disagreement(number, block, follower.full_run))
}

// A run's first steps make a valid trace, and their events and late replies are the whole run's
// too.
proof fn first_steps_fit(steps: [Step], size: Int) {
  require trace.is_valid(events_of(steps)), 0 <= size <= steps.size

  spec so_far = events_of(steps[..size])
  claim trace.is_valid(so_far) and is_drawn_from(so_far, events_of(steps))
  claim is_drawn_from(late_for_old(steps[..size]), late_for_old(steps))

  trace.prefix_is_valid(events_of(steps), so_far.size)
}

// Returns the index of its step.
fn find_disagreement(steps: [Step], number: Positive) -> Int {
  proved require every step in steps { step.answers_only_starts() }
  claim succeeds == (number <= disputes(steps).size)
  claim if succeeds {
    0 <= result < steps.size and disputes(steps).get(number - 1) == steps[result]
  }

  var total = 0
  for index, step in steps {
    invariant total == disputes(steps[..index]).size and total < number

    prove disputes(steps)
      == disputes(steps[..index]) + disputes([step]) + disputes(steps[index + 1..])
    if step.is_disagreement() { total += 1 }
    if total == number { return index }
  }

  fail NoSuchDisagreement { number, total }
}

fn show(view: View, settings: Settings, events: [Event]) -> u8 {
  proved require trace.is_valid(events)

  if view.overview {
    return print_overview(settings, shadow.run(settings, events))
  }

  number = view.disagreement else return compare(settings, events, view.from_zero)
  print_alone(settings, shadow.run(settings, events), number, view.from_zero)
  1
}

fn perform(command: Command) -> u8 {
  match command {
    :run(wanted, settings, view) => show(view, settings, traffic.make_up(wanted.seed, wanted.calls))
    :replay(file, settings, view) => show(view, settings, read_trace(file))
    :trace(wanted) => {
      io.write_stdout(trace.format(traffic.make_up(wanted.seed, wanted.calls)))
      0
    }
  }
}

fn main() -> u8 {
  command = cli.read<Command>("breaker-double") catch e { return cli.report(e) }
  perform(command) catch e {
    message = match e {
      InvalidLine(invalid) => "line {invalid.line_number}: {invalid.problem.message}"
      NoSuchDisagreement(asked) => {
        "no disagreement {asked.number}: the run has {asked.total.with_commas()}"
      }
      io.Error(reason) => "{reason}"
    }

    io.report(2, "breaker-double: {system.unquoted_line(message)}")
  }
}
