// Exits with 0 if the breakers agree about every call, 1 if they don't, and 2 for any trouble.
import cli
import io
import system
import ./breaker { Breaker }
import ./reduce { Disagreement }
import ./report
import ./rolling { Window }
import ./settings { Settings }
import ./shadow
import ./trace { Event, InvalidLine, Trace }
import ./traffic

// Nothing but a reply touches the replacement's window, once it's made.
claim never uses Window.new except [Breaker.new]
claim never uses Window.record except [Breaker.finish]
claim never uses Window.reset except [Breaker.finish]

// Nor does anything else open the replacement.
claim never uses Breaker.open except [Breaker.finish]

// Gives the old Go circuit breaker and its replacement the same trace, and compares them.
type Command =
  // compare them on a trace from a file, or - for standard input
  | run(Traffic, Settings)                   // compare them on a made-up trace
  | replay(trace: cli.FileOrDash, Settings)  // compare them on a file's trace, or - for stdin
  | trace(Traffic)                           // print a made-up trace, to edit and replay

data Traffic {
  seed: Int = 1,                       // chooses the trace
  calls: u32 = traffic.default_calls,  // calls in the trace
}

Command is cli.Cli

fn read_trace(file: cli.FileOrDash) -> Trace {
  claim if succeeds { trace.is_valid(result) }

  reader = io.reader_or_stdin(file.path())
  trace.parse(reader.read_all())
}

fn compare(settings: Settings, events: [Event]) -> u8 {
  proved require trace.is_valid(events)

  // Every disagreement in the run is printed, and the exit code says whether there was one.
  claim if succeeds {
    any shadow.run(used, given) returned run {
      used == settings
        and given == events
        and result == (if reduce.disputes(run).is_empty() { 0 } else { 1 })
        and any print_disagreements(found) returned _ {
          found.map(one => one.step) == reduce.disputes(run)
        }
    }
  }

  // Reducing can take minutes, so whatever has been found is printed before it goes on.
  claim before reduce.reduce(_, _, _) {
    every Disagreement.confirm returned found { was_printed(found) }
  }

  steps = shadow.run(settings, events)
  io.write_stdout(report.timelines(steps))
  disagreements = reduce.disagreements(settings, steps)
  print_disagreements(disagreements)
  io.write_stdout("\n{report.summary(steps)}")
  if disagreements.is_empty() { 0 } else { 1 }
}

spec fn was_printed(found: Disagreement) -> Bool {
  any report.disagreement(_, worded) returned text {
    worded == found and io.write_stdout("\n{text}") returned _
  }
}

fn print_disagreements(disagreements: [Disagreement]) {
  claim if succeeds {
    every index, found in disagreements {
      io.write_stdout("\n{report.disagreement(index + 1, found)}") returned _
    }
  }

  for index, found in disagreements { io.write_stdout("\n{report.disagreement(index + 1, found)}") }
}

fn perform(command: Command) -> u8 {
  match command {
    :run(wanted, settings) => compare(settings, traffic.make_up(wanted.seed, wanted.calls))
    :replay(file, settings) => compare(settings, read_trace(file))
    :trace(wanted) => {
      io.write_stdout(trace.format(traffic.make_up(wanted.seed, wanted.calls)))
      0
    }
  }
}

fn main() -> u8 {
  command = cli.read<Command>("breaker-double") catch e { return cli.report(e) }
  perform(command) catch e {
    message = match e {
      InvalidLine(invalid) => "line {invalid.line_number}: {invalid.problem.message}"
      io.Error(reason) => "{reason}"
    }

    io.report(2, "breaker-double: {system.unquoted_line(message)}")
  }
}
