// The command line. It exits with 0 if the breakers agree about every call, 1 if they don't, and 2
// for any trouble.
import cli
import io
import system
import ./breaker { Breaker }
import ./rolling { Window }
import ./settings { Positive, Settings }
import ./shadow
import ./trace { Event, InvalidLine, Trace }
import ./traffic
import ./views { NoSuchDisagreement }

// Nothing but a reply touches the replacement's window, once it's made.
claim never uses Window.new except [Breaker.new]
claim never uses Window.record except [Breaker.finish]
claim never uses Window.reset except [Breaker.finish]

// Nor does anything else open the replacement.
claim never uses Breaker.open except [Breaker.finish]

// Gives the old Go circuit breaker and its replacement the same trace, and compares them.
type Command =
  | run(Traffic, Settings, View)                   // compare them on a made-up trace
  | replay(trace: cli.FileOrDash, Settings, View)  // compare them on a file's trace, or - for stdin
  | trace(Traffic)                                 // print a made-up trace, to edit and replay

data Traffic {
  seed: Int = 1,                       // chooses the trace
  calls: u32 = traffic.default_calls,  // calls in the trace
}

// How to depart from the full report.
data View {
  overview: Bool,           // print just where the breakers part, and their totals
  disagreement: Positive?,  // print just the disagreement with this number
  from_zero: Bool,          // move each reduced trace's times back to 0 ms, or near it
}
  where not overview or not from_zero, "--overview can't be used with --from-zero",
    not overview or disagreement is none, "--overview can't be used with --disagreement"

Command is cli.Cli

fn read_trace(file: cli.FileOrDash) -> Trace {
  claim if succeeds { trace.is_valid(result) }

  reader = io.reader_or_stdin(file.path())
  trace.parse(reader.read_all())
}

// Runs both breakers on the trace, prints the view that was asked for, and returns the exit code.
fn show(view: View, settings: Settings, events: [Event]) -> u8 {
  proved require trace.is_valid(events)

  // The full report is of the run of this trace with these settings, and it decides the exit code.
  claim if succeeds and not view.overview and view.disagreement is none {
    any shadow.run(used, given) returned run {
      used == settings
        and given == events
        and views.print_full_report(settings, run, view.from_zero) returned result
    }
  }

  steps = shadow.run(settings, events)
  prove every step in steps { step.answers_only_starts() }
  if view.overview {
    views.print_overview(settings, steps)
  } else if view.disagreement is some(number) {
    views.print_alone(settings, steps, number, view.from_zero)
  } else {
    views.print_full_report(settings, steps, view.from_zero)
  }
}

fn perform(command: Command) -> u8 {
  match command {
    :run(wanted, settings, view) => show(view, settings, traffic.make_up(wanted.seed, wanted.calls))
    :replay(file, settings, view) => show(view, settings, read_trace(file))
    :trace(wanted) => {
      io.write_stdout(trace.format(traffic.make_up(wanted.seed, wanted.calls)))
      0
    }
  }
}

fn main() -> u8 {
  command = cli.read<Command>("breaker-double") catch e { return cli.report(e) }
  perform(command) catch e {
    message = match e {
      InvalidLine(invalid) => "line {invalid.line_number}: {invalid.problem.message}"
      NoSuchDisagreement(asked) => {
        "no disagreement {asked.number}: the run has {asked.total.with_commas()}"
      }
      io.Error(reason) => "{reason}"
    }

    io.report(2, "breaker-double: {system.unquoted_line(message)}")
  }
}
