// A trace of request starts and finishes, and its text form, which has a line for each event:
//
//     120 start 7    # at 120 ms, call 7 asks to go ahead
//     480 fail 7     # if it was admitted, it fails at 480 ms
import ./settings { Millis, max_millis }

pub type Action = start | ok | fail
pub data Event { at: Millis, action: Action, call: Int }

// Events at the same time happen in their order.
pub type Trace = List<Event>

// In a valid trace, time never goes backward. Each call starts once, and replies at most once,
// after that.
pub spec fn is_valid(events: [Event]) -> Bool {
  is_in_order(events) and every event in events { has_start(events, event.call) }
}

pub spec fn is_in_order(events: [Event]) -> Bool {
  every j in 0..events.size {
    every i in 0..j { can_precede(events[i], events[j]) }
  }
}

pub spec fn can_precede(earlier: Event, later: Event) -> Bool {
  earlier.at <= later.at
    and (earlier.call != later.call or (earlier.action == :start and later.action != :start))
}

pub spec fn has_start(events: [Event], call: Int) -> Bool {
  any event in events { event.call == call and event.action == :start }
}

pub table Problem | message: Text {
  bad_line        | "expected a time, an action and a call, as in `120 start 7`"
  bad_time        | "the time must be a whole number of ms, from 0 to {max_millis}"
  bad_action      | "the action must be start, ok or fail"
  bad_call        | "the call must be a whole number, from 0 to {Int.max_value()}"
  time_went_back  | "the time is earlier than the last event's"
  started_twice   | "this call has already started"
  not_outstanding | "this call hasn't started, or has already replied"
}

pub data InvalidLine { line_number: Int, problem: Problem }

pub fn Event.line(self) -> Text { "{@at} {@action.name} {@call}" }

pub fn format(trace: [Event]) -> Text { trace.map(event => "{event.line()}\n").join("") }

pub fn parse(text: [u8]) -> Trace {
  claim if succeeds { is_valid(result) }

  var builder = Builder {}, line_number = 0
  for line in text.split('\n') {
    line_number += 1
    (content, _) = line.cut('#')
    if content.trim().is_empty() { continue }
    builder.add(parse_event(content)) catch problem { fail InvalidLine { line_number, problem } }
  }

  builder.events
}

fn parse_event(line: [u8]) -> Event {
  [at, action, call] = line.words().list() else fail Problem.bad_line
  Event {
    at: parse_time(at) else fail Problem.bad_time,
    action: parse_action(action) else fail Problem.bad_action,
    call: call.parse_digits(10) else fail Problem.bad_call,
  }
}

fn parse_time(word: [u8]) -> Millis? { Millis.of(try word.parse_digits(10)) }

fn parse_action(word: [u8]) -> Action? { Action.from_name(try word.utf8()) }

// Collects events, and refuses one that can't follow those before it.
type Builder { events: Trace = [], started: Set<Int> = Set(), outstanding: Set<Int> = Set() }
  claim is_valid(@events)
  claim every call: Int { @started.has(call) == has_start(@events, call) }
  claim every call: Int {
    @outstanding.has(call)
      == (has_start(@events, call)
        and every event in @events { event.call != call or event.action == :start })
  }

fn Builder.add(edit self, event: Event) {
  claim succeeds == is_valid(old @events + [event])
  claim if succeeds { @events == old @events + [event] }

  if @events.last() is some(last) and event.at < last.at { fail Problem.time_went_back }

  match event.action {
    :start => {
      if @started.has(event.call) { fail Problem.started_twice }
      @started.add(event.call)
      @outstanding.add(event.call)
    }
    :ok | :fail => if not @outstanding.swap_remove(event.call) { fail Problem.not_outstanding }
  }

  @events.push(event)
}
