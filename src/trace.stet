// A trace of request starts and finishes, and its text form, which has a line for each event:
//
//     120 start 7    # at 120 ms, call 7 asks to go ahead
//     480 fail 7     # if it was admitted, it fails at 480 ms
import ./settings { Millis, max_millis }

pub type Action = start | ok | fail
pub data Event { at: Millis, action: Action, call: Int }

// Events at the same time happen in their order.
pub type Trace = List<Event>

// In a valid trace, time never goes backward. Each call starts once, and replies at most once,
// after that.
pub spec fn is_valid(events: [Event]) -> Bool {
  is_in_order(events) and every event in events { has_start(events, event.call) }
}

pub spec fn is_in_order(events: [Event]) -> Bool {
  every j in 0..events.size {
    every i in 0..j { can_precede(events[i], events[j]) }
  }
}

pub spec fn can_precede(earlier: Event, later: Event) -> Bool {
  earlier.at <= later.at
    and (earlier.call != later.call or (earlier.action == :start and later.action != :start))
}

pub spec fn has_start(events: [Event], call: Int) -> Bool {
  any event in events { event.call == call and event.action == :start }
}

pub spec fn is_drawn_from(part: [Event], whole: [Event]) -> Bool {
  every event in part { whole.has(event) }
}

pub table Problem | message: Text {
  bad_line        | "expected a time, an action and a call, as in `120 start 7`"
  bad_time        | "the time must be a whole number of ms, from 0 to {max_millis}"
  bad_action      | "the action must be start, ok or fail"
  bad_call        | "the call must be a whole number, from 0 to {Int.max_value()}"
  time_went_back  | "the time is earlier than the last event's"
  started_twice   | "this call has already started"
  not_outstanding | "this call hasn't started, or has already replied"
}

pub data InvalidLine { line_number: Int, problem: Problem }

pub fn Event.line(self) -> Text { "{@at} {@action.name} {@call}" }

pub fn Event.later_by(self, ms: Int) -> Event { Event { ..self, at: @at + ms } }

pub fn format(trace: [Event]) -> Text { trace.map(event => "{event.line()}\n").join("") }

const line_ends = ascii_set("\r\n")
const byte_order_mark = "\u{feff}"

// The lines that say something, without their comments.
spec fn statements(lines: [List<u8>]) -> [List<u8>] {
  lines.map(line => line.cut('#').0).filter(content => content.trim().size > 0)
}

spec fn spells_event(statement: [u8], event: Event) -> Bool {
  words = statement.word_list()
  words.size == 3
    and words[0].parse_digits(10) == event.at
    and words[1] == event.action.name.bytes
    and words[2].parse_digits(10) == event.call
}

spec fn spells(lines: [List<u8>], events: [Event]) -> Bool {
  said = statements(lines)
  said.size == events.size and every i in 0..events.size { spells_event(said[i], events[i]) }
}

pub fn parse(text: [u8]) -> Trace {
  // No event is lost, changed, moved or made up, however its line ends.
  spec lines = (text.strip_prefix(byte_order_mark) else text).split_in(line_ends)
  claim if succeeds { is_valid(result) and spells(lines, result) }

  // No valid trace is refused.
  claim every events: Trace {
    if is_valid(events) and spells(lines, events) { succeeds }
  }

  body = text.strip_prefix(byte_order_mark) else text
  var builder = Builder {}
  for index, line in body.split_in(line_ends) {
    invariant spells(lines[..index], builder.events)

    (content, _) = line.cut('#')
    if content.trim().is_empty() { continue }
    prove every events: Trace {
      if is_valid(events) and spells(lines, events) {
        events.get(builder.events.size) is some(next)
          and spells_event(content, next)
          and is_valid(builder.events + [next])
      }
    } by {
      next_line_fits(lines, index, builder.events, events)
    }

    builder.add(parse_event(content)) catch problem {
      fail InvalidLine { line_number: line_number_of(body, index), problem }
    }
  }

  builder.events
}

// Splitting at `line_ends` leaves an empty part inside each CR LF, which is no line to a person.
fn line_number_of(text: [u8], part: Int) -> Int {
  start = text.split_in(line_ends)[..part].sum(earlier => earlier.size + 1)
  text[..start].replace("\r\n", "\n").count(byte => line_ends.has(byte)) + 1
}

// If the lines spell a valid trace, the next one to be read has an event that can follow the rest.
proof fn next_line_fits(lines: [List<u8>], at: Int, done: [Event], events: [Event]) {
  require 0 <= at < lines.size and lines[at].cut('#').0.trim().size > 0
  require is_valid(events), spells(lines, events), spells(lines[..at], done)
  claim done.size < events.size and spells_event(lines[at].cut('#').0, events[done.size])
  claim is_valid(done + [events[done.size]])

  prove statements(lines)
    == statements(lines[..at]) + [lines[at].cut('#').0] + statements(lines[at + 1..])

  prefix_is_valid(events, done.size + 1)
}

pub proof fn prefix_is_valid(events: [Event], size: Int) {
  require is_valid(events), 0 <= size <= events.size
  claim is_valid(events[..size])
}

fn parse_event(line: [u8]) -> Event {
  claim if succeeds { spells_event(line, result) }
  claim every event: Event {
    if spells_event(line, event) { succeeds and result == event }
  }

  [at, action, call] = line.words().list() else fail Problem.bad_line
  Event {
    at: parse_time(at) else fail Problem.bad_time,
    action: parse_action(action) else fail Problem.bad_action,
    call: call.parse_digits(10) else fail Problem.bad_call,
  }
}

fn parse_time(word: [u8]) -> Millis? { Millis.of(try word.parse_digits(10)) }

fn parse_action(word: [u8]) -> Action? { Action.from_name(try word.utf8()) }

// Collects events, and refuses one that can't follow those before it.
type Builder { events: Trace = [], started: Set<Int> = Set(), outstanding: Set<Int> = Set() }
  claim is_valid(@events)
  claim every call: Int { @started.has(call) == has_start(@events, call) }
  claim every call: Int {
    @outstanding.has(call)
      == (has_start(@events, call)
        and every event in @events { event.call != call or event.action == :start })
  }

fn Builder.add(edit self, event: Event) {
  claim succeeds == is_valid(old @events + [event])
  claim if succeeds { @events == old @events + [event] }

  if @events.last() is some(last) and event.at < last.at { fail Problem.time_went_back }

  match event.action {
    :start => {
      if @started.has(event.call) { fail Problem.started_twice }
      @started.add(event.call)
      @outstanding.add(event.call)
    }
    :ok | :fail => if not @outstanding.swap_remove(event.call) { fail Problem.not_outstanding }
  }

  @events.push(event)
}
