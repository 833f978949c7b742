// Gives the same trace to both breakers, and records what each of them does.
import ./breaker { Breaker, Ticket }
import ./old_breaker { OldBreaker }
import ./settings { Millis, Settings }
import ./state { State }
import ./trace { Event, is_valid }

// What an event was to one breaker. A reply is late if the breaker has opened since it admitted the
// call. If it refused the call, the reply never comes, and it's `idle`.
pub table Part | label: Str {
  admitted     | "admitted"
  refused      | "refused"
  reply        | "reply"
  late_reply   | "late reply"
  idle         | "-"
}

pub data Seen { part: Part, state: State }  // The state is the one after the step.

// A step with no event is the end of a cool-down.
pub data Step { at: Millis, event: Event?, legacy: Seen, replacement: Seen }

// Returns whether one breaker admitted a call that the other refused.
pub fn Step.is_disagreement(self) -> Bool {
  claim if @answers_only_starts() { result == is_disputed(self) }

  (@legacy.part == :admitted) != (@replacement.part == :admitted)
}

// The spec of `Step.is_disagreement`, for claims to use. The two are written apart, and in
// different ways, so that one slip can't change both.
pub spec fn is_disputed(step: Step) -> Bool {
  (step.legacy.part, step.replacement.part) is (:admitted, :refused) | (:refused, :admitted)
}

pub fn Step.later_by(self, ms: Int) -> Step {
  Step { ..self, at: @at + ms, event: @event?.later_by(ms) }
}

// The events of a run, without the ends of its cool-downs.
pub spec fn events_of(steps: [Step]) -> [Event] { steps.filter_map(step => step.event) }

// Returns the replies of a run that were late for the old breaker.
pub fn late_replies_in(steps: [Step]) -> List<Event> {
  steps.filter(step => step.legacy.part == :late_reply).filter_map(step => step.event)
}

// The spec of `late_replies_in`.
pub spec fn late_for_old(steps: [Step]) -> [Event] {
  events_of(steps.filter(step => step.legacy.part == :late_reply))
}

// Each breaker admits or refuses at a call's start, and at no other step.
pub spec fn Step.answers_only_starts(self) -> Bool {
  is_start = @event is some(event) and event.action == :start
  (@legacy.part is :admitted | :refused) == is_start
    and (@replacement.part is :admitted | :refused) == is_start
}

// A step shows what each breaker did with that very event.
spec fn Step.was_seen(self) -> Bool {
  if @event is some(event) {
    @at == event.at
      and (any Watch<OldBreaker>.give(_, given) returned seen {
        given == event and seen == @legacy
      })
      and (any Watch<Replacement>.give(_, given) returned seen {
        given == event and seen == @replacement
      })
  } else {
    true
  }
}

// Returns a step for each event, and for each cool-down that ends by the time of the last one.
pub fn run(settings: Settings, events: [Event]) -> List<Step> {
  // The Go clock mustn't go backward, and a call that started twice would lose a ticket.
  proved require is_valid(events)

  claim events_of(result) == events
  claim every step in result { step.answers_only_starts() and step.was_seen() }

  // Each breaker is given the events once, in order, and no others.
  claim before Watch<OldBreaker>.give(_, given) {
    events.get(Watch<OldBreaker>.give.calls.size) == given
  }

  claim before Watch<Replacement>.give(_, given) {
    events.get(Watch<Replacement>.give.calls.size) == given
  }

  // Both breakers have the same settings.
  claim before OldBreaker.new(given) { given == settings }
  claim before Breaker.new(given) { given == settings }

  var legacy = Watch { breaker: OldBreaker.new(settings) }
  var replacement = Watch { breaker: Replacement { breaker: Breaker.new(settings) } }
  var steps = List<Step>()
  for index, event in events {
    // Each event so far has its step, with only the ends of cool-downs between them.
    invariant events_of(steps) == events[..index]

    openings = [legacy.open_since, replacement.open_since].filter_map(since => since)
    var ends = openings.filter_map(since => Millis.of(since + settings.cool_down_ms)).sorted()
    ends.dedup()
    for at in ends.filter(at => at <= event.at) {
      invariant events_of(steps) == events[..index]
      invariant every step in steps { step.answers_only_starts() and step.was_seen() }

      steps.push(Step {
        at,
        event: none,
        legacy: legacy.wait(at),
        replacement: replacement.wait(at),
      })
    }

    steps.push(Step {
      at: event.at,
      event,
      legacy: legacy.give(event),
      replacement: replacement.give(event),
    })
  }

  steps
}

trait Subject {
  state_at(edit self, now: Millis) -> State
  admits(edit self, call: Int, now: Millis) -> Bool
  report(edit self, call: Int, succeeded: Bool, now: Millis) -> State
}

OldBreaker is Subject {
  fn state_at(edit self, now: Millis) -> State { @state(now) }
  fn admits(edit self, call: Int, now: Millis) -> Bool { @start(call, now) }

  fn report(edit self, call: Int, succeeded: Bool, now: Millis) -> State {
    @finish(call, succeeded, now)
  }
}

type Replacement { breaker: Breaker, tickets: Map<Int, Ticket> = Map() }
  // Each call has a ticket of its own, which this breaker issued and hasn't had back.
  claim every _, ticket in @tickets { @breaker.outstanding.has(ticket.number) }
  claim every call, ticket in @tickets {
    every other, its_ticket in @tickets { other == call or its_ticket.number != ticket.number }
  }

spec fn Replacement.ticket_number(self, call: Int) -> Int? { @tickets.get(call)?.number }

Replacement is Subject {
  fn state_at(edit self, now: Millis) -> State { @breaker.state(now) }

  fn admits(edit self, call: Int, now: Millis) -> Bool {
    // The breaker decides, and the ticket is kept for this call.
    claim Breaker.start.calls.size == 1
    claim every Breaker.start(_, at) returned given {
      at == now
        and result == (given is not none)
        and (given is none or @ticket_number(call) == given?.number)
    }

    claim every other: Int {
      other == call or @ticket_number(other) == (old self).ticket_number(other)
    }

    ticket = @breaker.start(now) else return false
    @tickets[call] = ticket
    true
  }

  fn report(edit self, call: Int, succeeded: Bool, now: Millis) -> State {
    // The reply is reported once, with this call's ticket.
    claim Breaker.finish.calls.size == 1
    claim before Breaker.finish(_, ticket, reported, at) {
      (old self).ticket_number(call) == ticket.number and reported == succeeded and at == now
    }

    claim every other: Int {
      @ticket_number(other) == if other == call { none } else { (old self).ticket_number(other) }
    }

    ticket = @tickets.swap_remove(call) else panic("a reply to a call that isn't outstanding")
    @breaker.finish(ticket, succeeded, now)
    @breaker.state(now)
  }
}

// Watches a breaker from outside, so that both are described by the same measure.
type Watch<B> {
  breaker: B,
  open_since: Millis? = none,
  openings: Int = 0,
  outstanding: Map<Int, Int> = Map(),  // for each admitted call, the openings that came before it
}

fn Watch.wait<B: Subject>(edit self, now: Millis) -> Seen {
  claim result.part == :idle

  @see(:idle, @breaker.state_at(now), now)
}

spec fn was_answered(start: Event, is_admitted: Bool) -> Bool {
  OldBreaker.start(_, start.call, start.at) returned is_admitted
    or Replacement.admits(_, start.call, start.at) returned is_admitted
}

spec fn is_reply(event: Event, call: Int, succeeded: Bool, at: Millis) -> Bool {
  event == Event { at, action: if succeeded { :ok } else { :fail }, call }
}

fn Watch.give<B: Subject>(edit self, event: Event) -> Seen {
  // The breaker is asked once about each start, and its answer is what's recorded.
  claim OldBreaker.start.calls.size + Replacement.admits.calls.size == Int(event.action == :start)
  claim (result.part is :admitted | :refused) == (event.action == :start)
  claim (result.part == :admitted) == was_answered(event, true)
  claim (result.part == :refused) == was_answered(event, false)

  // It hears the reply to each call that it admitted, once, and just as the trace has it.
  claim OldBreaker.finish.calls.size + Replacement.report.calls.size
    == Int(event.action != :start and (old @outstanding).has(event.call))
  claim before OldBreaker.finish(_, call, succeeded, at) { is_reply(event, call, succeeded, at) }
  claim before Replacement.report(_, call, succeeded, at) { is_reply(event, call, succeeded, at) }
  claim every call: Int {
    @outstanding.has(call)
      == if call == event.call {
        result.part == :admitted or (event.action == :start and (old @outstanding).has(call))
      } else {
        (old @outstanding).has(call)
      }
  }

  Event { at, action, call } = event
  if action == :start {
    is_admitted = @breaker.admits(call, at)
    if is_admitted { @outstanding[call] = @openings }
    return @see(if is_admitted { :admitted } else { :refused }, @breaker.state_at(at), at)
  }

  openings_before = @outstanding.swap_remove(call) else return @wait(at)
  part: Part = if openings_before < @openings { :late_reply } else { :reply }
  @see(part, @breaker.report(call, action == :ok, at), at)
}

fn Watch.see(edit self, part: Part, state: State, now: Millis) -> Seen {
  if state != :open {
    @open_since = none
  } else if @open_since is none {
    @open_since = now
    @openings += 1
  }

  Seen { part, state }
}
