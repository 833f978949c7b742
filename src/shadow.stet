// Gives the same trace to both breakers, and records what each of them does.
import ./breaker { Breaker, Ticket }
import ./old_breaker { OldBreaker }
import ./settings { Millis, Settings }
import ./state { State }
import ./trace { Event }

// What an event was to one breaker. A reply is late if the breaker has opened since it admitted the
// call. If it refused the call, the reply never comes, and it's `idle`.
pub table Part | label: Str {
  admitted     | "admitted"
  refused      | "refused"
  reply        | "reply"
  late_reply   | "late reply"
  idle         | "-"
}

pub data Seen { part: Part, state: State }  // The state is the one after the step.

// A step with no event is the end of a cool-down.
pub data Step { at: Millis, event: Event?, legacy: Seen, replacement: Seen }

// Returns whether one breaker admitted a call that the other refused.
pub fn Step.is_disagreement(self) -> Bool {
  (@legacy.part == :admitted) != (@replacement.part == :admitted)
}

// Returns a step for each event, and for each cool-down that ends by the time of the last one.
pub fn run(settings: Settings, events: [Event]) -> List<Step> {
  var legacy = Watch { breaker: OldBreaker.new(settings) }
  var replacement = Watch { breaker: Replacement { breaker: Breaker.new(settings) } }
  var steps = List<Step>()
  for event in events {
    openings = [legacy.open_since, replacement.open_since].filter_map(since => since)
    var ends = openings.filter_map(since => Millis.of(since + settings.cool_down_ms)).sorted()
    ends.dedup()
    for at in ends.filter(at => at <= event.at) {
      steps.push(Step {
        at,
        event: none,
        legacy: legacy.wait(at),
        replacement: replacement.wait(at),
      })
    }

    steps.push(Step {
      at: event.at,
      event,
      legacy: legacy.give(event),
      replacement: replacement.give(event),
    })
  }

  steps
}

trait Subject {
  state_at(edit self, now: Millis) -> State
  admits(edit self, call: Int, now: Millis) -> Bool
  report(edit self, call: Int, succeeded: Bool, now: Millis) -> State
}

OldBreaker is Subject {
  fn state_at(edit self, now: Millis) -> State { @state(now) }
  fn admits(edit self, call: Int, now: Millis) -> Bool { @start(call, now) }

  fn report(edit self, call: Int, succeeded: Bool, now: Millis) -> State {
    @finish(call, succeeded, now)
  }
}

type Replacement { breaker: Breaker, tickets: Map<Int, Ticket> = Map() }
  // Each call has a ticket of its own, which this breaker issued and hasn't had back.
  claim every _, ticket in @tickets { @breaker.outstanding.has(ticket.number) }
  claim every call, ticket in @tickets {
    every other, its_ticket in @tickets { other == call or its_ticket.number != ticket.number }
  }

spec fn Replacement.ticket_number(self, call: Int) -> Int? { @tickets.get(call)?.number }

Replacement is Subject {
  fn state_at(edit self, now: Millis) -> State { @breaker.state(now) }

  fn admits(edit self, call: Int, now: Millis) -> Bool {
    // The breaker decides, and the ticket is kept for this call.
    claim Breaker.start.calls.size == 1
    claim every Breaker.start(_, at) returned given {
      at == now
        and result == (given is not none)
        and (given is none or @ticket_number(call) == given?.number)
    }

    claim every other: Int {
      other == call or @ticket_number(other) == (old self).ticket_number(other)
    }

    ticket = @breaker.start(now) else return false
    @tickets[call] = ticket
    true
  }

  fn report(edit self, call: Int, succeeded: Bool, now: Millis) -> State {
    // The reply is reported once, with this call's ticket.
    claim Breaker.finish.calls.size == 1
    claim before Breaker.finish(_, ticket, reported, at) {
      (old self).ticket_number(call) == ticket.number and reported == succeeded and at == now
    }

    claim every other: Int {
      @ticket_number(other) == if other == call { none } else { (old self).ticket_number(other) }
    }

    ticket = @tickets.swap_remove(call) else panic("a reply to a call that isn't outstanding")
    @breaker.finish(ticket, succeeded, now)
    @breaker.state(now)
  }
}

// Watches a breaker from outside, so that both are described by the same measure.
type Watch<B> {
  breaker: B,
  open_since: Millis? = none,
  openings: Int = 0,
  outstanding: Map<Int, Int> = Map(),  // for each admitted call, the openings that came before it
}

fn Watch.wait<B: Subject>(edit self, now: Millis) -> Seen {
  @see(:idle, @breaker.state_at(now), now)
}

fn Watch.give<B: Subject>(edit self, event: Event) -> Seen {
  Event { at, action, call } = event
  if action == :start {
    is_admitted = @breaker.admits(call, at)
    if is_admitted { @outstanding[call] = @openings }
    return @see(if is_admitted { :admitted } else { :refused }, @breaker.state_at(at), at)
  }

  openings_before = @outstanding.swap_remove(call) else return @wait(at)
  part: Part = if openings_before < @openings { :late_reply } else { :reply }
  @see(part, @breaker.report(call, action == :ok, at), at)
}

fn Watch.see(edit self, part: Part, state: State, now: Millis) -> Seen {
  if state != :open {
    @open_since = none
  } else if @open_since is none {
    @open_since = now
    @openings += 1
  }

  Seen { part, state }
}
