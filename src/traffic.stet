// Makes up a trace: steady calls to a service that slows down, fails and recovers, over and over.
// Its times suit the default settings, but don't depend on them, so a seed means one trace.
import random
import ./settings { Millis }
import ./trace { Action, Event, Trace, has_start, is_valid }

// This is enough for about three outages. A single one often passes with no disagreement.
pub const default_calls = 100

const max_gap_ms = 200  // between two calls

// A call's result depends on the service's health when the call starts. So a slow reply tells of a
// time that may be long gone.
table Health | failure_chance: F64 | slow_chance: F64 | min_ms: Int | max_ms: Int {
  up         | 0.02                | 0.05             | 500         | 1500
  overloaded | 0.2                 | 0.8              | 300         | 1000
  down       | 0.9                 | 0.1              | 1000        | 2000
}

table after(health: Health) -> Health {
  :up         => :overloaded
  :overloaded => :down
  :down       => :up
}

pub fn make_up(seed: Int, calls: u32) -> Trace {
  claim is_valid(result) and result.size == 2 * calls

  var rng = random.new(seed), events = List<Event>(), now = 0
  var health = Health.up, changes_at = rng.between(health.min_ms, health.max_ms)
  for call in 1..Int(calls) + 1 {
    invariant every event in events { event.call < call and has_start(events, event.call) }
    invariant replies_come_later(events)

    now += rng.between(0, max_gap_ms)
    if now >= changes_at {
      health = after(health)
      changes_at += rng.between(health.min_ms, health.max_ms)
    }

    is_slow = rng.chance(health.slow_chance)
    latency = if is_slow { rng.between(1500, 3000) } else { rng.between(10, 150) }
    action: Action = if rng.chance(health.failure_chance) { :fail } else { :ok }
    events.push(Event { at: now, action: :start, call })
    events.push(Event { at: now + latency, action, call })
  }

  events.sort_by_int(event => event.at)
  events
}

// Any two events of one call are its start and its reply, which takes some time. So sorting the
// events by time makes a valid trace.
spec fn replies_come_later(events: [Event]) -> Bool {
  every j in 0..events.size {
    every i in 0..j {
      events[i].call != events[j].call
        or is_answered_by(events[i], events[j])
        or is_answered_by(events[j], events[i])
    }
  }
}

spec fn is_answered_by(start: Event, reply: Event) -> Bool {
  start.action == :start and reply.action != :start and start.at < reply.at
}
