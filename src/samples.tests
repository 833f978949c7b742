// Small settings and busy traces, for tests in which the breakers should change state often.
import random
import ./block { Block, Follower }
import ./disagreement { Disagreement }
import ./reduce { Reducer }
import ./settings { Settings }
import ./shadow { Step }
import ./trace { Action, Event, Trace }

pub fn small_settings(seed: u32) -> Settings {
  var rng = random.stream(seed, 0)
  Settings {
    min_results: rng.between(1, 4),
    failure_percent: [1, 34, 50, 100][rng.below(4)],
    bucket_ms: rng.between(1, 4),
    buckets: rng.between(1, 4),
    cool_down_ms: rng.between(1, 4),
    max_trials: rng.between(1, 3),
    trials_to_close: rng.between(1, 3),
  }
}

// Many events share a time, replies come in any order, and some calls never reply.
pub fn busy_trace(seed: u32, size: Size) -> Trace {
  var rng = random.stream(seed, 1), events = List<Event>(), outstanding = List<Int>(), at = 0
  for call in 0..size {
    at += [0, 0, 1, 2][rng.below(4)]
    if rng.below(outstanding.size + 3) < 3 {
      outstanding.push(call)
      events.push(Event { at, action: :start, call })
    } else {
      action: Action = if rng.chance(0.6) { :ok } else { :fail }
      events.push(Event { at, action, call: outstanding.remove(rng.below(outstanding.size)) })
    }
  }

  events
}

pub fn disagreements(settings: Settings, steps: [Step]) -> List<Disagreement> {
  var reducer = Reducer.new(settings)
  steps.filter_map(step => reducer.follow(step))
}

pub fn blocks(settings: Settings, steps: [Step], from_zero: Bool = false) -> List<Block> {
  var follower = Follower.new(settings, from_zero)
  steps.filter_map(step => follower.follow(step))
}

// The replies that were late for the old breaker, found without the code's `late_replies_in`.
pub fn late_replies(steps: [Step]) -> Set<Event> {
  Set.of(steps.filter(step => step.legacy.part == :late_reply).filter_map(step => step.event))
}
