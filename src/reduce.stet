// Follows the steps of a shadow run, and reduces the trace for each disagreement as it comes.
import ./disagreement { Disagreement, was_replayed }
import ./search { Goal }
import ./settings { Settings }
import ./shadow { Step, events_of, is_disputed, late_for_old, late_replies_in }
import ./trace { Event, Trace, is_drawn_from, is_in_order, is_valid }

pub type Reducer {
  pub readonly settings: Settings,
  pub readonly history: Trace,
  pub readonly late: Set<Event>,  // the replies in it that were late for the old breaker

  // Disagreements come in runs with one cause. So the last one's reduced trace, and all that has
  // happened since, often shows the next one too.
  guess: List<Event> = [],
}
  claim is_valid(@history) and is_in_order(@guess) and is_drawn_from(@guess, @history)

// Joins a run after its `earlier` steps, and reduces none of their disagreements.
pub fn Reducer.new(settings: Settings, earlier: [Step] = []) -> Reducer {
  proved require is_valid(events_of(earlier))
  claim result.settings == settings and result.history == events_of(earlier)
  claim every reply: Event { result.late.has(reply) == late_for_old(earlier).has(reply) }

  Reducer {
    settings,
    history: earlier.filter_map(step => step.event),
    late: Set.of(late_replies_in(earlier)),
  }
}

// Takes the run's next step, and returns its disagreement if it has one.
pub fn Reducer.follow(edit self, step: Step) -> Disagreement? {
  proved require step.answers_only_starts() and is_valid(@history + events_of([step]))

  claim @history == old @history + events_of([step]) and @settings == old @settings
  claim (result is not none) == is_disputed(step)
  claim if result is some(found) { found.step == step and was_replayed(@settings, found) }

  // Reducing makes up no event.
  claim if result is some(found) { is_drawn_from(found.reduced, @history) }

  // Nor does it make a reply late for the old breaker.
  claim if result is some(found) {
    every reply in late_for_old(found.replay) { @late.has(reply) }
  }

  claim every reply: Event {
    @late.has(reply) == ((old @late).has(reply) or late_for_old([step]).has(reply))
  }

  event = try step.event
  var found: Disagreement? = none
  if step.is_disagreement() {
    goal = Goal { settings: @settings, step, late: @late }
    @guess = search.reduce(@history, @guess, goal)
    found = Disagreement.confirm(goal, @guess + [event])
  }

  if step.legacy.part == :late_reply { @late.add(event) }
  @history.push(event)
  @guess.push(event)
  found
}
