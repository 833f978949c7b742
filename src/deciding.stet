// Guesses which calls decided what the breakers did in a run, so that a long trace can be cut down
// in one go. The guess is replayed before it's used, so a wrong one only costs time.
import ./settings { Settings }
import ./shadow { Seen, Step }
import ./state { State }
import ./trace { Event }

// Returns the trials, the calls whose replies were taken for a trial's, and for each opening, just
// the required number of results.
pub fn calls(settings: Settings, steps: [Step]) -> Set<Int> {
  var legacy = Side { settings, heeds_late_replies: true }
  var replacement = Side { settings, heeds_late_replies: false }
  var chosen = Set<Int>()
  for step in steps {
    legacy.follow(step.event, step.legacy, edit chosen)
    replacement.follow(step.event, step.replacement, edit chosen)
  }

  chosen
}

// Follows one of the breakers.
type Side {
  settings: Settings,
  heeds_late_replies: Bool,
  state: State = :closed,
  results: List<Event> = [],  // the replies that it has counted since it last closed
}

fn Side.follow(edit self, given: Event?, seen: Seen, edit chosen: Set<Int>) {
  before = replace(edit @state, seen.state)
  event = given else return
  is_result = seen.part == :reply or (seen.part == :late_reply and @heeds_late_replies)
  if before == :half_open and (is_result or seen.part == :admitted) { chosen.add(event.call) }
  if before != :closed or not is_result { return }

  @results.push(event)
  if seen.state != :open { return }

  // With one result too many, it could open earlier. So those that are chosen anyway count toward
  // the number, and the latest failures make up the rest.
  chosen.add(event.call)
  counted = @results.filter(reply => @settings.is_in_window(reply.at, event.at))
  ranked = counted.sorted_by(reply => (chosen.has(reply.call), reply.action == :fail))
  for reply in ranked.last_items(@settings.min_results) { chosen.add(reply.call) }
  @results.clear()
}
