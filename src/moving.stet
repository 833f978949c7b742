// Works out how far `--from-zero` can move a reduced trace toward 0 ms.
import ./settings { Millis, Settings }
import ./shadow { Step }
import ./trace { Event, is_valid }

// Returns how much earlier a reduced trace can be, and still go through the steps of its `replay`.
// That's back to 0 ms if possible. But the window's buckets are counted from 0 ms, so it can change
// which results are counted together. Moving by whole buckets changes nothing.
pub fn amount_to_move(settings: Settings, reduced: [Event], replay: [Step]) -> Millis {
  proved require is_valid(reduced) and not reduced.is_empty()

  // It's at 0 ms, unless that was tried and failed, and it's never past the first bucket.
  claim result == reduced[0].at or keeps_steps(_, _, _, reduced[0].at) returned false
  claim 0 <= reduced[0].at - result < settings.bucket_ms
  claim was_confirmed(settings, reduced, replay, result)

  first = reduced[0].at
  if keeps_steps(settings, reduced, replay, first) { return first }

  whole_buckets = first - first % settings.bucket_ms
  if keeps_steps(settings, reduced, replay, whole_buckets) { return whole_buckets }
  panic("a reduced trace that's moved by whole buckets replays differently")
}

// Replays the trace that much earlier, and returns whether it goes through the same steps.
fn keeps_steps(settings: Settings, reduced: [Event], replay: [Step], amount: Millis) -> Bool {
  proved require is_valid(reduced) and every event in reduced { amount <= event.at }
  claim if result { was_confirmed(settings, reduced, replay, amount) }

  earlier = shadow.run(settings, reduced.map(event => event.later_by(-amount)))
  earlier.map(step => step.later_by(amount)) == replay
}

// The spec of `keeps_steps`: such a replay has been made, and went through just the steps shown.
pub spec fn was_confirmed(
  settings: Settings,
  reduced: [Event],
  shown: [Step],
  amount: Int,
) -> Bool {
  any shadow.run(used, events) returned steps {
    used == settings
      and is_moved_trace(events, reduced, amount)
      and steps.size == shown.size
      and every i in 0..shown.size { is_moved_step(steps[i], shown[i], amount) }
  }
}

spec fn is_moved(moved: Event, real: Event, amount: Int) -> Bool {
  moved.at + amount == real.at and moved.action == real.action and moved.call == real.call
}

spec fn is_moved_trace(moved: [Event], real: [Event], amount: Int) -> Bool {
  moved.size == real.size and every i in 0..real.size { is_moved(moved[i], real[i], amount) }
}

spec fn is_moved_step(moved: Step, real: Step, amount: Int) -> Bool {
  moved.at + amount == real.at
    and moved.event?.call == real.event?.call
    and moved.legacy == real.legacy
    and moved.replacement == real.replacement
}
