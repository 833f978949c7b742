// A block is what's printed for one disagreement. This makes the blocks of a run, and states the
// rules that each one keeps, whether it's printed alone or in the full report.
import ./disagreement { Disagreement, was_replayed }
import ./moving
import ./notes { FullRun }
import ./reduce { Reducer }
import ./settings { Millis, Settings }
import ./shadow { Step, events_of, is_disputed, late_for_old }
import ./trace { Event, is_drawn_from, is_valid }

pub type Block {
  pub readonly found: Disagreement,  // with the full run's times
  pub readonly moved_by: Millis?,    // how much earlier to print it, if that was asked for
}
  claim if @moved_by is some(amount) {
    every event in @found.reduced { amount <= event.at }
  }

fn Block.new(settings: Settings, take found: Disagreement, from_zero: Bool) -> Block {
  claim result.found == old found and result.is_moved_as_asked(settings, from_zero)

  if not from_zero { return Block { found, moved_by: none } }
  amount = moving.amount_to_move(settings, found.reduced, found.replay)
  Block { found, moved_by: amount }
}

// The rules for a block of the run that has these steps.
pub spec fn Block.keeps_rules(self, settings: Settings, steps: [Step], from_zero: Bool) -> Bool {
  // Its reduced trace has been replayed, and has no event but the full trace's.
  was_replayed(settings, @found)
    and is_drawn_from(@found.reduced, events_of(steps))
    // Each reply that it shows as late for the old breaker was late for it in the full run.
    and is_drawn_from(late_for_old(@found.replay), late_for_old(steps))
    and @is_moved_as_asked(settings, from_zero)
}

// Its notes are worked out from the full run, up to the start of its disputed call.
pub spec fn Block.can_be_noted_by(self, full_run: FullRun, steps: [Step]) -> Bool {
  full_run.steps.size <= steps.size
    and full_run.steps == steps[..full_run.steps.size]
    and full_run.steps.last() == @found.step
}

// It's moved just on request. It then starts within the first bucket, and has been replayed there.
spec fn Block.is_moved_as_asked(self, settings: Settings, from_zero: Bool) -> Bool {
  if @moved_by is some(amount) {
    from_zero
      and @found.reduced.first() is some(first)
      and 0 <= first.at - amount < settings.bucket_ms
      and moving.was_confirmed(settings, @found.reduced, @found.replay, amount)
  } else {
    not from_zero
  }
}

// Follows a run, and makes a block of each disagreement as it comes.
pub type Follower {
  pub readonly from_zero: Bool,
  pub readonly reducer: Reducer,
  pub readonly full_run: FullRun,  // for the notes of the latest block
}
  // Both have seen the same steps.
  claim @reducer.history == events_of(@full_run.steps)
  claim every reply: Event {
    @reducer.late.has(reply) == late_for_old(@full_run.steps).has(reply)
  }

// Joins a run after its `earlier` steps, and makes no block for those.
pub fn Follower.new(settings: Settings, from_zero: Bool, earlier: [Step] = []) -> Follower {
  proved require is_valid(events_of(earlier))
  claim result.reducer.settings == settings and result.from_zero == from_zero
  claim result.full_run.steps == earlier

  Follower { from_zero, reducer: Reducer.new(settings, earlier), full_run: FullRun.new(earlier) }
}

// Takes the run's next step, and returns its block if it has one.
pub fn Follower.follow(edit self, step: Step) -> Block? {
  proved require step.answers_only_starts() and is_valid(events_of(@full_run.steps + [step]))

  claim @reducer.settings == old @reducer.settings and @from_zero == old @from_zero
  claim @full_run.steps == old @full_run.steps + [step]
  claim (result is not none) == is_disputed(step)
  claim if result is some(block) {
    block.found.step == step and block.keeps_rules(@reducer.settings, @full_run.steps, @from_zero)
  }

  spec before = @full_run.steps
  prove events_of(before + [step]) == events_of(before) + events_of([step])
  prove late_for_old(before + [step]) == late_for_old(before) + late_for_old([step])
  @full_run.follow(step)
  found = try @reducer.follow(step)
  prove @reducer.history == events_of(@full_run.steps)
  prove every reply: Event {
    @reducer.late.has(reply) == late_for_old(@full_run.steps).has(reply)
  }

  prove is_drawn_from(late_for_old(found.replay), late_for_old(@full_run.steps))
  prove is_drawn_from(found.reduced, events_of(@full_run.steps))
  Block.new(@reducer.settings, found, @from_zero)
}
