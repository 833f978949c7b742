// A block is what's printed for one disagreement.
import ./disagreement { Disagreement }
import ./moving
import ./settings { Millis, Settings }

pub type Block {
  pub readonly found: Disagreement,  // with the full run's times
  pub readonly moved_by: Millis?,    // how much earlier to print it, if that was asked for
}
  claim if @moved_by is some(amount) {
    every event in @found.reduced { amount <= event.at }
  }

pub fn Block.new(settings: Settings, take found: Disagreement, from_zero: Bool) -> Block {
  claim result.found == old found and result.is_moved_as_asked(settings, from_zero)

  if not from_zero { return Block { found, moved_by: none } }
  amount = moving.amount_to_move(settings, found.reduced, found.replay)
  Block { found, moved_by: amount }
}

// It's moved just on request. It then starts within the first bucket, and has been replayed there.
pub spec fn Block.is_moved_as_asked(self, settings: Settings, from_zero: Bool) -> Bool {
  if @moved_by is some(amount) {
    from_zero
      and @found.reduced.first() is some(first)
      and 0 <= first.at - amount < settings.bucket_ms
      and moving.was_confirmed(settings, @found.reduced, @found.replay, amount)
  } else {
    not from_zero
  }
}
