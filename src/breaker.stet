// The replacement breaker. It keeps the Go window's rolling counts, and makes its own decisions to
// open, probe and close.
//
// Every admitted call gets a numbered ticket. Opening makes all the tickets so far *late*, and a
// late ticket's reply decides nothing.
import ./rolling { Counts, Rolling, Window }
import ./settings { Millis, Settings }
import ./state { State }

// An admitted call. It can't be copied, so no reply is counted twice.
pub unique type Ticket { pub readonly number: Int }

// A tripped breaker is open until its cool-down ends, and half-open from then on.
type Phase = closed | tripped(opened_at: Millis, passed: Int)

pub type Breaker {
  settings: Settings,
  window: Window,
  phase: Phase = :closed,
  issued: Int = 0,           // the next ticket's number
  late_below: Int = 0,       // the number of the first ticket since it last opened
  trials: Set<Int> = Set(),  // the tickets of the trial calls that haven't replied

  // The tickets of all the calls that haven't replied.
  pub readonly outstanding: ProofOnly<SpecSet<Int>> = proof_only(SpecSet<Int>()),
}
  // Outstanding trial calls never exceed their limit.
  claim @trials.size <= @settings.max_trials

  // A ticket that's yet to be issued is neither late nor a trial's.
  claim @late_below <= @issued
  claim every number: Int {
    if @outstanding.has(number) { number < @issued }
  }
  claim every number in @trials { @outstanding.has(number) }

  // Until it closes again, every call that it has admitted since it opened is a trial.
  claim every number: Int {
    if @phase != :closed and @outstanding.has(number) and number >= @late_below {
      @trials.has(number)
    }
  }

  // It never counts more successes than there have been replies to those trials.
  claim if @phase is :tripped(_, passed) {
    passed <= @issued - @late_below - @trials.count(number => number >= @late_below)
  }

  // Only a reply opens or closes it, or counts as a trial.
  claim every method except [finish, open] {
    @phase == old @phase and @late_below == old @late_below
  }

pub fn Breaker.new(settings: Settings) -> Breaker {
  claim result.settings == settings and result.phase == :closed and result.trials.is_empty()

  // It starts with an empty window, of the size that the settings ask for.
  claim Window.new(settings.bucket_ms, settings.buckets) called and Window.new.calls.size == 1
  claim never uses Rolling except [Window.new]

  Breaker { settings, window: Window.new(settings.bucket_ms, settings.buckets) }
}

pub fn Breaker.state(self, now: Millis) -> State {
  claim match @phase {
    :closed => result == :closed
    :tripped(opened_at, _) => {
      result == if now < opened_at + @settings.cool_down_ms { :open } else { :half_open }
    }
  }

  :tripped(opened_at, _) = @phase else return :closed
  if now - opened_at < @settings.cool_down_ms { :open } else { :half_open }
}

// Returns a ticket if the call may go ahead. Hand it to `finish` with the call's result.
pub fn Breaker.start(edit self, now: Millis) -> Ticket? {
  spec state = (old @state(now))
  claim (result is not none)
    == (state == :closed or (state == :half_open and (old @trials).size < @settings.max_trials))

  // Each ticket is new, and each call that's admitted while half-open takes a trial's place.
  claim if result is some(ticket) { ticket.number == old @issued and @issued == old @issued + 1 }
  claim if result is none { @issued == old @issued }
  claim if result is some(ticket) { not (old @outstanding).has(ticket.number) }
  claim @outstanding
    == if result is some(ticket) {
      (old @outstanding).with_key(ticket.number)
    } else {
      old @outstanding
    }

  claim every number: Int {
    @trials.has(number)
      == ((old @trials).has(number)
        or (state == :half_open and result is some(ticket) and ticket.number == number))
  }

  claim @phase == old @phase and @late_below == old @late_below and @settings == old @settings

  // A call's start is no result, and loses none.
  claim never uses Rolling

  match @state(now) {
    :closed => {}
    :open => return none
    :half_open => {
      if @trials.size >= @settings.max_trials { return none }
      @trials.add(@issued)
    }
  }

  @outstanding = proof_only(@outstanding.with_key(@issued))
  @issued += 1
  Ticket { number: @issued - 1 }
}

pub fn Breaker.finish(edit self, take ticket: Ticket, succeeded: Bool, now: Millis) {
  proved require @outstanding.has(ticket.number)

  spec number = old ticket.number
  spec is_late = number < old @late_below
  claim @outstanding == (old @outstanding).without(number)

  // Once it has opened, only the reply to an outstanding trial, admitted since then, moves it on.
  claim if old @phase != :closed and @phase != old @phase {
    (old @trials).has(number) and not is_late
  }

  // A reply frees its own trial's place, and no other.
  claim every other: Int {
    @trials.has(other) == ((old @trials).has(other) and other != number)
  }

  // Opening makes every call so far late, and nothing else changes which calls are.
  claim if (old @state(now)) != :open and @state(now) == :open { @late_below == @issued }
  claim @late_below == old @late_below or (@state(now) == :open and @late_below == @issued)
  claim @issued == old @issued and @settings == old @settings

  // A late reply is never a trial, or a result of any kind.
  claim if is_late { @phase == old @phase and Window.record never called }

  // A reply is one result if it's in time and the breaker is closed, and otherwise it's none.
  claim Window.record.calls.size == if not is_late and old @phase == :closed { 1 } else { 0 }
  claim never uses Rolling except [Window.record, Window.reset]

  // The window is emptied when the breaker closes, and at no other time.
  claim (Window.reset called) == (old @phase != :closed and @phase == :closed)

  // It never leaves closed on fewer than the required number of results.
  claim if old @phase == :closed and @phase != :closed {
    last Window.record returned counts
      and counts.successes + counts.failures >= @settings.min_results
  }

  // While it's closed, the window's counts decide.
  claim if not is_late and old @phase == :closed {
    last Window.record(_, succeeded, now) returned counts
      and @phase == if is_failing(counts, @settings) { :tripped(now, 0) } else { :closed }
  }

  // One failed trial reopens it, and enough successful ones close it.
  claim if not is_late and old @phase is :tripped(opened_at, passed) {
    @phase
      == if not succeeded {
        :tripped(now, 0)
      } else if passed + 1 < @settings.trials_to_close {
        :tripped(opened_at, passed + 1)
      } else {
        :closed
      }
  }

  @outstanding = proof_only(@outstanding.without(ticket.number))
  _ = @trials.swap_remove(ticket.number)
  if ticket.number < @late_below { return }

  match @phase {
    :closed => if is_failing(@window.record(succeeded, now), @settings) { @open(now) }
    :tripped(opened_at, passed) => if not succeeded {
      @open(now)
    } else if passed + 1 < @settings.trials_to_close {
      @phase = :tripped(opened_at, passed + 1)
    } else {
      @phase = :closed
      @window.reset()
    }
  }
}

fn Breaker.open(edit self, now: Millis) {
  @phase = :tripped(now, 0)
  @late_below = @issued
}

fn is_failing(counts: Counts, settings: Settings) -> Bool {
  spec results = counts.successes + counts.failures
  claim result
    == (results >= settings.min_results
      and counts.failures * 100 >= results * settings.failure_percent)

  total = counts.successes + counts.failures
  total >= settings.min_results and counts.failures * 100 >= total * settings.failure_percent
}
