// Package legacy is the team's older circuit breaker, and the rolling counts that it decides by.
// Calls may overlap, but the package has no locks, so one goroutine at a time may use a value.
package legacy

import "time"

// State says which calls a Breaker lets through.
type State int

const (
	Closed   State = iota // all of them
	Open                  // none
	HalfOpen              // a few trial calls
)

// Config sets a Breaker's thresholds. Every field must be positive.
type Config struct {
	MinResults     int
	FailurePercent int
	BucketWidth    time.Duration
	Buckets        int
	CoolDown       time.Duration
	MaxTrials      int
	TrialsToClose  int
}

// A Breaker stops calls to a failing service, and later lets a few trial calls through.
type Breaker struct {
	config   Config
	clock    Clock
	window   *Window
	state    State
	openedAt time.Time
	trials   int // trial calls that haven't replied
	passed   int // successes since it became half-open
}

// NewBreaker returns a closed breaker.
func NewBreaker(config Config, clock Clock) *Breaker {
	window := NewWindow(clock, config.BucketWidth, config.Buckets)
	return &Breaker{config: config, clock: clock, window: window}
}

// State returns the state now. An open breaker turns half-open when its cool-down ends.
func (b *Breaker) State() State {
	if b.state == Open && b.clock.Now().Sub(b.openedAt) >= b.config.CoolDown {
		b.state = HalfOpen
		b.passed = 0
	}
	return b.state
}

// Allow says whether a call may go ahead. If so, the caller calls done once, with its result.
func (b *Breaker) Allow() (done func(succeeded bool), ok bool) {
	switch state := b.State(); {
	case state == Closed:
		return b.report, true
	case state == HalfOpen && b.trials < b.config.MaxTrials:
		b.trials++
		return func(succeeded bool) {
			b.trials--
			b.report(succeeded)
		}, true
	default:
		return nil, false
	}
}

// report judges a reply by the state in which it arrives, whenever its call was made. So a slow
// reply from before an outage passes for a trial. That's the flaw that the shadow run is there to
// show, so don't mend it here.
func (b *Breaker) report(succeeded bool) {
	switch b.State() {
	case Closed:
		counts := b.window.Record(succeeded)
		if counts.Total() >= b.config.MinResults &&
			counts.Failures*100 >= counts.Total()*b.config.FailurePercent {
			b.open()
		}
	case HalfOpen:
		if !succeeded {
			b.open()
			return
		}
		b.passed++
		if b.passed >= b.config.TrialsToClose {
			b.state = Closed
			b.window.Reset()
		}
	}
}

func (b *Breaker) open() {
	b.state = Open
	b.openedAt = b.clock.Now()
}
