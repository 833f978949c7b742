// The Go side of old_breaker.stet. stet adds its types and a main function to this package.
package main

import (
	"time"

	"breakerdouble/legacy"
	"breakerdouble/traceclock"
)

var states = map[legacy.State]State{
	legacy.Closed:   StateClosed,
	legacy.Open:     StateOpen,
	legacy.HalfOpen: StateHalfOpen,
}

type OldBreaker struct {
	clock   *traceclock.Clock
	breaker *legacy.Breaker
	waiting map[Int]func(succeeded bool) // how to report each admitted call's reply
}

func NewOldBreaker(settings Settings) *OldBreaker {
	clock := &traceclock.Clock{}
	config := legacy.Config{
		MinResults:     settings.MinResults,
		FailurePercent: settings.FailurePercent,
		BucketWidth:    time.Duration(settings.BucketMs) * time.Millisecond,
		Buckets:        settings.Buckets,
		CoolDown:       time.Duration(settings.CoolDownMs) * time.Millisecond,
		MaxTrials:      settings.MaxTrials,
		TrialsToClose:  settings.TrialsToClose,
	}
	return &OldBreaker{clock, legacy.NewBreaker(config, clock), map[Int]func(bool){}}
}

func (o *OldBreaker) State(now Int) State {
	o.clock.Set(now)
	return states[o.breaker.State()]
}

func (o *OldBreaker) Start(call Int, now Int) bool {
	o.clock.Set(now)
	done, ok := o.breaker.Allow()
	if ok {
		o.waiting[call] = done
	}
	return ok
}

func (o *OldBreaker) Finish(call Int, succeeded bool, now Int) State {
	done, ok := o.waiting[call]
	if !ok {
		panic("a reply to a call that isn't outstanding")
	}
	delete(o.waiting, call)
	o.clock.Set(now)
	done(succeeded)
	return states[o.breaker.State()]
}
