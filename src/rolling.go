// The Go side of rolling.stet. stet adds its types and a main function to this package.
package main

import (
	"time"

	"breakerdouble/legacy"
	"breakerdouble/traceclock"
)

type Window struct {
	clock  *traceclock.Clock
	window *legacy.Window
}

func NewWindow(bucketMs Int, buckets Int) *Window {
	clock := &traceclock.Clock{}
	width := time.Duration(bucketMs) * time.Millisecond
	return &Window{clock: clock, window: legacy.NewWindow(clock, width, buckets)}
}

func (w *Window) Record(succeeded bool, now Int) Counts {
	w.clock.Set(now)
	counts := w.window.Record(succeeded)
	return Counts{Successes: counts.Successes, Failures: counts.Failures}
}

func (w *Window) Reset() { w.window.Reset() }
