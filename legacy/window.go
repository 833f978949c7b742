package legacy

import "time"

// A Clock supplies the time, and never goes backward.
type Clock interface {
	Now() time.Time
}

// Counts are the results that a Window holds.
type Counts struct {
	Successes, Failures int
}

// Total is the number of results.
func (c Counts) Total() int { return c.Successes + c.Failures }

type bucket struct {
	index int // how many bucket widths after the window's origin this one starts
	Counts
}

// A Window counts recent results. Time is cut into buckets of equal width, and the window holds
// the current one and those just before it, so results expire a bucket at a time.
type Window struct {
	clock   Clock
	origin  time.Time
	width   time.Duration
	size    int
	buckets []bucket // oldest first, and only those that have a result
	sum     Counts
}

// NewWindow returns an empty window of size buckets, the first of which starts now.
func NewWindow(clock Clock, width time.Duration, size int) *Window {
	return &Window{clock: clock, origin: clock.Now(), width: width, size: size}
}

// Record adds a result, and returns the counts that are in the window now.
func (w *Window) Record(succeeded bool) Counts {
	index := int(w.clock.Now().Sub(w.origin) / w.width)
	for len(w.buckets) > 0 && index-w.buckets[0].index >= w.size {
		w.sum.Successes -= w.buckets[0].Successes
		w.sum.Failures -= w.buckets[0].Failures
		w.buckets = w.buckets[1:]
	}
	if len(w.buckets) == 0 || w.buckets[len(w.buckets)-1].index != index {
		w.buckets = append(w.buckets, bucket{index: index})
	}

	current := &w.buckets[len(w.buckets)-1]
	if succeeded {
		current.Successes++
		w.sum.Successes++
	} else {
		current.Failures++
		w.sum.Failures++
	}
	return w.sum
}

// Reset forgets every result. The buckets' boundaries stay where they were.
func (w *Window) Reset() {
	w.buckets = nil
	w.sum = Counts{}
}
