// Package traceclock has the clock that the glue supplies to the legacy code.
package traceclock

import "time"

// A Clock starts at 0 ms, and only moves when it's set.
type Clock struct{ ms int64 }

// Set moves the clock to ms milliseconds after its start. It panics if that's a step backward,
// which would leave the window's buckets out of order, and its counts silently wrong.
func (c *Clock) Set(ms int) {
	if int64(ms) < c.ms {
		panic("the clock went backward")
	}
	c.ms = int64(ms)
}

// Now returns the time that was last set.
func (c *Clock) Now() time.Time { return time.UnixMilli(c.ms) }
