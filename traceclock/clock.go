// Package traceclock has the clock that the glue supplies to the legacy code.
package traceclock

import "time"

// A Clock starts at 0 ms, and only moves when it's set.
type Clock struct{ ms int64 }

// Set moves the clock to ms milliseconds after its start.
func (c *Clock) Set(ms int) { c.ms = int64(ms) }

// Now returns the time that was last set.
func (c *Clock) Now() time.Time { return time.UnixMilli(c.ms) }
