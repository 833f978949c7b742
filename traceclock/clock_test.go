package traceclock

import "testing"

func TestClockMayStandStillButNotGoBackward(t *testing.T) {
	var clock Clock
	clock.Set(5)
	clock.Set(5)
	defer func() {
		if problem := recover(); problem != "the clock went backward" {
			t.Errorf("setting the clock back gave %v", problem)
		}
	}()
	clock.Set(4)
}
