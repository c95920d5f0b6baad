package pallets

import (
	"fmt"
	"slices"
	"testing"
)

func upright(count, length, width, height, weight, crushLimit int64) []Carton {
	return forStops(1, count, Carton{length, width, height, weight, crushLimit, 1, true})
}

func strongAndFragile(strong, fragile int64) []Carton {
	return slices.Concat(upright(strong, 600, 400, 300, 5000, 1_000_000), upright(fragile, 600, 400, 300, 3000, 0))
}

func TestFragileCartonsTopOffThePiles(t *testing.T) {
	t.Parallel()
	for _, test := range []struct{ strong, fragile, pallets int64 }{
		{480, 120, 30}, {160, 40, 10}, {48, 12, 3}, {540, 60, 30}, {200, 200, 50},
	} {
		t.Run(fmt.Sprint(test.strong, " and ", test.fragile), func(t *testing.T) {
			expectAtMost(t, test.pallets, tonne, strongAndFragile(test.strong, test.fragile))
		})
	}
}

func TestFragileCartonsAreNotLeftOffATruckWithRoom(t *testing.T) {
	t.Parallel()
	j := job{t, tonne, Fleet{1, 33, 24_000_000, 25_000}, strongAndFragile(480, 120)}
	route := j.dispatch()
	if err := j.audit(route); err != nil || len(route.LeftOff) > 0 {
		t.Errorf("got %v, and left off %d", err, len(route.LeftOff))
	}
}

func TestFragileCartonsOfAnotherSizeRideOnTop(t *testing.T) {
	t.Parallel()
	expectAtMost(t, 22, tonne, slices.Concat(upright(640, 400, 300, 300, 5000, 1_000_000), upright(80, 600, 400, 300, 3000, 0)))
}
