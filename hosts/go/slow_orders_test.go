//go:build slow_orders

// slow/orders.sh runs the tests in this file.

package pallets

import (
	"testing"
	"time"
)

func TestLargeOrdersAreSoundAndTight(t *testing.T) {
	expectSoundAndTight(t, everyday, []pinnedCount{
		{mix{"several trucks", 10_000, 100, 30, 200, 500, 10}, 1, 358},
		{mix{"several trucks, all different", 10_000, 10_000, 30, 150, 600, 1}, 1, 462},
	})
}

func TestLargeOrdersForSeveralStops(t *testing.T) {
	for _, test := range []struct {
		stops, each int64
		products    []Carton
		mostPallets int
		mostTime    time.Duration
	}{
		{3, 3000, threeSmallProducts, 1, 8 * time.Second},
		{3, 6000, threeSmallProducts, 1, time.Minute},
		{10, 10_000, []Carton{strong(65, 45, 20, 20), strong(75, 35, 25, 25)}, 2, 35 * time.Second},
	} {
		spent := timeToStack(t, tonne, forStops(test.stops, test.each, test.products...), test.mostPallets)
		expectAboutAsQuick(t, spent, timeToStack(t, tonne, forStops(1, test.each, test.products...), test.mostPallets))
		if spent > test.mostTime {
			t.Errorf("%d of each product took %v", test.each, spent)
		}
	}
}

func TestLargeOrdersOnTrays(t *testing.T) {
	for boxes, mostTime := range map[int64]time.Duration{4000: 3 * time.Second, 10_000: 10 * time.Second} {
		for _, overhang := range []int64{39, 40} {
			spent := timeToStack(t, tonne.withOverhang(overhang), boxesOnTrays(boxes), 1)
			t.Logf("%d boxes took %v with an overhang of %d", boxes, spent, overhang)
			if spent > mostTime {
				t.Errorf("that's over %v", mostTime)
			}
		}
	}
}
