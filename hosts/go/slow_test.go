//go:build slow

package pallets

import (
	"fmt"
	"testing"
	"time"
)

func TestLargeOrdersAreSoundAndTight(t *testing.T) {
	expectSoundAndTight(t, everyday, []pinnedCount{
		{mix{"several trucks", 10_000, 100, 30, 200, 500, 10}, 1, 358},
		{mix{"several trucks, all different", 10_000, 10_000, 30, 150, 600, 1}, 1, 462},
	})
}

func TestLargeRoutes(t *testing.T) {
	// Its first stops take many trucks, and its last ones are slow to plan.
	lopsided := mix{"", 800, 800, 100, 80, 250, 1}.order(0)
	for i := range int64(200) {
		lopsided = append(lopsided, Carton{1200, 800, 1000, 100_000, 0, -i / 2, true})
	}

	for _, test := range []struct {
		name    string
		cartons []Carton
	}{
		{"one stop", mix{"", 1000, 12, 1, 200, 500, 10}.order(0)},
		{"30 stops", mix{"", 1000, 12, 30, 200, 500, 10}.order(0)},
		{"200 stops", mix{"", 1000, 12, 200, 200, 500, 10}.order(0)},
		{"all different", mix{"", 1000, 1000, 200, 150, 600, 1}.order(0)},
		{"smaller and all different", mix{"", 1000, 1000, 200, 150, 350, 1}.order(0)},
		{"lopsided", lopsided},
	} {
		for _, fleet := range []Fleet{{1000, 2, 1_000_000, 25_000}, {1000, 8, 3_000_000, 25_000}, {1000, 33, 24_000_000, 25_000}} {
			t.Run(fmt.Sprintf("%s, %d places", test.name, fleet.Places), func(t *testing.T) {
				j := job{t, everyday, fleet, test.cartons}
				start := time.Now()
				route := j.dispatch()
				spent := time.Since(start)
				t.Logf("%d trucks in %.1f s", len(route.Trucks), spent.Seconds())
				if err := j.audit(route); err != nil || len(route.LeftOff) > 0 || spent > 40*time.Second {
					t.Errorf("got %v, and left off %v, in %v", err, route.LeftOff, spent)
				}
			})
		}
	}
}

func TestLargeOrdersForSeveralStops(t *testing.T) {
	for _, test := range []struct {
		stops, each int64
		products    []Carton
		mostPallets int
		mostTime    time.Duration
	}{
		{3, 3000, threeSmallProducts, 1, 8 * time.Second},
		{3, 6000, threeSmallProducts, 1, time.Minute},
		{10, 10_000, []Carton{strong(65, 45, 20, 20), strong(75, 35, 25, 25)}, 2, 35 * time.Second},
	} {
		spent := timeToStack(t, tonne, forStops(test.stops, test.each, test.products...), test.mostPallets)
		expectAboutAsQuick(t, spent, timeToStack(t, tonne, forStops(1, test.each, test.products...), test.mostPallets))
		if spent > test.mostTime {
			t.Errorf("%d of each product took %v", test.each, spent)
		}
	}
}

func TestLargeOrdersOnTrays(t *testing.T) {
	for boxes, mostTime := range map[int64]time.Duration{4000: 3 * time.Second, 10_000: 10 * time.Second} {
		for _, overhang := range []int64{39, 40} {
			spent := timeToStack(t, tonne.withOverhang(overhang), boxesOnTrays(boxes), 1)
			t.Logf("%d boxes took %v with an overhang of %d", boxes, spent, overhang)
			if spent > mostTime {
				t.Errorf("that's over %v", mostTime)
			}
		}
	}
}
