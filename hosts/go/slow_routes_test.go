//go:build slow_routes

// slow/routes.sh runs the tests in this file.

package pallets

import (
	"fmt"
	"testing"
	"time"
)

func TestLargeRoutes(t *testing.T) {
	// Its first stops take many trucks, and its last ones are slow to plan.
	lopsided := mix{"", 800, 800, 100, 80, 250, 1}.order(0)
	for i := range int64(200) {
		lopsided = append(lopsided, Carton{1200, 800, 1000, 100_000, 0, -i / 2, true})
	}

	for _, test := range []struct {
		name    string
		cartons []Carton
	}{
		{"one stop", mix{"", 1000, 12, 1, 200, 500, 10}.order(0)},
		{"30 stops", mix{"", 1000, 12, 30, 200, 500, 10}.order(0)},
		{"200 stops", mix{"", 1000, 12, 200, 200, 500, 10}.order(0)},
		{"all different", mix{"", 1000, 1000, 200, 150, 600, 1}.order(0)},
		{"smaller and all different", mix{"", 1000, 1000, 200, 150, 350, 1}.order(0)},
		{"lopsided", lopsided},
	} {
		for _, fleet := range []Fleet{{1000, 2, 1_000_000, 25_000}, {1000, 8, 3_000_000, 25_000}, {1000, 33, 24_000_000, 25_000}} {
			t.Run(fmt.Sprintf("%s, %d places", test.name, fleet.Places), func(t *testing.T) {
				j := job{t, everyday, fleet, test.cartons}
				start := time.Now()
				route := j.dispatch()
				spent := time.Since(start)
				t.Logf("%d trucks in %.1f s", len(route.Trucks), spent.Seconds())
				if err := j.audit(route); err != nil || len(route.LeftOff) > 0 || spent > 40*time.Second {
					t.Errorf("got %v, and left off %v, in %v", err, route.LeftOff, spent)
				}
			})
		}
	}
}
