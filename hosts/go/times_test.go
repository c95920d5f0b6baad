package pallets

import (
	"fmt"
	"math/rand"
	"slices"
	"syscall"
	"testing"
	"time"
)

// The tests in this file compare two calls, so they don't depend on how fast the machine is. None
// runs in parallel, since it would be charged for the others' work.

var tonne = Pallet{Length: 1200, Width: 800, MaxHeight: 1500, MaxWeight: 1_000_000}

func strong(length, width, height, weight int64) Carton {
	return Carton{Length: length, Width: width, Height: height, Weight: weight, CrushLimit: 1_000_000, Stop: 1}
}

// forStops deals out so many of each product, evenly among the stops.
func forStops(stops, each int64, products ...Carton) (cartons []Carton) {
	for _, carton := range products {
		for i := range each {
			carton.Stop = 1 + i%stops
			cartons = append(cartons, carton)
		}
	}
	return cartons
}

// timeToStack gives the processor's time, which a busy machine doesn't add much to.
func timeToStack(t *testing.T, pallet Pallet, cartons []Carton, mostPallets int) time.Duration {
	t.Helper()
	used := func() time.Duration {
		var usage syscall.Rusage
		if err := syscall.Getrusage(syscall.RUSAGE_SELF, &usage); err != nil {
			t.Fatal(err)
		}
		return time.Duration(usage.Utime.Nano() + usage.Stime.Nano())
	}

	start := used()
	plan := mustStack(t, pallet, cartons)
	spent := used() - start
	if placed := len(slices.Concat(plan.Pallets...)); placed != len(cartons) || len(plan.Pallets) > mostPallets {
		t.Errorf("%d of %d cartons went on %d pallets", placed, len(cartons), len(plan.Pallets))
	}
	return spent
}

func expectAboutAsQuick(t *testing.T, spent, usual time.Duration) {
	t.Helper()
	t.Logf("%v, against %v", spent, usual)
	if spent > 5*usual {
		t.Errorf("it took %.0f times as long", float64(spent)/float64(usual))
	}
}

var threeSmallProducts = []Carton{strong(40, 30, 20, 20), strong(45, 35, 25, 20), strong(50, 25, 15, 10)}

func TestThreeStopsAreAboutAsQuickAsOne(t *testing.T) {
	expectAboutAsQuick(t,
		timeToStack(t, tonne, forStops(3, 3000, threeSmallProducts...), 1),
		timeToStack(t, tonne, forStops(1, 3000, threeSmallProducts...), 1))
}

// smallProduct makes up a carton of which a pallet holds many thousands.
func smallProduct(random *rand.Rand) Carton {
	carton := strong(25+random.Int63n(50), 20+random.Int63n(30), 10+random.Int63n(25), 5+random.Int63n(25))
	carton.MustStayUpright = random.Intn(4) == 0
	return carton
}

func TestStopsNeverMakeSmallProductsMuchSlower(t *testing.T) {
	for seed := range int64(4) {
		random := rand.New(rand.NewSource(seed))
		products := make([]Carton, 2+random.Intn(4))
		for i := range products {
			products[i] = smallProduct(random)
		}
		stops, each := 2+random.Int63n(9), 6000/int64(len(products))
		t.Run(fmt.Sprintf("%d products for %d stops", len(products), stops), func(t *testing.T) {
			expectAboutAsQuick(t,
				timeToStack(t, tonne, forStops(stops, each, products...), 1),
				timeToStack(t, tonne, forStops(1, each, products...), 1))
		})
	}
}

// boxesOnTrays has four trays, which go side by side with an overhang of 40, and not with 39.
func boxesOnTrays(boxes int64) []Carton {
	tray := Carton{640, 440, 100, 5000, 1_000_000, 2, true}
	return append(forStops(1, boxes, strong(40, 30, 20, 20)), tray, tray, tray, tray)
}

func (p Pallet) withOverhang(overhang int64) Pallet {
	p.Overhang = overhang
	return p
}

func TestBoxesAreAboutAsQuickOnTraysThatStickOut(t *testing.T) {
	expectAboutAsQuick(t,
		timeToStack(t, tonne.withOverhang(40), boxesOnTrays(4000), 1),
		timeToStack(t, tonne.withOverhang(39), boxesOnTrays(4000), 1))
}

// A load that sticks out is compared with the same one on a deck that's large enough for it.
func TestStickingOutNeverMakesSmallProductsMuchSlower(t *testing.T) {
	for seed := range int64(4) {
		random := rand.New(rand.NewSource(seed))
		overhang, along, across := 25+random.Int63n(16), 1+random.Int63n(4), 1+random.Int63n(2)
		larger := tonne
		larger.Length, larger.Width = largestLoad(tonne.withOverhang(overhang))

		tray := Carton{larger.Length / along, larger.Width / across, 100, 5000, 1_000_000, 9, true}
		cartons := forStops(1+random.Int63n(3), 1500, smallProduct(random), smallProduct(random))
		for range along * across {
			cartons = append(cartons, tray)
		}
		t.Run(fmt.Sprintf("%d trays that stick out by %d", along*across, overhang), func(t *testing.T) {
			expectAboutAsQuick(t,
				timeToStack(t, tonne.withOverhang(overhang), cartons, 1),
				timeToStack(t, larger, cartons, 1))
		})
	}
}
