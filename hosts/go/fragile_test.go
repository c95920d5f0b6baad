//go:build packing

// test/packing.sh runs the tests in this file.

package pallets

import (
	"fmt"
	"math/rand"
	"slices"
	"testing"
)

func upright(count, length, width, height, weight, crushLimit int64) []Carton {
	return forStops(1, count, Carton{length, width, height, weight, crushLimit, 1, true})
}

func strongAndFragile(strong, fragile int64) []Carton {
	return slices.Concat(upright(strong, 600, 400, 300, 5000, 1_000_000), upright(fragile, 600, 400, 300, 3000, 0))
}

func TestFragileCartonsTopOffThePiles(t *testing.T) {
	t.Parallel()
	for _, test := range []struct{ strong, fragile, pallets int64 }{
		{480, 120, 30}, {160, 40, 10}, {48, 12, 3}, {540, 60, 30}, {200, 200, 50},
	} {
		t.Run(fmt.Sprint(test.strong, " and ", test.fragile), func(t *testing.T) {
			expectAtMost(t, test.pallets, tonne, strongAndFragile(test.strong, test.fragile))
		})
	}
}

func TestFragileCartonsAreNotLeftOffATruckWithRoom(t *testing.T) {
	t.Parallel()
	j := job{t, tonne, Fleet{1, 33, 24_000_000, 25_000}, strongAndFragile(480, 120)}
	route := j.dispatch()
	if err := j.audit(route); err != nil || len(route.LeftOff) > 0 {
		t.Errorf("got %v, and left off %d", err, len(route.LeftOff))
	}
}

func TestFragileCartonsOfAnotherSizeRideOnTop(t *testing.T) {
	t.Parallel()
	expectAtMost(t, 22, tonne, slices.Concat(upright(640, 400, 300, 300, 5000, 1_000_000), upright(80, 600, 400, 300, 3000, 0)))
}

func ceilDiv(a, b int64) int64 { return (a + b - 1) / b }

// gridCell makes up an upright carton that covers the deck exactly, and says how many that takes.
func gridCell(random *rand.Rand, pallet Pallet) (cell Carton, perLayer int64) {
	along, across := 1+random.Int63n(6), oneOf(random, 1, 2, 4, 5)
	cell = Carton{Length: pallet.Length / along, Width: pallet.Width / across, Height: 10 * (15 + random.Int63n(50)), MustStayUpright: true}
	if random.Intn(2) == 0 {
		cell.Length, cell.Width = cell.Width, cell.Length
	}
	return cell, along * across
}

func TestFragileCartonsNeverCostMoreThanPlainPiles(t *testing.T) {
	t.Parallel()
	for seed := range int64(40) {
		random := rand.New(rand.NewSource(seed))
		pallet := tonne.withOverhang(oneOf(random, 0, 0, 40))
		cell, perLayer := gridCell(random, pallet)
		perPile := pallet.MaxHeight / cell.Height

		// Half of the orders fill their piles exactly, so that no place can be wasted.
		piles := perLayer * (2 + random.Int63n(3))
		fragile := 1 + random.Int63n(piles+perLayer)
		total := max(fragile, piles*perPile-random.Int63n(2)*random.Int63n(piles*perPile))
		cartons := asGiven(random, cell, total, 1)
		fullPile := (perPile - 1) * cartons[total-1].Weight
		for at, index := range random.Perm(len(cartons)) {
			cartons[index].CrushLimit = fullPile << (seed % 2 * 10)
			if int64(at) < fragile {
				cartons[index].CrushLimit = 0
			}
		}

		expectAtMost(t, ceilDiv(max(fragile, ceilDiv(total, perPile)), perLayer), pallet, cartons)
	}
}

// Each order fits five pallets, as layers of one size under a fragile layer of another.
func TestFragileCartonsOfAnySizeRideOnTop(t *testing.T) {
	t.Parallel()
	for seed := range int64(20) {
		random := rand.New(rand.NewSource(seed))
		base, perLayer := gridCell(random, tonne)
		top, onTop := gridCell(random, tonne)
		layers := (tonne.MaxHeight - top.Height) / base.Height
		fragile := asGiven(random, top, 5*onTop, 1)
		for i := range fragile {
			fragile[i].CrushLimit = 0
		}
		expectAtMost(t, 5, tonne, append(asGiven(random, base, 5*layers*perLayer, 1), fragile...))
	}
}
