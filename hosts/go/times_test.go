//go:build packing

// test/packing.sh runs the tests in this file.

package pallets

import (
	"fmt"
	"math/rand"
	"testing"
)

// The tests in this file compare two calls, so they don't depend on how fast the machine is. None
// runs in parallel, since it would be charged for the others' work.

func TestThreeStopsAreAboutAsQuickAsOne(t *testing.T) {
	expectAboutAsQuick(t,
		timeToStack(t, tonne, forStops(3, 3000, threeSmallProducts...), 1),
		timeToStack(t, tonne, forStops(1, 3000, threeSmallProducts...), 1))
}

// smallProduct makes up a carton of which a pallet holds many thousands.
func smallProduct(random *rand.Rand) Carton {
	carton := strong(25+random.Int63n(50), 20+random.Int63n(30), 10+random.Int63n(25), 5+random.Int63n(25))
	carton.MustStayUpright = random.Intn(4) == 0
	return carton
}

func TestStopsNeverMakeSmallProductsMuchSlower(t *testing.T) {
	for seed := range int64(4) {
		random := rand.New(rand.NewSource(seed))
		products := make([]Carton, 2+random.Intn(4))
		for i := range products {
			products[i] = smallProduct(random)
		}
		stops, each := 2+random.Int63n(9), 6000/int64(len(products))
		t.Run(fmt.Sprintf("%d products for %d stops", len(products), stops), func(t *testing.T) {
			expectAboutAsQuick(t,
				timeToStack(t, tonne, forStops(stops, each, products...), 1),
				timeToStack(t, tonne, forStops(1, each, products...), 1))
		})
	}
}

func TestBoxesAreAboutAsQuickOnTraysThatStickOut(t *testing.T) {
	expectAboutAsQuick(t,
		timeToStack(t, tonne.withOverhang(40), boxesOnTrays(4000), 1),
		timeToStack(t, tonne.withOverhang(39), boxesOnTrays(4000), 1))
}

// A load that sticks out is compared with the same one on a deck that's large enough for it.
func TestStickingOutNeverMakesSmallProductsMuchSlower(t *testing.T) {
	for seed := range int64(4) {
		random := rand.New(rand.NewSource(seed))
		overhang, along, across := 25+random.Int63n(16), 1+random.Int63n(4), 1+random.Int63n(2)
		larger := tonne
		larger.Length, larger.Width = largestLoad(tonne.withOverhang(overhang))

		tray := Carton{larger.Length / along, larger.Width / across, 100, 5000, 1_000_000, 9, true}
		cartons := forStops(1+random.Int63n(3), 1500, smallProduct(random), smallProduct(random))
		for range along * across {
			cartons = append(cartons, tray)
		}
		t.Run(fmt.Sprintf("%d trays that stick out by %d", along*across, overhang), func(t *testing.T) {
			expectAboutAsQuick(t,
				timeToStack(t, tonne.withOverhang(overhang), cartons, 1),
				timeToStack(t, larger, cartons, 1))
		})
	}
}
