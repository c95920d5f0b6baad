package pallets

import (
	"math"
	"math/rand"
	"reflect"
	"sync"
	"testing"
	"time"
)

// A mix describes a family of made-up orders.
type mix struct {
	name                     string
	cartons, products, stops int
	shortest, longest, grid  int64 // Sides are multiples of grid, in this range.
}

func (m mix) order(seed int64) []Carton {
	random := rand.New(rand.NewSource(seed))
	side := func() int64 { return m.shortest + m.grid*random.Int63n((m.longest-m.shortest)/m.grid+1) }

	products := make([]Carton, m.products)
	for i := range products {
		carton := Carton{Length: side(), Width: side(), Height: side(), MustStayUpright: random.Intn(3) == 0}
		gramsPerLiter := 100 + random.Int63n(300)
		carton.Weight = 1 + carton.Length*carton.Width*carton.Height*gramsPerLiter/1_000_000
		// Most bear 0.5 to 2 tonnes for each square meter of their lid. One in ten is fragile.
		carton.CrushLimit = carton.Length * carton.Width * (5 + random.Int63n(16)) / 10
		if random.Intn(10) == 0 {
			carton.CrushLimit = carton.Weight * random.Int63n(2)
		}
		products[i] = carton
	}

	cartons := make([]Carton, m.cartons)
	for i := range cartons {
		cartons[i] = products[i%m.products]
		cartons[i].Stop = 1 + random.Int63n(int64(m.stops))
	}
	return cartons
}

// planAndAudit returns how many pallets the orders took.
func planAndAudit(t *testing.T, pallet Pallet, m mix, orders int64) (pallets int) {
	var volume int64
	var spent time.Duration
	for seed := range orders {
		cartons := m.order(seed)
		start := time.Now()
		plan := mustStack(t, pallet, cartons)
		spent += time.Since(start)
		if err := audit(pallet, cartons, plan); err != nil || len(plan.LeftOff) > 0 {
			t.Fatalf("order %d: %v, and left off %v", seed, err, plan.LeftOff)
		}
		pallets += len(plan.Pallets)
		for _, carton := range cartons {
			volume += carton.Length * carton.Width * carton.Height
		}
	}
	fill := float64(volume) / float64(int64(pallets)*pallet.Length*pallet.Width*pallet.MaxHeight)
	t.Logf("%d pallets, %.0f%% full, %v an order", pallets, 100*fill, spent/time.Duration(orders))
	return pallets
}

// Each count is what the search takes today, so that a change which packs worse is noticed.
type pinnedCount struct {
	mix
	orders      int64
	mostPallets int
}

func TestOrdersAreSoundAndTight(t *testing.T) {
	t.Parallel()
	expectSoundAndTight(t, euro, []pinnedCount{
		{mix{"one product", 200, 1, 1, 200, 500, 10}, 20, 266},
		{mix{"a few products", 200, 6, 1, 200, 500, 10}, 20, 163},
		{mix{"a delivery round", 200, 12, 5, 200, 500, 10}, 20, 158},
		{mix{"many stops", 200, 12, 20, 200, 500, 10}, 20, 173},
		{mix{"modular cartons", 200, 20, 5, 200, 600, 200}, 20, 210},
		{mix{"all different", 200, 200, 5, 150, 600, 1}, 20, 201},
		{mix{"some thin cartons", 200, 12, 1, 30, 700, 10}, 20, 188},
		{mix{"parcels, all different", 1000, 1000, 5, 80, 250, 1}, 8, 48},
		{mix{"small parcels", 5000, 20, 5, 40, 120, 5}, 1, 8},
		{mix{"small parcels, all different", 5000, 5000, 5, 40, 120, 1}, 1, 6},
	})
}

func expectSoundAndTight(t *testing.T, pallet Pallet, tests []pinnedCount) {
	for _, test := range tests {
		t.Run(test.name, func(t *testing.T) {
			t.Parallel()
			if pallets := planAndAudit(t, pallet, test.mix, test.orders); pallets > test.mostPallets {
				t.Errorf("took %d pallets, and used to take %d", pallets, test.mostPallets)
			}
		})
	}
}

// oddOrder makes up a pallet and an order from a few small numbers, so that ties and exact fits are
// common. It then scales them, since a number that's cut short on its way through C has to show.
func oddOrder(seed int64) (Pallet, []Carton) {
	random := rand.New(rand.NewSource(seed))
	oneOf := func(choices ...int64) int64 { return choices[random.Intn(len(choices))] }
	millimeters, grams := oneOf(1, 7, 100_000), oneOf(1, 1<<32+1)
	side := func(most int64) int64 { return millimeters * (1 + random.Int63n(most)) }

	pallet := Pallet{side(10), side(10), side(10), grams * random.Int63n(60), 0}
	var cartons []Carton
	for range random.Intn(12) {
		carton := Carton{
			Length: side(5), Width: side(5), Height: side(5),
			Weight: grams * (1 + random.Int63n(5)), CrushLimit: grams * random.Int63n(12),
			Stop:            oneOf(math.MinInt64, -1, 0, 1, 2, 1<<32, math.MaxInt64),
			MustStayUpright: random.Intn(2) == 0,
		}
		if random.Intn(5) == 0 {
			fields := []*int64{&carton.Length, &carton.Width, &carton.Height, &carton.Weight, &carton.CrushLimit}
			*fields[random.Intn(len(fields))] = oneOf(math.MinInt64, -1, 0, 1<<32+1, math.MaxInt64)
		}
		for range 1 + random.Intn(4) {
			cartons = append(cartons, carton)
		}
	}
	random.Shuffle(len(cartons), func(i, j int) { cartons[i], cartons[j] = cartons[j], cartons[i] })
	return pallet, cartons
}

func TestOddOrdersAreSound(t *testing.T) {
	t.Parallel()
	reasonsSeen, stacked := map[Reason]bool{}, 0
	for seed := range int64(500) {
		pallet, cartons := oddOrder(seed)
		plan := mustStack(t, pallet, cartons)
		if err := audit(pallet, cartons, plan); err != nil {
			t.Fatalf("order %d: %v", seed, err)
		}
		for _, left := range plan.LeftOff {
			reasonsSeen[left.Reason] = true
		}
		for _, steps := range plan.Pallets {
			for _, step := range steps {
				if step.Z > 0 {
					stacked++
				}
			}
		}
	}
	want := map[Reason]bool{BadMeasurements: true, TooHeavy: true, TooLarge: true, OnlyFitsTipped: true}
	if !reflect.DeepEqual(reasonsSeen, want) || stacked < 500 {
		t.Errorf("the orders are too tame: %d cartons were stacked, and the reasons were %v", stacked, reasonsSeen)
	}
}

func TestCallersAtOnceGetTheSamePlans(t *testing.T) {
	m := mix{"", 80, 8, 3, 200, 500, 10}
	plans := make([]Plan, 16)
	var callers sync.WaitGroup
	for i := range plans {
		callers.Add(1)
		go func() {
			defer callers.Done()
			var err error
			if plans[i], err = Stack(euro, m.order(int64(i))); err != nil {
				t.Error(err)
			}
		}()
	}
	callers.Wait()
	for i, plan := range plans {
		if !reflect.DeepEqual(plan, mustStack(t, euro, m.order(int64(i)))) {
			t.Errorf("order %d got two different plans", i)
		}
	}
}
