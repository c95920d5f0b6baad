package pallets

import (
	"math/rand"
	"reflect"
	"sync"
	"testing"
	"time"
)

// A mix describes a family of made-up orders.
type mix struct {
	name                     string
	cartons, products, stops int
	shortest, longest, grid  int64 // Sides are multiples of grid, in this range.
}

func (m mix) order(seed int64) []Carton {
	random := rand.New(rand.NewSource(seed))
	side := func() int64 { return m.shortest + m.grid*random.Int63n((m.longest-m.shortest)/m.grid+1) }

	products := make([]Carton, m.products)
	for i := range products {
		carton := Carton{Length: side(), Width: side(), Height: side(), MustStayUpright: random.Intn(3) == 0}
		gramsPerLiter := 100 + random.Int63n(300)
		carton.Weight = 1 + carton.Length*carton.Width*carton.Height*gramsPerLiter/1_000_000
		// Most bear 0.5 to 2 tonnes for each square meter of their lid. One in ten is fragile.
		carton.CrushLimit = carton.Length * carton.Width * (5 + random.Int63n(16)) / 10
		if random.Intn(10) == 0 {
			carton.CrushLimit = carton.Weight * random.Int63n(2)
		}
		products[i] = carton
	}

	cartons := make([]Carton, m.cartons)
	for i := range cartons {
		cartons[i] = products[i%m.products]
		cartons[i].Stop = 1 + random.Int63n(int64(m.stops))
	}
	return cartons
}

// planAndAudit returns how many pallets the orders took.
func planAndAudit(t *testing.T, m mix, orders int64) (pallets int) {
	var volume int64
	var spent time.Duration
	for seed := range orders {
		cartons := m.order(seed)
		start := time.Now()
		plan := mustStack(t, euro, cartons)
		spent += time.Since(start)
		if err := audit(euro, cartons, plan); err != nil || len(plan.LeftOff) > 0 {
			t.Fatalf("order %d: %v, and left off %v", seed, err, plan.LeftOff)
		}
		pallets += len(plan.Pallets)
		for _, carton := range cartons {
			volume += carton.Length * carton.Width * carton.Height
		}
	}
	fill := float64(volume) / float64(int64(pallets)*euro.Length*euro.Width*euro.MaxHeight)
	t.Logf("%d pallets, %.0f%% full, %v an order", pallets, 100*fill, spent/time.Duration(orders))
	return pallets
}

// Each count is what the search takes today, so that a change which packs worse is noticed.
func TestOrdersAreSoundAndTight(t *testing.T) {
	for _, test := range []struct {
		mix
		orders      int64
		mostPallets int
	}{
		{mix{"one product", 200, 1, 1, 200, 500, 10}, 20, 266},
		{mix{"a few products", 200, 6, 1, 200, 500, 10}, 20, 170},
		{mix{"a delivery round", 200, 12, 5, 200, 500, 10}, 20, 159},
		{mix{"modular cartons", 200, 20, 5, 200, 600, 200}, 20, 214},
		{mix{"all different", 200, 200, 5, 150, 600, 1}, 20, 203},
		{mix{"several trucks", 10_000, 100, 30, 200, 500, 10}, 1, 363},
		{mix{"several trucks, all different", 10_000, 10_000, 30, 150, 600, 1}, 1, 457},
		{mix{"small parcels", 5000, 20, 5, 40, 120, 5}, 1, 8},
		{mix{"small parcels, all different", 5000, 5000, 5, 40, 120, 1}, 1, 5},
	} {
		t.Run(test.name, func(t *testing.T) {
			t.Parallel()
			if pallets := planAndAudit(t, test.mix, test.orders); pallets > test.mostPallets {
				t.Errorf("took %d pallets, and used to take %d", pallets, test.mostPallets)
			}
		})
	}
}

func TestCallersAtOnceGetTheSamePlans(t *testing.T) {
	m := mix{"", 80, 8, 3, 200, 500, 10}
	plans := make([]Plan, 16)
	var callers sync.WaitGroup
	for i := range plans {
		callers.Add(1)
		go func() {
			defer callers.Done()
			var err error
			if plans[i], err = Stack(euro, m.order(int64(i))); err != nil {
				t.Error(err)
			}
		}()
	}
	callers.Wait()
	for i, plan := range plans {
		if !reflect.DeepEqual(plan, mustStack(t, euro, m.order(int64(i)))) {
			t.Errorf("order %d got two different plans", i)
		}
	}
}
