package pallets

import (
	"math/rand"
	"reflect"
	"sync"
	"testing"
	"time"
)

// A mix describes a family of made-up orders.
type mix struct {
	name                     string
	cartons, products, stops int
	shortest, longest, grid  int64 // Sides are multiples of grid, in this range.
}

func (m mix) order(seed int64) []Carton {
	random := rand.New(rand.NewSource(seed))
	side := func() int64 { return m.shortest + m.grid*random.Int63n((m.longest-m.shortest)/m.grid+1) }

	products := make([]Carton, m.products)
	for i := range products {
		carton := Carton{Length: side(), Width: side(), Height: side(), MustStayUpright: random.Intn(3) == 0}
		gramsPerLiter := 100 + random.Int63n(300)
		carton.Weight = 1 + carton.Length*carton.Width*carton.Height*gramsPerLiter/1_000_000
		// Most bear 0.5 to 2 tonnes for each square meter of their lid. One in ten is fragile.
		carton.CrushLimit = carton.Length * carton.Width * (5 + random.Int63n(16)) / 10
		if random.Intn(10) == 0 {
			carton.CrushLimit = carton.Weight * random.Int63n(2)
		}
		products[i] = carton
	}

	cartons := make([]Carton, m.cartons)
	for i := range cartons {
		cartons[i] = products[i%m.products]
		cartons[i].Stop = 1 + random.Int63n(int64(m.stops))
	}
	return cartons
}

// planAndAudit returns how many pallets the orders took, and how full those were on average.
func planAndAudit(t *testing.T, m mix, orders int64) (pallets int, fill float64) {
	var volume int64
	var spent time.Duration
	for seed := range orders {
		cartons := m.order(seed)
		start := time.Now()
		plan := mustStack(t, euro, cartons)
		spent += time.Since(start)
		if err := audit(euro, cartons, plan); err != nil || len(plan.LeftOff) > 0 {
			t.Fatalf("order %d: %v, and left off %v", seed, err, plan.LeftOff)
		}
		pallets += len(plan.Pallets)
		for _, carton := range cartons {
			volume += carton.Length * carton.Width * carton.Height
		}
	}
	fill = float64(volume) / float64(int64(pallets)*euro.Length*euro.Width*euro.MaxHeight)
	t.Logf("%d pallets, %.0f%% full, %v an order", pallets, 100*fill, spent/time.Duration(orders))
	return pallets, fill
}

func TestEverydayOrders(t *testing.T) {
	for _, m := range []mix{
		{"one product", 200, 1, 1, 200, 500, 10},
		{"a few products", 200, 6, 1, 200, 500, 10},
		{"a delivery round", 200, 12, 5, 200, 500, 10},
		{"modular cartons", 200, 20, 5, 200, 600, 200},
		{"all different", 200, 200, 5, 150, 600, 1},
	} {
		t.Run(m.name, func(t *testing.T) { planAndAudit(t, m, 20) })
	}
}

func TestLargeOrders(t *testing.T) {
	for _, m := range []mix{
		{"several trucks", 10_000, 100, 30, 200, 500, 10},
		{"all different", 10_000, 10_000, 30, 150, 600, 1},
		{"small parcels", 5000, 20, 5, 40, 120, 5},
		{"small and all different", 5000, 5000, 5, 40, 120, 1},
	} {
		t.Run(m.name, func(t *testing.T) { planAndAudit(t, m, 1) })
	}
}

func TestCallersAtOnceGetTheSamePlans(t *testing.T) {
	m := mix{"", 80, 8, 3, 200, 500, 10}
	plans := make([]Plan, 16)
	var callers sync.WaitGroup
	for i := range plans {
		callers.Add(1)
		go func() {
			defer callers.Done()
			var err error
			if plans[i], err = Stack(euro, m.order(int64(i))); err != nil {
				t.Error(err)
			}
		}()
	}
	callers.Wait()
	for i, plan := range plans {
		if !reflect.DeepEqual(plan, mustStack(t, euro, m.order(int64(i)))) {
			t.Errorf("order %d got two different plans", i)
		}
	}
}
