package pallets

// The pallets, fleets and orders that several files of tests start from.

import (
	"math"
	"math/rand"
)

var (
	tonne     = Pallet{Length: 1200, Width: 800, MaxHeight: 1500, MaxWeight: 1_000_000}
	meterHigh = Pallet{Length: 1200, Width: 800, MaxHeight: 1000, MaxWeight: 1_000_000}

	// The pinned counts and README.md's tables are for this one.
	everyday = Pallet{Length: 1200, Width: 800, MaxHeight: 1500, MaxWeight: 750_000}

	smallVans = Fleet{Trucks: 3, Places: 2, Payload: 449_999, PalletWeight: 25_000}
)

func (p Pallet) withOverhang(overhang int64) Pallet {
	p.Overhang = overhang
	return p
}

func strong(length, width, height, weight int64) Carton {
	return Carton{Length: length, Width: width, Height: height, Weight: weight, CrushLimit: 1_000_000, Stop: 1}
}

// forStops deals out so many of each product, evenly among the stops.
func forStops(stops, each int64, products ...Carton) (cartons []Carton) {
	for _, carton := range products {
		for i := range each {
			carton.Stop = 1 + i%stops
			cartons = append(cartons, carton)
		}
	}
	return cartons
}

// slabs has a carton for each of these stops. Two fill a pallet, and a small van can carry three.
func slabs(stops ...int64) (cartons []Carton) {
	for _, stop := range stops {
		cartons = append(cartons, Carton{1200, 800, 500, 100_000, 1_000_000, stop, true})
	}
	return cartons
}

var threeSmallProducts = []Carton{strong(40, 30, 20, 20), strong(45, 35, 25, 20), strong(50, 25, 15, 10)}

// boxesOnTrays has four trays, which go side by side with an overhang of 40, and not with 39.
func boxesOnTrays(boxes int64) []Carton {
	tray := Carton{640, 440, 100, 5000, 1_000_000, 2, true}
	return append(forStops(1, boxes, strong(40, 30, 20, 20)), tray, tray, tray, tray)
}

func oneOf(random *rand.Rand, choices ...int64) int64 { return choices[random.Intn(len(choices))] }

// A mix describes a family of made-up orders.
type mix struct {
	name                     string
	cartons, products, stops int
	shortest, longest, grid  int64 // Sides are multiples of grid, in this range.
}

func (m mix) order(seed int64) []Carton {
	random := rand.New(rand.NewSource(seed))
	side := func() int64 { return m.shortest + m.grid*random.Int63n((m.longest-m.shortest)/m.grid+1) }

	products := make([]Carton, m.products)
	for i := range products {
		carton := Carton{Length: side(), Width: side(), Height: side(), MustStayUpright: random.Intn(3) == 0}
		gramsPerLiter := 100 + random.Int63n(300)
		carton.Weight = 1 + carton.Length*carton.Width*carton.Height*gramsPerLiter/1_000_000
		// Most bear 0.5 to 2 tonnes for each square meter of their lid. One in ten is fragile.
		carton.CrushLimit = carton.Length * carton.Width * (5 + random.Int63n(16)) / 10
		if random.Intn(10) == 0 {
			carton.CrushLimit = carton.Weight * random.Int63n(2)
		}
		products[i] = carton
	}

	cartons := make([]Carton, m.cartons)
	for i := range cartons {
		cartons[i] = products[i%m.products]
		cartons[i].Stop = 1 + random.Int63n(int64(m.stops))
	}
	return cartons
}

// oddOrder makes up a pallet and an order from a few small numbers, so that ties and exact fits are
// common. It then scales them, since a number that's cut short on its way through C has to show.
func oddOrder(seed int64) (Pallet, []Carton) {
	random := rand.New(rand.NewSource(seed))
	millimeters, grams := oneOf(random, 1, 7, 100_000), oneOf(random, 1, 1<<32+1)
	side := func(most int64) int64 { return millimeters * (1 + random.Int63n(most)) }

	pallet := Pallet{side(10), side(10), side(10), grams * random.Int63n(60), 0}
	var cartons []Carton
	for range random.Intn(12) {
		carton := Carton{
			Length: side(5), Width: side(5), Height: side(5),
			Weight: grams * (1 + random.Int63n(5)), CrushLimit: grams * random.Int63n(12),
			Stop:            oneOf(random, math.MinInt64, -1, 0, 1, 2, 1<<32, math.MaxInt64),
			MustStayUpright: random.Intn(2) == 0,
		}
		if random.Intn(5) == 0 {
			fields := []*int64{&carton.Length, &carton.Width, &carton.Height, &carton.Weight, &carton.CrushLimit}
			*fields[random.Intn(len(fields))] = oneOf(random, math.MinInt64, -1, 0, 1<<32+1, math.MaxInt64)
		}
		for range 1 + random.Intn(4) {
			cartons = append(cartons, carton)
		}
	}
	random.Shuffle(len(cartons), func(i, j int) { cartons[i], cartons[j] = cartons[j], cartons[i] })
	return pallet, cartons
}

// asGiven makes strong cartons of one size. They may all weigh the same or none may, and each may
// have its sides given in another order.
func asGiven(random *rand.Rand, size Carton, count, stops int64) (cartons []Carton) {
	extraWeight, isJumbled := random.Int63n(2), random.Intn(2) == 0
	for i := range count {
		carton := size
		carton.Weight, carton.CrushLimit, carton.Stop = 1000+extraWeight*i, 1_000_000, i%stops
		if isJumbled && random.Intn(2) == 0 {
			carton.Length, carton.Width = carton.Width, carton.Length
		}
		if isJumbled && random.Intn(2) == 0 && !carton.MustStayUpright {
			carton.Height, carton.Width = carton.Width, carton.Height
		}
		cartons = append(cartons, carton)
	}
	return cartons
}
