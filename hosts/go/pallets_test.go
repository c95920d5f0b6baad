package pallets

import (
	"errors"
	"math"
	"reflect"
	"testing"
)

func TestStepsAndReasonsReachGo(t *testing.T) {
	plan := mustStack(t, everyday, []Carton{
		{Length: 800, Width: 1200, Height: 200, Weight: 5000, Stop: 1, MustStayUpright: true},
		{Length: 1200, Width: 800, Height: 300, Weight: 9000, CrushLimit: 5000, Stop: 2, MustStayUpright: true},
		{Length: 100, Width: 100, Height: 100},
		{Length: 100, Width: 100, Height: 100, Weight: 750_001},
		{Length: 1501, Width: 100, Height: 100, Weight: 1},
		{Length: 1400, Width: 100, Height: 100, Weight: 1, MustStayUpright: true},
	})
	want := Plan{
		Pallets: [][]Step{{
			{Index: 1, Length: 1200, Width: 800, Height: 300},
			{Index: 0, Z: 300, Length: 1200, Width: 800, Height: 200},
		}},
		LeftOff: []LeftOff{{2, BadMeasurements}, {3, TooHeavy}, {4, TooLarge}, {5, OnlyFitsTipped}},
	}
	if !reflect.DeepEqual(plan, want) {
		t.Errorf("got %+v, want %+v", plan, want)
	}
}

func TestEmptyOrder(t *testing.T) {
	if plan := mustStack(t, everyday, nil); !reflect.DeepEqual(plan, Plan{}) {
		t.Errorf("got %+v", plan)
	}
}

// The wrapper tests a pallet's limits for itself, and has to agree with the library at each end.
func TestSmallestAndLargestPalletsGetAPlan(t *testing.T) {
	for _, pallet := range []Pallet{
		{1, 1, 1, 0, 0}, {1, 1, 1, 1, 0}, {1_000_000, 1_000_000, 1_000_000, math.MaxInt64, 0},
		{20, 20, 1, 1, 1}, {1200, 800, 1500, 1, 40}, {999_998, 800, 1500, 1, 1}, {909_092, 909_092, 1_000_000, 1, 45_454},
	} {
		full := Carton{
			Length: pallet.Length + 2*pallet.Overhang, Width: pallet.Width + 2*pallet.Overhang,
			Height: pallet.MaxHeight, Weight: pallet.MaxWeight,
		}
		cartons := []Carton{full, full, {Length: 1, Width: 1, Height: 1, Weight: 1}}
		if err := audit(pallet, cartons, mustStack(t, pallet, cartons)); err != nil {
			t.Errorf("%+v: %v", pallet, err)
		}
	}
}

func TestBadPalletIsRefused(t *testing.T) {
	for _, pallet := range []Pallet{
		{},
		{Length: 0, Width: 800, MaxHeight: 1500, MaxWeight: 1},
		{Length: 1200, Width: 0, MaxHeight: 1500, MaxWeight: 1},
		{Length: 1200, Width: 800, MaxHeight: 0, MaxWeight: 1},
		{Length: 1_000_001, Width: 800, MaxHeight: 1500, MaxWeight: 1},
		{Length: 1200, Width: 1_000_001, MaxHeight: 1500, MaxWeight: 1},
		{Length: 1200, Width: -800, MaxHeight: 1500, MaxWeight: 1},
		{Length: 1200, Width: 800, MaxHeight: 1_000_001, MaxWeight: 1},
		{Length: 1200, Width: 800, MaxHeight: 1500, MaxWeight: -1},
		{Length: 1200, Width: 800, MaxHeight: 1500, Overhang: -1},
		{Length: 1200, Width: 800, MaxHeight: 1500, Overhang: 41},
		{Length: 799, Width: 1200, MaxHeight: 1500, Overhang: 40},
		{Length: 1200, Width: 800, MaxHeight: 1500, Overhang: math.MaxInt64},
		{Length: 1_000_000, Width: 800, MaxHeight: 1500, Overhang: 1},
		{Length: 800, Width: 999_999, MaxHeight: 1500, Overhang: 1},
	} {
		if _, err := Dispatch(pallet, smallVans, nil); !errors.Is(err, ErrBadPallet) {
			t.Errorf("%+v, with a fleet: got %v", pallet, err)
		}
		if _, err := Stack(pallet, nil); !errors.Is(err, ErrBadPallet) {
			t.Errorf("%+v: got %v", pallet, err)
		}
	}
}

func TestLibraryTakesMoreCartonsThanPacksheet(t *testing.T) {
	cartons := make([]Carton, 20_001)
	for i := range cartons {
		cartons[i] = Carton{Length: 2400, Width: 200, Height: 200, Weight: 8000, CrushLimit: 100_000, Stop: 1}
	}
	if plan := mustStack(t, everyday, cartons); len(plan.LeftOff) != len(cartons) {
		t.Errorf("%d were left off", len(plan.LeftOff))
	}
}

func TestTrucksAndReasonsReachGo(t *testing.T) {
	cartons := slabs(3, 2, 1, 1)
	cartons[3].Weight++
	route, err := Dispatch(meterHigh, Fleet{Trucks: 2, Places: 1, Payload: 125_000, PalletWeight: 25_000}, cartons)
	want := Route{
		Trucks: []Truck{
			{[][]Step{{{Index: 2, Length: 1200, Width: 800, Height: 500}}}},
			{[][]Step{{{Index: 1, Length: 1200, Width: 800, Height: 500}}}},
		},
		LeftOff: []LeftOff{{0, "no room on the trucks"}, {3, "heavier than the truck can carry"}},
	}
	if err != nil || !reflect.DeepEqual(route, want) {
		t.Errorf("got %v and %+v, want %+v", err, route, want)
	}
}

// The wrapper tests a fleet's limits too, and has to agree with the library at each end.
func TestSmallestAndLargestFleetsGetARoute(t *testing.T) {
	const most = math.MaxInt64
	for fleet, trucks := range map[Fleet]int{{1, 1, 0, 0}: 0, {most, most, most, 25_000}: 1, {most, most, most, most}: 0} {
		if route, err := Dispatch(meterHigh, fleet, slabs(1, 2, 2, 3)); err != nil || len(route.Trucks) != trucks {
			t.Errorf("%+v: got %v and %+v", fleet, err, route)
		}
	}
}

func TestBadFleetIsRefused(t *testing.T) {
	for _, spoil := range []func(*Fleet){
		func(f *Fleet) { f.Trucks = 0 },
		func(f *Fleet) { f.Trucks = -1 },
		func(f *Fleet) { f.Places = 0 },
		func(f *Fleet) { f.PalletWeight = -1 },
		func(f *Fleet) { f.Payload = 24_999 },
		func(f *Fleet) { f.Payload = math.MinInt64 },
	} {
		fleet := smallVans
		spoil(&fleet)
		if _, err := Dispatch(meterHigh, fleet, nil); !errors.Is(err, ErrBadFleet) || errors.Is(err, ErrBadPallet) {
			t.Errorf("%+v: got %v", fleet, err)
		}
		if _, err := Dispatch(Pallet{}, fleet, nil); !errors.Is(err, ErrBadPallet) || errors.Is(err, ErrBadFleet) {
			t.Errorf("%+v, with a bad pallet: got %v", fleet, err)
		}
	}
}
