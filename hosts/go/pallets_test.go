package pallets

import (
	"errors"
	"reflect"
	"testing"
)

var euro = Pallet{Length: 1200, Width: 800, MaxHeight: 1500, MaxWeight: 750_000}

func mustStack(t *testing.T, pallet Pallet, cartons []Carton) Plan {
	t.Helper()
	plan, err := Stack(pallet, cartons)
	if err != nil {
		t.Fatal(err)
	}
	return plan
}

func TestStepsAndReasonsReachGo(t *testing.T) {
	plan := mustStack(t, euro, []Carton{
		{Length: 800, Width: 1200, Height: 200, Weight: 5000, Stop: 1, MustStayUpright: true},
		{Length: 1200, Width: 800, Height: 300, Weight: 9000, CrushLimit: 5000, Stop: 2, MustStayUpright: true},
		{Length: 100, Width: 100, Height: 100},
		{Length: 100, Width: 100, Height: 100, Weight: 750_001},
		{Length: 1501, Width: 100, Height: 100, Weight: 1},
		{Length: 1400, Width: 100, Height: 100, Weight: 1, MustStayUpright: true},
	})
	want := Plan{
		Pallets: [][]Step{{
			{Index: 1, Length: 1200, Width: 800, Height: 300},
			{Index: 0, Z: 300, Length: 1200, Width: 800, Height: 200},
		}},
		LeftOff: []LeftOff{{2, BadMeasurements}, {3, TooHeavy}, {4, TooLarge}, {5, OnlyFitsTipped}},
	}
	if !reflect.DeepEqual(plan, want) {
		t.Errorf("got %+v, want %+v", plan, want)
	}
}

func TestEmptyOrder(t *testing.T) {
	if plan := mustStack(t, euro, nil); !reflect.DeepEqual(plan, Plan{}) {
		t.Errorf("got %+v", plan)
	}
}

func TestBadPalletIsRefused(t *testing.T) {
	for _, pallet := range []Pallet{
		{},
		{Length: 1200, Width: -800, MaxHeight: 1500, MaxWeight: 1},
		{Length: 1200, Width: 800, MaxHeight: 1_000_001, MaxWeight: 1},
		{Length: 1200, Width: 800, MaxHeight: 1500, MaxWeight: -1},
	} {
		if _, err := Stack(pallet, nil); !errors.Is(err, ErrBadPallet) {
			t.Errorf("%+v: got %v", pallet, err)
		}
	}
}
