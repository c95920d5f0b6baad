package pallets

import (
	"reflect"
	"sync"
	"testing"
)

func TestOrdersAreSoundAndTight(t *testing.T) {
	t.Parallel()
	expectSoundAndTight(t, everyday, []pinnedCount{
		{mix{"one product", 200, 1, 1, 200, 500, 10}, 20, 266},
		{mix{"a few products", 200, 6, 1, 200, 500, 10}, 20, 163},
		{mix{"a delivery round", 200, 12, 5, 200, 500, 10}, 20, 158},
		{mix{"many stops", 200, 12, 20, 200, 500, 10}, 20, 173},
		{mix{"modular cartons", 200, 20, 5, 200, 600, 200}, 20, 210},
		{mix{"all different", 200, 200, 5, 150, 600, 1}, 20, 201},
		{mix{"some thin cartons", 200, 12, 1, 30, 700, 10}, 20, 188},
		{mix{"parcels, all different", 1000, 1000, 5, 80, 250, 1}, 8, 48},
		{mix{"small parcels", 5000, 20, 5, 40, 120, 5}, 1, 8},
		{mix{"small parcels, all different", 5000, 5000, 5, 40, 120, 1}, 1, 6},
	})
}

func TestOddOrdersAreSound(t *testing.T) {
	t.Parallel()
	reasonsSeen, stacked := map[Reason]bool{}, 0
	for seed := range int64(500) {
		pallet, cartons := oddOrder(seed)
		plan := mustStack(t, pallet, cartons)
		if err := audit(pallet, cartons, plan); err != nil {
			t.Fatalf("order %d: %v", seed, err)
		}
		for _, left := range plan.LeftOff {
			reasonsSeen[left.Reason] = true
		}
		for _, steps := range plan.Pallets {
			for _, step := range steps {
				if step.Z > 0 {
					stacked++
				}
			}
		}
	}
	want := map[Reason]bool{BadMeasurements: true, TooHeavy: true, TooLarge: true, OnlyFitsTipped: true}
	if !reflect.DeepEqual(reasonsSeen, want) || stacked < 500 {
		t.Errorf("the orders are too tame: %d cartons were stacked, and the reasons were %v", stacked, reasonsSeen)
	}
}

func TestCallersAtOnceGetTheSamePlans(t *testing.T) {
	m := mix{"", 80, 8, 3, 200, 500, 10}
	plans := make([]Plan, 16)
	var callers sync.WaitGroup
	for i := range plans {
		callers.Add(1)
		go func() {
			defer callers.Done()
			var err error
			if plans[i], err = Stack(everyday, m.order(int64(i))); err != nil {
				t.Error(err)
			}
		}()
	}
	callers.Wait()
	for i, plan := range plans {
		if !reflect.DeepEqual(plan, mustStack(t, everyday, m.order(int64(i)))) {
			t.Errorf("order %d got two different plans", i)
		}
	}
}
