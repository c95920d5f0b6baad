package pallets

import (
	"math"
	"math/rand"
	"reflect"
	"sync"
	"testing"
)

// oddJob gives an odd order a fleet whose limits are near its own weights.
func oddJob(t *testing.T, seed int64) job {
	random := rand.New(rand.NewSource(^seed))
	pallet, cartons := oddOrder(seed)
	var grams int64 = 1
	if pallet.MaxWeight > 1<<32 {
		grams = 1<<32 + 1
	}
	fleet := Fleet{
		Trucks:       oneOf(random, 1, 3, math.MaxInt64),
		Places:       oneOf(random, 1, 2, 3, 1<<32),
		PalletWeight: grams * random.Int63n(4),
	}
	fleet.Payload = oneOf(random, fleet.PalletWeight+grams*random.Int63n(12), fleet.PalletWeight+grams*random.Int63n(60), math.MaxInt64)
	return job{t, pallet, fleet, cartons}
}

func TestOddRoutesAreSound(t *testing.T) {
	t.Parallel()
	reasonsSeen, splits := map[Reason]bool{}, 0
	for seed := range int64(400) {
		j := oddJob(t, seed)
		route := j.dispatch()
		if err := j.audit(route); err != nil {
			t.Fatalf("route %d: %v", seed, err)
		}
		plenty := j.withTrucks(1000).dispatch().Trucks
		if !reflect.DeepEqual(route.Trucks, plenty[:min(int64(len(plenty)), j.fleet.Trucks)]) {
			t.Fatalf("route %d: hiring more trucks changes a load", seed)
		}
		for _, left := range route.LeftOff {
			reasonsSeen[left.Reason] = true
		}
		for _, truck := range route.Trucks {
			loaded := truck.indexes()
			if stop := j.cartons[loaded[0]].Stop; len(j.cartonsFor(stop, stop)) > len(loaded) {
				splits++
			}
		}
	}
	if len(reasonsSeen) != len(reasons) || splits < 100 {
		t.Errorf("the routes are too tame: %d trucks had part of a stop, and the reasons were %v", splits, reasonsSeen)
	}
}

func TestDeliveryRoundsAreSound(t *testing.T) {
	t.Parallel()
	for _, stops := range []int{2, 30} {
		j := job{t, everyday, Fleet{9, 2, 550_000, 25_000}, mix{"", 120, 12, stops, 200, 500, 10}.order(0)}
		if err := j.audit(j.dispatch()); err != nil {
			t.Errorf("%d stops: %v", stops, err)
		}
	}
}

func TestCallersAtOnceGetTheSameRoutes(t *testing.T) {
	routes := make([]Route, 32)
	var callers sync.WaitGroup
	for i := range routes {
		callers.Add(1)
		go func() {
			defer callers.Done()
			j := oddJob(t, int64(i))
			var err error
			if routes[i], err = Dispatch(j.pallet, j.fleet, j.cartons); err != nil {
				t.Error(err)
			}
		}()
	}
	callers.Wait()
	for i, route := range routes {
		if !reflect.DeepEqual(route, oddJob(t, int64(i)).dispatch()) {
			t.Errorf("order %d got two different routes", i)
		}
	}
}
