package pallets

import (
	"errors"
	"fmt"
	"math"
	"reflect"
	"slices"
	"strings"
	"testing"
)

// A job is all that Dispatch is given. Its methods judge a route by the rules in NOTES.md, and make
// the calls that those rules compare it with.
type job struct {
	t       *testing.T
	pallet  Pallet
	fleet   Fleet
	cartons []Carton
}

func (j job) dispatch() Route {
	j.t.Helper()
	route, err := Dispatch(j.pallet, j.fleet, j.cartons)
	if err != nil {
		j.t.Fatal(err)
	}
	return route
}

func (j job) withTrucks(trucks int64) job {
	j.fleet.Trucks = trucks
	return j
}

// only makes an order of their own from some of the cartons, which keep their sequence.
func (j job) only(indexes []int) job {
	var cartons []Carton
	for index, carton := range j.cartons {
		if slices.Contains(indexes, index) {
			cartons = append(cartons, carton)
		}
	}
	j.cartons = cartons
	return j
}

// reasonFor returns "" for a carton that could go on an empty truck.
func (j job) reasonFor(carton Carton) Reason {
	reason := reasonFor(j.pallet, carton)
	if reason == "" && j.fleet.PalletWeight > j.fleet.Payload-carton.Weight {
		return TooHeavyForTruck
	}
	return reason
}

// cartonsFor lists the cartons for this range of stops that could go on an empty truck.
func (j job) cartonsFor(lowest, highest int64) (indexes []int) {
	for index, carton := range j.cartons {
		if lowest <= carton.Stop && carton.Stop <= highest && j.reasonFor(carton) == "" {
			indexes = append(indexes, index)
		}
	}
	return indexes
}

func (j job) isWithinLimits(pallets [][]Step) bool {
	spare := j.fleet.Payload // Counting down can't overflow.
	for _, steps := range pallets {
		if spare -= j.fleet.PalletWeight; spare < 0 {
			return false
		}
		for _, step := range steps {
			if spare -= j.cartons[step.Index].Weight; spare < 0 {
				return false
			}
		}
	}
	return 1 <= len(pallets) && int64(len(pallets)) <= j.fleet.Places
}

func (j job) stack() [][]Step { return mustStack(j.t, j.pallet, j.cartons).Pallets }

// indexes lists a truck's cartons in loading order, so the highest stop is first.
func (t Truck) indexes() (indexes []int) {
	for _, step := range slices.Concat(t.Pallets...) {
		indexes = append(indexes, step.Index)
	}
	return indexes
}

func (j job) audit(route Route) error {
	if err := j.auditLoads(route); err != nil {
		return err
	}
	return errors.Join(j.auditStops(route), j.auditWholeOrder(route))
}

// auditLoads checks what can be seen in the route itself.
func (j job) auditLoads(route Route) error {
	if int64(len(route.Trucks)) > j.fleet.Trucks {
		return errors.New("too many trucks")
	}
	// From the last truck to the first, the pallets have to make one good plan.
	var plan Plan
	var highest int64 = math.MinInt64
	for number, truck := range route.Trucks {
		if !j.isWithinLimits(truck.Pallets) {
			return fmt.Errorf("truck %d: outside its limits", number)
		}
		plan.Pallets = slices.Concat(truck.Pallets, plan.Pallets)
		highest = j.cartons[truck.indexes()[0]].Stop
	}
	cartons := slices.Clone(j.cartons)
	for at, left := range route.LeftOff {
		want := j.reasonFor(j.cartons[left.Index])
		if want == "" && int64(len(route.Trucks)) == j.fleet.Trucks && j.cartons[left.Index].Stop >= highest {
			want = NoRoom
		}
		if want == "" || left.Reason != want {
			return fmt.Errorf("carton %d: wrong reason %q", left.Index, left.Reason)
		}
		if at > 0 && route.LeftOff[at-1].Index >= left.Index {
			return fmt.Errorf("carton %d: out of sequence", left.Index)
		}
		// A plan's audit doesn't know a truck's reasons, so it gets a blank carton in this one's place.
		cartons[left.Index] = Carton{}
		plan.LeftOff = append(plan.LeftOff, LeftOff{left.Index, BadMeasurements})
	}
	return audit(j.pallet, cartons, plan)
}

// auditStops checks that each truck splits no stop that it needn't, and takes each that it must.
func (j job) auditStops(route Route) error {
	waiting := j.cartonsFor(math.MinInt64, math.MaxInt64)
	for number, truck := range route.Trucks {
		loaded := truck.indexes()
		waiting = without(waiting, loaded)
		counts := map[int64]int{}
		for _, index := range loaded {
			counts[j.cartons[index].Stop]++
		}
		for stop, count := range counts {
			all := j.cartonsFor(stop, stop)
			if count == len(all) {
				continue
			}
			if len(j.only(all).withTrucks(2).dispatch().Trucks) == 1 {
				return fmt.Errorf("truck %d: splits stop %d, which fits one truck", number, stop)
			}
			if stop != j.cartons[loaded[len(loaded)-1]].Stop {
				return fmt.Errorf("truck %d: wasn't empty when stop %d began", number, stop)
			}
		}
		if len(waiting) == 0 {
			break
		}

		var next int64 = math.MaxInt64
		for _, index := range waiting {
			stop := j.cartons[index].Stop
			next = min(next, stop)
			if counts[stop] > 0 && j.isWithinLimits(slices.Concat(truck.Pallets, [][]Step{{{Index: index}}})) {
				return fmt.Errorf("truck %d: has room for carton %d of its split stop", number, index)
			}
		}
		nextStop := slices.DeleteFunc(slices.Clone(waiting), func(index int) bool { return j.cartons[index].Stop != next })
		if more := j.only(append(loaded, nextStop...)); more.isWithinLimits(more.stack()) {
			return fmt.Errorf("truck %d: could take stop %d too", number, next)
		}
	}
	return nil
}

func without(indexes, unwanted []int) []int {
	return slices.DeleteFunc(indexes, func(index int) bool { return slices.Contains(unwanted, index) })
}

// auditWholeOrder checks that an order which fits one truck has just the pallets that Stack gives it.
func (j job) auditWholeOrder(route Route) error {
	indexes := j.cartonsFor(math.MinInt64, math.MaxInt64)
	pallets := j.only(indexes).stack()
	for _, steps := range pallets {
		for at, step := range steps {
			steps[at].Index = indexes[step.Index]
		}
	}
	if j.isWithinLimits(pallets) && !reflect.DeepEqual(route.Trucks, []Truck{{pallets}}) {
		return errors.New("isn't the whole order's plan")
	}
	return nil
}

func TestAuditFindsFaultsInRoutes(t *testing.T) {
	// Each digit is a slab's index. There's a space between pallets, and a bar between trucks.
	for _, test := range []struct {
		fault   string
		cartons []Carton
		trucks  string
		leftOff []LeftOff
	}{
		{"too many trucks", slabs(1, 2, 3, 4), "0|1|2|3", nil},
		{"outside its limits", slabs(1), "0|", nil},
		{"outside its limits", slabs(1, 1, 1), "0 1 2", nil},
		{"outside its limits", slabs(1, 1, 1, 1), "01 23", nil},
		{"listed 0", slabs(1, 2), "0", nil},
		{"listed 2", slabs(1), "0|0", nil},
		{"blocks", slabs(1, 2), "1|0", nil},
		{"wrong reason", slabs(1, 2), "0", []LeftOff{{1, NoRoom}}},
		{"wrong reason", slabs(1, 2), "0", []LeftOff{{1, TooHeavyForTruck}}},
		{"wrong reason", slabs(1, 2, 3, 4), "0|1|3", []LeftOff{{2, NoRoom}}},
		{"out of sequence", slabs(1, 2, 3, 4, 5), "0|1|2", []LeftOff{{4, NoRoom}, {3, NoRoom}}},
		{"splits stop 2", slabs(1, 1, 2, 2), "21 0|3", nil},
		{"wasn't empty", slabs(1, 2, 2, 2, 2), "12 0|34", nil},
		{"has room", slabs(1, 1, 1, 1), "01|23", nil},
		{"could take stop 2", slabs(1, 2, 3, 3), "0|23 1", nil},
		{"whole order's plan", slabs(1, 2), "1 0", nil},
	} {
		route := Route{LeftOff: test.leftOff}
		for _, load := range strings.Split(test.trucks, "|") {
			var truck Truck
			for _, pile := range strings.Fields(load) {
				var steps []Step
				for at, digit := range pile {
					steps = append(steps, Step{int(digit - '0'), 0, 0, 500 * int64(at), 1200, 800, 500, false})
				}
				truck.Pallets = append(truck.Pallets, steps)
			}
			route.Trucks = append(route.Trucks, truck)
		}
		err := job{t, meterHigh, smallVans, test.cartons}.audit(route)
		if err == nil || !strings.Contains(err.Error(), test.fault) {
			t.Errorf("%s: got %v", test.fault, err)
		}
	}
}
