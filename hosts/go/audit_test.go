package pallets

import (
	"cmp"
	"errors"
	"fmt"
	"maps"
	"math"
	"slices"
	"strings"
	"testing"
)

// audit follows a plan as the packer would, and reports the first thing that's wrong. No proof
// reaches Go, so it checks all that README.md promises of a plan. It shares nothing with the library.
func audit(pallet Pallet, cartons []Carton, plan Plan) error {
	listed := make([]int, len(cartons))
	for _, left := range plan.LeftOff {
		listed[left.Index]++
		if want := reasonFor(pallet, cartons[left.Index]); want == "" {
			return fmt.Errorf("carton %d: could have gone", left.Index)
		} else if left.Reason != want {
			return fmt.Errorf("carton %d: wrong reason %q", left.Index, left.Reason)
		}
	}
	var lastStop int64 = math.MaxInt64
	for number, steps := range plan.Pallets {
		if err := auditPallet(pallet, cartons, steps); err != nil {
			return fmt.Errorf("pallet %d: %w", number, err)
		}
		for _, step := range steps {
			listed[step.Index]++
			if cartons[step.Index].Stop > lastStop {
				return fmt.Errorf("pallet %d: blocks the one before it", number)
			}
			lastStop = cartons[step.Index].Stop
		}
	}
	for index, times := range listed {
		if times != 1 {
			return fmt.Errorf("carton %d: listed %d times", index, times)
		}
	}
	return nil
}

// reasonFor returns "" for a carton that could go on an empty pallet.
func reasonFor(pallet Pallet, carton Carton) Reason {
	sides := sorted(carton.Length, carton.Width, carton.Height)
	length, width := largestLoad(pallet)
	room := sorted(length, width, pallet.MaxHeight)
	fitsUpright := carton.Height <= pallet.MaxHeight &&
		min(carton.Length, carton.Width) <= min(length, width) &&
		max(carton.Length, carton.Width) <= max(length, width)
	switch {
	case !isMeasured(carton):
		return BadMeasurements
	case carton.Weight > pallet.MaxWeight:
		return TooHeavy
	case sides[0] > room[0] || sides[1] > room[1] || sides[2] > room[2]:
		return TooLarge
	case carton.MustStayUpright && !fitsUpright:
		return OnlyFitsTipped
	}
	return ""
}

func largestLoad(pallet Pallet) (length, width int64) {
	return pallet.Length + 2*pallet.Overhang, pallet.Width + 2*pallet.Overhang
}

func isMeasured(carton Carton) bool {
	return min(carton.Length, carton.Width, carton.Height, carton.Weight) > 0 && carton.CrushLimit >= 0
}

func auditPallet(pallet Pallet, cartons []Carton, steps []Step) error {
	if len(steps) == 0 {
		return errors.New("empty")
	}
	spare := pallet.MaxWeight // Counting down can't overflow.
	for at, step := range steps {
		if problem := auditStep(pallet, cartons, steps[:at], step); problem != "" {
			return fmt.Errorf("step %d: %s", at, problem)
		}
		if spare -= cartons[step.Index].Weight; spare < 0 {
			return errors.New("too heavy")
		}
	}
	if sticksOutNeedlessly(steps, pallet.Length, func(s Step) (int64, int64) { return s.X, s.Length }) ||
		sticksOutNeedlessly(steps, pallet.Width, func(s Step) (int64, int64) { return s.Y, s.Width }) {
		return errors.New("needn't stick out")
	}
	for at, load := range sharedLoads(cartons, steps) {
		// The margin is a thousandth of a gram, for the rounding of floats.
		if load > float64(cartons[steps[at].Index].CrushLimit)+0.001 {
			return fmt.Errorf("step %d: crushed", at)
		}
	}
	for at, load := range wholeLoads(cartons, steps) {
		if load > cartons[steps[at].Index].CrushLimit {
			return fmt.Errorf("step %d: can't bear the whole weight", at)
		}
	}
	return nil
}

// sticksOutNeedlessly says whether the load is past an end of this side of the deck, though it's no longer.
func sticksOutNeedlessly(steps []Step, side int64, along func(Step) (start, size int64)) bool {
	var ends []int64
	for _, step := range steps {
		start, size := along(step)
		ends = append(ends, start, start+size)
	}
	near, far := slices.Min(ends), slices.Max(ends)
	return far-near <= side && (near < 0 || far > side)
}

func auditStep(pallet Pallet, cartons []Carton, before []Step, step Step) string {
	carton := cartons[step.Index]
	if !isMeasured(carton) {
		return "badly measured"
	}
	if sorted(step.Length, step.Width, step.Height) != sorted(carton.Length, carton.Width, carton.Height) {
		return "wrong size"
	}
	if carton.MustStayUpright && step.Height != carton.Height {
		return "tipped"
	}
	if max(-step.X, -step.Y, step.X+step.Length-pallet.Length, step.Y+step.Width-pallet.Width) > pallet.Overhang ||
		step.Z < 0 || step.Z+step.Height > pallet.MaxHeight {
		return "outside"
	}
	for _, way := range waysToStand(pallet, carton) {
		if !isSteady(step) && isSteady(way) {
			return "could stand steady"
		}
		if !isSteady(step) && way.Height < step.Height {
			return "could stand lower"
		}
	}
	if step.NeedsBracing == isSteady(step) {
		return "wrong about bracing"
	}
	for _, other := range before {
		if sharedArea(step, other) > 0 && other.Z+other.Height > step.Z {
			return "blocked"
		}
		if sharedArea(step, other) > 0 && cartons[other.Index].Stop < carton.Stop {
			return "buries an earlier stop"
		}
	}
	if len(before) > 0 && cartons[before[len(before)-1].Index].Stop < carton.Stop {
		return "follows an earlier stop"
	}
	deck := Step{Length: pallet.Length, Width: pallet.Width}
	if 4*(contactArea(step, deck)+supportedArea(before, step)) < 3*step.Length*step.Width {
		return "poorly supported"
	}
	for _, x := range quarterMiddles(step.X, step.Length) {
		for _, y := range quarterMiddles(step.Y, step.Width) {
			if x < 0 || x >= pallet.Length || y < 0 || y >= pallet.Width || !isSolid(before, x, y, step.Z) {
				return "over a hollow"
			}
		}
	}
	return ""
}

func isSteady(step Step) bool { return step.Height <= 3*min(step.Length, step.Width) }

// waysToStand returns each way that the carton may be set down on an empty pallet.
func waysToStand(pallet Pallet, carton Carton) (ways []Step) {
	l, w, h := carton.Length, carton.Width, carton.Height
	length, width := largestLoad(pallet)
	for _, sides := range [][3]int64{{l, w, h}, {w, l, h}, {l, h, w}, {h, l, w}, {w, h, l}, {h, w, l}} {
		way := Step{Length: sides[0], Width: sides[1], Height: sides[2]}
		fits := way.Length <= length && way.Width <= width && way.Height <= pallet.MaxHeight
		if fits && (way.Height == h || !carton.MustStayUpright) {
			ways = append(ways, way)
		}
	}
	return ways
}

// quarterMiddles returns the millimeters that are a quarter of the way in from each end of a side.
func quarterMiddles(start, size int64) [2]int64 {
	return [2]int64{start + size/4, start + size - 1 - size/4}
}

// isSolid says whether there's unbroken freight at x and y, from the deck up to this height.
func isSolid(steps []Step, x, y, height int64) bool {
	var column []Step
	for _, step := range steps {
		if sharedArea(step, Step{X: x, Y: y, Length: 1, Width: 1}) > 0 {
			column = append(column, step)
		}
	}
	slices.SortFunc(column, func(a, b Step) int { return cmp.Compare(a.Z, b.Z) })
	var top int64
	for _, step := range column {
		if step.Z > top {
			break
		}
		top = step.Z + step.Height
	}
	return top >= height
}

// wholeLoads charges each carton's weight in full to every one that it rests on, directly or
// through others. Loads only grow, so they're at their most on the finished pallet.
func wholeLoads(cartons []Carton, steps []Step) []int64 {
	borne := make([]int64, len(steps))
	bearers := make([]map[int]bool, len(steps))
	for upper, step := range steps {
		bearers[upper] = map[int]bool{}
		for lower := range upper {
			if contactArea(step, steps[lower]) > 0 {
				bearers[upper][lower] = true
				maps.Copy(bearers[upper], bearers[lower])
			}
		}
		for lower := range bearers[upper] {
			borne[lower] += cartons[step.Index].Weight
		}
	}
	return borne
}

// sharedLoads divides weight by the area in contact, which is nearer to what really happens.
func sharedLoads(cartons []Carton, steps []Step) []float64 {
	borne := make([]float64, len(steps))
	for upper := len(steps) - 1; upper >= 0; upper-- {
		weight := borne[upper] + float64(cartons[steps[upper].Index].Weight)
		total := supportedArea(steps[:upper], steps[upper])
		for lower := range upper {
			if area := contactArea(steps[upper], steps[lower]); area > 0 {
				borne[lower] += weight * float64(area) / float64(total)
			}
		}
	}
	return borne
}

func supportedArea(before []Step, step Step) (area int64) {
	for _, other := range before {
		area += contactArea(step, other)
	}
	return area
}

func contactArea(upper, lower Step) int64 {
	if lower.Z+lower.Height != upper.Z {
		return 0
	}
	return sharedArea(upper, lower)
}

func sharedArea(a, b Step) int64 {
	return max(0, min(a.X+a.Length, b.X+b.Length)-max(a.X, b.X)) *
		max(0, min(a.Y+a.Width, b.Y+b.Width)-max(a.Y, b.Y))
}

func sorted(a, b, c int64) [3]int64 {
	sides := [3]int64{a, b, c}
	slices.Sort(sides[:])
	return sides
}

func TestAuditFindsEachFault(t *testing.T) {
	for fault, spoil := range map[string]func(*Pallet, *Carton, *Step){
		"wrong size":       func(_ *Pallet, _ *Carton, top *Step) { top.Width-- },
		"tipped":           func(_ *Pallet, _ *Carton, top *Step) { top.Width, top.Height = 200, 300 },
		"outside":          func(p *Pallet, _ *Carton, _ *Step) { p.MaxHeight = 399 },
		"too heavy":        func(p *Pallet, _ *Carton, _ *Step) { p.MaxWeight = 19 },
		"blocked":          func(_ *Pallet, _ *Carton, top *Step) { top.Z-- },
		"poorly supported": func(_ *Pallet, _ *Carton, top *Step) { top.X = 101 },
		"crushed":          func(_ *Pallet, bottom *Carton, _ *Step) { bottom.CrushLimit-- },
		"buries":           func(_ *Pallet, bottom *Carton, _ *Step) { bottom.Stop-- },
		"badly measured":   func(_ *Pallet, bottom *Carton, _ *Step) { bottom.Weight = 0 },
		"follows":          func(_ *Pallet, first *Carton, next *Step) { first.Stop, next.X, next.Z = -1, 400, 0 },
		"bracing":          func(_ *Pallet, _ *Carton, top *Step) { top.NeedsBracing = true },
		"listed":           func(_ *Pallet, _ *Carton, top *Step) { top.Index = 0 },
	} {
		carton := Carton{Length: 400, Width: 300, Height: 200, Weight: 10, CrushLimit: 10, MustStayUpright: true}
		pallet, cartons := everyday, []Carton{carton, carton}
		steps := []Step{{0, 0, 0, 0, 400, 300, 200, false}, {1, 0, 0, 200, 400, 300, 200, false}}
		spoil(&pallet, &cartons[0], &steps[1])
		err := audit(pallet, cartons, Plan{Pallets: [][]Step{steps}})
		if err == nil || !strings.Contains(err.Error(), fault) {
			t.Errorf("%s: got %v", fault, err)
		}
	}
}

func TestAuditFindsFaultsInWholePlans(t *testing.T) {
	slab := Carton{Length: 400, Width: 400, Height: 100, Weight: 10, CrushLimit: 100}
	weak, long, later := slab, slab, slab
	weak.CrushLimit, long.Length, later.Stop = 9, 1501, 1
	panel := Carton{Length: 1100, Width: 900, Height: 30, Weight: 10}
	at := func(index int, x, z int64) Step { return Step{index, x, 0, z, 400, 400, 100, false} }
	standing := func(length, width, height int64) Plan {
		return Plan{Pallets: [][]Step{{{Length: length, Width: width, Height: height}}}}
	}

	for fault, test := range map[string]struct {
		cartons []Carton
		plan    Plan
	}{
		"over a hollow": {[]Carton{slab, slab, slab}, Plan{Pallets: [][]Step{{at(0, 0, 0), at(1, 80, 100), at(2, 160, 200)}}}},
		"whole weight":  {[]Carton{slab, weak, slab}, Plan{Pallets: [][]Step{{at(0, 0, 0), at(1, 400, 0), at(2, 1, 100)}}}},
		"stand steady":  {[]Carton{slab}, standing(400, 100, 400)},
		"stand lower":   {[]Carton{panel}, standing(900, 30, 1100)},
		"bracing":       {[]Carton{panel}, standing(1100, 30, 900)},
		"blocks":        {[]Carton{slab, later}, Plan{Pallets: [][]Step{{at(0, 0, 0)}, {at(1, 0, 0)}}}},
		"empty":         {[]Carton{slab}, Plan{Pallets: [][]Step{{at(0, 0, 0)}, {}}}},
		"listed 0":      {[]Carton{slab}, Plan{}},
		"could have":    {[]Carton{slab}, Plan{LeftOff: []LeftOff{{0, TooLarge}}}},
		"wrong reason":  {[]Carton{long}, Plan{LeftOff: []LeftOff{{0, OnlyFitsTipped}}}},
	} {
		if err := audit(everyday, test.cartons, test.plan); err == nil || !strings.Contains(err.Error(), fault) {
			t.Errorf("%s: got %v", fault, err)
		}
	}
}
