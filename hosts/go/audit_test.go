package pallets

import (
	"fmt"
	"slices"
	"strings"
	"testing"
)

// audit follows a plan as the packer would, and reports the first thing that's wrong. It's written
// from SPEC.md, shares nothing with the library, and divides weight by the area in contact.
func audit(pallet Pallet, cartons []Carton, plan Plan) error {
	listed := make([]int, len(cartons))
	for _, left := range plan.LeftOff {
		listed[left.Index]++
	}
	for number, steps := range plan.Pallets {
		var weight int64
		for at, step := range steps {
			listed[step.Index]++
			weight += cartons[step.Index].Weight
			if problem := auditStep(pallet, cartons, steps[:at], step); problem != "" {
				return fmt.Errorf("pallet %d, step %d: %s", number, at, problem)
			}
		}
		if weight > pallet.MaxWeight {
			return fmt.Errorf("pallet %d: too heavy", number)
		}
		for at, load := range loads(cartons, steps) {
			// The margin is a thousandth of a gram, for the rounding of floats.
			if load > float64(cartons[steps[at].Index].CrushLimit)+0.001 {
				return fmt.Errorf("pallet %d, step %d: crushed", number, at)
			}
		}
	}
	for index, times := range listed {
		if times != 1 {
			return fmt.Errorf("carton %d: listed %d times", index, times)
		}
	}
	return nil
}

func auditStep(pallet Pallet, cartons []Carton, before []Step, step Step) string {
	carton := cartons[step.Index]
	if sorted(step.Length, step.Width, step.Height) != sorted(carton.Length, carton.Width, carton.Height) {
		return "wrong size"
	}
	if carton.MustStayUpright && step.Height != carton.Height {
		return "tipped"
	}
	if min(step.X, step.Y, step.Z) < 0 || step.X+step.Length > pallet.Length ||
		step.Y+step.Width > pallet.Width || step.Z+step.Height > pallet.MaxHeight {
		return "outside"
	}
	for _, other := range before {
		if sharedArea(step, other) > 0 && other.Z+other.Height > step.Z {
			return "blocked"
		}
		if sharedArea(step, other) > 0 && cartons[other.Index].Stop < carton.Stop {
			return "buries an earlier stop"
		}
	}
	if step.Z > 0 && 4*supportedArea(before, step) < 3*step.Length*step.Width {
		return "poorly supported"
	}
	return ""
}

func loads(cartons []Carton, steps []Step) []float64 {
	borne := make([]float64, len(steps))
	for upper := len(steps) - 1; upper >= 0; upper-- {
		weight := borne[upper] + float64(cartons[steps[upper].Index].Weight)
		total := supportedArea(steps[:upper], steps[upper])
		for lower := range upper {
			if area := contactArea(steps[upper], steps[lower]); area > 0 {
				borne[lower] += weight * float64(area) / float64(total)
			}
		}
	}
	return borne
}

func supportedArea(before []Step, step Step) (area int64) {
	for _, other := range before {
		area += contactArea(step, other)
	}
	return area
}

func contactArea(upper, lower Step) int64 {
	if lower.Z+lower.Height != upper.Z {
		return 0
	}
	return sharedArea(upper, lower)
}

func sharedArea(a, b Step) int64 {
	return max(0, min(a.X+a.Length, b.X+b.Length)-max(a.X, b.X)) *
		max(0, min(a.Y+a.Width, b.Y+b.Width)-max(a.Y, b.Y))
}

func sorted(a, b, c int64) [3]int64 {
	sides := [3]int64{a, b, c}
	slices.Sort(sides[:])
	return sides
}

func TestAuditFindsEachFault(t *testing.T) {
	for fault, spoil := range map[string]func(*Pallet, *Carton, *Step){
		"wrong size":       func(_ *Pallet, _ *Carton, top *Step) { top.Width-- },
		"tipped":           func(_ *Pallet, _ *Carton, top *Step) { top.Width, top.Height = 200, 300 },
		"outside":          func(p *Pallet, _ *Carton, _ *Step) { p.MaxHeight = 399 },
		"too heavy":        func(p *Pallet, _ *Carton, _ *Step) { p.MaxWeight = 19 },
		"blocked":          func(_ *Pallet, _ *Carton, top *Step) { top.Z-- },
		"poorly supported": func(_ *Pallet, _ *Carton, top *Step) { top.X = 101 },
		"crushed":          func(_ *Pallet, bottom *Carton, _ *Step) { bottom.CrushLimit-- },
		"buries":           func(_ *Pallet, bottom *Carton, _ *Step) { bottom.Stop-- },
		"listed":           func(_ *Pallet, _ *Carton, top *Step) { top.Index = 0 },
	} {
		carton := Carton{Length: 400, Width: 300, Height: 200, Weight: 10, CrushLimit: 10, MustStayUpright: true}
		pallet, cartons := euro, []Carton{carton, carton}
		steps := []Step{{0, 0, 0, 0, 400, 300, 200}, {1, 0, 0, 200, 400, 300, 200}}
		spoil(&pallet, &cartons[0], &steps[1])
		err := audit(pallet, cartons, Plan{Pallets: [][]Step{steps}})
		if err == nil || !strings.Contains(err.Error(), fault) {
			t.Errorf("%s: got %v", fault, err)
		}
	}
}
