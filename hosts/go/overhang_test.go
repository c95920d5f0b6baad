package pallets

import (
	"math/rand"
	"reflect"
	"slices"
	"strings"
	"testing"
)

// edgyOrder makes up a pallet with an overhang, and cartons that are awkward for it. A side is either
// no longer than a few overhangs, or close to a whole fraction of the deck's.
func edgyOrder(seed int64) (Pallet, []Carton) {
	random := rand.New(rand.NewSource(seed))
	between := func(low, high int64) int64 { return low + random.Int63n(high-low+1) }
	unit := oneOf(random, 1, 15, 11_000)

	pallet := Pallet{unit * between(20, 80), unit * between(20, 80), unit * between(20, 80), 100, 0}
	most := min(pallet.Length, pallet.Width) / 20
	pallet.Overhang = oneOf(random, most, between(1, most))
	side := func(deck int64) int64 {
		nearMiss := (deck + between(-1, 2*pallet.Overhang+1)) / oneOf(random, 1, 1, 2, 3)
		return oneOf(random, nearMiss, nearMiss, between(1, 5*pallet.Overhang))
	}

	var cartons []Carton
	for range between(1, 6) {
		carton := Carton{
			Length: side(pallet.Length), Width: side(pallet.Width), Height: side(pallet.MaxHeight / oneOf(random, 1, 4)),
			Weight: between(1, 5), CrushLimit: between(0, 60), Stop: between(1, 3), MustStayUpright: random.Intn(2) == 0,
		}
		for range between(1, 6) {
			cartons = append(cartons, carton)
		}
	}
	return pallet, cartons
}

func TestOrdersWithAnOverhangAreSound(t *testing.T) {
	t.Parallel()
	stickingOut := 0
	for seed := range int64(500) {
		pallet, cartons := edgyOrder(seed)
		plan := mustStack(t, pallet, cartons)
		if err := audit(pallet, cartons, plan); err != nil {
			t.Fatalf("order %d: %v", seed, err)
		}
		for _, step := range slices.Concat(plan.Pallets...) {
			if min(step.X, step.Y) < 0 {
				stickingOut++
			}
		}
	}
	if stickingOut < 1000 {
		t.Errorf("the orders are too tame: %d cartons stuck out", stickingOut)
	}
}

func TestRoutesWithAnOverhangAreSound(t *testing.T) {
	t.Parallel()
	for seed := range int64(100) {
		pallet, cartons := edgyOrder(seed)
		j := job{t, pallet, Fleet{Trucks: 1 + seed%5, Places: 1 + seed%3, Payload: 10 + seed, PalletWeight: 2}, cartons}
		if err := j.audit(j.dispatch()); err != nil {
			t.Fatalf("route %d: %v", seed, err)
		}
	}
}

func TestOrdersWithAnOverhangAreTight(t *testing.T) {
	t.Parallel()
	expectSoundAndTight(t, everyday.withOverhang(40), []pinnedCount{
		{mix{"a delivery round", 200, 12, 5, 200, 500, 10}, 6, 40},
		{mix{"small parcels", 5000, 20, 5, 40, 120, 5}, 1, 7},
	})
}

func TestAuditFindsFaultsAtTheEdges(t *testing.T) {
	at := func(x, y, z, length, width int64) Step { return Step{0, x, y, z, length, width, 100, false} }
	for _, test := range []struct {
		fault string
		steps []Step
	}{
		{"outside", []Step{at(-41, 0, 0, 1250, 800)}},
		{"outside", []Step{at(0, -10, 0, 1200, 850), at(0, -9, 100, 1200, 850)}},
		{"needn't stick out", []Step{at(1, 0, 0, 1200, 800)}},
		{"needn't stick out", []Step{at(-20, -1, 0, 1240, 800)}},
		{"poorly supported", []Step{at(800, 400, 0, 400, 400), at(-14, -14, 0, 100, 100)}},
		{"over a hollow", []Step{at(-40, -40, 0, 1280, 880), at(-26, 0, 100, 100, 100)}},
	} {
		var cartons []Carton
		for index, step := range test.steps {
			test.steps[index].Index = index
			cartons = append(cartons, Carton{step.Length, step.Width, step.Height, 10, 100, 1, true})
		}
		err := audit(everyday.withOverhang(40), cartons, Plan{Pallets: [][]Step{test.steps}})
		if err == nil || !strings.Contains(err.Error(), test.fault) {
			t.Errorf("%s: got %v", test.fault, err)
		}
	}
}

func TestAuditKnowsThatAPanelCouldLieFlatByStickingOut(t *testing.T) {
	pallet := tonne.withOverhang(15)
	panel := []Carton{{Length: 1100, Width: 830, Height: 30, Weight: 10_000, CrushLimit: 1_000_000, Stop: 1}}
	flat := Plan{Pallets: [][]Step{{{Y: -15, Length: 1100, Width: 830, Height: 30}}}}
	onEdge := Plan{Pallets: [][]Step{{{Length: 1100, Width: 30, Height: 830, NeedsBracing: true}}}}

	plan := mustStack(t, pallet, panel)
	if err := audit(pallet, panel, plan); err != nil || !reflect.DeepEqual(plan, flat) {
		t.Errorf("got %v and %+v", err, plan)
	}
	if err := audit(pallet, panel, onEdge); err == nil || !strings.Contains(err.Error(), "could stand steady") {
		t.Errorf("on its edge: got %v", err)
	}
	if err := audit(tonne.withOverhang(14), panel, onEdge); err != nil {
		t.Errorf("with too little overhang to lie flat: got %v", err)
	}
}
