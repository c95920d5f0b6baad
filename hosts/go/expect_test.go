package pallets

// The ways to plan an order and judge the result that several files of tests use.

import (
	"slices"
	"syscall"
	"testing"
	"time"
)

func mustStack(t *testing.T, pallet Pallet, cartons []Carton) Plan {
	t.Helper()
	plan, err := Stack(pallet, cartons)
	if err != nil {
		t.Fatal(err)
	}
	return plan
}

func expectAtMost(t *testing.T, mostPallets int64, pallet Pallet, cartons []Carton) {
	t.Helper()
	plan := mustStack(t, pallet, cartons)
	if err := audit(pallet, cartons, plan); err != nil || len(plan.LeftOff) > 0 || int64(len(plan.Pallets)) > mostPallets {
		t.Errorf("%d cartons like %+v took %d pallets of %+v, where %d would do: %v, and left off %v",
			len(cartons), cartons[0], len(plan.Pallets), pallet, mostPallets, err, plan.LeftOff)
	}
}

// Each count is what the search takes today, so that a change which packs worse is noticed.
type pinnedCount struct {
	mix
	orders      int64
	mostPallets int
}

func expectSoundAndTight(t *testing.T, pallet Pallet, tests []pinnedCount) {
	for _, test := range tests {
		t.Run(test.name, func(t *testing.T) {
			t.Parallel()
			if pallets := planAndAudit(t, pallet, test.mix, test.orders); pallets > test.mostPallets {
				t.Errorf("took %d pallets, and used to take %d", pallets, test.mostPallets)
			}
		})
	}
}

// planAndAudit returns how many pallets the orders took.
func planAndAudit(t *testing.T, pallet Pallet, m mix, orders int64) (pallets int) {
	var volume int64
	var spent time.Duration
	for seed := range orders {
		cartons := m.order(seed)
		start := time.Now()
		plan := mustStack(t, pallet, cartons)
		spent += time.Since(start)
		if err := audit(pallet, cartons, plan); err != nil || len(plan.LeftOff) > 0 {
			t.Fatalf("order %d: %v, and left off %v", seed, err, plan.LeftOff)
		}
		pallets += len(plan.Pallets)
		for _, carton := range cartons {
			volume += carton.Length * carton.Width * carton.Height
		}
	}
	fill := float64(volume) / float64(int64(pallets)*pallet.Length*pallet.Width*pallet.MaxHeight)
	t.Logf("%d pallets, %.0f%% full, %v an order", pallets, 100*fill, spent/time.Duration(orders))
	return pallets
}

// timeToStack gives the processor's time, which a busy machine doesn't add much to.
func timeToStack(t *testing.T, pallet Pallet, cartons []Carton, mostPallets int) time.Duration {
	t.Helper()
	used := func() time.Duration {
		var usage syscall.Rusage
		if err := syscall.Getrusage(syscall.RUSAGE_SELF, &usage); err != nil {
			t.Fatal(err)
		}
		return time.Duration(usage.Utime.Nano() + usage.Stime.Nano())
	}

	start := used()
	plan := mustStack(t, pallet, cartons)
	spent := used() - start
	if placed := len(slices.Concat(plan.Pallets...)); placed != len(cartons) || len(plan.Pallets) > mostPallets {
		t.Errorf("%d of %d cartons went on %d pallets", placed, len(cartons), len(plan.Pallets))
	}
	return spent
}

func expectAboutAsQuick(t *testing.T, spent, usual time.Duration) {
	t.Helper()
	t.Logf("%v, against %v", spent, usual)
	if spent > 5*usual {
		t.Errorf("it took %.0f times as long", float64(spent)/float64(usual))
	}
}
