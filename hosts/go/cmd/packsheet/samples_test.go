package main

// The pallets, fleets and orders that several files of tests start from, and how they get a sheet.

import (
	"encoding/json"
	"fmt"
	"math/rand"
	"os"
	"strings"
	"testing"

	"pallets"
)

var (
	tonne     = pallets.Pallet{Length: 1200, Width: 800, MaxHeight: 1500, MaxWeight: 1_000_000}
	meterHigh = pallets.Pallet{Length: 1200, Width: 800, MaxHeight: 1000, MaxWeight: 1_000_000}
	vans      = pallets.Fleet{Trucks: 9, Places: 2, Payload: 5_000_000, PalletWeight: 25_000}
)

// slabs has a line for each of these stops. Two slabs fill a pallet.
func slabs(stops ...int64) (lines []orderLine) {
	for _, stop := range stops {
		lines = append(lines, orderLine{"slab", 1, pallets.Carton{
			Length: 1200, Width: 800, Height: 500, Weight: 100_000, CrushLimit: 1_000_000, Stop: stop, MustStayUpright: true,
		}})
	}
	return lines
}

// madeUpOrder has cartons from a sliver of the pallet to more than its length, and a few bad ones.
func madeUpOrder(seed int64) (pallets.Pallet, []orderLine) {
	random := rand.New(rand.NewSource(seed))
	between := func(low, high int64) int64 { return low + random.Int63n(high-low+1) }
	unit := []int64{1, 20, 15_000}[random.Intn(3)]

	pallet := pallets.Pallet{
		Length: unit * between(15, 60), Width: unit * between(15, 60), MaxHeight: unit * between(15, 60),
		MaxWeight: between(20_000, 400_000),
	}
	lines := make([]orderLine, random.Intn(8))
	for i := range lines {
		lines[i] = orderLine{fmt.Sprintf("crème %d%s", i, strings.Repeat(" 5%", i)), quantity(1 + random.Intn(7)), pallets.Carton{
			Length: unit * between(0, 45), Width: unit * between(1, 25), Height: unit * between(1, 20),
			Weight: between(1, 30_000), CrushLimit: between(0, 100_000),
			Stop: between(-1, 11), MustStayUpright: random.Intn(2) == 0,
		}}
	}
	return pallet, lines
}

// sampleOrder returns the sample as maps that a test can change, and each object in it.
func sampleOrder(t *testing.T) (order map[string]any, objects []map[string]any) {
	t.Helper()
	text, err := os.ReadFile("testdata/order.json")
	if err != nil {
		t.Fatal(err)
	}
	if err := json.Unmarshal(text, &order); err != nil {
		t.Fatal(err)
	}
	objects = []map[string]any{order, order["Pallet"].(map[string]any)}
	for _, line := range order["Lines"].([]any) {
		objects = append(objects, line.(map[string]any))
	}
	return order, objects
}

func toJSON(t *testing.T, value any) string {
	t.Helper()
	text, err := json.Marshal(value)
	if err != nil {
		t.Fatal(err)
	}
	return string(text)
}

// printSheet leaves the fleet out of the order if it's nil.
func printSheet(t *testing.T, pallet pallets.Pallet, fleet *pallets.Fleet, lines []orderLine) string {
	t.Helper()
	order := map[string]any{"Pallet": pallet, "Lines": lines}
	if fleet != nil {
		order["Fleet"] = fleet
	}
	var sheet strings.Builder
	if err := run(strings.NewReader(toJSON(t, order)), &sheet); err != nil {
		t.Fatal(err)
	}
	return sheet.String()
}
