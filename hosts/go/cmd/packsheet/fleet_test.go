package main

import (
	"fmt"
	"math"
	"math/rand"
	"regexp"
	"slices"
	"strings"
	"testing"

	"pallets"
)

// expectHeadings compares the paragraph that begins each truck, and returns the whole sheet.
func expectHeadings(t *testing.T, fleet pallets.Fleet, lines []orderLine, want ...string) string {
	t.Helper()
	sheet := printSheet(t, meterHigh, &fleet, lines)
	if got := regexp.MustCompile(`TRUCK \d+ OF.*(\n.+)*`).FindAllString(sheet, -1); !slices.Equal(got, want) {
		t.Errorf("got %q, want %q", got, want)
	}
	return sheet
}

func TestTruckHeadings(t *testing.T) {
	fleet := vans
	fleet.Payload = 450_000
	const whole = "TRUCK 1 OF 1: stops 1 to 3, 2 pallets, 450.0 kg\n" + loadingOrder
	sheet := expectHeadings(t, fleet, slabs(1, 2, 2, 3), whole)
	if !strings.Contains(sheet, "top left.\n\n"+whole+"\n\nTRUCK 1, PALLET 1 OF 2: 200.0 kg, 1000 high\n\n") {
		t.Errorf("got this sheet:\n%s", sheet)
	}

	fleet.Payload--
	expectHeadings(t, fleet, slabs(1, 2, 2, 3),
		"TRUCK 1 OF 2: stops 1 to 2, 2 pallets, 350.0 kg\n"+loadingOrder,
		"TRUCK 2 OF 2: stop 3, 1 pallet, 125.0 kg")

	fleet.Trucks, fleet.Places, fleet.Payload = math.MaxInt64, math.MaxInt64, math.MaxInt64
	expectHeadings(t, fleet, slabs(1, 2, 2, 3), whole)
}

func TestSplitStopIsNotedEvenIfTheRestStaysBehind(t *testing.T) {
	const part = "\nOnly part of stop 2 is on this truck."
	fleet, lines := vans, slabs(1, 2, 2, 2, 2, 2, 3)
	expectHeadings(t, fleet, lines,
		"TRUCK 1 OF 3: stop 1, 1 pallet, 125.0 kg",
		"TRUCK 2 OF 3: stop 2, 2 pallets, 450.0 kg\n"+loadingOrder+part,
		"TRUCK 3 OF 3: stops 2 to 3, 1 pallet, 225.0 kg"+part)

	fleet.Trucks = 2
	sheet := expectHeadings(t, fleet, lines,
		"TRUCK 1 OF 2: stop 1, 1 pallet, 125.0 kg",
		"TRUCK 2 OF 2: stop 2, 2 pallets, 450.0 kg\n"+loadingOrder+part)
	if got := strings.Count(sheet, ": no room on the trucks\n"); got != 2 {
		t.Errorf("%d slabs are left off", got)
	}
}

func TestLastTruckLeavesAlmostEmptyRatherThanStartASplitStop(t *testing.T) {
	fleet, lines := vans, slabs(1, 2)
	fleet.Trucks, lines[1].Quantity = 1, 5
	sheet := expectHeadings(t, fleet, lines, "TRUCK 1 OF 1: stop 1, 1 pallet, 125.0 kg")
	leftOff := "\nLEFT OFF\n" + strings.Repeat("     slab (line 2): no room on the trucks\n", 5)
	if !strings.HasSuffix(sheet, leftOff) || strings.Contains(sheet, "Only part of") {
		t.Errorf("got this sheet:\n%s", sheet)
	}
}

func TestCartonsThatCannotGoDoNotSplitAStop(t *testing.T) {
	fleet, lines := vans, slabs(1, 1, 1, 1)
	fleet.Payload = 125_000
	lines[1].Weight, lines[2].Weight, lines[3].Weight = 100_001, 1_001_000, 200_000
	lines[3].Length, lines[3].Width, lines[3].Height = 2400, 200, 200
	expectHeadings(t, fleet, lines, "TRUCK 1 OF 1: stop 1, 1 pallet, 125.0 kg")
	expectHeadings(t, fleet, lines[1:])
}

func TestBadFleetsGetNoSheet(t *testing.T) {
	for fleet, want := range map[string]string{
		`"Trucks": 0, "Places": 2, "Payload": 5000000, "PalletWeight": 25000`: "invalid fleet",
		`"Trucks": 9, "Places": 0, "Payload": 5000000, "PalletWeight": 25000`: "invalid fleet",
		`"Trucks": 9, "Places": 2, "Payload": 5000000, "PalletWeight": -1`:    "invalid fleet",
		`"Trucks": 9, "Places": 2, "Payload": 24999, "PalletWeight": 25000`:   "invalid fleet",
		`"Trucks": 9, "Places": 2, "Payload": 5000000, "PalletWeight": null`:  "a fleet needs",
		`"Trucks": 9, "Places": 2, "Payload": 5000000`:                        "a fleet needs",
		`"Trucks": 9, "Places": 2, "PalletWeight": 0`:                         "a fleet needs",
		`"Trucks": 9, "Payload": 5000000, "PalletWeight": 0`:                  "a fleet needs",
		`"Places": 2, "Payload": 5000000, "PalletWeight": 0`:                  "a fleet needs",
		``:                         "a fleet needs",
		`"Trucks": 9, "trucks": 1`: "twice",
		`"Vans": 9`:                "unknown field",
	} {
		text := fmt.Sprintf(`{"Pallet": %s, "Fleet": {%s}, "Lines": %s}`, toJSON(t, meterHigh), fleet, toJSON(t, slabs(1)))
		var sheet strings.Builder
		if err := run(strings.NewReader(text), &sheet); err == nil || !strings.Contains(err.Error(), want) || sheet.Len() > 0 {
			t.Errorf("%s: got %v, and a sheet of %d bytes", fleet, err, sheet.Len())
		}
	}
}

func TestNullFleetIsNoFleet(t *testing.T) {
	var sheet strings.Builder
	err := run(strings.NewReader(toJSON(t, order{meterHigh, nil, slabs(1, 2, 3)})), &sheet)
	if err != nil || sheet.String() != printSheet(t, meterHigh, nil, slabs(1, 2, 3)) {
		t.Errorf("got %v, and this sheet:\n%s", err, &sheet)
	}
}

func TestSheetSaysWhatTheRouteDoes(t *testing.T) {
	for seed := range int64(100) {
		t.Run(fmt.Sprint("route ", seed), func(t *testing.T) {
			random := rand.New(rand.NewSource(^seed))
			fleet := pallets.Fleet{
				Trucks: 1 + random.Int63n(6), Places: 1 + random.Int63n(3),
				Payload: 20_000 + random.Int63n(200_000), PalletWeight: random.Int63n(20_000),
			}
			pallet, lines := madeUpOrder(seed)
			readBack(t, pallet, &fleet, lines)
		})
	}
}
