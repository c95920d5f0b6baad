package main

import (
	"fmt"
	"math"
	"math/rand"
	"regexp"
	"strings"
	"testing"
)

// orderOf has a line for each quantity. Its cartons are all too large, so they take no time to plan.
func orderOf(quantities ...any) string {
	var lines []string
	for _, quantity := range quantities {
		lines = append(lines, fmt.Sprintf(`{"Name": "awning", "Quantity": %v, "Stop": 1,
			"Length": 2400, "Width": 200, "Height": 200, "Weight": 8000, "CrushLimit": 100000}`, quantity))
	}
	return `{"Pallet": {"Length": 1200, "Width": 800, "MaxHeight": 1500, "MaxWeight": 1000000},
		"Lines": [` + strings.Join(lines, ",") + `]}`
}

func expectAllLeftOff(t *testing.T, order string, cartons int) {
	t.Helper()
	var sheet strings.Builder
	err := run(strings.NewReader(order), &sheet)
	if got := strings.Count(sheet.String(), "too large"); err != nil || got != cartons {
		t.Errorf("got %v, and %d of %d cartons left off", err, got, cartons)
	}
}

func expectTooManyAt(t *testing.T, order string, line int) {
	t.Helper()
	var sheet strings.Builder
	err := run(strings.NewReader(order), &sheet)
	want := regexp.MustCompile(fmt.Sprintf(`\bline %d\b.*\b20000\b`, line))
	if err == nil || !want.MatchString(err.Error()) || sheet.Len() > 0 {
		t.Errorf("line %d passes the limit: got %v, and a sheet of %d bytes", line, err, sheet.Len())
	}
}

func TestOneCartonOverTheLimitIsRefused(t *testing.T) {
	expectAllLeftOff(t, orderOf(10_000, 10_000), 20_000)
	expectTooManyAt(t, orderOf(10_000, 10_001), 2)
}

// Each order reaches the limit exactly, and then gets more lines.
func TestLimitIsOnTheTotalHoweverItIsSplit(t *testing.T) {
	for seed := range int64(50) {
		random := rand.New(rand.NewSource(seed))
		var quantities []any
		for room := 20_000; room > 0; {
			quantity := 1 + random.Intn(room)
			quantities, room = append(quantities, quantity), room-quantity
		}
		expectAllLeftOff(t, orderOf(quantities...), 20_000)

		firstOver := len(quantities) + 1
		for range 1 + random.Intn(3) {
			quantities = append(quantities, 1<<random.Intn(16))
		}
		expectTooManyAt(t, orderOf(quantities...), firstOver)
	}
}

func TestBarcodeAsAQuantityIsRefused(t *testing.T) {
	for _, barcode := range []any{
		5012345678900, "5.01235E+12", math.MaxInt64, "9400111899223197428490", strings.Repeat("9", 400),
	} {
		expectTooManyAt(t, orderOf(barcode), 1)
		expectTooManyAt(t, orderOf(1, barcode), 2)
	}
}
