package main

import (
	"errors"
	"fmt"
	"math"
	"os"
	"strings"
	"testing"

	"pallets"
)

// A sheet gives every step of its plan or route.
func TestLeavingTheOverhangOutIsTheSameAsZero(t *testing.T) {
	t.Parallel()
	for seed := range int64(60) {
		pallet, lines := madeUpOrder(seed)
		for _, fleet := range []*pallets.Fleet{nil, &vans} {
			want := printSheet(t, pallet, fleet, lines)
			before, after, found := strings.Cut(toJSON(t, order{pallet, fleet, lines}), `,"Overhang":0`)
			var got strings.Builder
			if err := run(strings.NewReader(before+after), &got); !found || err != nil || got.String() != want {
				t.Errorf("order %d: got %v, and this sheet:\n%s", seed, err, &got)
			}
		}
	}
}

func TestSampleSheetWithAnOverhangOfZero(t *testing.T) {
	want, err := os.ReadFile("testdata/sheet.txt")
	if err != nil {
		t.Fatal(err)
	}
	for _, overhang := range []any{0, nil} {
		order, objects := sampleOrder(t)
		objects[1]["Overhang"] = overhang
		var got strings.Builder
		if err := run(strings.NewReader(toJSON(t, order)), &got); err != nil || got.String() != string(want) {
			t.Errorf("%v: got %v, and this sheet:\n%s", overhang, err, &got)
		}
	}
}

func withOverhang(pallet pallets.Pallet, overhang int64) pallets.Pallet {
	pallet.Overhang = overhang
	return pallet
}

func upright(count quantity, length, width, height int64) []orderLine {
	return []orderLine{{"goods", count, pallets.Carton{
		Length: length, Width: width, Height: height, Weight: 10_000, CrushLimit: 1_000_000, Stop: 1, MustStayUpright: true,
	}}}
}

func expectOnSheet(t *testing.T, sheet string, parts ...string) {
	t.Helper()
	for _, part := range parts {
		if !strings.Contains(sheet, part) {
			t.Errorf("%q isn't on this sheet:\n%s", part, sheet)
		}
	}
}

func TestHeadingSaysHowFarAPalletSticksOut(t *testing.T) {
	const heading = "PALLET 1 OF 1: 200.0 kg, 1500 high, overhangs by 10\n"
	lines := upright(20, 610, 405, 300)
	expectOnSheet(t, printSheet(t, withOverhang(tonne, 10), nil, lines), "\n"+heading, "at x  -10,", "at x  600,")
	expectOnSheet(t, printSheet(t, withOverhang(tonne, 40), nil, lines), "\n"+heading)
	expectOnSheet(t, printSheet(t, withOverhang(tonne, 9), nil, lines), "PALLET 2 OF 2")
	expectOnSheet(t, printSheet(t, tonne, nil, lines), "PALLET 2 OF 2")

	fleet := pallets.Fleet{Trucks: 9, Places: 1, Payload: 3_000_000, PalletWeight: 25_000}
	expectOnSheet(t, printSheet(t, withOverhang(tonne, 10), &fleet, lines),
		"\nTRUCK 1 OF 1: stop 1, 1 pallet, 225.0 kg\n\nTRUCK 1, "+heading)
	expectOnSheet(t, printSheet(t, tonne, &fleet, lines), "TRUCK 2 OF 2")
}

func TestCartonThatSticksOutIsDrawnWhole(t *testing.T) {
	lines := upright(1, 1240, 840, 100)
	end := "     +" + strings.Repeat("-", 59) + "+\n"
	row := func(label string) string { return fmt.Sprintf("     |%30s%29s|\n", label, "") }
	expectOnSheet(t, printSheet(t, withOverhang(meterHigh, 20), nil, lines),
		"PALLET 1 OF 1: 10.0 kg, 100 high, overhangs by 20\n", "at x  -20, y  -20, z    0",
		"\n\n"+end+strings.Repeat(row(""), 9)+row("1")+strings.Repeat(row(""), 9)+end)
	expectOnSheet(t, printSheet(t, withOverhang(meterHigh, 19), nil, lines), "too large for the pallet, however it's turned")
}

func TestOverhangThatIsNotUsedLeavesNoMark(t *testing.T) {
	lines := upright(1, 1200, 800, 500)
	if sheet := printSheet(t, withOverhang(tonne, 20), nil, lines); sheet != printSheet(t, tonne, nil, lines) {
		t.Errorf("got this sheet:\n%s", sheet)
	}
}

func TestBadOverhangsGetNoSheet(t *testing.T) {
	long := tonne
	long.Length = 1_000_000
	for _, pallet := range []pallets.Pallet{
		withOverhang(tonne, -1), withOverhang(tonne, 41), withOverhang(tonne, math.MaxInt64), withOverhang(long, 1),
	} {
		for _, fleet := range []*pallets.Fleet{nil, &vans} {
			var sheet strings.Builder
			err := run(strings.NewReader(toJSON(t, order{pallet, fleet, slabs(1)})), &sheet)
			if !errors.Is(err, pallets.ErrBadPallet) || sheet.Len() > 0 {
				t.Errorf("%+v: got %v, and a sheet of %d bytes", pallet, err, sheet.Len())
			}
		}
	}
}

func TestSheetSaysWhatAPlanWithAnOverhangDoes(t *testing.T) {
	t.Parallel()
	stickingOut := 0
	for seed := range int64(100) {
		pallet, lines := madeUpOrder(seed)
		pallet.Overhang = min(pallet.Length, pallet.Width) / 20
		stickingOut += strings.Count(readBack(t, pallet, nil, lines), "overhangs by")
	}
	if stickingOut < 50 {
		t.Errorf("the orders are too tame: %d pallets stuck out", stickingOut)
	}
}
