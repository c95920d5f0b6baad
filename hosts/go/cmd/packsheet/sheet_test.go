package main

import (
	"fmt"
	"regexp"
	"strconv"
	"strings"
	"testing"
	"unicode"

	"pallets"
)

func TestSheetSaysWhatThePlanDoes(t *testing.T) {
	for seed := range int64(200) {
		t.Run(fmt.Sprint("order ", seed), func(t *testing.T) {
			pallet, lines := madeUpOrder(seed)
			readBack(t, pallet, nil, lines)
		})
	}
}

func TestDifferentCartonsNeverShareAName(t *testing.T) {
	pallet := pallets.Pallet{Length: 400, Width: 400, MaxHeight: 900, MaxWeight: 90_000}
	fragile := pallets.Carton{Length: 400, Width: 400, Height: 300, Weight: 9000}
	strong := fragile
	strong.CrushLimit = 50_000

	sheet := printSheet(t, pallet, nil, []orderLine{{"jam jars", 1, fragile}, {"jam\njars ", 1, strong}})
	if !strings.Contains(sheet, "1. jam jars (line 2) ") || !strings.Contains(sheet, "2. jam jars (line 1) ") {
		t.Errorf("the packer can't tell which goes underneath:\n%s", sheet)
	}
}

func TestNameThatLooksLikeALineNumber(t *testing.T) {
	pallet := pallets.Pallet{Length: 400, Width: 400, MaxHeight: 900, MaxWeight: 90_000}
	fragile := pallets.Carton{Length: 400, Width: 400, Height: 300, Weight: 9000}
	firm, strong := fragile, fragile
	firm.CrushLimit, strong.CrushLimit = 10_000, 50_000

	sheet := printSheet(t, pallet, nil, []orderLine{{"jars", 1, firm}, {"jars", 1, strong}, {"jars (line 2)", 1, fragile}})
	if strings.Count(sheet, ". jars (line 2)  ") > 1 {
		t.Errorf("the packer can't tell which goes underneath:\n%s", sheet)
	}
}

func TestNamesThatDifferOnlyInTheirBytes(t *testing.T) {
	pallet := pallets.Pallet{Length: 400, Width: 400, MaxHeight: 900, MaxWeight: 90_000}
	fragile := pallets.Carton{Length: 400, Width: 400, Height: 300, Weight: 9000}
	strong := fragile
	strong.CrushLimit = 50_000

	sheet := printSheet(t, pallet, nil, []orderLine{{"cr\u00e8me", 1, fragile}, {"cre\u0300me", 1, strong}})
	if !strings.Contains(sheet, "1. cre\u0300me (line 2) ") || !strings.Contains(sheet, "2. cr\u00e8me (line 1) ") {
		t.Errorf("the packer can't tell which goes underneath:\n%s", sheet)
	}
}

func TestNameCannotHideItsStep(t *testing.T) {
	pallet := pallets.Pallet{Length: 400, Width: 400, MaxHeight: 900, MaxWeight: 90_000}
	carton := pallets.Carton{Length: 400, Width: 400, Height: 300, Weight: 9000}

	// One hides all that follows it on a terminal, and the other prints the rest of the line backward.
	sheet := printSheet(t, pallet, nil, []orderLine{{"jars\x1b[8m", 1, carton}, {"eggs\u202e", 1, carton}})
	if strings.ContainsAny(sheet, "\x1b\u202e") {
		t.Errorf("got %q", sheet[:200])
	}
}

// Between them, these names have every character that there is.
func TestNamesPutNoControlsOnTheSheet(t *testing.T) {
	var lines []orderLine
	for first := rune(0); first <= unicode.MaxRune; first += 256 {
		var name strings.Builder
		for r := first; r < first+256; r++ {
			name.WriteRune(r)
		}
		lines = append(lines, orderLine{Name: name.String(), Quantity: 1})
	}
	sheet := printSheet(t, pallets.Pallet{Length: 1, Width: 1, MaxHeight: 1}, nil, lines)

	// The cartons are all left off, so each has one line, below the key, a gap and a heading.
	if got := strings.Count(sheet, "\n"); got != 3+len(lines) {
		t.Errorf("%d cartons take %d lines", len(lines), got)
	}
	for _, r := range sheet {
		if r != '\n' && unicode.In(r, unicode.Cc, unicode.Zl, unicode.Zp, unicode.Bidi_Control) {
			t.Errorf("the sheet has %U", r)
		}
	}
}

func TestSmallCubesAreNumberedOrListed(t *testing.T) {
	cube := pallets.Carton{Length: 50, Width: 50, Height: 50, Weight: 100, CrushLimit: 100_000, Stop: 1}
	sheet := printSheet(t, tonne, nil, []orderLine{{"cubes", 12, cube}})

	rowOrList := regexp.MustCompile(`(?m)^(     |Too small to number:).*`)
	times := map[string]int{}
	for _, line := range rowOrList.FindAllString(sheet, -1) {
		for _, number := range digits.FindAllString(line, -1) {
			times[number]++
		}
	}
	for step := 1; step <= 12; step++ {
		if got := times[strconv.Itoa(step)]; got != 1 {
			t.Errorf("step %d is numbered or listed %d times", step, got)
		}
	}
}

func TestPackerIsToldWhatToBrace(t *testing.T) {
	for ending, carton := range map[string]pallets.Carton{
		" 300 high, upright":                     {Length: 100, Width: 200, Height: 300, MustStayUpright: true},
		" 301 high, upright, brace it":           {Length: 100, Width: 200, Height: 301, MustStayUpright: true},
		" 30 high, tipped":                       {Length: 30, Width: 700, Height: 1100},
		" 1100 x 30, 900 high, tipped, brace it": {Length: 1100, Width: 900, Height: 30},
		" 1400 high, tipped, brace it":           {Length: 1400, Width: 100, Height: 100},
	} {
		carton.Weight = 8000
		if sheet := printSheet(t, tonne, nil, []orderLine{{"goods", 1, carton}}); !strings.Contains(sheet, ending+"\n") {
			t.Errorf("no line ends in %q:\n%s", ending, sheet)
		}
	}
}

func TestSheetOfSeveralPalletsGivesTheLoadingOrder(t *testing.T) {
	low := tonne
	low.MaxHeight = 1000
	slabs := func(count quantity, stop, height int64) orderLine {
		return orderLine{"slabs", count, pallets.Carton{
			Length: 1200, Width: 800, Height: height, Weight: 8000, CrushLimit: 100_000, Stop: stop, MustStayUpright: true,
		}}
	}

	for want, lines := range map[string][]orderLine{
		"PALLET stop 2 PALLET stop 2 stop 1 PALLET stop 1": {slabs(2, 2, 600), slabs(2, 1, 400)},
		"PALLET stop 3 stop 2 PALLET stop 2 stop 1":        {slabs(1, 1, 500), slabs(2, 2, 500), slabs(1, 3, 500)},
	} {
		sheet := printSheet(t, low, nil, lines)
		got := strings.Join(regexp.MustCompile(`PALLET|stop \d`).FindAllString(sheet, -1), " ")
		if got != want || strings.Split(sheet, "\n")[1] != loadingOrder || strings.Contains(sheet, "Too small") {
			t.Errorf("want %q, and got this sheet:\n%s", want, sheet)
		}
	}
}
