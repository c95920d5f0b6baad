package main

import (
	"bytes"
	"encoding/json"
	"fmt"
	"math"
	"math/rand"
	"regexp"
	"slices"
	"strconv"
	"strings"
	"testing"
	"unicode"

	"pallets"
)

// madeUpOrder has cartons from a sliver of the pallet to more than its length, and a few bad ones.
func madeUpOrder(seed int64) (pallets.Pallet, []orderLine) {
	random := rand.New(rand.NewSource(seed))
	between := func(low, high int64) int64 { return low + random.Int63n(high-low+1) }
	unit := []int64{1, 20, 15_000}[random.Intn(3)]

	pallet := pallets.Pallet{
		Length: unit * between(15, 60), Width: unit * between(15, 60), MaxHeight: unit * between(15, 60),
		MaxWeight: between(20_000, 400_000),
	}
	lines := make([]orderLine, random.Intn(8))
	for i := range lines {
		lines[i] = orderLine{fmt.Sprintf("crème %d%s", i, strings.Repeat(" 5%", i)), quantity(1 + random.Intn(7)), pallets.Carton{
			Length: unit * between(0, 45), Width: unit * between(1, 25), Height: unit * between(1, 20),
			Weight: between(1, 30_000), CrushLimit: between(0, 100_000),
			Stop: between(-1, 11), MustStayUpright: random.Intn(2) == 0,
		}}
	}
	return pallet, lines
}

func printSheet(t *testing.T, pallet pallets.Pallet, lines []orderLine) string {
	t.Helper()
	order, err := json.Marshal(map[string]any{"Pallet": pallet, "Lines": lines})
	if err != nil {
		t.Fatal(err)
	}
	var sheet strings.Builder
	if err := run(bytes.NewReader(order), &sheet); err != nil {
		t.Fatal(err)
	}
	return sheet.String()
}

func TestSheetSaysWhatThePlanDoes(t *testing.T) {
	for seed := range int64(200) {
		t.Run(fmt.Sprint("order ", seed), func(t *testing.T) {
			pallet, lines := madeUpOrder(seed)
			r := newReader(t, pallet, lines, printSheet(t, pallet, lines))
			plan, err := pallets.Stack(pallet, r.cartons)
			if err != nil {
				t.Fatal(err)
			}
			r.readSheet(plan)
		})
	}
}

func TestDifferentCartonsNeverShareAName(t *testing.T) {
	pallet := pallets.Pallet{Length: 400, Width: 400, MaxHeight: 900, MaxWeight: 90_000}
	fragile := pallets.Carton{Length: 400, Width: 400, Height: 300, Weight: 9000}
	strong := fragile
	strong.CrushLimit = 50_000

	sheet := printSheet(t, pallet, []orderLine{{"jam jars", 1, fragile}, {"jam\njars ", 1, strong}})
	if !strings.Contains(sheet, "1. jam jars (line 2) ") || !strings.Contains(sheet, "2. jam jars (line 1) ") {
		t.Errorf("the packer can't tell which goes underneath:\n%s", sheet)
	}
}

func TestNameThatLooksLikeALineNumber(t *testing.T) {
	pallet := pallets.Pallet{Length: 400, Width: 400, MaxHeight: 900, MaxWeight: 90_000}
	fragile := pallets.Carton{Length: 400, Width: 400, Height: 300, Weight: 9000}
	firm, strong := fragile, fragile
	firm.CrushLimit, strong.CrushLimit = 10_000, 50_000

	sheet := printSheet(t, pallet, []orderLine{{"jars", 1, firm}, {"jars", 1, strong}, {"jars (line 2)", 1, fragile}})
	if strings.Count(sheet, ". jars (line 2)  ") > 1 {
		t.Errorf("the packer can't tell which goes underneath:\n%s", sheet)
	}
}

func TestNamesThatDifferOnlyInTheirBytes(t *testing.T) {
	pallet := pallets.Pallet{Length: 400, Width: 400, MaxHeight: 900, MaxWeight: 90_000}
	fragile := pallets.Carton{Length: 400, Width: 400, Height: 300, Weight: 9000}
	strong := fragile
	strong.CrushLimit = 50_000

	sheet := printSheet(t, pallet, []orderLine{{"cr\u00e8me", 1, fragile}, {"cre\u0300me", 1, strong}})
	if !strings.Contains(sheet, "1. cre\u0300me (line 2) ") || !strings.Contains(sheet, "2. cr\u00e8me (line 1) ") {
		t.Errorf("the packer can't tell which goes underneath:\n%s", sheet)
	}
}

func TestNameCannotHideItsStep(t *testing.T) {
	pallet := pallets.Pallet{Length: 400, Width: 400, MaxHeight: 900, MaxWeight: 90_000}
	carton := pallets.Carton{Length: 400, Width: 400, Height: 300, Weight: 9000}

	// One hides all that follows it on a terminal, and the other prints the rest of the line backward.
	sheet := printSheet(t, pallet, []orderLine{{"jars\x1b[8m", 1, carton}, {"eggs\u202e", 1, carton}})
	if strings.ContainsAny(sheet, "\x1b\u202e") {
		t.Errorf("got %q", sheet[:200])
	}
}

// Between them, these names have every character that there is.
func TestNamesPutNoControlsOnTheSheet(t *testing.T) {
	var lines []orderLine
	for first := rune(0); first <= unicode.MaxRune; first += 256 {
		var name strings.Builder
		for r := first; r < first+256; r++ {
			name.WriteRune(r)
		}
		lines = append(lines, orderLine{Name: name.String(), Quantity: 1})
	}
	sheet := printSheet(t, pallets.Pallet{Length: 1, Width: 1, MaxHeight: 1}, lines)

	// The cartons are all left off, so each has one line, below the key, a gap and a heading.
	if got := strings.Count(sheet, "\n"); got != 3+len(lines) {
		t.Errorf("%d cartons take %d lines", len(lines), got)
	}
	for _, r := range sheet {
		if r != '\n' && unicode.In(r, unicode.Cc, unicode.Zl, unicode.Zp, unicode.Bidi_Control) {
			t.Errorf("the sheet has %U", r)
		}
	}
}

var euro = pallets.Pallet{Length: 1200, Width: 800, MaxHeight: 1500, MaxWeight: 1_000_000}

func TestSmallCubesAreNumberedOrListed(t *testing.T) {
	cube := pallets.Carton{Length: 50, Width: 50, Height: 50, Weight: 100, CrushLimit: 100_000, Stop: 1}
	sheet := printSheet(t, euro, []orderLine{{"cubes", 12, cube}})

	rowOrList := regexp.MustCompile(`(?m)^(     |Too small to number:).*`)
	times := map[string]int{}
	for _, line := range rowOrList.FindAllString(sheet, -1) {
		for _, number := range digits.FindAllString(line, -1) {
			times[number]++
		}
	}
	for step := 1; step <= 12; step++ {
		if got := times[strconv.Itoa(step)]; got != 1 {
			t.Errorf("step %d is numbered or listed %d times", step, got)
		}
	}
}

func TestPackerIsToldWhatToBrace(t *testing.T) {
	for ending, carton := range map[string]pallets.Carton{
		" 300 high, upright":                     {Length: 100, Width: 200, Height: 300, MustStayUpright: true},
		" 301 high, upright, brace it":           {Length: 100, Width: 200, Height: 301, MustStayUpright: true},
		" 30 high, tipped":                       {Length: 30, Width: 700, Height: 1100},
		" 1100 x 30, 900 high, tipped, brace it": {Length: 1100, Width: 900, Height: 30},
		" 1400 high, tipped, brace it":           {Length: 1400, Width: 100, Height: 100},
	} {
		carton.Weight = 8000
		if sheet := printSheet(t, euro, []orderLine{{"goods", 1, carton}}); !strings.Contains(sheet, ending+"\n") {
			t.Errorf("no line ends in %q:\n%s", ending, sheet)
		}
	}
}

const loadingOrder = "Load the truck in this order: pallet 1 goes in first."

func TestSheetOfSeveralPalletsGivesTheLoadingOrder(t *testing.T) {
	low := euro
	low.MaxHeight = 1000
	slabs := func(count quantity, stop, height int64) orderLine {
		return orderLine{"slabs", count, pallets.Carton{
			Length: 1200, Width: 800, Height: height, Weight: 8000, CrushLimit: 100_000, Stop: stop, MustStayUpright: true,
		}}
	}

	for want, lines := range map[string][]orderLine{
		"PALLET stop 2 PALLET stop 2 stop 1 PALLET stop 1": {slabs(2, 2, 600), slabs(2, 1, 400)},
		"PALLET stop 3 stop 2 PALLET stop 2 stop 1":        {slabs(1, 1, 500), slabs(2, 2, 500), slabs(1, 3, 500)},
	} {
		sheet := printSheet(t, low, lines)
		got := strings.Join(regexp.MustCompile(`PALLET|stop \d`).FindAllString(sheet, -1), " ")
		if got != want || strings.Split(sheet, "\n")[1] != loadingOrder || strings.Contains(sheet, "Too small") {
			t.Errorf("want %q, and got this sheet:\n%s", want, sheet)
		}
	}
}

// A reader goes through a sheet as the packer would, and compares each part of it with the plan.
type reader struct {
	t          *testing.T
	pallet     pallets.Pallet
	cartons    []pallets.Carton
	names      []string
	paragraphs []string
	drawn      pallets.Step // What the current pallet's diagrams take in.
}

func newReader(t *testing.T, pallet pallets.Pallet, lines []orderLine, text string) reader {
	r := reader{t: t, pallet: pallet, paragraphs: strings.Split(strings.TrimSuffix(text, "\n"), "\n\n")}
	for i, line := range lines {
		// No test can tell which names look alike to a packer, so each has to come with its line.
		name := fmt.Sprintf("%s (line %d)", line.Name, i+1)
		for range line.Quantity {
			r.cartons, r.names = append(r.cartons, line.Carton), append(r.names, name)
		}
	}
	return r
}

// next returns the lines of the next paragraph.
func (r *reader) next() []string {
	if len(r.paragraphs) == 0 {
		r.t.Fatal("the sheet ends too soon")
	}
	paragraph := r.paragraphs[0]
	r.paragraphs = r.paragraphs[1:]
	return strings.Split(paragraph, "\n")
}

// expect compares two lines word by word, since the sheet pads its columns.
func (r *reader) expect(got, format string, args ...any) {
	r.t.Helper()
	if want := fmt.Sprintf(format, args...); !slices.Equal(strings.Fields(got), strings.Fields(want)) {
		r.t.Fatalf("got %q, want %q", got, want)
	}
}

func (r *reader) readSheet(plan pallets.Plan) {
	underKey := strings.Join(r.next()[1:], " ")
	if len(plan.Pallets) > 1 {
		r.expect(underKey, loadingOrder)
	} else {
		r.expect(underKey, "")
	}
	r.readPallets("", plan.Pallets)
	r.readEnd(plan.LeftOff)
}

func (r *reader) readPallets(prefix string, load [][]pallets.Step) {
	for number, steps := range load {
		var grams, height, past int64
		xs, ys := []int64{0, r.pallet.Length}, []int64{0, r.pallet.Width}
		for _, step := range steps {
			grams, height = grams+r.cartons[step.Index].Weight, max(height, step.Z+step.Height)
			past = max(past, -step.X, -step.Y, step.X+step.Length-r.pallet.Length, step.Y+step.Width-r.pallet.Width)
			xs, ys = append(xs, step.X, step.X+step.Length), append(ys, step.Y, step.Y+step.Width)
		}
		x, y := slices.Min(xs), slices.Min(ys)
		r.drawn = pallets.Step{X: x, Y: y, Length: slices.Max(xs) - x, Width: slices.Max(ys) - y}
		ending := ""
		if past > 0 {
			ending = fmt.Sprint(", overhangs by ", past)
		}
		r.expect(strings.Join(r.next(), " "), "%sPALLET %d OF %d: %.1f kg, %d high%s",
			prefix, number+1, len(load), float64(grams)/1000, height, ending)

		for done := 0; done < len(steps); {
			lines := r.next()
			for i, line := range lines {
				r.readStep(line, done+i+1, steps[done+i])
			}
			r.readDiagram(r.next(), steps[:done], steps[done:done+len(lines)])
			done += len(lines)
		}
	}
}

func (r *reader) readEnd(leftOff []pallets.LeftOff) {
	if len(leftOff) > 0 {
		want := "LEFT OFF"
		for _, left := range leftOff {
			want += fmt.Sprintf(" %s: %s", r.names[left.Index], left.Reason)
		}
		r.expect(strings.Join(r.next(), " "), "%s", want)
	}
	if len(r.paragraphs) > 0 {
		r.t.Fatalf("the sheet goes on: %q", r.paragraphs)
	}
}

func (r *reader) readStep(line string, number int, step pallets.Step) {
	carton, pose := r.cartons[step.Index], "tipped"
	if base := [2]int64{step.Length, step.Width}; base == [2]int64{carton.Length, carton.Width} ||
		base == [2]int64{carton.Width, carton.Length} {
		pose = "upright"
	}
	if step.Height > 3*min(step.Length, step.Width) {
		pose += ", brace it"
	}
	r.expect(line, "%d. %s stop %d at x %d, y %d, z %d %d x %d, %d high, %s", number, r.names[step.Index],
		carton.Stop, step.X, step.Y, step.Z, step.Length, step.Width, step.Height, pose)
}

// A frame is the characters that a carton takes in a diagram, including its outline.
type frame struct{ left, right, top, bottom int }

func (f frame) has(column, row int) bool {
	return f.left <= column && column <= f.right && f.top <= row && row <= f.bottom
}

// The diagram's longer side is 60 columns or 30 rows, and each edge is drawn at the nearest one.
func (r *reader) frameOf(step pallets.Step) frame {
	nearest := func(millimeters, scale int64) int {
		return int(math.Round(float64(millimeters*scale) / float64(max(r.drawn.Length, r.drawn.Width))))
	}
	x, y := step.X-r.drawn.X, step.Y-r.drawn.Y
	return frame{nearest(x, 60), nearest(x+step.Length, 60), nearest(y, 30), nearest(y+step.Width, 30)}
}

var digits = regexp.MustCompile(`\d+`)

func (r *reader) readDiagram(lines []string, earlier, shown []pallets.Step) {
	fail := func(format string, args ...any) {
		r.t.Fatalf("%s, in this diagram:\n%s", fmt.Sprintf(format, args...), strings.Join(lines, "\n"))
	}

	deck := r.frameOf(r.drawn)
	if len(lines) <= deck.bottom {
		fail("the deck has %d rows", len(lines))
	}
	rows, under := lines[:deck.bottom+1], lines[deck.bottom+1:]
	labels := map[string]frame{}
	for row, line := range rows {
		if line = strings.TrimPrefix(line, "     "); len(line) != deck.right+1 {
			fail("row %d has %d columns", row, len(line))
		}
		for _, at := range digits.FindAllStringIndex(line, -1) {
			label := line[at[0]:at[1]]
			if _, isRepeated := labels[label]; isRepeated {
				fail("%s is there twice", label)
			}
			labels[label] = frame{at[0], at[1] - 1, row, row}
		}
		for column, got := range line {
			if want := r.marksAt(column, row, earlier, shown); !strings.ContainsRune(want, got) {
				fail("column %d of row %d should be one of %q", column, row, want)
			}
		}
	}

	var unnumbered []string
	for i, step := range shown {
		number, f := strconv.Itoa(len(earlier)+i+1), r.frameOf(step)
		label, isLabeled := labels[number]
		delete(labels, number)
		if !isLabeled {
			unnumbered = append(unnumbered, number)
		}
		if hasRoom := f.right-f.left > len(number) && f.bottom-f.top > 1; hasRoom && !isLabeled {
			fail("step %s has no number", number)
		}
		if isLabeled && !(f.has(label.left, label.top) && f.has(label.right, label.top)) {
			fail("step %s is numbered in the wrong place", number)
		}
		for _, lower := range shown[:i] {
			if max(step.X, lower.X) < min(step.X+step.Length, lower.X+lower.Length) &&
				max(step.Y, lower.Y) < min(step.Y+step.Width, lower.Y+lower.Width) {
				fail("step %s hides another", number)
			}
		}
	}
	if len(labels) > 0 {
		fail("%v aren't among these steps", labels)
	}

	var list []string
	if len(unnumbered) > 0 {
		list = []string{"Too small to number: " + strings.Join(unnumbered, ", ")}
	}
	if !slices.Equal(under, list) {
		fail("the deck should have %q under it", list)
	}
}

// marksAt returns the characters that may be at one place in a diagram.
func (r *reader) marksAt(column, row int, earlier, shown []pallets.Step) (marks string) {
	for _, step := range shown {
		f := r.frameOf(step)
		isSide, isEnd := column == f.left || column == f.right, row == f.top || row == f.bottom
		switch {
		case !f.has(column, row):
		case isSide && isEnd:
			return "+"
		case isSide:
			marks += "|"
		case isEnd:
			marks += "-"
		default:
			marks += " 0123456789"
		}
	}
	if marks != "" {
		return marks
	}
	if slices.ContainsFunc(earlier, func(step pallets.Step) bool { return r.frameOf(step).has(column, row) }) {
		return ":"
	}
	return "."
}
