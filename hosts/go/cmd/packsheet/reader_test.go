package main

// This file repeats what a sheet should say, and shares no code with the files that write one.

import (
	"fmt"
	"math"
	"regexp"
	"slices"
	"strconv"
	"strings"
	"testing"

	"pallets"
)

const loadingOrder = "Load the truck in this order: pallet 1 goes in first."

// readBack prints an order's sheet, compares it with the library's plan or route, and returns it.
func readBack(t *testing.T, pallet pallets.Pallet, fleet *pallets.Fleet, lines []orderLine) string {
	t.Helper()
	sheet := printSheet(t, pallet, fleet, lines)
	r := newReader(t, pallet, lines, sheet)
	if fleet == nil {
		plan, err := pallets.Stack(pallet, r.cartons)
		if err != nil {
			t.Fatal(err)
		}
		r.readPlan(plan)
	} else {
		route, err := pallets.Dispatch(pallet, *fleet, r.cartons)
		if err != nil {
			t.Fatal(err)
		}
		r.readRoute(*fleet, route)
	}
	return sheet
}

// A reader goes through a sheet as the packer would, and compares each part of it with the plan.
type reader struct {
	t          *testing.T
	pallet     pallets.Pallet
	cartons    []pallets.Carton
	names      []string
	paragraphs []string
	drawn      pallets.Step // What the current pallet's diagrams take in: the deck and its load.
}

func newReader(t *testing.T, pallet pallets.Pallet, lines []orderLine, text string) reader {
	r := reader{t: t, pallet: pallet, paragraphs: strings.Split(strings.TrimSuffix(text, "\n"), "\n\n")}
	for i, line := range lines {
		// No test can tell which names look alike to a packer, so each has to come with its line.
		name := fmt.Sprintf("%s (line %d)", line.Name, i+1)
		for range line.Quantity {
			r.cartons, r.names = append(r.cartons, line.Carton), append(r.names, name)
		}
	}
	return r
}

// next returns the lines of the next paragraph.
func (r *reader) next() []string {
	if len(r.paragraphs) == 0 {
		r.t.Fatal("the sheet ends too soon")
	}
	paragraph := r.paragraphs[0]
	r.paragraphs = r.paragraphs[1:]
	return strings.Split(paragraph, "\n")
}

// expect compares two lines word by word, since the sheet pads its columns.
func (r *reader) expect(got, format string, args ...any) {
	r.t.Helper()
	if want := fmt.Sprintf(format, args...); !slices.Equal(strings.Fields(got), strings.Fields(want)) {
		r.t.Fatalf("got %q, want %q", got, want)
	}
}

func (r *reader) readPlan(plan pallets.Plan) {
	underKey := strings.Join(r.next()[1:], " ")
	if len(plan.Pallets) > 1 {
		r.expect(underKey, loadingOrder)
	} else {
		r.expect(underKey, "")
	}
	r.readPallets("", plan.Pallets)
	r.readEnd(plan.LeftOff)
}

func (r *reader) readRoute(fleet pallets.Fleet, route pallets.Route) {
	r.expect(strings.Join(r.next()[1:], " "), "")
	for at, truck := range route.Trucks {
		r.readTruckHeading(fleet, route, at)
		r.readPallets(fmt.Sprintf("TRUCK %d, ", at+1), truck.Pallets)
	}
	r.readEnd(route.LeftOff)
}

func (r *reader) readTruckHeading(fleet pallets.Fleet, route pallets.Route, at int) {
	load := route.Trucks[at].Pallets
	grams := int64(len(load)) * fleet.PalletWeight
	var here, elsewhere []int64
	for other, truck := range route.Trucks {
		for _, step := range slices.Concat(truck.Pallets...) {
			if carton := r.cartons[step.Index]; other == at {
				here, grams = append(here, carton.Stop), grams+carton.Weight
			} else {
				elsewhere = append(elsewhere, carton.Stop)
			}
		}
	}
	for _, left := range route.LeftOff {
		if left.Reason == pallets.NoRoom {
			elsewhere = append(elsewhere, r.cartons[left.Index].Stop)
		}
	}
	slices.Sort(here)
	here = slices.Compact(here)

	stops := fmt.Sprint("stop ", here[0])
	if len(here) > 1 {
		stops = fmt.Sprintf("stops %d to %d", here[0], here[len(here)-1])
	}
	count, under := "1 pallet", ""
	if len(load) > 1 {
		count, under = fmt.Sprint(len(load), " pallets"), " / "+loadingOrder
	}
	for _, stop := range here {
		if slices.Contains(elsewhere, stop) {
			under += fmt.Sprintf(" / Only part of stop %d is on this truck.", stop)
		}
	}
	r.expect(strings.Join(r.next(), " / "), "TRUCK %d OF %d: %s, %s, %.1f kg%s",
		at+1, len(route.Trucks), stops, count, float64(grams)/1000, under)
}

func (r *reader) readPallets(prefix string, load [][]pallets.Step) {
	for number, steps := range load {
		var grams, height, past int64
		xs, ys := []int64{0, r.pallet.Length}, []int64{0, r.pallet.Width}
		for _, step := range steps {
			grams, height = grams+r.cartons[step.Index].Weight, max(height, step.Z+step.Height)
			past = max(past, -step.X, -step.Y, step.X+step.Length-r.pallet.Length, step.Y+step.Width-r.pallet.Width)
			xs, ys = append(xs, step.X, step.X+step.Length), append(ys, step.Y, step.Y+step.Width)
		}
		x, y := slices.Min(xs), slices.Min(ys)
		r.drawn = pallets.Step{X: x, Y: y, Length: slices.Max(xs) - x, Width: slices.Max(ys) - y}
		ending := ""
		if past > 0 {
			ending = fmt.Sprint(", overhangs by ", past)
		}
		r.expect(strings.Join(r.next(), " "), "%sPALLET %d OF %d: %.1f kg, %d high%s",
			prefix, number+1, len(load), float64(grams)/1000, height, ending)

		for done := 0; done < len(steps); {
			lines := r.next()
			for i, line := range lines {
				r.readStep(line, done+i+1, steps[done+i])
			}
			r.readDiagram(r.next(), steps[:done], steps[done:done+len(lines)])
			done += len(lines)
		}
	}
}

func (r *reader) readEnd(leftOff []pallets.LeftOff) {
	if len(leftOff) > 0 {
		want := "LEFT OFF"
		for _, left := range leftOff {
			want += fmt.Sprintf(" %s: %s", r.names[left.Index], left.Reason)
		}
		r.expect(strings.Join(r.next(), " "), "%s", want)
	}
	if len(r.paragraphs) > 0 {
		r.t.Fatalf("the sheet goes on: %q", r.paragraphs)
	}
}

func (r *reader) readStep(line string, number int, step pallets.Step) {
	carton, pose := r.cartons[step.Index], "tipped"
	if base := [2]int64{step.Length, step.Width}; base == [2]int64{carton.Length, carton.Width} ||
		base == [2]int64{carton.Width, carton.Length} {
		pose = "upright"
	}
	if step.Height > 3*min(step.Length, step.Width) {
		pose += ", brace it"
	}
	r.expect(line, "%d. %s stop %d at x %d, y %d, z %d %d x %d, %d high, %s", number, r.names[step.Index],
		carton.Stop, step.X, step.Y, step.Z, step.Length, step.Width, step.Height, pose)
}

// A frame is the characters that a carton takes in a diagram, including its outline.
type frame struct{ left, right, top, bottom int }

func (f frame) has(column, row int) bool {
	return f.left <= column && column <= f.right && f.top <= row && row <= f.bottom
}

// The diagram's longer side is 60 columns or 30 rows, and each edge is drawn at the nearest one.
func (r *reader) frameOf(step pallets.Step) frame {
	nearest := func(millimeters, scale int64) int {
		return int(math.Round(float64(millimeters*scale) / float64(max(r.drawn.Length, r.drawn.Width))))
	}
	x, y := step.X-r.drawn.X, step.Y-r.drawn.Y
	return frame{nearest(x, 60), nearest(x+step.Length, 60), nearest(y, 30), nearest(y+step.Width, 30)}
}

var digits = regexp.MustCompile(`\d+`)

func (r *reader) readDiagram(lines []string, earlier, shown []pallets.Step) {
	fail := func(format string, args ...any) {
		r.t.Fatalf("%s, in this diagram:\n%s", fmt.Sprintf(format, args...), strings.Join(lines, "\n"))
	}

	whole := r.frameOf(r.drawn)
	if len(lines) <= whole.bottom {
		fail("there are only %d rows", len(lines))
	}
	rows, under := lines[:whole.bottom+1], lines[whole.bottom+1:]
	labels := map[string]frame{}
	for row, line := range rows {
		if line = strings.TrimPrefix(line, "     "); len(line) != whole.right+1 {
			fail("row %d has %d columns", row, len(line))
		}
		for _, at := range digits.FindAllStringIndex(line, -1) {
			label := line[at[0]:at[1]]
			if _, isRepeated := labels[label]; isRepeated {
				fail("%s is there twice", label)
			}
			labels[label] = frame{at[0], at[1] - 1, row, row}
		}
		for column, got := range line {
			if want := r.marksAt(column, row, earlier, shown); !strings.ContainsRune(want, got) {
				fail("column %d of row %d should be one of %q", column, row, want)
			}
		}
	}

	var unnumbered []string
	for i, step := range shown {
		number, f := strconv.Itoa(len(earlier)+i+1), r.frameOf(step)
		label, isLabeled := labels[number]
		delete(labels, number)
		if !isLabeled {
			unnumbered = append(unnumbered, number)
		}
		if hasRoom := f.right-f.left > len(number) && f.bottom-f.top > 1; hasRoom && !isLabeled {
			fail("step %s has no number", number)
		}
		if isLabeled && !(f.has(label.left, label.top) && f.has(label.right, label.top)) {
			fail("step %s is numbered in the wrong place", number)
		}
		for _, lower := range shown[:i] {
			if max(step.X, lower.X) < min(step.X+step.Length, lower.X+lower.Length) &&
				max(step.Y, lower.Y) < min(step.Y+step.Width, lower.Y+lower.Width) {
				fail("step %s hides another", number)
			}
		}
	}
	if len(labels) > 0 {
		fail("%v aren't among these steps", labels)
	}

	var list []string
	if len(unnumbered) > 0 {
		list = []string{"Too small to number: " + strings.Join(unnumbered, ", ")}
	}
	if !slices.Equal(under, list) {
		fail("the rows should have %q under them", list)
	}
}

// marksAt returns the characters that may be at one place in a diagram.
func (r *reader) marksAt(column, row int, earlier, shown []pallets.Step) (marks string) {
	for _, step := range shown {
		f := r.frameOf(step)
		isSide, isEnd := column == f.left || column == f.right, row == f.top || row == f.bottom
		switch {
		case !f.has(column, row):
		case isSide && isEnd:
			return "+"
		case isSide:
			marks += "|"
		case isEnd:
			marks += "-"
		default:
			marks += " 0123456789"
		}
	}
	if marks != "" {
		return marks
	}
	if slices.ContainsFunc(earlier, func(step pallets.Step) bool { return r.frameOf(step).has(column, row) }) {
		return ":"
	}
	return "."
}
