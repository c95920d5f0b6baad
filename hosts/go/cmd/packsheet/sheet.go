package main

import (
	"bytes"
	"fmt"
	"strconv"
	"strings"

	"pallets"
)

// A sheet lists each pallet's steps, a few at a time, with a view from above of where they go.
type sheet struct {
	pallet  pallets.Pallet
	cartons []pallets.Carton
	names   []string
	text    strings.Builder
}

func (s *sheet) printf(format string, args ...any) { fmt.Fprintf(&s.text, format, args...) }

func (s *sheet) write(plan pallets.Plan) {
	s.printf("Lengths are in mm. Diagrams are from above: x runs right and y down, from the top left.\n")
	if len(plan.Pallets) > 1 {
		s.printf("Load the truck in this order: pallet 1 goes in first.\n")
	}
	for number, steps := range plan.Pallets {
		var weight, height int64
		for _, step := range steps {
			weight += s.cartons[step.Index].Weight
			height = max(height, step.Z+step.Height)
		}
		s.printf("\nPALLET %d OF %d: %.1f kg, %d high\n", number+1, len(plan.Pallets), float64(weight)/1000, height)

		for first := 0; first < len(steps); {
			end := endOfView(steps, first)
			s.printf("\n")
			for at := first; at < end; at++ {
				s.writeStep(at+1, steps[at])
			}
			s.writeView(steps, first, end)
			first = end
		}
	}

	if len(plan.LeftOff) > 0 {
		s.printf("\nLEFT OFF\n")
	}
	for _, left := range plan.LeftOff {
		s.printf("     %s: %s\n", s.names[left.Index], left.Reason)
	}
}

func (s *sheet) writeStep(number int, step pallets.Step) {
	carton := s.cartons[step.Index]
	pose := "upright"
	if step.Height != carton.Height {
		pose = "tipped"
	}
	if step.NeedsBracing {
		pose += ", brace it"
	}
	s.printf("%3d. %-22s stop %d  at x %4d, y %4d, z %4d  %d x %d, %d high, %s\n", number,
		s.names[step.Index], carton.Stop, step.X, step.Y, step.Z, step.Length, step.Width, step.Height, pose)
}

// A view ends before the first carton that would hide another one in it.
func endOfView(steps []pallets.Step, first int) int {
	for end := first + 1; end < len(steps); end++ {
		for _, shown := range steps[first:end] {
			if next := steps[end]; next.X < shown.X+shown.Length && shown.X < next.X+next.Length &&
				next.Y < shown.Y+shown.Width && shown.Y < next.Y+next.Width {
				return end
			}
		}
	}
	return len(steps)
}

// writeView outlines and numbers the steps from first to end, and lists any that have no room for a
// number. Earlier cartons are shaded.
func (s *sheet) writeView(steps []pallets.Step, first, end int) {
	// A character is about twice as tall as it's wide.
	longest := max(s.pallet.Length, s.pallet.Width)
	column := func(x int64) int { return int((x*60 + longest/2) / longest) }
	row := func(y int64) int { return int((y*30 + longest/2) / longest) }

	grid := make([][]byte, row(s.pallet.Width)+1)
	for r := range grid {
		grid[r] = bytes.Repeat([]byte{'.'}, column(s.pallet.Length)+1)
	}
	var unnumbered []string
	for at, step := range steps[:end] {
		left, right := column(step.X), column(step.X+step.Length)
		top, bottom := row(step.Y), row(step.Y+step.Width)
		for r := top; r <= bottom; r++ {
			for c := left; c <= right; c++ {
				if at < first {
					grid[r][c] = ':'
				} else if grid[r][c] != '+' {
					grid[r][c] = outline(c == left || c == right, r == top || r == bottom)
				}
			}
		}
		if at < first {
			continue
		}
		if label := strconv.Itoa(at + 1); len(label) < right-left && bottom-top > 1 {
			copy(grid[(top+bottom)/2][(left+right+1-len(label))/2:], label)
		} else {
			unnumbered = append(unnumbered, label)
		}
	}
	s.printf("\n     %s\n", bytes.Join(grid, []byte("\n     ")))
	if len(unnumbered) > 0 {
		s.printf("Too small to number: %s\n", strings.Join(unnumbered, ", "))
	}
}

func outline(isSide, isEnd bool) byte {
	switch {
	case isSide && isEnd:
		return '+'
	case isSide:
		return '|'
	case isEnd:
		return '-'
	}
	return ' '
}
