package main

import (
	"bytes"
	"fmt"
	"strconv"
	"strings"

	"pallets"
)

// A sheet lists each pallet's steps, a few at a time, with a view from above of where they go.
type sheet struct {
	pallet  pallets.Pallet
	cartons []pallets.Carton
	names   []string
	text    strings.Builder
}

func (s *sheet) printf(format string, args ...any) { fmt.Fprintf(&s.text, format, args...) }

const key = "Lengths are in mm. Diagrams are from above: x runs right and y down, from the top left.\n"

func (s *sheet) writePlan(plan pallets.Plan) {
	s.printf(key)
	s.writeLoadingOrder(plan.Pallets)
	s.writePallets("", plan.Pallets)
	s.writeLeftOff(plan.LeftOff)
}

func (s *sheet) writeRoute(route pallets.Route, palletWeight int64) {
	s.printf(key)
	for number, summary := range summarize(route, s.cartons, palletWeight) {
		load := route.Trucks[number].Pallets
		s.printf("\nTRUCK %d OF %d: %s, %s, %.1f kg\n", number+1, len(route.Trucks),
			stopRange(summary.lowestStop, summary.highestStop), palletCount(len(load)), float64(summary.weight)/1000)
		s.writeLoadingOrder(load)
		if summary.splitsLowestStop {
			s.printf("Only part of stop %d is on this truck.\n", summary.lowestStop)
		}
		s.writePallets(fmt.Sprintf("TRUCK %d, ", number+1), load)
	}
	s.writeLeftOff(route.LeftOff)
}

func stopRange(lowest, highest int64) string {
	if lowest == highest {
		return fmt.Sprintf("stop %d", lowest)
	}
	return fmt.Sprintf("stops %d to %d", lowest, highest)
}

func palletCount(count int) string {
	if count == 1 {
		return "1 pallet"
	}
	return fmt.Sprintf("%d pallets", count)
}

func (s *sheet) writeLoadingOrder(load [][]pallets.Step) {
	if len(load) > 1 {
		s.printf("Load the truck in this order: pallet 1 goes in first.\n")
	}
}

// writePallets begins each pallet's heading with the prefix.
func (s *sheet) writePallets(prefix string, load [][]pallets.Step) {
	for number, steps := range load {
		var weight, height int64
		for _, step := range steps {
			weight += s.cartons[step.Index].Weight
			height = max(height, step.Z+step.Height)
		}
		s.printf("\n%sPALLET %d OF %d: %.1f kg, %d high", prefix, number+1, len(load), float64(weight)/1000, height)
		area := s.areaOf(steps)
		if overhang := max(-area.left, -area.top, area.right-s.pallet.Length, area.bottom-s.pallet.Width); overhang > 0 {
			s.printf(", overhangs by %d", overhang)
		}
		s.printf("\n")

		for first := 0; first < len(steps); {
			end := endOfView(steps, first)
			s.printf("\n")
			for at := first; at < end; at++ {
				s.writeStep(at+1, steps[at])
			}
			s.writeView(area, steps, first, end)
			first = end
		}
	}
}

// An area is a rectangle seen from above, in millimeters from the deck's corner.
type area struct{ left, right, top, bottom int64 }

// areaOf returns the smallest area that takes in the deck and all of its load.
func (s *sheet) areaOf(steps []pallets.Step) area {
	a := area{right: s.pallet.Length, bottom: s.pallet.Width}
	for _, step := range steps {
		a.left, a.right = min(a.left, step.X), max(a.right, step.X+step.Length)
		a.top, a.bottom = min(a.top, step.Y), max(a.bottom, step.Y+step.Width)
	}
	return a
}

func (s *sheet) writeLeftOff(leftOff []pallets.LeftOff) {
	if len(leftOff) > 0 {
		s.printf("\nLEFT OFF\n")
	}
	for _, left := range leftOff {
		s.printf("     %s: %s\n", s.names[left.Index], left.Reason)
	}
}

func (s *sheet) writeStep(number int, step pallets.Step) {
	carton := s.cartons[step.Index]
	pose := "upright"
	if step.Height != carton.Height {
		pose = "tipped"
	}
	if step.NeedsBracing {
		pose += ", brace it"
	}
	s.printf("%3d. %-22s stop %d  at x %4d, y %4d, z %4d  %d x %d, %d high, %s\n", number,
		s.names[step.Index], carton.Stop, step.X, step.Y, step.Z, step.Length, step.Width, step.Height, pose)
}

// A view ends before the first carton that would hide another one in it.
func endOfView(steps []pallets.Step, first int) int {
	for end := first + 1; end < len(steps); end++ {
		for _, shown := range steps[first:end] {
			if next := steps[end]; next.X < shown.X+shown.Length && shown.X < next.X+next.Length &&
				next.Y < shown.Y+shown.Width && shown.Y < next.Y+next.Width {
				return end
			}
		}
	}
	return len(steps)
}

// writeView outlines and numbers the steps from first to end, and lists any that have no room for a
// number. Earlier cartons are shaded.
func (s *sheet) writeView(area area, steps []pallets.Step, first, end int) {
	d := newDiagram(area)
	for _, step := range steps[:first] {
		d.shade(d.boxOf(step))
	}
	var unnumbered []string
	for at := first; at < end; at++ {
		box, number := d.boxOf(steps[at]), strconv.Itoa(at+1)
		d.outline(box)
		if box.hasRoomFor(number) {
			d.label(box, number)
		} else {
			unnumbered = append(unnumbered, number)
		}
	}

	s.printf("\n     %s\n", bytes.Join(d.rows, []byte("\n     ")))
	if len(unnumbered) > 0 {
		s.printf("Too small to number: %s\n", strings.Join(unnumbered, ", "))
	}
}
