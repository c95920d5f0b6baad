// Package pallets plans how to stack an order's cartons on pallets. Lengths are in millimeters,
// and weights are in grams.
package pallets

// #cgo LDFLAGS: ${SRCDIR}/built/libpallets.a
// #include <stdlib.h>
// #include "built/pallets.h"
import "C"

import (
	"embed"
	"errors"
	"fmt"
	"runtime"
	"unsafe"
)

// Go only knows of the files in built/ that are embedded. Without this, `go mod vendor` would leave
// them behind, and the build cache wouldn't notice when they change.
//
//go:embed built/*.a built/*.c built/*.h
var _ embed.FS

// Pallet gives the deck's size, and the limits on the freight that goes on it.
type Pallet struct {
	Length, Width int64
	MaxHeight     int64
	MaxWeight     int64
	Overhang      int64 // How far a carton may reach past each of the deck's four edges.
}

// Fleet describes trucks that are all alike.
type Fleet struct {
	Trucks       int64
	Places       int64 // How many pallets a truck has room for.
	Payload      int64 // The most that a truck's cartons and their empty pallets may weigh.
	PalletWeight int64 // What one empty pallet weighs.
}

// Carton is one piece of an order.
type Carton struct {
	Length, Width, Height int64
	Weight                int64
	CrushLimit            int64 // The most weight it can bear. With 0, nothing goes on top.
	Stop                  int64 // Lower stops are delivered first.
	MustStayUpright       bool
}

// Step tells the packer where the next carton goes.
type Step struct {
	Index int // The carton's position in the order.

	// Its corner where X, Y and Z are lowest, measured from a corner of the deck. X runs along the
	// pallet's length, Y along its width, and Z upward. With an overhang, X and Y may be negative.
	X, Y, Z int64

	// Its size along X, Y and Z. If Height is the carton's own, the carton stands upright.
	Length, Width, Height int64

	// It isn't standing steady: Height is over three times the shorter of Length and Width. That only
	// happens to a carton that has no steady way to stand on this pallet.
	NeedsBracing bool
}

// Reason says why a carton is left off. If several apply, the first of these is given.
type Reason string

const (
	BadMeasurements Reason = "a measurement is missing or negative"
	TooHeavy        Reason = "heavier than the pallet's limit"
	TooLarge        Reason = "too large for the pallet, however it's turned"
	OnlyFitsTipped  Reason = "must stay upright, but only fits on its side"

	// Only Dispatch gives these.
	TooHeavyForTruck Reason = "heavier than the truck can carry"
	NoRoom           Reason = "no room on the trucks"
)

var reasons = map[C.pallets_Reason]Reason{
	C.pallets_Reason_bad_measurements:    BadMeasurements,
	C.pallets_Reason_too_heavy:           TooHeavy,
	C.pallets_Reason_too_large:           TooLarge,
	C.pallets_Reason_only_fits_tipped:    OnlyFitsTipped,
	C.pallets_Reason_too_heavy_for_truck: TooHeavyForTruck,
	C.pallets_Reason_no_room:             NoRoom,
}

// LeftOff is a carton that isn't on any pallet.
type LeftOff struct {
	Index  int // The carton's position in the order.
	Reason Reason
}

// Plan lists each carton of an order exactly once.
type Plan struct {
	// Each pallet's building sequence. The first pallet goes into the truck first, farthest from the door.
	Pallets [][]Step
	LeftOff []LeftOff
}

// Truck is one truck's load.
type Truck struct {
	// Each pallet's building sequence. The first pallet goes in first, farthest from the door.
	Pallets [][]Step
}

// Route lists each carton of an order exactly once.
type Route struct {
	Trucks  []Truck   // Only those that are used. The first has the lowest stops.
	LeftOff []LeftOff // In the order's sequence.
}

// ErrBadPallet means that a length isn't from 1 to 1,000,000, that MaxWeight is negative, or that
// Overhang is negative, is over a twentieth of the deck's shorter side, or would let a load be over
// 1,000,000 long or wide.
var ErrBadPallet = errors.New("invalid pallet")

// ErrBadFleet means that there are no trucks or no places, or that PalletWeight isn't from 0 to Payload.
var ErrBadFleet = errors.New("invalid fleet")

// Stack plans an order on as many pallets as it takes. The same order always gets the same plan,
// and any number of goroutines may call it at once.
func Stack(pallet Pallet, cartons []Carton) (Plan, error) {
	if !pallet.isValid() {
		return Plan{}, fmt.Errorf("%w: %+v", ErrBadPallet, pallet)
	}

	var plan Plan
	err := call(func(heap *C.pallets_Heap) bool {
		cPallet := pallet.toC()
		var result C.pallets_Plan
		if C.pallets_try_plan(heap, &cPallet, cartonsToC(cartons), &result) != C.pallets_RETURNED {
			return false
		}
		plan = Plan{palletsFromC(result.pallets), leftOffFromC(result.left_off)}
		return true
	})
	return plan, err
}

// Dispatch plans an order onto a fleet's trucks, lowest stops first. It only splits a stop that needs
// more than one truck by itself. With too few trucks, it loads them just as it would the first of
// plenty. Like Stack, it always gives the same answer, and may be called by many goroutines at once.
func Dispatch(pallet Pallet, fleet Fleet, cartons []Carton) (Route, error) {
	if !pallet.isValid() {
		return Route{}, fmt.Errorf("%w: %+v", ErrBadPallet, pallet)
	}
	if !fleet.isValid() {
		return Route{}, fmt.Errorf("%w: %+v", ErrBadFleet, fleet)
	}

	var route Route
	err := call(func(heap *C.pallets_Heap) bool {
		cPallet, cFleet := pallet.toC(), fleet.toC()
		var result C.pallets_Route
		if C.pallets_try_plan_route(heap, &cPallet, &cFleet, cartonsToC(cartons), &result) != C.pallets_RETURNED {
			return false
		}
		for _, truck := range unsafe.Slice(result.trucks.data, result.trucks.size) {
			route.Trucks = append(route.Trucks, Truck{palletsFromC(truck.pallets)})
		}
		route.LeftOff = leftOffFromC(result.left_off)
		return true
	})
	return route, err
}

// call gives a heap to use, which calls the library, copies the result and says whether there was one.
func call(use func(*C.pallets_Heap) bool) error {
	// The reason that a call stopped is kept by its thread.
	runtime.LockOSThread()
	defer runtime.UnlockOSThread()

	// The heap owns all that the call allocates, including the result.
	heap := (*C.pallets_Heap)(C.calloc(1, C.sizeof_pallets_Heap))
	if heap == nil {
		return errors.New("planning stopped: out of memory")
	}
	defer C.free(unsafe.Pointer(heap))
	defer C.pallets_free_heap(heap)

	if !use(heap) {
		return fmt.Errorf("planning stopped: %s", C.GoString(C.pallets_stopped()))
	}
	return nil
}

// The library tests this too, but its refusal can't be told apart from a panic.
func (p Pallet) isValid() bool {
	return min(p.Length, p.Width, p.MaxHeight) >= 1 &&
		max(p.Length, p.Width, p.MaxHeight) <= C.pallets_longest_side &&
		p.MaxWeight >= 0 &&
		0 <= p.Overhang && p.Overhang <= min(p.Length, p.Width)/20 &&
		max(p.Length, p.Width)+2*p.Overhang <= C.pallets_longest_side
}

func (p Pallet) toC() C.pallets_Pallet {
	return C.pallets_Pallet{
		length:     C.int64_t(p.Length),
		width:      C.int64_t(p.Width),
		max_height: C.int64_t(p.MaxHeight),
		max_weight: C.int64_t(p.MaxWeight),
		overhang:   C.int64_t(p.Overhang),
	}
}

func (f Fleet) isValid() bool {
	return f.Trucks >= 1 && f.Places >= 1 && 0 <= f.PalletWeight && f.PalletWeight <= f.Payload
}

func (f Fleet) toC() C.pallets_Fleet {
	return C.pallets_Fleet{
		trucks:        C.int64_t(f.Trucks),
		places:        C.int64_t(f.Places),
		payload:       C.int64_t(f.Payload),
		pallet_weight: C.int64_t(f.PalletWeight),
	}
}

func (c Carton) toC() C.pallets_Carton {
	return C.pallets_Carton{
		length:            C.int64_t(c.Length),
		width:             C.int64_t(c.Width),
		height:            C.int64_t(c.Height),
		weight:            C.int64_t(c.Weight),
		crush_limit:       C.int64_t(c.CrushLimit),
		stop:              C.int64_t(c.Stop),
		must_stay_upright: C.bool(c.MustStayUpright),
	}
}

func cartonsToC(cartons []Carton) C.pallets_CartonSlice {
	order := make([]C.pallets_Carton, len(cartons))
	for i, carton := range cartons {
		order[i] = carton.toC()
	}
	return C.pallets_CartonSlice{data: unsafe.SliceData(order), size: C.size_t(len(order))}
}

func palletsFromC(from C.pallets_StepListList) (pallets [][]Step) {
	for _, list := range unsafe.Slice(from.data, from.size) {
		steps := make([]Step, list.size)
		for i, step := range unsafe.Slice(list.data, list.size) {
			space, shape := step.space, step.space.shape
			steps[i] = Step{
				Index: int(step.index),
				X:     int64(space.x), Y: int64(space.y), Z: int64(space.z),
				Length: int64(shape.length), Width: int64(shape.width), Height: int64(shape.height),
				NeedsBracing: bool(step.needs_bracing),
			}
		}
		pallets = append(pallets, steps)
	}
	return pallets
}

func leftOffFromC(from C.pallets_LeftOffList) (leftOff []LeftOff) {
	for _, left := range unsafe.Slice(from.data, from.size) {
		leftOff = append(leftOff, LeftOff{int(left.index), reasons[left.reason]})
	}
	return leftOff
}
