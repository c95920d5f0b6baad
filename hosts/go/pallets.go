// Package pallets plans how to stack an order's cartons on pallets. Lengths are in millimeters,
// and weights are in grams.
package pallets

// #cgo LDFLAGS: ${SRCDIR}/built/libpallets.a
// #include <stdlib.h>
// #include "built/pallets.h"
import "C"

import (
	_ "embed"
	"errors"
	"fmt"
	"runtime"
	"unsafe"
)

// Embedding the archive makes Go's build cache notice when it changes.
//
//go:embed built/libpallets.a
var _ string

// Pallet gives the deck's size, and the limits on the freight that goes on it.
type Pallet struct {
	Length, Width int64
	MaxHeight     int64
	MaxWeight     int64
}

// Carton is one piece of an order.
type Carton struct {
	Length, Width, Height int64
	Weight                int64
	CrushLimit            int64 // The most weight it can bear. With 0, nothing goes on top.
	Stop                  int64 // Lower stops are delivered first.
	MustStayUpright       bool
}

// Step tells the packer where the next carton goes.
type Step struct {
	Index int // The carton's position in the order.

	// Its bottom corner that's nearest the origin, which is a corner of the deck. X runs along the
	// pallet's length, Y along its width, and Z upward.
	X, Y, Z int64

	// Its size along X, Y and Z. If Height is the carton's own, the carton stands upright.
	Length, Width, Height int64

	// It isn't standing steady: Height is over three times the shorter of Length and Width. That only
	// happens to a carton that has no steady way to stand on this pallet.
	NeedsBracing bool
}

// Reason says why a carton can't go even on an empty pallet.
type Reason string

const (
	BadMeasurements Reason = "a measurement is missing or negative"
	TooHeavy        Reason = "heavier than the pallet's limit"
	TooLarge        Reason = "too large for the pallet, however it's turned"
	OnlyFitsTipped  Reason = "must stay upright, but only fits on its side"
)

var reasons = map[C.pallets_Reason]Reason{
	C.pallets_Reason_bad_measurements: BadMeasurements,
	C.pallets_Reason_too_heavy:        TooHeavy,
	C.pallets_Reason_too_large:        TooLarge,
	C.pallets_Reason_only_fits_tipped: OnlyFitsTipped,
}

// LeftOff is a carton that isn't on any pallet.
type LeftOff struct {
	Index  int // The carton's position in the order.
	Reason Reason
}

// Plan lists each carton of an order exactly once.
type Plan struct {
	// Each pallet's building sequence. The first pallet goes into the truck first, farthest from the door.
	Pallets [][]Step
	LeftOff []LeftOff
}

// ErrBadPallet means that a length isn't from 1 to 1,000,000, or that MaxWeight is negative.
var ErrBadPallet = errors.New("invalid pallet")

// Stack plans an order on as many pallets as it takes. The same order always gets the same plan,
// and any number of goroutines may call it at once.
func Stack(pallet Pallet, cartons []Carton) (Plan, error) {
	if !pallet.isValid() {
		return Plan{}, fmt.Errorf("%w: %+v", ErrBadPallet, pallet)
	}

	// The reason that a call stopped is kept by its thread.
	runtime.LockOSThread()
	defer runtime.UnlockOSThread()

	// The heap owns all that the call allocates, including the result.
	heap := (*C.pallets_Heap)(C.calloc(1, C.sizeof_pallets_Heap))
	if heap == nil {
		return Plan{}, errors.New("planning stopped: out of memory")
	}
	defer C.free(unsafe.Pointer(heap))
	defer C.pallets_free_heap(heap)

	limits := pallet.toC()
	order := make([]C.pallets_Carton, len(cartons))
	for i, carton := range cartons {
		order[i] = carton.toC()
	}
	slice := C.pallets_CartonSlice{data: unsafe.SliceData(order), size: C.size_t(len(order))}

	var result C.pallets_Plan
	if C.pallets_try_plan(heap, &limits, slice, &result) != C.pallets_RETURNED {
		return Plan{}, fmt.Errorf("planning stopped: %s", C.GoString(C.pallets_stopped()))
	}
	return planFromC(result), nil
}

// The library tests this too, but its refusal can't be told apart from a panic.
func (p Pallet) isValid() bool {
	return min(p.Length, p.Width, p.MaxHeight) >= 1 &&
		max(p.Length, p.Width, p.MaxHeight) <= C.pallets_longest_side &&
		p.MaxWeight >= 0
}

func (p Pallet) toC() C.pallets_Pallet {
	return C.pallets_Pallet{
		length:     C.int64_t(p.Length),
		width:      C.int64_t(p.Width),
		max_height: C.int64_t(p.MaxHeight),
		max_weight: C.int64_t(p.MaxWeight),
	}
}

func (c Carton) toC() C.pallets_Carton {
	return C.pallets_Carton{
		length:            C.int64_t(c.Length),
		width:             C.int64_t(c.Width),
		height:            C.int64_t(c.Height),
		weight:            C.int64_t(c.Weight),
		crush_limit:       C.int64_t(c.CrushLimit),
		stop:              C.int64_t(c.Stop),
		must_stay_upright: C.bool(c.MustStayUpright),
	}
}

func planFromC(from C.pallets_Plan) Plan {
	var plan Plan
	for _, list := range unsafe.Slice(from.pallets.data, from.pallets.size) {
		steps := make([]Step, list.size)
		for i, step := range unsafe.Slice(list.data, list.size) {
			space, shape := step.space, step.space.shape
			steps[i] = Step{
				Index: int(step.index),
				X:     int64(space.x), Y: int64(space.y), Z: int64(space.z),
				Length: int64(shape.length), Width: int64(shape.width), Height: int64(shape.height),
				NeedsBracing: bool(step.needs_bracing),
			}
		}
		plan.Pallets = append(plan.Pallets, steps)
	}
	for _, left := range unsafe.Slice(from.left_off.data, from.left_off.size) {
		plan.LeftOff = append(plan.LeftOff, LeftOff{int(left.index), reasons[left.reason]})
	}
	return plan
}
