# Pallet stacking planner

This library tells a warehouse packer where each carton goes, so that the stack stays supported,
nothing gets crushed and deliveries come off in order. You give it a pallet's size and limits, and a
list of cartons. It returns the steps for building each pallet, and a reason for any carton that it
leaves off. If you give it a fleet too, it divides the route among the trucks.

The library is written in Stet, and you call it from Go. It comes with packsheet, a small command
that prints the packer's sheet for an order. Lengths are in millimeters, and weights are in grams.

## Print a packer's sheet

You need Stet, Go 1.22 or later, and a C compiler. First build the library, in this folder.

```sh
stet release --lib c pallets.stet -o hosts/go/built
cd hosts/go
```

Then give packsheet an order. Lower stops are delivered first, and a carton's crush limit is the
most weight that it can bear, so nothing goes on top of these eggs.

```sh
go run ./cmd/packsheet <<'END'
{"Pallet": {"Length": 1200, "Width": 600, "MaxHeight": 1500, "MaxWeight": 500000},
 "Lines": [
  {"Name": "beans", "Quantity": 2, "Stop": 2, "Length": 600, "Width": 600, "Height": 250,
   "Weight": 18000, "CrushLimit": 90000},
  {"Name": "eggs", "Quantity": 1, "Stop": 1, "Length": 600, "Width": 400, "Height": 300,
   "Weight": 8000, "CrushLimit": 0, "MustStayUpright": true},
  {"Name": "awning", "Quantity": 1, "Stop": 1, "Length": 2400, "Width": 200, "Height": 200,
   "Weight": 15000}]}
END
```

It prints the steps a few at a time, with a diagram in which the earlier cartons are shaded.

```text
Lengths are in mm. Diagrams are from above: x runs right and y down, from the top left.

PALLET 1 OF 1: 44.0 kg, 550 high

  1. beans (line 1)         stop 2  at x    0, y    0, z    0  600 x 600, 250 high, upright
  2. beans (line 1)         stop 2  at x  600, y    0, z    0  600 x 600, 250 high, upright

     +-----------------------------+-----------------------------+
     |                             |                             |
     |                             |                             |
     |                             |                             |
     |                             |                             |
     |                             |                             |
     |                             |                             |
     |              1              |              2              |
     |                             |                             |
     |                             |                             |
     |                             |                             |
     |                             |                             |
     |                             |                             |
     |                             |                             |
     |                             |                             |
     +-----------------------------+-----------------------------+

  3. eggs (line 2)          stop 1  at x    0, y    0, z  250  600 x 400, 300 high, upright

     +-----------------------------+::::::::::::::::::::::::::::::
     |                             |::::::::::::::::::::::::::::::
     |                             |::::::::::::::::::::::::::::::
     |                             |::::::::::::::::::::::::::::::
     |                             |::::::::::::::::::::::::::::::
     |              3              |::::::::::::::::::::::::::::::
     |                             |::::::::::::::::::::::::::::::
     |                             |::::::::::::::::::::::::::::::
     |                             |::::::::::::::::::::::::::::::
     |                             |::::::::::::::::::::::::::::::
     +-----------------------------+::::::::::::::::::::::::::::::
     :::::::::::::::::::::::::::::::::::::::::::::::::::::::::::::
     :::::::::::::::::::::::::::::::::::::::::::::::::::::::::::::
     :::::::::::::::::::::::::::::::::::::::::::::::::::::::::::::
     :::::::::::::::::::::::::::::::::::::::::::::::::::::::::::::
     :::::::::::::::::::::::::::::::::::::::::::::::::::::::::::::

LEFT OFF
     awning (line 3): too large for the pallet, however it's turned
```

To get the sheet truck by truck, add
`"Fleet": {"Trucks": 3, "Places": 8, "Payload": 3000000, "PalletWeight": 25000}` to the order.
To let cartons reach 10 mm past each of the deck's edges, add `"Overhang": 10` to its pallet.
packsheet refuses an order that repeats a field, leaves out a stop or a part of its fleet, or has
more than 20,000 cartons.

## Call it from Go

Build the library as above. Then add `require pallets v0.0.0` and
`replace pallets => PATH/hosts/go` to your go.mod, where PATH is this folder. If you vendor your
modules, `go mod vendor` copies the built library too, so run it again after each build.

```go
package main

import (
	"fmt"
	"log"

	"pallets"
)

func main() {
	euro := pallets.Pallet{Length: 1200, Width: 800, MaxHeight: 1500, MaxWeight: 500_000}
	plan, err := pallets.Stack(euro, []pallets.Carton{
		{Length: 600, Width: 400, Height: 300, Weight: 8000, CrushLimit: 0, Stop: 1, MustStayUpright: true},
		{Length: 600, Width: 400, Height: 250, Weight: 20_000, CrushLimit: 90_000, Stop: 2},
		{Length: 2400, Width: 200, Height: 200, Weight: 15_000, Stop: 1},
	})
	if err != nil {
		log.Fatal(err)
	}
	for number, steps := range plan.Pallets {
		for _, step := range steps {
			fmt.Printf("pallet %d: carton %d at %d, %d, %d\n", number+1, step.Index, step.X, step.Y, step.Z)
		}
	}
	for _, left := range plan.LeftOff {
		fmt.Printf("carton %d is left off: %s\n", left.Index, left.Reason)
	}
}
```

That program prints these lines.

```text
pallet 1: carton 1 at 0, 0, 0
pallet 1: carton 0 at 0, 400, 0
carton 2 is left off: too large for the pallet, however it's turned
```

A pallet's limits leave out its own height and weight. The pallets are listed in loading order, for
a truck that unloads from the back. [pallets.go](hosts/go/pallets.go) describes each field.

A pallet's `Overhang` is how far a carton may reach past each edge, up to a twentieth of the deck's
shorter side. Positions are measured from the deck's corner, so X and Y may then be negative.

To plan the same cartons onto the trucks that you have, call `Dispatch`.

```go
fleet := pallets.Fleet{Trucks: 3, Places: 8, Payload: 3_000_000, PalletWeight: 25_000}
route, err := pallets.Dispatch(euro, fleet, cartons)
```

Each of `route.Trucks` has its own `Pallets`, and the first has the lowest stops. If the trucks run
out, the highest stops are in `route.LeftOff`.

## Warnings

- **A truck may leave almost empty.** A stop that's too large for one truck always starts on an
  empty one. So the truck before it may carry very little, even if it's your last, and the whole of
  that stop then stays behind.
- **Some orders take minutes, and a call can't be canceled.** The planner is slowest when thousands
  of small, different cartons share a pallet: 20,000 of 1 to 5 cm take six minutes or more.
- **A tall pile may topple.** The planner judges only each carton's own steadiness. It allows tall,
  narrow piles of steady cartons, even at an edge.
- **A crush limit is taken at its word.** A carton is taken to bear all of it, even when it's tipped
  or hangs over an edge.

## How many pallets an order takes

The planner doesn't promise the fewest pallets or trucks. It does make two promises, which are tested
and not proved.

**Cartons that tile a pallet get just one.** This holds for up to 343 strong cartons of one size,
unless they have to be tipped to stand steady. They may be turned both ways, be tipped, all weigh
differently, and have their sides given in any order. The tiling has to come apart into flat layers
or upright walls, as that of a single layer always can.

**Fragile cartons cost no more pallets than plain piles would,** with each on top of its own pile.
This holds only for an order with one stop, of upright cartons of one size that cover the deck
exactly in a plain grid. Each has to bear either a full pile or nothing, and a full pallet of the
heaviest has to be within the weight limit. In any other order, such as one with fragile cartons of
another size, the search tries leaving room on top for a layer of them, but no count is promised.

## What's proved

Every order gets a plan, whatever its numbers, so long as the pallet is valid. The planner can't
panic or loop forever. These hold for every plan, and [rules.stet](rules.stet) states them exactly.

- Each carton is listed exactly once, and no pallet is empty. A carton is left off only if it's
  badly measured, or too heavy or large for an empty pallet, and the reason given is true. An empty
  pallet's room includes its overhang.
- Each pallet's load is within its height and weight limits. Cartons keep their sizes, and those
  that must stay upright do.
- No carton, at any height, is farther past an edge of the deck than the overhang allows. If the
  finished load is no longer than the deck, from end to end, it stays within the deck's length. The
  same goes for its width.
- No two cartons overlap, and each can be lowered straight into place.
- A carton has at least three quarters of its base on the deck, or on cartons placed before it.
  The middle of each quarter of its base is over the deck, with unbroken freight down to it. So
  cartons can't form a staircase, or stand only on the part of a load that sticks out.
- A carton is steady if it's at most three times as high as the shorter side of its base. Of the
  ways to stand that it's allowed and that fit an empty pallet, it gets a steady one, or the lowest
  if there's none. A step is marked as needing bracing exactly when its carton isn't steady.
- After every step, each carton is within its crush limit, counting the whole weight of every
  carton that rests on it, directly or through others.
- On each pallet the last stop's cartons go on first, and no later stop's carton is anywhere above
  an earlier stop's.
- The stop never rises from one pallet to the next either. So with the pallets loaded as listed,
  none that's nearer the door has freight for a later stop than any carton behind it.

Every order gets a route too, so long as the pallet and the fleet are valid.

- No more trucks are used than the fleet has. Each has at least one pallet and no more than its
  places, and its cartons and their empty pallets weigh at most its payload.
- Within each truck, all the rules above for stacking and loading order hold.
- Each carton is on exactly one truck, or is left off with a true reason, in the order's sequence.
  The reason is "no room" only if every truck is used, and none has a carton for a higher stop.
- No carton is for a lower stop than one on an earlier truck.
- A stop arrives whole or stays behind whole, unless the planner, loading an empty truck with just
  that stop's cartons, has some left over. Cartons that no truck could take don't count. That it
  loads such a truck well is only tested.

Each place that the search tries for a carton is checked against the rules for a pallet. That check
turns a place down only if it would break one of them.

## Where the proofs stop

- The proofs cover `plan` and `plan_route`, and not the C interface, the Go wrapper or packsheet. The
  limits are checked on each call. An invalid pallet gets `ErrBadPallet`, and an invalid fleet gets
  `ErrBadFleet`.
- They assume that memory and time don't run out, and they don't say how long a call takes.
- They assume some of the standard library's claims, such as that a sort only compares the list's own
  items.
- They don't say that a plan is a good one. The search only tries corners, and skips those that look
  unpromising, so it can miss a place where a carton would fit. A plan with one carton on each
  pallet would keep every rule above, and so would a route with one stop on each truck. With an
  overhang, a load may stick out even though its cartons would fit the deck in another layout.

## What's only tested

- The two promises above, about tilings and fragile cartons, are tested on made-up orders.
- The plans that Go receives keep the proved rules. [An audit](hosts/go/audit_test.go) that shares no
  code with the library checks that, on orders of real size and on odd ones, which have all sizes of
  pallet, overhangs, bad measurements and extreme numbers. It only runs in the tests.
- Routes keep the proved rules too, and [a second audit](hosts/go/route_audit_test.go) also checks
  how they share stops among trucks.
  - A stop is only split if it needs several trucks as an order of its own. It starts on an empty
    truck, and none of its trucks could take another pallet of it.
  - A truck takes the next stop whenever `Stack`'s plan for them both is within its limits.
  - An order whose plan fits one truck gets just those pallets.
- Hiring more trucks never changes a load.
- Stops share a pallet where they fit, once all of the later stop's cartons are on.
- A load that sticks out is centered on the deck, and leaving the overhang out is the same as giving 0.
- The packer's sheet says what the plan does. Each heading, step and diagram is
  [read back](hosts/go/cmd/packsheet/reader_test.go) and compared with the plan. A carton that's too
  small to hold its number is listed under the diagram.
- packsheet refuses the bad orders that are described above.
- An order gets the same plan or route each time, even when several goroutines call at once. The
  compiler does check that planning reads no clock, file or outside source of random numbers.
- Thousands of cartons of a few small products take at most five times as long for a few stops as for
  one, or on a load that sticks out as on one that doesn't.

## How tight and how fast it is

These figures are measured, and aren't promises. The orders are made up, with one product in ten
fragile, and the pallet is 1200 × 800 × 1500 with a limit of 750 kg and no overhang. Each call uses
one core.

| Order | Volume filled | Time |
|-|-|-|
| 200 cartons, 12 products, 5 stops | 74% | 0.8 s |
| 200 cartons, 12 products, 20 stops | 68% | 0.8 s |
| 200 cartons, 12 products with sides of 3 to 70 cm, 1 stop | 70% | 0.5 s |
| 200 cartons, all different, 5 stops | 74% | 1.0 s |
| 10,000 cartons, 100 products, 30 stops | 84% | 37 s |
| 5,000 parcels of 4 to 12 cm, 5 stops | 22 to 29% | 0.5 to 1.3 s |

Keeping the pallets in delivery order costs about 1% more of them, or less, for 200 cartons and 5
stops. It costs more where a stop has under a pallet's worth: 5% for 200 cartons and 20 stops, and
16% for 1,000 different parcels and 100 stops. Standing cartons steady costs 4 to 5% where many are
thin. For 200 cartons, 12 products and 5 stops, an overhang of 10 saves about 3%, and one of 40
about 14%.

A few small products take seconds. For example, 18,000 cartons on one pallet take about 8 s, for one
stop or three.

A route that needs several trucks takes about two to five times as long as the same order without a
fleet. These have 1,000 cartons each.

| Route | 2 places, 1,000 kg | 8 places, 3,000 kg | 33 places, 24,000 kg |
|-|-|-|-|
| 12 products, 1 stop | 6 s, 26 trucks | 4 s, 7 trucks | 7 s, 2 trucks |
| 12 products, 30 stops | 9 s, 31 trucks | 10 s, 7 trucks | 8 s, 2 trucks |
| 12 products, 200 stops | 8 s, 28 trucks | 9 s, 7 trucks | 10 s, 2 trucks |
| All different, 15 to 60 cm, 200 stops | 9 s, 34 trucks | 11 s, 8 trucks | 11 s, 2 trucks |
| All different, 15 to 35 cm, 200 stops | 14 s, 10 trucks | 21 s, 3 trucks | 5 s, 1 truck |

Through packsheet, 20,000 different cartons for 200 stops took five minutes on trucks of 8 places.
With an overhang of 40, such an order took a little over four.

## Working on it

[NOTES.md](NOTES.md) has the rules that must always hold. A change has to pass
`stet prove --thorough`, and then `stet test --thorough --scripts`, which also runs the Go tests and
the examples on this page.

A Go test's build tag says which script runs it. Those with no tag are run by test/hosts.sh and
test/packsheet.sh, and those tagged `packing` by test/packing.sh. To run them all by hand, use
`go test -tags packing ./...` in hosts/go. The largest orders and routes take several minutes, so
they only run with `sh slow/orders.sh` and `sh slow/routes.sh`.

[stack.stet](stack.stet) refuses just the steps that break a pallet's rules, so the rest can guess.
[corners.stet](corners.stet) tracks where a carton might go, and [packing.stet](packing.stet) tries
cartons there, following a [recipe](recipe.stet). [search.stet](search.stet) tries up to 1,000
recipes for each pallet, and keeps the one that's [worth](worth.stet) most. One of them comes from
[topping.stet](topping.stet), and leaves room on top for fragile cartons. An attempt ends at the
first stop that it can't finish, which keeps the pallets in delivery order. If cartons are left over
and they're all of one size, [tiling.stet](tiling.stet) works out a layout for them too, with the
weakest on top. [dispatch.stet](dispatch.stet) guesses how many stops a truck will take, and plans a
few loads near that guess until it has one that fits, where one more stop doesn't.

A load is built from its own corner. Once it outgrows the deck, [centering.stet](centering.stet)
suggests moving the deck under its middle, or else lining the next carton up with the deck, and
[deck.stet](deck.stet) checks that the deck would hold it. The finished steps are then measured from
the deck's corner.

rules.stet, the Go audits, the sheet's reader, `canTile` and tests/by_hand.tests repeat what they
check on purpose. Keep them apart from it, so that one slip can't change both.
