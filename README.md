# Pallet stacking planner

A library that tells a warehouse packer where each carton goes, so the stack stays supported,
nothing gets crushed and deliveries come off in order. Give it a pallet's size and limits and a list
of cartons. It returns a building sequence for each pallet, and a reason for any carton left off.
Give it a fleet too, and it divides the route among the trucks.
It's written in Stet, and called from Go. Lengths are in millimeters, and weights are in grams.

## Try it

You need Stet, Go 1.22 or later, and a C compiler.

```sh
stet release --lib c pallets.stet -o hosts/go/built
cd hosts/go
go run ./cmd/packsheet < cmd/packsheet/testdata/order.json
```

That prints [the packer's steps and diagrams](hosts/go/cmd/packsheet/testdata/sheet.txt) for a
made-up order. `go test -tags packing ./...` there runs the Go tests. To get the sheet truck by truck, add
`"Fleet": {"Trucks": 3, "Places": 8, "Payload": 3000000, "PalletWeight": 25000}` to the order.
To let cartons reach 10 mm past each of the deck's edges, add `"Overhang": 10` to its pallet.

## Call it

Build the library as above. Then add `require pallets v0.0.0` and
`replace pallets => PATH/hosts/go` to your go.mod, where PATH is this folder. If you vendor your
modules, `go mod vendor` copies the built library too, so run it again after each build.

```go
package main

import (
	"fmt"
	"log"

	"pallets"
)

func main() {
	euro := pallets.Pallet{Length: 1200, Width: 800, MaxHeight: 1500, MaxWeight: 500_000}
	plan, err := pallets.Stack(euro, []pallets.Carton{
		{Length: 600, Width: 400, Height: 300, Weight: 8000, CrushLimit: 0, Stop: 1, MustStayUpright: true},
		{Length: 600, Width: 400, Height: 250, Weight: 20_000, CrushLimit: 90_000, Stop: 2},
		{Length: 2400, Width: 200, Height: 200, Weight: 15_000, Stop: 1},
	})
	if err != nil {
		log.Fatal(err)
	}
	for number, steps := range plan.Pallets {
		for _, step := range steps {
			fmt.Printf("pallet %d: carton %d at %d, %d, %d\n", number+1, step.Index, step.X, step.Y, step.Z)
		}
	}
	for _, left := range plan.LeftOff {
		fmt.Printf("carton %d is left off: %s\n", left.Index, left.Reason)
	}
}
```

Lower stops are delivered first, and a crush limit of 0 means that nothing goes on top. A pallet's
limits leave out its own height and weight. The pallets are listed in loading order, for a truck
that unloads from the back. [pallets.go](hosts/go/pallets.go) describes each field.

A pallet's `Overhang` is how far a carton may reach past each edge, up to a twentieth of the deck's
shorter side. Positions are measured from the deck's corner, so X and Y may then be negative.

To plan the same cartons onto the trucks that you have, call `Dispatch`.

```go
fleet := pallets.Fleet{Trucks: 3, Places: 8, Payload: 3_000_000, PalletWeight: 25_000}
route, err := pallets.Dispatch(euro, fleet, cartons)
```

Each of `route.Trucks` has its own `Pallets`, and the first has the lowest stops. If the trucks run
out, the highest stops are in `route.LeftOff`.

A stop that's too large for one truck always starts on an empty one. So the truck before it may leave
almost empty, even if it's your last, and the whole of that stop then stays behind.

## What's proved

Every order gets a plan, whatever its numbers, so long as the pallet is valid. The planner can't
panic or loop forever. These hold for every plan, and [rules.stet](rules.stet) states them exactly.

- Each carton is listed exactly once, and no pallet is empty. A carton is left off only if it's
  badly measured, or too heavy or large for an empty pallet, and the reason given is true. An empty
  pallet's room includes its overhang.
- Each pallet's load is within its height and weight limits. Cartons keep their sizes, and those
  that must stay upright do.
- No carton, at any height, is farther past an edge of the deck than the overhang allows. If the
  finished load is no longer than the deck, from end to end, it stays within the deck's length. The
  same goes for its width.
- No two cartons overlap, and each can be lowered straight into place.
- A carton has at least three quarters of its base on the deck, or on cartons placed before it.
  The middle of each quarter of its base is over the deck, with unbroken freight down to it. So
  cartons can't form a staircase, or stand only on the part of a load that sticks out.
- A carton is steady if it's at most three times as high as the shorter side of its base. Of the
  ways to stand that it's allowed and that fit an empty pallet, it gets a steady one, or the lowest
  if there's none. A step is marked as needing bracing exactly when its carton isn't steady.
- After every step, each carton is within its crush limit, counting the whole weight of every
  carton that rests on it, directly or through others.
- On each pallet the last stop's cartons go on first, and no later stop's carton is anywhere above
  an earlier stop's.
- The stop never rises from one pallet to the next either. So with the pallets loaded as listed,
  none that's nearer the door has freight for a later stop than any carton behind it.

Every order gets a route too, so long as the pallet and the fleet are valid.

- No more trucks are used than the fleet has. Each has at least one pallet and no more than its
  places, and its cartons and their empty pallets weigh at most its payload.
- Within each truck, all the rules above for stacking and loading order hold.
- Each carton is on exactly one truck, or is left off with a true reason, in the order's sequence.
  The reason is "no room" only if every truck is used, and none has a carton for a higher stop.
- No carton is for a lower stop than one on an earlier truck.
- A stop arrives whole or stays behind whole, unless the planner, loading an empty truck with just
  that stop's cartons, has some left over. Cartons that no truck could take don't count. That it
  loads such a truck well is only tested.

Each place that the search tries for a carton is checked against the rules for a pallet. That check
turns a place down only if it would break one of them.

## Where the proofs stop

- **At the edge of Stet.** They cover `plan` and `plan_route`, and not the C interface, the Go
  wrapper or packsheet. The limits are checked on each call. An invalid pallet gets `ErrBadPallet`,
  and an invalid fleet `ErrBadFleet`.
- **At memory and time.** They assume that neither runs out, and don't say how long a call takes.
- **At the standard library,** some of whose claims are assumed, such as that a sort only
  compares the list's own items.
- **At each carton's own steadiness.** Tall piles of steady cartons are allowed, and nothing says
  that they won't topple, even at an edge.
- **At the crush limit that you give.** A carton is taken to bear all of it, even when it's tipped or
  hangs over an edge.
- **At which steps get proposed.** The search only tries corners, and skips those that look
  unpromising, so it can miss a place where a carton would fit. A plan with one carton on each
  pallet would keep every rule above, and so would a route with one stop on each truck. With an
  overhang, a load may stick out even though its cartons would fit the deck in another layout.

## What's only tested

- What Go receives. [An audit](hosts/go/audit_test.go) that shares no code with the library checks
  each rule in the list above, on about 150 made-up orders of real size and 500 odd ones, which have
  all sizes of pallet, bad measurements and extreme numbers. Another 500 have an overhang, and
  cartons that are tiny or just miss the deck. It only runs in the tests.
- How stops are shared among trucks. [A second audit](hosts/go/route_audit_test.go) checks the
  proved rules and these, on 400 odd routes, 100 with an overhang and 2 of 120 cartons, and in
  slow/routes.sh on 18 of 1,000.
  - A stop is only split if it needs several trucks as an order of its own. It starts on an empty
    truck, and none of its trucks could take another pallet of it.
  - A truck takes the next stop whenever `Stack`'s plan for them both is within its limits.
  - An order whose plan fits one truck gets just those pallets.
- That hiring more trucks never changes a load, on those 400 routes.
- The packer's sheet. For 300 made-up orders and 100 routes, each heading, step and diagram is
  [read back](hosts/go/cmd/packsheet/sheet_test.go) and compared with the plan. A carton that's
  too small to hold its number is listed under the diagram. Of those orders, 100 have an overhang.
- That leaving the overhang out is the same as giving 0, on the sheets of 60 orders and 60 routes.
- That a load which sticks out is centered on the deck, on a few examples.
- Reading the order. packsheet refuses one that repeats a field, leaves out a stop or a part of its
  fleet, or has more than 20,000 cartons.
- That an order gets the same plan or route each time, even when several goroutines call at once.
  The compiler does check that planning reads no clock, file or outside source of random numbers.
- That stops share a pallet where they fit.
- That up to 343 strong cartons of one size that tile a pallet get just one, unless they have to be
  tipped to stand steady. They may be turned both ways, be tipped, all weigh differently, and have
  their sides given in any order. The tiling has to come apart into flat layers or upright walls, as
  that of a single layer always can.
- That fragile cartons cost no more pallets than plain piles would, with each on top of its own
  pile. This rule is only for an order with one stop, of upright cartons of one size that cover the
  deck exactly in a plain grid. Each has to bear either a full pile or nothing, and a full pallet of
  the heaviest has to be within the weight limit. In any other order, the search tries leaving room
  on top for a layer of fragile cartons, whatever their size, but no count is promised.
- That thousands of cartons of a few small products take at most five times as long for a few stops
  as for one, or on a load that sticks out as on one that doesn't.
- How tightly it packs. The table has made-up orders, with one product in ten fragile, on pallets of
  1200 × 800 × 1500. Each call uses one core. The orders of 10,000 cartons are only run by
  slow/orders.sh. All of this is with no overhang.

| Order | Volume filled | Time |
|-|-|-|
| 200 cartons, 12 products, 5 stops | 74% | 0.8 s |
| 200 cartons, 12 products, 20 stops | 68% | 0.8 s |
| 200 cartons, 12 products with sides of 3 to 70 cm, 1 stop | 70% | 0.5 s |
| 200 cartons, all different, 5 stops | 74% | 1.0 s |
| 10,000 cartons, 100 products, 30 stops | 84% | 37 s |
| 5,000 parcels of 4 to 12 cm, 5 stops | 22 to 29% | 0.5 to 1.3 s |

Keeping the pallets in delivery order costs about 1% more of them, or less, for 200 cartons and 5
stops. It costs more where a stop has under a pallet's worth: 5% for 200 cartons and 20 stops, and
16% for 1,000 different parcels and 100 stops. Standing cartons steady costs 4 to 5% where many are
thin. For 200 cartons, 12 products and 5 stops, an overhang of 10 saves about 3%, and one of 40
about 14%.

A few small products take seconds: about 8 s for 18,000 cartons on one pallet, for one stop or three.
It does worst when thousands of small, different cartons share a pallet: 20,000 of 1 to 5 cm take
six minutes or more. A call can't be canceled.

A route that needs several trucks takes about two to five times as long as the same order without a
fleet. These have 1,000 cartons each, and `sh slow/routes.sh` times them.

| Route | 2 places, 1,000 kg | 8 places, 3,000 kg | 33 places, 24,000 kg |
|-|-|-|-|
| 12 products, 1 stop | 6 s, 26 trucks | 4 s, 7 trucks | 7 s, 2 trucks |
| 12 products, 30 stops | 9 s, 31 trucks | 10 s, 7 trucks | 8 s, 2 trucks |
| 12 products, 200 stops | 8 s, 28 trucks | 9 s, 7 trucks | 10 s, 2 trucks |
| All different, 15 to 60 cm, 200 stops | 9 s, 34 trucks | 11 s, 8 trucks | 11 s, 2 trucks |
| All different, 15 to 35 cm, 200 stops | 14 s, 10 trucks | 21 s, 3 trucks | 5 s, 1 truck |

Through packsheet, 20,000 different cartons for 200 stops took five minutes on trucks of 8 places.
With an overhang of 40, such an order took a little over four.

## How it works

[stack.stet](stack.stet) refuses just the steps that break a pallet's rules, so the rest can guess.
[corners.stet](corners.stet) tracks where a carton might go, and [packing.stet](packing.stet) tries
cartons there, following a [recipe](recipe.stet). [search.stet](search.stet) tries up to 1,000
recipes for each pallet, and keeps the best. An attempt ends at the first stop that it can't finish,
which keeps the pallets in delivery order. If cartons are left over and they're all of one size,
[tiling.stet](tiling.stet) works out a layout for them too, with the weakest on top.
[dispatch.stet](dispatch.stet) guesses how many stops a truck will take, and plans a few loads near
that guess until it has one that fits, where one more stop doesn't.

A load is built from its own corner. Once it outgrows the deck, [deck.stet](deck.stet) moves the deck
under its middle, or else lines the next carton up with the deck. The finished steps are then
measured from the deck's corner. NOTES.md has the rules.
